// Lemmas about counting the items of lists.

// A list that's made of pieces can be counted piece by piece.
pub proof fn by_pieces<T: Exact, U: Exact>(items: [T], piece: fn(T) -> [U], test: fn(U) -> Bool) {
  claim items.flat_map(piece).count(test) == items.sum(item => piece(item).count(test))
}

pub proof fn size_by_pieces<T: Exact, U: Exact>(items: [T], piece: fn(T) -> [U]) {
  claim items.flat_map(piece).size == items.sum(item => piece(item).size)
}

pub proof fn copies_by_pieces<T: Exact, U: Exact>(items: [T], piece: fn(T) -> [U], wanted: U) {
  claim items.flat_map(piece).count_of(wanted) == items.sum(item => piece(item).count_of(wanted))
}
