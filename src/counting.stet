// Lemmas about counting the items of lists.

// A list that's made of pieces can be counted piece by piece.
pub proof fn by_pieces<T: Exact, U: Exact>(items: [T], piece: fn(T) -> [U], test: fn(U) -> Bool) {
  claim items.flat_map(piece).count(test) == items.sum(item => piece(item).count(test))
}

pub proof fn size_by_pieces<T: Exact, U: Exact>(items: [T], piece: fn(T) -> [U]) {
  claim items.flat_map(piece).size == items.sum(item => piece(item).size)
}

pub proof fn copies_by_pieces<T: Exact, U: Exact>(items: [T], piece: fn(T) -> [U], wanted: U) {
  claim items.flat_map(piece).count_of(wanted) == items.sum(item => piece(item).count_of(wanted))
}

// Each item of `part` is in `whole`, at least as many times.
pub spec fn is_part_of<T: Exact>(part: [T], whole: [T]) -> Bool {
  every item in part { part.count_of(item) <= whole.count_of(item) }
}

pub proof fn part_counts_less<T: Exact>(part: [T], whole: [T], test: fn(T) -> Bool) {
  require is_part_of(part, whole)
  claim part.count(test) <= whole.count(test) and part.size <= whole.size
  decreases part.size

  if part.size == 0 { return }
  last = part[part.size - 1]
  rest = part[..part.size - 1]
  at = whole.find_where(item => identical(item, last)) else return
  part_counts_less(rest, whole.without(at), test)
}
