// Decides which segment took over from which. Every line of succession comes from here.
import ./lives { Life }
import ./reloads
import ./segments { Segment, copies_in }

// Each segment filled the vacancy that the one before it left.
pub type Chain { pub readonly segments: List<Segment> } where segments.size > 0
  claim every at in 1..@segments.size { @segments[at].can_follow(@segments[at - 1]) }

pub fn Chain.last(self) -> Segment { @segments[@segments.size - 1] }

// The segments come back with the breaks of any graceful reloads among them.
pub fn of(take all: List<Segment>) -> List<Chain> {
  claim every life: Life {
    result.sum(chain => copies_in(chain.segments, life)) == copies_in(old all, life)
  }

  all.sort_by(segment => (segment.started(), segment.first_seen()))
  reloaded = reloads.find(all)

  // `vacant` has the positions of the chains that can go on, in the order that they were last seen.
  var chains = List<Chain>(), vacant = List<Size>()
  for done, segment in all {
    invariant every life: Life {
      chains.sum(chain => copies_in(chain.segments, life)) == copies_in(all[..done], life)
    }

    newcomer = segment.with_breaks(reloaded)
    vacancy = take_vacancy(chains, edit vacant, newcomer)
    position = vacancy else chains.size
    if vacancy is none {
      chains.push(Chain { segments: [newcomer] })
    } else {
      chains[position].segments.push(newcomer)
    }

    if newcomer.leaves_vacancy() { add_vacancy(chains, edit vacant, position) }
  }

  chains
}

fn add_vacancy(chains: [Chain], edit vacant: List<Size>, position: Size) {
  last_seen = chains[position].last().last_seen()
  at = vacant.partition_point(other => chains[other].last().last_seen() <= last_seen)
  vacant.insert(at, position)
}

// Picks the chain that `newcomer` continues. That's the one which fell vacant most recently, since
// a supervisor is quick to replace a worker, and an older vacancy may be from a pool that shrank.
fn take_vacancy(chains: [Chain], edit vacant: List<Size>, newcomer: Segment) -> Size? {
  claim if result is some(at) { at < chains.size and newcomer.can_follow(chains[at].last()) }

  if newcomer.ends.has_break_before { return none }
  open = vacant.partition_point(at => newcomer.can_follow(chains[at].last()))
  if open == 0 { none } else { vacant.remove(open - 1) }
}
