// Tries every way that the spectator could choose. trick.stet says how a way is written.
import ./trick { Trick, can_happen, first_way_from, highest_next, lowest_next, next_works }

pub type Finding = all_work(count: Int) | first_failure(way: List<Int>) | too_many

// All of a trick's ways, in the order that they're to be tried. Each goes as far as the trick's end
// or its first fault.
pub spec fn all_ways(trick: Trick) -> [[Int]] { ways_from(trick, []) }

spec fn ways_from(trick: Trick, done: [Int]) -> [[Int]] {
  decreases trick.lines.size - done.size

  if not next_works(trick, done) { return [done] }
  numbers = range_list(lowest_next(trick, done), highest_next(trick, done) + 1)
  numbers.flat_map(number => ways_from(trick, done + [number]))
}

// Whether there are at least `count` ways, and the first `count` all get to the trick's end.
pub spec fn first_ways_work(trick: Trick, count: Int) -> Bool {
  0 <= count <= all_ways(trick).size
    and every at in 0..count { all_ways(trick)[at].size == trick.lines.size }
}

// Tries the ways in order until one fails, but no more than `limit` of them.
pub fn try_all(trick: Trick, limit: Size) -> Finding {
  var begun = List<Int>()
  for tried in 0..limit {
    rehearsal = trick.rehearse(begun, (_, _, _) => {})
    if rehearsal.fault is not none { return :first_failure(rehearsal.way) }

    // The last choice that can go higher does. Those after it start again, since their ranges may
    // depend on it.
    at = rehearsal.last_open else return :all_work(tried + 1)
    begun = rehearsal.way
    begun.truncate(at + 1)
    begun[at] += 1
  }

  :too_many
}
