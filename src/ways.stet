// Tries every way that the spectator could choose. trick.stet says how a way is written.
import ./meaning {
  can_happen, cards_after, highest_next, likely_way_from, lowest_next, lowest_way_from, next_works,
}
import ./rehearsal { Rehearsal, rehearse }
import ./trick { Choice, Step, Trick }

part proofs/ways, proofs/say

pub type Finding = all_work(count: Int) | first_failure(way: List<Int>) | too_many

// All of a trick's ways, in the order that they're to be tried. Each goes as far as the trick's end
// or its first fault.
pub spec fn all_ways(trick: Trick) -> [[Int]] { ways_from(trick, []) }

spec fn ways_from(trick: Trick, done: [Int]) -> [[Int]] {
  decreases (trick.lines.size - done.size, 1, 0)
  claim result.size >= 1

  if next_works(trick, done) { ways_upward(trick, done, lowest_next(trick, done)) } else { [done] }
}

// The ways that go on from `done` with `number`, and then those with each higher one.
spec fn ways_upward(trick: Trick, done: [Int], number: Int) -> [[Int]] {
  decreases (trick.lines.size - done.size, 0, highest_next(trick, done) + 1 - number)
  claim if next_works(trick, done) and number <= highest_next(trick, done) { result.size >= 1 }

  if not next_works(trick, done) or number > highest_next(trick, done) { return [] }
  ways_from(trick, done + [number]) + ways_upward(trick, done, number + 1)
}

// Whether there are at least `count` ways, and the first `count` all get to the trick's end.
pub spec fn first_ways_work(trick: Trick, count: Int) -> Bool {
  0 <= count <= all_ways(trick).size
    and every at in 0..count { all_ways(trick)[at].size == trick.lines.size }
}

// Whether every step works, whatever the spectator has picked before it. This says nothing of how
// the ways are listed, so it can't share a slip with all_ways.
pub spec fn cannot_go_wrong(trick: Trick) -> Bool {
  every done: List<Int> {
    if can_happen(trick, done) and done.size < trick.lines.size { next_works(trick, done) }
  }
}

pub proof fn no_way_is_skipped(trick: Trick) {
  claim if first_ways_work(trick, all_ways(trick).size) { cannot_go_wrong(trick) }

  prove every done: List<Int> {
    if can_happen(trick, done) and not next_works(trick, done) { all_ways(trick).has(done) }
  } by {
    is_listed(trick, done, done)
  }
}

// The first way takes the lowest numbers, and a trick with no choice has no other.
pub proof fn lowest_way_is_first(trick: Trick) {
  claim all_ways(trick)[0] == lowest_way_from(trick, [])
  claim if not trick.has_choice() { all_ways(trick).size == 1 }

  lowest_way_comes_first(trick, [])
  if not trick.has_choice() { goes_on_one_way(trick, []) }
}

// A trick with no `say` is shown in its first way.
pub proof fn likely_way_is_first_without_say(trick: Trick) {
  claim if not has_say(trick) { likely_way_from(trick, []) == all_ways(trick)[0] }

  lowest_way_is_first(trick)
  if not has_say(trick) { likely_is_lowest(trick, []) }
}

spec fn has_say(trick: Trick) -> Bool {
  any line in trick.lines { line.step is :choose(choice) and choice.likely is not none }
}

// Adding `say` changes no way, so it can't hide one that fails.
pub proof fn say_changes_no_way(trick: Trick, other: Trick) {
  require differ_only_in_say(trick, other)
  claim all_ways(trick) == all_ways(other)

  same_ways_from(trick, other, [])
}

spec fn differ_only_in_say(trick: Trick, other: Trick) -> Bool {
  trick.start.cards == other.start.cards
    and trick.lines.size == other.lines.size
    and every at, line in trick.lines {
      without_say(line.step) == without_say(other.lines[at].step)
    }
}

spec fn without_say(step: Step) -> Step {
  if step is :choose(choice) { :choose(Choice { ..choice, likely: none }) } else { step }
}

// Whether `way` is the first that fails, and is among the first `limit`.
pub spec fn is_first_failure(trick: Trick, way: [Int], limit: Int) -> Bool {
  at = all_ways(trick).find_where(each_way => each_way.size != trick.lines.size) else return false
  at < limit and all_ways(trick)[at] == way
}

// Tries the ways in order until one fails, but no more than `limit` of them.
pub fn try_all(trick: Trick, limit: Size) -> Finding {
  // A trick passes only once all its ways have worked, and the count is theirs.
  claim if result is :all_work(count) {
    count == all_ways(trick).size and count <= limit and first_ways_work(trick, count)
  }

  // A failure is the first, and is found if it's within the limit.
  claim if result is :first_failure(way) {
    is_first_failure(trick, way, limit) and can_happen(trick, way) and not next_works(trick, way)
  }

  // It gives up only if `limit` ways work and more remain.
  claim if result is :too_many {
    first_ways_work(trick, limit) and all_ways(trick).size > limit
  }

  var begun = List<Int>()
  for tried in 0..limit {
    invariant can_happen(trick, begun) and first_ways_work(trick, tried)
    invariant all_ways(trick)[tried..] == ways_from(trick, begun) + ways_after(trick, begun)

    // The way that's rehearsed is the first of those that remain.
    proof lowest_way_comes_first(trick, begun)
    (rehearsal, last_open) = try_lowest_way(trick, begun)
    proof raising_gives_the_next(trick, rehearsal.way)
    if rehearsal.fault is not none { return :first_failure(rehearsal.way) }

    // The last choice that can go higher does. Those after it start again, since their ranges may
    // depend on it.
    at = last_open else return :all_work(tried + 1)
    begun = rehearsal.way
    begun.truncate(at + 1)
    begun[at] += 1
  }

  :too_many
}

// Rehearses the lowest way that begins with these numbers. Also returns the index of its last step
// that could have taken a higher number.
fn try_lowest_way(trick: Trick, begun: [Int]) -> (Rehearsal, Size?) {
  proved require can_happen(trick, begun)
  spec way = lowest_way_from(trick, begun)
  claim result.0.way == way and (result.0.fault is none) == (way.size == trick.lines.size)
  claim result.1 == last_open_in(trick, way)

  var last_open: Size? = none
  spec var steps_done = 0
  rehearsal = rehearse(trick, :lowest_after(begun), (taken, _) => {
    invariant 0 <= steps_done <= way.size and last_open == last_open_in(trick, way[..steps_done])

    if taken.number < taken.highest { last_open = taken.at }
    spec steps_done += 1
  })

  (rehearsal, last_open)
}
