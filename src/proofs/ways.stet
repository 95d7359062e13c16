// Why try_all visits just the ways in all_ways, and in their order.
part of ways

// The ways that come after all those that begin with `done`.
spec fn ways_after(trick: Trick, done: [Int]) -> [[Int]] {
  number = done.last() else return []
  earlier = done[..done.size - 1]
  ways_upward(trick, earlier, number + 1) + ways_after(trick, earlier)
}

proof fn lowest_way_comes_first(trick: Trick, done: [Int]) {
  decreases trick.lines.size - done.size
  claim ways_from(trick, done) + ways_after(trick, done)
    == [lowest_way_from(trick, done)] + ways_after(trick, lowest_way_from(trick, done))

  if next_works(trick, done) {
    lowest_way_comes_first(trick, done + [lowest_next(trick, done)])
  }
}

// The index of the last step that could have taken a higher number.
spec fn last_open_in(trick: Trick, done: [Int]) -> Int? {
  claim if result is some(at) { 0 <= at < done.size }

  number = done.last() else return none
  earlier = done[..done.size - 1]
  if number < highest_next(trick, earlier) { earlier.size } else { last_open_in(trick, earlier) }
}

proof fn raising_gives_the_next(trick: Trick, way: [Int]) {
  require can_happen(trick, way)
  decreases way.size
  claim if last_open_in(trick, way) is none { ways_after(trick, way).size == 0 }
  claim if last_open_in(trick, way) is some(at) {
    next = way[..at] + [way[at] + 1]
    can_happen(trick, next)
      and ways_after(trick, way) == ways_from(trick, next) + ways_after(trick, next)
  }

  if way.last() is some(number) {
    earlier = way[..way.size - 1]
    if number == highest_next(trick, earlier) { raising_gives_the_next(trick, earlier) }
  }
}

// A way that goes on from numbers that can happen is one of all the ways.
proof fn is_listed(trick: Trick, done: [Int], way: [Int]) {
  require can_happen(trick, done), ways_from(trick, done).has(way)
  decreases done.size
  claim all_ways(trick).has(way)

  if done.last() is some(number) {
    earlier = done[..done.size - 1]
    is_listed_upward(trick, earlier, lowest_next(trick, earlier), number, way)
    is_listed(trick, earlier, way)
  }
}

proof fn is_listed_upward(trick: Trick, done: [Int], from: Int, number: Int, way: [Int]) {
  require next_works(trick, done), from <= number <= highest_next(trick, done)
  require ways_from(trick, done + [number]).has(way)
  decreases number - from
  claim ways_upward(trick, done, from).has(way)

  if from < number { is_listed_upward(trick, done, from + 1, number, way) }
}

proof fn goes_on_one_way(trick: Trick, done: [Int]) {
  require not trick.has_choice()
  decreases trick.lines.size - done.size
  claim ways_from(trick, done) == [lowest_way_from(trick, done)]

  if next_works(trick, done) {
    number = lowest_next(trick, done)
    goes_on_one_way(trick, done + [number])
  }
}
