// Why `say` changes only which way is shown.
part of ways

proof fn likely_is_lowest(trick: Trick, done: [Int]) {
  require not has_say(trick)
  decreases trick.lines.size - done.size
  claim likely_way_from(trick, done) == lowest_way_from(trick, done)

  if next_works(trick, done) { likely_is_lowest(trick, done + [lowest_next(trick, done)]) }
}

proof fn same_cards_after(trick: Trick, other: Trick, done: [Int]) {
  require differ_only_in_say(trick, other)
  decreases done.size
  claim cards_after(trick, done) == cards_after(other, done)

  if done.size > 0 { same_cards_after(trick, other, done[..done.size - 1]) }
}

proof fn same_next_step(trick: Trick, other: Trick, done: [Int]) {
  require differ_only_in_say(trick, other)
  claim next_works(trick, done) == next_works(other, done)
  claim lowest_next(trick, done) == lowest_next(other, done)
  claim highest_next(trick, done) == highest_next(other, done)

  same_cards_after(trick, other, done)
}

proof fn same_ways_from(trick: Trick, other: Trick, done: [Int]) {
  require differ_only_in_say(trick, other)
  decreases (trick.lines.size - done.size, 1, 0)
  claim ways_from(trick, done) == ways_from(other, done)

  same_next_step(trick, other, done)
  if next_works(trick, done) {
    same_ways_upward(trick, other, done, lowest_next(trick, done))
  }
}

proof fn same_ways_upward(trick: Trick, other: Trick, done: [Int], number: Int) {
  require differ_only_in_say(trick, other)
  decreases (trick.lines.size - done.size, 0, highest_next(trick, done) + 1 - number)
  claim ways_upward(trick, done, number) == ways_upward(other, done, number)

  same_next_step(trick, other, done)
  if next_works(trick, done) and number <= highest_next(trick, done) {
    same_ways_from(trick, other, done + [number])
    same_ways_upward(trick, other, done, number + 1)
  }
}
