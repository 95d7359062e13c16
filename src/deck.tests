import ./card { Rank }

fn down(rank: Rank) -> Placed { Placed { card: :suited(rank, :spades), facing: :down } }
fn up(rank: Rank) -> Placed { Placed { card: :suited(rank, :spades), facing: :up } }

test "a cut takes the top cards to the bottom, in order and facing as they were" {
  var deck = Deck([down(:ace), up(:two), down(:three), down(:four), up(:five)])
  deck.cut(2)
  expect deck.cards == [down(:three), down(:four), up(:five), down(:ace), up(:two)]
}

test "a turnover reverses the packet's order and its facings" {
  var deck = Deck([down(:ace), down(:two), up(:three), down(:four), up(:five)])
  deck.turn_over(3)
  expect deck.cards == [down(:three), up(:two), up(:ace), down(:four), up(:five)]
}

test "a second turnover undoes the first, and cutting the rest undoes a cut" (
  top: List<Placed>,
  rest: List<Placed>,
) {
  var deck = Deck(top + rest)
  deck.turn_over(top.size)
  deck.turn_over(top.size)
  expect deck.cards == top + rest

  deck.cut(top.size)
  deck.cut(rest.size)
  expect deck.cards == top + rest
}
