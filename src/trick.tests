const ace = Placed { card: :suited(:ace, :spades), facing: :down }
const king = Placed { card: :suited(:king, :hearts), facing: :up }

// Tries a step that mustn't change the deck, which is an ace on a king.
fn fault_of(step: Step) -> Fault? {
  var deck = Deck([ace, king])
  fault = perform(edit deck, step)
  expect deck.cards == [ace, king]
  fault
}

test "a packet may be the whole deck, and no more" {
  expect fault_of(:cut(2)) is none
  expect fault_of(each(Step.cut(3), Step.turn_over(3))) == :packet_too_large(3)
}

test "a wrong reveal names both cards" {
  expect fault_of(:show(Reveal { position: 2, card: king.card })) is none
  expect fault_of(:show(Reveal { position: 1, card: king.card }))
    == :wrong_card(1, king.card, ace.card)
}

test "a reveal checks the facing if it gives one" {
  expect fault_of(:show(Reveal { position: 2, card: king.card, facing: :up })) is none
  expect fault_of(:show(Reveal { position: 2, card: king.card, facing: :down }))
    == :wrong_facing(2, :down, king)
}

test "a reveal can't reach below the deck" {
  expect fault_of(:show(Reveal { position: 3, card: king.card })) == :past_the_bottom(3)
}

// Rehearses steps on an ace and a king, and returns each deck that was seen, and how it ended.
fn rehearsal(steps: [Step]) -> (List<List<Placed>>, Stop?) {
  lines = steps.map(step => Line { number: 1, text: "", step })
  var seen = List<List<Placed>>()
  stop = Trick { start: Deck([ace, king]), lines }.rehearse((_, deck) => seen.push(deck.cards))
  (seen, stop)
}

test "each step sees the deck that the last one left" {
  (seen, stop) = rehearsal([:cut(1), :show(Reveal { position: 1, card: king.card }), :cut(1)])
  expect seen == [[king, ace], [king, ace], [ace, king]]
  expect stop is none
}

test "a trick stops at its first fault" {
  (seen, stop) = rehearsal([:cut(1), :cut(3), :cut(1), :cut(4)])
  expect seen == [[king, ace]]
  expect stop == Stop { at: 1, fault: :packet_too_large(3) }
}
