// Retells a stream in words. It has what a view of one moment leaves out, such as who was shown a
// card, and which known cards went into a shuffle.
import ./display { card_label, card_labels }
import ./play { Zone }
import ./stream { Message, Stream }
import ./view { View, ViewCard }
import ./words { written }

// Each line starts with the number of its move.
pub fn tell(stream: Stream) -> Text {
  zones = stream.header.zones
  var text = "What {stream.header.seat} saw\n", view = View.new(zones.size)
  var sentences = List<Text>()
  for message in stream.messages {
    move = view.move
    if retell(edit view, zones, message) is some(sentence) { sentences.push(sentence) }
    if message.event is not :end(_) { continue }

    if move == 0 { sentences = setup(view, zones) }
    if sentences.is_empty() { sentences.push("nothing happens") }
    for sentence in sentences.take() { text.add("{move}: {sentence}\n") }
    for note in message.notes { text.add("{move}: note: {note}\n") }
  }

  text
}

fn setup(view: View, zones: [Zone]) -> List<Text> {
  var sentences = List<Text>()
  for zone, pile in view.piles {
    if not pile.is_empty() {
      sentences.push("{name(zones, zone)} starts with {listed(pile)}")
    }
  }

  sentences
}

// Applies the message to the view, and says what happened. The setup is told as a whole instead.
fn retell(edit view: View, zones: [Zone], message: Message) -> Text? {
  lost = if message.event is :shuffle(shuffle) { listed(view.piles[shuffle.zone]) } else { "" }
  view.apply(message.event, message.face)
  match message.event {
    :add(_) | :end(_) => none
    :move(move) => {
      card = card_label(view.piles[move.to][move.depth])
      position = if move.depth == 0 { "" } else { " at @{move.depth + 1}" }
      "{card} goes from {name(zones, move.from)} to {name(zones, move.to)}{position}"
    }
    :reveal(shown) => {
      card = card_label(view.piles[shown.zone][view.depth_of(shown.card, shown.zone)])
      "{card} in {name(zones, shown.zone)} is shown to {shown.seats.map(written).join(", ")}"
    }
    :reorder(reorder) =>
      "{name(zones, reorder.zone)} is shuffled, and holds {listed(view.piles[reorder.zone])}"
    :shuffle(shuffle) => {
      found = listed(view.piles[shuffle.zone])
      "{name(zones, shuffle.zone)} is shuffled, so {lost} become {found} in some order"
    }
  }
}

fn name(zones: [Zone], zone: Size) -> Text { written(zones[zone].name) }

fn listed(pile: [ViewCard]) -> Text {
  if pile.is_empty() { "nothing" } else { card_labels(pile).join(", ") }
}
