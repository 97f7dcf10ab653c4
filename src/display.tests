import ./events { Handle }

// Small steps from one handle to the next make runs common.
type Gap = Int where -1 <= it <= 2
type Face = ace | king

// Writes a run such as "#4-#6" out as "#4", "#5" and "#6".
fn spelled_out(label: Str) -> List<Text> {
  (first, some(last)) = label.cut('-') else return [label]
  some(from) = first[1..].to_int() else panic("a run starts with a handle")
  some(to) = last[1..].to_int() else panic("a run ends with a handle")
  List.filled_by(to - from + 1, at => "#{from + at}")
}

test "a pile's labels have each handle and each known face, in order" (cards: List<(Gap?, Face?)>) {
  var pile = List<ViewCard>(), expected = List<Text>(), handle = cards.size
  for (gap, face) in cards {
    handle += gap else 1
    pile.push(ViewCard { handle: Handle(handle), face: face.map(known => play.Name(known.name)) })
    expected.push(if face is some(known) { "#{handle} {known.name}" } else { "#{handle}" })
  }

  expect card_labels(pile).flat_map(label => spelled_out(label)) == expected
}
