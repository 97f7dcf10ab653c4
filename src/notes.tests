import ./record
import ./stream { split }

// Returns what Ann is told of the note, if she has seen none of the cards with these faces.
fn told_of(note: Str, faces: Str) -> Text {
  session = record.parse("seats ann\nzone deck\ncards deck {faces}\nnote \"{note}\"")
  split(session, "ann").messages.flat_map(message => message.notes).join("|")
}

test "a note names a face by its exact spelling, between anything but ASCII letters and digits" {
  faces = `King "Red Ten" 2 "A+" 王`
  named = each("King", "Kings, King", "_King_", "éKingé", "a Red Ten.", "Round 2", "A++", "女王様")
  expect told_of(named, faces) == "(withheld)"
  other = each("king", "Kings", "aKing", "King1", "Red  Ten", "Red", "Round 12", "A+B", "a王")
  expect told_of(other, faces) == other
}

test "a face that was seen doesn't let through an unseen one that overlaps it" {
  (seen, unseen) = each(("Red Ten", "Red"), ("Red", "Red Ten"), ("Red Ten", "Ten up"))
  session = record.parse("""
    seats ann
    zone deck
    zone hand seen by ann
    cards hand "{seen}"
    cards deck "{unseen}"
    note "Red Ten up"
    """)
  expect split(session, "ann").messages[2].notes == ["(withheld)"]
}
