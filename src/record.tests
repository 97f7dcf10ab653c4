import ./play { table_after }

const setup = """
  seats ann bob
  zone deck
  zone hand seen by ann
  cards deck A B C D
  cards hand X Y X
  """

// Returns the faces in each zone at the end of the setup and then these lines, as in "A B|X".
fn faces_after(more: Str) -> Text {
  session = parse("{setup}\n{more}")
  table = table_after(session.play.zones.size, session.play.steps)
  table.piles.map(pile => pile.map(card => session.faces[Int(card)]).join(" ")).join("|")
}

// Returns what's wrong with the line, if it comes right after the setup.
fn mistake_in(line: Str) -> Text {
  _ = faces_after(line) catch e {
    expect e.line == 6
    return e.message
  }

  "nothing"
}

test "cards are listed from the top down, on any number of lines" {
  expect faces_after("  # a comment\ncards deck E F # another") == "A B C D E F|X Y X"
}

test "a zone is seen by nobody, by some seats or by all" {
  zones = parse("{setup}\nzone pair seen by bob ann bob\nzone open seen by all").play.zones
  expect zones.map(zone => zone.seen_by.join(" ")) == ["", "ann", "ann bob", "ann bob"]
}

test "a record begins with its seats" {
  expect parse("# nothing") fails BadInput { line: none, message: "there's no 'seats' line" }
  expect parse("zone deck") fails BadInput {
    line: 1,
    message: "expected 'seats', but found 'zone'",
  }
}

test "each seat can have a file of its own" {
  expect parse("seats Zoë player_2 north-east").play.seats.size == 3
  expect parse("seats ann Ann") fails BadInput { message: "there's already a seat named Ann", .. }
  expect parse("seats ../ann") fails BadInput {
    message: "the seat ../ann may only have letters, digits, - and _ in its name",
    ..,
  }
}

test "mistakes in the setup" {
  expect mistake_in("zone deck") == "there's already a zone named deck"
  expect mistake_in("zone pile seen by cy") == "there's no seat named cy"
  expect mistake_in("zone pile seen ann") == "expected 'by', but found 'ann'"
  expect mistake_in("zone pile ann") == "expected the end of the line, but found 'ann'"
  expect mistake_in("cards pile A") == "there's no zone named pile"
  expect mistake_in("cards deck") == "expected a face, but the line ends"
}
