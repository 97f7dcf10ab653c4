import ./lines { problem_in }
import ./record

const game = """
  seats ann bob
  zone deck
  zone hand seen by ann
  cards deck Ace King  # Comments stay out of the streams.
  shuffle deck to King Ace
  draw from deck to hand
  shuffle hand
  reveal top in deck to bob
  """

test "the stream of a seat that draws a card" {
  expect split(record.parse(game), "ann").text().lines() == [
    `{"seat":"ann","zones":[{"name":"deck","seen_by":[]},{"name":"hand","seen_by":["ann"]}]}`,
    `{"event":{"type":"add","card":1,"zone":0}}`,
    `{"event":{"type":"add","card":2,"zone":0}}`,
    `{"event":{"type":"end","move":0}}`,
    `{"event":{"type":"shuffle","zone":0,"first":3}}`,
    `{"event":{"type":"end","move":1}}`,
    `{"event":{"type":"move","card":3,"from":0,"to":1,"depth":0},"face":"King"}`,
    `{"event":{"type":"end","move":2}}`,
    `{"event":{"type":"reorder","zone":1,"cards":[3]}}`,
    `{"event":{"type":"end","move":3}}`,
    `{"event":{"type":"reveal","card":4,"zone":0,"seats":["bob"]}}`,
    `{"event":{"type":"end","move":4}}`,
  ]
}

test "the other seat gets only the face that's revealed to it" {
  expect split(record.parse(game), "bob").messages.filter_map(message => message.face) == ["Ace"]
}

fn ann_stream() -> Stream { split(record.parse(game), "ann") }

test "a stream reads back" { expect parse(ann_stream().text()) == ann_stream() }

// Returns whether the stream of a game reads back, if its zone and its card have this name.
fn reads_back_with(name: Str) -> Bool {
  session = record.parse("seats ann\nzone \"{name}\" seen by ann\ncards \"{name}\" \"{name}\"")
  sent = split(session, "ann")
  sent.messages[0].face == name and parse(sent.text()) == sent
}

test "a stream reads back whatever its names are" (name: Name) {
  if not name.contains("\"") { expect reads_back_with(name) }
}

expect reads_back_with(each(" ", `\n`, `\`, "}", "null", "\u{a0}", "\u{1f0a1}"))

// Returns what's wrong with Ann's stream once some of its text is replaced.
fn damage(from: Str, to: Str) -> Text {
  problem_in(() => { _ = parse(ann_stream().text().replace(from, to)) })
}

test "a message that doesn't fit the view is refused" {
  expect damage(`"card":2,"zone":0`, `"card":1,"zone":0`) == "3: the next new handle should be #2"
  expect damage(`"card":2,"zone":0`, `"card":2,"zone":2`) == "3: there's no zone 2"
  expect damage(`"end","move":0`, `"shuffle","zone":0,"first":3`)
    == "4: the setup can only add cards"
  expect damage(`"shuffle","zone":0,"first"`, `"add","zone":0,"card"`)
    == "5: a card can't be added after the setup"
  expect damage(`"first":3`, `"first":1`) == "5: the next new handle should be #3"
  expect damage(`"move":1}`, `"move":2}`) == "6: expected the end of move 1"
  expect damage(`"move":1}`, `"move":1},"face":"Ace"`) == "6: there's a face, but no card for it"
  expect damage(`"card":3`, `"card":1`) == "7: #1 isn't in zone 0"
  expect damage(`"to":1`, `"to":2`) == "7: there's no zone 2"
  expect damage(`"depth":0`, `"depth":1`) == "7: zone 1 isn't that deep"
  expect damage("[3]", each("[]", "[4]", "[3,3]"))
    == "9: the new order doesn't list each of the zone's cards once"
  expect damage(`4,"zone":0,"seats":["bob"]}`, `3,"zone":1,"seats":["ann"]},"face":"Ace"`)
    == "11: #3 was King, and now it's Ace"
}

test "a shuffle gives new handles just to two or more cards that the seat doesn't see" {
  count = each(0..=3)
  viewer = each("ann", "bob")
  cards = "cards pile Ace\n".repeat(count)
  session = record.parse("seats ann bob\nzone pile seen by {viewer}\n{cards}shuffle pile to all")
  sent = split(session, "ann")
  expect parse(sent.text()) == sent

  kept = List.filled_by(count, depth => events.Handle(depth + 1))
  reorder = json.encode(Event.reorder(events.Reorder { zone: 0, cards: kept }))
  shuffle = json.encode(Event.shuffle(events.Shuffle { zone: 0, first: events.Handle(count + 1) }))
  (edited, message) = if count >= 2 and viewer == "bob" {
    (
      sent.text().replace(shuffle, reorder),
      "the handles are kept, but ann can't follow this shuffle",
    )
  } else {
    (sent.text().replace(reorder, shuffle), "the handles are new, but ann can follow this shuffle")
  }

  expect parse(edited) fails BadInput(e) and e == BadInput { line: count + 3, message }
}

test "text that isn't a stream is refused" {
  expect parse("") fails BadInput { line: none, message: "the stream is empty" }
  expect damage(`"seat"`, `"chair"`).starts_with("1: this isn't a stream's header: ")
  expect damage("King", each("", `\u001b`)).starts_with("7: this isn't a message: ")
}

test "a stream that's cut off is refused, unless it ends with a whole move" {
  text = ann_stream().text()
  for size in 0..text.size {
    kept = text[..size].trim()
    is_whole = kept.lines().last() is some(last) and last.contains(`"end"`) and last.ends_with("}}")
    if is_whole {
      expect parse(text[..size]).text().trim() == kept
    } else {
      expect parse(text[..size]) fails BadInput { .. }
    }
  }
}

const noted_game = """
  seats ann bob
  note "Playtest 4"
  zone deck
  cards deck Ace King
  draw 0 from deck to deck
  shuffle deck
  note "Round 2, Bob's turn"  # Comments stay out of the streams.
  note C:\\rules
  """

test "every seat gets a move's notes in the message that ends it" {
  sent = split(record.parse(noted_game), each("ann", "bob"))
  expect sent.text().lines()[1..] == [
    `{"event":{"type":"add","card":1,"zone":0}}`,
    `{"event":{"type":"add","card":2,"zone":0}}`,
    `{"event":{"type":"end","move":0},"notes":["Playtest 4"]}`,
    `{"event":{"type":"end","move":1}}`,
    `{"event":{"type":"shuffle","zone":0,"first":3}}`,
    `{"event":{"type":"end","move":2},"notes":["Round 2, Bob's turn","C:\\rules"]}`,
  ]
  expect parse(sent.text()) == sent
}

test "a note reads back whatever its text is" (text: Name) {
  if not text.contains("\"") {
    sent = split(record.parse("seats ann\nnote {written(text)}"), "ann")
    expect parse(sent.text()).messages.map(message => message.notes) == [[text]]
  }
}

test "notes are refused anywhere but at the end of a move, or if they can't be printed" {
  expect damage(`"first":3}`, `"first":3},"notes":["early"]`)
    == "5: there are notes, but this isn't the end of a move"
  expect damage(`"face":"King"`, `"face":"King","notes":["early"]`)
    == "7: there are notes, but this isn't the end of a move"
  expect damage(`"move":1}`, `"move":1},"notes":["fine"]`) == "nothing"
  notes = each(`[""]`, `["a\n2: b"]`, `["\u001b"]`, `"text"`, "null")
  expect damage(`"move":1}`, `"move":1},"notes":` + notes).starts_with("6: this isn't a message: ")
}

test "a stream that's cut off never loses a note of a move that it keeps" {
  whole = split(record.parse(noted_game), "ann")
  text = whole.text()
  for size in 0..text.size {
    kept = parse(text[..size]) catch _ { continue }
    expect kept.messages == whole.messages_until(kept.last_move())
  }
}
