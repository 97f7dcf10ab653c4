import ./play { Place }

const setup = """
  seats ann bob
  zone deck
  zone hand seen by ann
  cards deck A B C D
  cards hand X Y X
  """

// Returns the faces in each zone at the end of the setup and then these lines, as in "A B|X".
pub fn faces_after(more: Str) -> Text {
  session = parse("{setup}\n{more}")
  table = session.play.table_after(session.play.last_move()) else panic("the last move is there")
  table.piles.map(pile => pile.map(card => session.face(card)).join(" ")).join("|")
}

// Returns what's wrong with the line, if it comes right after the setup.
fn mistake_in(line: Str) -> Text {
  _ = faces_after(line) catch e {
    expect e.line == 6
    return e.message
  }

  "nothing"
}

test "cards are listed from the top down, on any number of lines" {
  expect faces_after("  # a comment\ncards deck E F # another") == "A B C D E F|X Y X"
}

test "a zone is seen by nobody, by some seats or by all" {
  zones = parse("{setup}\nzone pair seen by bob ann bob\nzone open seen by all").play.zones
  expect zones.map(zone => zone.seen_by.join(" ")) == ["", "ann", "ann bob", "ann bob"]
}

test "a record begins with its seats" {
  expect parse("# nothing") fails BadInput { line: none, message: "there's no 'seats' line" }
  expect parse("zone deck") fails BadInput {
    line: 1,
    message: "expected 'seats', but found 'zone'",
  }
}

test "each seat can have a file of its own" {
  expect parse("seats Zoë player_2 north-east अनिल").play.seats.size == 4
  expect parse("seats ann Ann") fails BadInput { message: "there's already a seat named Ann", .. }
  expect parse("seats ../ann") fails BadInput {
    message: "the seat ../ann may only have letters, digits, - and _ in its name",
    ..,
  }
}

test "mistakes in the setup" {
  expect mistake_in("zone deck") == "there's already a zone named deck"
  expect mistake_in("zone pile seen by cy") == "there's no seat named cy"
  expect mistake_in("zone pile seen ann") == "expected 'by', but found 'ann'"
  expect mistake_in("zone pile ann") == "expected the end of the line, but found 'ann'"
  expect mistake_in("cards pile A") == "there's no zone named pile"
  expect mistake_in("cards deck") == "expected a face, but the line ends"
}

test "a double quote inside a name is a mistake, and doesn't change the number of cards" {
  line = each(
    `cards deck "The "Big" One"`,
    `cards deck "The ""Big"" One"`,
    `cards deck Move6" Rest Charge Move12"`,
    `cards deck "Red Ten"s`,
    `cards deck "Ace"#1 King Queen`,
  )
  expect mistake_in(line) == "a double quote can only begin or end a name"
}

test "a word processor's quotes, spaces and line breaks are mistakes, and not other cards" {
  expect mistake_in("cards deck “Red Ten”") == "curly quotes don't work, so use straight ones"
  expect mistake_in(
    each("cards deck E \u{a0}", "cards deck E\u{a0}F", "cards deck E\u{a0}# a trap")
  ) == "U+00A0 is hard to see, so it can only be inside quotes"
  expect mistake_in("cards deck E \u{200b} F")
    == "U+200B is hard to see, so it can only be inside quotes"
  expect mistake_in("draw from deck to hand # 1\u{2028}draw from deck to hand # 2")
    == "U+2028 doesn't end a line, so use an ordinary line break"
}

test "cards are drawn one at a time, each onto the top" {
  expect faces_after("draw from deck to hand") == "B C D|A X Y X"
  expect faces_after("draw 3 from deck to hand") == "D|C B A X Y X"
  expect faces_after("draw 4 from deck to hand at bottom") == "|X Y X A B C D"
}

test "cards are chosen by face, by position or as a run" {
  expect faces_after("move C @1 from deck to hand") == "B D|A C X Y X"
  expect faces_after("move top 2 from deck to hand at top") == "C D|B A X Y X"
  expect faces_after("move bottom from deck to hand") == "A B C|D X Y X"
  expect faces_after("move bottom 2 from deck to hand at @2") == "A B|X D C Y X"
  expect faces_after("move all from hand to deck at @5") == "A B C D X Y X|"
}

test "a face means the highest copy that's left" {
  expect faces_after("move X from hand to deck") == "X A B C D|Y X"
  expect faces_after("move X X from hand to deck") == "X X A B C D|Y"
}

test "cards can move inside their zone" {
  expect faces_after("move top 3 from deck to deck at bottom") == "D A B C|X Y X"
  expect faces_after("move @3 @4 from deck to deck") == "D C A B|X Y X"
  expect faces_after("move A from deck to deck at @4") == "B C D A|X Y X"
}

test "each line is one move, even if it finds no cards" {
  moves = "reveal B @4 in deck to bob\ndraw 0 from deck to hand"
  expect parse("{setup}\n{moves}").play.steps[7..] == [
    :end_move(0),
    :reveal(Place { zone: 0, depth: 1 }, ["bob"]),
    :reveal(Place { zone: 0, depth: 3 }, ["bob"]),
    :end_move(1),
    :end_move(2),
  ]
}

test "the setup ends at the first move" {
  expect faces_after("draw from deck to hand\ncards deck E") fails BadInput {
    line: 7,
    message: "'cards' has to come before the first move",
  }
}

test "mistakes in a move" {
  expect mistake_in("play A")
    == "expected one of zone, cards, seed, draw, move, reveal, shuffle, note, but found 'play'"
  expect mistake_in("draw 5 from deck to hand") == "deck has 4 cards, which is fewer than 5"
  expect mistake_in("draw -1 from deck to hand") == "expected 'from', but found '-1'"
  expect mistake_in("draw 99999999999999999999 from deck to hand")
    == "99999999999999999999 is too large"
  expect mistake_in("draw 9223372036854775807 from deck to hand")
    == "9223372036854775807 is too large"
  expect mistake_in(`draw "from" deck to hand`) == `expected 'from', but found "from"`
  expect mistake_in("draw from deck to hand at 2")
    == "expected 'top', 'bottom' or a position such as @2, but found '2'"
  expect mistake_in("move from deck to hand") == "expected a card, but found 'from'"
  expect mistake_in("move X from deck to hand") == "there's no X in deck"
  expect mistake_in("move X X X from hand to deck") == "there's no other X in hand"
  expect mistake_in("move A @1 from deck to hand") == "the card at @1 in deck is named twice"
  expect mistake_in("move @0 from deck to hand") == "deck has 4 cards, so there's no @0"
  expect mistake_in("reveal @5 in deck to all") == "deck has 4 cards, so there's no @5"
  expect mistake_in("move A from deck to deck at @5")
    == "a card can go at @1 to @4 in deck, but not at @5"
}

test "a shuffle can give its whole outcome" {
  expect faces_after("shuffle deck to C A D B") == "C A D B|X Y X"
  expect faces_after("shuffle hand to @3 X Y") == "A B C D|X X Y"
  expect mistake_in("shuffle deck to A A") == "there's no other A in deck"
}

test "the seed orders the cards that a shuffle doesn't name" {
  outcomes = Set.of(List.filled_by(100, seed => faces_after("seed {seed}\nshuffle deck to C")))
  expect outcomes
    == Set.of(["A B D", "A D B", "B A D", "B D A", "D A B", "D B A"].map(rest => "C {rest}|X Y X"))
  expect faces_after("shuffle deck") == faces_after("seed 0\nshuffle deck")
  expect mistake_in("seed x") == "expected a number, but found 'x'"
}

test "a note belongs to the move above it, and doesn't end the setup" {
  session = parse("""
    seats ann
    note first
    zone deck
    note "second, with #2" # a comment
    cards deck A B
    seed 1
    shuffle deck
    draw 0 from deck to deck
    note again

    note "top"
    note again
    shuffle deck
    """)
  expect session.notes.size == 2 and session.play.last_move() == 3
  expect session.notes[0] == ["first", "second, with #2"]
  expect session.notes[2] == ["again", "top", "again"]
}

test "a note has exactly one text, and comes after the seats" {
  expect mistake_in(each("note", "note # nothing")) == "expected a note's text, but the line ends"
  expect mistake_in(each(`note ""`, "note a\u{1b}b"))
    == "a note's text can't be empty or hold control characters"
  expect mistake_in(each("note Round 2", "note Round,2", `note "Round" 2`))
    == "expected the end of the line, but found '2'"
  expect mistake_in("note top") == "expected a note's text, but found 'top'"
  expect parse("note early\nseats ann") fails BadInput {
    line: 1,
    message: "expected 'seats', but found 'note'",
  }
}

test "a note doesn't reopen the setup" {
  expect faces_after("shuffle deck\nnote A\ncards deck E") fails BadInput {
    line: 8,
    message: "'cards' has to come before the first move",
  }
}

const plain_record = """
  seats ann bob # two
  zone deck
  zone hand seen by ann # only
  cards deck A "Red Ten" B # three of them
  cards hand C, D
  draw from deck to hand # 1
  reveal top in hand to bob # 2
  """

// Each piece of plain text, with something that a reader would take for it.
fn look_alikes() -> List<(Text, Text)> {
  chars = List.filled_by(0x10000, code => code).filter_map(code => Char.of(u32(code)))
  spaces = chars.filter(c => unicode.category(c) is :space_separator).map(c => "{c}")
  invisible = chars.filter(unicode.is_default_ignorable).flat_map(c => [" {c}", "{c} ", " {c} "])
  breaks: List<Text> = ["\r", "\r\n", "\u{b}", "\u{c}", "\u{85}", "\u{2028}", "\u{2029}"]
  quoted: List<Text> = ["“Red Ten”", "„Red Ten“", "”Red Ten”", "„Red Ten\u{201f}", "“Red Ten\""]
  (spaces + invisible).map(other => (Text(" "), other))
    + (breaks + spaces.map(space => " {space}\n")).map(other => (Text("\n"), other))
    + quoted.map(other => (Text(`"Red Ten"`), other))
}

test "a record that looks like another is the same play, or else is refused" {
  play = parse(plain_record).play
  for (plain, other) in look_alikes() {
    for at in 0..plain_record.size {
      after = plain_record[at..].strip_prefix(plain) else continue
      text = "{plain_record[..at]}{other}{after}"
      session = parse(text) catch _ { continue }
      misread = if session.play == play { none } else { some(text) }
      expect misread is none
    }
  }
}

// The ways that an author might mark where a name begins and ends.
table Quotes | left: Str | right: Str {
  bare       | ""        | ""
  double     | `"`       | `"`
  single     | "'"       | "'"
  curly      | "‘"       | "’"
  curly_pair | "“"       | "”"
  angled     | "«"       | "»"
  french     | "« "      | " »"
}

// A face that ends in # is given a number.
table Meant | face: Str {
  word      | "Ace"
  owner     | "Fool's"
  sharp     | "C#7"
  number    | "#"
  numbered  | "Agent #"
  phrase    | "Red Ten"
}

test "a cards line gives just the cards that its author meant, or else is refused" (
  cards: List<(Meant, u8, Quotes)>,
  has_commas: Bool,
) {
  var faces = List<Text>(), names = List<Text>()
  for (meant, number, quotes) in cards.first_items(3) {
    // Two bare words are the way to write two cards.
    if quotes is :bare and meant is :phrase { continue }
    face = if meant.face.ends_with("#") { "{meant.face}{number}" } else { "{meant.face}" }
    faces.push(face)
    names.push("{quotes.left}{face}{quotes.right}")
  }

  line = "cards deck King {names.join(if has_commas { "," } else { " " })}"
  session = parse("seats ann\nzone deck\n{line}") catch e {
    expect e.line == 3
    return
  }

  expect session.faces[1..] == faces
}

test "on a cards line, no bare word starts with another kind of quote, or with # and a digit" {
  quote = each("'", "‘", "«")
  line = each("cards deck E,{quote}F", "cards deck {quote}", "cards {quote}my deck E")
  expect mistake_in(line)
    == "{quote} doesn't quote a name, so put the whole name in straight double quotes"
  expect mistake_in(each("cards deck #12", "cards deck E,#12th", `cards deck "E" #12 "F`))
    == "#12 would start a comment, so put the whole name in double quotes, or a space after the #"
  expect faces_after("cards deck \"{quote}E\" \"#1\" F#1 G' ’H #x #1 'I")
    == "A B C D {quote}E #1 F#1 G' ’H|X Y X"
}

test "other lines may still have such words" {
  expect faces_after("""
    #1 is a comment
    zone 'pile #2
    cards "'pile" "'Tis" "«E"
    note ‘so #3
    move 'Tis «E from 'pile to hand #4
    """)
    == "A B C D|«E 'Tis X Y X|"
}
