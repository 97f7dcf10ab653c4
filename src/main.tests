// These tests run the real main on a simulated machine.
import server/scenarios {
  CommandResult, check_all_or_nothing, read_file, run_command, start_command, write_file,
}

const example: [u8] = embed "../examples/courtiers.txt"

// Runs a test's commands on a machine that has the example in the file `game`.
fn with_tool(scene: fn()) {
  scenarios.run(main, autostart: false, files: [("game", example)], scene)
}

fn printed(text: Str) -> CommandResult { CommandResult { stdout: "{text}\n" } }

fn refused(exit_code: Int, message: Str) -> CommandResult {
  CommandResult { exit_code, stderr: "cardsplit: {message}\n" }
}

// The table command, and what all commands share.

test "table prints the true table after any move" with scenarios {
  with_tool(() => {
    expect run_command("table game") == printed("""
      The true table after move 10
      deck      6  Guard, Prince, Guard, "Crown Princess", Countess, Maid
      ann-hand  1  King
      bob-hand  1  Baron
      cy-hand   1  Guard
      discard   1  Priest
      """)
    expect run_command("table - --after 0", input: example) == printed("""
      The true table at the start
      deck      10  Guard, Guard, Guard, Priest, Baron, Maid, Prince, King, Countess, "Crown Princess"
      ann-hand   0
      bob-hand   0
      cy-hand    0
      discard    0
      """)
  })
}

test "a bad record or request is refused" with scenarios {
  with_tool(() => {
    expect run_command("table -", input: "seats ann\nshuffle deck")
      == refused(1, "standard input:2: there's no zone named deck")
    expect run_command("table -") == refused(1, "standard input: there's no 'seats' line")
    expect run_command("table x") == refused(2, `"x": no such file or folder`)
    expect run_command("table game --after 11")
      == refused(2, "there's no move 11, since the last is 10")
    expect run_command("table game --after -1").exit_code == 2
  })
}

test "a reader that goes away ends the tool with 141" with scenarios {
  with_tool(() => {
    process = start_command("table game")
    process.close_output()
    expect process.wait_for_exit(1m) == 141
  })
}

// Open cards and miswritten cards lines, which encode and table treat alike.

const four_zones = """
  seats ann bob
  zone deck
  zone burn
  zone ann-hand seen by ann
  zone bob-hand seen by bob
  """

// Gives these lines, from line 6 on, to encode or to table, and expects no stream to be written.
fn refusal_of(lines: Str) -> CommandResult {
  write_file("game.txt", "{four_zones}\n{lines}\n")
  result = run_command(each("encode game.txt out", "table game.txt"))
  expect read_file("out/ann.jsonl") is none
  result
}

const forgotten_card = """
  cards deck Ace Two Six Ten King
  shuffle deck to King
  draw from deck to bob-hand
  draw from deck to ann-hand
  """

test "drawing a card that the shuffle left open is a mistake, and changes no stream"
    with scenarios {
  with_tool(() => {
    expect run_command("encode game out") == CommandResult {}
    before = read_file("out/ann.jsonl")
    write_file("game.txt", "{four_zones}\n{forgotten_card}")
    expect run_command(each("encode game.txt out", "table game.txt", "table game.txt --after 1"))
      == refused(
        1,
        "game.txt:9: the shuffle on line 7 left the card at @1 in deck open, "
          + "so name the card by its face or add a 'seed' line to the setup",
      )
    expect read_file("out/ann.jsonl") == before
  })
}

test "a seed line asks the tool to deal, even if it's seed 0" with scenarios {
  with_tool(() => {
    expect run_command("table -", input: "{four_zones}\nseed 0\n{forgotten_card}") == printed("""
      The true table after move 3
      deck      3  Ace, Ten, Six
      burn      0
      ann-hand  1  Two
      bob-hand  1  King
      """)
  })
}

test "open cards can be burned, named and shown as a whole hand" with scenarios {
  with_tool(() => {
    write_file(
      "game.txt",
      """
        {four_zones}
        cards deck Ace Two Six Ten King
        shuffle deck to King Ace
        draw 2 from deck to bob-hand
        shuffle bob-hand
        reveal all in bob-hand to ann
        move Six from deck to ann-hand
        draw from deck to burn
        move King from bob-hand to ann-hand
        """,
    )
    expect run_command("encode game.txt out") == CommandResult {}
    expect run_command("decode out/ann.jsonl") == printed("""
      ann's view after move 7
      deck      1  #9
      burn      1  #8
      ann-hand  2  #11 King, #10 Six
      bob-hand  1  #12 Ace
      """)
  })
}

test "a named draw that could shift a card whose place is known is a mistake" with scenarios {
  with_tool(() => {
    expect refusal_of("""
      cards deck {each("King Ace", "Ace King")}
      cards ann-hand Bomb
      shuffle deck
      move Bomb from ann-hand to deck at @2
      move Ace from deck to bob-hand
      draw from deck to burn
      """)
      == refused(
        1,
        "game.txt:10: the shuffle on line 8 left Ace open, so it could lie above or below the card "
          + "at @2 in deck: name it in that shuffle or add a 'seed' line to the setup",
      )
  })
}

test "a face that could mean an open copy or a known one is a mistake" with scenarios {
  with_tool(() => {
    expect refusal_of("""
      cards deck Guard King
      cards ann-hand Guard
      shuffle deck
      draw from deck to burn
      move Guard from ann-hand to deck at bottom
      {each("move Guard from deck to bob-hand", "reveal Guard in deck to bob")}
      """)
      == refused(
        1,
        "game.txt:11: the shuffle on line 8 left another Guard open, so it could lie above the one at "
          + "@2 in deck: name it in that shuffle, choose @2 or add a 'seed' line to the setup",
      )
  })
}

test "a burn that would make a seat sure of a made-up card is a mistake" with scenarios {
  with_tool(() => {
    expect refusal_of("""
      cards ann-hand Ace King
      shuffle ann-hand
      move all from ann-hand to deck
      draw from deck to burn
      """)
      == refused(
        1,
        "game.txt:9: the shuffle on line 7 left the card at @1 in deck open, and a seat knows an open "
          + "card there, so name the card, here or in that shuffle, or add a 'seed' line to the setup",
      )
  })
}

test "one line can't name a known card and then an open one around it, unless there's a seed"
    with scenarios {
  with_tool(() => {
    cards = "cards deck Ace King\ncards burn Guard Maid\ncards ann-hand Guard"
    moves = """
      shuffle deck
      shuffle burn
      move Guard from ann-hand to deck at @2
      move Guard Ace from deck to bob-hand
      move Maid from burn to ann-hand
      """
    expect refusal_of("{cards}\n{moves}") == refused(
      1,
      "game.txt:12: the shuffle on line 9 left Ace open, so it could lie above or below the card "
        + "at @2 in deck: name it in that shuffle or add a 'seed' line to the setup",
    )
    expect run_command("table -", input: "{four_zones}\n{cards}\nseed 0\n{moves}") == printed("""
      The true table after move 5
      deck      1  King
      burn      1  Guard
      ann-hand  1  Maid
      bob-hand  2  Ace, Guard
      """)
  })
}

test "a miswritten cards line is a mistake" with scenarios {
  with_tool(() => {
    expect refusal_of("cards deck Ace   # 1 copy\ncards ann-hand Agent #1 Agent #2 King")
      == refused(
        1,
        "game.txt:7: #1 would start a comment, so put the whole name in double quotes, "
          + "or a space after the #",
      )
    expect refusal_of("cards ann-hand 'Red Ten'") == refused(
      1,
      "game.txt:6: ' doesn't quote a name, so put the whole name in straight double quotes",
    )
  })
}

test "lines that come close to those mistakes are accepted" with scenarios {
  with_tool(() => {
    game = """
      {four_zones}
      cards deck Ace King Maid Guard   # 4 cards, and 'no' #5
      cards ann-hand Bomb "Agent #1" Fool's
      shuffle deck   #1
      move Bomb from ann-hand to deck at bottom
      move Ace from deck to bob-hand
      move Bomb from deck to ann-hand
      reveal King in deck to ann
      move King from deck to burn
      move Maid from deck to bob-hand
      draw from deck to burn
      """
    expect run_command("table -", input: game) == printed("""
      The true table after move 8
      deck      0
      burn      2  Guard, King
      ann-hand  3  Bomb, "Agent #1", Fool's
      bob-hand  2  Maid, Ace
      """)
  })
}

// The encode command.

test "encode writes a stream for each seat" with scenarios {
  with_tool(() => {
    expect run_command("encode game out/streams") == CommandResult {}
    session = record.parse(example)
    for seat in ["ann", "bob", "cy"] {
      expect read_file("out/streams/{seat}.jsonl") == stream.split(session, seat).text()
    }
  })
}

test "a record with a mistake changes no stream" with scenarios {
  with_tool(() => {
    expect run_command("encode game out") == CommandResult {}
    before = read_file("out/ann.jsonl")
    write_file("bad", concat([example, "shuffle deck\nmove King from cy-hand to discard"]))
    expect run_command("encode bad out") == refused(1, "bad:24: there's no King in cy-hand")
    expect read_file("out/ann.jsonl") == before
  })
}

test "a seat's name that's too long for a file is a mistake, and changes no stream" with scenarios {
  with_tool(() => {
    longest = "b".repeat(249)
    expect run_command("encode - out", input: "seats ann {longest}") == CommandResult {}
    before = read_file("out/ann.jsonl")
    expect run_command("encode - out", input: "seats ann {longest}b\nzone deck")
      == refused(1, "standard input:1: a seat's name can't be longer than 249 bytes")
    expect read_file("out/ann.jsonl") == before
  })
}

test "encode doesn't replace its record, and reports a folder that it can't write" with scenarios {
  with_tool(() => {
    write_file("bob.jsonl", example)
    expect run_command("encode bob.jsonl .") == refused(2, "bob's stream would replace the record")
    expect read_file("ann.jsonl") is none
    write_file("out/bob.jsonl", example)
    expect run_command("encode out/bob.jsonl out")
      == refused(2, "bob's stream would replace the record")
    expect run_command("encode - game", input: example)
      == refused(3, `not every stream was written: "game": it isn't a folder`)
  })
}

test "however a record is given, encode leaves its file alone and writes nothing" with scenarios {
  with_tool(() => {
    seats: List<Text> = ["ann", "bob", "cy"]
    owner = seats[each(0..3)]
    write_file("{owner}.jsonl", example)
    source = each("{owner}.jsonl", "./{owner}.jsonl", "-")
    result = run_command("encode {source} .", input: example)
    for seat in seats {
      expect read_file("{seat}.jsonl") == if seat == owner { read_file("game") } else { none }
    }

    expect result == refused(2, "{owner}'s stream would replace the record")
  })
}

test "encode replaces a file that's only as long as the record" with scenarios {
  with_tool(() => {
    write_file("ann.jsonl", "x".repeat(example.size))
    expect run_command("encode - .", input: example) == CommandResult {}
    expect read_file("ann.jsonl") == stream.split(record.parse(example), "ann").text()
  })
}

test "whatever fails while it's saved, a stream is the old one or the new one" with scenarios {
  with_tool(() => {
    setup = "seats ann\nzone deck\ncards deck A B"
    expect run_command("encode - out", input: setup) == CommandResult {}
    write_file("longer", "{setup}\nreveal top in deck to ann")
    check_all_or_nothing("encode longer out", reads: ["decode out/ann.jsonl"])
  })
}

// The decode and log commands.

test "decode prints a seat's view after any move" with scenarios {
  with_tool(() => {
    expect run_command("encode game out") == CommandResult {}
    expect run_command("decode out/ann.jsonl --after 8") == printed("""
      ann's view after move 8
      deck      5  #16-#20
      ann-hand  1  #14 King
      bob-hand  2  #15, #12 Baron
      cy-hand   1  #13
      discard   1  #11 Priest
      """)
    expect run_command("decode out/ann.jsonl") == printed("""
      ann's view after move 10
      deck      6  #16-#20, #22
      ann-hand  1  #14 King
      bob-hand  1  #21
      cy-hand   1  #13
      discard   1  #11 Priest
      """)
    expect run_command("decode -", input: read_file("out/bob.jsonl") else "") == printed("""
      bob's view after move 10
      deck      6  #16-#20, #15 Maid
      ann-hand  1  #14
      bob-hand  1  #12 Baron
      cy-hand   1  #13
      discard   1  #11 Priest
      """)
  })
}

const first_example: [u8] = embed "../examples/peek.txt"

test "the first example in README.md gives the views that it shows" with scenarios {
  with_tool(() => {
    expect run_command("encode - out", input: first_example) == CommandResult {}
    expect run_command("decode out/ann.jsonl --after 4") == printed("""
      ann's view after move 4
      deck      2  #9, #10
      ann-hand  1  #6 King
      bob-hand  2  #8, #7 Ace
      """)
    expect run_command("decode out/ann.jsonl") == printed("""
      ann's view after move 5
      deck      2  #9, #10
      ann-hand  1  #6 King
      bob-hand  2  #11, #12
      """)
  })
}

test "decode refuses a move that isn't there, and damage anywhere in the stream" with scenarios {
  with_tool(() => {
    expect run_command("encode game out") == CommandResult {}
    expect run_command("decode out/cy.jsonl --after 11")
      == refused(2, "there's no move 11, since the last is 10")
    damaged = (read_file("out/cy.jsonl") else "").replace(`"move":10`, `"move":12`)
    expect run_command("decode - --after 1", input: damaged)
      == refused(1, "standard input:32: expected the end of move 10")
  })
}

test "log retells a stream" with scenarios {
  with_tool(() => {
    expect run_command("encode game out") == CommandResult {}
    expect run_command("log -", input: read_file("out/ann.jsonl") else "") == printed("""
      What ann saw
      0: deck starts with #1-#10
      1: deck is shuffled, so #1-#10 become #11-#20 in some order
      2: #11 Priest goes from deck to ann-hand
      3: #12 goes from deck to bob-hand
      4: #13 goes from deck to cy-hand
      5: #14 King goes from deck to ann-hand
      6: #11 Priest goes from ann-hand to discard
      7: #12 Baron in bob-hand is shown to ann
      8: #15 goes from deck to bob-hand
      9: bob-hand is shuffled, so #15, #12 Baron become #21, #22 in some order
      10: #22 goes from bob-hand to deck at @6
      """)
  })
}

test "a seat that sees a shuffled hand follows its cards, and another seat loses them"
    with scenarios {
  with_tool(() => {
    game = """
      seats ann bob
      zone deck
      zone ann-hand seen by ann
      zone bob-hand seen by bob
      zone "side pile"
      cards deck Guard Red King Maid
      cards ann-hand Guard "Red Ten"
      draw from deck to bob-hand
      note "Bob drew the Guard"
      note "Red Ten is high"
      shuffle ann-hand to "Red Ten" Guard
      move bottom from ann-hand to "side pile"
      shuffle "side pile"
      move bottom 2 from deck to ann-hand at @2
      reveal top in deck to all
      note "Red Ten is high"
      """
    expect run_command("encode - out", input: game) == CommandResult {}
    expect run_command("log out/ann.jsonl") == printed("""
      What ann saw
      0: deck starts with #1-#4
      0: ann-hand starts with #5 Guard, #6 "Red Ten"
      1: #1 goes from deck to bob-hand
      1: note: Bob drew the Guard
      1: note: (withheld)
      2: ann-hand is shuffled, and holds #6 "Red Ten", #5 Guard
      3: #5 Guard goes from ann-hand to "side pile"
      4: "side pile" is shuffled, and holds #5 Guard
      5: #3 King goes from deck to ann-hand at @2
      5: #4 Maid goes from deck to ann-hand at @2
      6: #2 Red in deck is shown to ann, bob
      6: note: Red Ten is high
      """)
    expect run_command("decode out/bob.jsonl") == printed("""
      bob's view after move 6
      deck         1  #2 Red
      ann-hand     3  #7, #4, #3
      bob-hand     1  #1 Guard
      "side pile"  1  #8
      """)
    expect run_command("decode out/bob.jsonl --after 7")
      == refused(2, "there's no move 7, since the last is 6")
  })
}

// Damaged streams, which decode, log and deduce refuse alike.

// Ann's stream of a card that's put into the deck and then drawn, with these ends to the two lines.
fn drawn_card(in_deck: Str, in_hand: Str) -> Text {
  [
    `{"seat":"ann","zones":[{"name":"deck","seen_by":[]},{"name":"hand","seen_by":["ann"]}]}`,
    "{`{"event":{"type":"add","card":1,"zone":0}`}{in_deck}",
    `{"event":{"type":"end","move":0}}`,
    "{`{"event":{"type":"move","card":1,"from":0,"to":1,"depth":0}`}{in_hand}",
    `{"event":{"type":"end","move":1}}`,
  ].join("\n")
}

// Each command that reads the stream in ann.jsonl.
fn reading_command() -> Text {
  each(
    "decode ann.jsonl",
    "decode ann.jsonl --after 0",
    "log ann.jsonl",
    "deduce ann.jsonl box",
    "deduce ann.jsonl box --after 0",
  )
}

test "a stream whose faces contradict its first line is refused" with scenarios {
  with_tool(() => {
    write_file("box", "Ace in deck")
    command = reading_command()
    face_up = `,"face":"Ace"}`
    write_file("ann.jsonl", drawn_card("}", face_up))
    expect run_command(command).exit_code == 0
    write_file("ann.jsonl", drawn_card(face_up, face_up))
    expect run_command(command)
      == refused(1, "ann.jsonl:2: there's a face, but ann isn't shown this card")
    write_file("ann.jsonl", drawn_card("}", "}"))
    expect run_command(command)
      == refused(1, "ann.jsonl:4: there's no face, but ann is shown this card")
  })
}

test "a stream that's cut off in a move is refused, even for an earlier move" with scenarios {
  with_tool(() => {
    write_file("box", "Ace in deck")
    write_file("ann.jsonl", drawn_card("}", `,"face":"Ace"}`).cut_last('\n').0)
    expect run_command(reading_command())
      == refused(1, "ann.jsonl: the stream is cut off in move 1")
  })
}

// Ann's stream of a deck whose top card is shown to her, and which is then shuffled as `event`
// says.
fn shuffled_deck(event: Str) -> Text {
  [
    `{"seat":"ann","zones":[{"name":"deck","seen_by":[]}]}`,
    `{"event":{"type":"add","card":1,"zone":0}}`,
    `{"event":{"type":"add","card":2,"zone":0}}`,
    `{"event":{"type":"end","move":0}}`,
    `{"event":{"type":"reveal","card":1,"zone":0,"seats":["ann"]},"face":"Ace"}`,
    `{"event":{"type":"end","move":1}}`,
    "\{\"event\":{event}}",
    `{"event":{"type":"end","move":2}}`,
  ].join("\n")
}

test "a stream that follows a card through a hidden shuffle is refused" with scenarios {
  with_tool(() => {
    write_file("box", "Ace King in deck")
    command = reading_command()
    write_file("ann.jsonl", shuffled_deck(`{"type":"shuffle","zone":0,"first":3}`))
    expect run_command(command).exit_code == 0
    write_file("ann.jsonl", shuffled_deck(`{"type":"reorder","zone":0,"cards":[2,1]}`))
    expect run_command(command)
      == refused(1, "ann.jsonl:7: the handles are kept, but ann can't follow this shuffle")
  })
}

// Notes, in every command.

test "a card, a zone or a seat may be named note" with scenarios {
  with_tool(() => {
    game = """
      seats note
      zone deck
      zone note seen by note
      cards deck note Ace
      note "before the first move"
      move note from deck to note
      note done
      """
    expect run_command("table -", input: game) == printed("""
      The true table after move 1
      deck  1  Ace
      note  1  note
      """)
  })
}

test "a note without exactly one text is a mistake, for encode and table alike" with scenarios {
  with_tool(() => {
    command = each("encode game.txt out", "table game.txt")
    start = """
      seats ann bob
      zone deck
      zone hand seen by ann
      cards deck Ace King
      draw from deck to hand
      note "Round 1"
      """
    write_file("game.txt", "{start}\nnote Round 2\n")
    expect run_command(command)
      == refused(1, "game.txt:7: expected the end of the line, but found '2'")
    write_file("game.txt", "{start}\n\nnote   # nothing to say\n")
    expect run_command(command)
      == refused(1, "game.txt:8: expected a note's text, but the line ends")
    expect read_file("out/ann.jsonl") is none
  })
}

const noted_game = """
  seats ann bob
  note "Playtest 4, with the short deck"
  zone deck
  zone ann-hand seen by ann
  zone bob-hand seen by bob
  zone discard seen by all
  zone burn
  note Prototype-B
  cards deck Priest Baron Maid King Countess
  shuffle deck to Priest Baron Maid
  draw from deck to ann-hand
  draw from deck to bob-hand
  note "Round 1, Ann's turn"   # she was slow here
  move Priest from ann-hand to discard
  reveal all in bob-hand to ann
  note "the Priest looks at a hand"

  # a comment between two notes
  note "Round 2, Bob's turn"
  move all from burn to deck
  note "rule #9 had no effect"
  draw from deck to bob-hand
  note "we stopped here"
  """

test "each seat's log tells a move's notes after its other lines" with scenarios {
  with_tool(() => {
    expect run_command("encode - out", input: noted_game) == CommandResult {}
    expect run_command("log out/ann.jsonl") == printed("""
      What ann saw
      0: deck starts with #1-#5
      0: note: Playtest 4, with the short deck
      0: note: Prototype-B
      1: deck is shuffled, so #1-#5 become #6-#10 in some order
      2: #6 Priest goes from deck to ann-hand
      3: #7 goes from deck to bob-hand
      3: note: Round 1, Ann's turn
      4: #6 Priest goes from ann-hand to discard
      5: #7 Baron in bob-hand is shown to ann
      5: note: the Priest looks at a hand
      5: note: Round 2, Bob's turn
      6: nothing happens
      6: note: rule #9 had no effect
      7: #8 goes from deck to bob-hand
      7: note: we stopped here
      """)
    expect run_command("log out/bob.jsonl") == printed("""
      What bob saw
      0: deck starts with #1-#5
      0: note: Playtest 4, with the short deck
      0: note: Prototype-B
      1: deck is shuffled, so #1-#5 become #6-#10 in some order
      2: #6 goes from deck to ann-hand
      3: #7 Baron goes from deck to bob-hand
      3: note: Round 1, Ann's turn
      4: #6 Priest goes from ann-hand to discard
      5: #7 Baron in bob-hand is shown to ann
      5: note: the Priest looks at a hand
      5: note: Round 2, Bob's turn
      6: nothing happens
      6: note: rule #9 had no effect
      7: #8 Maid goes from deck to bob-hand
      7: note: we stopped here
      """)
  })
}

test "a note is withheld from a seat that hasn't seen a face that it names" with scenarios {
  with_tool(() => {
    game = """
      seats ann bob
      note "The Maid leads"
      zone deck
      zone ann-hand seen by ann
      zone bob-hand seen by bob
      zone discard seen by all
      cards deck King "Red Ten" Guard Maid
      cards ann-hand Maid
      draw from deck to bob-hand
      note "Bob drew the King"
      note "Kingdom rules, with a Queen and a guard"
      draw from deck to ann-hand
      note "(Red Ten) is high"
      note "Red goes first"
      move King from bob-hand to discard
      note "the King's turn"
      note "Guard, or King?"
      """
    expect run_command("encode - out", input: game) == CommandResult {}
    expect run_command("log out/ann.jsonl") == printed("""
      What ann saw
      0: deck starts with #1-#4
      0: ann-hand starts with #5 Maid
      0: note: The Maid leads
      1: #1 goes from deck to bob-hand
      1: note: (withheld)
      1: note: Kingdom rules, with a Queen and a guard
      2: #2 "Red Ten" goes from deck to ann-hand
      2: note: (Red Ten) is high
      2: note: Red goes first
      3: #1 King goes from bob-hand to discard
      3: note: the King's turn
      3: note: (withheld)
      """)
    expect run_command("log out/bob.jsonl") == printed("""
      What bob saw
      0: deck starts with #1-#4
      0: ann-hand starts with #5
      0: note: (withheld)
      1: #1 King goes from deck to bob-hand
      1: note: Bob drew the King
      1: note: Kingdom rules, with a Queen and a guard
      2: #2 goes from deck to ann-hand
      2: note: (withheld)
      2: note: Red goes first
      3: #1 King goes from bob-hand to discard
      3: note: the King's turn
      3: note: (withheld)
      """)
  })
}

test "decode and deduce pass over notes" with scenarios {
  with_tool(() => {
    expect run_command("encode - out", input: noted_game) == CommandResult {}
    expect run_command("decode out/ann.jsonl --after 5") == printed("""
      ann's view after move 5
      deck      3  #8-#10
      ann-hand  0
      bob-hand  1  #7 Baron
      discard   1  #6 Priest
      burn      0
      """)
    list = "Priest Baron Maid King Countess in deck"
    expect run_command("deduce out/ann.jsonl -", input: list) == printed("""
      ann's deductions after move 7
      Priest    discard 1
      Baron     bob-hand 1
      Maid      deck 0-1, bob-hand 0-1
      King      deck 0-1, bob-hand 0-1
      Countess  deck 0-1, bob-hand 0-1
      """)
  })
}

// The deduce command.

const example_list: [u8] = embed "../examples/courtiers-list.txt"

test "deduce says where each face can be after any move" with scenarios {
  with_tool(() => {
    expect run_command("encode game out") == CommandResult {}
    write_file("box", example_list)
    expect run_command("deduce out/ann.jsonl box --after 9") == printed("""
      ann's deductions after move 9
      Guard             deck 1-3, bob-hand 0-1, cy-hand 0-1
      Priest            discard 1
      Baron             bob-hand 1
      Maid              deck 0-1, bob-hand 0-1, cy-hand 0-1
      Prince            deck 0-1, bob-hand 0-1, cy-hand 0-1
      King              ann-hand 1
      Countess          deck 0-1, bob-hand 0-1, cy-hand 0-1
      "Crown Princess"  deck 0-1, bob-hand 0-1, cy-hand 0-1
      """)
    expect run_command("deduce out/ann.jsonl -", input: example_list) == printed("""
      ann's deductions after move 10
      Guard             deck 1-3, bob-hand 0-1, cy-hand 0-1
      Priest            discard 1
      Baron             deck 0-1, bob-hand 0-1
      Maid              deck 0-1, bob-hand 0-1, cy-hand 0-1
      Prince            deck 0-1, bob-hand 0-1, cy-hand 0-1
      King              ann-hand 1
      Countess          deck 0-1, bob-hand 0-1, cy-hand 0-1
      "Crown Princess"  deck 0-1, bob-hand 0-1, cy-hand 0-1
      """)
  })
}

// Runs deduce on Ann's stream of a record for her, Bob and Cy, with the list in the file box.txt.
fn deduced(lines: Str, list: Str, options: Str = "") -> CommandResult {
  write_file("box.txt", list)
  sent = stream.split(record.parse("seats ann bob cy\n{lines}"), "ann").text()
  run_command("deduce - box.txt {options}".trim(), input: sent)
}

test "when Bob mixes the Baron with one card and plays a Maid, his last card is the Baron"
    with scenarios {
  with_tool(() => {
    game = """
      zone deck
      zone bob-hand seen by bob
      zone discard seen by all
      cards deck Guard Guard Baron Maid King
      shuffle deck to Baron Maid
      draw from deck to bob-hand
      reveal all in bob-hand to ann
      draw from deck to bob-hand
      shuffle bob-hand
      move Maid from bob-hand to discard
      """
    expect deduced(game, "Guard Guard Baron Maid King in deck") == printed("""
      ann's deductions after move 6
      Guard  deck 2
      Baron  bob-hand 1
      Maid   discard 1
      King   deck 1
      """)
  })
}

test "a face can start in several sets of zones" with scenarios {
  with_tool(() => {
    game = """
      zone deck
      zone ann-hand seen by ann
      zone bob-hand seen by bob
      zone "loot pile"
      cards deck Six Ace
      cards ann-hand Ace
      cards bob-hand Two
      cards "loot pile" Gold Ace Gold
      draw from "loot pile" to ann-hand
      """
    list = """
      # Each player is dealt one card.
      Six, Ace in deck ann-hand bob-hand

      Gold Ace Gold in "loot pile"
      Ace Two in bob-hand, deck, ann-hand  # the same zones
      """
    expect deduced(game, list, "--after 0") == printed("""
      ann's deductions at the start
      Six   deck 0-1, bob-hand 0-1
      Ace   deck 0-1, ann-hand 1, bob-hand 0-1, "loot pile" 1
      Gold  "loot pile" 2
      Two   deck 0-1, bob-hand 0-1
      """)
  })
}

const passed_card = """
  zone deck
  zone bob-hand seen by bob
  zone cy-hand seen by cy
  zone discard seen by all
  cards deck Two Six Ten
  cards bob-hand Ace King
  shuffle bob-hand to Ace King
  move top from bob-hand to cy-hand
  draw from deck to cy-hand
  shuffle cy-hand to Ace Two
  move Ace from cy-hand to discard
  """

test "a card that's played says which one was passed earlier" with scenarios {
  with_tool(() => {
    expect deduced(passed_card, "Ace King in bob-hand\nTwo Six Ten in deck") == printed("""
      ann's deductions after move 5
      Ace   discard 1
      King  bob-hand 1
      Two   deck 0-1, cy-hand 0-1
      Six   deck 0-1, cy-hand 0-1
      Ten   deck 0-1, cy-hand 0-1
      """)
  })
}

test "deduce stops where its rules do" with scenarios {
  with_tool(() => {
    // Bob's Guard was one of the two cards that he drew, so a cleverer player would know that he
    // didn't draw both Barons, and that the deck has at least one.
    game = """
      zone deck
      zone bob-hand seen by bob
      zone cy-hand seen by cy
      zone discard seen by all
      cards deck Guard Baron Baron Maid
      cards bob-hand King
      draw 2 from deck to bob-hand
      shuffle bob-hand
      move Guard from bob-hand to discard
      move King from bob-hand to cy-hand
      """
    expect deduced(game, "Guard Baron Baron Maid in deck\nKing in bob-hand") == printed("""
      ann's deductions after move 4
      Guard  discard 1
      Baron  deck 0-2, bob-hand 0-1, cy-hand 0-1
      Maid   deck 0-1, bob-hand 0-1, cy-hand 0-1
      King   bob-hand 0-1, cy-hand 0-1
      """)
  })
}

test "deduce refuses a list with a mistake, and names its file" with scenarios {
  with_tool(() => {
    expect deduced(passed_card, "Ace King in bob-hand\nTwo Six Ten in deck bob-hand")
      == refused(1, "box.txt:2: an earlier line has bob-hand too, but doesn't have the same zones")
    expect deduced(passed_card, "Two King in bob-hand")
      == refused(1, "box.txt: the setup has 3 cards in deck, but the list has 0")

    no_ace = "Two King in bob-hand\nQueen Six Ten in deck"
    expect deduced(passed_card, no_ace) == refused(1, "box.txt: Ace was seen, but isn't listed")
    expect deduced(passed_card, no_ace, "--after 4").exit_code == 0

    drawn = "{passed_card}\nreveal all in bob-hand to ann"
    expect deduced(drawn, "Ace Two in bob-hand\nKing Six Ten in deck")
      == refused(1, "box.txt: the listed copies of King don't fit what was seen")
  })
}

test "deduce refuses a bad request" with scenarios {
  with_tool(() => {
    expect run_command("encode game out") == CommandResult {}
    expect run_command("deduce - -") == refused(2, "STREAM and LIST can't both be standard input")
    expect run_command("deduce out/ann.jsonl x") == refused(2, `"x": no such file or folder`)
    expect run_command("deduce out/ann.jsonl - --after 11", input: example_list)
      == refused(2, "there's no move 11, since the last is 10")
  })
}

test "a list and a printed name need no quotes for what only a cards line refuses" with scenarios {
  with_tool(() => {
    expect deduced("zone deck\ncards deck \"'Tis\"", "'Tis in deck #1")
      == printed("ann's deductions at the start\n'Tis  deck 1")
  })
}

test "a table with no cards needs no list" with scenarios {
  with_tool(() => {
    expect deduced("zone deck", "") == printed("ann's deductions at the start")
  })
}
