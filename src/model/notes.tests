// What notes do to the streams of generated sessions.
import /src/deduction
import /src/display
import /src/inventory
import /src/record
import /src/story
import ./model { Area, Game, Pack, Seat, final_model, history, received_by }
import ./note_writer { Note, with_notes }

test "up to any move, a stream's text has only the faces that its seat has seen, even in notes" (
  game: Game,
  notes: List<Note>,
  seat: Seat,
  pack: Pack,
) {
  models = history(pack.faces, game)
  text = received_by(seat, with_notes(models[models.size - 1], notes).record).text()
  for move, model in models {
    (before, rest) = text.cut_text(`"end","move":` + "{move}}")
    so_far = before + (rest else panic("the stream has every move")).cut('\n').0
    for face in pack.faces { expect so_far.contains(face) == model.has_seen(seat, face) }
  }
}

test "swapping two cards whose faces a seat never sees, in notes too, leaves its stream the same" (
  game: Game,
  notes: List<Note>,
  seat: Seat,
  pack: Pack,
) {
  model = final_model(pack.faces, game)
  text = received_by(seat, with_notes(model, notes).record).text()
  unseen = model.unseen_cards(seat).filter(card => not model.has_seen(seat, card.face))
  for at, first in unseen {
    for second in unseen[..at] {
      var swapped = copy pack.faces
      swapped.swap(first.id, second.id)
      expect received_by(seat, with_notes(final_model(swapped, game), notes).record).text() == text
    }
  }
}

test "a log has each note or its stand-in after its move's other lines, and is otherwise the same" (
  game: Game,
  notes: List<Note>,
  seat: Seat,
  pack: Pack,
) {
  models = history(pack.faces, game)
  model = models[models.size - 1]
  noted = with_notes(model, notes)
  plain = received_by(seat, model.record)
  plain_log = story.tell(plain)
  var expected = "What {seat.name} saw\n"
  for move in 0..=plain.last_move() {
    for line in plain_log.lines() {
      if line.starts_with("{move}: ") { expected.add("{line}\n") }
    }

    for (owner, text) in noted.placed {
      if owner != move { continue }
      is_secret =
        pack.faces.any(face => text.contains(face) and not models[move].has_seen(seat, face))
      expected.add("{move}: note: {if is_secret { "(withheld)" } else { text }}\n")
    }
  }

  expect story.tell(received_by(seat, noted.record)) == expected
}

// What table, decode and deduce print after each move of a model's record with distinct faces.
fn printouts(record_text: Str, seat: Seat) -> List<Text> {
  session = record.parse(record_text)
  received = received_by(seat, record_text)
  list = "{Pack.singles.faces.join(" ")} in {Area.all.map(area => area.name).join(" ")}"
  listed = inventory.parse(list, received.header.zones, received.start_counts())
  var texts = List<Text>()
  for move in 0..=received.last_move() {
    table = session.play.table_after(move) else panic("the record has every move")
    view = received.view_after(move) else panic("the stream has every move")
    ranges = deduction.deduce(received, listed, move) else panic("the stream has every move")
    texts.push(display.true_table(session, table, move))
    texts.push(display.seat_view(received.header, view, move))
    texts.push(display.deductions(received.header, listed.faces, ranges, move))
  }

  texts
}

test "notes change nothing that table, decode or deduce prints" (
  game: Game,
  notes: List<Note>,
  seat: Seat,
) {
  model = final_model(Pack.singles.faces, game)
  expect printouts(with_notes(model, notes).record, seat) == printouts(model.record, seat)
}
