// Puts generated notes into a model's record.
import ./model { Model }

// `after` is reduced to one of the record's lines, and `cards` to two of its cards. Their faces
// replace the text's $1 and $2.
pub data Note { after: u8, text: NoteText, cards: (u8, u8) }

pub table NoteText | written: Str {
  word             | "note"
  face             | "$1"
  keyword          | `"all"`
  sentence         | `"Round 2, go #1"`
  gossip           | `"Bob has $1, or is it ($2)?"`
}

fn Note.written(self, faces: [Text]) -> Text {
  @text.written
    .replace("$1", faces[@cards.0 % faces.size])
    .replace("$2", faces[@cards.1 % faces.size])
}

// `placed` has each note's move and text, in the record's order.
pub data Noted { record: Text, placed: List<(Int, Text)> }

pub fn with_notes(model: Model, notes: [Note]) -> Noted {
  lines = model.record.lines()
  faces = model.piles.flatten().sorted_by(card => card.id).map(card => card.face)
  var text = "", move = 0, placed = List<(Int, Text)>()
  for at, line in lines {
    text.add("{line}\n")
    if line.cut(' ').0 is "draw" | "move" | "reveal" | "shuffle" { move += 1 }
    for note in notes.filter(note => note.after % lines.size == at) {
      text.add("note {note.written(faces)}\n")
      placed.push((move, note.written(faces).replace("\"", "")))
    }
  }

  Noted { record: text, placed }
}
