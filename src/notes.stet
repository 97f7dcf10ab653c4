// Which faces a note names, and so which seats mustn't be told it.
import ./play { Name }

// What a seat gets in place of a note that would give a face away.
pub const withheld: Name = "(withheld)"

// Whether the note holds the face's exact spelling, with no ASCII letter or digit right before or
// after.
pub spec fn names(note: [u8], face: [u8]) -> Bool {
  any at in 0..note.size { names_at(note, face, at) }
}

spec fn names_at(note: [u8], face: [u8], at: Int) -> Bool {
  appears_at(note, face, at)
    and is_outside_word(note, at - 1)
    and is_outside_word(note, at + face.size)
}

spec fn is_outside_word(note: [u8], at: Int) -> Bool {
  note.get(at) is not some('a'..='z' | 'A'..='Z' | '0'..='9')
}

// Whether the note names one of the record's faces that isn't among those that were shown.
pub spec fn gives_away(note: [u8], faces: [Name], shown: [Name?]) -> Bool {
  any face in faces { names(note, face) and not shown.has(face) }
}

// Returns the notes of each step as a seat is told them. `faces` has the record's faces, and
// `shown` has the one that each step shows to that seat, if any.
pub fn screen(notes: [List<Name>], faces: [Name], shown: [Name?]) -> List<List<Name>> {
  proved require notes.size == shown.size
  claim result.size == notes.size
  claim every at in 0..notes.size { are_screened(result[at], notes[at], faces, shown[..at]) }

  var unseen = Secrets.of(faces), told = List<List<Name>>()
  for at, texts in notes {
    invariant told.size == at and unseen.are_left_of(faces, shown[..at])
    invariant every i in 0..at { are_screened(told[i], notes[i], faces, shown[..i]) }

    told.push(texts.map(note => if unseen.are_named_in(note) { withheld } else { note }))
    if shown[at] is some(face) { _ = unseen.faces.swap_remove(face.bytes) }
  }

  told
}

// Whether these are the notes in order, with just those withheld that would give a face away.
pub spec fn are_screened(told: [Name], notes: [Name], faces: [Name], shown: [Name?]) -> Bool {
  told.size == notes.size and every i, note in notes {
    told[i] == if gives_away(note, faces, shown) { withheld } else { note }
  }
}

// The faces that a seat has yet to see. A note's pieces of these sizes are looked up among them,
// since searching each note for each face would be slow.
type Secrets { faces: Set<List<u8>>, sizes: Set<Size> }
  claim every face in @faces { face.size > 0 and @sizes.has(face.size) }

spec fn Secrets.are_left_of(self, faces: [Name], shown: [Name?]) -> Bool {
  (every face in faces { @faces.has(face.bytes) == not shown.has(face) })
    and every secret in @faces {
      any face in faces { face.bytes == secret }
    }
}

fn Secrets.of(faces: [Name]) -> Secrets {
  claim result.are_left_of(faces, [])

  Secrets {
    faces: Set.of(faces.map(face => copy face.bytes)),
    sizes: Set.of(faces.map(face => Size(face.size))),
  }
}

fn Secrets.are_named_in(self, note: [u8]) -> Bool {
  claim result == any face in @faces { names(note, face) }

  for start in 0..note.size {
    invariant every face in @faces {
      every at in 0..start { not names_at(note, face, at) }
    }

    if is_in_word(note, start - 1) { continue }
    for size in @sizes {
      invariant every face in @faces { _rest.has(face.size) or not names_at(note, face, start) }

      piece = note.slice(start, start + size) else continue
      if not is_in_word(note, start + size) and @faces.has(piece) { return true }
    }
  }

  false
}

fn is_in_word(note: [u8], at: Int) -> Bool {
  note.get(at) is some(byte) and (byte.is_letter() or byte.is_digit())
}
