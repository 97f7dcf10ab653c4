// Which faces a note names, and so which seats mustn't be told it.

// What a seat gets in place of a note that would give a face away.
pub const withheld = "(withheld)"

// Whether the note holds the face's exact spelling, with no ASCII letter or digit right before or
// after.
pub spec fn names(note: [u8], face: [u8]) -> Bool {
  any at in 0..note.size {
    appears_at(note, face, at) and is_gap(note, at - 1) and is_gap(note, at + face.size)
  }
}

spec fn is_gap(note: [u8], at: Int) -> Bool {
  note.get(at) is not some('a'..='z' | 'A'..='Z' | '0'..='9')
}
