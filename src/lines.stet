// Records and streams are both read a line at a time, and report their mistakes in the same way.

// What's wrong with the line that's being read.
pub data Mistake { message: Text }

// `line` counts from 1, and is none if the fault is in the file as a whole.
pub data BadInput { line: Int?, message: Text }

pub fn mistake(message: Str) -> Mistake { Mistake { message } }

// Passes each line to `handle` with its number, and adds that number to any mistake.
pub fn each_line(input: [u8], handle: fn(Int, Str) fails Mistake) {
  var number = 0
  for line in (input.strip_prefix("\u{feff}") else input).split('\n') {
    number += 1
    text = line.utf8() else fail BadInput { line: number, message: "the line isn't UTF-8" }
    if text.is_blank() { continue }
    handle(number, text.trim()) catch e { fail BadInput { line: number, message: e.message } }
  }
}
