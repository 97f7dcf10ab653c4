// Returns what `parse` finds wrong with its input, after the line's number if there is one.
pub fn problem_in(parse: fn() fails BadInput) -> Text {
  parse() catch e {
    return if e.line is some(line) { "{line}: {e.message}" } else { e.message }
  }

  "nothing"
}

test "blank lines are skipped but counted, and line endings and a byte-order mark are dropped" {
  var seen = List<(Int, Text)>()
  expect each_line("\u{feff}a\r\n\nb\nstop\nc", (number, line) => {
    if line == "stop" { fail mistake("stopped") }
    seen.push((number, line))
  }) fails BadInput { line: 4, message: "stopped" }

  expect seen == [(1, "a"), (3, "b")]
}

expect each_line([0xff], (_, _) => {}) fails BadInput { line: 1, message: "the line isn't UTF-8" }
