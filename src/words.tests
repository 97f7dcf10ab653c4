fn names_in(line: Str) -> List<Name> {
  var words = Words.of(line)
  names = words.names("a face")
  words.end()
  names
}

test "spaces and commas separate words, and quotes keep them together" {
  expect names_in(`a  b,c, "d, e" "top"`) == ["a", "b", "c", "d, e", "top"]
}

test "a comment starts at the beginning of a word" {
  expect names_in(`C# "#1" # and a "comment`) == ["C#", "#1"]
}

test "a word that can't be a name is refused" {
  expect names_in(`"a`) fails Mistake { message: "a quote isn't closed" }
  expect names_in("top") fails Mistake { message: "expected a face, but found 'top'" }
  expect names_in("a @1") fails Mistake { message: "expected the end of the line, but found '@1'" }
  expect names_in(each(`""`, "a\u{1b}b")) fails Mistake {
    message: "a face can't be empty or hold control characters",
  }
}

test "a written name reads back" (name: Name) {
  if not name.contains("\"") { expect names_in(written(name)) == [name] }
}
