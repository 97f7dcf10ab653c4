fn names_in(line: Str) -> List<Name> {
  var words = Words.of(line)
  names = words.names("a face")
  words.end()
  names
}

test "spaces and commas separate words, and quotes keep them together" {
  expect names_in(`a  b,c, "d, e" "top"`) == ["a", "b", "c", "d, e", "top"]
}

test "a comment starts at the beginning of a word" {
  expect names_in(`C# "#1" # and a "comment`) == ["C#", "#1"]
}

test "a word that can't be a name is refused" {
  expect names_in(`"a`) fails Mistake { message: "a quote isn't closed" }
  expect names_in("top") fails Mistake { message: "expected a face, but found 'top'" }
  expect names_in("a @1") fails Mistake { message: "expected the end of the line, but found '@1'" }
  expect names_in(each(`""`, "a\u{1b}b")) fails Mistake {
    message: "a face can't be empty or hold control characters",
  }
}

test "a name may have joiners, and in quotes any space or a curly quote" {
  joined = each("👩\u{200d}🚀", "♠\u{fe0f}A", "می\u{200c}رود")
  expect names_in(joined) == [joined] and written(joined) == joined
  odd = each("Échec\u{a0}!", "“Ace”", "\u{200b}")
  expect names_in("\"{odd}\" # “or”\u{a0}here") == [odd] and written(odd) == "\"{odd}\""
}

test "a written name reads back" (name: Name) {
  if not name.contains("\"") { expect names_in(written(name)) == [name] }
}

// Every line of up to `size` characters from these.
fn lines_of(chars: Str, size: Size) -> List<Text> {
  if size == 0 { return [""] }
  shorter = lines_of(chars, size - 1)
  [""] + chars.char_list().flat_map(first => shorter.map(rest => "{first}{rest}"))
}

// Whether the line is these words with gaps between them, and then perhaps a gap and a comment.
fn is_made_of(line: Str, words: [Word]) -> Bool {
  rest = line[line.skip(0, ascii_set(" ,"))..]
  word = words.first() else return rest.is_empty() or rest.starts_with("#")
  after =
    rest.strip_prefix(if word.is_quoted { "\"{word.text}\"" } else { word.text }) else return false
  (after.is_empty() or after[0] is ' ' | ',') and is_made_of(after, words[1..])
}

test "a line is only cut into words where it has a space or a comma, and none of it is lost" {
  misread = lines_of(`a" ,#`, 6).first_where(line => {
    words = Words.of(line) catch _ { return false }
    not is_made_of(line, words.words)
  })

  expect misread is none
}

test "any written names read back, whatever the gap between them" (first: Name, second: Name) {
  if not "{first}{second}".contains("\"") {
    gap = each(" ", "\t", ",", " , ")
    expect names_in("{written(first)}{gap}{written(second)}{gap}# a \"comment") == [first, second]
  }
}
