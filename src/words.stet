// Splits a line of a record into words, and reads them in order.
import scan
import unicode
import ./lines { Mistake, mistake }
import ./play { Name }

const separators = ascii_set(" \t,")
const word_ends = ascii_set(" \t,\"")
const decimal_digits = ascii_set("0123456789")

// These are names only in quotes.
const keywords: List<Text> = ["all", "at", "bottom", "from", "in", "to", "top"]

data Word { text: Text, is_quoted: Bool }

// `digits_after_hash` has any digits that come right after the # of the line's comment. Only a
// `cards` line needs them, so that `refuse_miswritten_names` can catch a face such as Agent #1.
pub type Words { words: List<Word>, digits_after_hash: Text = "", next: Size = 0 }

pub fn Words.of(line: Str) -> Words {
  // Otherwise a comment would hide what looks like the next line.
  if line.chars.first_where(is_line_break) is some(c) {
    fail mistake("{code_point(c)} doesn't end a line, so use an ordinary line break")
  }

  var scanner = scan.new(line), words = List<Word>()
  loop {
    scanner.skip_while(separators)
    if scanner.is_at_end() { return Words { words } }
    if scanner.eat("#") {
      return Words { words, digits_after_hash: scanner.eat_while(decimal_digits) }
    }

    if scanner.eat("\"") {
      words.push(Word { text: scanner.eat_until('"'), is_quoted: true })
      if not scanner.eat("\"") { fail mistake("a quote isn't closed") }
    } else {
      text = scanner.eat_until_one_of(word_ends)
      if misleading_char(text) is some(c) { fail misleading(c) }
      words.push(Word { text, is_quoted: false })
    }

    if scanner.peek_byte() is some(next) and not separators.has(next) {
      fail mistake("a double quote can only begin or end a name")
    }
  }
}

fn is_line_break(c: Char) -> Bool { c is '\n'..='\r' | '\u{85}' | '\u{2028}' | '\u{2029}' }

fn is_curly_quote(c: Char) -> Bool { c is '\u{201c}'..='\u{201f}' }

// Finds a character that would make a reader see other words than this one, unless it's in quotes.
// An invisible one is fine after the start, since many scripts and emoji need them.
fn misleading_char(word: Str) -> Char? {
  if word.chars.first() is some(first) and unicode.is_default_ignorable(first) { return first }
  word.chars.first_where(c => c.is_space() or is_curly_quote(c))
}

fn misleading(c: Char) -> Mistake {
  if is_curly_quote(c) {
    return mistake("curly quotes don't work, so use straight ones")
  }

  mistake("{code_point(c)} is hard to see, so it can only be inside quotes")
}

fn code_point(c: Char) -> Text { "U+{Int(c).hex(4).upper_ascii()}" }

// Fails if the line looks as if it has a name that it wouldn't be read as, such as 'Red Ten' or
// Agent #1.
pub fn Words.refuse_miswritten_names(self) {
  for word in @words {
    if not word.is_quoted and word.text.chars.first() is some(c) and c is '\'' | '‘' | '«' {
      fail mistake("{c} doesn't quote a name, so put the whole name in straight double quotes")
    }
  }

  if not @digits_after_hash.is_empty() {
    advice = "put the whole name in double quotes, or a space after the #"
    fail mistake("#{@digits_after_hash} would start a comment, so {advice}")
  }
}

pub fn Words.is_at_end(self) -> Bool { @next >= @words.size }

// The next word, unless it's in quotes.
fn Words.bare_word(self) -> Str? {
  word = try @words.get(@next)
  if word.is_quoted { none } else { word.text }
}

// Moves past the next word if it's this keyword.
pub fn Words.eat(edit self, keyword: Str) -> Bool {
  if @bare_word() != keyword { return false }
  @next += 1
  true
}

pub fn Words.keyword(edit self, keyword: Str) {
  if not @eat(keyword) { fail @expected("'{keyword}'") }
}

pub fn Words.has_name(self) -> Bool {
  word = @words.get(@next) else return false
  word.is_quoted or not is_reserved(word.text)
}

// `what` describes the name for a message, as in "a zone".
pub fn Words.name(edit self, what: Str) -> Name {
  if not @has_name() { fail @expected(what) }
  name = Name.of(@words[@next].text)
    else fail mistake("{what} can't be empty or hold control characters")
  @next += 1
  name
}

// Reads one or more names.
pub fn Words.names(edit self, what: Str) -> List<Name> {
  var names: List<Name> = [@name(what)]
  while @has_name() { names.push(@name(what)) }
  names
}

// Reads a number if the next word is `prefix` and then digits.
pub fn Words.number(edit self, prefix: Str = "") -> Int? {
  digits = try @bare_word()?.strip_prefix(prefix)
  if digits.is_empty() or not digits.bytes.all(byte => byte.is_digit()) { return none }
  number = digits.to_int() else fail mistake("{digits} is too large")
  @next += 1
  number
}

pub fn Words.end(self) {
  if not @is_at_end() { fail @expected("the end of the line") }
}

pub fn Words.expected(self, what: Str) -> Mistake {
  word = @words.get(@next) else return mistake("expected {what}, but the line ends")
  found = if word.is_quoted { "\"{word.text}\"" } else { "'{word.text}'" }
  mistake("expected {what}, but found {found}")
}

fn is_reserved(word: Str) -> Bool {
  word.starts_with("@") or keywords.any(keyword => keyword == word)
}

// Returns a name as a move would have it, which is in quotes if it needs them.
pub fn written(name: Str) -> Text {
  needs_quotes = is_reserved(name)
    or name.starts_with("#")
    or name.find_in(word_ends) is not none
    or misleading_char(name) is not none
  if needs_quotes { "\"{name}\"" } else { name }
}
