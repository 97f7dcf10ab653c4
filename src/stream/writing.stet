// Writes a stream as text: a line of JSON for the header, and then one for each message.
part of stream

// Whether these are the header's line, one for each message, and nothing after the last line feed.
spec fn is_written_in(lines: [[u8]], header: Header, messages: [Message]) -> Bool {
  lines.size == messages.size + 2
    and json.spells(lines[0], header)
    and (every at, message in messages { json.spells(lines[at + 1], message) })
    and lines[lines.size - 1].is_empty()
}

pub fn Stream.text(self) -> Text {
  claim is_written_in(result.parts('\n'), @header, @messages)

  header = json.encode(@header)
  var text = "{header}\n"
  proof one_more_line([], header)
  for message in @messages {
    line = json.encode(message)
    proof one_more_line(text, line)
    text.add("{line}\n")
  }

  text
}

// Each line that `Stream.text` writes reads back as the header or the message that it was made
// from.
pub proof fn lines_read_back(line: Str, what: Str, header: Header, message: Message) {
  claim if json.spells(line, header) { parse_line<Header>(line, what) == header }
  claim if json.spells(line, message) { parse_line<Message>(line, what) == message }
}
