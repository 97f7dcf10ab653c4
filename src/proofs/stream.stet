// The lemmas behind the claims on making and writing a stream.
part of stream

spec fn counts_agree(messages: [Message], session: Session, seat: Name) -> Bool {
  messages.size <= session.play.steps.size
    and every zone, pile in handles_after(
      session.play.zones,
      session.play.steps[..messages.size],
      seat,
    ).piles {
      pile.size == cards_in(messages, zone)
    }
}

proof fn messages_keep_count(messages: [Message], session: Session, seat: Name) {
  require are_messages(messages, session, seat)

  claim counts_agree(messages, session, seat)

  if messages.is_empty() { return }
  messages_keep_count(messages[..messages.size - 1], session, seat)
  each_start_is_legal(session.play.zones.size, session.play.steps, messages.size)
  handles_fit_the_table(session.play.zones, session.play.steps[..messages.size - 1], seat)
}

proof fn one_more_line(text: [u8], line: [u8]) {
  require text.is_empty() or text.last() == '\n', not line.has('\n')

  spec lines = text.parts('\n')
  claim (text + line + ['\n']).parts('\n') == lines[..lines.size - 1] + [line, []]
}
