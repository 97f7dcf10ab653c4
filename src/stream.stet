// One seat's stream: a line of JSON for the header, and then one for each message.
import json { Json }
import ./events { Event, breaks_trail, watch }
import ./handles { handles_after, handles_fit_the_table, hides }
import ./knowledge { is_message, is_view }
import ./legal { each_start_is_legal }
import ./lines { BadInput, each_line, mistake }
import ./notes { are_screened, names, screen, withheld }
import ./play { Card, Name, Zone }
import ./record { Session }
import ./sight { can_see, card_of, is_shown, sightings }
import ./view { View }
import ./words { written }

pub data Header { seat: Name, zones: List<Zone> }

// `face` belongs to the event's card, and is there only if the event shows it to the seat. `notes`
// belongs to the move that the event ends.
pub data Message { event: Event, face: Name?, notes: List<Name> = [] }

pub type Stream { pub readonly header: Header, pub readonly messages: List<Message> }
  // Whether it was made here or read from a file, its faces agree with its first line.
  claim every message in @messages { (message.face is not none) == shows(@header, message.event) }

  // So do its shuffles.
  claim has_right_shuffles(@header, @messages)

  // Only the end of a move has notes, so a log leaves none out.
  claim every message in @messages { message.notes.is_empty() or message.event is :end(_) }

// Whether the event's card arrives in a zone that the header says its seat sees, or is revealed to
// that seat.
spec fn shows(header: Header, event: Event) -> Bool {
  match event {
    :add(add) => add.zone < header.zones.size and header.zones[add.zone].seen_by.has(header.seat)
    :move(move) => move.to < header.zones.size and header.zones[move.to].seen_by.has(header.seat)
    :reveal(shown) => shown.seats.has(header.seat)
    :reorder(_) | :shuffle(_) | :end(_) => false
  }
}

spec fn has_right_shuffles(header: Header, messages: [Message]) -> Bool {
  every at, message in messages {
    match message.event {
      :shuffle(shuffle) => is_hidden(header, messages[..at], shuffle.zone)
      :reorder(reorder) => not is_hidden(header, messages[..at], reorder.zone)
      :add(_) | :move(_) | :reveal(_) | :end(_) => true
    }
  }
}

// Whether these messages leave two or more cards in a zone that the header says its seat doesn't
// see.
spec fn is_hidden(header: Header, messages: [Message], zone: Size) -> Bool {
  zone < header.zones.size
    and not header.zones[zone].seen_by.has(header.seat)
    and cards_in(messages, zone) >= 2
}

spec fn cards_in(messages: [Message], zone: Int) -> Int {
  last = messages.last() else return 0
  cards_in(messages[..messages.size - 1], zone) + match last.event {
    :add(add) => Int(add.zone == zone)
    :move(move) => Int(move.to == zone) - Int(move.from == zone)
    :reveal(_) | :reorder(_) | :shuffle(_) | :end(_) => 0
  }
}

pub Header is Json { is_saved = true }

pub Message is Json {
  is_saved = true
  omits_defaults = true
}

// Whether these are the seat's messages for the first steps of the session.
pub spec fn are_messages(messages: [Message], session: Session, seat: Name) -> Bool {
  every at, message in messages { is_message(message, session, at, seat) }
}

pub fn split(session: Session, seat: Name) -> Stream {
  // The header has only the seat's name and the zones.
  claim result.header == Header { seat, zones: session.play.zones }

  // Each step has a message, which has a face just when the step shows its card to the seat.
  claim result.messages.size == session.play.steps.size
  claim every i in 0..result.messages.size {
    (result.messages[i].face is not none)
      == is_shown(session.play.zones, session.play.steps[i], seat)
  }

  // A face belongs to the very card that its step is about, and the seat can see that card then.
  claim every i in 0..result.messages.size {
    if result.messages[i].face is some(face) {
      card_of(session.play.zones.size, session.play.steps[..i + 1]) is some(card)
        and session.faces.get(Int(card)) == face
        and can_see(session.play.zones, session.play.steps[..i + 1], seat, card)
    }
  }

  // A note only names a face of the record once the seat has been shown that face.
  claim every i, message in result.messages {
    every note in message.notes {
      note == withheld or every face in session.faces {
        if names(note, face) {
          any earlier in result.messages[..i] { earlier.face == face }
        }
      }
    }
  }

  // The end of a move has just that move's notes, in order, and no other note is withheld.
  claim every i, message in result.messages {
    if message.event is :end(end) and session.notes.get(end.move) is some(texts) {
      are_screened(message.notes, texts, session.faces, result.messages.map(each => each.face)[..i])
    } else {
      message.notes.is_empty()
    }
  }

  claim are_messages(result.messages, session, seat)

  play = session.play
  events = watch(play.zones, play.steps, seat)
  faces = sightings(play.zones, play.steps, seat).map(seen => seen.map(card => session.face(card)))
  told = screen(play.steps.map(step => session.notes_at(step)), session.faces, faces)
  messages =
    List.filled_by(events.size, i => Message { event: events[i], face: faces[i], notes: told[i] })

  prove every count in 0..=messages.size { counts_agree(messages[..count], session, seat) } by {
    messages_keep_count(messages[..count], session, seat)
  }

  Stream { header: Header { seat, zones: play.zones }, messages }
}

spec fn counts_agree(messages: [Message], session: Session, seat: Name) -> Bool {
  messages.size <= session.play.steps.size
    and every zone, pile in handles_after(
      session.play.zones,
      session.play.steps[..messages.size],
      seat,
    ).piles {
      pile.size == cards_in(messages, zone)
    }
}

proof fn messages_keep_count(messages: [Message], session: Session, seat: Name) {
  require are_messages(messages, session, seat)

  claim counts_agree(messages, session, seat)

  if messages.is_empty() { return }
  messages_keep_count(messages[..messages.size - 1], session, seat)
  each_start_is_legal(session.play.zones.size, session.play.steps, messages.size)
  handles_fit_the_table(session.play.zones, session.play.steps[..messages.size - 1], seat)
}

// Whether these are the header's line, one for each message, and nothing after the last line feed.
spec fn is_written_in(lines: [[u8]], header: Header, messages: [Message]) -> Bool {
  lines.size == messages.size + 2
    and json.spells(lines[0], header)
    and (every at, message in messages { json.spells(lines[at + 1], message) })
    and lines[lines.size - 1].is_empty()
}

pub fn Stream.text(self) -> Text {
  claim is_written_in(result.parts('\n'), @header, @messages)

  header = json.encode(@header)
  var text = "{header}\n"
  proof one_more_line([], header)
  for message in @messages {
    line = json.encode(message)
    proof one_more_line(text, line)
    text.add("{line}\n")
  }

  text
}

proof fn one_more_line(text: [u8], line: [u8]) {
  require text.is_empty() or text.last() == '\n', not line.has('\n')

  spec lines = text.parts('\n')
  claim (text + line + ['\n']).parts('\n') == lines[..lines.size - 1] + [line, []]

  if not text.is_empty() { prove text == text[..text.size - 1] + ['\n'] + [] }
}

// Accepts a stream only if each message fits the header and the view so far, and its last move is
// complete.
pub fn parse(input: [u8]) -> Stream {
  var header: Header? = none, messages = List<Message>(), view = View.new(0)
  each_line(input, (_, line) => {
    invariant every message in messages {
      header is some(first) and (message.face is not none) == shows(first, message.event)
    }

    invariant if header is some(first) {
      has_right_shuffles(first, messages)
        and view.piles.size == first.zones.size
        and every zone, pile in view.piles { pile.size == cards_in(messages, zone) }
    }

    if header is some(first) {
      message = parse_line<Message>(line, "a message")
      view.apply(message.event, message.face)
      first.check_face(message)
      first.check_shuffle(message.event, view)
      if not message.notes.is_empty() and message.event is not :end(_) {
        fail mistake("there are notes, but this isn't the end of a move")
      }

      messages.push(message)
    } else {
      first = parse_line<Header>(line, "a stream's header")
      view = View.new(first.zones.size)
      header = first
    }
  })

  some(complete) = header else fail BadInput { line: none, message: "the stream is empty" }
  if messages.last()?.event is not some(:end(_)) {
    fail BadInput { line: none, message: "the stream is cut off in move {view.move}" }
  }

  Stream { header: complete, messages }
}

// The view has already checked that the message's zones are there.
fn Header.check_face(self, message: Message) {
  claim succeeds == ((message.face is not none) == shows(self, message.event))

  is_due = match message.event {
    :add(add) => @zones[add.zone].is_seen_by(@seat)
    :move(move) => @zones[move.to].is_seen_by(@seat)
    :reveal(shown) => shown.seats.has(@seat)
    :reorder(_) | :shuffle(_) | :end(_) => false
  }

  if message.face is none and is_due {
    fail mistake("there's no face, but {written(@seat)} is shown this card")
  }

  if message.face is not none and not is_due {
    fail mistake("there's a face, but {written(@seat)} isn't shown this card")
  }
}

// The view has already taken the event, so its zone is there. A shuffle changes no count.
fn Header.check_shuffle(self, event: Event, view: View) {
  claim succeeds == match event {
    :shuffle(shuffle) => hides(@zones[shuffle.zone], view.piles[shuffle.zone].size, @seat)
    :reorder(reorder) => not hides(@zones[reorder.zone], view.piles[reorder.zone].size, @seat)
    :add(_) | :move(_) | :reveal(_) | :end(_) => true
  }

  match event {
    :shuffle(shuffle) if not @loses_track(shuffle.zone, view) =>
      fail mistake("the handles are new, but {written(@seat)} can follow this shuffle")
    :reorder(reorder) if @loses_track(reorder.zone, view) =>
      fail mistake("the handles are kept, but {written(@seat)} can't follow this shuffle")
    else => {}
  }
}

fn Header.loses_track(self, zone: Size, view: View) -> Bool {
  breaks_trail(@zones[zone], view.piles[zone].size, @seat)
}

fn parse_line<T: Json + Owned>(line: Str, what: Str) -> T {
  json.decode_strict<T>(line) catch e { fail mistake("this isn't {what}: {e}") }
}

// Each line that `Stream.text` writes reads back as the header or the message that it was made
// from.
pub proof fn lines_read_back(line: Str, what: Str, header: Header, message: Message) {
  claim if json.spells(line, header) { parse_line<Header>(line, what) == header }
  claim if json.spells(line, message) { parse_line<Message>(line, what) == message }
}

// Returns none if there's no such move.
pub fn Stream.view_after(self, move: Size) -> View? {
  // It could only panic by running out of handles, of which there are 2^63.
  claim never panics except [View.use_handles]

  // With the claim on Stream, the view has no face that the header says its seat couldn't have
  // seen.
  claim if succeeds and result is some(view) { has_only_sent_faces(view, @messages) }

  replay(@header.zones.size, try @messages_until(move))
}

// The messages up to the end of that move, or none if there's no such move.
pub fn Stream.messages_until(self, move: Size) -> [Message]? {
  last = try @messages.find_where(message => message.event is :end(end) and end.move == move)
  @messages[..last + 1]
}

// The number of cards that each zone starts with.
pub fn Stream.start_counts(self) -> List<Size> {
  var counts = List<Size>.filled(@header.zones.size, 0)
  for message in @messages {
    if message.event is :add(add) { counts[add.zone] += 1 }
  }

  counts
}

pub fn Stream.last_move(self) -> Size {
  some(:end(end)) = @messages.last()?.event else panic("a stream ends with the end of a move")
  end.move
}

spec fn has_only_sent_faces(view: View, messages: [Message]) -> Bool {
  every pile in view.piles {
    every card in pile {
      card.face is none or any message in messages { message.face == card.face }
    }
  }
}

fn replay(zone_count: Size, messages: [Message]) -> View {
  claim if succeeds { has_only_sent_faces(result, messages) }
  claim every session: Session, seat: Name {
    if session.play.zones.size == zone_count and are_messages(messages, session, seat) {
      succeeds and is_view(result, session, messages.size, seat)
    }
  }

  var view = View.new(zone_count)
  for at, message in messages {
    invariant every session: Session, seat: Name {
      if session.play.zones.size == zone_count and are_messages(messages, session, seat) {
        is_view(view, session, at, seat)
      }
    }

    view.apply(message.event, message.face)
  }

  view
}
