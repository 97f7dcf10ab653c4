// Reads a stream's text, which may have been damaged or edited.
part of stream

// The lines that have been accepted so far, and the view that they give.
type Reader { header: Header, messages: List<Message> = [], view: View }

// Accepts a stream only if each message fits the header and the view so far, and its last move is
// complete.
pub fn parse(input: [u8]) -> Stream {
  var started: Reader? = none
  each_line(input, (_, line) => {
    invariant if started is some(reader) { reader.is_consistent() }

    if edit started is some(reader) {
      reader.accept(parse_line<Message>(line, "a message"))
    } else {
      header = parse_line<Header>(line, "a stream's header")
      started = Reader { view: View.new(header.zones.size), header }
    }
  })

  some(Reader { header, messages, view }) = take started
    else fail BadInput { line: none, message: "the stream is empty" }
  if messages.last()?.event is not some(:end(_)) {
    fail BadInput { line: none, message: "the stream is cut off in move {view.move}" }
  }

  Stream { header, messages }
}

// Whether the messages could be a Stream's, and the view has their counts.
spec fn Reader.is_consistent(self) -> Bool {
  has_faces_as_shown(@header, @messages)
    and has_right_shuffles(@header, @messages)
    and has_notes_only_at_ends(@messages)
    and @view.piles.size == @header.zones.size
    and every zone, pile in @view.piles { pile.size == cards_in(@messages, zone) }
}

// If this fails, the reader is of no further use.
fn Reader.accept(edit self, take message: Message) {
  @view.apply(message.event, message.face)
  @header.check_face(message)
  @header.check_shuffle(message.event, @view)
  check_notes(message)
  @messages.push(message)
}

// The view has already checked that the message's zones are there.
fn Header.check_face(self, message: Message) {
  claim succeeds == ((message.face is not none) == shows(self, message.event))

  is_due = match message.event {
    :add(add) => @zones[add.zone].is_seen_by(@seat)
    :move(move) => @zones[move.to].is_seen_by(@seat)
    :reveal(shown) => shown.seats.has(@seat)
    :reorder(_) | :shuffle(_) | :end(_) => false
  }

  if message.face is none and is_due {
    fail mistake("there's no face, but {written(@seat)} is shown this card")
  }

  if message.face is not none and not is_due {
    fail mistake("there's a face, but {written(@seat)} isn't shown this card")
  }
}

// The view has already taken the event, so its zone is there. A shuffle changes no count.
fn Header.check_shuffle(self, event: Event, view: View) {
  claim succeeds == match event {
    :shuffle(shuffle) => hides(@zones[shuffle.zone], view.piles[shuffle.zone].size, @seat)
    :reorder(reorder) => not hides(@zones[reorder.zone], view.piles[reorder.zone].size, @seat)
    :add(_) | :move(_) | :reveal(_) | :end(_) => true
  }

  match event {
    :shuffle(shuffle) if not @loses_track(shuffle.zone, view) =>
      fail mistake("the handles are new, but {written(@seat)} can follow this shuffle")
    :reorder(reorder) if @loses_track(reorder.zone, view) =>
      fail mistake("the handles are kept, but {written(@seat)} can't follow this shuffle")
    else => {}
  }
}

fn Header.loses_track(self, zone: Size, view: View) -> Bool {
  breaks_trail(@zones[zone], view.piles[zone].size, @seat)
}

fn check_notes(message: Message) {
  if not message.notes.is_empty() and message.event is not :end(_) {
    fail mistake("there are notes, but this isn't the end of a move")
  }
}

fn parse_line<T: Json + Owned>(line: Str, what: Str) -> T {
  json.decode_strict<T>(line) catch e { fail mistake("this isn't {what}: {e}") }
}
