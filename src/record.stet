// Reads the record of a session. README.md describes the format.
import unicode
import ./action { Action }
import ./dealer { Dealer, Landing }
import ./legal { cards_added, is_legal }
import ./lines { BadInput, each_line, mistake }
import ./open { OpenCards }
import ./play { Card, Name, Play, Step, Zone }
import ./selection { Selection }
import ./words { Words, written }

const max_seat_bytes = 249  // With ".jsonl", that's the 255 that a file's name may have.

// `faces` is indexed by Card. `notes` has each move's notes under its number, if it has any.
// They're kept out of the play, since they take no step.
pub type Session {
  pub readonly play: Play,
  pub readonly faces: List<Name>,
  pub readonly notes: Map<Size, List<Name>>,
}
  // Every step could have happened, every card has a face, and the last move is complete.
  claim is_legal(@play.zones.size, @play.steps)
  claim @faces.size == cards_added(@play.steps)
  claim @play.steps.last() is some(:end_move(_))

pub fn Session.face(self, card: Card) -> Name { @faces[Int(card)] }

// The notes of the move that this step ends. Any other step has none.
pub fn Session.notes_at(self, step: Step) -> List<Name> {
  :end_move(move) = step else return []
  @notes.get(move) else []
}

type Reader {
  seats: List<Name>,
  zones: List<Zone> = [],
  faces: List<Name> = [],
  notes: Map<Size, List<Name>> = Map(),
  dealer: Dealer = Dealer.new(),
  open: OpenCards = OpenCards.new(),
}
  claim @zones.size == @dealer.table.piles.size and @faces.size == cards_added(@dealer.steps)

// A remark neither starts a move nor has to be in the setup.
type LineKind = setup | move | remark

// The first word of a line, after the line that lists the seats.
table Verb | kind: LineKind {
  zone     | :setup
  cards    | :setup
  seed     | :setup
  draw     | :move
  move     | :move
  reveal   | :move
  shuffle  | :move
  note     | :remark
}

pub fn parse(input: [u8]) -> Session {
  var reader = Reader { seats: [] }
  each_line(input, (number, line) => {
    var words = Words.of(line)
    if not words.is_at_end() { reader.read_line(number, edit words) }
  })

  if reader.seats.is_empty() {
    fail BadInput { line: none, message: "there's no 'seats' line" }
  }

  reader.dealer.end_move()
  Reader { seats, zones, faces, notes, dealer, .. } = take reader
  Session { play: Play { seats, zones, steps: dealer.into_steps() }, faces, notes }
}

fn Reader.read_line(edit self, line: Int, edit words: Words) {
  if @seats.is_empty() {
    words.keyword("seats")
    @seats = read_new_seats(edit words)
  } else {
    verb = read_verb(edit words)
    if verb.kind is :move {
      @dealer.end_move()
    } else if verb.kind is :setup and @dealer.move > 0 {
      fail mistake("'{verb.name}' has to come before the first move")
    }

    match verb {
      :zone => @read_zone(edit words)
      :cards => @read_cards(edit words)
      :seed => @read_seed(edit words)
      :draw => @carry_out(line, @read_move(selection.read_draw(edit words), edit words))
      :move => @carry_out(line, @read_move(selection.read(edit words), edit words))
      :reveal => @carry_out(line, @read_reveal(edit words))
      :shuffle => @carry_out(line, @read_shuffle(edit words))
      :note => @read_note(edit words)
    }
  }

  words.end()
}

fn Reader.carry_out(edit self, line: Int, action: Action) {
  proved require @dealer.move > 0

  action.carry_out(line, edit @dealer, edit @open, @zones, @faces)
}

fn read_verb(edit words: Words) -> Verb {
  for verb in Verb.all {
    if words.eat(verb.name) { return verb }
  }

  fail words.expected("one of {Verb.all.map(verb => verb.name).join(", ")}")
}

// Each seat's stream is saved under the seat's name. So the name has to suit a file, and has to
// differ from the others even on a disk that ignores case.
fn read_new_seats(edit words: Words) -> List<Name> {
  seats = words.names("a seat")
  var keys = Set<Text>()
  for seat in seats {
    if not seat.bytes.all(suits_file_name) {
      fail mistake("the seat {written(seat)} may only have letters, digits, - and _ in its name")
    }

    if seat.size > max_seat_bytes {
      fail mistake("a seat's name can't be longer than {max_seat_bytes} bytes")
    }

    if not keys.add(unicode.name_key(seat)) {
      fail mistake("there's already a seat named {written(seat)}")
    }
  }

  seats
}

// Any character outside ASCII will do, since many scripts need marks as well as letters.
fn suits_file_name(byte: u8) -> Bool {
  byte >= 0x80 or byte.is_letter() or byte.is_digit() or byte is '-' | '_'
}

// zone ZONE [seen by SEATS]
fn Reader.read_zone(edit self, edit words: Words) {
  name = words.name("a zone")
  if @zones.any(zone => zone.name == name) {
    fail mistake("there's already a zone named {written(name)}")
  }

  var seen_by = List<Name>()
  if words.eat("seen") {
    words.keyword("by")
    seen_by = @read_seats(edit words)
  }

  @zones.push(Zone { name, seen_by })
  @dealer.add_zone()
}

// cards ZONE FACE...
fn Reader.read_cards(edit self, edit words: Words) {
  proved require @dealer.move == 0

  words.refuse_miswritten_names()
  zone = @read_zone_name(edit words)
  for face in words.names("a face") {
    @dealer.add_card(Card(@faces.size), zone)
    @open.add_card()
    @faces.push(face)
  }
}

// seed N
fn Reader.read_seed(edit self, edit words: Words) {
  @dealer.set_seed(words.number() else fail words.expected("a number"))
  @open.leave_to_seed()
}

// note TEXT
fn Reader.read_note(edit self, edit words: Words) {
  text = words.name("a note's text")
  @notes.get_or_insert(@dealer.move, []).push(text)
}

// from ZONE to ZONE [at top | at bottom | at @N]
fn Reader.read_move(self, take chosen: Selection, edit words: Words) -> Action {
  words.keyword("from")
  source = @read_zone_name(edit words)
  words.keyword("to")
  target = @read_zone_name(edit words)
  landing = if words.eat("at") { read_landing(edit words) } else { Landing.position(1) }
  Action { zone: source, chosen, effect: :move(target, landing) }
}

fn read_landing(edit words: Words) -> Landing {
  if words.eat("top") { return :position(1) }
  if words.eat("bottom") { return :bottom }
  :position(words.number("@") else fail words.expected("'top', 'bottom' or a position such as @2"))
}

// reveal CARDS in ZONE to SEATS
fn Reader.read_reveal(self, edit words: Words) -> Action {
  chosen = selection.read(edit words)
  words.keyword("in")
  zone = @read_zone_name(edit words)
  words.keyword("to")
  Action { zone, chosen, effect: :reveal(@read_seats(edit words)) }
}

// shuffle ZONE [to CARDS]
fn Reader.read_shuffle(self, edit words: Words) -> Action {
  zone = @read_zone_name(edit words)
  chosen = if words.eat("to") { selection.read(edit words) } else { Selection.top(0) }
  Action { zone, chosen, effect: :shuffle }
}

// Reads `all` or some seats' names, and returns those seats in the order of the `seats` line.
fn Reader.read_seats(self, edit words: Words) -> List<Name> {
  if words.eat("all") { return @seats }
  names = words.names("a seat")
  for name in names {
    if not @seats.has(name) { fail mistake("there's no seat named {written(name)}") }
  }

  @seats.filter(seat => names.has(seat))
}

fn Reader.read_zone_name(self, edit words: Words) -> Size {
  name = words.name("a zone")
  @zones.find_where(zone => zone.name == name)
    else fail mistake("there's no zone named {written(name)}")
}
