// Reads the record of a session. README.md describes the format.
import unicode
import ./lines { BadInput, each_line, mistake }
import ./play { Card, Name, Play, Step, Table, Zone }
import ./words { Words, written }

// `faces` is indexed by Card.
pub data Session { play: Play, faces: List<Name> }

type Reader {
  seats: List<Name>,
  zones: List<Zone> = [],
  faces: List<Name> = [],
  steps: List<Step> = [],
  table: Table = Table.new(0),  // The table after `steps`.
}

pub fn parse(input: [u8]) -> Session {
  var reader = Reader { seats: [] }
  each_line(input, line => {
    var words = Words.of(line)
    if not words.is_at_end() { reader.read_line(edit words) }
  })

  if reader.seats.is_empty() {
    fail BadInput { line: none, message: "there's no 'seats' line" }
  }

  reader.steps.push(:end_move(0))
  Reader { seats, zones, faces, steps, .. } = take reader
  Session { play: Play { seats, zones, steps }, faces }
}

fn Reader.read_line(edit self, edit words: Words) {
  if @seats.is_empty() {
    words.keyword("seats")
    @seats = read_new_seats(edit words)
  } else if words.eat("zone") {
    @read_zone(edit words)
  } else if words.eat("cards") {
    @read_cards(edit words)
  } else {
    fail words.expected("'zone' or 'cards'")
  }

  words.end()
}

// Each seat's stream is saved under the seat's name. So the name has to suit a file, and has to
// differ from the others even on a disk that ignores case.
fn read_new_seats(edit words: Words) -> List<Name> {
  seats = words.names("a seat")
  var keys = Set<Text>()
  for seat in seats {
    if not seat.char_list().all(c => unicode.is_letter(c) or c.is_digit() or c is '-' | '_') {
      fail mistake("the seat {written(seat)} may only have letters, digits, - and _ in its name")
    }

    if not keys.add(unicode.name_key(seat)) {
      fail mistake("there's already a seat named {written(seat)}")
    }
  }

  seats
}

// zone ZONE [seen by SEATS]
fn Reader.read_zone(edit self, edit words: Words) {
  name = words.name("a zone")
  if @zones.any(zone => zone.name == name) {
    fail mistake("there's already a zone named {written(name)}")
  }

  var seen_by = List<Name>()
  if words.eat("seen") {
    words.keyword("by")
    seen_by = @read_seats(edit words)
  }

  @zones.push(Zone { name, seen_by })
  @table.add_zone()
}

// cards ZONE FACE...
fn Reader.read_cards(edit self, edit words: Words) {
  zone = @read_zone_name(edit words)
  for face in words.names("a face") {
    @take_step(:add(Card(@faces.size), zone))
    @faces.push(face)
  }
}

fn Reader.take_step(edit self, take step: Step) {
  @table.apply(step)
  @steps.push(step)
}

// Reads `all` or some seats' names, and returns those seats in the order of the `seats` line.
fn Reader.read_seats(self, edit words: Words) -> List<Name> {
  if words.eat("all") { return @seats }
  names = words.names("a seat")
  for name in names {
    if not @seats.has(name) { fail mistake("there's no seat named {written(name)}") }
  }

  @seats.filter(seat => names.has(seat))
}

fn Reader.read_zone_name(self, edit words: Words) -> Size {
  name = words.name("a zone")
  @zones.find_where(zone => zone.name == name)
    else fail mistake("there's no zone named {written(name)}")
}
