// Lays out a table of cards for a person to read.
import unicode
import ./play { Name, Table, Zone }
import ./reasoning { Range }
import ./record { Session }
import ./stream { Header }
import ./view { View, ViewCard }
import ./words { written }

pub fn true_table(session: Session, table: Table, move: Size) -> Text {
  rows = List.filled_by(table.piles.size, zone => {
    faces = table.piles[zone].map(card => written(session.face(card)))
    zone_row(session.play.zones[zone].name, faces.size, faces)
  })

  "The true table {moment(move)}\n{zone_table(rows)}"
}

pub fn seat_view(header: Header, view: View, move: Size) -> Text {
  rows = List.filled_by(view.piles.size, zone => {
    pile = view.piles[zone]
    zone_row(header.zones[zone].name, pile.size, card_labels(pile))
  })

  "{header.seat}'s view {moment(move)}\n{zone_table(rows)}"
}

// `ranges` has a row for each face, with a range for each zone.
pub fn deductions(header: Header, faces: [Name], ranges: [List<Range>], move: Size) -> Text {
  rows = List.filled_by(faces.size, face => face_row(faces[face], header.zones, ranges[face]))
  "{header.seat}'s deductions {moment(move)}\n{unicode.format_table(rows, [])}"
}

fn face_row(face: Name, zones: [Zone], ranges: [Range]) -> List<Text> {
  var places = List<Text>()
  for zone, range in ranges {
    if range.most == 0 { continue }
    count = if range.least == range.most { "{range.most}" } else { "{range.least}-{range.most}" }
    places.push("{written(zones[zone].name)} {count}")
  }

  [written(face), places.join(", ")]
}

// Three or more unknown cards whose handles count up share one label, as in "#4-#9".
pub fn card_labels(pile: [ViewCard]) -> List<Text> {
  var labels = List<Text>(), at = 0
  while at < pile.size {
    run = unknown_run(pile[at..])
    if run >= 3 {
      labels.push("{card_label(pile[at])}-{card_label(pile[at + run - 1])}")
      at += run
    } else {
      labels.push(card_label(pile[at]))
      at += 1
    }
  }

  labels
}

fn unknown_run(cards: [ViewCard]) -> Size {
  for at, card in cards {
    if card.face is not none or Int(card.handle) != Int(cards[0].handle) + at { return at }
  }

  cards.size
}

pub fn card_label(card: ViewCard) -> Text {
  if card.face is some(face) {
    "#{Int(card.handle)} {written(face)}"
  } else {
    "#{Int(card.handle)}"
  }
}

fn moment(move: Size) -> Text {
  if move == 0 { "at the start" } else { "after move {move}" }
}

fn zone_row(name: Str, count: Size, cards: [Text]) -> List<Text> {
  [written(name), "{count}", cards.join(", ")]
}

fn zone_table(rows: [List<Text>]) -> Text { unicode.format_table(rows, [:left, :right]) }
