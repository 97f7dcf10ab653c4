// Lays out a table of cards for a person to read.
import unicode
import ./play { Table }
import ./record { Session }
import ./words { written }

pub fn true_table(session: Session, table: Table, move: Size) -> Text {
  rows = List.filled_by(table.piles.size, zone => {
    faces = table.piles[zone].map(card => written(session.face(card)))
    zone_row(session.play.zones[zone].name, faces.size, faces)
  })

  "The true table {moment(move)}\n{zone_table(rows)}"
}

fn moment(move: Size) -> Text {
  if move == 0 { "at the start" } else { "after move {move}" }
}

fn zone_row(name: Str, count: Size, cards: [Text]) -> List<Text> {
  [written(name), "{count}", cards.join(", ")]
}

fn zone_table(rows: [List<Text>]) -> Text { unicode.format_table(rows, [:left, :right]) }
