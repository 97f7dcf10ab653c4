// Reads the list that `deduce` is given: what the rulebook tells everyone about the setup.
import ./lines { BadInput, each_line, mistake }
import ./play { Name, Zone }
import ./words { Words, written }

// Cards that start among some zones, in an unknown order. `zones` has indexes into the stream's
// header, in rising order, and `cards` has each card's index into the inventory's faces.
pub data Lot { zones: List<Size>, cards: List<Size> = [] }

// `faces` is in the order that the list first names them.
pub type Inventory { pub readonly faces: List<Name>, pub readonly lots: List<Lot> }

// `counts` has the number of cards that each zone starts with.
pub fn parse(input: [u8], zones: [Zone], counts: [Size]) -> Inventory {
  var faces = Map<Name, Size>(), lots = List<Lot>()
  each_line(input, (_, line) => {
    var words = Words.of(line)
    if words.is_at_end() { return }
    names = words.names("a face")
    words.keyword("in")
    among = read_zones(edit words, zones)
    words.end()

    lot = find_or_add_lot(edit lots, among, zones)
    for name in names {
      unused = faces.size
      lots[lot].cards.push(faces.get_or_insert(name, unused))
    }
  })

  check_counts(lots, zones, counts)
  Inventory { faces: faces.keys(), lots }
}

fn read_zones(edit words: Words, zones: [Zone]) -> List<Size> {
  var found = List<Size>()
  for name in words.names("a zone") {
    zone = zones.find_where(each => each.name == name)
      else fail mistake("there's no zone named {written(name)}")
    if found.has(zone) { fail mistake("{written(name)} is named twice") }
    found.push(zone)
  }

  found.sorted()
}

fn find_or_add_lot(edit lots: List<Lot>, among: [Size], zones: [Zone]) -> Size {
  for at, lot in lots {
    if lot.zones == among { return at }
    if among.first_where(zone => lot.zones.has(zone)) is some(shared) {
      name = written(zones[shared].name)
      fail mistake("an earlier line has {name} too, but doesn't have the same zones")
    }
  }

  lots.push(Lot { zones: among })
  lots.size - 1
}

fn check_counts(lots: [Lot], zones: [Zone], counts: [Size]) {
  for lot in lots {
    count = lot.zones.sum(zone => counts[zone])
    if count != lot.cards.size {
      names = lot.zones.map(zone => written(zones[zone].name)).join(", ")
      fail miscounted(names, count, lot.cards.size)
    }
  }

  for zone, count in counts {
    if count > 0 and not lots.any(lot => lot.zones.has(zone)) {
      fail miscounted(written(zones[zone].name), count, 0)
    }
  }
}

fn miscounted(names: Str, count: Int, listed: Size) -> BadInput {
  cards = count.with_noun("card", "cards")
  BadInput { line: none, message: "the setup has {cards} in {names}, but the list has {listed}" }
}
