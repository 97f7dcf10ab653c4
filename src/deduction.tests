// Checks deductions against the true table, and against a slow model that lists every marking of
// every handle, as README.md words the rules.
import random
import ./inventory
import ./record
import ./stream

const zone_names: List<Text> = ["deck", "bob", "cy", "ann"]
const face_names: List<Text> = ["A", "B", "C", "D", "E"]

// `lots` has each zone's set, and `listed` has each card's set and face.
data Game { record: Text, lots: List<Int>, listed: List<(Int, Text)> }

// Cards are passed from one shuffled pile to another, and Ann only sees some of them. The list is
// true.
fn random_game(edit rng: random.Rng, card_count: Int, turn_count: Int) -> Game {
  var text =
    "seats ann\nseed {rng.below(100)}\nzone deck\nzone bob\nzone cy\nzone ann seen by ann\n"
  var counts = [0; 4], listed = List<(Int, Text)>(), lots = List<Int>()
  for _ in zone_names { lots.push(rng.below(3)) }
  face_count = 2 + rng.below(4)
  for _ in 0..card_count {
    zone = rng.below(7) / 2
    face = face_names[rng.below(face_count)]
    text.add("cards {zone_names[zone]} {face}\n")
    counts[zone] += 1
    listed.push((lots[zone], face))
  }

  for _ in 0..turn_count {
    from = rng.below(4)
    to = rng.below(7) / 2
    if counts[from] == 0 { continue }
    if rng.below(3) == 0 { text.add("reveal bottom in {zone_names[from]} to ann\n") }
    if rng.below(3) > 0 { text.add("shuffle {zone_names[from]}\n") }
    count = rng.below(min(counts[from], 2) + 1)
    text.add("draw {count} from {zone_names[from]} to {zone_names[to]}\n")
    counts[from] -= count
    counts[to] += count
  }

  Game { record: text, lots, listed }
}

fn Game.list(self) -> Text {
  @listed
    .map(((lot, face)) => {
      zones = [0, 1, 2, 3].filter(zone => @lots[zone] == lot).map(zone => zone_names[zone])
      "{face} in {zones.join(" ")}\n"
    })
    .join("")
}

fn Game.faces(self) -> List<Text> { Set.of(@listed.map(((_, face)) => face)).keys() }

fn Game.stream(self) -> Stream { stream.split(record.parse(@record), "ann") }

// Returns none if the list is refused.
fn Game.deduced(self, sent: Stream, move: Size) -> List<List<Range>>? {
  listed = inventory.parse(@list(), sent.header.zones, sent.start_counts())
  found = deduce(sent, listed, move) catch _ { return none }
  found else panic("the stream has every move")
}

// What a stream says of each handle so far. `zones` has only those that are still on the table.
data History {
  starts: Map<Int, Int> = Map(),
  zones: Map<Int, Int> = Map(),
  seen: Map<Int, Text> = Map(),
  shuffles: List<(List<Int>, List<Int>)> = [],
}

fn History.of(sent: Stream, last_move: Int) -> History {
  var history = History {}
  for message in sent.messages {
    var card = 0
    match message.event {
      :add(add) => {
        card = Int(add.card)
        history.starts[card] = add.zone
        history.zones[card] = add.zone
      }
      :move(move) => {
        card = Int(move.card)
        history.zones[card] = move.to
      }
      :reveal(shown) => card = Int(shown.card)
      :shuffle(shuffle) => {
        before = history.handles_in(shuffle.zone)
        after = List.filled_by(before.size, depth => Int(shuffle.first) + depth)
        history.zones.retain((_, zone) => zone != shuffle.zone)
        for handle in after { history.zones[handle] = shuffle.zone }
        history.shuffles.push((before, after))
      }
      :reorder(_) => {}
      :end(end) => if end.move == last_move { break }
    }

    if message.face is some(face) { history.seen[card] = face }
  }

  history
}

fn History.handles_in(self, zone: Int) -> List<Int> {
  @zones.keys().filter(handle => @zones.get(handle) == zone)
}

// A marking is the list of the handles that have the face.
fn copies_among(handles: [Int], marking: [Int]) -> Int {
  handles.count(handle => marking.has(handle))
}

// Every way to add `count` of these handles to a marking.
fn extended(marking: [Int], handles: [Int], count: Int) -> List<List<Int>> {
  if count == 0 { return [copy marking] }
  first = handles.first() else return []
  extended(marking + [first], handles[1..], count - 1) + extended(marking, handles[1..], count)
}

// The markings that meet rules 2 and 3.
fn History.markings(self, game: Game, face: Text) -> List<List<Int>> {
  var found: List<List<Int>> = [[]]
  for lot in 0..3 {
    handles =
      @starts.filter_map((handle, zone) => if game.lots[zone] == lot { handle } else { none })
    count = game.listed.count(card => card == (lot, face))
    found = found.flat_map(marking => extended(marking, handles, count))
  }

  for (before, after) in @shuffles {
    found = found.flat_map(marking => extended(marking, after, copies_among(before, marking)))
  }

  found
}

// Returns none if no marking fits some face.
fn modeled(game: Game, history: History) -> List<List<Range>>? {
  faces = game.faces()
  if history.seen.any((_, face) => not faces.has(face)) { return none }
  piles = List.filled_by(4, zone => history.handles_in(zone))
  var markings = faces.map(face => history.markings(game, face))
  var known = Set.of(history.seen.map((handle, face) => (handle, face)))
  var ranges = faces.map(_ => piles.map(pile => Range { least: 0, most: pile.size }))
  loop {
    (known_before, ranges_before) = (copy known, copy ranges)
    for at, face in faces {
      markings[at].retain(
        marking => known_before.all(
          ((handle, its_face)) => marking.has(handle) == (its_face == face)
        )
          and [0, 1, 2, 3].all(zone => {
            others = ranges_before.sum(row => row[zone].least) - ranges_before[at][zone].least
            copies_among(piles[zone], marking) <= piles[zone].size - others
          })
      )

      for handle in try markings[at].first() {
        if markings[at].all(marking => marking.has(handle)) { known.add((handle, face)) }
      }

      for zone, pile in piles {
        counts = markings[at].map(marking => copies_among(pile, marking))
        ranges[at][zone] = Range { least: try counts.min(), most: try counts.max() }
      }
    }

    if known == known_before and ranges == ranges_before { return ranges }
  }
}

test "deductions are the model's, whether or not the list is true" (seed: u64) {
  var rng = random.new(seed)
  for attempt in 0..12 {
    var game = random_game(edit rng, 6, 6)
    if attempt % 3 == 0 { game.listed[0].1 = face_names[rng.below(face_names.size)] }
    sent = game.stream()
    for move in [rng.below(sent.last_move() + 1), sent.last_move()] {
      expect game.deduced(sent, move) == modeled(game, History.of(sent, move))
    }
  }
}

test "a true list is never refused, and each true count lies within its range" (seed: u64) {
  var rng = random.new(seed)
  game = random_game(edit rng, 1 + rng.below(16), 40)
  session = record.parse(game.record)
  sent = game.stream()
  for move in 0..=sent.last_move() {
    table = session.play.table_after(move) else panic("the record has every move")
    ranges = game.deduced(sent, move) else panic("a true list was refused")
    for at, face in game.faces() {
      for zone, pile in table.piles {
        count = pile.count(card => session.face(card) == face)
        expect ranges[at][zone].least <= count <= ranges[at][zone].most
      }
    }
  }
}

test "later moves change nothing, even if they show that the list is wrong" (seed: u64) {
  var rng = random.new(seed)
  var game = random_game(edit rng, 8, 16)
  if rng.below(2) == 0 { game.listed[0].1 = "F" }
  whole = game.stream()
  lines = game.record.lines()
  for move in 0..=whole.last_move() {
    so_far = Game { ..game, record: lines[..lines.size - whole.last_move() + move].join("\n") }
    expect so_far.deduced(so_far.stream(), move) == game.deduced(whole, move)
  }
}
