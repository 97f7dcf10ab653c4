import ./record

// The cards have the handles 1 to 3 in the deck, and 4 and 5 in the hand.
const setup = """
  seats ann bob
  zone deck
  zone hand seen by ann
  cards deck A B C
  cards hand X Y
  """

// Returns what the seat watches of these moves, without their ends.
fn watched(seat: Name, moves: Str) -> List<Event> {
  play = record.parse("{setup}\n{moves}").play
  watch(play.zones, play.steps, seat)[5..].filter(event => event is not :end(_))
}

fn moved(card: Int, from: Size, to: Size) -> Event {
  :move(Move { card: Handle(card), from, to, depth: 0 })
}

fn shuffled(zone: Size, first: Int) -> Event { :shuffle(Shuffle { zone, first: Handle(first) }) }

fn kept(zone: Size, cards: [Int]) -> Event {
  :reorder(Reorder { zone, cards: cards.map(card => Handle(card)) })
}

test "a card keeps its handle as it moves and is revealed" {
  expect watched(each("ann", "bob"), "move B from deck to hand\nreveal B in hand to bob")
    == [moved(2, 0, 1), :reveal(Reveal { card: Handle(2), zone: 1, seats: ["bob"] })]
}

test "a hidden shuffle gives new handles, whatever its outcome" {
  order = each("A B C", "A C B", "B A C", "B C A", "C A B", "C B A")
  expect watched("ann", "shuffle deck to {order}\ndraw 2 from deck to hand\nshuffle deck")
    == [shuffled(0, 6), moved(6, 0, 1), moved(7, 0, 1), kept(0, [8])]
}

test "a shuffle breaks the trail only for a seat that can't see the zone" {
  moves = "shuffle hand to Y X\nmove Y from hand to deck\nshuffle deck"
  expect watched("ann", moves) == [kept(1, [5, 4]), moved(5, 1, 0), shuffled(0, 6)]
  expect watched("bob", moves) == [shuffled(1, 6), moved(6, 1, 0), shuffled(0, 8)]
}

test "an empty zone can be shuffled" {
  expect watched("bob", "move all from hand to deck\nshuffle hand").last() == kept(1, [])
}
