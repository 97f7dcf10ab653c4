// With no seed, the tool still deals the open cards somehow. These tests know nothing of which
// lines it refuses. They deal one record in two ways, and compare what the seats are told.
import random
import ./record
import ./stream

// `deck` and `hand` have the faces that those zones start with.
data Game { deck: List<Text>, hand: List<Text>, moves: Text = "shuffle deck\n" }

// The faces in each seat's view of each zone, or none if the record is refused. Shuffling that many
// spare cards first changes how all the later shuffles fall.
fn Game.views(self, spares: Size) -> List<List<Text>>? {
  session = record.parse("""
    seats ann bob
    zone deck
    zone burn
    zone hand seen by ann
    zone spare
    cards deck {@deck.join(" ")}
    cards hand {@hand.join(" ")}
    cards spare {"Spare ".repeat(spares)}
    shuffle spare
    {@moves}
    """) catch _ {
    return none
  }

  session.play.seats.flat_map(seat => {
    view = stream.split(session, seat).view_after(session.play.last_move())
      else panic("the stream has every move")
    view.piles[..3].map(pile => pile.map(card => "{card.face else "?"}"))
  })
}

// Adds lines at random, and keeps those that are accepted in both deals. Returns the first moves
// after which `shown` differs for some seat's view of some zone.
fn Game.first_difference(take self, seed: u64, lines: [Text], shown: fn([Text]) -> Text) -> Text? {
  var rng = random.new(seed), game = self
  spares = 2 + rng.below(20)
  for _ in 0..60 {
    next = Game { ..game, moves: "{game.moves}{lines[rng.below(lines.size)]}\n" }
    one = next.views(1) else continue
    other = next.views(spares) else continue
    if one.map(pile => shown(pile)) != other.map(pile => shown(pile)) { return next.moves }
    game = next
  }

  none
}

// Every line that moves one of these choices of cards out of the zone.
fn moves_from(zone: Str, choices: [Text]) -> List<Text> {
  ["deck", "deck at @2", "deck at bottom", "burn", "hand"].flat_map(
    target => choices.map(cards => "move {cards} from {zone} to {target}")
  )
}

const positions: List<Text> = ["top", "top 2", "bottom", "@2", "all"]
const hidden_shuffles: List<Text> = ["shuffle deck", "shuffle deck to top", "shuffle burn"]

test "while no seat sees an open card, each view has the same faces in the same places in any deal" (
  seed: u64,
) {
  game = Game { deck: ["A", "B", "C", "D"], hand: ["X", "Y"] }
  choices = game.deck + game.hand + ["A B", "X A"] + positions
  lines = ["deck", "burn", "hand"].flat_map(zone => moves_from(zone, choices)) + hidden_shuffles
  expect game.first_difference(seed, lines, pile => pile.join(" ")) is none
}
