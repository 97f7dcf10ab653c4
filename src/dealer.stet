// Carries out a record's lines, and keeps the steps that they take. It's only given positions, so
// no face can steer where a card lands or how a shuffle falls.
import random
import ./lines { mistake }
import ./play { Card, Name, Place, Step, Table }

// Where a card goes in its new zone. The top is position 1.
pub type Landing = position(Int) | bottom

pub type Dealer {
  pub readonly steps: List<Step>,
  pub readonly table: Table,  // The table after `steps`.
  pub readonly move: Size,    // The move that the latest steps belong to.
  rng: random.Rng,
}

pub fn Dealer.new() -> Dealer {
  Dealer { steps: [], table: Table.new(0), move: 0, rng: random.new(0) }
}

pub fn Dealer.set_seed(edit self, seed: Int) { @rng = random.new(seed) }

pub fn Dealer.add_zone(edit self) { @table.add_zone() }

pub fn Dealer.add_card(edit self, card: Card, zone: Size) { @take_step(:add(card, zone)) }

// The cards are all chosen before any of them moves, and then go one at a time.
pub fn Dealer.move_cards(
  edit self,
  source: Size,
  depths: [Size],
  target: Size,
  target_name: Str,
  landing: Landing,
) {
  cards = depths.map(depth => @table.piles[source][depth])
  for card in cards {
    depth = @table.piles[source].find(card) else panic("each card is chosen only once")
    others = @table.piles[target].size - (if source == target { 1 } else { 0 })
    new_depth = match landing {
      :bottom => others
      :position(n) if 1 <= n <= others + 1 => n - 1
      :position(n) =>
        fail mistake("a card can go at @1 to @{others + 1} in {target_name}, but not at @{n}")
    }

    @take_step(:move(Place { zone: source, depth }, Place { zone: target, depth: new_depth }))
  }
}

pub fn Dealer.show_cards(edit self, zone: Size, depths: [Size], seats: List<Name>) {
  for depth in depths { @take_step(:reveal(Place { zone, depth }, seats)) }
}

// The cards at the depths in `named` end up on top, and the rest go below them at random.
pub fn Dealer.shuffle(edit self, zone: Size, named: List<Size>) {
  is_named = Set.of(named)
  var rest = List.filled_by(@table.piles[zone].size, depth => Size(depth))
  rest.retain(depth => not is_named.has(depth))
  @rng.shuffle(edit rest)
  @take_step(:shuffle(zone, named + rest))
}

pub fn Dealer.end_move(edit self) {
  @take_step(:end_move(@move))
  @move += 1
}

pub fn Dealer.into_steps(take self) -> List<Step> { take @steps }

fn Dealer.take_step(edit self, take step: Step) {
  @table.apply(step)
  @steps.push(step)
}
