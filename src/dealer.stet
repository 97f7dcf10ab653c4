// Carries out a record's lines, and keeps the steps that they take. It's only given positions, so
// no face can steer where a card lands or how a shuffle falls.
import random
import ./legal {
  a_zone_can_be_added, are_depths, can_come_next, cards_added, is_legal, moves_ended,
}
import ./lines { mistake }
import ./play { Card, Name, Place, Step, Table, card_in, piles_after }
import ./sight { card_of }

// Where a card goes in its new zone. The top is position 1.
pub type Landing = position(Int) | bottom

pub type Dealer {
  pub readonly steps: List<Step>,
  pub readonly table: Table,  // The table after `steps`.
  pub readonly move: Size,    // The move that the latest steps belong to.
  rng: random.Rng,
}
  claim @table.piles == piles_after(@table.piles.size, @steps)
  claim is_legal(@table.piles.size, @steps) and @move == moves_ended(@steps)

// Whether the dealer has the same zones and cards as before, and is in the same move.
pub spec fn Dealer.continues(self, before: Dealer) -> Bool {
  @table.piles.size == before.table.piles.size
    and cards_added(@steps) == cards_added(before.steps)
    and @move == before.move
}

// Whether the dealer has since taken one step for each of these depths of `zone`, about the card
// that lay there before. The steps move the cards to `target`, or reveal them if that's none.
pub spec fn Dealer.has_handled(
  self,
  before: Dealer,
  zone: Size,
  depths: [Size],
  target: Size?,
) -> Bool {
  first = before.steps.size
  @steps.size == first + depths.size and every at in first..@steps.size {
    card_of(before.table.piles.size, @steps[..at + 1])
        == card_in(before.table.piles, Place { zone, depth: depths[at - first] })
      and match @steps[at] {
        :move(from, to) => from.zone == zone and target == to.zone
        :reveal(place, _) => place.zone == zone and target is none
        else => false
      }
  }
}

pub fn Dealer.new() -> Dealer {
  Dealer { steps: [], table: Table.new(0), move: 0, rng: random.new(0) }
}

pub fn Dealer.set_seed(edit self, seed: Int) { @rng = random.new(seed) }

pub fn Dealer.add_zone(edit self) {
  claim @table.piles.size == old @table.piles.size + 1 and @steps == old @steps

  spec zone_count = @table.piles.size
  @table.add_zone()
  proof a_zone_can_be_added(zone_count, @table.piles.size, @steps)
}

pub fn Dealer.add_card(edit self, card: Card, zone: Size) {
  require zone < @table.piles.size
  proved require @move == 0 and Int(card) == cards_added(@steps)
  claim @table.piles.size == old @table.piles.size and @move == 0
  claim cards_added(@steps) == Int(card) + 1

  @take_step(:add(card, zone))
}

// The cards are all chosen before any of them moves, and then go one at a time.
pub fn Dealer.move_cards(
  edit self,
  source: Size,
  depths: [Size],
  target: Size,
  target_name: Str,
  landing: Landing,
) {
  proved require @move > 0
  claim @continues(old self)
  claim if succeeds { @has_handled(old self, source, depths, target) }

  cards = depths.map(depth => @table.piles[source][depth])
  for at, card in cards {
    invariant @continues(old self) and @has_handled(old self, source, depths[..at], target)

    depth = @table.piles[source].find(card) else panic("each card is chosen only once")
    others = @table.piles[target].size - (if source == target { 1 } else { 0 })
    new_depth = match landing {
      :bottom => others
      :position(n) if 1 <= n <= others + 1 => n - 1
      :position(n) =>
        fail mistake("a card can go at @1 to @{others + 1} in {target_name}, but not at @{n}")
    }

    @take_step(:move(Place { zone: source, depth }, Place { zone: target, depth: new_depth }))
  }
}

pub fn Dealer.show_cards(edit self, zone: Size, depths: [Size], seats: List<Name>) {
  proved require @move > 0 and zone < @table.piles.size
  proved require every depth in depths { depth < @table.piles[zone].size }
  claim @continues(old self) and @has_handled(old self, zone, depths, none)

  for at, depth in depths {
    invariant @continues(old self) and @table.piles == old @table.piles
    invariant @has_handled(old self, zone, depths[..at], none)

    @take_step(:reveal(Place { zone, depth }, seats))
  }
}

// The cards at the depths in `named` end up on top, and the rest go below them at random.
pub fn Dealer.shuffle(edit self, zone: Size, named: List<Size>) {
  proved require @move > 0 and zone < @table.piles.size
  proved require are_depths(named, @table.piles[zone].size)
  claim @continues(old self)
  claim @steps.size == old @steps.size + 1 and @steps.last() is some(:shuffle(_, _))

  var rest = other_depths(named, @table.piles[zone].size)
  @rng.shuffle(edit rest)
  @take_step(:shuffle(zone, named + rest))
}

fn other_depths(named: [Size], size: Size) -> List<Size> {
  proved require are_depths(named, size)
  claim are_depths(result, size) and named.size + result.size == size
  claim every depth in result { not named.has(depth) }

  is_named = Set.of(named)
  var others = List<Size>()
  for depth in 0..size {
    invariant are_depths(others, depth) and every other in others { not named.has(other) }
    invariant others.size + named.count(other => other < depth) == depth

    if not is_named.has(depth) { others.push(depth) }
  }

  others
}

pub fn Dealer.end_move(edit self) {
  claim @steps == old @steps + [Step.end_move(old @move)] and @move == old @move + 1
  claim @table.piles.size == old @table.piles.size

  @take_step(:end_move(@move))
}

pub fn Dealer.into_steps(take self) -> List<Step> { take @steps }

fn Dealer.take_step(edit self, take step: Step) {
  proved require can_come_next(@table.piles.size, @steps, step)
  claim @steps == old @steps + [old step] and @table.piles.size == old @table.piles.size

  if step is :end_move(_) { @move += 1 }
  @table.apply(step)
  @steps.push(step)
}
