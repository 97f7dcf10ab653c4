// Which steps could have happened at a real table. Every Session is proved to have only those.
import ./piles { are_distinct, moving_keeps_distinct }
import ./play { Card, Step, can_move, card_in, piles_after }

pub spec fn is_legal(zone_count: Size, steps: [Step]) -> Bool {
  last = steps.last() else return true
  earlier = steps[..steps.size - 1]
  is_legal(zone_count, earlier) and can_come_next(zone_count, earlier, last)
}

// The setup adds the cards in the order of their numbers, and the moves that follow it are numbered
// in order too. No step names a place that isn't there, and a shuffle keeps each card once.
pub spec fn can_come_next(zone_count: Size, earlier: [Step], step: Step) -> Bool {
  piles = piles_after(zone_count, earlier)
  move = moves_ended(earlier)
  match step {
    :add(card, zone) => move == 0 and zone < zone_count and Int(card) == cards_added(earlier)
    :move(from, to) => move > 0 and can_move(piles, from, to)
    :reveal(at, _) => move > 0 and card_in(piles, at) is not none
    :shuffle(zone, order) => move > 0
      and zone < zone_count
      and order.size == piles[zone].size
      and are_depths(order, order.size)
    :end_move(number) => number == move
  }
}

// Whether these are the depths of different cards, in a zone that holds `size`.
pub spec fn are_depths(depths: [Size], size: Int) -> Bool {
  (every depth in depths { depth < size }) and depths.all_distinct(depth => depth)
}

pub spec fn moves_ended(steps: [Step]) -> Int { steps.count(step => step is :end_move(_)) }

pub spec fn cards_added(steps: [Step]) -> Int { steps.count(step => step is :add(_, _)) }

// The setup may name a zone after it has put cards in others.
pub proof fn a_zone_can_be_added(zone_count: Size, more: Size, steps: [Step]) {
  require is_legal(zone_count, steps), more == zone_count + 1

  claim is_legal(more, steps)
  claim piles_after(more, steps) == piles_after(zone_count, steps) + [List<Card>()]

  if steps.size > 0 {
    a_zone_can_be_added(zone_count, more, steps[..steps.size - 1])
  }
}

pub proof fn each_start_is_legal(zone_count: Size, steps: [Step], count: Int) {
  require is_legal(zone_count, steps), 0 <= count <= steps.size

  claim is_legal(zone_count, steps[..count])

  if count < steps.size {
    each_start_is_legal(zone_count, steps[..steps.size - 1], count)
  }
}

// Every card on the table was added by the setup, and is in just one place.
pub proof fn cards_are_distinct(zone_count: Size, steps: [Step]) {
  require is_legal(zone_count, steps)

  claim are_distinct(piles_after(zone_count, steps))
  claim every pile in piles_after(zone_count, steps) {
    every card in pile { 0 <= Int(card) < cards_added(steps) }
  }

  last = steps.last() else return
  earlier = steps[..steps.size - 1]
  cards_are_distinct(zone_count, earlier)
  if last is :move(from, to) {
    moving_keeps_distinct(piles_after(zone_count, earlier), from, to)
  }
}
