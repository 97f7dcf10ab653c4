// Returns the piles after these steps, on a table that starts with cards 0, 1 and 2 in the first of
// two zones.
fn piles_after(steps: [Step]) -> List<List<Int>> {
  setup = List.filled_by(3, n => Step.add(Card(n), 0))
  replay(2, setup + steps).piles.map(pile => pile.map(card => Int(card)))
}

fn place(zone: Size, depth: Size) -> Place { Place { zone, depth } }

test "the setup lists a zone from the top down" { expect piles_after([]) == [[0, 1, 2], []] }

test "a card ends up at the place that its move names" {
  expect piles_after([:move(place(0, 1), place(1, 0))]) == [[0, 2], [1]]
  expect piles_after([:move(place(0, 0), place(0, 2))]) == [[1, 2, 0], []]
  expect piles_after([:move(place(0, 2), place(0, 1))]) == [[0, 2, 1], []]
}

test "a shuffle lists the depths that its cards came from" {
  expect piles_after([:shuffle(0, [2, 0, 1])]) == [[2, 0, 1], []]
}

test "a reveal moves nothing" {
  expect piles_after([:reveal(place(0, 1), ["ann"]), :end_move(1)]) == [[0, 1, 2], []]
}
