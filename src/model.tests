// Plays generated sessions on a plain model of the spec, which writes its own record as it goes.
// The real code gets only that record's text, and is judged by the text of its streams.
import random
import ./record
import ./stream

type Seat = ann | bob | cy

table Area | viewers: List<Seat> {
  deck     | []
  aside    | []
  ann_hand | [:ann]
  bob_hand | [:ann, :cy]  // Bob holds his cards facing the others.
  discard  | [:ann, :bob, :cy]
}

// Numbers are reduced to fit the table, so that nearly every action can be played.
type Action =
  | move(from: Area, depth: u8, to: Area, new_depth: u8, is_by_face: Bool)
  | draw(from: Area, count: u8, to: Area)
  | show(area: Area, depth: u8, to: Seat)
  | shuffle(area: Area, seed: u8)

// `knows` has the seats that could point at this card and name it, and `seen_by` those that ever
// saw it.
data ModelCard { id: Int, face: Text, knows: Set<Seat> = Set(), seen_by: Set<Seat> = Set() }

data Model { piles: List<List<ModelCard>>, record: Text }

const dealt: List<Area> = [:deck, :deck, :deck, :deck, :deck, :aside, :aside, :ann_hand, :bob_hand]
const distinct_faces: List<Text> = ["FA", "FB", "FC", "FD", "FE", "FF", "FG", "FH", "FI"]
const repeated_faces: List<Text> = ["FA", "FB", "FA", "FC", "FB", "FA", "FC", "FB", "FA"]

fn ModelCard.show(edit self, seat: Seat) {
  @knows.add(seat)
  @seen_by.add(seat)
}

fn Model.new(faces: [Text]) -> Model {
  var model = Model { piles: Area.all.map(_ => List<ModelCard>()), record: "seats ann bob cy\n" }
  for area in Area.all {
    viewers = area.viewers.map(seat => seat.name).join(" ")
    model.record.add(
      "zone {area.name} {if viewers.is_empty() { "" } else { "seen by" }} {viewers}\n"
    )
  }

  for id, area in dealt {
    model.piles[Int(area)].push(ModelCard { id, face: faces[id] })
    model.record.add("cards {area.name} {faces[id]}\n")
    model.look_around()
  }

  model
}

fn Model.look_around(edit self) {
  for area in Area.all {
    for edit card in @piles[Int(area)] {
      for seat in area.viewers { card.show(seat) }
    }
  }
}

// Returns false if the action needs a card from an empty zone.
fn Model.play(edit self, action: Action) -> Bool {
  match action {
    :move(from, depth, to, new_depth, is_by_face) => {
      if @piles[Int(from)].is_empty() { return false }
      at = depth % @piles[Int(from)].size
      is_first_copy = not @piles[Int(from)][..at].any(c => c.face == @piles[Int(from)][at].face)
      card = @piles[Int(from)].remove(at)
      new_at = new_depth % (@piles[Int(to)].size + 1)
      name = if is_by_face and is_first_copy { card.face } else { "@{at + 1}" }
      @record.add("move {name} from {from.name} to {to.name} at @{new_at + 1}\n")
      @piles[Int(to)].insert(new_at, card)
    }
    :draw(from, count, to) => {
      drawn = count % (@piles[Int(from)].size + 1)
      @record.add("draw {drawn} from {from.name} to {to.name}\n")
      packet = @piles[Int(from)][..drawn].reversed()
      @piles[Int(from)].remove_range(0, drawn)
      @piles[Int(to)] = packet + @piles[Int(to)]
    }
    :show(area, depth, to) => {
      if @piles[Int(area)].is_empty() { return false }
      at = depth % @piles[Int(area)].size
      @record.add("reveal @{at + 1} in {area.name} to {to.name}\n")
      @piles[Int(area)][at].show(to)
    }
    :shuffle(area, seed) => {
      var order = List.filled_by(@piles[Int(area)].size, at => at), rng = random.new(seed)
      rng.shuffle(edit order)
      outcome = if order.is_empty() { "all" } else { order.map(at => "@{at + 1}").join(" ") }
      @record.add("shuffle {area.name} to {outcome}\n")
      @piles[Int(area)] = order.map(at => @piles[Int(area)][at])
      if order.size > 1 {
        for edit card in @piles[Int(area)] { card.knows = Set() }
      }
    }
  }

  @look_around()
  true
}

// Returns the model at the start, and after each move.
fn history(faces: [Text], actions: [Action]) -> List<Model> {
  var model = Model.new(faces), models: List<Model> = [model]
  for action in actions {
    if model.play(action) { models.push(model) }
  }

  models
}

fn final_model(faces: [Text], actions: [Action]) -> Model {
  history(faces, actions).last() else panic("there's always a start")
}

fn Model.stream(self, seat: Seat) -> Text { stream.split(record.parse(@record), seat.name).text() }

fn Model.unseen_cards(self, seat: Seat) -> List<ModelCard> {
  @piles.flatten().filter(card => not card.seen_by.has(seat))
}

test "after each move, a view has every card, and just the faces that its seat could follow" (
  actions: List<Action>,
  seat: Seat,
  has_copies: Bool,
) {
  models = history(if has_copies { repeated_faces } else { distinct_faces }, actions)
  received = stream.parse(models[models.size - 1].stream(seat))
  expect received.last_move() == models.size - 1
  for move, model in models {
    view = received.view_after(move) else panic("the stream has every move")
    expect view.piles.map(pile => pile.map(card => "{card.face else "?"}"))
      == model.piles.map(pile => pile.map(card => if card.knows.has(seat) {
        "{card.face}"
      } else {
        "?"
      }))
  }
}

test "a stream's text has a face only if its seat saw that card" (
  actions: List<Action>,
  seat: Seat,
) {
  model = final_model(distinct_faces, actions)
  text = model.stream(seat)
  for card in model.piles.flatten() { expect text.contains(card.face) == card.seen_by.has(seat) }
}

test "swapping two cards that a seat never sees leaves its stream the same" (
  actions: List<Action>,
  seat: Seat,
  has_copies: Bool,
) {
  faces = if has_copies { repeated_faces } else { distinct_faces }
  model = final_model(faces, actions)
  text = model.stream(seat)
  unseen = model.unseen_cards(seat)
  for at, first in unseen {
    for second in unseen[..at] {
      var swapped = copy faces
      swapped.swap(first.id, second.id)
      expect final_model(swapped, actions).stream(seat) == text
    }
  }
}

test "the outcome of a hidden shuffle isn't in a stream until a card is shown" (
  before: List<Action>,
  after: List<Action>,
  seeds: (u8, u8),
) {
  // Bob never sees a card after this shuffle, since the moves that would show him one are left out.
  hidden = after.filter(
    action => action is not :move(_, _, :discard, _, _) | :draw(_, _, :discard) | :show(_, _, :bob)
  )
  expect final_model(distinct_faces, before + [:shuffle(:deck, seeds.0)] + hidden).stream(:bob)
    == final_model(distinct_faces, before + [:shuffle(:deck, seeds.1)] + hidden).stream(:bob)
}

test "later moves only add to a stream" (before: List<Action>, after: List<Action>, seat: Seat) {
  so_far = final_model(distinct_faces, before).stream(seat)
  expect final_model(distinct_faces, before + after).stream(seat).starts_with(so_far)
}
