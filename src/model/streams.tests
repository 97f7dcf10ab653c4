// Compares the program's tables, streams and views with the model's.
import /src/events { Event }
import /src/lines { BadInput }
import /src/record
import /src/stream
import ./model { Action, Area, Game, Model, Pack, Seat, final_model, history, received_by, sent_to }

fn Game.followed_by(self, more: [Action]) -> Game { Game { ..self, actions: @actions + more } }

fn Model.events(self, seat: Seat) -> List<Event> {
  received_by(seat, @record).messages.map(message => message.event)
}

test "after each move, the true table has the model's cards" (game: Game, pack: Pack) {
  models = history(pack.faces, game)
  play = record.parse(models[models.size - 1].record).play
  for move, model in models {
    table = play.table_after(move) else panic("the record has every move")
    expect table.piles.map(pile => pile.map(card => Int(card)))
      == model.piles.map(pile => pile.map(card => card.id))
  }
}

test "after each move, a view has every card, and just the faces that its seat could follow" (
  game: Game,
  seat: Seat,
  pack: Pack,
) {
  models = history(pack.faces, game)
  received = received_by(seat, models[models.size - 1].record)
  expect received.last_move() == models.size - 1
  for move, model in models {
    view = received.view_after(move) else panic("the stream has every move")
    expect view.piles.map(pile => pile.map(card => "{card.face else "?"}"))
      == model.known_faces(seat)
  }
}

test "a stream's text has a face only if its seat saw that card" (game: Game, seat: Seat) {
  model = final_model(Pack.singles.faces, game)
  text = sent_to(seat, model.record)
  for card in model.piles.flatten() { expect text.contains(card.face) == card.seen_by.has(seat) }
}

test "swapping two cards that a seat never sees leaves its stream the same" (
  game: Game,
  seat: Seat,
  pack: Pack,
) {
  model = final_model(pack.faces, game)
  text = sent_to(seat, model.record)
  unseen = model.unseen_cards(seat)
  for at, first in unseen {
    for second in unseen[..at] {
      var swapped = copy pack.faces
      swapped.swap(first.id, second.id)
      expect sent_to(seat, final_model(swapped, game).record) == text
    }
  }
}

test "exchanging two names on every line of a record changes no step" (game: Game, pack: Pack) {
  text = final_model(pack.faces, game).record
  exchanged = text.replace("FA", "?").replace("FB", "FA").replace("?", "FB")
  expect record.parse(exchanged).play == record.parse(text).play
}

fn could_show(action: Action, seat: Seat) -> Bool {
  match action {
    :move(_, _, to, _) | :draw(_, _, to) => to.viewers.has(seat)
    :show(_, _, audience) => audience.has(seat)
    :shuffle(_, _) | :open_shuffle(_, _) => false
  }
}

test "for any seat and hidden zone, a shuffle's outcome shows only in the faces that are seen" (
  before: Game,
  after: List<Action>,
  seeds: (u8, u8),
  seat: Seat,
  pack: Pack,
) {
  for area in Area.all.filter(area => not area.viewers.has(seat)) {
    // The draw gives the shuffle some cards to mix.
    start = before.followed_by([:draw(:deck, 3, area)])
    one = history(pack.faces, start.followed_by([:shuffle(area, seeds.0)] + after))
    other = history(pack.faces, start.followed_by([:shuffle(area, seeds.1)] + after))
    expect one.size == other.size
    expect one[one.size - 1].events(seat) == other[one.size - 1].events(seat)

    // Until the seat is shown a different face, even the bytes are the same.
    var move = 0
    while move + 1 < one.size
        and one[move + 1].known_faces(seat) == other[move + 1].known_faces(seat) {
      move += 1
    }

    expect sent_to(seat, one[move].record) == sent_to(seat, other[move].record)

    // That can come early, so also play to the end without the moves that could show it a card.
    hidden = after.filter(action => not could_show(action, seat))
    one_end = final_model(pack.faces, start.followed_by([:shuffle(area, seeds.0)] + hidden))
    other_end = final_model(pack.faces, start.followed_by([:shuffle(area, seeds.1)] + hidden))
    expect sent_to(seat, one_end.record) == sent_to(seat, other_end.record)
  }
}

test "a card keeps its handle until a hidden shuffle, and no handle is used again" (
  game: Game,
  seat: Seat,
) {
  models = history(Pack.singles.faces, game)
  received = received_by(seat, models[models.size - 1].record)

  // A trail is a card and the number of times that the seat has lost track of it.
  var handles = Map<(Int, Int), Int>(), trails = Map<Int, (Int, Int)>()
  for move, model in models {
    view = received.view_after(move) else panic("the stream has every move")
    for zone, pile in model.piles {
      for depth, card in pile {
        trail = (card.id, card.lost_by.count(other => other == seat))
        handle = Int(view.piles[zone][depth].handle)
        expect handles.get_or_insert(trail, handle) == handle
        expect trails.get_or_insert(handle, trail) == trail
      }
    }
  }
}

test "later moves only add to a stream" (before: Game, after: List<Action>, seat: Seat) {
  so_far = final_model(Pack.singles.faces, before)
  whole = final_model(Pack.singles.faces, before.followed_by(after))
  expect sent_to(seat, whole.record).starts_with(sent_to(seat, so_far.record))
}

test "adding or removing a face on any line of a stream is refused at that line" (
  game: Game,
  seat: Seat,
) {
  lines =
    sent_to(seat, final_model(Pack.singles.faces, game).record).lines().map(line => Text(line))
  for at in 1..lines.size {
    (event, face) = lines[at].cut_text(`,"face"`)
    flipped = if face is none { event[..event.size - 1] + `,"face":"FA"}` } else { event + "}" }
    var edited = copy lines
    edited[at] = flipped
    expect stream.parse(edited.join("\n")) fails BadInput(e) and e.line == at + 1
  }
}
