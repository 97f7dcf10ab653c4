// Plays generated sessions on a plain model of the spec, which writes its own record as it goes.
// The real code gets only that record's text, and is judged by the text of its streams.
import random
import /src/events { Event }
import /src/lines { BadInput }
import /src/record
import /src/stream
import ./judge { Line }

pub type Seat = ann | bob | cy

pub table Area | viewers: List<Seat> {
  deck         | []
  aside        | []
  ann_hand     | [:ann]
  bob_hand     | [:ann, :cy]  // Bob holds his cards facing the others.
  discard      | [:ann, :bob, :cy]
}

// Numbers are reduced to fit the table, so that nearly every action can be played.
pub type Action =
  | move(cards: Selection, from: Area, to: Area, landing: Landing)
  | draw(from: Area, count: u8, to: Area)
  | show(cards: Selection, area: Area, to: Audience)
  | shuffle(area: Area, seed: u8)                 // The record gives the whole outcome.
  | open_shuffle(area: Area, on_top: Selection?)  // The record leaves the rest to its seed.

pub type Selection = every_card | top(u8) | bottom(u8) | listed(Picks)
pub type Picks = List<Pick> where 1 <= it.size <= 4
pub data Pick { depth: u8, is_by_face: Bool }

pub type Landing = unsaid | top | bottom | position(u8)

pub type Audience = everyone | only(Seats)
pub type Seats = List<Seat> where 1 <= it.size <= 3

pub data Game { seed: u8, actions: List<Action> }

// `knows` has the seats that could point at this card and name it, and `seen_by` those that ever
// saw it. `lost_by` has a seat once for each shuffle in which that seat lost track of it.
// `opened_at` is the line of the shuffle that would leave it open in a record with no seed.
pub data ModelCard {
  id: Int,
  face: Text,
  knows: Set<Seat> = Set(),
  seen_by: Set<Seat> = Set(),
  lost_by: List<Seat> = [],
  opened_at: Int? = none,
}

// `refusal` is the first line that a record with no seed can't have.
pub data Model {
  piles: List<List<ModelCard>>,
  rng: random.Rng,
  record: Text,
  refusal: BadInput? = none,
}

const dealt: List<Area> = [:deck, :deck, :deck, :deck, :deck, :aside, :aside, :ann_hand, :bob_hand]

// The faces of the cards in `dealt`.
pub table Pack | faces: List<Text> {
  singles      | ["FA", "FB", "FC", "FD", "FE", "FF", "FG", "FH", "FI"]
  copies       | ["FA", "FB", "FA", "FC", "FB", "FA", "FC", "FB", "FA"]
}

fn ModelCard.show(edit self, seat: Seat) {
  @knows.add(seat)
  @seen_by.add(seat)
}

fn Model.new(faces: [Text], seed: u8) -> Model {
  var model = Model {
    piles: Area.all.map(_ => List<ModelCard>()),
    rng: random.new(seed),
    record: "seats ann bob cy\nseed {seed}\n",
  }

  for area in Area.all {
    viewers = area.viewers.map(seat => seat.name).join(" ")
    model.record.add(
      "zone {area.name} {if viewers.is_empty() { "" } else { "seen by" }} {viewers}\n"
    )
  }

  for id, area in dealt {
    model.piles[Int(area)].push(ModelCard { id, face: faces[id] })
    model.record.add("cards {area.name} {faces[id]}\n")
    model.look_around()
  }

  model
}

fn Model.look_around(edit self) {
  for area in Area.all {
    for edit card in @piles[Int(area)] {
      for seat in area.viewers { card.show(seat) }
    }
  }
}

// The cards that a line chooses, the record's words for them, and the ids of those that it names by
// their faces.
pub data Chosen {
  cards: List<ModelCard>,
  words: Text,
  by_face: List<Int> = [],
  says_all: Bool = false,
}

// Returns none if there's no card to list.
fn choose(pile: [ModelCard], selection: Selection) -> Chosen? {
  match selection {
    :every_card => Chosen { cards: pile, words: "all", says_all: true }
    :top(n) => run_of("top", pile.first_items(n % (pile.size + 1)))
    :bottom(n) => run_of("bottom", pile.last_items(n % (pile.size + 1)))
    :listed(_) if pile.is_empty() => none
    :listed(picks) => {
      var left = copy pile, chosen = List<ModelCard>(), names = List<Text>()
      var by_face = List<Int>()
      for pick in picks.first_items(pile.size) {
        at = pick.depth % left.size
        is_first_copy = not left[..at].any(other => other.face == left[at].face)
        card = left.remove(at)
        if pick.is_by_face and is_first_copy {
          names.push(card.face)
          by_face.push(card.id)
        } else {
          names.push("@{depth_of(card, pile) + 1}")
        }

        chosen.push(card)
      }

      Chosen { cards: chosen, words: names.join(" "), by_face }
    }
  }
}

fn run_of(end: Str, cards: [ModelCard]) -> Chosen {
  Chosen { cards, words: if cards.size == 1 { "{end}" } else { "{end} {cards.size}" } }
}

pub fn depth_of(card: ModelCard, pile: [ModelCard]) -> Size {
  pile.find_where(other => other.id == card.id) else panic("the card is in the pile")
}

// Returns false if the action needs a card from an empty zone.
fn Model.play(edit self, action: Action) -> Bool {
  match action {
    :move(selection, from, to, landing) => {
      chosen = choose(@piles[Int(from)], selection) else return false
      positions = max(@piles[Int(to)].size + if from == to { 0 } else { 1 }, 1)
      depth = if landing is :position(n) { n % positions } else { 0 }
      ending = match landing {
        :unsaid => ""
        :top => " at top"
        :bottom => " at bottom"
        :position(_) => " at @{depth + 1}"
      }

      @record.add("move {chosen.words} from {from.name} to {to.name}{ending}\n")
      @judge(chosen, from, to)
      for card in chosen.cards {
        @piles[Int(from)].retain(other => other.id != card.id)
        edit target = @piles[Int(to)]
        target.insert(if landing is :bottom { target.size } else { depth }, card)
      }

      @close(to, chosen.by_face)
    }
    :draw(from, count, to) => {
      drawn = count % (@piles[Int(from)].size + 1)
      @record.add("draw {drawn} from {from.name} to {to.name}\n")
      @judge(run_of("top", @piles[Int(from)][..drawn]), from, to)
      packet = @piles[Int(from)][..drawn].reversed()
      @piles[Int(from)].remove_range(0, drawn)
      @piles[Int(to)] = packet + @piles[Int(to)]
    }
    :show(selection, area, audience) => {
      chosen = choose(@piles[Int(area)], selection) else return false
      names = if audience is :only(seats) { seats.map(seat => seat.name).join(", ") } else { "all" }
      @record.add("reveal {chosen.words} in {area.name} to {names}\n")
      @judge(chosen, area, none)
      for card in chosen.cards {
        depth = depth_of(card, @piles[Int(area)])
        for seat in Seat.all {
          if audience.has(seat) { @piles[Int(area)][depth].show(seat) }
        }
      }
    }
    :shuffle(area, seed) => {
      var order = List.filled_by(@piles[Int(area)].size, at => at), rng = random.new(seed)
      rng.shuffle(edit order)
      outcome = if order.is_empty() { "all" } else { order.map(at => "@{at + 1}").join(" ") }
      @record.add("shuffle {area.name} to {outcome}\n")
      @end_shuffle(area, order.map(at => @piles[Int(area)][at]))
    }
    :open_shuffle(area, on_top) => {
      named = choose(@piles[Int(area)], on_top else :top(0)) else return false
      @record.add("shuffle {area.name}{if on_top is none { "" } else { " to {named.words}" }}\n")
      var rest = @piles[Int(area)].filter(card => not named.cards.any(other => other.id == card.id))
      @rng.shuffle(edit rest)
      if rest.size >= 2 {
        for edit card in rest { card.opened_at = @last_line() }
      }

      @end_shuffle(area, named.cards + rest)
      @close(area, named.by_face)
    }
  }

  @look_around()
  true
}

fn Model.last_line(self) -> Int { @record.count("\n") }

// Notes whether the last line is the first to need a seed. `to` is none if it reveals the cards.
fn Model.judge(edit self, chosen: Chosen, from: Area, to: Area?) {
  line = Line { piles: @piles, chosen, from, to }
  if @refusal is none and line.refusal() is some(message) {
    @refusal = BadInput { line: @last_line(), message }
  }
}

fn Model.close(edit self, area: Area, ids: [Int]) {
  for edit card in @piles[Int(area)] {
    if ids.has(card.id) { card.opened_at = none }
  }
}

fn Audience.has(self, seat: Seat) -> Bool {
  if self is :only(seats) { seats.has(seat) } else { true }
}

fn Model.end_shuffle(edit self, area: Area, take pile: List<ModelCard>) {
  @piles[Int(area)] = pile
  if @piles[Int(area)].size > 1 {
    for edit card in @piles[Int(area)] {
      card.knows = Set()
      card.lost_by.extend(Seat.all.filter(seat => not area.viewers.has(seat)))
    }
  }
}

// Returns the model at the start, and after each move.
pub fn history(faces: [Text], game: Game) -> List<Model> {
  var model = Model.new(faces, game.seed), models: List<Model> = [model]
  for action in game.actions {
    if model.play(action) { models.push(model) }
  }

  models
}

pub fn final_model(faces: [Text], game: Game) -> Model {
  history(faces, game).last() else panic("a history has at least its start")
}

fn Game.followed_by(self, more: [Action]) -> Game { Game { ..self, actions: @actions + more } }

fn sent_to(seat: Seat, record_text: Str) -> Text {
  stream.split(record.parse(record_text), seat.name).text()
}

pub fn received_by(seat: Seat, record_text: Str) -> stream.Stream {
  stream.parse(sent_to(seat, record_text))
}

fn Model.events(self, seat: Seat) -> List<Event> {
  received_by(seat, @record).messages.map(message => message.event)
}

// The face that the seat knows at each place, or "?".
fn Model.known_faces(self, seat: Seat) -> List<List<Text>> {
  @piles.map(pile => pile.map(card => if card.knows.has(seat) { "{card.face}" } else { "?" }))
}

pub fn Model.has_seen(self, seat: Seat, face: Str) -> Bool {
  @piles.flatten().any(card => card.face == face and card.seen_by.has(seat))
}

pub fn Model.unseen_cards(self, seat: Seat) -> List<ModelCard> {
  @piles.flatten().filter(card => not card.seen_by.has(seat))
}

test "after each move, the true table has the model's cards" (game: Game, pack: Pack) {
  models = history(pack.faces, game)
  play = record.parse(models[models.size - 1].record).play
  for move, model in models {
    table = play.table_after(move) else panic("the record has every move")
    expect table.piles.map(pile => pile.map(card => Int(card)))
      == model.piles.map(pile => pile.map(card => card.id))
  }
}

test "after each move, a view has every card, and just the faces that its seat could follow" (
  game: Game,
  seat: Seat,
  pack: Pack,
) {
  models = history(pack.faces, game)
  received = received_by(seat, models[models.size - 1].record)
  expect received.last_move() == models.size - 1
  for move, model in models {
    view = received.view_after(move) else panic("the stream has every move")
    expect view.piles.map(pile => pile.map(card => "{card.face else "?"}"))
      == model.known_faces(seat)
  }
}

test "a stream's text has a face only if its seat saw that card" (game: Game, seat: Seat) {
  model = final_model(Pack.singles.faces, game)
  text = sent_to(seat, model.record)
  for card in model.piles.flatten() { expect text.contains(card.face) == card.seen_by.has(seat) }
}

test "swapping two cards that a seat never sees leaves its stream the same" (
  game: Game,
  seat: Seat,
  pack: Pack,
) {
  model = final_model(pack.faces, game)
  text = sent_to(seat, model.record)
  unseen = model.unseen_cards(seat)
  for at, first in unseen {
    for second in unseen[..at] {
      var swapped = copy pack.faces
      swapped.swap(first.id, second.id)
      expect sent_to(seat, final_model(swapped, game).record) == text
    }
  }
}

test "exchanging two names on every line of a record changes no step" (game: Game, pack: Pack) {
  text = final_model(pack.faces, game).record
  exchanged = text.replace("FA", "?").replace("FB", "FA").replace("?", "FB")
  expect record.parse(exchanged).play == record.parse(text).play
}

fn could_show(action: Action, seat: Seat) -> Bool {
  match action {
    :move(_, _, to, _) | :draw(_, _, to) => to.viewers.has(seat)
    :show(_, _, audience) => audience.has(seat)
    :shuffle(_, _) | :open_shuffle(_, _) => false
  }
}

test "for any seat and hidden zone, a shuffle's outcome shows only in the faces that are seen" (
  before: Game,
  after: List<Action>,
  seeds: (u8, u8),
  seat: Seat,
  pack: Pack,
) {
  for area in Area.all.filter(area => not area.viewers.has(seat)) {
    // The draw gives the shuffle some cards to mix.
    start = before.followed_by([:draw(:deck, 3, area)])
    one = history(pack.faces, start.followed_by([:shuffle(area, seeds.0)] + after))
    other = history(pack.faces, start.followed_by([:shuffle(area, seeds.1)] + after))
    expect one.size == other.size
    expect one[one.size - 1].events(seat) == other[one.size - 1].events(seat)

    // Until the seat is shown a different face, even the bytes are the same.
    var move = 0
    while move + 1 < one.size
        and one[move + 1].known_faces(seat) == other[move + 1].known_faces(seat) {
      move += 1
    }

    expect sent_to(seat, one[move].record) == sent_to(seat, other[move].record)

    // That can come early, so also play to the end without the moves that could show it a card.
    hidden = after.filter(action => not could_show(action, seat))
    one_end = final_model(pack.faces, start.followed_by([:shuffle(area, seeds.0)] + hidden))
    other_end = final_model(pack.faces, start.followed_by([:shuffle(area, seeds.1)] + hidden))
    expect sent_to(seat, one_end.record) == sent_to(seat, other_end.record)
  }
}

test "a card keeps its handle until a hidden shuffle, and no handle is used again" (
  game: Game,
  seat: Seat,
) {
  models = history(Pack.singles.faces, game)
  received = received_by(seat, models[models.size - 1].record)

  // A trail is a card and the number of times that the seat has lost track of it.
  var handles = Map<(Int, Int), Int>(), trails = Map<Int, (Int, Int)>()
  for move, model in models {
    view = received.view_after(move) else panic("the stream has every move")
    for zone, pile in model.piles {
      for depth, card in pile {
        trail = (card.id, card.lost_by.count(other => other == seat))
        handle = Int(view.piles[zone][depth].handle)
        expect handles.get_or_insert(trail, handle) == handle
        expect trails.get_or_insert(handle, trail) == trail
      }
    }
  }
}

test "later moves only add to a stream" (before: Game, after: List<Action>, seat: Seat) {
  so_far = final_model(Pack.singles.faces, before)
  whole = final_model(Pack.singles.faces, before.followed_by(after))
  expect sent_to(seat, whole.record).starts_with(sent_to(seat, so_far.record))
}

// The record of a model with seed 0, with another line in place of its `seed` line.
fn Model.record_with(self, line: Str) -> Text { @record.replace("seed 0", line) }

// Plays the actions that a record with no seed may have, expects the model's refusal of each of the
// others, and returns those refusals.
fn refusals_of(faces: [Text], actions: [Action]) -> List<BadInput> {
  var model = Model.new(faces, 0), refusals = List<BadInput>()
  for action in actions {
    var next = copy model
    if not next.play(action) { continue }
    if next.refusal is some(refusal) {
      expect record.parse(next.record_with("")) fails BadInput(e) and e == refusal
      refusals.push(refusal)
    } else {
      expect record.parse(next.record_with("")).play == record.parse(next.record).play
      model = next
    }
  }

  refusals
}

test "with no seed, a line is refused just when it breaks the rule on open cards" (
  shuffled: List<Area>,
  actions: List<Action>,
  pack: Pack,
) {
  _ = refusals_of(pack.faces, shuffled.map(area => Action.open_shuffle(area, none)) + actions)
}

// Generated actions seldom name a card, so most of these do.
fn random_action(edit rng: random.Rng) -> Action {
  areas: List<Area> = [:deck, :deck, :deck, :aside] + Area.all
  from = areas[rng.below(areas.size)]
  to = areas[rng.below(areas.size)]
  picks = List.filled_by(1 + rng.below(2), _ => Pick {
    depth: u8(rng.below(256)),
    is_by_face: rng.below(4) > 0,
  })

  selection: Selection = if rng.below(6) == 0 { :every_card } else { :listed(picks) }
  match rng.below(10) {
    0 => :open_shuffle(from, none)
    1 => :open_shuffle(from, selection)
    2 => :show(selection, from, :only([Seat.all[rng.below(3)]]))
    3 => :draw(from, 1, to)
    else => :move(selection, from, to, :position(u8(rng.below(256))))
  }
}

test "long games with no seed meet each rule on open cards, and are refused as the model is" {
  var rng = random.new(0), refusals = List<BadInput>()
  for game in 0..600 {
    actions = List.filled_by(40, _ => random_action(edit rng))
    pack: Pack = if game % 4 > 0 { :copies } else { :singles }
    refusals.append(refusals_of(pack.faces, actions))
  }

  for words in ["by its face", "above or below", "above the one", "a seat knows"] {
    expect refusals.count(refusal => refusal.message.contains(words)) >= 50
  }
}

// Each face that the seat is sent, with its move. The order within a move is left out.
fn faces_sent(session: record.Session, seat: Seat) -> List<(Int, Text)> {
  var move = 0, faces = List<(Int, Text)>()
  for message in stream.split(session, seat.name).messages {
    if message.face is some(face) { faces.push((move, face)) }
    if message.event is :end(_) { move += 1 }
  }

  faces.sorted()
}

// This doesn't use the model's rule: it keeps whichever lines the real code accepts.
test "with no seed, no seat is sent a face that another deal would change" (actions: List<Action>) {
  var model = Model.new(Pack.singles.faces, 0)
  for action in [Action.open_shuffle(:deck, none)] + actions {
    // Taking a card out by its face closes a gap, whose place is still up to seed 0.
    if action is :move(:listed(picks), _, _, _) and picks.any(pick => pick.is_by_face) { continue }
    var next = copy model
    if not next.play(action) { continue }
    _ = record.parse(next.record_with("")) catch _ { continue }
    model = next
  }

  session = record.parse(model.record_with(""))
  for seed in 1..=5 {
    // Another deal may have burned a card that a later line asks for.
    dealt_again = record.parse(model.record_with("seed {seed}")) catch _ { continue }
    for seat in Seat.all {
      expect faces_sent(dealt_again, seat) == faces_sent(session, seat)
    }
  }
}

test "adding or removing a face on any line of a stream is refused at that line" (
  game: Game,
  seat: Seat,
) {
  lines =
    sent_to(seat, final_model(Pack.singles.faces, game).record).lines().map(line => Text(line))
  for at in 1..lines.size {
    (event, face) = lines[at].cut_text(`,"face"`)
    flipped = if face is none { event[..event.size - 1] + `,"face":"FA"}` } else { event + "}" }
    var edited = copy lines
    edited[at] = flipped
    expect stream.parse(edited.join("\n")) fails BadInput(e) and e.line == at + 1
  }
}
