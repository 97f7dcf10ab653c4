// Plays generated sessions on a plain model of the spec, which writes its own record as it goes.
// The real code gets only that record's text, and is judged by the text of its streams.
// judge.tests and note_writer.tests add to the model, and this folder's other files have the tests.
import random
import /src/lines { BadInput }
import /src/record
import /src/stream
import ./judge { Line }

pub type Seat = ann | bob | cy

pub table Area | viewers: List<Seat> {
  deck         | []
  aside        | []
  ann_hand     | [:ann]
  bob_hand     | [:ann, :cy]  // Bob holds his cards facing the others.
  discard      | [:ann, :bob, :cy]
}

// Numbers are reduced to fit the table, so that nearly every action can be played.
pub type Action =
  | move(cards: Selection, from: Area, to: Area, landing: Landing)
  | draw(from: Area, count: u8, to: Area)
  | show(cards: Selection, area: Area, to: Audience)
  | shuffle(area: Area, seed: u8)                 // The record gives the whole outcome.
  | open_shuffle(area: Area, on_top: Selection?)  // The record leaves the rest to its seed.

pub type Selection = every_card | top(u8) | bottom(u8) | listed(Picks)
pub type Picks = List<Pick> where 1 <= it.size <= 4
pub data Pick { depth: u8, is_by_face: Bool }

pub type Landing = unsaid | top | bottom | position(u8)

pub type Audience = everyone | only(Seats)
pub type Seats = List<Seat> where 1 <= it.size <= 3

pub data Game { seed: u8, actions: List<Action> }

// `knows` has the seats that could point at this card and name it, and `seen_by` those that ever
// saw it. `lost_by` has a seat once for each shuffle in which that seat lost track of it.
// `opened_at` is the line of the shuffle that would leave it open in a record with no seed.
pub data ModelCard {
  id: Int,
  face: Text,
  knows: Set<Seat> = Set(),
  seen_by: Set<Seat> = Set(),
  lost_by: List<Seat> = [],
  opened_at: Int? = none,
}

// `refusal` is the first line that a record with no seed can't have.
pub data Model {
  piles: List<List<ModelCard>>,
  rng: random.Rng,
  record: Text,
  refusal: BadInput? = none,
}

const dealt: List<Area> = [:deck, :deck, :deck, :deck, :deck, :aside, :aside, :ann_hand, :bob_hand]

// The faces of the cards in `dealt`.
pub table Pack | faces: List<Text> {
  singles      | ["FA", "FB", "FC", "FD", "FE", "FF", "FG", "FH", "FI"]
  copies       | ["FA", "FB", "FA", "FC", "FB", "FA", "FC", "FB", "FA"]
}

fn ModelCard.show(edit self, seat: Seat) {
  @knows.add(seat)
  @seen_by.add(seat)
}

pub fn Model.new(faces: [Text], seed: u8) -> Model {
  var model = Model {
    piles: Area.all.map(_ => List<ModelCard>()),
    rng: random.new(seed),
    record: "seats ann bob cy\nseed {seed}\n",
  }

  for area in Area.all {
    viewers = area.viewers.map(seat => seat.name).join(" ")
    model.record.add(
      "zone {area.name} {if viewers.is_empty() { "" } else { "seen by" }} {viewers}\n"
    )
  }

  for id, area in dealt {
    model.piles[Int(area)].push(ModelCard { id, face: faces[id] })
    model.record.add("cards {area.name} {faces[id]}\n")
    model.look_around()
  }

  model
}

fn Model.look_around(edit self) {
  for area in Area.all {
    for edit card in @piles[Int(area)] {
      for seat in area.viewers { card.show(seat) }
    }
  }
}

// The cards that a line chooses, the record's words for them, and the ids of those that it names by
// their faces.
pub data Chosen {
  cards: List<ModelCard>,
  words: Text,
  by_face: List<Int> = [],
  says_all: Bool = false,
}

// Returns none if there's no card to list.
fn choose(pile: [ModelCard], selection: Selection) -> Chosen? {
  match selection {
    :every_card => Chosen { cards: pile, words: "all", says_all: true }
    :top(n) => run_of("top", pile.first_items(n % (pile.size + 1)))
    :bottom(n) => run_of("bottom", pile.last_items(n % (pile.size + 1)))
    :listed(_) if pile.is_empty() => none
    :listed(picks) => {
      var left = copy pile, chosen = List<ModelCard>(), names = List<Text>()
      var by_face = List<Int>()
      for pick in picks.first_items(pile.size) {
        at = pick.depth % left.size
        is_first_copy = not left[..at].any(other => other.face == left[at].face)
        card = left.remove(at)
        if pick.is_by_face and is_first_copy {
          names.push(card.face)
          by_face.push(card.id)
        } else {
          names.push("@{depth_of(card, pile) + 1}")
        }

        chosen.push(card)
      }

      Chosen { cards: chosen, words: names.join(" "), by_face }
    }
  }
}

fn run_of(end: Str, cards: [ModelCard]) -> Chosen {
  Chosen { cards, words: if cards.size == 1 { "{end}" } else { "{end} {cards.size}" } }
}

pub fn depth_of(card: ModelCard, pile: [ModelCard]) -> Size {
  pile.find_where(other => other.id == card.id) else panic("the card is in the pile")
}

// Returns false if the action needs a card from an empty zone.
pub fn Model.play(edit self, action: Action) -> Bool {
  match action {
    :move(selection, from, to, landing) => {
      chosen = choose(@piles[Int(from)], selection) else return false
      positions = max(@piles[Int(to)].size + if from == to { 0 } else { 1 }, 1)
      depth = if landing is :position(n) { n % positions } else { 0 }
      ending = match landing {
        :unsaid => ""
        :top => " at top"
        :bottom => " at bottom"
        :position(_) => " at @{depth + 1}"
      }

      @record.add("move {chosen.words} from {from.name} to {to.name}{ending}\n")
      @judge(chosen, from, to)
      for card in chosen.cards {
        @piles[Int(from)].retain(other => other.id != card.id)
        edit target = @piles[Int(to)]
        target.insert(if landing is :bottom { target.size } else { depth }, card)
      }

      @close(to, chosen.by_face)
    }
    :draw(from, count, to) => {
      drawn = count % (@piles[Int(from)].size + 1)
      @record.add("draw {drawn} from {from.name} to {to.name}\n")
      @judge(run_of("top", @piles[Int(from)][..drawn]), from, to)
      packet = @piles[Int(from)][..drawn].reversed()
      @piles[Int(from)].remove_range(0, drawn)
      @piles[Int(to)] = packet + @piles[Int(to)]
    }
    :show(selection, area, audience) => {
      chosen = choose(@piles[Int(area)], selection) else return false
      names = if audience is :only(seats) { seats.map(seat => seat.name).join(", ") } else { "all" }
      @record.add("reveal {chosen.words} in {area.name} to {names}\n")
      @judge(chosen, area, none)
      for card in chosen.cards {
        depth = depth_of(card, @piles[Int(area)])
        for seat in Seat.all {
          if audience.has(seat) { @piles[Int(area)][depth].show(seat) }
        }
      }
    }
    :shuffle(area, seed) => {
      var order = List.filled_by(@piles[Int(area)].size, at => at), rng = random.new(seed)
      rng.shuffle(edit order)
      outcome = if order.is_empty() { "all" } else { order.map(at => "@{at + 1}").join(" ") }
      @record.add("shuffle {area.name} to {outcome}\n")
      @end_shuffle(area, order.map(at => @piles[Int(area)][at]))
    }
    :open_shuffle(area, on_top) => {
      named = choose(@piles[Int(area)], on_top else :top(0)) else return false
      @record.add("shuffle {area.name}{if on_top is none { "" } else { " to {named.words}" }}\n")
      var rest = @piles[Int(area)].filter(card => not named.cards.any(other => other.id == card.id))
      @rng.shuffle(edit rest)
      if rest.size >= 2 {
        for edit card in rest { card.opened_at = @last_line() }
      }

      @end_shuffle(area, named.cards + rest)
      @close(area, named.by_face)
    }
  }

  @look_around()
  true
}

fn Model.last_line(self) -> Int { @record.count("\n") }

// Notes whether the last line is the first to need a seed. `to` is none if it reveals the cards.
fn Model.judge(edit self, chosen: Chosen, from: Area, to: Area?) {
  line = Line { piles: @piles, chosen, from, to }
  if @refusal is none and line.refusal() is some(message) {
    @refusal = BadInput { line: @last_line(), message }
  }
}

fn Model.close(edit self, area: Area, ids: [Int]) {
  for edit card in @piles[Int(area)] {
    if ids.has(card.id) { card.opened_at = none }
  }
}

pub fn Audience.has(self, seat: Seat) -> Bool {
  if self is :only(seats) { seats.has(seat) } else { true }
}

fn Model.end_shuffle(edit self, area: Area, take pile: List<ModelCard>) {
  @piles[Int(area)] = pile
  if @piles[Int(area)].size > 1 {
    for edit card in @piles[Int(area)] {
      card.knows = Set()
      card.lost_by.extend(Seat.all.filter(seat => not area.viewers.has(seat)))
    }
  }
}

// Returns the model at the start, and after each move.
pub fn history(faces: [Text], game: Game) -> List<Model> {
  var model = Model.new(faces, game.seed), models: List<Model> = [model]
  for action in game.actions {
    if model.play(action) { models.push(model) }
  }

  models
}

pub fn final_model(faces: [Text], game: Game) -> Model {
  history(faces, game).last() else panic("a history has at least its start")
}

pub fn sent_to(seat: Seat, record_text: Str) -> Text {
  stream.split(record.parse(record_text), seat.name).text()
}

pub fn received_by(seat: Seat, record_text: Str) -> stream.Stream {
  stream.parse(sent_to(seat, record_text))
}

// The face that the seat knows at each place, or "?".
pub fn Model.known_faces(self, seat: Seat) -> List<List<Text>> {
  @piles.map(pile => pile.map(card => if card.knows.has(seat) { "{card.face}" } else { "?" }))
}

pub fn Model.has_seen(self, seat: Seat, face: Str) -> Bool {
  @piles.flatten().any(card => card.face == face and card.seen_by.has(seat))
}

pub fn Model.unseen_cards(self, seat: Seat) -> List<ModelCard> {
  @piles.flatten().filter(card => not card.seen_by.has(seat))
}
