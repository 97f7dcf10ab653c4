// Which lines of a generated session are refused once its seed is taken away.
import random
import /src/lines { BadInput }
import /src/record
import /src/stream
import ./model { Action, Area, Model, Pack, Pick, Seat, Selection }

// The record of a model with seed 0, with another line in place of its `seed` line.
fn Model.record_with(self, line: Str) -> Text { @record.replace("seed 0", line) }

// Plays the actions that a record with no seed may have, expects the model's refusal of each of the
// others, and returns those refusals.
fn refusals_of(faces: [Text], actions: [Action]) -> List<BadInput> {
  var model = Model.new(faces, 0), refusals = List<BadInput>()
  for action in actions {
    var next = copy model
    if not next.play(action) { continue }
    if next.refusal is some(refusal) {
      expect record.parse(next.record_with("")) fails BadInput(e) and e == refusal
      refusals.push(refusal)
    } else {
      expect record.parse(next.record_with("")).play == record.parse(next.record).play
      model = next
    }
  }

  refusals
}

test "with no seed, a line is refused just when it breaks the rule on open cards" (
  shuffled: List<Area>,
  actions: List<Action>,
  pack: Pack,
) {
  _ = refusals_of(pack.faces, shuffled.map(area => Action.open_shuffle(area, none)) + actions)
}

// Generated actions seldom name a card, so most of these do.
fn random_action(edit rng: random.Rng) -> Action {
  areas: List<Area> = [:deck, :deck, :deck, :aside] + Area.all
  from = areas[rng.below(areas.size)]
  to = areas[rng.below(areas.size)]
  picks = List.filled_by(1 + rng.below(2), _ => Pick {
    depth: u8(rng.below(256)),
    is_by_face: rng.below(4) > 0,
  })

  selection: Selection = if rng.below(6) == 0 { :every_card } else { :listed(picks) }
  match rng.below(10) {
    0 => :open_shuffle(from, none)
    1 => :open_shuffle(from, selection)
    2 => :show(selection, from, :only([Seat.all[rng.below(3)]]))
    3 => :draw(from, 1, to)
    else => :move(selection, from, to, :position(u8(rng.below(256))))
  }
}

test "long games with no seed meet each rule on open cards, and are refused as the model is" {
  var rng = random.new(0), refusals = List<BadInput>()
  for game in 0..600 {
    actions = List.filled_by(40, _ => random_action(edit rng))
    pack: Pack = if game % 4 > 0 { :copies } else { :singles }
    refusals.append(refusals_of(pack.faces, actions))
  }

  for words in ["by its face", "above or below", "above the one", "a seat knows"] {
    expect refusals.count(refusal => refusal.message.contains(words)) >= 50
  }
}

// Each face that the seat is sent, with its move. The order within a move is left out.
fn faces_sent(session: record.Session, seat: Seat) -> List<(Int, Text)> {
  var move = 0, faces = List<(Int, Text)>()
  for message in stream.split(session, seat.name).messages {
    if message.face is some(face) { faces.push((move, face)) }
    if message.event is :end(_) { move += 1 }
  }

  faces.sorted()
}

// This doesn't use the model's rule: it keeps whichever lines the real code accepts.
test "with no seed, no seat is sent a face that another deal would change" (actions: List<Action>) {
  var model = Model.new(Pack.singles.faces, 0)
  for action in [Action.open_shuffle(:deck, none)] + actions {
    // Taking a card out by its face shifts those below it, and which those are is still up to
    // seed 0.
    if action is :move(:listed(picks), _, _, _) and picks.any(pick => pick.is_by_face) { continue }
    var next = copy model
    if not next.play(action) { continue }
    _ = record.parse(next.record_with("")) catch _ { continue }
    model = next
  }

  session = record.parse(model.record_with(""))
  for seed in 1..=5 {
    // Another deal may have burned a card that a later line asks for.
    dealt_again = record.parse(model.record_with("seed {seed}")) catch _ { continue }
    for seat in Seat.all {
      expect faces_sent(dealt_again, seat) == faces_sent(session, seat)
    }
  }
}
