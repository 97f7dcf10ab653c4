// How a line of a record says which of a zone's cards it means.
import ./legal { are_depths }
import ./lines { mistake }
import ./play { Card, Name }
import ./words { Words, written }

pub type Selection = every_card | top(Size) | bottom(Size) | listed(List<Pick>)

// The top card has position 1.
pub type Pick = face(Name) | position(Int)

// One card that a line chooses, and where it lay before that line.
pub data Choice { card: Card, depth: Size, way: Way }

pub type Way = by_face | by_position | by_all

// all | top [N] | bottom [N] | faces and positions such as @2
pub fn read(edit words: Words) -> Selection {
  if words.eat("all") { return :every_card }
  if words.eat("top") { return :top(read_count(edit words)) }
  if words.eat("bottom") { return :bottom(read_count(edit words)) }

  var picks = List<Pick>()
  loop {
    if words.number("@") is some(position) {
      picks.push(:position(position))
    } else if words.has_name() or picks.is_empty() {
      picks.push(:face(words.name("a card")))
    } else {
      return :listed(picks)
    }
  }
}

// `draw N` is short for `move top N`.
pub fn read_draw(edit words: Words) -> Selection { :top(read_count(edit words)) }

fn read_count(edit words: Words) -> Size {
  count = words.number() else return 1
  Size.of(count) else fail mistake("{count} is too large")
}

// The depths that the picks mean, or none if one of them finds no card that's left.
spec fn picked(picks: [Pick], pile: [Card], faces: [Name]) -> List<Size>? {
  last = picks.last() else return List<Size>()
  earlier = try picked(picks[..picks.size - 1], pile, faces)
  depth = match last {
    :position(n) => n - 1
    :face(face) => try range_list(0, pile.size)
      .find_where(at => faces.get(Int(pile[at])) == face and not earlier.any(other => other == at))
  }

  chosen = try Size.of(depth)
  if chosen < pile.size and not earlier.has(chosen) { earlier + [chosen] } else { none }
}

pub spec fn Selection.names(self, face: Name?) -> Bool {
  self is :listed(picks) and any pick in picks { pick is :face(named) and face == named }
}

// Whether it gives a face for the card that it chooses after `at` others.
pub spec fn Selection.is_by_face(self, at: Int) -> Bool {
  self is :listed(picks) and picks.get(at) is some(:face(_))
}

// How many cards it chooses of a pile of this size.
pub spec fn Selection.count(self, size: Int) -> Int {
  match self {
    :every_card => size
    :top(count) | :bottom(count) => count
    :listed(picks) => picks.size
  }
}

// Whether there's a depth for each pick, and each face has found a card with that face.
spec fn finds_faces(depths: [Size], picks: [Pick], pile: [Card], faces: [Name]) -> Bool {
  depths.size == picks.size and every at, pick in picks {
    if pick is :face(face) {
      depths[at] < pile.size and faces.get(Int(pile[depths[at]])) == face
    }
  }
}

// Returns the depths of the chosen cards in the zone's pile, each at most once. A face means the
// highest card with that face that hasn't been chosen yet.
pub fn Selection.depths(self, zone: Str, pile: [Card], faces: [Name]) -> List<Size> {
  claim if succeeds {
    are_depths(result, pile.size) and result.size == @count(pile.size)
  }

  claim if succeeds and self is :listed(picks) { finds_faces(result, picks, pile, faces) }

  size = pile.size
  match self {
    :top(count) | :bottom(count) if count > size =>
      fail mistake("{zone} has {size.with_noun("card")}, which is fewer than {count}")
    :every_card => depths_from(0, size)
    :top(count) => depths_from(0, count)
    :bottom(count) => depths_from(size - count, count)
    :listed(picks) => picked_depths(picks, zone, pile, faces)
  }
}

// `depths` is what `Selection.depths` returned for this pile.
pub fn Selection.choices(self, depths: [Size], pile: [Card]) -> List<Choice> {
  List.filled_by(depths.size, at => Choice {
    card: pile[depths[at]],
    depth: depths[at],
    way: @way(at),
  })
}

fn Selection.way(self, at: Int) -> Way {
  match self {
    :every_card => :by_all
    :listed(picks) if picks[at] is :face(_) => :by_face
    :listed(_) | :top(_) | :bottom(_) => :by_position
  }
}

fn depths_from(first: Size, count: Size) -> List<Size> {
  List.filled_by(count, i => Size(first + i))
}

fn picked_depths(picks: [Pick], zone: Str, pile: [Card], faces: [Name]) -> List<Size> {
  claim if succeeds {
    are_depths(result, pile.size) and finds_faces(result, picks, pile, faces)
  }

  claim if succeeds {
    picked(picks, pile, faces) == result
  } else {
    picked(picks, pile, faces) is none
  }

  size = pile.size
  var depths = List<Size>(), is_chosen = List.filled(size, false)
  for at, pick in picks {
    invariant every depth in 0..size { is_chosen[depth] == depths.has(depth) }
    invariant picked(picks[..at], pile, faces) == depths

    proof one_miss_is_enough(picks, at + 1, pile, faces)

    depth = match pick {
      :position(n) if 1 <= n <= size => n - 1
      :position(n) => fail mistake("{zone} has {size.with_noun("card")}, so there's no @{n}")
      :face(face) => find_face(face, zone, pile, faces, is_chosen)
    }

    if is_chosen[depth] {
      fail mistake("the card at @{depth + 1} in {zone} is named twice")
    }

    is_chosen[depth] = true
    depths.push(depth)
  }

  depths
}

fn find_face(face: Name, zone: Str, pile: [Card], faces: [Name], is_chosen: [Bool]) -> Size {
  proved require is_chosen.size == pile.size
  claim if succeeds {
    result < pile.size and faces.get(Int(pile[result])) == face and not is_chosen[result]
  }

  claim every depth in 0..(if succeeds { Int(result) } else { pile.size }) {
    faces.get(Int(pile[depth])) != face or is_chosen[depth]
  }

  var has_one = false
  for depth, card in pile {
    if faces[Int(card)] != face { continue }
    if not is_chosen[depth] { return depth }
    has_one = true
  }

  fail mistake("there's no {if has_one { "other " } else { "" }}{written(face)} in {zone}")
}

proof fn one_miss_is_enough(picks: [Pick], count: Int, pile: [Card], faces: [Name]) {
  require 0 <= count <= picks.size

  claim if picked(picks[..count], pile, faces) is none { picked(picks, pile, faces) is none }

  if count < picks.size {
    one_miss_is_enough(picks[..picks.size - 1], count, pile, faces)
  }
}

// What becomes of a name when `a` and `b` are exchanged.
pub spec fn exchanged(name: Name, a: Name, b: Name) -> Name {
  if name == a { b } else if name == b { a } else { name }
}

spec fn Pick.with_exchanged(self, a: Name, b: Name) -> Pick {
  if self is :face(face) { :face(exchanged(face, a, b)) } else { self }
}

// Whether this is what becomes of `before` when the names `a` and `b` are exchanged.
pub spec fn Selection.is_exchange_of(self, before: Selection, a: Name, b: Name) -> Bool {
  :listed(picks) = before else return self == before
  self is :listed(others) and others == picks.map(pick => pick.with_exchanged(a, b))
}

pub proof fn exchange_picks_the_same(
  picks: [Pick],
  others: [Pick],
  pile: [Card],
  faces: [Name],
  other_faces: [Name],
  a: Name,
  b: Name,
) {
  require others == picks.map(pick => pick.with_exchanged(a, b))
  require other_faces == faces.map(face => exchanged(face, a, b))

  claim picked(others, pile, other_faces) == picked(picks, pile, faces)

  if picks.size > 0 {
    exchange_picks_the_same(
      picks[..picks.size - 1],
      others[..others.size - 1],
      pile,
      faces,
      other_faces,
      a,
      b,
    )
  }
}
