// How a line of a record says which of a zone's cards it means.
import ./legal { are_depths }
import ./lines { mistake }
import ./play { Card, Name }
import ./words { Words, written }

pub type Selection = every_card | top(Size) | bottom(Size) | listed(List<Pick>)

// The top card has position 1.
pub type Pick = face(Name) | position(Int)

// all | top [N] | bottom [N] | faces and positions such as @2
pub fn read(edit words: Words) -> Selection {
  if words.eat("all") { return :every_card }
  if words.eat("top") { return :top(read_count(edit words)) }
  if words.eat("bottom") { return :bottom(read_count(edit words)) }

  var picks = List<Pick>()
  loop {
    if words.number("@") is some(position) {
      picks.push(:position(position))
    } else if words.has_name() or picks.is_empty() {
      picks.push(:face(words.name("a card")))
    } else {
      return :listed(picks)
    }
  }
}

// `draw N` is short for `move top N`.
pub fn read_draw(edit words: Words) -> Selection { :top(read_count(edit words)) }

fn read_count(edit words: Words) -> Size {
  count = words.number() else return 1
  Size.of(count) else fail mistake("{count} is too large")
}

// Returns the depths of the chosen cards in the zone's pile, each at most once. A face means the
// highest card with that face that hasn't been chosen yet.
pub fn Selection.depths(self, zone: Str, pile: [Card], faces: [Name]) -> List<Size> {
  claim if succeeds { are_depths(result, pile.size) }

  size = pile.size
  match self {
    :top(count) | :bottom(count) if count > size =>
      fail mistake("{zone} has {size.with_noun("card")}, which is fewer than {count}")
    :every_card => depths_from(0, size)
    :top(count) => depths_from(0, count)
    :bottom(count) => depths_from(size - count, count)
    :listed(picks) => picked_depths(picks, zone, pile, faces)
  }
}

fn depths_from(first: Size, count: Size) -> List<Size> {
  List.filled_by(count, i => Size(first + i))
}

fn picked_depths(picks: [Pick], zone: Str, pile: [Card], faces: [Name]) -> List<Size> {
  claim if succeeds { are_depths(result, pile.size) }

  size = pile.size
  var depths = List<Size>(), is_chosen = List.filled(size, false)
  for pick in picks {
    invariant is_chosen.size == size and are_depths(depths, size)
    invariant every depth in depths { is_chosen[depth] }

    depth = match pick {
      :position(n) if 1 <= n <= size => n - 1
      :position(n) => fail mistake("{zone} has {size.with_noun("card")}, so there's no @{n}")
      :face(face) => find_face(face, zone, pile, faces, is_chosen)
    }

    if is_chosen[depth] {
      fail mistake("the card at @{depth + 1} in {zone} is named twice")
    }

    is_chosen[depth] = true
    depths.push(depth)
  }

  depths
}

fn find_face(face: Str, zone: Str, pile: [Card], faces: [Name], is_chosen: [Bool]) -> Size {
  var has_one = false
  for depth, card in pile {
    if faces[Int(card)] != face { continue }
    if not is_chosen[depth] { return depth }
    has_one = true
  }

  fail mistake("there's no {if has_one { "other " } else { "" }}{written(face)} in {zone}")
}
