// Facts about piles of anything, which the proofs use for both cards and handles.
import ./play { Place, can_move, moved }

// Whether nothing is in two places.
pub spec fn are_distinct<T: Exact>(piles: [List<T>]) -> Bool {
  every zone in 0..piles.size {
    every depth in 0..piles[zone].size {
      every other_zone in 0..piles.size {
        every other_depth in 0..piles[other_zone].size {
          if piles[zone][depth] == piles[other_zone][other_depth] {
            zone == other_zone and depth == other_depth
          }
        }
      }
    }
  }
}

pub proof fn moving_keeps_distinct<T: Exact>(piles: [List<T>], from: Place, to: Place) {
  require can_move(piles, from, to), are_distinct(piles)

  claim are_distinct(moved(piles, from, to))
}
