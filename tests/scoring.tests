// Helpers for the tests of counts, worths and early results.
import liberties { Count, Worth }
import random { Rng }

pub fn totals<n>(count: Count<n>) -> (Int, Int) { (count.black_total, count.white_total) }

// Lists some of a board's points, in any order. Most worths are small, so that there are ties.
pub fn random_worths(edit rng: Rng, size: Size) -> List<(Int, Worth)> {
  var points = List.filled_by(size, point => point)
  rng.shuffle(edit points)
  points.first_items(rng.below(size + 1)).map(point => {
    limit = if rng.below(20) == 0 { 1_000 } else { 3 }
    (point, Worth(rng.below(2 * limit + 1) - limit))
  })
}
