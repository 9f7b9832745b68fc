// Why a list gives the worth of a set of points, and why a color's worst lead is safe.
part of worths

// A sum over a set's points only differs from its size at those that are listed.
proof fn list_gives_the_extra<n>(worths: [(Point, Worth)], points: Mask<n>, value: fn(Int) -> Int) {
  require are_distinct(worths), value(1) == 1
  claim points.sum(point => value(worth_of(worths, point)))
    == points.size()
      + worths.sum(((point, worth)) => if points.holds(point) { value(worth) - 1 } else { 0 })

  (last, _) = worths.last() else {
    points.sum_of_ones(point => value(worth_of(worths, point)))
    return
  }

  earlier = worths[..worths.size - 1]

  list_gives_the_extra(earlier, points, value)
  points.sums_differ_at(
    last,
    point => value(worth_of(worths, point)),
    point => value(worth_of(earlier, point)),
  )
}

proof fn list_gives_the_swamps(worths: [(Point, Worth)]) {
  require are_distinct(worths)
  claim has_swamp(worths) == worths.any(((_, worth)) => worth < 0)

  (last, worth) = worths.last() else return
  earlier = worths[..worths.size - 1]

  list_gives_the_swamps(earlier)
  prove worth_of(worths, last) == worth and worth_of(earlier, last) == 1
}

pub proof fn no_lead_is_worse<n>(
  board: Board<n>,
  worths: [(Point, Worth)],
  settled: Mask<n>,
  own: Mask<n>,
  enemy: Mask<n>,
) {
  require settled.is_in(own), not own.meets(enemy), own.is_in(board.all), enemy.is_in(board.all)
  claim worst_lead(board, worths, settled) <= total_worth(worths, own) - total_worth(worths, enemy)
}

pub proof fn worst_lead_grows<n>(
  board: Board<n>,
  worths: [(Point, Worth)],
  settled: Mask<n>,
  more: Mask<n>,
) {
  require settled.is_in(more), more.is_in(board.all)
  claim worst_lead(board, worths, settled) <= worst_lead(board, worths, more)
}

// With no swamp, the worst that can happen is that the opponent keeps all the other points.
pub proof fn worst_lead_is_exact<n>(
  board: Board<n>,
  worths: [(Point, Worth)],
  own: Mask<n>,
  enemy: Mask<n>,
) {
  require not has_swamp(worths), not own.meets(enemy)
  require enemy.is_in(board.all), board.all.is_in(own.union(enemy))
  claim worst_lead(board, worths, own) == total_worth(worths, own) - total_worth(worths, enemy)
}
