// The points that a color owns for good, even if it always passes.
//
// An area is a connected region with none of the owner's certified stones. A point of it is inner
// if it could ever be empty, and touches none of those stones. The opponent needs two inner points
// to make two eyes, so can't live in an area that has fewer.
part of game

// dead has the opponent's stones among the points, and settled has the points and the owner's
// certified stones.
pub data Territory<n> { points: Points<n>, dead: Points<n>, settled: Points<n> }

// Finds the areas that touch one of the owner's certified stones, and have at most one inner point.
pub simd fn Game.territory<n>(self, owner: Color) -> Territory<n> {
  safe = Mask<n>.of(@certify(owner).stones)
  enemy = Mask<n>.of(@position.stones(owner.opponent()))
  points = territory_around(@board, safe, enemy.only_if(@self_capture is :forbidden))
  Territory {
    points: points.points(),
    dead: points.intersection(enemy).points(),
    settled: points.union(safe).points(),
  }
}

// plugged has the points that can never be empty.
inline fn territory_around<n>(board: Board<n>, safe: Mask<n>, plugged: Mask<n>) -> Mask<n> {
  if safe.is_empty() { return Mask<n>() }

  outside = board.all.difference(safe)
  rim = board.touching(outside, safe)
  inner = outside.difference(rim).difference(plugged)

  // Most of the board is in areas that have two inner points side by side.
  var territory = outside.difference(board.spread(board.touching(inner, inner), outside))

  // Every area has an empty point, so one with no inner point touches a safe stone.
  var unvisited = inner.intersection(territory)
  while unvisited.first() is some(start) {
    area = board.spread(Mask<n>.only(start), outside)
    is_owned = area.has_any(rim) and not area.has_any(inner.difference(Mask<n>.only(start)))
    if not is_owned { territory = territory.difference(area) }
    unvisited = unvisited.difference(area)
  }

  territory
}
