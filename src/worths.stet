// What points are worth. A caller lists some with their worths, and every other point is worth 1.
import ./board { Board }
import ./points { Point, Points }

pub type Worth = Int where -1_000 <= it <= 1_000

// Why a list of worths is refused.
pub type WorthError = off_board(Point) | named_twice(Point)

WorthError is Shown {
  fn text(self) -> Text {
    match self {
      :off_board(point) => "point {point} was given a worth, but isn't on the board"
      :named_twice(point) => "point {point} was given a worth twice"
    }
  }
}

// Fails with the lowest point that's at fault. A study calls this after every move, so it doesn't
// sort or allocate.
pub inline fn check_worths<n>(board: Board<n>, worths: [(Point, Worth)]) fails WorthError {
  var seen = Points<n>(), lowest: Point? = none
  for (point, _) in worths {
    if board.has(point) and not seen.has(point) {
      seen.add(point)
    } else {
      lowest = min(point, lowest else point)
    }
  }

  point = lowest else return
  fail if board.has(point) { :named_twice(point) } else { :off_board(point) }
}

// Returns how much more these points are worth than 1 each.
pub inline fn extra_worth<n>(worths: [(Point, Worth)], points: Points<n>) -> Int {
  worths.sum(((point, worth)) => if points.has(point) { worth - 1 } else { 0 })
}

// The same for their stakes. A point's stake is the most that it can cost a color: a town's worth
// if the opponent gets it, or a swamp's if the color does.
pub inline fn extra_stake<n>(worths: [(Point, Worth)], points: Points<n>) -> Int {
  worths.sum(((point, worth)) => if points.has(point) { worth.abs() - 1 } else { 0 })
}
