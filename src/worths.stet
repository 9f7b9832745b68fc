// What points are worth. A caller lists some with their worths, and every other point is worth 1.
part proofs/worths

import ./board { Board }
import ./mask { Mask }
import ./points { Point, Points }

pub type Worth = Int where -1_000 <= it <= 1_000

// Why a list of worths is refused.
pub type WorthError = off_board(Point) | named_twice(Point)

WorthError is Shown {
  fn text(self) -> Text {
    match self {
      :off_board(point) => "point {point} was given a worth, but isn't on the board"
      :named_twice(point) => "point {point} was given a worth twice"
    }
  }
}

// Fails with the lowest point that's at fault. A study calls this after every move, so it doesn't
// sort or allocate.
pub inline fn check_worths<n>(board: Board<n>, worths: [(Point, Worth)]) fails WorthError {
  require n > 0
  claim succeeds == are_valid(board, worths)
  claim if fails error { is_first_fault(board, worths, error) }

  var seen = Points<n>(), lowest: Point? = none
  for done, (point, _) in worths {
    invariant every other: Point {
      seen.has(other) == (board.has(other) and times_named(worths[..done], other) > 0)
    }

    invariant if lowest is some(found) {
      is_lowest_fault(board, worths[..done], found)
    } else {
      are_valid(board, worths[..done])
    }

    if board.has(point) and not seen.has(point) {
      seen.add(point)
    } else {
      lowest = min(point, lowest else point)
    }
  }

  point = lowest else return
  fail if board.has(point) { :named_twice(point) } else { :off_board(point) }
}

// Returns how much more these points are worth than 1 each.
pub inline fn extra_worth<n>(worths: [(Point, Worth)], points: Mask<n>) -> Int {
  claim if are_all_one(worths) { result == 0 }
  claim if are_distinct(worths) { points.size() + result == total_worth(worths, points) } by {
    list_gives_the_extra(worths, points, worth => worth)
  }

  worths.sum(((point, worth)) => if points.has(point) { worth - 1 } else { 0 })
}

// The same for their stakes. A point's stake is the most that it can cost a color: a town's worth
// if the opponent gets it, or a swamp's if the color does.
pub inline fn extra_stake<n>(worths: [(Point, Worth)], points: Mask<n>) -> Int {
  claim if are_all_one(worths) { result == 0 }
  claim if are_distinct(worths) { points.size() + result == total_stake(worths, points) } by {
    list_gives_the_extra(worths, points, worth => max(worth, -worth))
  }

  worths.sum(((point, worth)) => if points.has(point) { worth.abs() - 1 } else { 0 })
}

pub inline fn lists_swamp(worths: [(Point, Worth)]) -> Bool {
  claim if are_distinct(worths) { result == has_swamp(worths) } by { list_gives_the_swamps(worths) }

  worths.any(((_, worth)) => worth < 0)
}

// The rest is the rule that the claims compare the code with.
spec fn times_named(worths: [(Point, Worth)], point: Point) -> Int {
  worths.count(((listed, _)) => listed == point)
}

spec fn are_distinct(worths: [(Point, Worth)]) -> Bool {
  every point: Point { times_named(worths, point) <= 1 }
}

pub spec fn are_all_one(worths: [(Point, Worth)]) -> Bool {
  every (_, worth) in worths { worth == 1 }
}

spec fn is_at_fault<n>(board: Board<n>, worths: [(Point, Worth)], point: Point) -> Bool {
  times_named(worths, point) > if board.has(point) { 1 } else { 0 }
}

pub spec fn are_valid<n>(board: Board<n>, worths: [(Point, Worth)]) -> Bool {
  every point: Point { not is_at_fault(board, worths, point) }
}

spec fn is_lowest_fault<n>(board: Board<n>, worths: [(Point, Worth)], point: Point) -> Bool {
  is_at_fault(board, worths, point)
    and every other: Point { other >= point or not is_at_fault(board, worths, other) }
}

pub spec fn is_first_fault<n>(
  board: Board<n>,
  worths: [(Point, Worth)],
  error: WorthError,
) -> Bool {
  match error {
    :off_board(point) => is_lowest_fault(board, worths, point) and not board.has(point)
    :named_twice(point) => is_lowest_fault(board, worths, point) and board.has(point)
  }
}

spec fn worth_of(worths: [(Point, Worth)], point: Point) -> Int {
  claim -1_000 <= result <= 1_000
  claim if times_named(worths, point) == 0 { result == 1 }

  (listed, worth) = worths.last() else return 1
  if listed == point { worth } else { worth_of(worths[..worths.size - 1], point) }
}

pub spec fn has_swamp(worths: [(Point, Worth)]) -> Bool {
  any point: Point { worth_of(worths, point) < 0 }
}

pub spec fn total_worth<n>(worths: [(Point, Worth)], points: Mask<n>) -> Int {
  opaque

  claim if worths.is_empty() { result == points.size() } by {
    points.sum_of_ones(point => worth_of(worths, point))
  }

  points.sum(point => worth_of(worths, point))
}

pub spec fn total_stake<n>(worths: [(Point, Worth)], points: Mask<n>) -> Int {
  opaque
  points.sum(point => max(worth_of(worths, point), -worth_of(worths, point)))
}

// How far a color is ahead if it keeps its settled points, and every other point goes against it.
pub spec fn worst_lead<n>(board: Board<n>, worths: [(Point, Worth)], settled: Mask<n>) -> Int {
  total_worth(worths, settled) - total_stake(worths, board.all.difference(settled))
}
