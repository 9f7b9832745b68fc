// The rules of the game, as SPEC.md and NOTES.md give them. They speak only of a board's edges and
// of where the stones are. None of this is compiled: the package's claims compare its code with it.
part proofs/rules

import ./board { Board }
import ./chain { Chain }
import ./game { Refusal, SelfCapture }
import ./group { Group }
import ./mask { Mask }
import ./points { Point }
import ./position { Position }
import ./sides { Sides }

// The empty neighbors of the group that has this stone, which is one of own.
pub spec fn liberties<n>(board: Board<n>, own: Mask<n>, enemy: Mask<n>, stone: Point) -> Mask<n> {
  opaque

  claim every point: Point {
    result.holds(point)
      == (board.touches(point, board.group(own, stone))
        and not (own.holds(point) or enemy.holds(point)))
  }

  board.points_where(point => {
    board.touches(point, board.group(own, stone)) and not (own.holds(point) or enemy.holds(point))
  })
}

pub spec fn breathes<n>(board: Board<n>, own: Mask<n>, enemy: Mask<n>, stone: Point) -> Bool {
  any point: Point { liberties(board, own, enemy, stone).holds(point) }
}

pub spec fn is_in_atari<n>(board: Board<n>, own: Mask<n>, enemy: Mask<n>, stone: Point) -> Bool {
  own.holds(stone) and liberties(board, own, enemy, stone).size() == 1
}

// Whether these are exactly the stones, of both colors, whose group has one liberty.
pub spec fn are_in_atari<n>(board: Board<n>, sides: Sides<n>, stones: Mask<n>) -> Bool {
  every stone: Point {
    stones.holds(stone)
      == (is_in_atari(board, sides.own, sides.enemy, stone)
        or is_in_atari(board, sides.enemy, sides.own, stone))
  }
}

// Whether all that a Group says is true of the group that has this stone, which is one of own.
pub spec fn is_group_at<n>(
  board: Board<n>,
  sides: Sides<n>,
  stone: Point,
  group: Group<n>,
) -> Bool {
  group.color == sides.color
    and group.has_stones(board.group(sides.own, stone))
    and group.has_liberties(liberties(board, sides.own, sides.enemy, stone))
}

// The stones of own that are left once each group with no liberty is removed.
spec fn survivors<n>(board: Board<n>, own: Mask<n>, enemy: Mask<n>) -> Mask<n> {
  opaque

  claim every stone: Point {
    result.holds(stone) == (own.holds(stone) and breathes(board, own, enemy, stone))
  }

  board.points_where(stone => own.holds(stone) and breathes(board, own, enemy, stone))
}

// The stone is placed. Then the enemy's groups with no liberty are removed, and then the mover's.
pub spec fn after_move<n>(board: Board<n>, before: Sides<n>, point: Point) -> Sides<n> {
  opaque

  claim result.color == before.color

  placed = board.adding(before.own, point)
  enemy = survivors(board, before.enemy, placed)
  Sides { color: before.color, own: survivors(board, placed, enemy), enemy }
}

// The stones that a move takes off the board, which may include its own.
pub spec fn removed<n>(board: Board<n>, before: Sides<n>, point: Point) -> Mask<n> {
  opaque

  claim every stone: Point {
    result.holds(stone) == (board.has(stone) and is_removed(board, before, point, stone))
  }

  board.points_where(stone => is_removed(board, before, point, stone))
}

spec fn is_removed<n>(board: Board<n>, before: Sides<n>, point: Point, stone: Point) -> Bool {
  after = after_move(board, before, point)
  (stone == point or before.own.holds(stone) or before.enemy.holds(stone))
    and not (after.own.holds(stone) or after.enemy.holds(stone))
}

// Why a move is refused, given the positions that have stood. It's none if the move is legal.
pub spec fn refusal<n>(
  board: Board<n>,
  self_capture: SelfCapture,
  earlier: [Position<n>],
  before: Sides<n>,
  point: Point,
) -> Refusal? {
  if not board.has(point) { return :off_board }
  if before.own.holds(point) or before.enemy.holds(point) { return :occupied }

  after = after_move(board, before, point)
  if self_capture is :forbidden and not after.own.holds(point) { return :self_capture }
  if earlier.has(after.position()) { :repetition } else { none }
}

// Each stone has a point of the board to itself.
pub spec fn fits<n>(board: Board<n>, own: Mask<n>, enemy: Mask<n>) -> Bool {
  every point: Point {
    if own.holds(point) or enemy.holds(point) {
      board.has(point) and own.holds(point) != enemy.holds(point)
    }
  }
}

// Whether a game could be in this position.
pub spec fn can_stand<n>(board: Board<n>, own: Mask<n>, enemy: Mask<n>) -> Bool {
  fits(board, own, enemy) and all_breathe(board, own, enemy) and all_breathe(board, enemy, own)
}

pub spec fn all_breathe<n>(board: Board<n>, own: Mask<n>, enemy: Mask<n>) -> Bool {
  opaque
  every stone: Point {
    if own.holds(stone) { breathes(board, own, enemy, stone) }
  }
}
