// Why the stones that were placed, and are no longer on the board, are the ones that moves removed.
part of game

proof fn Game.move_takes_prisoners<n>(self, earlier: Game<n>, color: Color, point: Point) {
  spec before = earlier.sides(color)
  spec removed = rules.removed(@board, before, point)

  require @follows(earlier, color, point), @movers() == earlier.movers() + [color]
  require @positions()[0] == earlier.positions()[0]

  claim @has_lost(earlier, color, removed)

  earlier.table.can_stand(@board, color)
  (after, placed) = (@sides(color), @board.adding(before.own, point))
  prove after.own.is_in(placed) and after.enemy.is_in(before.enemy) by {
    rules.stones_after_move(@board, before, point)
  }

  before.enemy.splits_into(after.enemy, removed.intersection(before.enemy))
  placed.splits_into(after.own, removed.difference(before.enemy))
  placed.one_more_than(before.own, point)
}
