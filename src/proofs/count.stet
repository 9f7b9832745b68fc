// Why a count gives each settled point to its owner, and so agrees with an early result.
part of game

proof fn Game.certified_stones_stay_on<n>(self, owner: Color, named: [Point], taken_off: Mask<n>) {
  require @takes_off(named, taken_off), every point in named { @can_name(point) }
  claim @certified(owner).is_in(@sides(owner).own.difference(taken_off))

  @table.can_stand(@board, owner)
  @certified_stones_live(owner)
  prove every stone: Point {
    if @certified(owner).holds(stone) { not taken_off.holds(stone) }
  } by {
    @certified_stone_is_not_dead(owner, stone)
  }
}

// A stretch of empty points stays inside its area, which has no opposing stone left.
proof fn Game.settled_point_is_counted<n>(
  self,
  owner: Color,
  named: [Point],
  taken_off: Mask<n>,
  point: Point,
) {
  require @takes_off(named, taken_off), every stone in named { @can_name(stone) }
  require @settled(owner).holds(point)
  claim @belongs_to(owner, taken_off, point)

  @certified_stones_stay_on(owner, named, taken_off)
  (own, enemy) =
    (@sides(owner).own.difference(taken_off), @sides(owner).enemy.difference(taken_off))
  if own.holds(point) { return }

  @table.can_stand(@board, owner)
  (area, stretch) = (@area(owner, point), @board.group(@left_empty(taken_off), point))
  prove area.holds(point) and @board.reaches(area, @certified(owner)) by {
    unfold @is_territory(owner, point)
  }

  prove not area.meets(enemy) by { @area_is_owned_whole(owner, point) }
  prove stretch.holds(point)
  @board.stays_inside(stretch, area, @outside(owner))
  prove not @board.reaches(stretch, enemy)
  if not @board.reaches(stretch, own) { @board.stays_inside(area, stretch, @outside(owner)) }
}

proof fn Game.shares_add_up<n>(self, black: Mask<n>, white: Mask<n>) {
  spec both = black.union(white)

  require both.is_in(@board.all), not black.meets(white)

  claim black.size() + white.size() <= @board.size()
  claim (black.size() + white.size() == @board.size()) == @board.all.is_in(both)

  @board.all.size_of_range(@board.size())
  @board.all.splits_into(both, @board.all.difference(both))
  both.splits_into(black, white)
  @board.all.difference(both).size_is_zero()
}
