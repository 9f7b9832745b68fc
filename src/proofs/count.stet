// Why a count gives each settled point to its owner, and so agrees with an early result.
part of game

proof fn Game.certified_stones_stay_on<n>(self, owner: Color, named: [Point], taken_off: Mask<n>) {
  require @takes_off(named, taken_off), every point in named { @can_name(point) }
  claim @certified(owner).is_in(@sides(owner).own.difference(taken_off))

  @table.can_stand(@board, owner)
  @certified_stones_live(owner)
  prove every stone: Point {
    if @certified(owner).holds(stone) { not taken_off.holds(stone) }
  } by {
    @certified_stone_is_not_dead(owner, stone)
  }
}

// A stretch of empty points stays inside its area, which has no opposing stone left.
proof fn Game.settled_point_is_counted<n>(
  self,
  owner: Color,
  named: [Point],
  taken_off: Mask<n>,
  point: Point,
) {
  require @takes_off(named, taken_off), every stone in named { @can_name(stone) }
  require @settled(owner).holds(point)
  claim @belongs_to(owner, taken_off, point)

  @certified_stones_stay_on(owner, named, taken_off)
  (own, enemy) =
    (@sides(owner).own.difference(taken_off), @sides(owner).enemy.difference(taken_off))
  if own.holds(point) { return }

  @table.can_stand(@board, owner)
  (area, stretch) = (@area(owner, point), @board.group(@left_empty(taken_off), point))
  prove area.holds(point) and @board.reaches(area, @certified(owner)) by {
    unfold @is_territory(owner, point)
  }

  prove not area.meets(enemy) by { @area_is_owned_whole(owner, point) }
  prove stretch.holds(point)
  @board.stays_inside(stretch, area, @outside(owner))
  prove not @board.reaches(stretch, enemy)
  if not @board.reaches(stretch, own) { @board.stays_inside(area, stretch, @outside(owner)) }
}

proof fn Game.shares_add_up<n>(self, black: Mask<n>, white: Mask<n>) {
  spec both = black.union(white)

  require both.is_in(@board.all), not black.meets(white)

  claim black.size() + white.size() <= @board.size()
  claim (black.size() + white.size() == @board.size()) == @board.all.is_in(both)

  @board.all.size_of_range(@board.size())
  @board.all.splits_into(both, @board.all.difference(both))
  both.splits_into(black, white)
  @board.all.difference(both).size_is_zero()
}

proof fn Game.settled_points_are_apart<n>(self) {
  claim every point: Point {
    not (@settled(:black).holds(point) and @settled(:white).holds(point))
  } by {
    @no_point_is_settled_twice(point)
  }
}

// So a game that one color has won is neither drawn, nor won by the other.
proof fn Game.settled_leads_are_no_worse<n>(self, worths: [(Point, Worth)]) {
  spec black = @settled(:black)
  spec white = @settled(:white)
  spec lead = total_worth(worths, black) - total_worth(worths, white)

  claim worst_lead(@board, worths, black) <= lead and worst_lead(@board, worths, white) <= -lead

  @settled_points_are_apart()
  no_lead_is_worse(@board, worths, black, black, white)
  no_lead_is_worse(@board, worths, white, white, black)
}

pub proof fn Game.stay_won<n>(self, earlier: Game<n>, winner: Color, bonus: Bonus) {
  require identical(@board, earlier.board),
    @keeps_settled(earlier, winner),
    earlier.has_won(winner, bonus)
  claim @has_won(winner, bonus)

  earlier.settled(winner).is_no_larger_than(@settled(winner))
}

pub proof fn Game.stay_won_with<n>(
  self,
  earlier: Game<n>,
  worths: [(Point, Worth)],
  winner: Color,
  bonus: Bonus,
) {
  require identical(@board, earlier.board),
    @keeps_settled(earlier, winner),
    earlier.has_won_with(worths, winner, bonus)
  claim @has_won_with(worths, winner, bonus)

  worst_lead_grows(@board, worths, earlier.settled(winner), @settled(winner))
}

pub proof fn Game.stay_unbeaten<n>(
  self,
  earlier: Game<n>,
  worths: [(Point, Worth)],
  passer: Color,
  bonus: Bonus,
) {
  require identical(@board, earlier.board),
    @keeps_settled(earlier, passer),
    earlier.is_drawn_with(worths, bonus)
  claim @cannot_lose(worths, passer, bonus)

  earlier.settled_points_are_apart()
  worst_lead_is_exact(@board, worths, earlier.settled(passer), earlier.settled(passer.opponent()))
  worst_lead_grows(@board, worths, earlier.settled(passer), @settled(passer))
}
