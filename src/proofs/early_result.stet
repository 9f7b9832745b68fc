// Why only one early result applies, and why it holds for a color that passes.
part of game

proof fn Game.settled_points_are_apart<n>(self) {
  claim every point: Point {
    not (@settled(:black).holds(point) and @settled(:white).holds(point))
  } by {
    @no_point_is_settled_twice(point)
  }
}

// So a game that one color has won is neither drawn, nor won by the other.
proof fn Game.settled_leads_are_no_worse<n>(self, worths: [(Point, Worth)]) {
  spec black = @settled(:black)
  spec white = @settled(:white)
  spec lead = total_worth(worths, black) - total_worth(worths, white)

  claim worst_lead(@board, worths, black) <= lead and worst_lead(@board, worths, white) <= -lead

  @settled_points_are_apart()
  no_lead_is_worse(@board, worths, black, black, white)
  no_lead_is_worse(@board, worths, white, white, black)
}

pub proof fn Game.stay_won<n>(self, earlier: Game<n>, winner: Color, bonus: Bonus) {
  require identical(@board, earlier.board),
    @keeps_settled(earlier, winner),
    earlier.has_won(winner, bonus)
  claim @has_won(winner, bonus)

  earlier.settled(winner).is_no_larger_than(@settled(winner))
}

pub proof fn Game.stay_won_with<n>(
  self,
  earlier: Game<n>,
  worths: [(Point, Worth)],
  winner: Color,
  bonus: Bonus,
) {
  require identical(@board, earlier.board),
    @keeps_settled(earlier, winner),
    earlier.has_won_with(worths, winner, bonus)
  claim @has_won_with(worths, winner, bonus)

  worst_lead_grows(@board, worths, earlier.settled(winner), @settled(winner))
}

pub proof fn Game.stay_unbeaten<n>(
  self,
  earlier: Game<n>,
  worths: [(Point, Worth)],
  passer: Color,
  bonus: Bonus,
) {
  require identical(@board, earlier.board),
    @keeps_settled(earlier, passer),
    earlier.is_drawn_with(worths, bonus)
  claim @cannot_lose(worths, passer, bonus)

  earlier.settled_points_are_apart()
  worst_lead_is_exact(@board, worths, earlier.settled(passer), earlier.settled(passer.opponent()))
  worst_lead_grows(@board, worths, earlier.settled(passer), @settled(passer))
}
