// Why only one early result applies, and why it holds for a color that passes.
part of game

proof fn Game.settled_points_are_apart<n>(self) {
  claim every point: Point {
    not (@settled(:black).holds(point) and @settled(:white).holds(point))
  } by {
    @no_point_is_settled_twice(point)
  }
}

// So a game that one color has won is neither drawn, nor won by the other.
proof fn Game.settled_leads_are_no_worse<n>(self, worths: [(Point, Worth)]) {
  spec black = @settled(:black)
  spec white = @settled(:white)
  spec lead = total_worth(worths, black) - total_worth(worths, white)

  claim worst_lead(@board, worths, black) <= lead and worst_lead(@board, worths, white) <= -lead

  @settled_points_are_apart()
  no_lead_is_worse(@board, worths, black, black, white)
  no_lead_is_worse(@board, worths, white, white, black)
}

pub proof fn Game.margin_never_shrinks<n>(
  self,
  earlier: Game<n>,
  worths: [(Point, Worth)],
  passer: Color,
  bonus: Bonus,
) {
  require identical(@board, earlier.board), @keeps_settled(earlier, passer)
  claim @sure_margin(worths, passer, bonus) >= earlier.sure_margin(worths, passer, bonus)

  worst_lead_grows(@board, worths, earlier.settled(passer), @settled(passer))
}
