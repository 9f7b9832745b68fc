// Counts a game: who gets each point, the totals and the winner.
part of game

// By area, a color's total is its points. By prisoners, it's those of its points that are empty,
// its prisoners, and the opposing stones that the count takes off.
pub type Scoring = area | prisoners

// What's added to White's total. Go players call it komi.
pub type Bonus = Int where -1_000_000 <= it <= 1_000_000

// white_total includes the bonus. In a draw, there's no winner.
pub data Count<n> {
  black: Points<n>,
  white: Points<n>,
  neutral: Points<n>,
  taken_off: Points<n>,
  black_total: Int,
  white_total: Int,
  winner: Color?,
}

// Why a point can't be named as dead.
pub type CountError = no_stone(Point) | certified(Point)

CountError is Shown {
  fn text(self) -> Text {
    match self {
      :no_stone(point) => "point {point} was named as dead, but has no stone"
      :certified(point) => "the stone at point {point} was named as dead, but is certified safe"
    }
  }
}

// Counts the board without its dead stones, or the groups of those that the players agree are dead.
// Every other stone counts as alive, however doomed it is.
pub simd fn Game.count<n>(
  self,
  scoring: Scoring = :area,
  bonus: Bonus = 0,
  dead: [Point] = [],
) -> Count<n> fails CountError {
  claim succeeds == every point in dead { @can_name(point) }
  claim if fails error { @is_first_error(dead, error) }
  claim if succeeds { @is_count([], scoring, bonus, dead, result) }

  // Each point of the board is given out exactly once, and a settled one goes to its owner.
  claim if succeeds {
    every point: Point {
      Int(result.black.has(point)) + Int(result.white.has(point)) + Int(result.neutral.has(point))
        == Int(@board.has(point))
    }
  }

  claim if succeeds {
    @settled(:black).is_in(Mask<n>.of(result.black))
      and @settled(:white).is_in(Mask<n>.of(result.white))
  }

  // No agreement about dead stones can overturn an early result.
  claim if succeeds and scoring is :area { @keeps_margins([], bonus, result) }

  proof @table.can_stand(@board, :black)
  taken_off = @taken_off(dead)
  black_stones = Mask<n>.of(@position.black).difference(taken_off)
  white_stones = Mask<n>.of(@position.white).difference(taken_off)
  empty = @board.all.difference(black_stones.union(white_stones))
  black_reach = @board.spread(black_stones, empty)
  white_reach = @board.spread(white_stones, empty)
  (black, white) = (black_reach.difference(white_reach), white_reach.difference(black_reach))
  prove every point: Point {
    black.holds(point) == @belongs_to(:black, taken_off, point)
      and white.holds(point) == @belongs_to(:white, taken_off, point)
  } by {
    empty.same_points(@left_empty(taken_off))
    @board.spread_takes_groups(black_reach, black_stones, empty)
    @board.spread_takes_groups(white_reach, white_stones, empty)
  }

  prove every owner: Color {
    every point: Point {
      if @settled(owner).holds(point) { @belongs_to(owner, taken_off, point) }
    }
  } by {
    @settled_point_is_counted(owner, dead, taken_off, point)
  }

  black_total = @total(:black, scoring, black, taken_off)
  white_total = @total(:white, scoring, white, taken_off) + bonus
  proof {
    taken_off.same_points(Mask<n>.of(taken_off.points()))
    black.same_points(Mask<n>.of(black.points()))
    white.same_points(Mask<n>.of(white.points()))
    no_lead_is_worse(@board, [], @settled(:black), black, white)
    no_lead_is_worse(@board, [], @settled(:white), white, black)
  }

  Count {
    black: black.points(),
    white: white.points(),
    neutral: @board.all.difference(black.union(white)).points(),
    taken_off: taken_off.points(),
    black_total,
    white_total,
    winner: leader(black_total, white_total),
  }
}

// Counts as `count` does, but each listed point scores its worth. A prisoner or a stone that's
// taken off still scores 1, wherever it stood.
pub fn Game.count_with<n>(
  self,
  worths: [(Point, Worth)],
  scoring: Scoring = :area,
  bonus: Bonus = 0,
  dead: [Point] = [],
) -> Count<n> fails WorthError | CountError {
  claim succeeds == (are_valid(@board, worths) and every point in dead { @can_name(point) })
  claim if fails WorthError(error) { is_first_fault(@board, worths, error) }
  claim if fails CountError(error) { are_valid(@board, worths) and @is_first_error(dead, error) }
  claim if succeeds { @is_count(worths, scoring, bonus, dead, result) }

  // Worths change only the totals and the winner, and worths of 1 change nothing.
  claim if succeeds {
    result.has_same_points(@count(scoring, bonus, dead)) catch _ { false }
  }

  claim if succeeds and are_all_one(worths) {
    (result == @count(scoring, bonus, dead)) catch _ { false }
  }

  // No agreement about dead stones can overturn an early result.
  claim if succeeds and scoring is :area { @keeps_margins(worths, bonus, result) }

  // Once every point is settled, nothing else counts by area.
  claim if succeeds and scoring is :area and @is_all_settled() {
    result.black_total - result.white_total == @settled_lead(worths) - bonus
  }

  check_worths(@board, worths)
  plain = @count(scoring, bonus, dead)
  (black, white) = (Mask<n>.of(plain.black), Mask<n>.of(plain.white))
  taken_off = Mask<n>.of(plain.taken_off)
  black_total = plain.black_total + @extra_score(worths, scoring, black, taken_off)
  white_total = plain.white_total + @extra_score(worths, scoring, white, taken_off)
  proof {
    no_lead_is_worse(@board, worths, @settled(:black), black, white)
    no_lead_is_worse(@board, worths, @settled(:white), white, black)
    if @is_all_settled() {
      black.same_points(@settled(:black))
      white.same_points(@settled(:white))
    }
  }

  Count { ..plain, black_total, white_total, winner: leader(black_total, white_total) }
}

// Returns what the worths add to a color's total, given its points.
inline fn Game.extra_score<n>(
  self,
  worths: [(Point, Worth)],
  scoring: Scoring,
  points: Mask<n>,
  taken_off: Mask<n>,
) -> Int {
  match scoring {
    :area => extra_worth(worths, points)
    :prisoners => {
      stones = Sides<n>.of(@position, :black).occupied().difference(taken_off)
      extra_worth(worths, points.intersection(@board.all.difference(stones)))
    }
  }
}

fn leader(black_total: Int, white_total: Int) -> Color? {
  if black_total > white_total { :black } else if white_total > black_total { :white } else { none }
}

// Returns the dead stones in both territories, and the groups of the named ones.
inline fn Game.taken_off<n>(self, named: [Point]) -> Mask<n> fails CountError {
  claim if succeeds {
    @takes_off(named, result) and every point in named { @can_name(point) }
  }

  claim if fails error { @is_first_error(named, error) }

  proof @table.can_stand(@board, :black)
  (black, white) = (@territory(:black), @territory(:white))
  certified = black.settled.difference(black.points).union(white.settled.difference(white.points))
  var stones = Mask<n>.of(black.dead.union(white.dead))
  in_order = named.sorted()
  for done, point in in_order {
    invariant @takes_off(in_order[..done], stones), every i in 0..done { @can_name(in_order[i]) }

    color = @position.color_at(point) else fail :no_stone(point)
    if certified.has(point) { fail :certified(point) }
    proof @table.chain_is_exact(@board, color, point)
    stones = stones.union(@table.stones_with(color, point))
  }

  stones
}

// Returns a color's total before any bonus, given its points.
inline fn Game.total<n>(
  self,
  color: Color,
  scoring: Scoring,
  points: Mask<n>,
  taken_off: Mask<n>,
) -> Int {
  proved require not points.meets(@sides(color).enemy.difference(taken_off)),
    points.is_in(@board.all)
  claim result == @score([], color, scoring, points, taken_off)

  match scoring {
    :area => points.count()
    :prisoners => {
      now = Sides<n>.of(@position, color)
      empty = points.difference(now.own.difference(taken_off))
      proof empty.same_points(points.intersection(@left_empty(taken_off)))
      empty.count() + @prisoners(color) + now.enemy.intersection(taken_off).count()
    }
  }
}

// The rest is the rule that the claims compare the code with.
spec fn Game.can_name<n>(self, point: Point) -> Bool {
  @position.occupied().has(point)
    and not (@certified(:black).holds(point) or @certified(:white).holds(point))
}

spec fn Game.is_first_error<n>(self, named: [Point], error: CountError) -> Bool {
  point = match error {
    :no_stone(at) | :certified(at) => at
  }

  named.has(point)
    and not @can_name(point)
    and (error is :certified(_)) == @position.occupied().has(point)
    and every other in named { other >= point or @can_name(other) }
}

spec fn Game.takes_off<n>(self, named: [Point], stones: Mask<n>) -> Bool {
  every stone: Point {
    stones.holds(stone)
      == (@is_dead(:black, stone) or @is_dead(:white, stone) or any point in named {
        @board.group(@sides(:black).own, point).holds(stone)
          or @board.group(@sides(:white).own, point).holds(stone)
      })
  }
}

spec fn Game.left_empty<n>(self, taken_off: Mask<n>) -> Mask<n> {
  @board.all.difference(@sides(:black).occupied().difference(taken_off))
}

spec fn Game.belongs_to<n>(self, color: Color, taken_off: Mask<n>, point: Point) -> Bool {
  own = @sides(color).own.difference(taken_off)
  enemy = @sides(color).enemy.difference(taken_off)
  stretch = @board.group(@left_empty(taken_off), point)
  own.holds(point) or (@board.reaches(stretch, own) and not @board.reaches(stretch, enemy))
}

spec fn Game.score<n>(
  self,
  worths: [(Point, Worth)],
  color: Color,
  scoring: Scoring,
  points: Mask<n>,
  taken_off: Mask<n>,
) -> Int {
  if scoring is :area { return total_worth(worths, points) }
  total_worth(worths, points.intersection(@left_empty(taken_off)))
    + @losses(color.opponent())
    + @sides(color).enemy.intersection(taken_off).size()
}

// Whether this is the color that's ahead, or none if they're level.
spec fn is_leader(color: Color?, black_lead: Int) -> Bool {
  (color == :black) == (black_lead > 0) and (color == :white) == (black_lead < 0)
}

spec fn Game.is_count<n>(
  self,
  worths: [(Point, Worth)],
  scoring: Scoring,
  bonus: Bonus,
  named: [Point],
  count: Count<n>,
) -> Bool {
  (black, white) = (Mask<n>.of(count.black), Mask<n>.of(count.white))
  taken_off = Mask<n>.of(count.taken_off)
  @takes_off(named, taken_off)
    and count.black_total == @score(worths, :black, scoring, black, taken_off)
    and count.white_total == @score(worths, :white, scoring, white, taken_off) + bonus
    and is_leader(count.winner, count.black_total - count.white_total)
    and every point: Point {
      count.black.has(point) == @belongs_to(:black, taken_off, point)
        and count.white.has(point) == @belongs_to(:white, taken_off, point)
    }
}

spec fn Count.has_same_points<n>(self, other: Count<n>) -> Bool {
  @black == other.black
    and @white == other.white
    and @neutral == other.neutral
    and @taken_off == other.taken_off
}
