// Who has won.
part of game

// By area, a color's total is its points. By prisoners, it's those of its points that are empty,
// its prisoners, and the opposing stones that the count takes off.
pub type Scoring = area | prisoners

// What's added to White's total. Go players call it komi.
pub type Bonus = Int where -1_000_000 <= it <= 1_000_000

// white_total includes the bonus. In a draw, there's no winner.
pub data Count<n> {
  black: Points<n>,
  white: Points<n>,
  neutral: Points<n>,
  taken_off: Points<n>,
  black_total: Int,
  white_total: Int,
  winner: Color?,
}

// Why a point can't be named as dead.
pub type CountError = no_stone(Point) | certified(Point)

CountError is Shown {
  fn text(self) -> Text {
    match self {
      :no_stone(point) => "point {point} was named as dead, but has no stone"
      :certified(point) => "the stone at point {point} was named as dead, but is certified safe"
    }
  }
}

// Counts the board without its dead stones, or the groups of those that the players agree are dead.
// Every other stone counts as alive, however doomed it is.
pub simd fn Game.count<n>(
  self,
  scoring: Scoring = :area,
  bonus: Bonus = 0,
  dead: [Point] = [],
) -> Count<n> fails CountError {
  taken_off = @taken_off(dead)
  black_stones = Mask<n>.of(@position.black).difference(taken_off)
  white_stones = Mask<n>.of(@position.white).difference(taken_off)
  empty = @board.all.difference(black_stones.union(white_stones))
  black_reach = @board.spread(black_stones, empty)
  white_reach = @board.spread(white_stones, empty)
  (black, white) = (black_reach.difference(white_reach), white_reach.difference(black_reach))

  black_total = @total(:black, scoring, black, taken_off)
  white_total = @total(:white, scoring, white, taken_off) + bonus
  Count {
    black: black.points(),
    white: white.points(),
    neutral: @board.all.difference(black.union(white)).points(),
    taken_off: taken_off.points(),
    black_total,
    white_total,
    winner: leader(black_total, white_total),
  }
}

fn leader(black_total: Int, white_total: Int) -> Color? {
  if black_total > white_total { :black } else if white_total > black_total { :white } else { none }
}

// Returns the dead stones in both territories, and the groups of the named ones.
inline fn Game.taken_off<n>(self, named: [Point]) -> Mask<n> fails CountError {
  (black, white) = (@territory(:black), @territory(:white))
  certified = black.settled.difference(black.points).union(white.settled.difference(white.points))
  var stones = Mask<n>.of(black.dead.union(white.dead))
  for point in named.sorted() {
    color = @position.color_at(point) else fail :no_stone(point)
    if certified.has(point) { fail :certified(point) }
    stones = stones.union(@table.stones_with(color, point))
  }

  stones
}

// Returns a color's total before any bonus, given its points.
inline fn Game.total<n>(
  self,
  color: Color,
  scoring: Scoring,
  points: Mask<n>,
  taken_off: Mask<n>,
) -> Int {
  match scoring {
    :area => points.count()
    :prisoners => {
      now = Sides<n>.of(@position, color)
      empty = points.difference(now.own.difference(taken_off))
      empty.count() + @prisoners(color) + now.enemy.intersection(taken_off).count()
    }
  }
}

pub type EarlyResult = won(Color) | draw | open

// Says whether the settled points already decide the game by area. A color has won if it would be
// ahead even if every other point went to its opponent.
pub simd fn Game.early_result<n>(self, bonus: Bonus = 0) -> EarlyResult {
  black = Mask<n>.of(@territory(:black).settled).count()
  white = Mask<n>.of(@territory(:white).settled).count()
  unsettled = @board.size() - black - white
  if black > white + unsettled + bonus { return :won(:black) }
  if white + bonus > black + unsettled { return :won(:white) }
  if unsettled == 0 { :draw } else { :open }
}
