// Chases and certification, written plainly on top of a game's public calls. The model only knows
// their verdicts. These also fix each line, each count of moves and each enclosure.
import liberties { Chase, Color, Enclosure, Game, Move, Point, Points, Safety }

// How a chase ended, and how many moves and passes the search tried.
pub data Reading { chase: Chase, tried: Size }

type Search { prey: Point, defender: Color, line: List<Move> = [], tried: Size = 0 }

pub fn plain_chase<n>(edit game: Game<n>, prey: Point, first: Color) -> Reading {
  defender = game.position.color_at(prey) else panic("there's a stone to chase")
  var search = Search { prey, defender }
  is_escaped = search.wins(edit game, first, []) == (first == defender)
  Reading {
    chase: if is_escaped { :escaped(search.line) } else { :captured(search.line) },
    tried: search.tried,
  }
}

// The line that's reported is the last one that's searched.
fn Search.wins<n>(edit self, edit game: Game<n>, color: Color, line: [Move]) -> Bool {
  @line = copy line
  for choice in @choices(game, color) {
    @tried += 1
    if choice is some(point) and @try_move(edit game, color, point) {
      is_answered = @wins(edit game, color.opponent(), line + [Move { color, point }])
      game.undo()
      if not is_answered { return true }
    } else if color == @defender and not @wins(edit game, color.opponent(), line) {
      return true
    }
  }

  false
}

fn Search.try_move<n>(self, edit game: Game<n>, color: Color, point: Point) -> Bool {
  removed = game.play(color, point) catch _ { return false }
  backfired = removed.has(if color == @defender { @prey } else { point })
  if backfired { game.undo() }
  not backfired
}

// Returns the moves to try, in order. A choice of none is a pass.
fn Search.choices<n>(self, game: Game<n>, color: Color) -> List<Point?> {
  prey = game.group_at(@prey) else return []
  liberties = from_highest(prey.liberties)
  if color != @defender {
    return if liberties.size <= 2 { liberties } else { [] }
  }

  if liberties.size > 2 { return [none] }

  ring = game.board.around(prey.stones).difference(prey.stones)
  might_repeat = game.positions().any(earlier => {
    earlier.stones(color.opponent()).has_all(ring) and not earlier.occupied().has_any(prey.stones)
  })

  if liberties.size == 2 or might_repeat {
    var others = from_highest(plain_legal_moves(game, color).difference(prey.liberties))
    others.push(none)
    return if liberties.size == 2 { liberties + others } else { others + liberties }
  }

  var captures = Points<n>()
  for stone in ring.list() {
    if game.group_at(stone) is some(group) and group.liberty_count == 1 {
      captures = captures.union(group.liberties)
    }
  }

  from_highest(captures.difference(prey.liberties)) + liberties
}

fn from_highest<n>(points: Points<n>) -> List<Point?> {
  points.list().reversed().map(point => some(point))
}

pub fn plain_legal_moves<n>(game: Game<n>, color: Color) -> Points<n> {
  Points<n>.of(game.empty_points().list().filter(point => game.refusal(color, point) is none))
}

pub fn plain_certify<n>(game: Game<n>, owner: Color) -> Safety<n> {
  var enclosures = plain_enclosures(game, owner)
  loop {
    stones = Points<n>.of(game.position.stones(owner).list().filter(stone => {
      enclosures.count(enclosure => enclosure.served.has(stone)) >= 2
    }))

    if enclosures.all(enclosure => stones.has_all(enclosure.walls)) {
      return Safety { stones, enclosures }
    }

    enclosures.retain(enclosure => stones.has_all(enclosure.walls))
  }
}

fn plain_enclosures<n>(game: Game<n>, owner: Color) -> List<Enclosure<n>> {
  own = game.position.stones(owner)
  groups = game.groups(owner)
  var enclosures = List<Enclosure<n>>(), unvisited = game.board.points.difference(own)
  while unvisited.first() is some(start) {
    var points = Points<n>(), walls = Points<n>(), todo: List<Point> = [start]
    while todo.pop() is some(point) {
      if own.has(point) {
        walls.add(point)
      } else if not points.has(point) {
        points.add(point)
        todo.extend(game.board.neighbor_list(point))
      }
    }

    unvisited = unvisited.difference(points)
    open = if game.self_capture is :allowed {
      points
    } else {
      points.intersection(game.empty_points())
    }

    var served = Points<n>()
    for group in groups {
      if open.list().all(point => game.board.neighbors(point).has_any(group.stones)) {
        served = served.union(group.stones)
      }
    }

    if not served.is_empty() { enclosures.push(Enclosure { points, walls, served }) }
  }

  enclosures
}
