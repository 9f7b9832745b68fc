// The model can only search a small map, whose points all fit in the first word of a mask. So this
// scatters that map over a wide board, in the same order, where it has to have the same answers.
import liberties { Board, Chase, Color, Game, Move, Point, SelfCapture }
import random { Rng }
import ./pair { Pair }

// Any two points may be neighbors, so the map may be far denser than a grid.
fn random_edges(edit rng: Rng, size: Size) -> List<(Point, Point)> {
  var edges = List<(Point, Point)>()
  density = rng.below(4).pow(2)
  for point in 1..size {
    edges.push((point, rng.below(point)))
    for other in 0..point {
      if rng.below(12) < density { edges.push((point, other)) }
    }
  }

  edges
}

// About half of the places are at the end of a word.
fn random_places(edit rng: Rng, count: Size, width: Size) -> List<Point> {
  var places = List<Point>()
  while places.size < count {
    place = rng.below(width)
    if place % 64 is 0 | 63 or rng.below(32) == 0 { places.push_unique(place) }
  }

  places.sorted()
}

fn scattered(chase: Chase, places: [Point]) -> Chase {
  match chase {
    :captured(line) => :captured(line.map(move => Move { ..move, point: places[move.point] }))
    :escaped(line) => :escaped(line.map(move => Move { ..move, point: places[move.point] }))
  }
}

fn expect_same_answers<n>(edit pair: Pair<64>, edit wide: Game<n>, places: [Point]) {
  for owner in Color.all {
    safe = pair.model.uncapturable(owner)
    expect wide.certify(owner).stones.list() == safe.map(stone => places[stone])

    for group in pair.game.groups(owner) {
      prey = group.stones.list()[0]
      for first in Color.all {
        chase = pair.game.read_chase(prey, first)
        expect (chase is :captured(_)) == pair.model.is_caught(prey, first)
        expect wide.read_chase(places[prey], first) == scattered(chase, places)
      }
    }
  }
}

fn play_scattered<n>(edit rng: Rng, self_capture: SelfCapture) {
  size = 2 + rng.below(9)
  edges = random_edges(edit rng, size)
  places = random_places(edit rng, size, n)
  var pair = Pair<64>(size, edges, self_capture)
  var wide = Game<n>(Board<n>(n, edges.map(((a, b)) => (places[a], places[b]))), self_capture)
  for _ in 0..4 * size {
    (color, point) = (Color.all[rng.below(2)], rng.below(size))
    if rng.below(8) == 0 {
      pair.undo()
      wide.undo()
    } else if pair.play(color, point) {
      wide.play(color, places[point])
    } else {
      continue
    }

    expect_same_answers(edit pair, edit wide, places)
  }
}

test "a scattered map has the same chases and safe stones" (seed: u64, self_capture: SelfCapture) {
  var rng = random.new(seed)
  play_scattered<361>(edit rng, self_capture)
  play_scattered<1100>(edit rng, self_capture)
}
