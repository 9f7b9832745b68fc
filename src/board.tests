test "an edge works both ways, and counts once" {
  board = Board<8>(4, [(0, 1), (1, 0), (2, 1)])
  expect board.points.list() == [0, 1, 2, 3]
  expect board.neighbor_list(1) == [0, 2] and board.neighbor_list(2) == [1]
  expect board.neighbors(3).is_empty()
}

test "a grid's neighbors are one step apart" {
  (width, height) = (each(0, 1, 2, 7, 19), each(0, 1, 3, 19))
  board = Board<361>.grid(width, height)
  expect board.size() == width * height
  for a in 0..board.size() {
    near = board.points.list().filter(b => {
      (a / width - b / width).abs() + (a % width - b % width).abs() == 1
    })

    expect board.neighbors(a).list() == near and board.neighbor_list(a) == near
  }
}

test "a bad board is refused" {
  expect Board<8>(9, []) fails :too_many_points
  expect Board<8>.grid(3, 3) fails :too_many_points
  expect Board<8>.grid(1 << 30, 1 << 30) fails :too_many_points
  expect Board<8>.grid(1 << 40, 1 << 40) fails :too_many_points
  expect Board<8>(4, [(0, 4)]) fails :no_such_point(4)
  expect Board<8>(4, [(-1, 0)]) fails :no_such_point(-1)
  expect Board<8>(4, [(2, 2)]) fails :own_neighbor(2)
}

type Spot = Int where 0 <= it < 200

test "strides and far edges together find every neighbor" (
  pairs: List<(Spot, Spot)>,
  spots: List<Spot>,
) {
  edges = pairs.map(((a, b)) => (Int(a), Int(b))).filter(edge => edge.0 != edge.1)
  board = Board<200>(200, edges + [(0, 63), (1, 65), (2, 67)])
  targets = Points<200>.of(spots.map(spot => Int(spot)) + [each(0, 1, 2, 63, 65, 67)])
  expect board.touching(board.all, Mask<200>.of(targets)).points() == board.around(targets)
}

test "a spread follows short and long edges, and stays within its set" {
  board = Board<200>(200, [(0, 1), (1, 65), (65, 199), (199, 2), (2, 3), (3, 4), (10, 11)])
  within = Mask<200>.of(Points<200>.of([1, 2, 4, 10, 11, 65, 199]))
  expect board.spread(Mask<200>.only(0), within).points().list() == [0, 1, 2, 65, 199]
}
