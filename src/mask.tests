type Spot = u16 where it < 1100

fn expect_like_points<n>(left: [Spot], right: [Spot]) {
  a = Points<n>.of(left.map(spot => Int(spot) % n))
  b = Points<n>.of(right.map(spot => Int(spot) % n))
  (x, y) = (Mask<n>.of(a), Mask<n>.of(b))

  expect x.points() == a and x.count() == a.count() and x.is_empty() == a.is_empty()
  expect x.first() == a.first() and x.last() == a.list().last()
  expect x.union(y).points() == a.union(b) and x.intersection(y).points() == a.intersection(b)
  expect x.difference(y).points() == a.difference(b)
  expect x.has_all(y) == a.has_all(b) and x.has_any(y) == a.has_any(b)
  expect x.only_if(true) == x and x.only_if(false).is_empty()
  for point in b.list() {
    expect x.has(point) == a.has(point) and Mask<n>.only(point).points().list() == [point]
  }
}

test "a mask agrees with Points at each width" (left: List<Spot>, right: List<Spot>) {
  expect_like_points<1>(left, right)
  expect_like_points<64>(left, right)
  expect_like_points<65>(left, right)
  expect_like_points<128>(left, right)
  expect_like_points<129>(left, right)
  expect_like_points<256>(left, right)
  expect_like_points<257>(left, right)
  expect_like_points<512>(left, right)
  expect_like_points<513>(left, right)
  expect_like_points<1100>(left, right)
}
