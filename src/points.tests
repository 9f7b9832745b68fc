// Three words, of which the last is only partly used.
type Small = Int where 0 <= it < 130

fn sorted(set: Set<Point>) -> List<Point> { set.keys().sorted() }

test "a set of points agrees with the built-in Set" (
  left: List<Small>,
  right: List<Small>,
  probe: Int,
) {
  xs = left.map(point => Int(point))
  ys = right.map(point => Int(point))
  (a, b) = (Points<130>.of(xs), Points<130>.of(ys))
  (plain_a, plain_b) = (Set.of(xs), Set.of(ys))

  var visited = List<Point>()
  a.each(point => visited.push(point))
  expect a.list() == sorted(plain_a) and visited == a.list()
  expect a.count() == plain_a.size and a.is_empty() == xs.is_empty() and a.first() == xs.min()
  expect a.has(probe) == plain_a.has(probe)
  expect a.union(b).list() == sorted(plain_a.union(plain_b))
  expect a.intersection(b).list() == sorted(plain_a.intersection(plain_b))
  expect a.difference(b).list() == sorted(plain_a.difference(plain_b))
  expect a.has_all(b) == plain_a.has_all(plain_b) and a.has_any(b) == plain_a.has_any(plain_b)
}

test "points at the ends of words stay apart" {
  ends: List<Point> = [0, 63, 64, 127, 128, 129]
  removed = ends[each(0..6)]
  var set = Points<130>.of(ends)
  set.remove(removed)
  expect set.list() == ends.filter(point => point != removed)
}

expect "{Points<9>.of([8, 2])}" == "[2, 8]"
