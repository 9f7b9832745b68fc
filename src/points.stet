// Sets of points, as bitmasks.

// A board's points are numbered from 0.
pub type Point = Int

// A set of the points below n. Point p is bit p % 64 of word p / 64. The width is fixed when the
// program is built, so a set never allocates, and the loops over its words are unrolled.
pub type Points<n> { pub readonly words: [u64; (n + 63) / 64] }

pub Points is Equal

pub inline fn Points.new<n>() -> Points<n> {
  claim every point: Point { not result.has(point) }

  Points { words: [0; (n + 63) / 64] }
}

internal inline fn Points.of_words<n>(words: [u64; (n + 63) / 64]) -> Points<n> { Points { words } }

// Overwrites the set with the first of these words.
internal inline fn Points.set_words<n, m>(edit self, words: [u64; m]) {
  copy_words<(n + 63) / 64, m>(edit @words, words)
}

// Through a slice, the stores go straight from a vector register to their place.
inline fn copy_words<count, m>(edit to: [u64], words: [u64; m]) {
  for i in 0..count { to[i] = words[i] }
}

// Returns the set of these points, which all have to be in 0..n.
pub fn Points.of<n>(points: [Point]) -> Points<n> {
  require n > 0

  var set = Points<n>()
  for point in points { set.add(point) }
  set
}

pub inline fn Points.has<n>(self, point: Point) -> Bool {
  0 <= point < 64 * @words.size and (@words[point >> 6] >> (point & 63)) & 1 == 1
}

pub inline fn Points.add<n>(edit self, point: Point) {
  require 0 <= point < n
  claim every other: Point { @has(other) == (other == point or (old self).has(other)) }

  @words[point >> 6] |= u64(1) << (point & 63)
}

pub inline fn Points.remove<n>(edit self, point: Point) {
  require 0 <= point < n
  claim every other: Point { @has(other) == (other != point and (old self).has(other)) }

  @words[point >> 6] &= ~(u64(1) << (point & 63))
}

pub inline fn Points.union<n>(self, other: Points<n>) -> Points<n> {
  claim every point: Point { result.has(point) == (@has(point) or other.has(point)) }

  var words = [u64(0); (n + 63) / 64]
  for i in 0..(n + 63) / 64 { words[i] = @words[i] | other.words[i] }
  Points { words }
}

pub inline fn Points.intersection<n>(self, other: Points<n>) -> Points<n> {
  claim every point: Point { result.has(point) == (@has(point) and other.has(point)) }

  var words = [u64(0); (n + 63) / 64]
  for i in 0..(n + 63) / 64 { words[i] = @words[i] & other.words[i] }
  Points { words }
}

pub inline fn Points.difference<n>(self, other: Points<n>) -> Points<n> {
  claim every point: Point { result.has(point) == (@has(point) and not other.has(point)) }

  var words = [u64(0); (n + 63) / 64]
  for i in 0..(n + 63) / 64 { words[i] = @words[i] & ~other.words[i] }
  Points { words }
}

pub inline fn Points.is_empty<n>(self) -> Bool {
  claim result == every point: Point { not @has(point) }

  var bits: u64 = 0
  for i in 0..(n + 63) / 64 { bits |= @words[i] }
  bits == 0
}

pub inline fn Points.has_all<n>(self, other: Points<n>) -> Bool {
  claim result == every point: Point { @has(point) or not other.has(point) }

  other.difference(self).is_empty()
}

pub inline fn Points.has_any<n>(self, other: Points<n>) -> Bool {
  claim result == any point: Point { @has(point) and other.has(point) }

  not @intersection(other).is_empty()
}

pub inline fn Points.count<n>(self) -> Int {
  var total = 0
  for i in 0..(n + 63) / 64 { total += @words[i].count_ones() }
  total
}

// Returns the lowest point, or none if the set is empty.
pub inline fn Points.first<n>(self) -> Point? {
  claim if result is some(point) {
    @has(point) and every lower in 0..point { not @has(lower) }
  } else {
    every point: Point { not @has(point) }
  }

  for i, word in @words {
    if word != 0 { return 64 * i + word.trailing_zeros() }
  }

  none
}

// Calls visit with each point, from the lowest up.
pub inline fn Points.each<n, E>(self, visit: fn(Point) fails E) fails E {
  for i, word in @words {
    var remaining = word
    while remaining != 0 {
      visit(64 * i + remaining.trailing_zeros())
      remaining &= remaining - 1
    }
  }
}

// For each byte, the places of its set bits from the lowest up, and then zeros.
const bit_places = places_of_bits()

fn places_of_bits() -> [[u8; 8]; 256] {
  var places = [[u8(0); 8]; 256]
  for byte in 0..256 {
    var count = 0
    for bit in 0..8 {
      if (byte >> bit) & 1 == 0 { continue }
      places[byte][count] = u8(bit)
      count += 1
    }
  }

  places
}

// Returns the points, from the lowest up. So that no branch depends on a single bit, each byte
// writes eight points, and the next one overwrites those that weren't real.
pub simd fn Points.list<n>(self) -> List<Point> {
  var points = List.filled(@count() + 8, 0), count = 0
  for i, word in @words {
    if word == 0 { continue }
    for shift in 0..64 by 8 {
      if 64 * i + shift >= n { break }
      byte = (word >> shift) & 255
      edit next = points[count..count + 8]
      for k in 0..8 { next[k] = 64 * i + shift + Int(bit_places[byte][k]) }
      count += byte.count_ones()
    }
  }

  points.truncate(count)
  points
}

Points<n> is Shown {
  fn text(self) -> Text { "{@list()}" }
}

// Sets that have the same points are equal.
internal proof fn Points.same_points<n>(self, other: Points<n>) {
  require every point: Point { @has(point) == other.has(point) }
  claim self == other

  prove every i, word in @words { word == other.words[i] } by { same_bits(word, other.words[i]) }
}

proof fn same_bits(a: u64, b: u64) {
  require every bit in 0..64 { (a >> bit) & 1 == (b >> bit) & 1 }
  claim a == b by bits
}
