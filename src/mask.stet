// The sets of points that the package computes with. Callers only see Points.
import ./points { Point, Points }

// The same bits as a Points<n>, padded to 2 words, 4 words or a multiple of 8. Up to 512 points,
// that's one whole vector, so in a simd function it stays in a register, and most of the operations
// below take one instruction. A Points of 3 or 6 words would go through the stack at every step.
//
// A size can't use `if`, so `min` chooses. Its first argument rounds up to 8 words, which hold 512
// points, and its second to 2 words, which hold 128. Past 256 points, `n / 257 * 8` makes the
// second too large to be chosen.
pub type Mask<n> { words: [u64; min((n + 511) / 512 * 8, (n + 127) / 128 * 2 + n / 257 * 8)] }
  claim every i in (n + 63) / 64..@words.size { @words[i] == 0 }

pub inline fn Mask.new<n>() -> Mask<n> {
  claim every point: Point { not result.holds(point) }

  Mask { words: zeros() }
}

inline fn zeros<count>() -> [u64; count] { [0; count] }

pub inline fn Mask.of<n>(points: Points<n>) -> Mask<n> {
  claim result.points() == points
  claim every point: Point { result.holds(point) == points.has(point) }

  var words = Mask<n>().words
  for i in 0..(n + 63) / 64 { words[i] = points.words[i] }
  Mask { words }
}

// Drops the padding.
pub inline fn Mask.points<n>(self) -> Points<n> {
  claim every i, word in result.words { word == @words[i] }
  claim every point: Point { result.has(point) == @holds(point) }

  var words = [u64(0); (n + 63) / 64]
  for i in 0..(n + 63) / 64 { words[i] = @words[i] }
  Points<n>.of_words(words)
}

// Has the effect of assigning `points()`, which would copy the words through the stack.
pub inline fn Mask.store<n>(self, edit points: Points<n>) {
  claim points == @points() and Mask<n>.of(points) == self

  points.set_words(@words)
}

// Returns the set of one point. There's no call that sets one bit in place, since the processor
// stalls if it loads a vector just after a store to one of its words.
pub inline fn Mask.only<n>(point: Point) -> Mask<n> {
  require 0 <= point < n
  claim every other: Point { result.holds(other) == (other == point) }

  bit = u64(1) << (point & 63)
  var words = Mask<n>().words
  for i in 0..words.size {
    words[i] = if i == point >> 6 { bit } else { 0 }
  }

  Mask { words }
}

// What claims say in place of `has`. It hides the bits, so that a proof about sets takes no longer
// for a wide mask than for a narrow one.
pub spec fn Mask.holds<n>(self, point: Point) -> Bool {
  opaque
  0 <= point < 64 * @words.size and (@words[point >> 6] >> (point & 63)) & 1 == 1
}

pub spec fn Mask.is_in<n>(self, other: Mask<n>) -> Bool {
  every point: Point {
    if @holds(point) { other.holds(point) }
  }
}

pub spec fn Mask.meets<n>(self, other: Mask<n>) -> Bool {
  any point: Point { @holds(point) and other.holds(point) }
}

pub inline fn Mask.has<n>(self, point: Point) -> Bool {
  claim result == @holds(point)

  0 <= point < 64 * @words.size and (@words[point >> 6] >> (point & 63)) & 1 == 1
}

pub inline fn Mask.union<n>(self, other: Mask<n>) -> Mask<n> {
  claim every point: Point { result.holds(point) == (@holds(point) or other.holds(point)) }

  var words = Mask<n>().words
  for i in 0..words.size { words[i] = @words[i] | other.words[i] }
  Mask { words }
}

pub inline fn Mask.intersection<n>(self, other: Mask<n>) -> Mask<n> {
  claim every point: Point {
    result.holds(point) == (@holds(point) and other.holds(point))
  }

  var words = Mask<n>().words
  for i in 0..words.size { words[i] = @words[i] & other.words[i] }
  Mask { words }
}

pub inline fn Mask.difference<n>(self, other: Mask<n>) -> Mask<n> {
  claim every point: Point {
    result.holds(point) == (@holds(point) and not other.holds(point))
  }

  var words = Mask<n>().words
  for i in 0..words.size { words[i] = @words[i] & ~other.words[i] }
  Mask { words }
}

// Returns these points if the condition holds, and otherwise none of them, without a branch.
pub inline fn Mask.only_if<n>(self, condition: Bool) -> Mask<n> {
  claim every point: Point { result.holds(point) == (condition and @holds(point)) }

  kept = u64(0) -% u64(condition)
  var words = Mask<n>().words
  for i in 0..words.size { words[i] = @words[i] & kept }
  Mask { words }
}

// For a mask of up to 8 words, returns a bit for each one that has a point.
inline fn Mask.used_words<n>(self) -> u8 {
  claim if @words.size <= 8 {
    every i in 0..8 {
      ((result >> i) & 1 == 1) == (i < @words.size and @words[i] != 0)
    }
  }

  var used: u8 = 0
  for i in 0..@words.size {
    used |= if @words[i] != 0 { u8(1) << (i & 7) } else { 0 }
  }

  used
}

pub inline fn Mask.is_empty<n>(self) -> Bool {
  claim result == every point: Point { not @holds(point) }

  if 128 < n <= 512 { return @used_words() == 0 }
  var bits: u64 = 0
  for i in 0..@words.size { bits |= @words[i] }
  bits == 0
}

pub inline fn Mask.has_all<n>(self, other: Mask<n>) -> Bool {
  claim result == every point: Point { @holds(point) or not other.holds(point) }

  other.difference(self).is_empty()
}

pub inline fn Mask.has_any<n>(self, other: Mask<n>) -> Bool {
  claim result == any point: Point { @holds(point) and other.holds(point) }

  not @intersection(other).is_empty()
}

// What claims say in place of `count`.
pub spec fn Mask.size<n>(self) -> Int {
  opaque
  @size_below(64 * @words.size)
}

spec fn Mask.size_below<n>(self, end: Point) -> Int {
  range_list(0, end).count(point => @holds(point))
}

pub spec fn Mask.sum<n>(self, value: fn(Point) -> Int) -> Int {
  range_list(0, 64 * @words.size).sum(point => if @holds(point) { value(point) } else { 0 })
}

pub inline fn Mask.count<n>(self) -> Int {
  claim result == @size()

  var total = 0
  for i in 0..@words.size {
    invariant total == @size_below(64 * i)

    proof @size_of_word(i)
    total += @words[i].count_ones()
  }

  total
}

// Returns the lowest point, or none if the set is empty. Which word has it is too random for the
// processor to predict, so up to 512 points, that's found without a branch.
pub inline fn Mask.first<n>(self) -> Point? {
  claim if result is some(point) {
    @holds(point)
  } else {
    every point: Point { not @holds(point) }
  }

  if @is_empty() { return none }
  if n <= 128 {
    // An empty word has 64 zeros, so `low >> 6` is 1 if the count carries on into the second word,
    // and otherwise 0.
    low = @words[0].trailing_zeros()
    return low + (low >> 6) * @words[1].trailing_zeros()
  }

  var i = 0
  if n <= 512 {
    i = lowest_bit(@used_words())
  } else {
    while @words[i] == 0 { i += 1 }
  }

  64 * i + @words[i].trailing_zeros()
}

// Returns the highest point, or none if the set is empty.
pub inline fn Mask.last<n>(self) -> Point? {
  claim if result is some(point) {
    @holds(point)
  } else {
    every point: Point { not @holds(point) }
  }

  if @is_empty() { return none }
  if n <= 128 {
    // This counts down from 127, the top bit of two words. As in `first`, `high >> 6` is 1 only if
    // that word is empty, which saves a branch.
    high = @words[1].leading_zeros()
    return 127 - high - (high >> 6) * @words[0].leading_zeros()
  }

  var i = @words.size - 1
  if n <= 512 {
    i = highest_bit(@used_words())
  } else {
    while @words[i] == 0 { i -= 1 }
  }

  64 * i + 63 - @words[i].leading_zeros()
}

inline fn lowest_bit(byte: u8) -> Int {
  claim byte == 0 or (0 <= result < 8 and (byte >> result) & 1 == 1)

  byte.trailing_zeros()
}

inline fn highest_bit(byte: u8) -> Int {
  claim byte == 0 or (0 <= result < 8 and (byte >> result) & 1 == 1)

  7 - byte.leading_zeros()
}

pub type Distance = Int where 1 <= it <= 64

// Adds a distance to each point, and returns those that land within a set.
pub inline fn Mask.raised_into<n>(self, within: Mask<n>, distance: Distance) -> Mask<n> {
  claim every point: Point {
    result.holds(point) == (within.holds(point) and @holds(point - distance))
  }

  var below = Mask<n>().words, words = Mask<n>().words
  for i in 0..words.size {
    below[i] = if i > 0 { @words[i - 1] } else { 0 }
  }

  for i in 0..words.size {
    words[i] =
      within.words[i] & (((@words[i] <<% 1) <<% (distance - 1)) | (below[i] >> (64 - distance)))
  }

  Mask { words }
}

// Subtracts a distance from each point, and returns those that land within a set.
pub inline fn Mask.lowered_into<n>(self, within: Mask<n>, distance: Distance) -> Mask<n> {
  claim every point: Point {
    result.holds(point) == (within.holds(point) and @holds(point + distance))
  }

  var above = Mask<n>().words, words = Mask<n>().words
  for i in 0..words.size {
    above[i] = if i + 1 < words.size { @words[i + 1] } else { 0 }
  }

  for i in 0..words.size {
    words[i] =
      within.words[i] & (((@words[i] >> 1) >> (distance - 1)) | (above[i] <<% (64 - distance)))
  }

  Mask { words }
}

proof fn Mask.size_of_word<n>(self, i: Int) {
  require 0 <= i < @words.size
  claim @size_below(64 * i + 64) == @size_below(64 * i) + @words[i].count_ones()

  word = @words[i]
  prove word.count_ones() == range_list(0, 64).count(bit => (word >> bit) & 1 == 1)
  prove every end in 0..65 {
    @size_below(64 * i + end)
      == @size_below(64 * i) + range_list(0, end).count(bit => (word >> bit) & 1 == 1)
  }
}

// Sets that have the same points are equal.
pub proof fn Mask.same_points<n>(self, other: Mask<n>) {
  require every point: Point { @holds(point) == other.holds(point) }
  claim self == other

  @points().same_points(other.points())
}

pub proof fn Mask.one_more_than<n>(self, fewer: Mask<n>, extra: Point) {
  require @holds(extra),
    every point: Point { fewer.holds(point) == (@holds(point) and point != extra) }
  claim @size() == fewer.size() + 1

  count_differs_at(
    range_list(0, 64 * @words.size),
    extra,
    point => @holds(point),
    point => fewer.holds(point),
  )
}

pub proof fn Mask.splits_into<n>(self, a: Mask<n>, b: Mask<n>) {
  require not a.meets(b), every point: Point { @holds(point) == (a.holds(point) or b.holds(point)) }
  claim @size() == a.size() + b.size()
}

pub proof fn Mask.size_of_range<n>(self, count: Size) {
  require every point: Point { @holds(point) == (0 <= point < count) }
  claim @size() == count

  prove every end in 0..64 * @words.size + 1 { @size_below(end) == min(end, count) }
}

pub proof fn Mask.is_no_larger_than<n>(self, other: Mask<n>) {
  require @is_in(other)
  claim @size() <= other.size()
}

pub proof fn Mask.size_is_zero<n>(self) {
  claim @size() >= 0 and (@size() == 0) == every point: Point { not @holds(point) }
}

pub proof fn Mask.size_is_one<n>(self, member: Point) {
  require @holds(member)
  claim (@size() == 1) == every point: Point { point == member or not @holds(point) }

  points = range_list(0, 64 * @words.size)
  count_differs_at(
    points,
    member,
    point => @holds(point),
    point => @holds(point) and point != member,
  )
  prove every point: Point {
    if @holds(point) { 0 <= point < points.size and points[point] == point }
  }
}

pub proof fn Mask.sum_of_ones<n>(self, value: fn(Point) -> Int) {
  require every point: Point { value(point) == 1 }
  claim @sum(value) == @size()
}

pub proof fn Mask.sums_differ_at<n>(self, at: Point, a: fn(Point) -> Int, b: fn(Point) -> Int) {
  require every point: Point { point == at or a(point) == b(point) }
  claim @sum(a) == @sum(b) + if @holds(at) { a(at) - b(at) } else { 0 }

  if not @holds(at) { return }
  sum_differs_at(
    range_list(0, 64 * @words.size),
    at,
    point => if @holds(point) { a(point) } else { 0 },
    point => if @holds(point) { b(point) } else { 0 },
  )
}
