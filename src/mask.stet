// The sets of points that the package computes with. Callers only see Points.
import ./points { Point, Points }

// The same bits as a Points<n>, padded to 2 words, 4 words or a multiple of 8. Up to 512 points,
// that's one whole vector, so in a simd function it stays in a register, and most of the operations
// below take one instruction. A Points of 3 or 6 words would go through the stack at every step.
pub type Mask<n> { words: [u64; min((n + 511) / 512 * 8, (n + 127) / 128 * 2 + n / 257 * 8)] }

pub inline fn Mask.new<n>() -> Mask<n> {
  Mask { words: [0; min((n + 511) / 512 * 8, (n + 127) / 128 * 2 + n / 257 * 8)] }
}

pub inline fn Mask.of<n>(points: Points<n>) -> Mask<n> {
  var words = Mask<n>().words
  for i in 0..(n + 63) / 64 { words[i] = points.words[i] }
  Mask { words }
}

// Drops the padding.
pub inline fn Mask.points<n>(self) -> Points<n> {
  var words = [u64(0); (n + 63) / 64]
  for i in 0..(n + 63) / 64 { words[i] = @words[i] }
  Points<n>.of_words(words)
}

// Has the effect of assigning `points()`, which would copy the words through the stack.
pub inline fn Mask.store<n>(self, edit points: Points<n>) { points.set_words(@words) }

// Returns the set of one point. There's no call that sets one bit in place, since the processor
// stalls if it loads a vector just after a store to one of its words.
pub inline fn Mask.only<n>(point: Point) -> Mask<n> {
  bit = u64(1) << (point & 63)
  var words = Mask<n>().words
  for i in 0..words.size {
    words[i] = if i == point >> 6 { bit } else { 0 }
  }

  Mask { words }
}

pub inline fn Mask.has<n>(self, point: Point) -> Bool {
  0 <= point < 64 * @words.size and (@words[point >> 6] >> (point & 63)) & 1 == 1
}

pub inline fn Mask.union<n>(self, other: Mask<n>) -> Mask<n> {
  var words = Mask<n>().words
  for i in 0..words.size { words[i] = @words[i] | other.words[i] }
  Mask { words }
}

pub inline fn Mask.intersection<n>(self, other: Mask<n>) -> Mask<n> {
  var words = Mask<n>().words
  for i in 0..words.size { words[i] = @words[i] & other.words[i] }
  Mask { words }
}

pub inline fn Mask.difference<n>(self, other: Mask<n>) -> Mask<n> {
  var words = Mask<n>().words
  for i in 0..words.size { words[i] = @words[i] & ~other.words[i] }
  Mask { words }
}

// Returns these points if the condition holds, and otherwise none of them, without a branch.
pub inline fn Mask.only_if<n>(self, condition: Bool) -> Mask<n> {
  kept = u64(0) -% u64(condition)
  var words = Mask<n>().words
  for i in 0..words.size { words[i] = @words[i] & kept }
  Mask { words }
}

// For a mask of up to 8 words, returns a bit for each one that has a point.
inline fn Mask.used_words<n>(self) -> u8 {
  var used: u8 = 0
  for i in 0..@words.size {
    used |= if @words[i] != 0 { u8(1) << (i & 7) } else { 0 }
  }

  used
}

pub inline fn Mask.is_empty<n>(self) -> Bool {
  if 128 < n <= 512 { return @used_words() == 0 }
  var bits: u64 = 0
  for i in 0..@words.size { bits |= @words[i] }
  bits == 0
}

pub inline fn Mask.has_all<n>(self, other: Mask<n>) -> Bool { other.difference(self).is_empty() }

pub inline fn Mask.has_any<n>(self, other: Mask<n>) -> Bool { not @intersection(other).is_empty() }

pub inline fn Mask.count<n>(self) -> Int {
  var total = 0
  for i in 0..@words.size { total += @words[i].count_ones() }
  total
}

// Returns the lowest point, or none if the set is empty. Which word has it is too random for the
// processor to predict, so up to 512 points, that's found without a branch.
pub inline fn Mask.first<n>(self) -> Point? {
  if @is_empty() { return none }
  if n <= 128 {
    low = @words[0].trailing_zeros()
    return low + (low >> 6) * @words[1].trailing_zeros()
  }

  var i = 0
  if n <= 512 {
    i = @used_words().trailing_zeros()
  } else {
    while @words[i] == 0 { i += 1 }
  }

  64 * i + @words[i].trailing_zeros()
}

// Returns the highest point, or none if the set is empty.
pub inline fn Mask.last<n>(self) -> Point? {
  if @is_empty() { return none }
  if n <= 128 {
    high = @words[1].leading_zeros()
    return 127 - high - (high >> 6) * @words[0].leading_zeros()
  }

  var i = @words.size - 1
  if n <= 512 {
    i = 7 - @used_words().leading_zeros()
  } else {
    while @words[i] == 0 { i -= 1 }
  }

  64 * i + 63 - @words[i].leading_zeros()
}

// Calls visit with each point, from the lowest up.
pub inline fn Mask.each<n>(self, visit: fn(Point)) {
  var remaining = self
  while remaining.first() is some(point) {
    visit(point)
    remaining = remaining.difference(Mask<n>.only(point))
  }
}

pub type Distance = Int where 1 <= it <= 64

// Adds a distance to each point. Those that no longer fit are dropped.
pub inline fn Mask.raised_by<n>(self, distance: Distance) -> Mask<n> {
  var below = Mask<n>().words, words = Mask<n>().words
  for i in 0..words.size {
    below[i] = if i > 0 { @words[i - 1] } else { 0 }
  }

  for i in 0..words.size {
    words[i] = ((@words[i] <<% 1) <<% (distance - 1)) | (below[i] >> (64 - distance))
  }

  Mask { words }
}

// Subtracts a distance from each point. Those that would be negative are dropped.
pub inline fn Mask.lowered_by<n>(self, distance: Distance) -> Mask<n> {
  var above = Mask<n>().words, words = Mask<n>().words
  for i in 0..words.size {
    above[i] = if i + 1 < words.size { @words[i + 1] } else { 0 }
  }

  for i in 0..words.size {
    words[i] = ((@words[i] >> 1) >> (distance - 1)) | (above[i] <<% (64 - distance))
  }

  Mask { words }
}
