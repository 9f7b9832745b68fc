// The positions that a game has been in, as a stack that can be searched in constant time.
//
// It's a hash table with a chain for each bucket, newest first. The position on top of the stack is
// always at the head of its chain, so unlinking it takes one store. Most moves in a search are
// taken back at once, so the newest position isn't linked into the table until another is to follow
// it.
import ./mask { Mask }
import ./sides { Sides }
import ./points { Point }
import ./position { Color, Position }

const initial_buckets = 256
const end_of_chain = -1

// These are the first digits of the golden ratio and of pi.
const black_seed: u64 = 0x9e37_79b9_7f4a_7c15
const white_seed: u64 = 0x243f_6a88_85a3_08d3

// The links are kept apart from the positions, so that following a chain touches little memory.
// is_fresh says that no stone which the position added had stood on its point before.
type Link { hash: u64, older: Int, is_fresh: Bool }

pub type History<n> {
  pub readonly positions: List<Position<n>>,
  held: [Mask<n>; 2],  // For each color, the points that it holds in any linked position.
  links: List<Link>,
  heads: List<Int>,
}
  claim @links.size <= @positions.size <= @links.size + 1 and is_chained(@links, @heads)
  claim every at, link in @links { link.hash == hash_of(@positions[at]) }
  claim every at in 0..@links.size { are_held(@held, @positions[at]) }
  claim every at, link in @links { not link.is_fresh or adds_only_new_stones(@positions, at) }

pub fn History.new<n>(expected_size: Size = 0) -> History<n> {
  claim result.positions.is_empty()

  var history = History {
    positions: [],
    held: [Mask<n>(); 2],
    links: [],
    heads: List.filled(initial_buckets, end_of_chain),
  }

  history.positions.reserve_exact(expected_size)
  history.links.reserve_exact(expected_size)
  history
}

// Returns the linked positions, laid over each other.
pub inline fn History.ever_held<n>(self, color: Color) -> Sides<n> {
  claim result.color == color and every at in 0..@positions.size - Int(not @is_linked()) {
    earlier = Sides<n>.of(@positions[at], color)
    earlier.own.is_in(result.own) and earlier.enemy.is_in(result.enemy)
  }

  Sides { color, own: @held[Int(color)], enemy: @held[1 - Int(color)] }
}

// Most new positions have a stone that's never been there before, and those need no hash.
pub inline fn History.has<n>(self, sides: Sides<n>) -> Bool {
  claim result == @positions.has(sides.position())

  if @links.size < @positions.size and sides.equals(@positions[@links.size]) { return true }
  sides.beyond(@ever_held(sides.color)).is_empty() and @has_linked(sides)
}

pub inline fn History.push<n>(edit self, sides: Sides<n>) {
  require @is_linked()
  claim @positions == old @positions + [sides.position()] and not @is_linked()

  @positions.push(Position<n>.empty())
  sides.store(edit @positions[@positions.size - 1])
}

// Forgets the newest position.
pub inline fn History.pop<n>(edit self) {
  require not @is_linked()
  claim @positions == (old @positions)[..old @positions.size - 1] and @is_linked()

  @positions.truncate(@positions.size - 1)
}

pub inline fn History.is_linked<n>(self) -> Bool { @links.size == @positions.size }

pub inline fn History.link_newest<n>(edit self) {
  claim @positions == old @positions and @is_linked()

  require not @is_linked()

  if @links.size >= @heads.size / 4 { @grow() }
  added = @added_at(@links.size)
  is_fresh = not (@held[0].has_any(added.own) | @held[1].has_any(added.enemy))
  prove not is_fresh or adds_only_new_stones(@positions, @links.size)
  @held[0] = @held[0].union(added.own)
  @held[1] = @held[1].union(added.enemy)
  push_link(edit @links, edit @heads, hash_of(@positions[@links.size]), is_fresh)
}

pub inline fn History.unlink_newest<n>(edit self) {
  claim @positions == old @positions and not @is_linked()

  require @is_linked(), not @positions.is_empty()

  last = @links.size - 1
  added = @added_at(last)
  @held[0] = @held[0].difference(added.own.only_if(@links[last].is_fresh))
  @held[1] = @held[1].difference(added.enemy.only_if(@links[last].is_fresh))
  @heads[bucket_of(@links[last].hash, @heads.size)] = @links[last].older
  @links.truncate(last)
}

// Returns the stones that a position has, and the one before it hasn't.
inline fn History.added_at<n>(self, at: Size) -> Sides<n> {
  now = Sides<n>.of(@positions[at], :black)
  if at == 0 { return now }
  before = Sides<n>.of(@positions[at - 1], :black)
  Sides {
    color: :black,
    own: now.own.difference(before.own),
    enemy: now.enemy.difference(before.enemy),
  }
}

// A hash can only rule a position out. It takes the whole position to make a match.
inline fn History.has_linked<n>(self, sides: Sides<n>) -> Bool {
  claim result == @positions[..@links.size].has(sides.position())

  hash = hash_of(sides.position())
  var at = @heads[bucket_of(hash, @heads.size)]
  while at != end_of_chain {
    invariant every newer in at + 1..@links.size { @positions[newer] != sides.position() }
    invariant at == end_of_chain
      or bucket_of(@links[at].hash, @heads.size) == bucket_of(hash, @heads.size)

    if @links[at].hash == hash and sides.equals(@positions[at]) { return true }
    at = @links[at].older
  }

  false
}

fn History.grow<n>(edit self) {
  claim @positions == old @positions and @links.size == old @links.size

  var links = List<Link>(), heads = List.filled(2 * @heads.size, end_of_chain)
  for done, link in @links {
    invariant links.size == done and is_chained(links, heads)

    push_link(edit links, edit heads, link.hash, link.is_fresh)
  }

  @links = links
  @heads = heads
}

inline fn push_link(edit links: List<Link>, edit heads: List<Int>, hash: u64, is_fresh: Bool) {
  proved require is_chained(links, heads)
  claim is_chained(links, heads)
  claim links.size == old links.size + 1
    and links[old links.size].hash == hash
    and links[old links.size].is_fresh == is_fresh
  claim every at, link in old links { links[at] == link }

  bucket = bucket_of(hash, heads.size)
  links.push(Link { hash, older: heads[bucket], is_fresh })
  heads[bucket] = links.size - 1
}

// The number of buckets is a power of two.
inline fn bucket_of(hash: u64, buckets: Int) -> Int {
  require buckets > 0
  claim 0 <= result < buckets

  Int(hash & u64(buckets - 1))
}

// It takes one wide multiplication for each 64 points, and they don't wait for each other. Turning
// the seeds makes the same stones count differently in each word.
inline fn hash_of<n>(position: Position<n>) -> u64 {
  var sum: u64 = 0
  for i in 0..position.black.words.size {
    black = position.black.words[i] ^ black_seed.rotate_left(i % 64)
    white = position.white.words[i] ^ white_seed.rotate_left(i % 64)
    sum = sum +% folded_product(black, white)
  }

  folded_product(sum, black_seed)
}

inline fn folded_product(a: u64, b: u64) -> u64 { (a *% b) ^ a.mul_high(b) }

spec fn are_held<n>(held: [Mask<n>; 2], position: Position<n>) -> Bool {
  every point: Point {
    (held[0].holds(point) or not position.black.has(point))
      and (held[1].holds(point) or not position.white.has(point))
  }
}

spec fn adds_only_new_stones<n>(positions: [Position<n>], at: Int) -> Bool {
  0 <= at < positions.size and every earlier in 0..at {
    every point: Point {
      (not positions[at].black.has(point)
          or not positions[earlier].black.has(point)
          or positions[at - 1].black.has(point))
        and (not positions[at].white.has(point)
          or not positions[earlier].white.has(point)
          or positions[at - 1].white.has(point))
    }
  }
}

// Each chain visits every link in its bucket, from the newest to the oldest.
spec fn is_chained(links: [Link], heads: [Int]) -> Bool {
  heads.size > 0
    and (every bucket, head in heads { is_newest(links, heads.size, bucket, links.size, head) })
    and every at, link in links {
      is_newest(links, heads.size, bucket_of(link.hash, heads.size), at, link.older)
    }
}

// Whether found is the bucket's last link before end, or is end_of_chain because it has none.
spec fn is_newest(links: [Link], buckets: Int, bucket: Int, end: Int, found: Int) -> Bool {
  buckets > 0
    and end_of_chain <= found < end <= links.size
    and (found == end_of_chain or bucket_of(links[found].hash, buckets) == bucket)
    and every at in found + 1..end { bucket_of(links[at].hash, buckets) != bucket }
}
