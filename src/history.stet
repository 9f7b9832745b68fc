// The positions that a game has been in, as a stack that can be searched in constant time.
//
// It's a hash table with a chain for each bucket, newest first. The position on top of the stack is
// always at the head of its chain, so popping it takes one store.
import ./position { Position }

const initial_buckets = 256
const end_of_chain = -1

// These are the first digits of the golden ratio and of pi.
const black_seed: u64 = 0x9e37_79b9_7f4a_7c15
const white_seed: u64 = 0x243f_6a88_85a3_08d3

// The links are kept apart from the positions, so that following a chain touches little memory.
type Link { hash: u64, older: Int }

pub type History<n> {
  pub readonly positions: List<Position<n>>,
  links: List<Link>,
  heads: List<Int>,
}
  claim @links.size == @positions.size and is_chained(@links, @heads)
  claim every at, position in @positions { @links[at].hash == hash_of(position) }

pub fn History.new<n>() -> History<n> {
  claim result.positions.is_empty()

  History { positions: [], links: [], heads: List.filled(initial_buckets, end_of_chain) }
}

pub inline fn History.has<n>(self, position: Position<n>) -> Bool {
  claim result == @positions.has(position)

  @has_with_hash(position, hash_of(position))
}

// Pushes a position and returns true, unless it's already there.
pub inline fn History.push_if_new<n>(edit self, position: Position<n>) -> Bool {
  claim result == not (old @positions).has(position)
  claim if result { @positions == old @positions + [position] } else { identical(self, old self) }

  hash = hash_of(position)
  if @has_with_hash(position, hash) { return false }

  if @links.size >= @heads.size / 4 { @grow() }
  @positions.push(position)
  push_link(edit @links, edit @heads, hash)
  true
}

// Forgets the newest position.
pub inline fn History.pop<n>(edit self) {
  require not @positions.is_empty()
  claim @positions == (old @positions)[..old @positions.size - 1]

  last = @positions.size - 1
  @heads[bucket_of(@links[last].hash, @heads.size)] = @links[last].older
  @links.truncate(last)
  @positions.truncate(last)
}

// A hash can only rule a position out. It takes the whole position to make a match.
inline fn History.has_with_hash<n>(self, position: Position<n>, hash: u64) -> Bool {
  proved require hash == hash_of(position)
  claim result == @positions.has(position)

  var at = @heads[bucket_of(hash, @heads.size)]
  while at != end_of_chain {
    invariant every newer in at + 1..@links.size { @positions[newer] != position }
    invariant at == end_of_chain
      or bucket_of(@links[at].hash, @heads.size) == bucket_of(hash, @heads.size)

    if @links[at].hash == hash and @positions[at] == position { return true }
    at = @links[at].older
  }

  false
}

fn History.grow<n>(edit self) {
  claim @positions == old @positions

  var links = List<Link>(), heads = List.filled(4 * @heads.size, end_of_chain)
  for done, link in @links {
    invariant links.size == done and is_chained(links, heads)

    push_link(edit links, edit heads, link.hash)
  }

  @links = links
  @heads = heads
}

inline fn push_link(edit links: List<Link>, edit heads: List<Int>, hash: u64) {
  proved require is_chained(links, heads)
  claim is_chained(links, heads)
  claim links.size == old links.size + 1 and links[old links.size].hash == hash
  claim every at, link in old links { links[at] == link }

  bucket = bucket_of(hash, heads.size)
  links.push(Link { hash, older: heads[bucket] })
  heads[bucket] = links.size - 1
}

// The number of buckets is a power of two.
inline fn bucket_of(hash: u64, buckets: Int) -> Int {
  require buckets > 0
  claim 0 <= result < buckets

  Int(hash & u64(buckets - 1))
}

// It takes one wide multiplication for each 64 points, and they don't wait for each other. Turning
// the seeds makes the same stones count differently in each word.
inline fn hash_of<n>(position: Position<n>) -> u64 {
  var sum: u64 = 0
  for i in 0..position.black.words.size {
    black = position.black.words[i] ^ black_seed.rotate_left(i % 64)
    white = position.white.words[i] ^ white_seed.rotate_left(i % 64)
    sum = sum +% folded_product(black, white)
  }

  folded_product(sum, black_seed)
}

inline fn folded_product(a: u64, b: u64) -> u64 { (a *% b) ^ a.mul_high(b) }

// Each chain visits every link in its bucket, from the newest to the oldest.
spec fn is_chained(links: [Link], heads: [Int]) -> Bool {
  heads.size > 0
    and (every bucket, head in heads { is_newest(links, heads.size, bucket, links.size, head) })
    and every at, link in links {
      is_newest(links, heads.size, bucket_of(link.hash, heads.size), at, link.older)
    }
}

// Whether found is the bucket's last link before end, or is end_of_chain because it has none.
spec fn is_newest(links: [Link], buckets: Int, bucket: Int, end: Int, found: Int) -> Bool {
  buckets > 0
    and end_of_chain <= found < end <= links.size
    and (found == end_of_chain or bucket_of(links[found].hash, buckets) == bucket)
    and every at in found + 1..end { bucket_of(links[at].hash, buckets) != bucket }
}
