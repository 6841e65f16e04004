// A set of keys that's small enough to stay in the cache. It may say that it has a key that it
// hasn't, but never the reverse. Each key sets three bits in one word, by a hash.
import masks
import cpu/simd
import cpu/simd512

// How many keys a vector loop takes at once.
pub const group_size = 16

// With this many, which include repeats, about one test in 100 is a false alarm.
const keys_per_word = 3

// Up to this size a filter is as quick as can be, so it may as well be sparser.
const free_words = 8192

pub type Filter { words: List<u32>, multiplier: u32 } where 1 <= words.size <= 1 << 30

// Filters with different seeds make different mistakes.
pub fn Filter.new(keys: Int, seed: Int) -> Filter {
  word_bits = u64(max(keys / keys_per_word, min(keys * 2, free_words - 1))).bit_width()
  Filter {
    words: List.filled(1 << word_bits, u32(0)),
    multiplier: [u32(0x9e37_79b1), 0x85eb_ca6b, 0xc2b2_ae35][seed],
  }
}

// It has forgotten none of the keys that it had.
pub spec fn Filter.has_all_of(self, earlier: Filter) -> Bool {
  every key: u32 {
    if earlier.has(key) { @has(key) }
  }
}

pub inline fn Filter.add(edit self, key: u32) {
  claim @has(key) and @has_all_of(old self)

  @set(@word(key), @pattern(key))
}

pub inline fn Filter.has(self, key: u32) -> Bool { @pattern(key) & ~@words[@word(key)] == 0 }

// Adds the `count` keys from `first`, which wrap around.
pub fn Filter.add_range(edit self, first: u32, count: Int) {
  claim every key: u32 {
    if key -% first < count { @has(key) }
  }

  claim @has_all_of(old self)

  if count > @words.size * 32 { return @words.fill(u32.max_value()) }
  for offset in 0..count { @add(first +% u32(offset)) }
}

pub fn Filter.has_any(self, first: u32, count: Int) -> Bool {
  claim every key: u32 {
    if key -% first < count and @has(key) { result }
  }

  if count > @words.size * 32 { return true }
  for offset in 0..count {
    if @has(first +% u32(offset)) { return true }
  }

  false
}

pub simd fn Filter.add_all(edit self, keys: [u32]) {
  claim every key in keys { @has(key) }
  claim @has_all_of(old self)

  simd512.enable()
  var words = [u32(0); 256], patterns = [u32(0); 256]
  var done = 0
  while done < keys.size {
    part = keys[done..min(done + 256, keys.size)]
    for at, key in part { (words[at], patterns[at]) = (@word(key), @pattern(key)) }

    for at in 0..part.size {
      invariant every i in 0..done + at { @has(keys[i]) }

      @set(words[at], patterns[at])
    }

    done += part.size
  }
}

// Returns a mask for each group of keys, with a bit for each that the filter has.
pub simd fn Filter.test_all(self, keys: [u32]) -> List<u16> {
  require keys.size % group_size == 0
  claim result.size == keys.size / group_size
  claim every group, mask in result {
    every k in 0..group_size { has_bit(u64(mask), k) == @has(keys[group * group_size + k]) }
  }

  simd512.enable()
  simd.enable_gathers()
  var found = List.filled(keys.size / group_size, u16(0))
  for group, edit mask in found {
    part = keys.chunk(group, group_size)
    var words = [u32(0); group_size]
    for k in 0..group_size { words[k] = @words[Int(@word(part[k]))] }
    mask = masks.bitmask_x16(k => @pattern(part[k]) & ~words[k] == 0)
  }

  found
}

inline fn Filter.set(edit self, word: u32, pattern: u32) {
  claim @has_all_of(old self) and @hashes_like(old self)
  claim every key: u32 {
    if @word(key) == word and @pattern(key) == pattern { @has(key) }
  }

  spec before = @words.get(word) else 0
  prove every bits: u32 {
    if bits & ~before == 0 { bits & ~(before | pattern) == 0 }
  }

  @words[word] |= pattern
}

spec fn Filter.hashes_like(self, other: Filter) -> Bool {
  @multiplier == other.multiplier and @words.size == other.words.size
}

// The number of words is a power of two.
inline fn Filter.word(self, key: u32) -> u32 {
  (key *% @multiplier).rotate_left(17) & u32(@words.size - 1)
}

inline fn Filter.pattern(self, key: u32) -> u32 {
  (hash, bit) = (key *% @multiplier, u32(1))
  (bit << (hash & 31)) | (bit << ((hash >> 5) & 31)) | (bit << ((hash >> 10) & 31))
}
