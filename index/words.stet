// Hashes names and paths. Their sizes vary too much to predict, so a word of up to 32 bytes is read
// without a branch.

// A name or a path, with its hash. Different words can have the same hash.
pub data Word { text: [u8], hash: u32 }

// Words with different keys differ. Those of up to `max_whole_size` bytes are equal if their keys
// are, since these four pieces cover them. The pieces overlap, and start at `piece_offsets`.
pub data Key { first: u64, second: u64, third: u64, last: u64, size: Size }

pub const max_whole_size = 32

const zeros: [u8; 8] = [0; 8]

// Returns where a word's last three pieces start. Under 8 bytes, they're all zero.
pub inline fn piece_offsets(size: Size) -> (Size, Size, Size) {
  last = max(size, 8) - 8
  (min(last, 8), min(last, 16), last)
}

pub spec fn byte_of(piece: u64, at: Int) -> u8 {
  if 0 <= at < 8 { u8.wrap(piece >> (8 * at)) } else { 0 }
}

// The byte at this position in a word of up to `max_whole_size` bytes.
pub spec fn Key.byte_at(self, at: Int) -> u8 {
  (second, third, last) = piece_offsets(@size)
  if at < 8 { return byte_of(@first, at) }
  if at < second + 8 { return byte_of(@second, at - second) }
  if at < third + 8 { byte_of(@third, at - third) } else { byte_of(@last, at - last) }
}

proof fn loads_its_bytes(word: [u8], start: Int) {
  require 0 <= start and start + 8 <= word.size
  claim every k in 0..8 { byte_of(word.load_le64(start), k) == word[start + k] }
}

// Each way to read is tried, and is given zeros if the word's size doesn't suit it.
pub inline fn Key.of(word: [u8]) -> Key {
  claim result.size == word.size
  claim if word.size <= max_whole_size {
    every at, byte in word { result.byte_at(at) == byte }
  }

  long: [u8] = if word.size >= 8 { word } else { zeros[..] }
  medium: [u8] = if word.size >= 4 { word } else { zeros[..4] }
  short: [u8] = if u64.wrap(word.size - 1) < 3 { word } else { zeros[..1] }

  half = min(medium.size - 4, 4)
  halves = u64(medium.load_le32(0)) | (u64(medium.load_le32(half)) << (8 * half))
  (second_byte, third_byte) = (short.size >> 1, short.size - 1)
  bytes = u64(short[0])
    | (u64(short[second_byte]) << (8 * second_byte))
    | (u64(short[third_byte]) << (8 * third_byte))

  last = long.size - 8
  prove every k in 0..min(word.size, 8) { byte_of(halves | bytes, k) == word[k] } by {
    cases min(word.size, 8), k
  }

  proof {
    loads_its_bytes(long, min(last, 8))
    loads_its_bytes(long, min(last, 16))
    loads_its_bytes(long, last)
  }

  Key {
    first: halves | bytes,
    second: long.load_le64(min(last, 8)),
    third: long.load_le64(min(last, 16)),
    last: long.load_le64(last),
    size: word.size,
  }
}

pub type Hasher { secrets: [u64; 4], multiplier: u64 }

// The secrets are random, so that nobody can slow the index with names that collide.
pub fn Hasher.new() -> Hasher {
  noise = Random.bytes(32)
  multiplier: u64 = 0x9e37_79b9_7f4a_7c15
  var secrets = [u64(0); 4]
  for at in 0..4 {
    secrets[at] = noise.load_le64(8 * at) ^ multiplier.rotate_left(16 * at + 8)
  }

  Hasher { secrets, multiplier }
}

// Returns a hasher that gives every word one of two hashes, for testing that no answer trusts one.
pub fn Hasher.colliding() -> Hasher { Hasher { ..Hasher(), multiplier: 1 << 63 } }

pub spec fn Hasher.hash_of(self, text: [u8]) -> u32 {
  opaque

  if text.size <= 1 << 48 { @hash(text, Key.of(text)) } else { 0 }  // No real text is longer.
}

pub fn Hasher.word(self, text: [u8]) -> Word {
  from text
  claim result.text == text and result.hash == @hash_of(text)
  claim never panics
  claim terminates

  Word { text, hash: @hash(text, Key.of(text)) }
}

// The key has to be the word's.
pub inline fn Hasher.hash(self, word: [u8], key: Key) -> u32 {
  var mixed = fold(key.first ^ @secrets[0], key.second ^ @secrets[1])
    ^ fold(key.third ^ @secrets[2], key.last ^ @secrets[3])
  if word.size > max_whole_size { mixed = @mix_in(mixed, word) }
  u32(((mixed +% u64(key.size)) *% @multiplier) >> 32)
}

// Adds the bytes that a long word's key leaves out.
fn Hasher.mix_in(self, start: u64, word: [u8]) -> u64 {
  var mixed = start
  for at in 24..word.size - 8 by 8 { mixed = fold(mixed ^ word.load_le64(at), @secrets[1]) }
  mixed
}

inline fn fold(a: u64, b: u64) -> u64 { (a *% b) ^ a.mul_high(b) }
