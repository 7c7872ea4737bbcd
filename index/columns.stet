// Packs lists of numbers into one block of bytes, each list as narrow as its largest number allows.

import masks { bitmask_x32, clear_first_set_bit, first_set_bit }

// Where a list starts in its block, times eight, plus the bytes in each number: 0, 1, 2 or 4.
pub type Column { packed: Size = 0 }
  claim (@packed & 7) is 0 | 1 | 2 | 4

pub fn Column.new() -> Column { Column {} }

pub inline fn Column.start(self) -> Size { @packed >> 3 }
pub inline fn Column.width(self) -> Size { @packed & 7 }
inline fn Column.largest(self) -> u32 { u32.wrap((1 << (8 * @width())) - 1) }

pub inline fn Column.without_first(self, count: u32) -> Column {
  Column { packed: 8 * (@start() + Int(count) * @width()) + @width() }
}

// The number at a position, or zero if that's outside the block.
pub spec fn Column.number(self, block: [u8], at: Int) -> u32 {
  opaque

  claim result <= @largest()

  offset = @start() + at * @width()
  if at < 0 or offset + @width() > block.size { return 0 }
  match @width() {
    1 => u32(block[offset])
    2 => u32(block.load_le16(offset))
    4 => block.load_le32(offset)
    else => 0
  }
}

pub spec fn Column.holds(self, block: [u8], numbers: [u32]) -> Bool {
  opaque

  @start() + numbers.size * @width() <= block.size
    and every at, number in numbers { @number(block, at) == number }
}

pub spec fn Column.is_in_order(self, block: [u8], start: Int, end: Int) -> Bool {
  every later in start..end {
    every earlier in start..later { @number(block, earlier) <= @number(block, later) }
  }
}

pub spec fn Column.holds_bytes(self, block: [u8], bytes: [u8]) -> Bool {
  opaque

  @start() + bytes.size <= block.size and block[@start()..@start() + bytes.size] == bytes
}

// Whether every column of one block reads the same in another.
pub spec fn keeps_columns(block: [u8], longer: [u8]) -> Bool {
  opaque

  block.is_prefix_of(longer)
}

pub proof fn still_holds(column: Column, numbers: [u32], block: [u8], longer: [u8]) {
  require column.holds(block, numbers), keeps_columns(block, longer)

  about column.holds(block, numbers), keeps_columns(block, longer)
  claim column.holds(longer, numbers)
}

pub proof fn still_holds_bytes(column: Column, bytes: [u8], block: [u8], longer: [u8]) {
  require column.holds_bytes(block, bytes), keeps_columns(block, longer)

  about column.holds_bytes(block, bytes), keeps_columns(block, longer)
  claim column.holds_bytes(longer, bytes)
}

// It reads four bytes whatever the width, so that it needs no branch.
pub inline fn Column.get(self, block: [u8], at: u32) -> u32 {
  claim result == @number(block, at) by { cases @width() }

  block.load_le32(@start() + Int(at) * @width()) & @largest()
}

// Builds one block after another, in the same buffer.
pub type Packer { buffer: List<u8> = [], size: Size = 0 }
  claim @size <= @buffer.size

// The block so far.
pub spec fn Packer.packed(self) -> [u8] { @buffer[..@size] }

pub fn Packer.new() -> Packer { Packer {} }

pub fn Packer.add_bytes(edit self, bytes: [u8]) -> Column {
  claim result.holds_bytes(@packed(), bytes)
  claim keeps_columns((old self).packed(), @packed())

  column = @make_room(bytes.size, 1)
  @buffer[column.start()..@size].copy_from(bytes)
  column
}

pub simd fn Packer.add(edit self, numbers: [u32]) -> Column {
  claim result.holds(@packed(), numbers)
  claim keeps_columns((old self).packed(), @packed())

  var bits: u32 = 0
  for at, number in numbers {
    invariant every done in 0..at { numbers[done] <= bits }

    bits |= number
  }

  width = Int(bits > 0) + Int(bits > 0xff) + 2 * Int(bits > 0xffff)
  column = @make_room(numbers.size, width)
  edit bytes = @buffer[column.start()..@size]
  match width {
    1 => for at, number in numbers { bytes[at] = u8.wrap(number) }
    2 => for at, number in numbers {
      // The numbers that are stored so far read back.
      invariant 2 * at <= bytes.size
        and every done in 0..at { bytes.load_le16(2 * done) == numbers[done] }

      bytes.store_le16(2 * at, u16.wrap(number))
    }
    4 => for at, number in numbers {
      invariant 4 * at <= bytes.size
        and every done in 0..at { bytes.load_le32(4 * done) == numbers[done] }

      bytes.store_le32(4 * at, number)
    }
    else => {}
  }

  column
}

inline fn Packer.make_room(edit self, count: Size, width: Size) -> Column {
  proved require width is 0 | 1 | 2 | 4
  claim result.start() == old @size, result.width() == width, @size == old @size + count * width
  claim (old @buffer).is_prefix_of(@buffer), @buffer.size >= @size + 4

  column = Column { packed: 8 * @size + width }
  @size += count * width
  if @buffer.size < @size + 4 { @buffer.grow_to(2 * @size + 4, 0) }
  column
}

// Returns the block, with the spare bytes that `Column.get` may read, and starts another.
pub fn Packer.finish(edit self) -> List<u8> {
  claim keeps_columns((old self).packed(), result)

  _ = @make_room(0, 0)
  copy @buffer[..replace(edit @size, 0) + 4]
}

// Whether `found` has just the positions under `end` whose numbers are in the range, in order.
pub spec fn Column.has_found(
  self,
  block: [u8],
  end: Int,
  low: u32,
  high: u32,
  found: [u32],
) -> Bool {
  is_rising(found) and every at: u32 {
    found.has(at) == (at < end and low <= @number(block, at) <= high)
  }
}

pub spec fn is_rising(numbers: [u32]) -> Bool {
  every later in 0..numbers.size {
    every earlier in 0..later { numbers[earlier] < numbers[later] }
  }
}

// Fills `found` with each position under `end` whose number is from `low` to `high`, in order.
pub simd fn Column.find_all(
  self,
  block: [u8],
  end: u32,
  low: u32,
  high: u32,
  edit found: List<u32>,
) {
  require low <= high
  proved require found.is_empty()
  claim @has_found(block, end, low, high, found)
  claim terminates

  largest = @largest()
  if low > largest { return }

  spread = min(high, largest) - low
  var next = 0
  while next < end and @width() > 0 and @start() + (next + 32) * @width() <= block.size {
    bytes = block[@start() + next * @width()..]
    hits = match @width() {
      1 => hits_in_bytes(bytes[..32], u8(low), u8(spread))
      2 => hits_in_pairs(bytes[..64], u16(low), u16(spread))
      else => hits_in_quads(bytes[..128], low, spread)
    }

    add_hits(hits, next, end, edit found)
    next += 32
  }

  for at in next..Int(end) {
    invariant @has_found(block, min(at, Int(end)), low, high, found)

    if low <= @get(block, u32(at)) <= high { found.push(u32(at)) }
  }
}

// In these, a number under `low` wraps around, so one comparison tests both ends of the range.
inline fn hits_in_bytes(bytes: [u8], low: u8, spread: u8) -> u32 {
  require bytes.size == 32
  proved require low + spread <= 0xff
  claim every k in 0..32 { has_bit(u64(result), k) == (low <= bytes[k] <= low + spread) }

  bitmask_x32(k => bytes[k] -% low <= spread)
}

inline fn hits_in_pairs(bytes: [u8], low: u16, spread: u16) -> u32 {
  require bytes.size == 64
  proved require low + spread <= 0xffff
  claim every k in 0..32 {
    has_bit(u64(result), k) == (low <= bytes.load_le16(2 * k) <= low + spread)
  }

  bitmask_x32(k => bytes.load_le16(2 * k) -% low <= spread)
}

inline fn hits_in_quads(bytes: [u8], low: u32, spread: u32) -> u32 {
  require bytes.size == 128
  proved require low + spread <= 0xffff_ffff
  claim every k in 0..32 {
    has_bit(u64(result), k) == (low <= bytes.load_le32(4 * k) <= low + spread)
  }

  bitmask_x32(k => bytes.load_le32(4 * k) -% low <= spread)
}

inline fn add_hits(mask: u32, first: Int, end: u32, edit found: List<u32>) {
  proved require first >= 0, is_rising(found), every at in found { at < first }
  claim is_rising(found)
  claim every at: u32 {
    found.has(at)
      == ((old found).has(at)
        or (first <= at < min(first + 32, Int(end)) and has_bit(u64(mask), at - first)))
  }

  var left = u64(mask)
  spec var done = 0
  while left != 0 and first + first_set_bit(left) < end {
    decreases left
    invariant 0 <= done <= 32, is_rising(found), every at in found { at < first + done }
    invariant every k in 0..64 {
      has_bit(left, k) == (done <= k < 32 and has_bit(u64(mask), k))
    }

    invariant every at: u32 {
      found.has(at)
        == ((old found).has(at)
          or (first <= at < min(first + done, Int(end)) and has_bit(u64(mask), at - first)))
    }

    spec done = first_set_bit(left) + 1
    found.push(u32(first + first_set_bit(left)))
    left = clear_first_set_bit(left)
  }
}

// Returns the first position from `start` to `end` whose number is at least `least`, or else `end`.
// The numbers there have to be in order.
pub inline fn Column.lower_bound(self, block: [u8], start: u32, end: u32, least: u32) -> u32 {
  claim start <= result <= end
  claim if @is_in_order(block, start, end) {
    every at in start..end { (at < result) == (@number(block, at) < least) }
  }

  var low = start, count = end - start
  while count > 0 {
    invariant start <= low and low + count <= end
    invariant if @is_in_order(block, start, end) {
      every at in start..end {
        low <= at < low + count or (at < low) == (@number(block, at) < least)
      }
    }

    half = count / 2
    low = if @get(block, low + half) < least { low + count - half } else { low }
    count = half
  }

  low
}
