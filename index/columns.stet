// Packs lists of numbers into one block of bytes, each list as narrow as its largest number allows.

import masks { bitmask_x32, clear_first_set_bit }

// Where a list starts in its block, times eight, plus the bytes in each number: 0, 1, 2 or 4.
pub type Column { packed: Size = 0 }

pub fn Column.new() -> Column { Column {} }

pub inline fn Column.start(self) -> Size { @packed >> 3 }
pub inline fn Column.width(self) -> Size { @packed & 7 }
inline fn Column.largest(self) -> u32 { u32.wrap((1 << (8 * @width())) - 1) }

// It reads four bytes whatever the width, so that it needs no branch.
pub inline fn Column.get(self, block: [u8], at: u32) -> u32 {
  block.load_le32(@start() + Int(at) * @width()) & @largest()
}

// Builds one block after another, in the same buffer.
pub type Packer { buffer: List<u8> = [], size: Size = 0 }

pub fn Packer.new() -> Packer { Packer {} }

pub fn Packer.add_bytes(edit self, bytes: [u8]) -> Column {
  column = @make_room(bytes.size, 1)
  @buffer[column.start()..@size].copy_from(bytes)
  column
}

pub simd fn Packer.add(edit self, numbers: [u32]) -> Column {
  var bits: u32 = 0
  for number in numbers { bits |= number }

  width = Int(bits > 0) + Int(bits > 0xff) + 2 * Int(bits > 0xffff)
  column = @make_room(numbers.size, width)
  edit bytes = @buffer[column.start()..@size]
  match width {
    1 => for at, number in numbers { bytes[at] = u8.wrap(number) }
    2 => for at, number in numbers { bytes.store_le16(2 * at, u16.wrap(number)) }
    4 => for at, number in numbers { bytes.store_le32(4 * at, number) }
    else => {}
  }

  column
}

inline fn Packer.make_room(edit self, count: Size, width: Size) -> Column {
  column = Column { packed: 8 * @size + width }
  @size += count * width
  if @buffer.size < @size + 4 { @buffer.grow_to(2 * @size + 4, 0) }
  column
}

// Returns the block, with the spare bytes that `Column.get` may read, and starts another.
pub fn Packer.finish(edit self) -> List<u8> {
  _ = @make_room(0, 0)
  copy @buffer[..replace(edit @size, 0) + 4]
}

// Adds each position under `end` whose number is from `low` to `high` to `found`, in order.
pub simd fn Column.find_all(
  self,
  block: [u8],
  end: u32,
  low: u32,
  high: u32,
  edit found: List<u32>,
) {
  require low <= high

  largest = @largest()
  if low > largest { return }

  spread = min(high, largest) - low
  var next = 0
  while next < end and @width() > 0 and @start() + (next + 32) * @width() <= block.size {
    bytes = block[@start() + next * @width()..]
    hits = match @width() {
      1 => hits_in_bytes(bytes[..32], u8(low), u8(spread))
      2 => hits_in_pairs(bytes[..64], u16(low), u16(spread))
      else => hits_in_quads(bytes[..128], low, spread)
    }

    add_hits(hits, next, end, edit found)
    next += 32
  }

  for at in next..Int(end) {
    if low <= @get(block, u32(at)) <= high { found.push(u32(at)) }
  }
}

// In these, a number under `low` wraps around, so one comparison tests both ends of the range.
inline fn hits_in_bytes(bytes: [u8], low: u8, spread: u8) -> u32 {
  require bytes.size == 32

  bitmask_x32(k => bytes[k] -% low <= spread)
}

inline fn hits_in_pairs(bytes: [u8], low: u16, spread: u16) -> u32 {
  require bytes.size == 64

  bitmask_x32(k => bytes.load_le16(2 * k) -% low <= spread)
}

inline fn hits_in_quads(bytes: [u8], low: u32, spread: u32) -> u32 {
  require bytes.size == 128

  bitmask_x32(k => bytes.load_le32(4 * k) -% low <= spread)
}

inline fn add_hits(mask: u32, first: Int, end: u32, edit found: List<u32>) {
  var left = u64(mask)
  while left != 0 and first + left.trailing_zeros() < end {
    found.push(u32(first + left.trailing_zeros()))
    left = clear_first_set_bit(left)
  }
}

// Returns the first position from `start` to `end` whose number is at least `least`, or else `end`.
// The numbers there have to be in order.
pub inline fn Column.lower_bound(self, block: [u8], start: u32, end: u32, least: u32) -> u32 {
  var low = start, count = end - start
  while count > 0 {
    half = count / 2
    low = if @get(block, low + half) < least { low + count - half } else { low }
    count = half
  }

  low
}
