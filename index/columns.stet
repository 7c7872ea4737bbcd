// Packs lists of numbers into one block of bytes, each list as narrow as its largest number allows.

import masks { bitmask_x32, clear_first_set_bit }

// Where a list starts in its block, times eight, plus the bytes in each number: 0, 1, 2 or 4.
pub type Column { packed: Size = 0 }

pub inline fn Column.start(self) -> Size { @packed >> 3 }
pub inline fn Column.width(self) -> Size { @packed & 7 }

// It reads four bytes whatever the width, so that it needs no branch.
pub inline fn Column.get(self, block: [u8], at: u32) -> u32 {
  word = block.load_le32(@start() + Int(at) * @width())
  u32(u64(word) & ((u64(1) << (8 * @width())) - 1))
}

// Builds one block after another, in the same buffer.
pub type Packer { buffer: List<u8> = [], size: Size = 0 }

pub fn Packer.new() -> Packer { Packer {} }

pub fn Packer.add_bytes(edit self, bytes: [u8]) -> Column {
  column = @make_room(bytes.size, 1)
  @buffer[column.start()..@size].copy_from(bytes)
  column
}

pub simd fn Packer.add(edit self, numbers: [u32]) -> Column {
  var bits: u32 = 0
  for number in numbers { bits |= number }

  width = Int(bits > 0) + Int(bits > 0xff) + 2 * Int(bits > 0xffff)
  column = @make_room(numbers.size, width)
  edit bytes = @buffer[column.start()..@size]
  match width {
    1 => for at, number in numbers { bytes[at] = u8.wrap(number) }
    2 => for at, number in numbers { bytes.store_le16(2 * at, u16.wrap(number)) }
    4 => for at, number in numbers { bytes.store_le32(4 * at, number) }
    else => {}
  }

  column
}

inline fn Packer.make_room(edit self, count: Size, width: Size) -> Column {
  column = Column { packed: 8 * @size + width }
  @size += count * width
  if @buffer.size < @size + 4 { @buffer.grow_to(2 * @size + 4, 0) }
  column
}

// Returns the block, with the spare bytes that `Column.get` may read, and starts another.
pub fn Packer.finish(edit self) -> List<u8> {
  _ = @make_room(0, 0)
  copy @buffer[..replace(edit @size, 0) + 4]
}

// Adds each position from `start` to `end` that has this number to `found`, in order.
pub simd fn Column.find_all(
  self,
  block: [u8],
  start: u32,
  end: u32,
  number: u32,
  edit found: List<u32>,
) {
  var next = Int(start)
  if @width() == 1 and number <= 0xff {
    while next < end and @start() + next + 32 <= block.size {
      bytes = block[@start() + next..][..32]
      add_hits(bitmask_x32(k => bytes[k] == u8(number)), next, end, edit found)
      next += 32
    }
  } else if @width() == 2 and number <= 0xffff {
    while next < end and @start() + 2 * next + 64 <= block.size {
      bytes = block[@start() + 2 * next..][..64]
      add_hits(bitmask_x32(k => bytes.load_le16(2 * k) == u16(number)), next, end, edit found)
      next += 32
    }
  }

  for at in next..Int(end) {
    if @get(block, u32(at)) == number { found.push(u32(at)) }
  }
}

inline fn add_hits(mask: u32, first: Int, end: u32, edit found: List<u32>) {
  var left = u64(mask)
  while left != 0 and first + left.trailing_zeros() < end {
    found.push(u32(first + left.trailing_zeros()))
    left = clear_first_set_bit(left)
  }
}

// Returns the first position from `start` to `end` whose number is at least `least`, or else `end`.
// The numbers there have to be in order.
pub inline fn Column.lower_bound(self, block: [u8], start: u32, end: u32, least: u32) -> u32 {
  var low = start, count = end - start
  while count > 0 {
    half = count / 2
    low = if @get(block, low + half) < least { low + count - half } else { low }
    count = half
  }

  low
}
