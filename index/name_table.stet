// Numbers the different names in one file, in the order that they're met.

import ./words { Hasher, Key, max_whole_size, piece_offsets }

// One table serves file after file, so that its lists are only allocated once.
pub type NameTable {
  hasher: Hasher,
  // A hash table, in which each slot has a name's number plus one, or zero.
  slots: List<u32> = [],
  keys: List<Key> = [],
  pub readonly hashes: List<u32> = [],
  // Name n runs from `bounds[n]` to `bounds[n + 1]` in `buffer`, which has spare room at its end.
  pub readonly bounds: List<u32> = [0],
  buffer: List<u8> = [],
}

pub fn NameTable.new(hasher: Hasher) -> NameTable { NameTable { hasher } }

// Empties the table, and makes room for that many names.
pub fn NameTable.reset(edit self, max_names: Size) {
  @slots.clear()
  @slots.grow_to(2 << u64(max_names).bit_width(), 0)
  @keys.clear()
  @hashes.clear()
  @bounds.truncate(1)
}

// Returns all the names, end to end.
pub fn NameTable.text(self) -> [u8] { @buffer[..@bounds[@keys.size]] }

pub inline fn NameTable.number(edit self, name: [u8]) -> u32 {
  key = Key.of(name)
  hash = @hasher.hash(name, key)
  var at = Int(hash) & (@slots.size - 1)
  while @slots[at] != 0 {
    number = @slots[at] - 1
    if @keys[number].matches(key) and (name.size <= max_whole_size or @spells(number, name)) {
      return number
    }

    at = (at + 1) & (@slots.size - 1)
  }

  @append(name, key)
  @keys.push(key)
  @hashes.push(hash)
  @slots[at] = u32(@keys.size)
  u32(@keys.size - 1)
}

fn NameTable.spells(self, number: u32, name: [u8]) -> Bool {
  @buffer[@bounds[number]..@bounds[number + 1]] == name
}

// Writing the key's pieces is quicker than a copy, which branches on the size.
inline fn NameTable.append(edit self, name: [u8], key: Key) {
  start = Int(@bounds[@bounds.size - 1])
  end = start + name.size
  if @buffer.size < end + 8 { @buffer.grow_to(2 * end + 8, 0) }
  if name.size <= max_whole_size {
    (second, third, last) = piece_offsets(name.size)
    @buffer.store_le64(start + last, key.last)
    @buffer.store_le64(start + third, key.third)
    @buffer.store_le64(start + second, key.second)
    @buffer.store_le64(start, key.first)
  } else {
    @buffer[start..end].copy_from(name)
  }

  @bounds.push(u32(end))
}
