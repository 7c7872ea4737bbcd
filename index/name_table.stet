// Numbers the different names in one file, in the order of their first sites.
//
// Whether a name is new can't be predicted. So this goes over the sites in separate short passes,
// none of which branches on that.

import ./words { Hasher, Key, max_whole_size, piece_offsets }

// Two sites have the same name just if they have equal spellings. A name that's too long for a key
// has its position in `long_names` as its first piece.
data Spelling { first: u64, second: u64, third: u64, last: u64, hash_and_size: u64 }

const blank = Spelling { first: 0, second: 0, third: 0, last: 0, hash_and_size: 0 }

inline fn Spelling.hash(self) -> u32 { u32.wrap(@hash_and_size) }
inline fn Spelling.size(self) -> Size { Int(@hash_and_size >> 32) }

inline fn Spelling.matches(self, other: Spelling) -> Bool {
  pieces = (@first ^ other.first) | (@second ^ other.second) | (@third ^ other.third)
  (pieces | (@last ^ other.last) | (@hash_and_size ^ other.hash_and_size)) == 0
}

const no_site: u32 = 0xffff_ffff

// One table serves file after file, so that its lists are only allocated once.
pub type NameTable {
  hasher: Hasher,
  spellings: List<Spelling> = [],
  long_names: Set<List<u8>> = Set(),
  // A hash table of the first site that has each name, and a list of those sites.
  slots: List<u32> = [],
  first_sites: List<u32> = [],
  pub readonly site_names: List<u32> = [],
  pub readonly hashes: List<u32> = [],
  // Name n runs from `bounds[n]` to `bounds[n + 1]` in `buffer`, which has spare room at its end.
  pub readonly bounds: List<u32> = [],
  buffer: List<u8> = [],
}

pub fn NameTable.new(hasher: Hasher) -> NameTable { NameTable { hasher } }

// Starts on a file. Each of its sites has to be given a name before they're numbered.
pub fn NameTable.reset(edit self, site_count: Size) {
  @spellings.grow_to(site_count, blank)
  @first_sites.grow_to(site_count, 0)
  resize(edit @site_names, site_count)
  if not @long_names.is_empty() { @long_names = Set() }
}

// The items are left as they were, to be overwritten.
pub inline fn resize(edit list: List<u32>, size: Size) {
  list.truncate(size)
  list.grow_to(size, 0)
}

pub inline fn NameTable.set(edit self, site: Int, name: [u8]) {
  if name.size > max_whole_size {
    @spellings[site] = spell_long(edit @long_names, @hasher, name)
    return
  }

  key = Key.of(name)
  Key { first, second, third, last, .. } = key
  hash_and_size = u64(@hasher.hash(name, key)) | (u64(name.size) << 32)
  @spellings[site] = Spelling { first, second, third, last, hash_and_size }
}

fn spell_long(edit long_names: Set<List<u8>>, hasher: Hasher, name: [u8]) -> Spelling {
  position = long_names.position(name) else long_names.size
  if position == long_names.size { long_names.add(copy name) }
  hash_and_size = u64(hasher.word(name).hash) | ((max_whole_size + 1) << 32)
  Spelling { ..blank, first: u64(position), hash_and_size }
}

// Fills in `site_names`, and lists the names.
pub fn NameTable.number(edit self) {
  sites = @site_names.size
  @slots.clear()
  @slots.grow_to(2 << u64(sites).bit_width(), no_site)
  count =
    number_sites(@spellings[..sites], edit @slots, edit @site_names, edit @first_sites[..sites])

  resize(edit @hashes, count)
  resize(edit @bounds, count + 1)
  @buffer.grow_to(max_whole_size * (count + 1) + @long_names.keys().sum(name => name.size), 0)
  list_names(
    @spellings,
    @first_sites[..count],
    @long_names,
    edit @hashes,
    edit @bounds,
    edit @buffer,
  )
}

// Returns all the names, end to end.
pub fn NameTable.text(self) -> [u8] { @buffer[..@bounds[@hashes.size]] }

// Returns how many names there are.
simd fn number_sites(
  spellings: [Spelling],
  edit slots: [u32],
  edit numbers: [u32],
  edit first_sites: [u32],
) -> Size {
  require numbers.size == spellings.size, first_sites.size == spellings.size
  require slots.size.is_power_of_two(), spellings.size < no_site

  var count: Size = 0
  for site, spelling in spellings {
    // An empty slot counts as having this very site, which is later than any in the table.
    var at = Int(spelling.hash()) & (slots.size - 1), first = min(Int(slots[at]), site)
    while not spellings[first].matches(spelling) {
      at = (at + 1) & (slots.size - 1)
      first = min(Int(slots[at]), site)
    }

    slots[at] = u32(first)
    first_sites[count] = u32(site)
    numbers[site] = u32(count)
    numbers[site] = numbers[first]
    count += Int(first == site)
  }

  count
}

// Writing a spelling's pieces is quicker than a copy, which branches on the size.
simd fn list_names(
  spellings: [Spelling],
  first_sites: [u32],
  long_names: Set<List<u8>>,
  edit hashes: [u32],
  edit bounds: [u32],
  edit text: [u8],
) {
  require hashes.size == first_sites.size, bounds.size == first_sites.size + 1

  var end: Size = 0
  bounds[0] = 0
  for number, site in first_sites {
    spelling = spellings[site]
    size = spelling.size()
    if size <= max_whole_size {
      edit room = text[end..end + max_whole_size]
      (second, third, last) = piece_offsets(size)
      room.store_le64(last, spelling.last)
      room.store_le64(third, spelling.third)
      room.store_le64(second, spelling.second)
      room.store_le64(0, spelling.first)
      end += size
    } else {
      name = long_names.key_at(Int(spelling.first))
      text[end..end + name.size].copy_from(name)
      end += name.size
    }

    hashes[number] = spelling.hash()
    bounds[number + 1] = u32(end)
  }
}
