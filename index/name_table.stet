// Numbers the different names in one file, in the order of their first sites.
//
// Whether a name is new can't be predicted. So this goes over the sites in separate short passes,
// none of which branches on that.

import ./words { Hasher, Key, byte_of, max_whole_size, piece_offsets }

// Two sites have the same name just if they have equal spellings. A name that's too long for a key
// has its position in `long_names` as its first piece.
data Spelling { first: u64, second: u64, third: u64, last: u64, hash_and_size: u64 }

const blank = Spelling { first: 0, second: 0, third: 0, last: 0, hash_and_size: 0 }

inline fn Spelling.hash(self) -> u32 { u32.wrap(@hash_and_size) }
inline fn Spelling.size(self) -> Size { Int(@hash_and_size >> 32) }

spec fn Spelling.key(self) -> Key {
  Key { first: @first, second: @second, third: @third, last: @last, size: @size() }
}

spec fn Spelling.spells(self, name: [u8], long_names: [List<u8>]) -> Bool {
  if @size() > max_whole_size {
    return long_names.get(Int(@first)) is some(long) and long == name
  }

  name.size == @size() and every at, byte in name { @key().byte_at(at) == byte }
}

inline fn Spelling.matches(self, other: Spelling) -> Bool {
  claim result == (self == other)

  pieces = (@first ^ other.first) | (@second ^ other.second) | (@third ^ other.third)
  (pieces | (@last ^ other.last) | (@hash_and_size ^ other.hash_and_size)) == 0
}

const no_site: u32 = 0xffff_ffff

// One table serves file after file, so that its lists are only allocated once.
pub type NameTable {
  pub readonly hasher: Hasher,
  spellings: List<Spelling> = [],
  long_names: Set<List<u8>> = Set(),
  // A hash table of the first site that has each name, and a list of those sites.
  slots: List<u32> = [],
  first_sites: List<u32> = [],
  pub readonly site_names: List<u32> = [],
  pub readonly hashes: List<u32> = [],
  // Name n runs from `bounds[n]` to `bounds[n + 1]` in `buffer`, which has spare room at its end.
  pub readonly bounds: List<u32> = [],
  buffer: List<u8> = [],
  // The name that each site has been given.
  pub readonly given: ProofOnly<SpecMap<Int, List<u8>>> = proof_only(SpecMap()),
}
  claim every site, name in @given {
    @spellings.get(site) is some(spelling)
      and spelling.spells(name, @long_names.keys())
      and spelling.hash() == @hasher.hash_of(name)
  }

pub spec fn NameTable.has_named(self, start: Int, end: Int) -> Bool {
  every site in start..end { @given.has(site) }
}

// Whether this name has that number in a list of names, which lie end to end in `text`.
pub spec fn is_listed(name: [u8], number: Int, bounds: [u32], text: [u8]) -> Bool {
  0 <= number < bounds.size - 1
    and bounds[number] <= bounds[number + 1] <= text.size
    and text[bounds[number]..bounds[number + 1]] == name
}

// Whether each site's number leads back to the name that it was given, and to that name's hash.
pub spec fn NameTable.is_numbered(self) -> Bool {
  @bounds.size == @hashes.size + 1
    and @bounds[@hashes.size] <= @buffer.size
    and every site, number in @site_names {
      @given.get(site) is some(name)
        and is_listed(name, number, @bounds, @buffer[..@bounds[@hashes.size]])
        and @hashes[number] == @hasher.hash_of(name)
    }
}

pub fn NameTable.new(hasher: Hasher) -> NameTable { NameTable { hasher } }

// Starts on a file. Each of its sites has to be given a name before they're numbered.
pub fn NameTable.reset(edit self, site_count: Size) {
  claim @site_names.size == site_count

  @given = proof_only(SpecMap())
  @spellings.grow_to(site_count, blank)
  @first_sites.grow_to(site_count, 0)
  resize(edit @site_names, site_count)
  if not @long_names.is_empty() { @long_names = Set() }
}

// The items are left as they were, to be overwritten.
pub inline fn resize(edit list: List<u32>, size: Size) {
  list.truncate(size)
  list.grow_to(size, 0)
}

pub inline fn NameTable.set(edit self, site: Int, name: [u8]) {
  claim every other: Int {
    @given.has(other) == (other == site or (old @given).has(other))
  }

  @given = proof_only(@given.with_entry(site, name))
  if name.size > max_whole_size {
    @spellings[site] = spell_long(edit @long_names, @hasher, name)
    return
  }

  key = Key.of(name)
  Key { first, second, third, last, .. } = key
  hash_and_size = u64(@hasher.hash(name, key)) | (u64(name.size) << 32)
  @spellings[site] = Spelling { first, second, third, last, hash_and_size }
}

fn spell_long(edit long_names: Set<List<u8>>, hasher: Hasher, name: [u8]) -> Spelling {
  claim (old long_names).keys().is_prefix_of(long_names.keys())
  claim result.spells(name, long_names.keys()) and result.hash() == hasher.hash_of(name)

  position = long_names.position(name) else long_names.size
  if position == long_names.size { long_names.add(copy name) }
  hash_and_size = u64(hasher.word(name).hash) | ((max_whole_size + 1) << 32)
  Spelling { ..blank, first: u64(position), hash_and_size }
}

// Fills in `site_names`, and lists the names.
pub fn NameTable.number(edit self) {
  proved require @has_named(0, @site_names.size)
  claim @is_numbered()

  sites = @site_names.size
  @slots.clear()
  @slots.grow_to(2 << u64(sites).bit_width(), no_site)
  count =
    number_sites(@spellings[..sites], edit @slots, edit @site_names, edit @first_sites[..sites])

  resize(edit @hashes, count)
  resize(edit @bounds, count + 1)
  @buffer.grow_to(max_whole_size * (count + 1) + @long_names.keys().sum(name => name.size), 0)
  list_names(
    @spellings,
    @first_sites[..count],
    @long_names,
    edit @hashes,
    edit @bounds,
    edit @buffer,
  )
}

// Returns all the names, end to end.
pub fn NameTable.text(self) -> [u8] { @buffer[..@bounds[@hashes.size]] }

// Returns how many names there are.
simd fn number_sites(
  spellings: [Spelling],
  edit slots: [u32],
  edit numbers: [u32],
  edit first_sites: [u32],
) -> Size {
  require numbers.size == spellings.size, first_sites.size == spellings.size
  require slots.size.is_power_of_two(), spellings.size < no_site
  claim result <= spellings.size
  claim every site, number in numbers {
    number < result and spellings.get(first_sites[number]) == spellings[site]
  }

  var count: Size = 0
  for site, spelling in spellings {
    invariant every done in 0..site {
      numbers[done] < count and spellings.get(first_sites[numbers[done]]) == spellings[done]
    }

    // An empty slot counts as having this very site, which is later than any in the table.
    var at = Int(spelling.hash()) & (slots.size - 1), first = min(Int(slots[at]), site)
    while not spellings[first].matches(spelling) {
      at = (at + 1) & (slots.size - 1)
      first = min(Int(slots[at]), site)
    }

    slots[at] = u32(first)
    first_sites[count] = u32(site)
    numbers[site] = u32(count)
    numbers[site] = numbers[first]
    count += Int(first == site)
  }

  count
}

// Whether the text has each of these sites' names in turn, and each has its hash.
spec fn has_listed(
  spellings: [Spelling],
  sites: [u32],
  long_names: [List<u8>],
  hashes: [u32],
  bounds: [u32],
  text: [u8],
) -> Bool {
  sites.size < bounds.size and every number, site in sites {
    spellings.get(site) is some(spelling)
      and hashes.get(number) == spelling.hash()
      and bounds[number] <= bounds[number + 1] <= text.size
      and spelling.spells(text[bounds[number]..bounds[number + 1]], long_names)
  }
}

simd fn list_names(
  spellings: [Spelling],
  first_sites: [u32],
  long_names: Set<List<u8>>,
  edit hashes: [u32],
  edit bounds: [u32],
  edit text: [u8],
) {
  require hashes.size == first_sites.size, bounds.size == first_sites.size + 1
  claim bounds[hashes.size] <= text.size
  claim has_listed(
    spellings,
    first_sites,
    long_names.keys(),
    hashes,
    bounds,
    text[..bounds[hashes.size]],
  )

  var end: Size = 0
  bounds[0] = 0
  for number, site in first_sites {
    invariant bounds[number] == end <= text.size
    invariant has_listed(
      spellings,
      first_sites[..number],
      long_names.keys(),
      hashes,
      bounds,
      text[..end],
    )

    spelling = spellings[site]
    size = spelling.size()
    if size <= max_whole_size {
      write_pieces(spelling, edit text[end..end + max_whole_size])
      end += size
    } else {
      name = long_names.key_at(Int(spelling.first))
      text[end..end + name.size].copy_from(name)
      end += name.size
    }

    hashes[number] = spelling.hash()
    bounds[number + 1] = u32(end)
  }
}

// Writing a spelling's pieces is quicker than a copy, which branches on the size.
inline fn write_pieces(spelling: Spelling, edit room: [u8]) {
  require room.size == max_whole_size, spelling.size() <= max_whole_size
  claim every at in 0..spelling.size() { room[at] == spelling.key().byte_at(at) }

  (second, third, last) = piece_offsets(spelling.size())
  write_piece(spelling.last, last, edit room)
  write_piece(spelling.third, third, edit room)
  write_piece(spelling.second, second, edit room)
  write_piece(spelling.first, 0, edit room)
}

inline fn write_piece(piece: u64, start: Size, edit room: [u8]) {
  require start + 8 <= room.size
  claim every at, byte in room {
    byte == if start <= at < start + 8 { byte_of(piece, at - start) } else { (old room)[at] }
  }

  room.store_le64(start, piece)
}
