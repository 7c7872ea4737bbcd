// Gives each path a small number, for as long as it's in the index or some file imports it.

import ./slots { Slots }
import ./words { Word }

// No answer may depend on the order of these, since that depends on the history of edits.
pub type FileId = distinct u32

// Every answer that names the file shares its one copy of the path.
data Entry { path: Frozen<Text>, hash: u32, holders: Size }

const unranked: u32 = 0xffff_ffff

// Sorting fewer items than this by their text costs less than bringing the ranks up to date.
const few_items = 64

const batch_size = 64

pub type Paths {
  numbers: Slots = Slots(),
  entries: List<Entry> = [],
  free_numbers: List<FileId> = [],
  // The files as they were last sorted by path, and each one's position there. A number loses its
  // rank when it's given to another path.
  order: List<FileId> = [],
  ranks: List<u32> = [],
  has_unranked: Bool = false,
}

pub fn Paths.new() -> Paths { Paths {} }

// Every file's number is under this.
pub fn Paths.number_limit(self) -> Size { @entries.size }

pub spec fn Paths.text_of(self, file: FileId) -> Text? { (try @entries.get(u32(file))).path.value }

pub fn Paths.path(self, file: FileId) -> read Frozen<Text> { @entries[u32(file)].path }

// A pass that's at `items[at]` calls this to load the paths that it will need next. Getting to one
// takes two waits for memory, which overlap only if a batch of them is loaded together.
pub inline fn Paths.prefetch_ahead<T>(self, items: [T], at: Size, file_of: fn(T) -> FileId) {
  if at % batch_size != 0 { return }
  for item in items[at..].first_items(batch_size) { @path(file_of(item)).value.bytes.prefetch(0) }
}

pub fn Paths.find(self, path: Word) -> FileId? {
  at = try @numbers.find(path.hash, number => @entries[number].path.value.bytes == path.text)
  FileId(@numbers.value(at))
}

// Starts to load what holding a path with this hash will read.
pub inline fn Paths.prefetch(self, hash: u32) {
  at = @numbers.find(hash, _ => true) else return
  @path(FileId(@numbers.value(at))).value.bytes.prefetch(0)
}

// Returns the path's number, which it keeps until there's been a `release` for each `hold`.
pub fn Paths.hold(edit self, path: Word) -> FileId {
  if @find(path) is some(known) {
    @entries[u32(known)].holders += 1
    return known
  }

  text = path.text.utf8() else panic("a path comes from a Str")
  entry = Entry { path: Frozen.of(copy text), hash: path.hash, holders: 1 }
  file = @free_numbers.pop() else FileId(u32(@entries.size))
  if u32(file) == @entries.size {
    @entries.push(entry)
    @ranks.push(unranked)
  } else {
    @entries[u32(file)] = entry
    @ranks[u32(file)] = unranked
  }

  @has_unranked = true
  @numbers.insert(path.hash, u32(file))
  file
}

pub fn Paths.release(edit self, file: FileId) {
  edit entry = @entries[u32(file)]
  entry.holders -= 1
  if entry.holders == 0 {
    at = @numbers.find(entry.hash, number => number == u32(file)) else panic("it has a slot")
    @numbers.remove(at)
    @free_numbers.push(file)
  }
}

// Sorts items by their files' paths. Those of one file keep their order.
pub fn Paths.sort<T>(edit self, edit items: [T], file_of: fn(T) -> FileId) {
  if items.size < few_items {
    items.sort_with((a, b) => @is_before(file_of(a), file_of(b)))
  } else {
    if @has_unranked { @rank() }
    items.sort_by_int(item => Int(@ranks[u32(file_of(item))]))
  }
}

fn Paths.is_before(self, a: FileId, b: FileId) -> Bool { @path(a).value < @path(b).value }

// Merges the new paths into the order.
fn Paths.rank(edit self) {
  var newcomers = List<FileId>()
  for number, rank in @ranks {
    if rank == unranked { newcomers.push(FileId(u32(number))) }
  }

  newcomers.sort_by(file => @path(file).value[..])
  ranked = @order.filter(file => @ranks[u32(file)] != unranked)
  var order = List<FileId>(), rest = ranked[..]
  for file in newcomers {
    earlier = rest.partition_point(other => @is_before(other, file))
    order.extend(rest[..earlier])
    order.push(file)
    rest = rest[earlier..]
  }

  order.extend(rest)
  for rank, file in order { @ranks[u32(file)] = u32(rank) }
  @order = order
  @has_unranked = false
}
