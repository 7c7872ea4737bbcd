// Finds which files supply a name that's imported from some file, by following wildcard re-exports.
// It remembers each lookup with the files that it read, even if it found nothing. An edit only
// marks its file as changed, and a lookup that read that file is redone when it's next needed.

import ./ids { FileId, Name }

// All that a lookup reads of a file: the names that it exports itself, by a declaration or a named
// import, and the files that it re-exports by a wildcard. A missing file has an empty one.
pub data Interface { names: Set<Name> = Set(), wildcards: List<FileId> = [] }

// An entry outlives its file, since the removal is a change that lookups have to notice.
data Entry { interface: Frozen<Interface>, changed_at: Int }

data Lookup {
  suppliers: List<FileId>,
  files_read: List<FileId>,
  // The latest revision at which this answer is known to be right.
  checked_at: Int,
}

pub type Exports {
  entries: Map<FileId, Entry> = Map(),
  revision: Int = 0,  // Counts the changes to interfaces.
  lookups: Map<(FileId, Name), Lookup> = Map(),
  max_cache_bytes: Size,
  pub readonly cache_bytes: Int = 0,
  pub readonly searches: Int = 0,
}

pub fn Exports.new(max_cache_bytes: Size) -> Exports { Exports { max_cache_bytes } }

// Returns a copy to try changes on, which leaves out the remembered lookups to be cheap.
pub fn Exports.draft(self) -> Exports {
  Exports { entries: @entries, revision: @revision, max_cache_bytes: @max_cache_bytes }
}

// Most keystrokes leave a file's interface as it was, and those disturb no lookup.
pub fn Exports.set(edit self, file: FileId, take interface: Interface) {
  if @entries.get(file) is some(entry) and entry.interface.value == interface { return }

  @revision += 1
  @entries[file] = Entry { interface: Frozen.of(interface), changed_at: @revision }
}

// Returns the files whose own export of the name is what an import from `start` gets.
pub fn Exports.suppliers(edit self, start: FileId, name: Name) -> List<FileId> {
  if edit @lookups.get((start, name)) is some(known) {
    if known.checked_at == @revision or is_current(known, @entries) {
      known.checked_at = @revision
      return known.suppliers
    }
  }

  lookup = search(@entries, start, name, @revision)
  suppliers = copy lookup.suppliers
  @searches += 1
  @remember(start, name, lookup)
  suppliers
}

fn is_current(lookup: Lookup, entries: Map<FileId, Entry>) -> Bool {
  lookup.files_read.all(file => (entries.get(file)?.changed_at else 0) <= lookup.checked_at)
}

// A file that exports the name itself hides what its wildcards have under that name. Each file is
// read once, so a cycle ends.
fn search(entries: Map<FileId, Entry>, start: FileId, name: Name, revision: Int) -> Lookup {
  var seen = Set.of([start]), suppliers = List<FileId>(), next = 0
  while next < seen.size {
    file = seen.key_at(next)
    next += 1
    entry = entries.get(file) else continue
    if entry.interface.names.has(name) {
      suppliers.push(file)
    } else {
      seen.extend(entry.interface.wildcards)
    }
  }

  Lookup { suppliers, files_read: seen.keys(), checked_at: revision }
}

// Where thousands of files re-export each other, every lookup reads them all, and keeping every
// one would take gigabytes. So a full cache starts over.
fn Exports.remember(edit self, start: FileId, name: Name, take lookup: Lookup) {
  @cache_bytes += lookup.bytes()
  if @lookups.put((start, name), lookup) is some(stale) { @cache_bytes -= stale.bytes() }
  if @cache_bytes > @max_cache_bytes {
    @lookups.clear()
    @cache_bytes = 0
  }
}

// An estimate, which allows 128 bytes for the map's entry and the lists' headers.
fn Lookup.bytes(self) -> Int { 128 + 4 * (@suppliers.size + @files_read.size) }
