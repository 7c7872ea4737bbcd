// Finds which files supply a name that's imported from some file, by following wildcard re-exports.
// It remembers each lookup with the files that it read, even if it found nothing. An edit only
// marks its file as changed, and a lookup that read that file is redone when it's next needed.

part reachability

import ./ids { FileId, Name }

// All that a lookup reads of a file: the names that it exports itself, by a declaration or a named
// import, and the files that it re-exports by a wildcard. A missing file has an empty one.
pub data Interface { names: Set<Name> = Set(), wildcards: List<FileId> = [] }

// An entry outlives its file, since the removal is a change that lookups have to notice.
data Entry { interface: Frozen<Interface>, changed_at: Int }

data Lookup {
  suppliers: List<FileId>,
  files_read: List<FileId>,
  // The latest revision at which this answer is known to be right.
  checked_at: Int,
}

pub type Exports {
  entries: Map<FileId, Entry> = Map(),
  revision: Int = 0,  // Counts the changes to interfaces.
  lookups: Map<(FileId, Name), Lookup> = Map(),
  max_cache_bytes: Size,
  cache_bytes: Int = 0,
}
  claim @revision >= 0
  claim every _, entry in @entries { entry.changed_at <= @revision }
  // A remembered lookup is right for as long as none of the files that it read has changed.
  claim every (start, name), lookup in @lookups {
    0 <= lookup.checked_at <= @revision
      and if is_current(lookup, @entries) {
        is_finished(@entries, name, start, lookup.files_read, lookup.suppliers)
      }
  }

pub fn Exports.new(max_cache_bytes: Size) -> Exports { Exports { max_cache_bytes } }

// Returns a copy to try changes on, which leaves out the remembered lookups to be cheap.
pub fn Exports.draft(self) -> Exports {
  Exports { entries: @entries, revision: @revision, max_cache_bytes: @max_cache_bytes }
}

// Most keystrokes leave a file's interface as it was, and those disturb no lookup.
pub fn Exports.set(edit self, file: FileId, take interface: Interface) {
  claim @entries.get(file) is some(entry) and entry.interface.value == old interface
  claim every other: FileId {
    other == file or identical(@entries.get(other), (old @entries).get(other))
  }

  if @entries.get(file) is some(entry) and entry.interface.value == interface { return }

  @revision += 1
  @entries[file] = Entry { interface: Frozen.of(interface), changed_at: @revision }
}

// Returns the files whose own export of the name is what an import from `start` gets.
pub fn Exports.suppliers(edit self, start: FileId, name: Name) -> List<FileId> {
  // The answer depends only on the files as they are now, whatever was remembered.
  claim every file: FileId {
    result.has(file)
      == (reaches(@entries, name, start, file) and exports_itself(@entries, name, file))
  }

  claim identical(@entries, old @entries)
  claim terminates

  if edit @lookups.get((start, name)) is some(known) {
    if known.checked_at == @revision or is_current(known, @entries) {
      proof finished_search_is_right(@entries, name, start, known.files_read, known.suppliers)
      known.checked_at = @revision
      return known.suppliers
    }
  }

  lookup = search(@entries, start, name, @revision)
  proof finished_search_is_right(@entries, name, start, lookup.files_read, lookup.suppliers)
  suppliers = copy lookup.suppliers
  @remember(start, name, lookup)
  suppliers
}

fn is_current(lookup: Lookup, entries: Map<FileId, Entry>) -> Bool {
  lookup.files_read.all(file => (entries.get(file)?.changed_at else 0) <= lookup.checked_at)
}

// A file that exports the name itself hides what its wildcards have under that name. Each file is
// read once, so a cycle ends.
fn search(entries: Map<FileId, Entry>, start: FileId, name: Name, revision: Int) -> Lookup {
  claim is_finished(entries, name, start, result.files_read, result.suppliers)
  claim result.checked_at == revision
  claim every i, file in result.files_read { not result.files_read[..i].has(file) }
  claim terminates

  var seen = Set.of([start]), suppliers = List<FileId>(), next = 0
  while next < seen.size {
    // Only reading a file that has an entry can add to the queue, and there are only so many.
    decreases (unread(entries.keys(), seen.keys()[..next]), seen.size - next)
    invariant 0 <= next <= seen.size and seen.size > 0 and seen.keys()[0] == start
    invariant every i in 1..seen.size {
      any j in 0..i { passes_on(entries, name, seen.keys()[j], seen.keys()[i]) }
    }

    invariant every i in 0..next {
      every to: FileId {
        if passes_on(entries, name, seen.keys()[i], to) { seen.has(to) }
      }
    }

    invariant every done: FileId {
      suppliers.has(done) == (seen.keys()[..next].has(done) and exports_itself(entries, name, done))
    }

    file = seen.key_at(next)
    spec read_before = seen.keys()[..next]
    next += 1
    if entries.get(file) is some(entry) {
      if entry.interface.names.has(name) {
        suppliers.push(file)
      } else {
        seen.extend(entry.interface.wildcards)
      }
    }

    prove seen.keys()[..next] == read_before + [file] and not read_before.has(file)
    proof reading_leaves_fewer(entries.keys(), read_before, file)
  }

  Lookup { suppliers, files_read: seen.keys(), checked_at: revision }
}

// Where thousands of files re-export each other, every lookup reads them all, and keeping every
// one would take gigabytes. So a full cache starts over.
fn Exports.remember(edit self, start: FileId, name: Name, take lookup: Lookup) {
  proved require lookup.checked_at == @revision
  proved require is_finished(@entries, name, start, lookup.files_read, lookup.suppliers)

  @cache_bytes += lookup.bytes()
  if @lookups.put((start, name), lookup) is some(stale) { @cache_bytes -= stale.bytes() }
  if @cache_bytes > @max_cache_bytes {
    @lookups.clear()
    @cache_bytes = 0
  }
}

// An estimate, which allows 128 bytes for the map's entry and the lists' headers.
fn Lookup.bytes(self) -> Int { 128 + 4 * (@suppliers.size + @files_read.size) }
