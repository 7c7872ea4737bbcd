// What a lookup means, for the proofs in exports.stet. None of this is built.

part of exports

spec fn exports_itself(entries: Map<FileId, Entry>, name: Name, file: FileId) -> Bool {
  entries.get(file) is some(entry) and entry.interface.names.has(name)
}

// Whether someone who asks `file` for the name is sent on to `next`.
spec fn passes_on(entries: Map<FileId, Entry>, name: Name, file: FileId, next: FileId) -> Bool {
  entries.get(file) is some(entry)
    and not entry.interface.names.has(name)
    and entry.interface.wildcards.has(next)
}

spec fn reaches_within(
  entries: Map<FileId, Entry>,
  name: Name,
  start: FileId,
  hops: Int,
  file: FileId,
) -> Bool {
  decreases max(hops, 0)

  if file == start { return true }
  hops > 0 and any via: FileId {
    reaches_within(entries, name, start, hops - 1, via) and passes_on(entries, name, via, file)
  }
}

// Whether some chain of wildcard re-exports, of any length, takes the name from `start` to `file`.
spec fn reaches(entries: Map<FileId, Entry>, name: Name, start: FileId, file: FileId) -> Bool {
  any hops: Int { reaches_within(entries, name, start, hops, file) }
}

// Whether a lookup is a finished search. This only looks at the files that the lookup read, which
// is why a change to any other file can't make it stale.
spec fn is_finished(
  entries: Map<FileId, Entry>,
  name: Name,
  start: FileId,
  files: [FileId],
  suppliers: [FileId],
) -> Bool {
  files.size > 0
    and files[0] == start
    and (every i in 1..files.size {
      any j in 0..i { passes_on(entries, name, files[j], files[i]) }
    })
    and (every file in files {
      every next: FileId {
        if passes_on(entries, name, file, next) { files.has(next) }
      }
    })
    and (every file: FileId {
      suppliers.has(file) == (files.has(file) and exports_itself(entries, name, file))
    })
}

proof fn finished_search_is_right(
  entries: Map<FileId, Entry>,
  name: Name,
  start: FileId,
  files: [FileId],
  suppliers: [FileId],
) {
  require is_finished(entries, name, start, files, suppliers)
  claim every file: FileId { files.has(file) == reaches(entries, name, start, file) }

  what_was_read_is_reachable(entries, name, start, files, suppliers, files.size - 1)
  prove every hops: Int {
    every file: FileId {
      if reaches_within(entries, name, start, hops, file) { files.has(file) }
    }
  } by {
    what_is_reachable_was_read(entries, name, start, files, suppliers, hops)
  }
}

proof fn what_was_read_is_reachable(
  entries: Map<FileId, Entry>,
  name: Name,
  start: FileId,
  files: [FileId],
  suppliers: [FileId],
  last: Int,
) {
  require is_finished(entries, name, start, files, suppliers), 0 <= last < files.size
  claim every i in 0..=last { reaches_within(entries, name, start, last, files[i]) }
  decreases last

  if last > 0 {
    what_was_read_is_reachable(entries, name, start, files, suppliers, last - 1)
  }
}

proof fn what_is_reachable_was_read(
  entries: Map<FileId, Entry>,
  name: Name,
  start: FileId,
  files: [FileId],
  suppliers: [FileId],
  hops: Int,
) {
  require is_finished(entries, name, start, files, suppliers)
  claim every file: FileId {
    if reaches_within(entries, name, start, hops, file) { files.has(file) }
  }

  decreases max(hops, 0)

  if hops > 0 {
    what_is_reachable_was_read(entries, name, start, files, suppliers, hops - 1)
  }
}

spec fn unread(files: [FileId], done: [FileId]) -> Int { files.count(file => not done.has(file)) }

proof fn reading_leaves_fewer(files: [FileId], done: [FileId], file: FileId) {
  require not done.has(file)
  claim unread(files, done + [file]) <= unread(files, done) - Int(files.has(file))

  if files.size > 0 { reading_leaves_fewer(files[..files.size - 1], done, file) }
}
