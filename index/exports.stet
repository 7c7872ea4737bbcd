// Finds which files supply a name that's imported from some file, by following wildcard re-exports.

import ./ids { FileId, Name }

// All that a lookup reads of a file: the names that it exports itself, by a declaration or a named
// import, and the files that it re-exports by a wildcard. A missing file has an empty one.
pub data Interface { names: Set<Name> = Set(), wildcards: List<FileId> = [] }

pub type Exports { interfaces: Map<FileId, Frozen<Interface>> = Map() }

pub fn Exports.new() -> Exports { Exports {} }

pub fn Exports.set(edit self, file: FileId, take interface: Interface) {
  @interfaces[file] = Frozen.of(interface)
}

// A file that exports the name itself hides what its wildcards have under that name. Each file is
// read once, so a cycle ends.
pub fn Exports.suppliers(self, start: FileId, name: Name) -> List<FileId> {
  var seen = Set.of([start]), suppliers = List<FileId>(), next = 0
  while next < seen.size {
    file = seen.key_at(next)
    next += 1
    interface = @interfaces.get(file) else continue
    if interface.names.has(name) { suppliers.push(file) } else { seen.extend(interface.wildcards) }
  }

  suppliers
}
