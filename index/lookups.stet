// Finds which files supply a name that's imported from some file, and remembers which files each
// lookup depended on, whether it found anything or not.
//
// Those files are the same for every name: the ones that the wildcard re-exports lead to, missing
// ones included. So they're remembered once, as a walk, and a lookup checks the name's exporters
// against it. A walk is redone when it's next needed after one of its files has changed its
// wildcard re-exports. Where a name has rival exporters, the walk remembers the answer too.

import bitset { BitSet }
import ./paths { FileId }
import ./project { Project }
import ./re_exports { ReExports, Sweep }
import ./words { Word }

// Checking this many exporters against a walk is quicker than finding a remembered answer.
const few_rivals = 16

// Whichever takes less room. The list is in order.
type FileSet = listed(List<Size>) | bits(BitSet)

type Walk {
  files: FileSet,
  file_count: Size,
  // The files that this is the walk from. Those in one circle can share it.
  starts: List<FileId>,
  // The latest revision of the re-exports at which the walk is known to be right.
  checked_at: Int,
  answers: Map<(FileId, u32), Answer> = Map(),
  bytes: Int,
}

// It's right for as long as its walk is, and the name's rivals still have this `changed_at`.
data Answer { name: List<u8>, suppliers: List<FileId>, rivals_changed_at: Int }

const no_walk: u32 = 0xffff_ffff

pub type Lookups {
  walks: List<Walk> = [],
  walk_from: List<u32> = [],
  max_bytes: Size,
  pub readonly bytes: Int = 0,
  pub readonly searches: Int = 0,
}

pub fn Lookups.new(max_bytes: Size) -> Lookups { Lookups { max_bytes } }

// Returns the files whose own export of the name is what an import from `start` gets.
pub fn Lookups.suppliers(edit self, project: Project, start: FileId, name: Word) -> List<FileId> {
  match project.exporters.candidates(name.hash) {
    :nobody => []
    :one(file) => if @is_supplier(project, start, file, name) { [file] } else { [] }
    :rivals => @settle_rivals(project, start, name)
  }
}

// Returns whether `file` supplies the name to an import from `start`, given that it has no rival.
pub inline fn Lookups.is_supplier(
  edit self,
  project: Project,
  start: FileId,
  file: FileId,
  name: Word,
) -> Bool {
  if file != start {
    if not project.re_exports.is_a_hub(start) { return false }
    at = @walk(project.re_exports, start)
    is_reached = @walks[at].files.has(file)
    @keep_to_limit()
    if not is_reached { return false }
  }

  project.outline(file).exports(name)
}

fn Lookups.settle_rivals(edit self, project: Project, start: FileId, name: Word) -> List<FileId> {
  if project.outline(start).exports(name) { return [start] }
  if not project.re_exports.is_a_hub(start) { return [] }

  at = @walk(project.re_exports, start)
  suppliers = @answer(project, at, start, name)
  @keep_to_limit()
  suppliers
}

fn Lookups.answer(edit self, project: Project, at: u32, start: FileId, name: Word) -> List<FileId> {
  rivals = project.exporters.rivals_for(name.hash)
  edit walk = @walks[at]
  if rivals.files.size <= few_rivals and rivals.files.count(file => walk.files.has(file)) <= 1 {
    return rivals.files.filter(file => walk.files.has(file) and project.outline(file).exports(name))
  }

  if walk.answers.get((start, name.hash)) is some(known) {
    if known.rivals_changed_at == rivals.changed_at and known.name == name.text {
      return known.suppliers
    }
  }

  @searches += 1
  suppliers = search(project, walk, rivals.files, start, name)
  answer = Answer { name: copy name.text, suppliers, rivals_changed_at: rivals.changed_at }
  var added = answer.bytes()
  if walk.answers.put((start, name.hash), answer) is some(stale) { added -= stale.bytes() }
  walk.bytes += added
  @bytes += added
  suppliers
}

// A hub that exports the name itself hides what its wildcards have under that name.
fn search(
  project: Project,
  walk: Walk,
  rivals: [FileId],
  start: FileId,
  name: Word,
) -> List<FileId> {
  near = if walk.file_count < rivals.size {
    walk.files.list()
  } else {
    rivals.filter(file => walk.files.has(file))
  }

  exporting = Set.of(near.filter(file => project.outline(file).exports(name)))
  if exporting.size <= 1 or not exporting.any(file => project.re_exports.is_a_hub(file)) {
    return exporting.keys()
  }

  reached = project.re_exports.reach(start, exporting)
  exporting.keys().filter(file => reached.has(u32(file)))
}

// Returns the position of a current walk from this hub.
inline fn Lookups.walk(edit self, graph: ReExports, start: FileId) -> u32 {
  at = @walk_from.get(u32(start)) else no_walk
  if at != no_walk and @walks[at].checked_at == graph.revision { return at }
  @current_walk(graph, start) else @new_walk(graph, start)
}

// Forgets the hub's walk if it's stale.
fn Lookups.current_walk(edit self, graph: ReExports, hub: FileId) -> u32? {
  at = @walk_from.get(u32(hub)) else no_walk
  if at == no_walk { return none }

  edit walk = @walks[at]
  if walk.checked_at != graph.revision {
    if walk.files.list().any(file => graph.has_changed_since(file, walk.checked_at)) {
      @forget(at)
      return none
    }

    walk.checked_at = graph.revision
  }

  at
}

fn Lookups.new_walk(edit self, graph: ReExports, start: FileId) -> u32 {
  @searches += 1

  // If `start` leads to a hub that leads back to it, the two reach the same files.
  var sweep = Sweep(graph, start, proof_only([]))
  while sweep.next_hub() is some(hub) {
    invariant identical(sweep.graph, graph), sweep.stops == [], sweep.start == start

    if @current_walk(graph, hub) is some(known) and @walks[known].files.has(start) {
      return @add_start(known, start)
    }

    sweep.advance(graph, is_stop: false)
  }

  at = @add_walk(sweep.finish(), graph.revision)
  @add_start(at, start)
}

fn Lookups.add_start(edit self, at: u32, start: FileId) -> u32 {
  @walks[at].starts.push(start)
  @walk_from.grow_to(u32(start) + 1, no_walk)
  @walk_from[u32(start)] = at
  at
}

fn Lookups.add_walk(edit self, take reached: BitSet, revision: Int) -> u32 {
  (file_count, word_count) = (reached.count(), reached.key().size)
  files: FileSet = if file_count < word_count { :listed(reached.list()) } else { :bits(reached) }
  bytes = overhead + 8 * min(file_count, word_count)
  @walks.push(Walk { files, file_count, starts: [], checked_at: revision, bytes })
  @bytes += bytes
  u32(@walks.size - 1)
}

fn Lookups.forget(edit self, at: u32) {
  stale = @walks.swap_remove(at)
  @bytes -= stale.bytes
  for start in stale.starts { @walk_from[u32(start)] = no_walk }
  if @walks.get(at) is some(moved) {
    for start in moved.starts { @walk_from[u32(start)] = at }
  }
}

// Along a chain of thousands of re-exports, each has a long walk of its own, and keeping them all
// could take gigabytes. So a full cache starts over.
inline fn Lookups.keep_to_limit(edit self) {
  if @bytes <= @max_bytes { return }
  while not @walks.is_empty() { @forget(u32(@walks.size - 1)) }
}

// An allowance for a record and its lists' headers.
const overhead = 160

fn Answer.bytes(self) -> Int { overhead + @name.size + 4 * @suppliers.size }

inline fn FileSet.has(self, file: FileId) -> Bool {
  match self {
    :listed(files) => files.get(files.partition_point(other => other < u32(file))) == Int(u32(file))
    :bits(files) => files.has(u32(file))
  }
}

fn FileSet.list(self) -> List<FileId> {
  match self {
    :listed(files) => files.map(file => FileId(u32(file)))
    :bits(files) => files.iter().map(file => FileId(u32(file)))
  }
}
