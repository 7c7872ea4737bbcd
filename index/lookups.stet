// Finds which files supply a name that's imported from some file, and remembers which files each
// lookup depended on, whether it found anything or not.
//
// Those files are the same for every name: the ones that the wildcard re-exports lead to, missing
// ones included. So they're remembered once, as a walk, and a lookup checks the name's exporters
// against it. A walk is redone when it's next needed after one of its files has changed its
// wildcard re-exports. Where a name has rival exporters, the walk remembers the answer too. It also
// remembers whether any of its files is missing.
//
// `Lookups` also holds the index's other cache, which is far_ends.stet. The caller sets one limit
// for the two, and both start over when they pass it.

part proofs/lookups

import bitset { BitSet }
import ./far_ends { FarEnds }
import ./memory { record_bytes }
import ./paths { FileId }
import ./project { Edit, Project, are_the_suppliers, exporters_are_listed }
import ./re_exports {
  ReExports, Sweep, circle_leads_alike, dead_end, leads_alike, some_stop_hides, stops_only_hide,
}
import ./words { Word }

// Checking this many exporters against a walk is quicker than finding a remembered answer.
const few_rivals = 16

// Whichever takes less room. The list is in order.
type FileSet = listed(List<Size>) | bits(BitSet)

type Walk {
  files: FileSet,
  file_count: Size,
  // The files that this is the walk from. Those in one circle can share it.
  starts: List<FileId>,
  // The latest revision of the re-exports at which the walk is known to be right.
  checked_at: Int,
  answers: Map<(FileId, u32), Answer> = Map(),
  // Whether one of its files is missing, as of this revision of the project's roster.
  is_open: Bool = false,
  roster_revision: Int? = none,
  bytes: Int,
}
  claim @files.is_well_formed()

// It's right for as long as its walk is, and the name's rivals still have this `changed_at`.
data Answer { name: List<u8>, suppliers: List<FileId>, rivals_changed_at: Int }

const no_walk: u32 = 0xffff_ffff

pub type Lookups {
  walks: List<Walk> = [],
  walk_from: List<u32> = [],
  max_bytes: Size,
  walk_bytes: Int = 0,
  pub readonly far_ends: FarEnds = FarEnds(),
  pub readonly searches: Int = 0,
  // The project as of its last edit.
  pub readonly project: ProofOnly<Project>,
}
  claim every walk in @walks { walk.is_sound(@project) }
  claim every walk in @walks { walk.is_rightly_open(@project) }
  claim every start: FileId {
    if @walk_from.get(u32(start)) is some(at) and at != no_walk {
      at < @walks.size and @walks[at].starts.has(start)
    }
  }
  claim every method except [follow_edit] { identical(@project, old @project) }

pub spec fn Lookups.is_for(self, project: Project) -> Bool { identical(@project, project) }

pub fn Lookups.new(project: Project, max_bytes: Size) -> Lookups {
  claim result.is_for(project)

  Lookups { max_bytes, project: proof_only(project) }
}

pub fn Lookups.bytes(self) -> Int { @walk_bytes + @far_ends.bytes() }

// The walks need nothing done. This is where the proof shows that an edit has marked all of them
// that it made stale.
pub inline fn Lookups.follow_edit(edit self, project: Project, change: Edit) {
  proved require project.follows(@project)
  claim @is_for(project)

  prove every walk in @walks { walk.is_sound(project) } by {
    walk_survives_edit(walk, @project, project)
  }

  @project = proof_only(project)
  @far_ends.follow_edit(project, change)
}

// Lets `work` remember some ends, which count toward the limit.
pub inline fn Lookups.with_far_ends<T>(edit self, work: fn(edit FarEnds) -> T) -> T {
  found = work(edit @far_ends)
  @keep_to_limit()
  found
}

// Returns the files whose own export of the name is what an import from `start` gets.
pub fn Lookups.suppliers(edit self, project: Project, start: FileId, name: Word) -> List<FileId> {
  proved require @is_for(project)

  // The answer depends only on the files as they are now, whatever was remembered.
  claim are_the_suppliers(result, project, start, name)
  claim terminates

  // Only a sweep reads a file's wildcards, and none reads them twice. There's at most one sweep for
  // the walk, and one to see which rivals are hidden.
  claim never uses ReExports.targets_of except [Sweep.advance]
  claim Sweep.new.calls.size <= 2

  proof exporters_are_listed(project, name)
  match project.exporters.candidates(name.hash) {
    :nobody => []
    :one(file) => if @is_supplier(project, start, file, name) { [file] } else { [] }
    :rivals => @settle_rivals(project, start, name)
  }
}

// Returns whether `file` supplies the name to an import from `start`, given that it has no rival.
pub inline fn Lookups.is_supplier(
  edit self,
  project: Project,
  start: FileId,
  file: FileId,
  name: Word,
) -> Bool {
  proved require @is_for(project)
  proved require every other: FileId {
    other == file or project.exporters.listings(name.hash, other) == 0
  }

  claim result == project.supplies(start, name, file)

  proof exporters_are_listed(project, name)
  proof dead_end(project.re_exports, project.files_exporting(name), start)
  proof only_a_hub_hides(project, start, name)

  if file != start {
    if not project.re_exports.is_a_hub(start) { return false }
    at = @walk(project.re_exports, start)
    is_reached = @walks[at].files.has(file)
    @keep_to_limit()
    if not is_reached { return false }
  }

  project.outline(file).exports(name)
}

// Returns whether a wildcard of `start` is open, which means that it leads to a file that isn't in
// the index, and so may supply any name.
pub fn Lookups.is_open(edit self, project: Project, start: FileId) -> Bool {
  proved require @is_for(project)
  claim result == any file: FileId {
    project.re_exports.leads([], start, file) and project.contents(file).is_missing()
  }

  proof dead_end(project.re_exports, [], start)

  if not project.re_exports.is_a_hub(start) { return project.outline(start).is_missing() }

  at = @walk(project.re_exports, start)
  edit walk = @walks[at]
  if walk.roster_revision != project.roster_revision {
    walk.is_open = walk.files.list().any(file => project.outline(file).is_missing())
    walk.roster_revision = project.roster_revision
  }

  is_open = walk.is_open
  @keep_to_limit()
  is_open
}

fn Lookups.settle_rivals(edit self, project: Project, start: FileId, name: Word) -> List<FileId> {
  proved require @is_for(project)
  claim are_the_suppliers(result, project, start, name)

  proof dead_end(project.re_exports, project.files_exporting(name), start)

  if project.outline(start).exports(name) { return [start] }
  if not project.re_exports.is_a_hub(start) { return [] }

  at = @walk(project.re_exports, start)
  suppliers = @answer(project, at, start, name)
  @keep_to_limit()
  suppliers
}

fn Lookups.answer(edit self, project: Project, at: u32, start: FileId, name: Word) -> List<FileId> {
  proved require @is_for(project), @is_current(at, start)
  claim are_the_suppliers(result, project, start, name)

  proof exporters_are_listed(project, name)
  rivals = project.exporters.rivals_for(name.hash)
  if rivals.files.size <= few_rivals {
    near = @walks[at].files.among(rivals.files)
    if near.size <= 1 {
      proof only_a_hub_hides(project, start, name)
      return those_exporting(project, near, name)
    }
  }

  proof unfold @walks[at].is_sound(project)
  prove @walks[at].files.is_unchanged(project.re_exports, @walks[at].checked_at)
  edit walk = @walks[at]
  if walk.answers.get((start, name.hash)) is some(known) {
    if known.rivals_changed_at == rivals.changed_at and known.name == name.text {
      proof unfold known.is_sound(project, start, name.hash)
      return known.suppliers
    }
  }

  @searches += 1
  suppliers = search(project, walk, rivals.files, start, name)
  answer = Answer { name: copy name.text, suppliers, rivals_changed_at: rivals.changed_at }
  prove answer.is_sound(project, start, name.hash)
  var added = answer.bytes()
  if walk.answers.put((start, name.hash), answer) is some(stale) { added -= stale.bytes() }
  walk.bytes += added
  prove walk.is_sound(project) by { unfold walk.is_sound(project) }
  @walk_bytes += added
  suppliers
}

// A hub that exports the name itself hides what its wildcards have under that name.
fn search(
  project: Project,
  walk: Walk,
  rivals: [FileId],
  start: FileId,
  name: Word,
) -> List<FileId> {
  proved require walk.files.is_reach_of(project.re_exports, start)
  proved require every file: FileId {
    if project.contents(file).has_export(name) { rivals.has(file) }
  }

  claim are_the_suppliers(result, project, start, name)

  near = if walk.file_count < rivals.size { walk.files.list() } else { walk.files.among(rivals) }

  exporting = Set.of(those_exporting(project, near, name))
  prove every file: FileId {
    exporting.has(file) == is_exporter_in_reach(project, start, name, file)
  }

  proof only_a_hub_hides(project, start, name)
  if exporting.size <= 1 or not exporting.any(file => project.re_exports.is_a_hub(file)) {
    return exporting.keys()
  }

  proof {
    (graph, stops) = (project.re_exports, project.files_exporting(name))
    stops_only_hide(graph, stops, start)
    leads_alike(graph, stops, graph, exporting.keys(), start)
  }

  reached = project.re_exports.reach(start, exporting)
  exporting.keys().filter(file => reached.has(u32(file)))
}

fn those_exporting(project: Project, files: [FileId], name: Word) -> List<FileId> {
  claim every file: FileId {
    result.has(file) == (files.has(file) and project.contents(file).has_export(name))
  }

  var found = List<FileId>()
  for file in files {
    if project.outline(file).exports(name) { found.push(file) }
  }

  found
}

// Returns the position of a current walk from this hub.
inline fn Lookups.walk(edit self, graph: ReExports, start: FileId) -> u32 {
  proved require identical(graph, @project.re_exports)
  claim @is_current(result, start)

  at = @walk_from.get(u32(start)) else no_walk
  if at != no_walk and @walks[at].checked_at == graph.revision { return at }
  @current_walk(graph, start) else @new_walk(graph, start)
}

// Forgets the hub's walk if it's stale.
fn Lookups.current_walk(edit self, graph: ReExports, hub: FileId) -> u32? {
  proved require identical(graph, @project.re_exports)
  claim if result is some(found) { @is_current(found, hub) }

  at = @walk_from.get(u32(hub)) else no_walk
  if at == no_walk { return none }

  proof unfold @walks[at].is_sound(@project)
  edit walk = @walks[at]
  if walk.checked_at != graph.revision {
    if walk.files.list().any(file => graph.has_changed_since(file, walk.checked_at)) {
      @forget(at)
      return none
    }

    walk.checked_at = graph.revision
  }

  at
}

fn Lookups.new_walk(edit self, graph: ReExports, start: FileId) -> u32 {
  proved require identical(graph, @project.re_exports)
  claim @is_current(result, start)

  @searches += 1

  // If `start` leads to a hub that leads back to it, the two reach the same files.
  var sweep = Sweep(graph, start, proof_only([]))
  while sweep.next_hub() is some(hub) {
    decreases sweep.turns_left()

    if @current_walk(graph, hub) is some(known) and @walks[known].files.has(start) {
      proof circle_leads_alike(graph, start, hub)
      return @add_start(known, start)
    }

    sweep.advance(graph, is_stop: false)
  }

  at = @add_walk(sweep.finish(), graph.revision)
  @add_start(at, start)
}

fn Lookups.add_start(edit self, at: u32, start: FileId) -> u32 {
  proved require at < @walks.size, @walks[at].checked_at == @project.re_exports.revision
  proved require @walks[at].files.is_reach_of(@project.re_exports, start)
  claim @is_current(result, start)

  @walks[at].starts.push(start)
  @walk_from.grow_to(u32(start) + 1, no_walk)
  @walk_from[u32(start)] = at
  at
}

fn Lookups.add_walk(edit self, take reached: BitSet, revision: Int) -> u32 {
  proved require revision == @project.re_exports.revision
  proved require FileSet.bits(reached).is_well_formed()
  claim result < @walks.size and @walks[result].checked_at == revision
  claim every file: FileId {
    @walks[result].files.holds(file) == (old reached).has(u32(file))
  }

  (file_count, word_count) = (reached.count(), reached.key().size)
  files: FileSet = if file_count < word_count { :listed(reached.list()) } else { :bits(reached) }
  bytes = record_bytes + 8 * min(file_count, word_count)
  @walks.push(Walk { files, file_count, starts: [], checked_at: revision, bytes })
  @walk_bytes += bytes
  u32(@walks.size - 1)
}

fn Lookups.forget(edit self, at: u32) {
  claim @walks.size < old @walks.size

  stale = @walks.swap_remove(at)
  @walk_bytes -= stale.bytes
  point_to(edit @walk_from, stale.starts, no_walk)
  if @walks.get(at) is some(moved) { point_to(edit @walk_from, moved.starts, at) }
}

inline fn point_to(edit walk_from: [u32], starts: [FileId], at: u32) {
  claim every start: FileId {
    walk_from.get(u32(start))
      == if starts.has(start) { at } else { (old walk_from).get(u32(start)) }
  }

  for start in starts { walk_from[u32(start)] = at }
}

// Along a chain of thousands of re-exports, each has a long walk of its own, and keeping them all
// could take gigabytes. So a full cache starts over.
inline fn Lookups.keep_to_limit(edit self) {
  if @bytes() <= @max_bytes { return }
  @far_ends.forget()
  while not @walks.is_empty() { @forget(u32(@walks.size - 1)) }
}

fn Answer.bytes(self) -> Int { record_bytes + @name.size + 4 * @suppliers.size }

inline fn FileSet.has(self, file: FileId) -> Bool {
  claim if @is_well_formed() { result == @holds(file) }

  match self {
    :listed(files) => files.get(files.partition_point(other => other < u32(file))) == Int(u32(file))
    :bits(files) => files.has(u32(file))
  }
}

fn FileSet.among(self, files: [FileId]) -> List<FileId> {
  proved require @is_well_formed()
  claim every file: FileId { result.has(file) == (files.has(file) and @holds(file)) }

  files.filter(file => @has(file))
}

fn FileSet.list(self) -> List<FileId> {
  proved require @is_well_formed()
  claim every file: FileId { result.has(file) == @holds(file) }

  match self {
    :listed(files) => files.map(file => FileId(u32(file)))
    :bits(files) => files.list().map(file => FileId(u32(file)))
  }
}
