// Lets a survey go straight from a hub to the files that supply a name.
//
// A survey goes through the wildcard re-exports one file at a time, so that all the hubs share the
// work for one name. But it would do that again for each name, and a package may be asked for as
// many names as it has modules. So a hub that's asked for several gets one search for them all.

part proofs/shortcuts

import bitset { BitSet }
import ./memory { record_bytes }
import ./paths { FileId }
import ./re_exports {
  ReExports, Sources, is_source, leads_by_first_hop, leads_stay_in, some_stop_hides,
}

// A hub has no shortcut for this many names.
const few_names = 2

// A search passes about this many re-exports in the time that a survey takes to follow one.
const credit_per_step = 16

// A shortcut leads to no more files than this, or than the hub re-exports itself.
const few_exporters = 32

// Tracing an exporter back to the hub reads this many files at most, and as many sources of each.
const max_traced = 64

// The files that a hub leads to, and about how much work it took to find them.
data Reach { files: BitSet, cost: Int }

// Every call has to pass the same graph.
pub type Shortcuts {
  names_asked: Map<FileId, Int> = Map(),
  reaches: Map<FileId, Reach> = Map(),
  sources: Sources? = none,
  // Searches are paid for by the steps that the survey has taken, or else each hub in a chain could
  // have a long one of its own.
  credit: Int = 0,
  // About how much memory the searches and the sources take.
  pub readonly bytes: Int = 0,
}

pub fn Shortcuts.new() -> Shortcuts { Shortcuts {} }

// Returns those of a name's exporters that the hub leads to, or none if the survey had better
// follow the hub's own re-exports.
pub fn Shortcuts.in_reach(
  edit self,
  graph: ReExports,
  hub: FileId,
  exporters: Set<FileId>,
) -> List<FileId>? {
  claim if (old self).are_for(graph) { @are_for(graph) }
  claim if (old self).are_for(graph) and result is some(near) {
    every file: FileId {
      near.has(file) == (exporters.has(file) and graph.leads([], hub, file))
    }
  }

  steps = graph.targets_of(hub).size
  if steps == 0 { return none }

  @names_asked.increment(hub)
  if @names_asked[hub] > few_names and @credit > 0 and not @reaches.has(hub) {
    reach = Reach(graph, hub)
    @credit -= reach.cost
    @bytes += 8 * reach.files.key().size
    @reaches[hub] = reach
  }

  if @reaches.get(hub) is some(reach) and exporters.size <= reach.cost {
    near = exporters.keys().filter(file => reach.files.has(u32(file)))
    if near.size <= max(steps, few_exporters) { return near }
  }

  @credit += credit_per_step * steps
  none
}

fn Reach.new(graph: ReExports, hub: FileId) -> Reach {
  claim every file: FileId { result.files.has(u32(file)) == graph.leads([], hub, file) }

  files = graph.reach(hub, Set())
  steps = files.list().sum(file => graph.targets_of(FileId(u32(file))).size)
  Reach { files, cost: steps + files.key().size }
}

// Returns those of the exporters in the hub's reach that no other one hides from it.
pub fn Shortcuts.unhidden(
  edit self,
  graph: ReExports,
  hub: FileId,
  near: Set<FileId>,
) -> List<FileId> {
  spec is_ready = (old self).are_for(graph)
    and not near.has(hub)
    and every file in near { graph.leads([], hub, file) }

  claim if (old self).are_for(graph) { @are_for(graph) }
  claim every file in result { near.has(file) }
  claim if is_ready {
    every file in near { result.has(file) == graph.leads(near.keys(), hub, file) }
  }

  proof if is_ready { a_hub_does_the_hiding(graph, near.keys(), hub) }
  if near.size <= 1 or not near.any(file => graph.is_a_hub(file)) { return near.keys() }

  if @sources is none {
    listed = graph.sources()
    for _, hubs in listed { @bytes += record_bytes + 16 * hubs.size }
    @sources = listed
  }

  sources = @sources else panic("they've just been listed")

  // Few files re-export any one module, so going backward is usually far quicker than a search.
  var found = List<FileId>()
  for file in near {
    is_reached = trace_back(graph, sources, near, hub, file) else {
      reached = graph.reach(hub, near)
      return near.keys().filter(other => reached.has(u32(other)))
    }

    if is_reached { found.push(file) }
  }

  found
}

// Returns whether the hub leads to the file without going through any of the `stops`, or none if
// that can't be told from a few files.
fn trace_back(
  _graph: ReExports,
  sources: Sources,
  stops: Set<FileId>,
  hub: FileId,
  file: FileId,
) -> Bool? {
  spec is_ready = _graph.has_sources(sources) and not stops.has(hub) and hub != file

  claim if is_ready and result is some(is_reached) {
    is_reached == _graph.leads(stops.keys(), hub, file)
  }

  var seen = Set.of([file]), pending: List<FileId> = [file], has_skipped = false
  proof chains_go_back(_graph, stops.keys(), file)
  for _ in 0..max_traced {
    invariant seen.has(file) and every met in pending { seen.has(met) }
    invariant if is_ready {
      not seen.has(hub) and every met in seen { _graph.leads(stops.keys(), met, file) }
    }

    invariant has_skipped
      or every met in seen { pending.has(met) or is_traced(sources, stops, seen, met) }

    next = pending.pop() else {
      proof if is_ready and not has_skipped {
        leads_stay_in(_graph, stops.keys(), hub, other => not seen.has(other))
      }

      return if has_skipped { none } else { false }
    }

    hubs = sources.get(next) else continue
    if hubs.has(hub) { return true }

    has_skipped |= hubs.size > max_traced
    for at in 0..min(hubs.size, max_traced) {
      invariant seen.has(file) and every met in pending { seen.has(met) }
      invariant if is_ready {
        not seen.has(hub) and every met in seen { _graph.leads(stops.keys(), met, file) }
      }

      invariant has_skipped or every met in seen {
        met == next or pending.has(met) or is_traced(sources, stops, seen, met)
      }

      invariant every done in hubs.keys()[..at] { stops.has(done) or seen.has(done) }

      source = hubs.key_at(at)
      if not stops.has(source) and seen.add(source) { pending.push(source) }
    }
  }

  none
}
