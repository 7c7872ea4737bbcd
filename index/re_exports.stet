// The graph of wildcard re-exports. A file that has any is a hub, and most files aren't.

part proofs/re_exports

import bitset { BitSet }
import ./paths { FileId }

pub type ReExports {
  targets: Map<FileId, List<FileId>> = Map(),
  is_hub: List<Bool> = [],
  // The revision at which each file's wildcard re-exports last changed.
  changed_at: List<Int> = [],
  pub readonly revision: Int = 0,
}
  claim @is_hub.size == @changed_at.size
  claim every file: FileId { (@is_hub.get(u32(file)) == true) == @targets.has(file) }
  claim every _, files in @targets { files.size > 0 }
  claim @revision >= 0 and every revision in @changed_at { revision <= @revision }

pub fn ReExports.new() -> ReExports {
  claim every file: FileId { result.edges(file).size == 0 }

  ReExports {}
}

// The files that this one re-exports.
pub spec fn ReExports.edges(self, file: FileId) -> [FileId] {
  if @targets.get(file) is some(files) { files } else { [] }
}

pub spec fn ReExports.last_change(self, file: FileId) -> Int {
  claim result <= @revision

  @changed_at.get(u32(file)) else 0
}

// Whether some chain of re-exports leads from `start` to `file`. It may end at one of the `stops`,
// but can't go on from there.
pub spec fn ReExports.leads(self, stops: [FileId], start: FileId, file: FileId) -> Bool {
  opaque

  any hops: Hops { @leads_within(stops, start, file, hops.count) }
}

// A spec type's Int has no limit.
pub spec data Hops { count: Int }

spec fn ReExports.leads_within(
  self,
  stops: [FileId],
  start: FileId,
  file: FileId,
  hops: Int,
) -> Bool {
  decreases max(hops, 0)

  if file == start { return true }
  hops > 0 and any via: FileId {
    @leads_within(stops, start, via, hops - 1) and not stops.has(via) and @edges(via).has(file)
  }
}

// Whether each file that has changed since the earlier graph is marked with a later revision.
pub spec fn ReExports.follows(self, earlier: ReExports) -> Bool {
  @revision >= earlier.revision and every file: FileId {
    @last_change(file) > earlier.revision
      or (@last_change(file) == earlier.last_change(file) and @edges(file) == earlier.edges(file))
  }
}

// Makes room for files with numbers under `count`.
pub fn ReExports.grow_to(edit self, count: Size) {
  claim @revision == old @revision
  claim every file: FileId { @edges(file) == (old self).edges(file) }
  claim every file: FileId { @last_change(file) == (old self).last_change(file) }

  @is_hub.grow_to(count, false)
  @changed_at.grow_to(count, 0)
}

pub inline fn ReExports.is_a_hub(self, file: FileId) -> Bool {
  claim result == (@edges(file).size > 0)

  @is_hub[u32(file)]
}

pub fn ReExports.targets_of(self, file: FileId) -> [FileId] {
  claim result == @edges(file)

  if @is_a_hub(file) { @targets[file][..] } else { [] }
}

pub inline fn ReExports.has_changed_since(self, file: FileId, revision: Int) -> Bool {
  claim result == (@last_change(file) > revision)

  @changed_at[u32(file)] > revision
}

pub fn ReExports.set(edit self, file: FileId, take targets: List<FileId>) {
  claim @edges(file) == old targets
  claim every other: FileId { other == file or @edges(other) == (old self).edges(other) }
  claim @follows(old self)

  if @targets_of(file) == targets { return }

  @revision += 1
  @changed_at[u32(file)] = @revision
  @is_hub[u32(file)] = not targets.is_empty()
  if targets.is_empty() { @targets.swap_remove(file) } else { @targets[file] = targets }
}

// For each file that's re-exported, the hubs that re-export it.
pub type Sources = Map<FileId, Set<FileId>>

pub spec fn is_source(sources: Sources, hub: FileId, file: FileId) -> Bool {
  sources.get(file) is some(hubs) and hubs.has(hub)
}

pub spec fn ReExports.has_sources(self, sources: Sources) -> Bool {
  every file: FileId {
    every hub: FileId { is_source(sources, hub, file) == @edges(hub).has(file) }
  }
}

pub fn ReExports.sources(self) -> Sources {
  claim @has_sources(result)

  var sources = Sources()
  for hub, files in @targets {
    invariant every file: FileId {
      every other: FileId {
        is_source(sources, other, file) == (not _rest.has(other) and @edges(other).has(file))
      }
    }

    add_source(edit sources, hub, files)
  }

  sources
}

fn add_source(edit sources: Sources, hub: FileId, files: [FileId]) {
  spec before = old sources

  claim every file: FileId {
    every other: FileId {
      is_source(sources, other, file)
        == (is_source(before, other, file) or (other == hub and files.has(file)))
    }
  }

  for _done, target in files {
    invariant every file: FileId {
      every other: FileId {
        is_source(sources, other, file)
          == (is_source(before, other, file) or (other == hub and files[.._done].has(file)))
      }
    }

    sources.get_or_insert(target, Set()).add(hub)
  }
}

// Returns `start` and the files that it leads to, without going on from any of the `stops`.
pub fn ReExports.reach(self, start: FileId, stops: Set<FileId>) -> BitSet {
  claim every file: FileId { result.has(u32(file)) == @leads(stops.keys(), start, file) }
  claim terminates

  var sweep = Sweep(self, start, proof_only(stops.keys()))
  while sweep.next_hub() is some(hub) {
    decreases sweep.turns_left()

    sweep.advance(self, is_stop: stops.has(hub))
  }

  sweep.finish()
}

// A search of the graph, which its caller takes forward one hub at a time.
pub type Sweep {
  seen: BitSet,
  // The start, and then the hubs as they're met. Those before `next` have had their turn.
  hubs: List<FileId>,
  next: Size = 0,
  pub readonly graph: ProofOnly<ReExports>,
  pub readonly start: ProofOnly<FileId>,
  pub readonly stops: ProofOnly<List<FileId>>,
}
  // No file has two turns, so none is read twice.
  claim @hubs.all_distinct(hub => hub)
  claim @next <= @hubs.size and @hubs.has(@start)
  claim every hub in @hubs {
    @seen.has(u32(hub)) and (hub == @start or @graph.targets.has(hub))
  }
  claim every number: Int {
    if @seen.has(number) { 0 <= number <= u32.max_value() }
  }
  // It has seen only what the start leads to, and has missed nothing so far.
  claim every file: FileId {
    if @seen.has(u32(file)) { @graph.leads(@stops, @start, file) }
  }
  claim every file: FileId {
    if @seen.has(u32(file)) and @graph.targets.has(file) { @hubs.has(file) }
  }
  claim every at in 0..@next {
    @stops.has(@hubs[at]) or every file in @graph.edges(@hubs[at]) { @seen.has(u32(file)) }
  }

pub fn Sweep.new(graph: ReExports, start: FileId, stops: ProofOnly<List<FileId>>) -> Sweep {
  claim identical(result.graph, graph), result.start == start, result.stops == stops

  var seen = BitSet()
  seen.add(u32(start))
  Sweep { seen, hubs: [start], graph: proof_only(graph), start: proof_only(start), stops }
}

// There's at most one turn for the start, and one for each of the graph's hubs.
pub spec fn Sweep.turns_left(self) -> Int {
  claim result >= 0 by {
    pigeonhole(@hubs, hub => hub, @graph.targets.keys() + [@start])
  }

  @graph.targets.size + 1 - @next
}

pub inline fn Sweep.next_hub(self) -> FileId? {
  claim if result is some(hub) { @graph.leads(@stops, @start, hub) }

  @hubs.get(@next)
}

// Gives the next hub its turn.
pub inline fn Sweep.advance(edit self, graph: ReExports, is_stop: Bool) {
  proved require identical(graph, @graph)
  proved require @next_hub() is some(hub) and is_stop == @stops.has(hub)
  claim identical(@graph, old @graph), @start == old @start, @stops == old @stops
  claim @turns_left() < (old self).turns_left()

  // It reads only the file whose turn it is, which has had none before and gets no other.
  claim before ReExports.targets_of(_, file) { (old @hubs).get(old @next) == file }
  claim ReExports.targets_of.calls.size <= 1
  claim (old @hubs).is_prefix_of(@hubs) and @next == old @next + 1

  hub = @hubs[@next]
  @next += 1
  if is_stop { return }

  proof leads_onward(graph, @stops, @start, hub)
  for at, file in graph.targets_of(hub) {
    invariant @hubs.all_distinct(other => other), (old @hubs).is_prefix_of(@hubs)
    invariant every other in @hubs {
      @seen.has(u32(other)) and (other == @start or graph.targets.has(other))
    }

    invariant every number: Int {
      if @seen.has(number) { 0 <= number <= u32.max_value() }
    }

    invariant every other: FileId {
      @seen.has(u32(other)) == ((old @seen).has(u32(other)) or graph.edges(hub)[..at].has(other))
    }

    invariant every other: FileId {
      if @seen.has(u32(other)) and graph.targets.has(other) { @hubs.has(other) }
    }

    if @seen.add(u32(file)) and graph.is_a_hub(file) { @hubs.push(file) }
  }
}

pub fn Sweep.finish(take self) -> BitSet {
  proved require @next_hub() is none
  claim every file: FileId { result.has(u32(file)) == @graph.leads(@stops, @start, file) }
  claim every number: Int {
    if result.has(number) { 0 <= number <= u32.max_value() }
  }

  proof leads_stay_in(@graph, @stops, @start, file => @seen.has(u32(file)))
  take @seen
}
