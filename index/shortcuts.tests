import random

fn any_file(files: Int, edit rng: random.Rng) -> FileId { FileId(u32(rng.below(files))) }

// Some graphs have a long chain, or a file that most re-export, so that tracing back gives up.
fn any_graph(files: Int, edit rng: random.Rng) -> ReExports {
  var graph = ReExports()
  graph.grow_to(files)
  (has_chain, has_common, spread) = (rng.below(2) == 0, rng.below(2) == 0, 1 + rng.below(4))
  for at in 0..files {
    var targets = List.filled_by(rng.below(spread), _ => any_file(files, edit rng))
    if has_chain and at + 1 < files { targets.push(FileId(u32(at + 1))) }
    if has_common and at > 0 { targets.push(FileId(u32(files - 1))) }
    graph.set(FileId(u32(at)), targets)
  }

  graph
}

test "a shortcut leads to just the exporters that a search would" (seed: u64) {
  var rng = random.new(seed), shortcuts = Shortcuts()
  files = 2 + rng.below(3 * max_traced)
  graph = any_graph(files, edit rng)
  for _ in 0..40 {
    hub = any_file(min(files, 3), edit rng)
    var exporters = Set.of(List.filled_by(rng.below(5), _ => any_file(files, edit rng)))
    if rng.below(2) == 0 { exporters.add(FileId(u32(files - 1))) }
    exporters.swap_remove(hub)

    near = shortcuts.in_reach(graph, hub, exporters) else continue
    reached = graph.reach(hub, exporters)
    expect shortcuts.unhidden(graph, hub, Set.of(near))
      == exporters.keys().filter(file => reached.has(u32(file)))
  }
}

test "the hubs of a chain don't each get a search of their own" {
  files = 2000
  var graph = ReExports(), shortcuts = Shortcuts()
  graph.grow_to(files + 1)
  for at in 0..files { graph.set(FileId(u32(at)), [FileId(u32(at + 1))]) }
  for _ in 0..=few_names {
    for at in 0..files { _ = shortcuts.in_reach(graph, FileId(u32(at)), Set()) }
  }

  searched = shortcuts.reaches.values().sum(reach => reach.files.count())
  expect 0 < searched <= 4 * credit_per_step * files
}
