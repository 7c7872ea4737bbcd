// Facts about chains of re-exports.

part of re_exports

proof fn leads_in(graph: ReExports, stops: [FileId], start: FileId, file: FileId, hops: Hops) {
  claim if graph.leads_within(stops, start, file, hops.count) { graph.leads(stops, start, file) }

  unfold graph.leads(stops, start, file)
}

pub proof fn leads_to_itself(graph: ReExports, stops: [FileId], start: FileId) {
  claim graph.leads(stops, start, start)

  leads_in(graph, stops, start, start, Hops { count: 0 })
}

pub proof fn leads_onward(graph: ReExports, stops: [FileId], start: FileId, via: FileId) {
  require graph.leads(stops, start, via), not stops.has(via)
  claim every file in graph.edges(via) { graph.leads(stops, start, file) }

  prove every hops: Hops {
    if graph.leads_within(stops, start, via, hops.count) {
      every file in graph.edges(via) { graph.leads(stops, start, file) }
    }
  } by {
    one_more_hop(graph, stops, start, via, hops.count)
  }
}

proof fn one_more_hop(graph: ReExports, stops: [FileId], start: FileId, via: FileId, hops: Int) {
  require graph.leads_within(stops, start, via, hops), not stops.has(via)
  claim every file in graph.edges(via) { graph.leads(stops, start, file) } by {
    leads_in(graph, stops, start, file, Hops { count: max(hops, 0) + 1 })
  }
}

// What's true of the start, and is passed along each re-export, is true of all that it leads to.
pub proof fn leads_stay_in(
  graph: ReExports,
  stops: [FileId],
  start: FileId,
  is_inside: fn(FileId) -> Bool,
) {
  require is_inside(start)
  require every via: FileId {
    if is_inside(via) and not stops.has(via) {
      every file in graph.edges(via) { is_inside(file) }
    }
  }

  claim every file: FileId {
    if graph.leads(stops, start, file) { is_inside(file) }
  }

  prove every hops: Hops {
    every file: FileId {
      if graph.leads_within(stops, start, file, hops.count) { is_inside(file) }
    }
  } by {
    hops_stay_in(graph, stops, start, is_inside, hops.count)
  }
}

proof fn hops_stay_in(
  graph: ReExports,
  stops: [FileId],
  start: FileId,
  is_inside: fn(FileId) -> Bool,
  hops: Int,
) {
  require is_inside(start)
  require every via: FileId {
    if is_inside(via) and not stops.has(via) {
      every file in graph.edges(via) { is_inside(file) }
    }
  }

  claim every file: FileId {
    if graph.leads_within(stops, start, file, hops) { is_inside(file) }
  }

  decreases max(hops, 0)

  if hops > 0 { hops_stay_in(graph, stops, start, is_inside, hops - 1) }
}
