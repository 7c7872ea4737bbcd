// Facts about chains of re-exports.

part of re_exports

proof fn leads_in(graph: ReExports, stops: [FileId], start: FileId, file: FileId, hops: Hops) {
  claim if graph.leads_within(stops, start, file, hops.count) { graph.leads(stops, start, file) }
}

pub proof fn leads_to_itself(graph: ReExports, stops: [FileId], start: FileId) {
  claim graph.leads(stops, start, start)
}

pub proof fn leads_onward(graph: ReExports, stops: [FileId], start: FileId, via: FileId) {
  require graph.leads(stops, start, via), not stops.has(via)
  claim every file in graph.edges(via) { graph.leads(stops, start, file) }

  prove every hops: Hops {
    if graph.leads_within(stops, start, via, hops.count) {
      every file in graph.edges(via) { graph.leads(stops, start, file) }
    }
  } by {
    one_more_hop(graph, stops, start, via, hops.count)
  }
}

proof fn one_more_hop(graph: ReExports, stops: [FileId], start: FileId, via: FileId, hops: Int) {
  require graph.leads_within(stops, start, via, hops), not stops.has(via)
  claim every file in graph.edges(via) { graph.leads(stops, start, file) } by {
    leads_in(graph, stops, start, file, Hops { count: max(hops, 0) + 1 })
  }
}

// What's true of the start, and is passed along each re-export, is true of all that it leads to.
pub proof fn leads_stay_in(
  graph: ReExports,
  stops: [FileId],
  start: FileId,
  is_inside: fn(FileId) -> Bool,
) {
  require is_inside(start)
  require every via: FileId {
    if is_inside(via) and not stops.has(via) {
      every file in graph.edges(via) { is_inside(file) }
    }
  }

  claim every file: FileId {
    if graph.leads(stops, start, file) { is_inside(file) }
  }

  prove every hops: Hops {
    every file: FileId {
      if graph.leads_within(stops, start, file, hops.count) { is_inside(file) }
    }
  } by {
    hops_stay_in(graph, stops, start, is_inside, hops.count)
  }
}

proof fn hops_stay_in(
  graph: ReExports,
  stops: [FileId],
  start: FileId,
  is_inside: fn(FileId) -> Bool,
  hops: Int,
) {
  require is_inside(start)
  require every via: FileId {
    if is_inside(via) and not stops.has(via) {
      every file in graph.edges(via) { is_inside(file) }
    }
  }

  claim every file: FileId {
    if graph.leads_within(stops, start, file, hops) { is_inside(file) }
  }

  decreases max(hops, 0)

  if hops > 0 { hops_stay_in(graph, stops, start, is_inside, hops - 1) }
}

pub proof fn dead_end(graph: ReExports, stops: [FileId], start: FileId) {
  claim graph.leads(stops, start, start)
  claim if stops.has(start) or graph.edges(start).size == 0 {
    every file: FileId { graph.leads(stops, start, file) == (file == start) }
  } by {
    leads_stay_in(graph, stops, start, other => other == start)
  }
}

proof fn leads_is_closed(graph: ReExports, stops: [FileId], start: FileId) {
  claim graph.leads(stops, start, start)
  claim every via: FileId {
    if graph.leads(stops, start, via) and not stops.has(via) {
      every file in graph.edges(via) { graph.leads(stops, start, file) }
    }
  } by {
    leads_onward(graph, stops, start, via)
  }
}

pub proof fn stops_only_hide(graph: ReExports, stops: [FileId], start: FileId) {
  claim every file: FileId {
    if graph.leads(stops, start, file) { graph.leads([], start, file) }
  }

  leads_is_closed(graph, [], start)
  leads_stay_in(graph, stops, start, file => graph.leads([], start, file))
}

// Where a chain leads depends only on the files that it gets to.
pub proof fn leads_alike(
  a: ReExports,
  a_stops: [FileId],
  b: ReExports,
  b_stops: [FileId],
  start: FileId,
) {
  require every file: FileId {
    if a.leads(a_stops, start, file) {
      a.edges(file) == b.edges(file) and a_stops.has(file) == b_stops.has(file)
    }
  }

  claim every file: FileId {
    a.leads(a_stops, start, file) == b.leads(b_stops, start, file)
  }

  leads_is_closed(a, a_stops, start)
  leads_stay_in(
    a,
    a_stops,
    start,
    file => a.leads(a_stops, start, file) and b.leads(b_stops, start, file),
  )
  leads_stay_in(
    b,
    b_stops,
    start,
    file => a.leads(a_stops, start, file) and b.leads(b_stops, start, file),
  )
}

pub proof fn circle_leads_alike(graph: ReExports, a: FileId, b: FileId) {
  require graph.leads([], a, b), graph.leads([], b, a)
  claim every file: FileId { graph.leads([], a, file) == graph.leads([], b, file) }

  leads_by_way_of(graph, [], a, b)
  leads_by_way_of(graph, [], b, a)
}

// If the stops cut a file off, one of them is another hub on the way.
pub proof fn some_stop_hides(graph: ReExports, stops: [FileId], start: FileId, file: FileId) {
  require graph.leads([], start, file), not graph.leads(stops, start, file)
  claim any hub in stops {
    hub != file and graph.leads([], start, hub) and graph.edges(hub).size > 0
  }

  stops_only_hide(graph, stops, start)
  leads_is_closed(graph, stops, start)
  if not stops.any(hub => graph.leads(stops, start, hub) and graph.edges(hub).size > 0) {
    leads_stay_in(graph, [], start, other => graph.leads(stops, start, other))
  }
}

proof fn leads_by_way_of(graph: ReExports, stops: [FileId], start: FileId, via: FileId) {
  require graph.leads(stops, start, via)
  claim every file: FileId {
    if graph.leads(stops, via, file) { graph.leads(stops, start, file) }
  }

  leads_is_closed(graph, stops, start)
  leads_stay_in(graph, stops, via, file => graph.leads(stops, start, file))
}

spec fn leads_after_a_hop(graph: ReExports, stops: [FileId], start: FileId, file: FileId) -> Bool {
  any next in graph.edges(start) { graph.leads(stops, next, file) }
}

pub proof fn leads_by_first_hop(graph: ReExports, stops: [FileId], start: FileId) {
  require not stops.has(start)
  claim every file: FileId {
    graph.leads(stops, start, file)
      == (file == start or leads_after_a_hop(graph, stops, start, file))
  }

  leads_is_closed(graph, stops, start)
  prove every next in graph.edges(start) {
    graph.leads(stops, next, next) and every via: FileId {
      if graph.leads(stops, next, via) {
        graph.leads(stops, start, via)
          and (stops.has(via) or every file in graph.edges(via) { graph.leads(stops, next, file) })
      }
    }
  } by {
    leads_by_way_of(graph, stops, start, next)
  }

  leads_stay_in(
    graph,
    stops,
    start,
    file => file == start or leads_after_a_hop(graph, stops, start, file),
  )
}
