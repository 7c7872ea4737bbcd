// Why a shortcut leads to just the files that supply the name.

part of shortcuts

// Whether all that it has found is true of this graph.
pub spec fn Shortcuts.are_for(self, graph: ReExports) -> Bool {
  (every hub, reach in @reaches {
    every file: FileId { reach.files.has(u32(file)) == graph.leads([], hub, file) }
  }) and if @sources is some(sources) { graph.has_sources(sources) }
}

// Whether each hub that re-exports the file has been seen, or is one of the stops.
spec fn is_traced(sources: Sources, stops: Set<FileId>, seen: Set<FileId>, file: FileId) -> Bool {
  every hub: FileId {
    if is_source(sources, hub, file) { stops.has(hub) or seen.has(hub) }
  }
}

proof fn chains_go_back(graph: ReExports, stops: [FileId], file: FileId) {
  claim graph.leads(stops, file, file)
  claim every hub: FileId {
    if not stops.has(hub) {
      every next in graph.edges(hub) {
        if graph.leads(stops, next, file) { graph.leads(stops, hub, file) }
      }
    }
  } by {
    leads_by_first_hop(graph, stops, hub)
  }
}

proof fn a_hub_does_the_hiding(graph: ReExports, stops: [FileId], start: FileId) {
  claim every file: FileId {
    if graph.leads([], start, file) and not graph.leads(stops, start, file) {
      any hub in stops { hub != file and graph.edges(hub).size > 0 }
    }
  } by {
    some_stop_hides(graph, stops, start, file)
  }
}
