// Facts about chains of named imports.

part of rules

proof fn gets_there_in(query: Query, id: BindingId, hops: Hops) {
  claim if query.gets_within(id, hops.count) { query.gets_to(id) }

  unfold query.gets_to(id)
}

pub proof fn gets_to_what_it_names(query: Query) {
  claim every id: BindingId {
    if names(query.project, query.file, query.site, id) { query.gets_to(id) }
  } by {
    gets_there_in(query, id, Hops { count: 0 })
  }
}

pub proof fn gets_onward(query: Query, via: BindingId) {
  require query.gets_to(via)
  claim every id: BindingId {
    if goes_on_to(query.project, query.depth, via, id) { query.gets_to(id) }
  }

  prove every hops: Hops {
    if query.gets_within(via, hops.count) {
      every id: BindingId {
        if goes_on_to(query.project, query.depth, via, id) { query.gets_to(id) }
      }
    }
  } by {
    one_more_import(query, via, hops.count)
  }
}

proof fn one_more_import(query: Query, via: BindingId, hops: Int) {
  require query.gets_within(via, hops)
  claim every id: BindingId {
    if goes_on_to(query.project, query.depth, via, id) { query.gets_to(id) }
  } by {
    gets_there_in(query, id, Hops { count: max(hops, 0) + 1 })
  }
}

// Whether all that the site names, and all that the bindings in `done` go on to, is in one of the
// two lists.
pub spec fn Query.misses_nothing(self, done: [BindingId], pending: [BindingId]) -> Bool {
  (every id: BindingId {
    if names(@project, @file, @site, id) { done.has(id) or pending.has(id) }
  })
    and every via in done {
      every id: BindingId {
        if goes_on_to(@project, @depth, via, id) { done.has(id) or pending.has(id) }
      }
    }
}

pub proof fn gets_no_further(query: Query, done: [BindingId]) {
  require query.misses_nothing(done, [])
  claim every id: BindingId {
    if query.gets_to(id) { done.has(id) }
  }

  prove every hops: Hops {
    every id: BindingId {
      if query.gets_within(id, hops.count) { done.has(id) }
    }
  } by {
    hops_get_no_further(query, done, hops.count)
  }
}

proof fn hops_get_no_further(query: Query, done: [BindingId], hops: Int) {
  require query.misses_nothing(done, [])
  claim every id: BindingId {
    if query.gets_within(id, hops) { done.has(id) }
  }

  decreases max(hops, 0)

  if hops > 0 { hops_get_no_further(query, done, hops - 1) }
}
