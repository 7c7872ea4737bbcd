// Facts about chains of named imports, and the steps behind laws.stet.

part of rules

spec fn Query.way_from(self, first: BindingId) -> Way {
  Way { project: @project, depth: @depth, first }
}

proof fn gets_there_in(way: Way, id: BindingId, hops: Hops) {
  claim if way.gets_within(id, hops.count) { way.gets_to(id) }
}

// Wherever a way starts, if it gets to an import, it gets to all that the import goes on to.
pub proof fn gets_onward(project: Project, depth: Depth, via: BindingId) {
  claim every first: BindingId {
    every id: BindingId {
      if Way { project, depth, first }.gets_to(via) and goes_on_to(project, depth, via, id) {
        Way { project, depth, first }.gets_to(id)
      }
    }
  } by {
    one_more_import(Way { project, depth, first }, via, id)
  }
}

proof fn one_more_import(way: Way, via: BindingId, id: BindingId) {
  require way.gets_to(via), goes_on_to(way.project, way.depth, via, id)
  claim way.gets_to(id)

  prove every hops: Hops {
    if way.gets_within(via, hops.count) { way.gets_to(id) }
  } by {
    gets_there_in(way, id, Hops { count: max(hops.count, 0) + 1 })
  }
}

// What's true of all that the site names, and is passed along each import, is true of all that it
// gets to.
pub proof fn gets_only_inside(query: Query, is_inside: fn(BindingId) -> Bool) {
  require every id: BindingId {
    if names(query.project, query.file, query.site, id) { is_inside(id) }
  }

  require every via: BindingId {
    every id: BindingId {
      if is_inside(via) and goes_on_to(query.project, query.depth, via, id) { is_inside(id) }
    }
  }

  claim every id: BindingId {
    if query.gets_to(id) { is_inside(id) }
  }

  prove every first: BindingId {
    every hops: Hops {
      every id: BindingId {
        if is_inside(first) and query.way_from(first).gets_within(id, hops.count) { is_inside(id) }
      }
    }
  } by {
    hops_get_only_inside(query.way_from(first), is_inside, hops.count)
  }
}

proof fn hops_get_only_inside(way: Way, is_inside: fn(BindingId) -> Bool, hops: Int) {
  require is_inside(way.first)
  require every via: BindingId {
    every id: BindingId {
      if is_inside(via) and goes_on_to(way.project, way.depth, via, id) { is_inside(id) }
    }
  }

  claim every id: BindingId {
    if way.gets_within(id, hops) { is_inside(id) }
  }

  decreases max(hops, 0)

  if hops > 0 { hops_get_only_inside(way, is_inside, hops - 1) }
}

spec fn Jump.way_from(self, first: BindingId) -> Way {
  Way { project: @project, depth: @depth, first }
}

pub proof fn starts_from_what_it_names(query: Query, firsts: List<BindingId>) {
  spec jump = Jump { project: query.project, depth: query.depth, firsts }

  require every id: BindingId {
    firsts.has(id) == names(query.project, query.file, query.site, id)
  }

  claim every id: BindingId { jump.gets_to(id) == query.gets_to(id) }
}

pub proof fn jump_gets_to_its_firsts(jump: Jump) {
  claim every id: BindingId {
    if jump.firsts.has(id) { jump.gets_to(id) }
  } by {
    gets_there_in(jump.way_from(id), id, Hops { count: 0 })
  }
}

// Whether its first bindings, and all that those in `done` go on to, are in one of the two lists.
pub spec fn Jump.misses_nothing(self, done: [BindingId], pending: [BindingId]) -> Bool {
  (every id: BindingId {
    if @firsts.has(id) { done.has(id) or pending.has(id) }
  })
    and every via in done {
      every id: BindingId {
        if goes_on_to(@project, @depth, via, id) { done.has(id) or pending.has(id) }
      }
    }
}

pub proof fn jump_gets_no_further(jump: Jump, done: [BindingId]) {
  require jump.misses_nothing(done, [])
  claim every id: BindingId {
    if jump.gets_to(id) { done.has(id) }
  }

  prove every first: BindingId {
    every hops: Hops {
      every id: BindingId {
        if done.has(first) and jump.way_from(first).gets_within(id, hops.count) { done.has(id) }
      }
    }
  } by {
    hops_get_only_inside(jump.way_from(first), met => done.has(met), hops.count)
  }
}

// Whether the query gets to all that any binding which it gets to goes on to.
spec fn Query.is_closed(self) -> Bool {
  every via: BindingId {
    if @gets_to(via) {
      every id: BindingId {
        if goes_on_to(@project, @depth, via, id) { @gets_to(id) }
      }
    }
  }
}

proof fn gets_is_closed(query: Query) {
  claim query.is_closed()

  prove every via: BindingId {
    if query.gets_to(via) {
      every id: BindingId {
        if goes_on_to(query.project, query.depth, via, id) { query.gets_to(id) }
      }
    }
  } by {
    gets_onward(query.project, query.depth, via)
  }
}

spec fn is_binding(project: Project, id: BindingId) -> Bool {
  project.contents(id.file).kind(id.site) is :declaration | :imported
}

pub proof fn offers_a_binding(project: Project, start: FileId, name: Word, id: BindingId) {
  about offers(project, start, name, id)
  claim if offers(project, start, name, id) { is_binding(project, id) }
}

// Whether a query from the binding gets to that binding, and to nothing that this one doesn't.
spec fn Query.passes_through(self, via: BindingId) -> Bool {
  @at(via).gets_to(via) and @at(via).is_closed() and every id: BindingId {
    if @at(via).gets_to(id) { @gets_to(id) }
  }
}

proof fn gets_by_way_of(query: Query, via: BindingId) {
  require query.gets_to(via)
  claim query.passes_through(via)

  gets_only_inside(query, id => is_binding(query.project, id))
  gets_is_closed(query)
  gets_only_inside(query.at(via), id => query.gets_to(id))
}

spec fn Query.gets_by_name(self, id: BindingId) -> Bool {
  any first: BindingId {
    names(@project, @file, @site, first) and @at(first).gets_to(id)
  }
}

pub proof fn gets_by_what_it_names(query: Query) {
  claim every id: BindingId { query.gets_to(id) == query.gets_by_name(id) }

  prove every first: BindingId {
    if names(query.project, query.file, query.site, first) { query.passes_through(first) }
  } by {
    gets_by_way_of(query, first)
  }

  gets_only_inside(query, id => query.gets_by_name(id))
}

spec fn Query.gets_past(self, binding: BindingId, id: BindingId) -> Bool {
  any next: BindingId {
    goes_on_to(@project, @depth, binding, next) and @at(next).gets_to(id)
  }
}

pub proof fn gets_from_binding(query: Query, binding: BindingId) {
  require binding == BindingId { file: query.file, site: query.site },
    is_binding(query.project, binding)
  claim every id: BindingId {
    query.gets_to(id) == (id == binding or query.gets_past(binding, id))
  }

  prove query.gets_to(binding)

  gets_is_closed(query)
  prove every next: BindingId {
    if goes_on_to(query.project, query.depth, binding, next) { query.passes_through(next) }
  } by {
    gets_by_way_of(query, next)
  }

  gets_only_inside(query, id => id == binding or query.gets_past(binding, id))
}

proof fn that_scope_decides(query: Query, scope: u32, given: BindingId) {
  require query.gets_out_to(scope), scope_gives(query.project, query.file, scope, query.site, given)
  claim every id: BindingId {
    names(query.project, query.file, query.site, id)
      == scope_gives(query.project, query.file, scope, query.site, id)
  }

  claim every id: BindingId {
    if names(query.project, query.file, query.site, id) { query.gets_to(id) }
  }

  decides_from(query, query.project.contents(query.file).home_scope(query.site), scope, given)
}

proof fn decides_from(query: Query, inner: Int, scope: u32, given: BindingId) {
  require has_clear_way(query.project, query.file, query.site, inner, scope)
  require scope_gives(query.project, query.file, scope, query.site, given)
  claim deciding_scope(query.project, query.file, inner, query.site) == scope
  decreases max(inner, 0)

  if inner != scope {
    prove every id: BindingId {
      not scope_gives(query.project, query.file, inner, query.site, id)
    }

    decides_from(query, query.project.contents(query.file).outer_scope(inner), scope, given)
  }
}

proof fn stays_in_its_file(query: Query) {
  require not query.project.contents(query.file).may_lead_outside(query.site)
  claim every id: BindingId {
    if query.gets_to(id) { id.file == query.file }
  }

  Query { project, file, site, .. } = query
  outline = project.contents(file)
  prove every id: BindingId {
    if names(project, file, site, id) { id.file == file and is_declaration(project, id) }
  } by {
    if outline.kind(site) == :use { use_names_own_declaration(project, file, site, id) }
  }

  gets_only_inside(query, id => id.file == file and is_declaration(project, id))
}

proof fn use_names_own_declaration(project: Project, file: FileId, use: Site, id: BindingId) {
  spec outline = project.contents(file)
  spec decider = deciding_scope(project, file, outline.home_scope(use), use)

  require outline.kind(use) == :use, not outline.may_lead_outside(use)
  require scope_gives(project, file, decider, use, id)

  claim id.file == file and is_declaration(project, id)

  prove every site in outline.first_wildcard..outline.site_count { outline.home_scope(site) == 0 }

  prove every site: Site {
    if binds(outline, outline.home_scope(site), use, site)
        and encloses(outline.parent_list(), outline.home_scope(site), outline.home_scope(use)) {
      decider >= outline.home_scope(site)
    }
  } by {
    decides_no_further_out(project, file, outline.home_scope(use), use, site)
  }
}

proof fn decides_no_further_out(project: Project, file: FileId, scope: Int, use: Site, site: Site) {
  spec outline = project.contents(file)
  spec outer = outline.home_scope(site)

  require binds(outline, outer, use, site), encloses(outline.parent_list(), outer, scope)

  claim scope >= outer and deciding_scope(project, file, scope, use) >= outer

  decreases max(scope, 0)

  if scope == outer {
    prove scope_gives(project, file, scope, use, BindingId { file, site })
  } else {
    decides_no_further_out(project, file, outline.outer_scope(scope), use, site)
  }
}
