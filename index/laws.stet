// What the spec promises, in its own terms. These follow from the rules, so that a slip in those
// would show here.

part of rules

// Whether `outer` is this scope or encloses it, and no scope on the way there declares the use's
// name, imports it, or has a wildcard that offers it.
spec fn has_clear_way(project: Project, file: FileId, use: Site, scope: Int, outer: Int) -> Bool {
  decreases max(scope, 0)

  outline = project.contents(file)
  if scope == outer { return true }
  0 < scope < outline.scope_count
    and (every site: Site { not binds(outline, scope, use, site) })
    and (every site: Site {
      every id: BindingId { not wildcard_gives(project, file, scope, use, site, id) }
    })
    and has_clear_way(project, file, use, outline.outer_scope(scope), outer)
}

// Whether the query is about a use that nothing nearer than this scope gives a meaning.
spec fn Query.gets_out_to(self, scope: Int) -> Bool {
  outline = @project.contents(@file)
  outline.kind(@site) == :use
    and has_clear_way(@project, @file, @site, outline.home_scope(@site), scope)
}

// A use means the nearest enclosing declaration. Nothing further out competes with it, and nor does
// a wildcard beside it. Only another binding of the name in the same scope can.
pub proof fn the_nearest_declaration_wins(query: Query, scope: u32, site: Site) {
  spec outline = query.project.contents(query.file)
  spec declaration = BindingId { file: query.file, site }

  require outline.kind(site) == :declaration, binds(outline, scope, query.site, site)
  require query.gets_out_to(scope)

  claim query.means(declaration)
  claim if every other: Site {
    other == site or not binds(outline, scope, query.site, other)
  } {
    every id: BindingId { query.means(id) == (id == declaration) }
  } by {
    gets_only_inside(query, met => names(query.project, query.file, query.site, met))
  }

  that_scope_decides(query, scope, declaration)
}

// If two wildcards of the nearest scope that has the name offer different declarations, the use
// means both, so that neither is picked.
pub proof fn competing_wildcards_are_ambiguous(
  query: Query,
  scope: u32,
  one: (Site, BindingId),
  other: (Site, BindingId),
) {
  spec project = query.project

  require query.gets_out_to(scope)
  require every site: Site {
    not binds(project.contents(query.file), scope, query.site, site)
  }

  require wildcard_gives(project, query.file, scope, query.site, one.0, one.1)
  require wildcard_gives(project, query.file, scope, query.site, other.0, other.1)
  require one.1 != other.1, is_declaration(project, one.1), is_declaration(project, other.1)

  claim query.means(one.1) and query.means(other.1) and query.is_ambiguous()

  prove scope_gives(project, query.file, scope, query.site, other.1)
  that_scope_decides(query, scope, one.1)
}

// If a member's qualifier means one module, the member means just what an import of its name from
// that file does, wherever that import is written. No scope around either has any say.
pub proof fn a_member_means_what_an_import_does(member: Query, whole: BindingId, named: Query) {
  spec project = member.project
  spec site = project.contents(member.file).qualifier_site(member.site)
  spec qualifier = Query { ..member, site, depth: :declarations }
  spec start = project.contents(named.file).link_target(named.site)

  require identical(named.project, project), named.depth == member.depth
  require project.contents(member.file).kind(member.site) == :member, site < member.site
  require every id: BindingId { qualifier.means(id) == (id == whole) }
  require project.contents(whole.file).module_target(whole.site) == start
  require project.contents(named.file).kind(named.site) == :source
  require project.word_at(named.file, named.site) == project.word_at(member.file, member.site)

  claim every id: BindingId { member.means(id) == named.means(id) }

  prove every other: FileId {
    means_module(project, member.file, site, other) == (other == start)
  } by {
    unfold means_module(project, member.file, site, other)
  }

  prove every id: BindingId {
    names(project, member.file, member.site, id) == names(project, named.file, named.site, id)
  } by {
    unfold names(project, member.file, member.site, id)
  }

  gets_by_what_it_names(named)
}

// If a name leads to anything in another file, the filter that uses and renames go by has its file.
pub proof fn the_filter_skips_no_file(query: Query, id: BindingId) {
  spec project = query.project

  require query.gets_to(id), id.file != query.file

  claim project.mentions.has(query.file, project.word_at(query.file, query.site).hash)

  if not project.contents(query.file).may_lead_outside(query.site) { stays_in_its_file(query) }
}
