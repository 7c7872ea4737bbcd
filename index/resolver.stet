// Works out which declarations one name leads to.

import ./lookups { Lookups }
import ./outline { Outline, Site, scopes_rise, sites_are_in_scope_order }
import ./paths { FileId }
import ./project { BindingId, Project }
import ./rules {
  Jump, Query, binds, deciding_scope, gets_onward, goes_on_to, jump_gets_no_further,
  jump_gets_to_its_firsts, means_module, names, offers, qualifier_gives, scope_gives,
  starts_from_what_it_names, stops_at, wildcard_gives,
}
import ./trail { Trail }
import ./words { Word }

// How far to follow named imports.
pub type Depth =
  // To what decides a name's spelling, which is a declaration or an alias.
  | origins
  | declarations

// Returns the bindings that a site leads to. Each is visited once, so a circle of imports ends.
pub fn resolve(
  project: Project,
  edit lookups: Lookups,
  file: FileId,
  site: Site,
  depth: Depth,
) -> List<BindingId> {
  spec query = Query { project, file, site, depth }

  proved require lookups.is_for(project)
  claim every id: BindingId { result.has(id) == query.means(id) }
  claim result.all_distinct(id => id)
  claim terminates

  var named = List<BindingId>()
  match project.outline(file).kind(site) {
    :use => add_visible(project, edit lookups, file, site, edit named)
    :source => add_imported(project, edit lookups, file, site, edit named)
    :member => named = named_by_member(project, edit lookups, file, site)
    :declaration | :imported => named.push(BindingId { file, site })
    :wildcard => panic("a wildcard isn't a name")
  }

  proof starts_from_what_it_names(query, named)
  follow_imports(project, edit lookups, depth, named)
}

// Does the rest of that job, given the bindings to start from.
pub fn follow_imports(
  project: Project,
  edit lookups: Lookups,
  depth: Depth,
  take pending: List<BindingId>,
) -> List<BindingId> {
  spec jump = Jump { project, depth, firsts: old pending }

  proved require lookups.is_for(project)
  claim every id: BindingId { result.has(id) == jump.means(id) }
  claim result.all_distinct(id => id)

  proof jump_gets_to_its_firsts(jump)

  // An import can only lead to an export, and there are only so many of those.
  spec candidates = pending + project.all_exports()
  var seen = Set<BindingId>(), meant = List<BindingId>(), trail = Trail()
  while pending.pop() is some(id) {
    decreases (max(candidates.size - seen.size, 0), pending.size)
    invariant every met in pending { jump.gets_to(met) and candidates.has(met) }
    invariant every met in seen { jump.gets_to(met) and candidates.has(met) }
    invariant jump.misses_nothing(seen.keys(), pending)
    invariant every met: BindingId {
      meant.has(met) == (seen.has(met) and stops_at(project, depth, met))
    }

    invariant meant.all_distinct(met => met)
    invariant trail.is_complete(project)
    invariant every met: BindingId {
      if trail.has_given(project, met) { seen.has(met) or pending.has(met) }
    }

    // Most names lead straight to one declaration, and needn't pay for a set.
    outline = project.outline(id.file)
    is_declaration = outline.kind(id.site) == :declaration
    if is_declaration and pending.is_empty() and meant.is_empty() {
      proof jump_gets_no_further(jump, seen.keys() + [id])
      return [id]
    }

    if not seen.add(id) { continue }
    proof pigeonhole(seen.keys(), met => met, candidates)
    proof gets_onward(project, depth, id)
    if is_declaration or (depth == :origins and outline.chooses_its_name(id.site)) {
      meant.push(id)
      continue
    }

    source = outline.source_of(id.site)
    (start, name) = (outline.linked_file(source), project.name_at(id.file, source))
    prove every met: BindingId {
      goes_on_to(project, depth, id, met) == offers(project, start, name, met)
    }

    if trail.count_import(name) {
      add_exports(project, edit lookups, start, name, edit pending)
    } else {
      trail.add_exports(project, start, name, edit pending)
    }
  }

  proof jump_gets_no_further(jump, seen.keys())
  meant
}

// Returns the bindings that a member names. It works forward from the first name of its qualified
// use, which may be thousands of members back.
fn named_by_member(
  project: Project,
  edit lookups: Lookups,
  file: FileId,
  member: Site,
) -> List<BindingId> {
  proved require lookups.is_for(project), project.contents(file).kind(member) == :member
  claim every id: BindingId { result.has(id) == names(project, file, member, id) }

  outline = project.outline(file)
  var next = member, qualifier = outline.qualifier(member)
  while outline.kind(qualifier) != :use {
    decreases next
    invariant outline.first_member <= next <= member, qualifier == outline.qualifier_site(next)
    invariant qualifier < outline.first_source or outline.first_member <= qualifier == next - 1
    invariant are_in_a_row(outline, next, member)

    (next, qualifier) = (qualifier, outline.qualifier(qualifier))
  }

  var named = List<BindingId>()
  add_visible(project, edit lookups, file, qualifier, edit named)
  loop {
    decreases member - next
    invariant outline.first_member <= next <= member, qualifier == outline.qualifier_site(next)

    // The members that are left follow one another, so counting up gets to the last.
    invariant qualifier < next, are_in_a_row(outline, next, member)

    // Each turn starts from what the next member's qualifier names.
    invariant every id: BindingId { named.has(id) == names(project, file, qualifier, id) }

    proof starts_from_what_it_names(
      Query { project, file, site: qualifier, depth: :declarations },
      named,
    )
    meant = follow_imports(project, edit lookups, :declarations, named)
    named = offered_by_modules(project, edit lookups, file, next, meant)
    if next == member { return named }
    (next, qualifier) = (next + 1, next)
  }
}

// Whether each member after `first`, up to `last`, is qualified by the one before it.
spec fn are_in_a_row(outline: Outline, first: Site, last: Site) -> Bool {
  every site: Site {
    if first < site <= last { outline.qualifier_site(site) == site - 1 }
  }
}

// Returns the bindings that a member names, given the declarations that its qualifier means.
fn offered_by_modules(
  project: Project,
  edit lookups: Lookups,
  file: FileId,
  member: Site,
  meant: [BindingId],
) -> List<BindingId> {
  spec site = project.contents(file).qualifier_site(member)
  spec qualifier = Query { project, file, site, depth: :declarations }

  proved require lookups.is_for(project), site < member
  proved require every id: BindingId { meant.has(id) == qualifier.means(id) }
  claim every id: BindingId { result.has(id) == qualifier_gives(project, file, member, id) }

  (modules, name) = (project.module_files(meant), project.name_at(file, member))
  prove every start: FileId {
    modules.has(start) == means_module(project, file, site, start)
  }

  var found = List<BindingId>()
  for _done, start in modules {
    invariant every id: BindingId {
      found.has(id) == any earlier in modules[.._done] { offers(project, earlier, name, id) }
    }

    add_exports(project, edit lookups, start, name, edit found)
  }

  found
}

// The nearest scope that has the name supplies it, by its own bindings or else by its wildcards.
fn add_visible(
  project: Project,
  edit lookups: Lookups,
  file: FileId,
  use: Site,
  edit found: List<BindingId>,
) {
  proved require lookups.is_for(project)
  proved require found.is_empty(), project.contents(file).kind(use) == :use
  claim every id: BindingId { found.has(id) == names(project, file, use, id) }

  outline = project.outline(file)
  var sites = List<Site>()
  outline.find_sites_numbered(outline.name_at(use), edit sites)
  first_declaration = sites.partition_point(site => site < outline.first_declaration)
  first_imported = sites.partition_point(site => site < outline.first_imported)

  // Each of these is in the order of its scopes, and is read backward as the search moves outward.
  var declarations = sites[first_declaration..first_imported], imports = sites[first_imported..]
  var wildcard_end = outline.site_count, scope = outline.scope_of(use)
  proof sites_are_in_scope_order(outline, declarations, :declaration)
  proof sites_are_in_scope_order(outline, imports, :imported)
  spec decider = deciding_scope(project, file, scope, use)
  prove every id: BindingId {
    names(project, file, use, id) == scope_gives(project, file, decider, use, id)
  }

  loop {
    decreases scope
    invariant found.is_empty()
    invariant deciding_scope(project, file, scope, use) == decider
    invariant outline.is_in_scope_order(declarations), outline.is_in_scope_order(imports)
    invariant every site: Site {
      if outline.home_scope(site) <= scope {
        (declarations.has(site) or imports.has(site))
          == binds(outline, outline.home_scope(site), use, site)
      }
    }

    invariant has_passed(outline, wildcard_end, scope + 1)

    declarations = add_in_scope(outline, file, declarations, scope, edit found)
    imports = add_in_scope(outline, file, imports, scope, edit found)
    prove every site: Site {
      found.has(BindingId { file, site }) == binds(outline, scope, use, site)
    }

    prove if found.first() is some(id) { binds(outline, scope, use, id.site) }
    if found.is_empty() {
      wildcard_end =
        add_from_wildcards(project, edit lookups, file, use, scope, wildcard_end, edit found)
    }

    prove every id: BindingId { found.has(id) == scope_gives(project, file, scope, use, id) }
    prove if found.first() is some(id) {
      scope_gives(project, file, scope, use, id) and decider == scope
    }

    prove if scope == 0 { decider == scope }
    if not found.is_empty() or scope == 0 { return }
    scope = outline.parent(scope)
  }
}

// Adds the bindings that are in this scope, and returns those in earlier ones.
fn add_in_scope(
  outline: Outline,
  file: FileId,
  bindings: [Site],
  scope: u32,
  edit found: List<BindingId>,
) -> [Site] {
  from bindings
  proved require outline.is_in_scope_order(bindings)
  claim outline.is_in_scope_order(result)
  claim every site: Site {
    result.has(site) == (bindings.has(site) and outline.home_scope(site) < scope)
  }

  claim every id: BindingId {
    found.has(id)
      == ((old found).has(id)
        or (id.file == file and bindings.has(id.site) and outline.home_scope(id.site) == scope))
  }

  for at, site in reverse bindings {
    invariant every done in bindings[at..] { outline.home_scope(done) >= scope }
    invariant every id: BindingId {
      found.has(id)
        == ((old found).has(id)
          or (id.file == file
            and bindings[at..].has(id.site)
            and outline.home_scope(id.site) == scope))
    }

    own_scope = outline.scope_of(site)
    if own_scope < scope { return bindings[..at + 1] }
    if own_scope == scope { found.push(BindingId { file, site }) }
  }

  bindings[..0]
}

// Whether the wildcards from `end` on are all in this scope or later ones.
spec fn has_passed(outline: Outline, end: Site, scope: Int) -> Bool {
  outline.first_wildcard <= end <= outline.site_count
    and every wildcard in end..outline.site_count { outline.home_scope(wildcard) >= scope }
}

// Adds what this scope's wildcards offer, and returns where those of earlier scopes end.
inline fn add_from_wildcards(
  project: Project,
  edit lookups: Lookups,
  file: FileId,
  use: Site,
  scope: u32,
  wildcard_end: Site,
  edit found: List<BindingId>,
) -> Site {
  proved require lookups.is_for(project), found.is_empty()
  proved require has_passed(project.contents(file), wildcard_end, scope + 1)
  claim has_passed(project.contents(file), result, scope)
  claim every id: BindingId {
    found.has(id) == any wildcard: Site { wildcard_gives(project, file, scope, use, wildcard, id) }
  }

  outline = project.outline(file)
  var end = wildcard_end
  while end > outline.first_wildcard and outline.scope_of(end - 1) >= scope {
    invariant has_passed(outline, end, scope)
    invariant every id: BindingId {
      found.has(id) == any wildcard: Site {
        wildcard >= end and wildcard_gives(project, file, scope, use, wildcard, id)
      }
    }

    end -= 1
    if outline.scope_of(end) == scope {
      add_exports(
        project,
        edit lookups,
        outline.linked_file(end),
        project.name_at(file, use),
        edit found,
      )
    }
  }

  prove every wildcard in outline.first_wildcard..end { outline.home_scope(wildcard) < scope } by {
    scopes_rise(outline, wildcard, u32(end - 1))
  }

  end
}

fn add_imported(
  project: Project,
  edit lookups: Lookups,
  file: FileId,
  source: Site,
  edit found: List<BindingId>,
) {
  proved require lookups.is_for(project)
  claim has_added_offers(
    found,
    old found,
    project,
    project.contents(file).link_target(source),
    project.word_at(file, source),
  )

  start = project.outline(file).linked_file(source)
  add_exports(project, edit lookups, start, project.name_at(file, source), edit found)
}

// Adds the bindings that someone gets by importing a name from `start`.
fn add_exports(
  project: Project,
  edit lookups: Lookups,
  start: FileId,
  name: Word,
  edit found: List<BindingId>,
) {
  proved require lookups.is_for(project)
  claim has_added_offers(found, old found, project, start, name)

  suppliers = lookups.suppliers(project, start, name)
  for _done, file in suppliers {
    invariant every id: BindingId {
      found.has(id)
        == ((old found).has(id)
          or (suppliers[.._done].has(id.file)
            and project.contents(id.file).exports_site(name, id.site)))
    }

    project.outline(file).add_exports(name, edit found, site => BindingId { file, site })
  }
}

spec fn has_added_offers(
  found: [BindingId],
  before: [BindingId],
  project: Project,
  start: FileId,
  name: Word,
) -> Bool {
  (every id: BindingId {
    found.has(id) == (before.has(id) or offers(project, start, name, id))
  }) and every id in found { before.has(id) or project.all_exports().has(id) }
}
