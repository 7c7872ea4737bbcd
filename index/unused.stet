// Finds the imports that a file doesn't need. An import is needed if it's a re-export, or if some
// use in the file gets its name from it. An open wildcard, which leads to a file that isn't in the
// index, is also needed if a use that can see it gets its name from nothing at all. A member isn't
// a use, and needs no import in its own file. A named import that a wildcard covers isn't needed
// either, unless deleting it, alone or with others, would change what its name means.

import bitset { BitSet }
import ../facts { Span }
import ./covered { find_covered, safe_to_delete }
import ./fates { Fates }
import ./imports { Imports }
import ./lookups { Lookups }
import ./nesting { Nesting }
import ./outline { NameNumber, Outline, ScopeId, ScopedName, Site }
import ./paths { FileId }
import ./project { Project }
import ./wildcards { LayerId, Wildcards }

pub fn find_unused_imports(project: Project, edit lookups: Lookups, file: FileId) -> List<Span> {
  proved require lookups.is_for(project)

  imports = Imports(project.outline(file))

  // Most files' wildcards needn't be grouped at all.
  if imports.are_all_at_top() and not imports.may_be_covered() {
    unused = unused_at_top(project, edit lookups, imports)
    return Fates(imports, unused).spans_to_delete()
  }

  var wildcards = Wildcards(project, file)
  var unused = if imports.are_all_at_top() {
    unused_at_top(project, edit lookups, imports)
  } else {
    unused_in_any_scope(project, edit lookups, imports, wildcards)
  }

  covered = find_covered(project, edit lookups, file, edit wildcards, unused)
  if not covered.is_empty() {
    // Holding some back only leaves fewer ways to delete the rest, so one round settles it.
    var at_most = copy unused
    for one in covered { at_most.add(one.site) }
    fates = Fates(imports, at_most)
    safe = safe_to_delete(project, edit lookups, file, covered, wildcards, fates)
    for site in safe { unused.add(site) }
  }

  Fates(imports, unused).spans_to_delete()
}

// When all the imports are at the top level, the outline already says which names get that far.
fn unused_at_top(project: Project, edit lookups: Lookups, imports: Imports) -> BitSet {
  proved require lookups.is_for(project)

  outline = imports.outline
  var unused = BitSet()
  if outline.free_name_count > 0 {
    for one in unused_wildcards_at_top(project, edit lookups, outline) { unused.add(one.site) }
  } else {
    // No use gets as far as the wildcards.
    for site in outline.first_wildcard..outline.site_count {
      if not outline.is_re_export(site) { unused.add(site) }
    }
  }

  imports.each_binding(site => {
    if not outline.is_needed_at_top(site) { unused.add(site) }
  })

  unused
}

// A wildcard may be asked for every name, so the file that it reads is unpacked just once.
data UnpackedWildcard { site: Site, start: FileId }

fn unused_wildcards_at_top(
  project: Project,
  edit lookups: Lookups,
  outline: Outline,
) -> List<UnpackedWildcard> {
  proved require lookups.is_for(project)

  var unused = List<UnpackedWildcard>()
  for site in outline.first_wildcard..outline.site_count {
    if outline.is_re_export(site) { continue }
    unused.push(UnpackedWildcard { site, start: outline.linked_file(site) })
  }

  // A name that nobody exports, as most files have, saves a search for one that nothing supplies.
  var has_builtin = false
  for at in 0..outline.free_name_count {
    if unused.is_empty() { break }
    name = project.hasher.word(outline.free_name(at))
    match project.exporters.candidates(name.hash) {
      :nobody => has_builtin = true
      :one(exporter) => {
        drop_suppliers(edit unused, start => lookups.is_supplier(project, start, exporter, name))
      }
      :rivals => {
        drop_suppliers(edit unused, start => not lookups.suppliers(project, start, name).is_empty())
      }
    }
  }

  closed = unused.filter(one => not lookups.is_open(project, one.start))
  if closed.size == unused.size { return unused }
  if has_builtin or has_unsupplied_name(project, edit lookups, outline) { closed } else { unused }
}

// `List.retain` is slower here, since it swaps a dropped item past each of those that follow it.
inline fn drop_suppliers(edit wildcards: List<UnpackedWildcard>, supplies: fn(FileId) -> Bool) {
  var kept = 0
  for at in 0..wildcards.size {
    one = wildcards[at]
    if supplies(one.start) { continue }
    wildcards[kept] = one
    kept += 1
  }

  wildcards.truncate(kept)
}

// Returns whether some use gets its name from nothing, given that no import is in an inner scope.
fn has_unsupplied_name(project: Project, edit lookups: Lookups, outline: Outline) -> Bool {
  proved require lookups.is_for(project)

  for at in 0..outline.free_name_count {
    name = project.hasher.word(outline.free_name(at))
    var site = outline.first_wildcard
    while site < outline.site_count
        and lookups.suppliers(project, outline.linked_file(site), name).is_empty() {
      site += 1
    }

    if site == outline.site_count { return true }
  }

  false
}

// A position among the binders.
type BinderId = u32

// Stands for all the bindings of one name in one scope. `outer` is the next one out for that name.
data Binder { scope: ScopeId, outer: BinderId?, is_used: Bool = false }

// Which bindings are in sight, as a pass goes through the scopes in the order of their nesting.
data Sight { nesting: Nesting, binders: List<Binder> = [], latest: List<BinderId?> }

// Returns the name's nearest binder, once those of the scopes that have ended are passed over.
fn Sight.nearest(edit self, name: NameNumber, position: Int) -> BinderId? {
  while @latest[name] is some(at) and @nesting.exits[@binders[at].scope] <= position {
    @latest[name] = @binders[at].outer
  }

  @latest[name]
}

fn Sight.bind(edit self, name: NameNumber, position: Int) -> BinderId {
  (scope, outer) = (@nesting.order[position], @nearest(name, position))
  if outer is some(same) and @binders[same].scope == scope { return same }

  @latest[name] = u32(@binders.size)
  @binders.push(Binder { scope, outer })
  u32(@binders.size - 1)
}

// One pass does all the uses, since searching outward from each would be slow where thousands of
// `let`s nest.
fn unused_in_any_scope(
  project: Project,
  edit lookups: Lookups,
  imports: Imports,
  wildcards: Wildcards,
) -> BitSet {
  proved require lookups.is_for(project)

  outline = imports.outline
  var sight = Sight { nesting: Nesting(), latest: List<BinderId?>.filled(outline.name_count, none) }
  sight.nesting.arrange(List.filled_by(outline.scope_count, scope => outline.parent(u32(scope))))
  var demand = Demand { last_asked: List<(LayerId, Bool)?>.filled(outline.name_count, none) }
  var binder_of = Map<Site, BinderId>()
  for position in 0..outline.scope_count {
    scope = sight.nesting.order[position]
    for (first, end) in [outline.declarations_in(scope), outline.imports_in(scope)] {
      for site in first..end {
        binder = sight.bind(outline.name_at(site), position)
        if outline.is_import(site) { binder_of[site] = binder }
      }
    }

    (first_use, use_end) = outline.uses_in(scope)
    for site in first_use..use_end {
      use = ScopedName { scope, name: outline.name_at(site) }
      nearest = sight.nearest(use.name, position)
      bound_in = nearest.map(at => sight.binders[at].scope)
      if demand.supply(project, edit lookups, outline, wildcards, use, bound_in) { continue }
      match nearest {
        some(at) => sight.binders[at].is_used = true
        none => demand.keep_open_ones(project, edit lookups, outline, wildcards, scope)
      }
    }
  }

  var unused = BitSet()
  imports.each_site(site => {
    is_used = match binder_of.get(site) {
      some(at) => sight.binders[at].is_used
      none => demand.used.has(site)
    }

    if not is_used and not outline.is_re_export(site) { unused.add(site) }
  })

  unused
}

// What the uses so far need of the wildcards.
data Demand {
  used: Set<Site> = Set(),
  // For each name, the layer that was last asked for it, and whether a wildcard supplied it.
  last_asked: List<(LayerId, Bool)?>,
  // The layers around the uses that get their name from nothing.
  in_doubt: BitSet = BitSet(),
}

// Returns whether a use gets its name from wildcards that are nearer than the scope that binds it,
// and marks them as used.
inline fn Demand.supply(
  edit self,
  project: Project,
  edit lookups: Lookups,
  outline: Outline,
  wildcards: Wildcards,
  use: ScopedName,
  bound_in: ScopeId?,
) -> Bool {
  proved require lookups.is_for(project)

  // Both scopes enclose the use, so the one that's earlier in the list is the outer one.
  first = wildcards.nearest_layer(use.scope) else return false
  if bound_in is some(inner) and inner >= wildcards.layers[first].scope { return false }
  if @last_asked[use.name] is some((asked, answer)) and asked == first { return answer }

  word = project.hasher.word(outline.name(use.name))
  if project.exporters.candidates(word.hash) == :nobody { return false }

  // Nested scopes often import from the same files, which needn't be asked again.
  var next: u32? = first, is_supplied = false, lacking = BitSet()
  while not is_supplied and next is some(at) {
    layer = wildcards.layers[at]
    if bound_in is some(inner) and inner >= layer.scope { break }
    for site in layer.first..layer.end {
      start = outline.linked_file(site)
      if lacking.has(u32(start)) { continue }
      if lookups.suppliers(project, start, word).is_empty() {
        lacking.add(u32(start))
      } else {
        @used.add(site)
        is_supplied = true
      }
    }

    next = layer.outer
  }

  @last_asked[use.name] = (first, is_supplied)
  is_supplied
}

// Marks the open wildcards around a use as used, since nothing is known to supply its name.
fn Demand.keep_open_ones(
  edit self,
  project: Project,
  edit lookups: Lookups,
  outline: Outline,
  wildcards: Wildcards,
  use_scope: ScopeId,
) {
  proved require lookups.is_for(project)

  // Once a layer has been done, so have those around it.
  var next = wildcards.nearest_layer(use_scope)
  while next is some(at) and @in_doubt.add(at) {
    layer = wildcards.layers[at]
    for site in layer.first..layer.end {
      if lookups.is_open(project, outline.linked_file(site)) { @used.add(site) }
    }

    next = layer.outer
  }
}
