// Finds the imports that a file doesn't need. An import is needed if it's a re-export, or if some
// use in the file gets its name from it. An open wildcard, which leads to a file that isn't in the
// index, is also needed if a use that can see it gets its name from nothing at all. A member isn't
// a use, and needs no import in its own file. A named import that a wildcard covers isn't needed
// either, unless deleting it, alone or with others, would change what its name means.

import bitset { BitSet }
import ../facts { Span }
import ./covered { find_covered, safe_to_delete }
import ./fates { Fates }
import ./imports { Imports }
import ./lookups { Lookups }
import ./nesting { Nesting }
import ./outline { Outline, Site }
import ./paths { FileId }
import ./project { Project }

pub fn find_unused_imports(project: Project, edit lookups: Lookups, file: FileId) -> List<Span> {
  proved require lookups.is_for(project)

  outline = project.outline(file)
  imports = Imports(outline)
  var unused = if imports.are_all_at_top() {
    unused_at_top(project, edit lookups, outline, imports)
  } else {
    unused_in_any_scope(project, edit lookups, outline, imports)
  }

  covered = find_covered(project, edit lookups, file, unused)
  if not covered.is_empty() {
    // Holding some back only leaves fewer ways to delete the rest, so one round settles it.
    var at_most = copy unused
    for one in covered { at_most.add(one.site) }
    fates = Fates(outline, imports, at_most)
    for site in safe_to_delete(project, edit lookups, file, covered, fates) { unused.add(site) }
  }

  Fates(outline, imports, unused).spans_to_delete()
}

// When all the imports are at the top level, the outline already says which names get that far.
fn unused_at_top(
  project: Project,
  edit lookups: Lookups,
  outline: Outline,
  imports: Imports,
) -> BitSet {
  proved require lookups.is_for(project)

  var unused = BitSet()
  for site in unused_wildcards_at_top(project, edit lookups, outline) { unused.add(site) }
  imports.each_binding(site => {
    if not outline.is_used_from_top(site) and not outline.is_re_export(site) { unused.add(site) }
  })

  unused
}

fn unused_wildcards_at_top(
  project: Project,
  edit lookups: Lookups,
  outline: Outline,
) -> List<Site> {
  proved require lookups.is_for(project)

  var unused = List<Site>()
  for site in outline.first_wildcard..outline.site_count {
    if not outline.is_re_export(site) { unused.push(site) }
  }

  // A name that nobody exports, as most files have, saves a search for one that nothing supplies.
  var has_builtin = false
  for at in 0..outline.free_name_count {
    if unused.is_empty() { break }
    name = project.hasher.word(outline.free_name(at))
    match project.exporters.candidates(name.hash) {
      :nobody => has_builtin = true
      :one(exporter) => {
        unused.retain(
          site => not lookups.is_supplier(project, outline.linked_file(site), exporter, name)
        )
      }
      :rivals => {
        unused.retain(
          site => lookups.suppliers(project, outline.linked_file(site), name).is_empty()
        )
      }
    }
  }

  if outline.free_name_count > 0 {
    closed = unused.filter(site => not lookups.is_open(project, outline.linked_file(site)))
    if closed.size < unused.size
        and (has_builtin or has_unsupplied_name(project, edit lookups, outline)) {
      unused = closed
    }
  }

  unused
}

// Returns whether some use gets its name from nothing, given that no import is in an inner scope.
fn has_unsupplied_name(project: Project, edit lookups: Lookups, outline: Outline) -> Bool {
  proved require lookups.is_for(project)

  for at in 0..outline.free_name_count {
    name = project.hasher.word(outline.free_name(at))
    var site = outline.first_wildcard
    while site < outline.site_count
        and lookups.suppliers(project, outline.linked_file(site), name).is_empty() {
      site += 1
    }

    if site == outline.site_count { return true }
  }

  false
}

// Stands for all the bindings of one name in one scope. `outer` is the next one out for that name.
data Binder { scope: u32, outer: u32?, is_used: Bool = false }

// Which bindings are in sight, as a pass goes through the scopes in the order of their nesting.
data Sight { nesting: Nesting, binders: List<Binder> = [], latest: List<u32?> }

// Returns the name's nearest binder, once those of the scopes that have ended are passed over.
fn Sight.nearest(edit self, name: u32, position: Int) -> u32? {
  while @latest[name] is some(at) and @nesting.exits[@binders[at].scope] <= position {
    @latest[name] = @binders[at].outer
  }

  @latest[name]
}

fn Sight.bind(edit self, name: u32, position: Int) -> u32 {
  (scope, outer) = (@nesting.order[position], @nearest(name, position))
  if outer is some(same) and @binders[same].scope == scope { return same }

  @latest[name] = u32(@binders.size)
  @binders.push(Binder { scope, outer })
  u32(@binders.size - 1)
}

// One pass does all the uses, since searching outward from each would be slow where thousands of
// `let`s nest.
fn unused_in_any_scope(
  project: Project,
  edit lookups: Lookups,
  outline: Outline,
  imports: Imports,
) -> BitSet {
  proved require lookups.is_for(project)

  var sight = Sight { nesting: Nesting(), latest: List<u32?>.filled(outline.name_count, none) }
  sight.nesting.arrange(List.filled_by(outline.scope_count, scope => outline.parent(u32(scope))))
  var wildcards = Wildcards(outline), binder_of = Map<Site, u32>()
  for position in 0..outline.scope_count {
    scope = sight.nesting.order[position]
    for (first, end) in [outline.declarations_in(scope), outline.imports_in(scope)] {
      for site in first..end {
        binder = sight.bind(outline.name_at(site), position)
        if outline.is_import(site) { binder_of[site] = binder }
      }
    }

    (first_use, use_end) = outline.uses_in(scope)
    for site in first_use..use_end {
      name = outline.name_at(site)
      nearest = sight.nearest(name, position)
      bound_in = nearest.map(at => sight.binders[at].scope)
      if wildcards.supply(project, edit lookups, outline, name, scope, bound_in) { continue }
      match nearest {
        some(at) => sight.binders[at].is_used = true
        none => wildcards.keep_open_ones(project, edit lookups, outline, scope)
      }
    }
  }

  var unused = BitSet()
  imports.each_site(site => {
    is_used = match binder_of.get(site) {
      some(at) => sight.binders[at].is_used
      none => wildcards.used.has(site)
    }

    if not is_used and not outline.is_re_export(site) { unused.add(site) }
  })

  unused
}

// A scope that has wildcards. `outer` is the position of the next such scope around it.
data Layer { scope: u32, first: Site, end: Site, outer: u32?, has_unsupplied_use: Bool = false }

data Wildcards {
  layers: List<Layer>,
  // For each scope, its own layer, or else the nearest one around it.
  nearest_layers: List<u32?>,
  // For each name, the layer that was last asked for it, and whether a wildcard supplied it.
  last_asked: List<(u32, Bool)?>,
  used: Set<Site> = Set(),
}

fn Wildcards.new(outline: Outline) -> Wildcards {
  var layers = List<Layer>(), nearest_layers = List<u32?>()
  for scope in 0..outline.scope_count {
    outer = if scope == 0 { none } else { nearest_layers[outline.parent(scope)] }
    (first, end) = outline.wildcards_in(scope)
    if first == end {
      nearest_layers.push(outer)
    } else {
      nearest_layers.push(u32(layers.size))
      layers.push(Layer { scope, first, end, outer })
    }
  }

  last_asked = List<(u32, Bool)?>.filled(outline.name_count, none)
  Wildcards { layers, nearest_layers, last_asked }
}

// Returns whether a use gets its name from wildcards that are nearer than the scope that binds it,
// and marks them as used.
fn Wildcards.supply(
  edit self,
  project: Project,
  edit lookups: Lookups,
  outline: Outline,
  name: u32,
  use_scope: u32,
  bound_in: u32?,
) -> Bool {
  proved require lookups.is_for(project)

  // Both scopes enclose the use, so the one that's earlier in the list is the outer one.
  first = @nearest_layers[use_scope] else return false
  if bound_in is some(inner) and inner >= @layers[first].scope { return false }
  if @last_asked[name] is some((asked, answer)) and asked == first { return answer }

  word = project.hasher.word(outline.name(name))
  if project.exporters.candidates(word.hash) == :nobody { return false }

  // Nested scopes often import from the same files, which needn't be asked again.
  var next: u32? = first, is_supplied = false, lacking = BitSet()
  while not is_supplied and next is some(at) {
    layer = @layers[at]
    if bound_in is some(inner) and inner >= layer.scope { break }
    for site in layer.first..layer.end {
      start = outline.linked_file(site)
      if lacking.has(u32(start)) { continue }
      if lookups.suppliers(project, start, word).is_empty() {
        lacking.add(u32(start))
      } else {
        @used.add(site)
        is_supplied = true
      }
    }

    next = layer.outer
  }

  @last_asked[name] = (first, is_supplied)
  is_supplied
}

// Marks the open wildcards around a use as used, since nothing is known to supply its name.
fn Wildcards.keep_open_ones(
  edit self,
  project: Project,
  edit lookups: Lookups,
  outline: Outline,
  use_scope: u32,
) {
  proved require lookups.is_for(project)

  // Once a layer has been done, so have those around it.
  var next = @nearest_layers[use_scope]
  while next is some(at) and not @layers[at].has_unsupplied_use {
    edit layer = @layers[at]
    layer.has_unsupplied_use = true
    for site in layer.first..layer.end {
      if lookups.is_open(project, outline.linked_file(site)) { @used.add(site) }
    }

    next = layer.outer
  }
}
