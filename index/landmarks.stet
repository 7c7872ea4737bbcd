// Finds the scopes that may decide whether a covered import is safe to delete. Thousands of others
// may nest around it, and it would be slow to go through them all for each of their imports.
//
// A scope can be skipped if all that offers the name there would be reported, each at a span of its
// own, and leads to the import's declaration and nothing else. The rest are its *landmarks*.

part of covered

data Landmarks {
  // These are for all of the file's scopes together.
  bindings: Map<NameNumber, List<Binding>> = Map(),
  nesting: Nesting = Nesting(),
  // For each scope, its position in the nesting's order.
  positions: List<u32>,
  // The landmarks of each name and declaration that's been asked about, in order.
  found: Map<(NameNumber, End), List<ScopeId>> = Map(),
}

fn Landmarks.new(outline: Outline, bindings: Map<ScopedName, List<Binding>>) -> Landmarks {
  var all = Landmarks { positions: List.filled(outline.scope_count, u32(0)) }
  for bound, in_scope in bindings { all.bindings.get_or_insert(bound.name, []).extend(in_scope) }

  all.nesting.arrange(List.filled_by(outline.scope_count, scope => outline.parent(u32(scope))))
  for position, scope in all.nesting.order { all.positions[scope] = u32(position) }
  all
}

// Returns a name's landmarks around a scope, from the outermost in.
fn Judge.landmarks_around(
  edit self,
  project: Project,
  edit lookups: Lookups,
  here: ScopedName,
  declaration: End,
) -> List<ScopeId> {
  proved require lookups.is_for(project)

  if @landmarks is none { @landmarks = Landmarks(project.outline(@file), @bindings) }
  edit all = @landmarks else panic("they've just been made")
  key = (here.name, declaration)
  if not all.found.has(key) {
    bindings = all.bindings[here.name]
    all.found[key] =
      find_landmarks(project, edit lookups, @file, bindings, edit @wildcards, declaration)
  }

  position = all.positions[here.scope]
  all.found[key].filter(outer => all.positions[outer] < position < all.nesting.exits[outer])
}

// The bindings are all those of one name, and the covered import is among them.
fn find_landmarks(
  project: Project,
  edit lookups: Lookups,
  file: FileId,
  bindings: [Binding],
  edit wildcards: Wildcards,
  declaration: End,
) -> List<ScopeId> {
  proved require lookups.is_for(project)

  outline = project.outline(file)
  var scopes = List<ScopeId>()
  for Binding { site, fate } in bindings {
    ends = ends_of_binding(project, edit lookups, BindingId { file, site })
    if fate != :goes_alone or not ends.is_just(declaration) { scopes.push(outline.scope_of(site)) }
  }

  name = project.name_at(file, bindings[0].site)
  for start in wildcards.worth_asking_anywhere(project, name) {
    ends = ends_of_import(project, edit lookups, start, name) else continue
    places = wildcards.places[start]
    scopes.extend(if ends.is_just(declaration) { places.firm } else { places.scopes() })
  }

  scopes.sort()
  scopes.dedup()
  scopes
}
