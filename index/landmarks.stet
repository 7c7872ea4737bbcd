// Finds the scopes that may decide whether a covered import is safe to delete. Thousands of others
// may nest around it, and it would be slow to go through them all for each of their imports.
//
// A scope can be skipped if all that offers the name there would be reported, each at a span of its
// own, and leads to the import's declaration and nothing else. The rest are its *landmarks*.

part of covered

// The scopes that have a wildcard of one file, and those in which one wouldn't go alone.
data Places { all: List<u32> = [], firm: List<u32> = [] }

data Landmarks {
  file: FileId,
  // These are for all of the file's scopes together.
  bindings: Map<u32, List<(Site, Fate)>> = Map(),
  wildcards: WildcardFiles = WildcardFiles {},
  places: Map<FileId, Places> = Map(),
  nesting: Nesting = Nesting(),
  // For each scope, its position in the nesting's order.
  positions: List<u32>,
  // The landmarks of each name and declaration that's been asked about, in order.
  found: Map<(u32, End), List<u32>> = Map(),
}

fn Landmarks.new(project: Project, scopes: Scopes) -> Landmarks {
  outline = project.outline(scopes.file)
  var all = Landmarks { file: scopes.file, positions: List.filled(outline.scope_count, u32(0)) }
  for (_, number), bindings in scopes.bindings {
    all.bindings.get_or_insert(number, []).extend(bindings)
  }

  for (scope, start), fates in scopes.wildcard_fates {
    all.wildcards.add(project, start)
    edit places = all.places.get_or_insert(start, Places {})
    places.all.push(scope)
    if fates.any(fate => fate != :goes_alone) { places.firm.push(scope) }
  }

  all.nesting.arrange(List.filled_by(outline.scope_count, scope => outline.parent(u32(scope))))
  for position, scope in all.nesting.order { all.positions[scope] = u32(position) }
  all
}

// Returns the landmarks around a scope, from the outermost in.
fn Landmarks.around(
  edit self,
  project: Project,
  edit lookups: Lookups,
  scope: u32,
  number: u32,
  declaration: End,
) -> List<u32> {
  proved require lookups.is_for(project)

  if not @found.has((number, declaration)) {
    @found[(number, declaration)] = @find(project, edit lookups, number, declaration)
  }

  @found[(number, declaration)].filter(
    outer => @positions[outer] < @positions[scope] < @nesting.exits[outer]
  )
}

fn Landmarks.find(
  self,
  project: Project,
  edit lookups: Lookups,
  number: u32,
  declaration: End,
) -> List<u32> {
  proved require lookups.is_for(project)

  outline = project.outline(@file)
  var scopes = List<u32>()
  for (site, fate) in @bindings[number] {
    ends = ends_of_binding(project, edit lookups, BindingId { file: @file, site })
    if fate != :goes_alone or not ends.is_just(declaration) { scopes.push(outline.scope_of(site)) }
  }

  name = project.hasher.word(outline.name(number))
  for start in @wildcards.worth_asking(project, name) {
    ends = ends_of_import(project, edit lookups, start, name) else continue
    scopes.extend(if ends.is_just(declaration) { @places[start].firm } else { @places[start].all })
  }

  scopes.sort()
  scopes.dedup()
  scopes
}
