// Judges whether a covered import can be deleted, alone or with any others that are reported.
//
// Its name is looked for in each scope's bindings and then its wildcards, from its own scope
// outward. Deleting all that offers the name at one of those steps lets it get to the next, and any
// import that's left there may then be the only one. So each import up to the first that has to
// stay must do as a stand-in, and the choices needn't be tried one by one.

part of covered

// Returns the covered imports whose names can't lose their declaration, gain another, or come to a
// new broken import.
pub fn safe_to_delete(
  project: Project,
  edit lookups: Lookups,
  file: FileId,
  covered: [Covered],
  fates: Fates,
) -> List<Site> {
  proved require lookups.is_for(project)

  outline = project.outline(file)
  var by_name = Map<(u32, u32), List<Covered>>()
  for one in covered {
    by_name.get_or_insert(scope_and_name(outline, one.site), []).push(one)
  }

  names = Set.of(covered.map(one => outline.name_at(one.site)))
  var scopes = Scopes(project, file, names, fates), safe = List<Site>()
  for (scope, number), imports in by_name {
    declarations = Set.of(imports.map(one => one.declaration))
    kept = scopes.safe_among(project, edit lookups, scope, number, declarations)
    for one in imports {
      if kept.has(one.declaration) { safe.push(one.site) }
    }
  }

  safe
}

// A binding or a wildcard that offers the name.
data Source { fate: Fate, ends: Ends }

// One name's way outward, as more and more is deleted.
data Trial {
  // Where the name leads now.
  before: Ends,
  // The covered imports' declarations that no choice has lost so far, unless it goes further out.
  safe: Set<End>,
  // The shared spans that had to be deleted to get this far.
  gone: Set<Span> = Set(),
}

// Takes the next step, and returns whether that settles it.
fn Trial.meet(edit self, edit lookups: Lookups, take sources: List<Source>) -> Bool {
  claim identical(lookups.project, old lookups.project)

  sources.retain(source => not (source.fate is :goes_with(span) and @gone.has(span)))
  var staying = Ends()
  for source in sources {
    if not are_within(source.ends, @before, edit lookups) {
      @safe.clear()
      return true
    }

    if source.fate == :stays { staying.add(source.ends) }
  }

  if sources.any(source => source.fate == :stays) {
    @safe.retain(declaration => staying.has(declaration))
    return true
  }

  var by_span = Map<Span, Ends>()
  for Source { fate, ends } in sources {
    if fate is :goes_with(span) {
      by_span.get_or_insert(span, Ends()).add(ends)
    } else {
      @safe.retain(declaration => ends.has(declaration))
    }
  }

  for span, ends in by_span {
    @safe.retain(declaration => ends.has(declaration))
    @gone.add(span)
  }

  @safe.is_empty()
}

// A name that passes more scopes than this goes by landmarks for the rest of the way.
const few_scopes = 3

// What each scope has that may offer one of the covered names.
data Scopes {
  file: FileId,
  // By scope and name.
  bindings: Map<(u32, u32), List<(Site, Fate)>> = Map(),
  wildcards: Map<u32, WildcardFiles>,
  // By scope and file.
  wildcard_fates: Map<(u32, FileId), Set<Fate>> = Map(),
  // For each scope, the nearest one around it that has any of those.
  outer: List<u32?> = [none],
  landmarks: Landmarks? = none,
}

fn Scopes.new(project: Project, file: FileId, names: Set<u32>, fates: Fates) -> Scopes {
  outline = project.outline(file)
  var scopes = Scopes { file, wildcards: wildcards_by_scope(project, outline) }
  var has_any = List.filled(outline.scope_count, false)
  for site in outline.first_declaration..outline.site_count {
    is_wildcard = site >= outline.first_wildcard
    if not is_wildcard and not names.has(outline.name_at(site)) { continue }

    (scope, fate) = (outline.scope_of(site), fates.of(outline, site))
    has_any[scope] = true
    if is_wildcard {
      scopes.wildcard_fates.get_or_insert((scope, outline.linked_file(site)), Set()).add(fate)
    } else {
      scopes.bindings.get_or_insert((scope, outline.name_at(site)), []).push((site, fate))
    }
  }

  for scope in 1..outline.scope_count {
    parent = outline.parent(scope)
    scopes.outer.push(if has_any[parent] { parent } else { scopes.outer[parent] })
  }

  scopes
}

// Returns those of the declarations whose covered imports, of this name and scope, are safe.
fn Scopes.safe_among(
  edit self,
  project: Project,
  edit lookups: Lookups,
  own_scope: u32,
  number: u32,
  take declarations: Set<End>,
) -> Set<End> {
  proved require lookups.is_for(project)

  name = project.hasher.word(project.outline(@file).name(number))
  var trial = Trial { before: Ends(), safe: declarations }
  var next: u32? = own_scope, passed = 0, ahead: List<u32>? = none
  while next is some(scope) {
    bindings = @bindings_in(project, edit lookups, scope, number)
    if scope == own_scope {
      for source in bindings { trial.before.add(source.ends) }
    }

    if trial.meet(edit lookups, bindings) { return take trial.safe }
    wildcards = @wildcards_in(project, edit lookups, scope, name)
    if trial.meet(edit lookups, wildcards) { return take trial.safe }

    passed += 1
    if passed == few_scopes and trial.safe.size == 1 {
      if @landmarks is none { @landmarks = Landmarks(project, self) }
      edit landmarks = @landmarks else panic("they've just been made")
      ahead = landmarks.around(project, edit lookups, scope, number, trial.safe.key_at(0))
    }

    next = if edit ahead is some(scopes) { scopes.pop() } else { @outer[scope] }
  }

  Set()
}

fn Scopes.bindings_in(
  self,
  project: Project,
  edit lookups: Lookups,
  scope: u32,
  number: u32,
) -> List<Source> {
  proved require lookups.is_for(project)

  bindings = @bindings.get((scope, number)) else return []
  var sources = List<Source>()
  for (site, fate) in bindings {
    ends = ends_of_binding(project, edit lookups, BindingId { file: @file, site })
    sources.push(Source { fate, ends })
  }

  sources
}

fn Scopes.wildcards_in(
  self,
  project: Project,
  edit lookups: Lookups,
  scope: u32,
  name: Word,
) -> List<Source> {
  proved require lookups.is_for(project)

  files = @wildcards.get(scope) else return []
  var sources = List<Source>()
  for start in files.worth_asking(project, name) {
    ends = ends_of_import(project, edit lookups, start, name) else continue
    for fate in @wildcard_fates[(scope, start)] { sources.push(Source { fate, ends }) }
  }

  sources
}
