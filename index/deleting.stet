// Judges whether a covered import can be deleted, alone or with any others that are reported.
//
// Its name is looked for in each scope's bindings and then its wildcards, from its own scope
// outward. Deleting all that offers the name at one of those steps lets it get to the next, and any
// import that's left there may then be the only one. So each import up to the first that has to
// stay must do as a stand-in, and the choices needn't be tried one by one.

part of covered

// Returns the covered imports whose names can't lose their declaration, gain another, or come to a
// new broken import.
pub fn safe_to_delete(
  project: Project,
  edit lookups: Lookups,
  file: FileId,
  covered: [Covered],
  take wildcards: Wildcards,
  fates: Fates,
) -> List<Site> {
  proved require lookups.is_for(project)

  var by_name = Map<ScopedName, List<Covered>>()
  for one in covered { by_name.get_or_insert(one.bound, []).push(one) }

  names = Set.of(covered.map(one => one.bound.name))
  var judge = Judge(project, file, names, wildcards, fates), safe = List<Site>()
  for bound, imports in by_name {
    declarations = Set.of(imports.map(one => one.declaration))
    kept = judge.safe_among(project, edit lookups, bound, declarations)
    for one in imports {
      if kept.has(one.declaration) { safe.push(one.site) }
    }
  }

  safe
}

// A binding or a wildcard that offers the name.
data Source { fate: Fate, ends: Ends }

// One name's way outward, as more and more is deleted.
data Trial {
  // Where the name leads now.
  before: Ends,
  // The covered imports' declarations that no choice has lost so far, unless it goes further out.
  safe: Set<End>,
  // The shared spans that had to be deleted to get this far.
  gone: Set<Span> = Set(),
}

// Takes the next step, and returns whether that settles it.
fn Trial.meet(edit self, edit lookups: Lookups, take sources: List<Source>) -> Bool {
  claim identical(lookups.project, old lookups.project)

  sources.retain(source => not (source.fate is :goes_with(span) and @gone.has(span)))
  var staying = Ends()
  for source in sources {
    if not are_within(source.ends, @before, edit lookups) {
      @safe.clear()
      return true
    }

    if source.fate == :stays { staying.add(source.ends) }
  }

  if sources.any(source => source.fate == :stays) {
    @safe.retain(declaration => staying.has(declaration))
    return true
  }

  var by_span = Map<Span, Ends>()
  for Source { fate, ends } in sources {
    if fate is :goes_with(span) {
      by_span.get_or_insert(span, Ends()).add(ends)
    } else {
      @safe.retain(declaration => ends.has(declaration))
    }
  }

  for span, ends in by_span {
    @safe.retain(declaration => ends.has(declaration))
    @gone.add(span)
  }

  @safe.is_empty()
}

// A name that passes more scopes than this goes by landmarks for the rest of the way.
const few_scopes = 3

data Binding { site: Site, fate: Fate }

// All that may offer one of the covered names in a file, and what would become of it.
data Judge {
  file: FileId,
  bindings: Map<ScopedName, List<Binding>> = Map(),
  wildcards: Wildcards,
  // For each scope, the nearest one around it that has any of those.
  outer: List<ScopeId?> = [none],
  landmarks: Landmarks? = none,
}

fn Judge.new(
  project: Project,
  file: FileId,
  names: Set<NameNumber>,
  take wildcards: Wildcards,
  fates: Fates,
) -> Judge {
  outline = project.outline(file)
  wildcards.note_fates(outline, fates)
  var judge = Judge { file, wildcards }, has_any = List.filled(outline.scope_count, false)
  for layer in judge.wildcards.layers { has_any[layer.scope] = true }
  for site in outline.first_declaration..outline.first_wildcard {
    if not names.has(outline.name_at(site)) { continue }

    bound = ScopedName { scope: outline.scope_of(site), name: outline.name_at(site) }
    has_any[bound.scope] = true
    judge.bindings.get_or_insert(bound, []).push(Binding { site, fate: fates.of(outline, site) })
  }

  for scope in 1..outline.scope_count {
    parent = outline.parent(scope)
    judge.outer.push(if has_any[parent] { parent } else { judge.outer[parent] })
  }

  judge
}

// Returns those of the declarations whose covered imports, of this name and scope, are safe.
fn Judge.safe_among(
  edit self,
  project: Project,
  edit lookups: Lookups,
  bound: ScopedName,
  take declarations: Set<End>,
) -> Set<End> {
  proved require lookups.is_for(project)

  name = project.hasher.word(project.outline(@file).name(bound.name))
  var trial = Trial { before: Ends(), safe: declarations }
  var next: ScopeId? = bound.scope, passed = 0, ahead: List<ScopeId>? = none
  while next is some(scope) {
    here = ScopedName { scope, name: bound.name }
    bindings = @bindings_in(project, edit lookups, here)
    if here == bound {
      for source in bindings { trial.before.add(source.ends) }
    }

    if trial.meet(edit lookups, bindings) { return take trial.safe }
    wildcards = @wildcards_in(project, edit lookups, scope, name)
    if trial.meet(edit lookups, wildcards) { return take trial.safe }

    passed += 1
    if passed == few_scopes and trial.safe.size == 1 {
      ahead = @landmarks_around(project, edit lookups, here, trial.safe.key_at(0))
    }

    next = if edit ahead is some(scopes) { scopes.pop() } else { @outer[scope] }
  }

  Set()
}

fn Judge.bindings_in(
  self,
  project: Project,
  edit lookups: Lookups,
  here: ScopedName,
) -> List<Source> {
  proved require lookups.is_for(project)

  bindings = @bindings.get(here) else return []
  var sources = List<Source>()
  for Binding { site, fate } in bindings {
    ends = ends_of_binding(project, edit lookups, BindingId { file: @file, site })
    sources.push(Source { fate, ends })
  }

  sources
}

fn Judge.wildcards_in(
  edit self,
  project: Project,
  edit lookups: Lookups,
  scope: ScopeId,
  name: Word,
) -> List<Source> {
  proved require lookups.is_for(project)

  layer = @wildcards.own_layer(scope) else return []
  var sources = List<Source>()
  for start in @wildcards.worth_asking(project, layer, name) {
    ends = ends_of_import(project, edit lookups, start, name) else continue
    @wildcards.places[start].each_fate_in(scope, fate => sources.push(Source { fate, ends }))
  }

  sources
}
