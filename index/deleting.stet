// Judges whether a covered import can be deleted, alone or with any others that are reported.
//
// Its name is looked for in each scope's bindings and then its wildcards, from its own scope
// outward. Deleting all that offers the name at one of those steps lets it get to the next, and any
// import that's left there may then be the only one. So each import up to the first that has to
// stay must do as a stand-in, and the choices needn't be tried one by one.

part of covered

// Whether an import would be reported. Those that share a span can only be deleted together.
pub type Fate = stays | goes_alone | goes_with(Span)

// Returns the covered imports whose names can't lose their declaration, gain another, or come to a
// new broken import. The fates are those of the file's sites, from its first declaration on.
pub fn safe_to_delete(
  project: Project,
  edit lookups: Lookups,
  file: FileId,
  covered: [Covered],
  fates: [Fate],
) -> List<Covered> {
  proved require lookups.is_for(project)

  outline = project.outline(file)
  var by_name = Map<(u32, u32), List<Covered>>()
  for one in covered {
    by_name.get_or_insert(scope_and_name(outline, one.site), []).push(one)
  }

  names = Set.of(covered.map(one => outline.name_at(one.site)))
  var scopes = Scopes(project, file, names, fates), safe = List<Covered>()
  for (scope, number), imports in by_name {
    declarations = Set.of(imports.map(one => one.declaration))
    kept = scopes.safe_among(project, edit lookups, scope, number, declarations)
    safe.append(imports.filter(one => kept.has(one.declaration)))
  }

  safe
}

// A binding or a wildcard that offers the name.
data Source { fate: Fate, ends: Ends }

// One name's way outward, as more and more is deleted.
data Trial {
  // Where the name leads now.
  before: Ends,
  // The covered imports' declarations that no choice has lost so far, unless it goes further out.
  safe: Set<End>,
  // The shared spans that had to be deleted to get this far.
  gone: Set<Span> = Set(),
}

// Takes the next step, and returns whether that settles it.
fn Trial.meet(edit self, edit lookups: Lookups, take sources: List<Source>) -> Bool {
  claim identical(lookups.project, old lookups.project)

  sources.retain(source => not (source.fate is :goes_with(span) and @gone.has(span)))
  var staying = Ends()
  for source in sources {
    if not source.ends.is_within(@before, edit lookups) {
      @safe.clear()
      return true
    }

    if source.fate == :stays { staying.add(source.ends) }
  }

  if staying.is_offered {
    @safe.retain(declaration => staying.has(declaration))
    return true
  }

  var by_span = Map<Span, Ends>()
  for Source { fate, ends } in sources {
    if fate is :goes_with(span) {
      by_span.get_or_insert(span, Ends()).add(ends)
    } else {
      @safe.retain(declaration => ends.has(declaration))
    }
  }

  for span, ends in by_span {
    @safe.retain(declaration => ends.has(declaration))
    @gone.add(span)
  }

  @safe.is_empty()
}

// Seeing whether the loose scopes can be skipped takes a lookup in each of their hubs. That's worth
// it after passing as many scopes, or this many.
const few_scopes = 8

// What each scope has that may offer one of the covered names. A scope is *loose* if all of that
// would be reported, each at a span of its own.
data Scopes {
  file: FileId,
  // By scope and name.
  bindings: Map<(u32, u32), List<(Site, Fate)>> = Map(),
  wildcards: Map<u32, WildcardFiles>,
  // By scope and file.
  wildcard_fates: Map<(u32, FileId), Set<Fate>> = Map(),
  // For each scope, the nearest one around it that has anything, and the nearest that isn't loose.
  outer: List<u32?> = [none],
  outer_firm: List<u32?> = [none],
  loose_bindings: Map<u32, List<Site>> = Map(),
  loose_wildcards: WildcardFiles = WildcardFiles {},
  // For each name that's been asked about, where the loose scopes lead, if they all agree.
  loose_ends: Map<u32, Ends?> = Map(),
}

fn Scopes.new(project: Project, file: FileId, names: Set<u32>, fates: [Fate]) -> Scopes {
  outline = project.outline(file)
  var scopes = Scopes { file, wildcards: wildcards_by_scope(project, outline) }
  var is_loose = List<Bool?>.filled(outline.scope_count, none)
  for site in outline.first_declaration..outline.site_count {
    is_wildcard = site >= outline.first_wildcard
    if not is_wildcard and not names.has(outline.name_at(site)) { continue }

    (scope, fate) = (outline.scope_of(site), fates[site - outline.first_declaration])
    is_loose[scope] = (is_loose[scope] else true) and fate == :goes_alone
    if is_wildcard {
      scopes.wildcard_fates.get_or_insert((scope, outline.linked_file(site)), Set()).add(fate)
    } else {
      scopes.bindings.get_or_insert((scope, outline.name_at(site)), []).push((site, fate))
    }
  }

  for scope in 1..outline.scope_count {
    parent = outline.parent(scope)
    scopes.outer.push(if is_loose[parent] is none { scopes.outer[parent] } else { parent })
    scopes.outer_firm.push(
      if is_loose[parent] == false { parent } else { scopes.outer_firm[parent] }
    )
  }

  for site in outline.first_declaration..outline.site_count {
    if is_loose[outline.scope_of(site)] != true { continue }
    if site >= outline.first_wildcard {
      scopes.loose_wildcards.add(project, outline.linked_file(site))
    } else if names.has(outline.name_at(site)) {
      scopes.loose_bindings.get_or_insert(outline.name_at(site), []).push(site)
    }
  }

  scopes
}

// Returns those of the declarations whose covered imports, of this name and scope, are safe.
fn Scopes.safe_among(
  edit self,
  project: Project,
  edit lookups: Lookups,
  own_scope: u32,
  number: u32,
  take declarations: Set<End>,
) -> Set<End> {
  proved require lookups.is_for(project)

  name = project.hasher.word(project.outline(@file).name(number))
  var trial = Trial { before: Ends(), safe: declarations }
  var next: u32? = own_scope, passed = 0, skips_loose = false
  while next is some(scope) {
    bindings = @bindings_in(project, edit lookups, scope, number)
    if scope == own_scope {
      for source in bindings { trial.before.add(source.ends) }
    }

    if trial.meet(edit lookups, bindings) { return take trial.safe }
    wildcards = @wildcards_in(project, edit lookups, scope, name)
    if trial.meet(edit lookups, wildcards) { return take trial.safe }

    passed += 1
    if passed == min(@loose_wildcards.hubs.size + 1, few_scopes) {
      skips_loose = @are_loose_harmless(project, edit lookups, number, name, trial)
    }

    next = if skips_loose { @outer_firm[scope] } else { @outer[scope] }
  }

  Set()
}

fn Scopes.bindings_in(
  self,
  project: Project,
  edit lookups: Lookups,
  scope: u32,
  number: u32,
) -> List<Source> {
  proved require lookups.is_for(project)

  bindings = @bindings.get((scope, number)) else return []
  var sources = List<Source>()
  for (site, fate) in bindings {
    ends = ends_of_binding(project, edit lookups, BindingId { file: @file, site })
    sources.push(Source { fate, ends })
  }

  sources
}

fn Scopes.wildcards_in(
  self,
  project: Project,
  edit lookups: Lookups,
  scope: u32,
  name: Word,
) -> List<Source> {
  proved require lookups.is_for(project)

  files = @wildcards.get(scope) else return []
  var sources = List<Source>()
  for start in files.worth_asking(project, name) {
    ends = ends_of_import(project, edit lookups, start, name)
    if not ends.is_offered { continue }
    for fate in @wildcard_fates[(scope, start)] { sources.push(Source { fate, ends }) }
  }

  sources
}

// Returns whether meeting all of the file's loose scopes would leave the trial as it is. Thousands
// of them may nest, and it would be slow to go through those for each of their imports.
fn Scopes.are_loose_harmless(
  edit self,
  project: Project,
  edit lookups: Lookups,
  number: u32,
  name: Word,
  trial: Trial,
) -> Bool {
  proved require lookups.is_for(project)

  if not @loose_ends.has(number) {
    @loose_ends[number] = @agreed_ends(project, edit lookups, number, name)
  }

  ends = @loose_ends[number] else return false
  not ends.is_offered
    or (ends.is_within(trial.before, edit lookups)
      and trial.safe.all(declaration => ends.has(declaration)))
}

// Returns where the loose scopes lead, if all that offers the name there finds one declaration.
fn Scopes.agreed_ends(
  self,
  project: Project,
  edit lookups: Lookups,
  number: u32,
  name: Word,
) -> Ends? {
  proved require lookups.is_for(project)

  var found = List<Ends>()
  if @loose_bindings.get(number) is some(sites) {
    for site in sites {
      found.push(ends_of_binding(project, edit lookups, BindingId { file: @file, site }))
    }
  }

  for start in @loose_wildcards.worth_asking(project, name) {
    found.push(ends_of_import(project, edit lookups, start, name))
  }

  var all = Ends()
  for ends in found {
    if ends.is_offered and ends.sole_declaration() is none { return none }
    all.add(ends)
  }

  if all.is_offered and all.sole_declaration() is none { none } else { all }
}
