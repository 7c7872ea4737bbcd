// Works out what a rename has to edit, and what it would break. It makes the edits in a draft of
// the project, and compares meanings, so the rules of lookup aren't written here a second time.

import ../answers { ConflictKind }
import ./ids { FileId, Name }
import ./interner { Interner }
import ./outline { Outline, Site }
import ./resolver { BindingId, Resolver }
import ./survey { Survey }

pub data Clash { kind: ConflictKind, file: FileId, site: Site, would_mean: List<BindingId> }

pub type Edits = Map<FileId, List<Site>>
pub data Rename { edits: Edits, clashes: List<Clash> }

// A site that may turn out to be a conflict of this kind.
data Suspect { kind: ConflictKind, file: FileId, site: Site }

// The target is a declaration or an alias.
pub fn plan_rename(
  edit resolver: Resolver,
  names: Interner,
  target: BindingId,
  spelling: Str,
) -> Rename {
  old_name = resolver.binding(target).name
  known_name = names.find(spelling).map(number => Name(number))
  if known_name == old_name { return Rename { edits: Map(), clashes: [] } }

  // Any other name can only change its meaning through an import or a qualifier that's a suspect.
  var (edits, suspects) = find_edits(resolver, names, target)
  if known_name is some(name) {
    for (file, site) in references_in_reach(resolver, names, target, name) {
      suspects.push(Suspect { kind: :captured, file, site })
    }
  }

  new_name = known_name else Name(names.unused_number())
  var draft = resolver.draft()
  for file, sites in edits {
    draft.put(file, resolver.outline(file).renamed(sites, new_name))
  }

  var before = Survey(target), after = Survey(target)
  is_circular = resolver.resolve(target.file, :binding(target.at), :ends).is_empty()
    or draft.resolve(target.file, :binding(target.at), :ends).is_empty()

  var problems = suspects.filter(suspect => {
    if is_circular {
      was = before.summary(resolver, suspect.file, suspect.site, :origins)
      now = after.summary(draft, suspect.file, suspect.site, :origins)
      if was.has_target != now.has_target { return true }
    }

    ends_before = before.resolve(edit resolver, suspect.file, suspect.site, :ends)
    ends_after = after.resolve(edit draft, suspect.file, suspect.site, :ends)
    Set.of(ends_before) != Set.of(ends_after)
  })

  for file, sites in edits {
    outline = resolver.outline(file)
    for site in duplicates(outline, sites, new_name) {
      problems.push(Suspect { kind: :duplicate, file, site })
    }

    for site in bystanders(outline, sites, names) {
      problems.push(Suspect { kind: :ambiguous, file, site })
    }
  }

  var clashes = List<Clash>()
  for Suspect { kind, file, site } in problems {
    would_mean = after.resolve(edit draft, file, site, :declarations)
    clashes.push(Clash { kind, file, site, would_mean })
  }

  Rename { edits, clashes }
}

// A name is edited if the target is its only origin. So one that merely has the same spelling, or
// that comes through an alias, is left alone.
fn find_edits(resolver: Resolver, names: Interner, target: BindingId) -> (Edits, List<Suspect>) {
  var edits: Edits = Map(), survey = Survey(target), suspects = List<Suspect>()
  edits[target.file] = [:binding(target.at)]
  for (file, site) in references_in_reach(resolver, names, target, resolver.binding(target).name) {
    origins = survey.summary(resolver, file, site, :origins)
    if not origins.has_target { continue }
    if origins.others == :nothing {
      edits.get_or_insert(file, []).push(site)
      suspects.push(Suspect { kind: :shadowed, file, site })
    } else {
      suspects.push(Suspect { kind: :ambiguous, file, site })
    }
  }

  (edits, suspects)
}

// Returns the uses, imports and members of a name, in the files that could see the target.
fn references_in_reach(
  resolver: Resolver,
  names: Interner,
  target: BindingId,
  name: Name,
) -> List<(FileId, Site)> {
  files: List<FileId> = if resolver.binding(target).is_exported {
    names.files_mentioning(u32(name)).keys()
  } else {
    [target.file]
  }

  files.flat_map(file => resolver.outline(file).references_named(name).map(site => (file, site)))
}

// Returns the bindings that already have the new name, in a scope where an edit gives it to
// another.
fn duplicates(outline: Outline, edits: [Site], new_name: Name) -> List<Site> {
  scopes =
    Set.of(edits.filter_map(site => outline.bindings[try outline.binding_spelled_at(site)].scope))
  var found = List<Site>()
  for at, binding in outline.bindings {
    if binding.name == new_name and scopes.has(binding.scope) { found.push(:binding(u32(at))) }
  }

  found
}

// One word can be several sites, as a macro's argument or a shorthand field is. Returns those that
// should keep their names, but share their word with one that's edited, in the order of those
// names.
fn bystanders(outline: Outline, edits: [Site], names: Interner) -> List<Site> {
  edited = Set.of(edits)
  spans = Set.of(edits.map(site => outline.span(site)))
  var sites = List<Site>()
  for number in outline.mentioned_names().keys().sorted_by(number => names.word(number)) {
    name = Name(number)
    sites.append(outline.references_named(name))
    for at, binding in outline.bindings {
      if binding.name == name and binding.chooses_its_name() { sites.push(:binding(u32(at))) }
    }
  }

  sites.filter(site => not edited.has(site) and spans.has(outline.span(site)))
}
