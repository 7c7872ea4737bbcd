// Finds the named imports that a wildcard in their scope covers, and which of those can be deleted
// without changing what a name means.

part deleting, landmarks

import bitset { BitSet }
import ../facts { Span }
import ./end_search { are_within, ends_of_binding, ends_of_import }
import ./ends { End, Ends }
import ./fates { Fate, Fates }
import ./lookups { Lookups }
import ./nesting { Nesting }
import ./outline { NameNumber, Outline, ScopeId, ScopedName, Site }
import ./paths { FileId }
import ./project { BindingId, Project }
import ./wildcards { Wildcards }
import ./words { Word }

// An import's `imported` site, what it binds, and the one declaration that both it and a wildcard
// find.
pub data Covered { site: Site, bound: ScopedName, declaration: End }

// Returns the covered imports, apart from re-exports and those that are unused anyway.
pub fn find_covered(
  project: Project,
  edit lookups: Lookups,
  file: FileId,
  edit wildcards: Wildcards,
  unused: BitSet,
) -> List<Covered> {
  proved require lookups.is_for(project)

  if wildcards.layers.is_empty() { return [] }

  outline = project.outline(file)
  var covered = List<Covered>(), coverable = Map<ScopedName, Set<End>>()
  for site in outline.first_imported..outline.first_wildcard {
    if outline.has_alias(site) or outline.is_re_export(site) or unused.has(site) { continue }
    bound = ScopedName { scope: outline.scope_of(site), name: outline.name_at(site) }
    layer = wildcards.own_layer(bound.scope) else continue
    if not coverable.has(bound) {
      name = project.name_at(file, site)
      starts = wildcards.worth_asking(project, layer, name)
      coverable[bound] = sole_declarations(project, edit lookups, starts, name)
    }

    if coverable[bound].is_empty() { continue }
    ends = ends_of_binding(project, edit lookups, BindingId { file, site })
    declaration = ends.sole_declaration() else continue
    if coverable[bound].has(declaration) { covered.push(Covered { site, bound, declaration }) }
  }

  covered
}

// Returns each declaration that's the only one found by importing the name from one of the files.
fn sole_declarations(
  project: Project,
  edit lookups: Lookups,
  starts: [FileId],
  name: Word,
) -> Set<End> {
  proved require lookups.is_for(project)

  var sole = Set<End>()
  for start in starts {
    ends = ends_of_import(project, edit lookups, start, name) else continue
    if ends.sole_declaration() is some(only) { sole.add(only) }
  }

  sole
}
