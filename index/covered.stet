// Finds the named imports that a wildcard in their scope covers, and which of those can be deleted
// without changing what a name means.

part deleting, landmarks

import bitset { BitSet }
import ../facts { Span }
import ./end_search { are_within, ends_of_binding, ends_of_import }
import ./ends { End, Ends }
import ./fates { Fate, Fates }
import ./lookups { Lookups }
import ./nesting { Nesting }
import ./outline { Outline, Site }
import ./paths { FileId }
import ./project { BindingId, Project }
import ./words { Word }

// An import's `imported` site, and the one declaration that both it and a wildcard find.
pub data Covered { site: Site, declaration: End }

// Returns the covered imports, apart from re-exports and those that are unused anyway.
pub fn find_covered(
  project: Project,
  edit lookups: Lookups,
  file: FileId,
  unused: BitSet,
) -> List<Covered> {
  proved require lookups.is_for(project)

  outline = project.outline(file)
  if outline.first_imported == outline.first_wildcard
      or outline.first_wildcard == outline.site_count {
    return []
  }

  wildcards = wildcards_by_scope(project, outline)
  var covered = List<Covered>(), coverable = Map<(u32, u32), Set<End>>()
  for site in outline.first_imported..outline.first_wildcard {
    if outline.has_alias(site) or outline.is_re_export(site) or unused.has(site) { continue }
    beside = wildcards.get(outline.scope_of(site)) else continue
    key = scope_and_name(outline, site)
    if not coverable.has(key) {
      coverable[key] = beside.sole_declarations(project, edit lookups, project.name_at(file, site))
    }

    if coverable[key].is_empty() { continue }
    ends = ends_of_binding(project, edit lookups, BindingId { file, site })
    declaration = ends.sole_declaration() else continue
    if coverable[key].has(declaration) { covered.push(Covered { site, declaration }) }
  }

  covered
}

fn scope_and_name(outline: Outline, site: Site) -> (u32, u32) {
  (outline.scope_of(site), outline.name_at(site))
}

// The files of one scope's wildcards. One that isn't a hub can only supply what it exports itself.
data WildcardFiles { hubs: Set<FileId> = Set(), others: Set<FileId> = Set() }

fn WildcardFiles.add(edit self, project: Project, file: FileId) {
  if project.re_exports.is_a_hub(file) { @hubs.add(file) } else { @others.add(file) }
}

fn wildcards_by_scope(project: Project, outline: Outline) -> Map<u32, WildcardFiles> {
  var by_scope = Map<u32, WildcardFiles>()
  for site in outline.first_wildcard..outline.site_count {
    edit files = by_scope.get_or_insert(outline.scope_of(site), WildcardFiles {})
    files.add(project, outline.linked_file(site))
  }

  by_scope
}

// A package's index has thousands of wildcards, and few of them need to be asked for any one name.
fn WildcardFiles.worth_asking(self, project: Project, name: Word) -> List<FileId> {
  match project.exporters.candidates(name.hash) {
    :nobody => []
    :one(exporter) => if @others.has(exporter) { @hubs.keys() + [exporter] } else { @hubs.keys() }
    :rivals => {
      rivals = project.exporters.rivals_for(name.hash)
      if rivals.files.size >= @others.size { return @hubs.keys() + @others.keys() }
      @hubs.keys() + rivals.files.filter(file => @others.has(file))
    }
  }
}

// Returns each declaration that's the only one found by importing the name from one of the files.
fn WildcardFiles.sole_declarations(
  self,
  project: Project,
  edit lookups: Lookups,
  name: Word,
) -> Set<End> {
  proved require lookups.is_for(project)

  var sole = Set<End>()
  for start in @worth_asking(project, name) {
    ends = ends_of_import(project, edit lookups, start, name) else continue
    if ends.sole_declaration() is some(only) { sole.add(only) }
  }

  sole
}
