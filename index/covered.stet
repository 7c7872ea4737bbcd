// Finds the named imports that a wildcard in their scope covers, and which of those can be deleted
// without changing what a name means.

import ./ends { End, Ends, ends_of_binding, ends_of_import }
import ./lookups { Lookups }
import ./outline { Outline, Site }
import ./paths { FileId }
import ./project { BindingId, Project }
import ./words { Word }

// An import's `imported` site, and the one declaration that both it and a wildcard find.
pub data Covered { site: Site, declaration: End }

// Returns the covered imports, apart from re-exports and those that are unused anyway.
pub fn find_covered(
  project: Project,
  edit lookups: Lookups,
  file: FileId,
  unused: [Site],
) -> List<Covered> {
  proved require lookups.is_for(project)

  outline = project.outline(file)
  if outline.first_imported == outline.first_wildcard
      or outline.first_wildcard == outline.site_count {
    return []
  }

  (wildcards, is_unused) = (wildcards_by_scope(project, outline, _ => true), Set.of(unused))
  var covered = List<Covered>(), coverable = Map<(u32, u32), Set<End>>()
  for site in outline.first_imported..outline.first_wildcard {
    if outline.has_alias(site) or outline.is_re_export(site) or is_unused.has(site) { continue }
    beside = wildcards.get(outline.scope_of(site)) else continue
    key = scope_and_name(outline, site)
    if not coverable.has(key) {
      coverable[key] = beside.sole_declarations(project, edit lookups, project.name_at(file, site))
    }

    if coverable[key].is_empty() { continue }
    ends = ends_of_binding(project, edit lookups, BindingId { file, site })
    declaration = ends.sole_declaration() else continue
    if coverable[key].has(declaration) { covered.push(Covered { site, declaration }) }
  }

  covered
}

// Returns the covered imports whose names would neither lose their declaration nor gain another,
// if the file lost each import that `is_deleted`.
pub fn safe_to_delete(
  project: Project,
  edit lookups: Lookups,
  file: FileId,
  covered: [Covered],
  is_deleted: fn(Site) -> Bool,
) -> List<Covered> {
  proved require lookups.is_for(project)

  outline = project.outline(file)
  var by_name = Map<(u32, u32), List<Covered>>()
  for one in covered {
    by_name.get_or_insert(scope_and_name(outline, one.site), []).push(one)
  }

  names = Set.of(covered.map(one => outline.name_at(one.site)))
  remains = Remains(project, file, names, is_deleted)
  var safe = List<Covered>()
  for (scope, number), imports in by_name {
    meant = remains.meant(project, edit lookups, outline, scope, number)
    own = Set.of(imports.map(one => one.declaration))

    // If none of the scope's bindings is left, they were all among these imports.
    has_gained =
      not remains.bindings.has((scope, number)) and not meant.all_declarations(end => own.has(end))
    if not has_gained {
      safe.append(imports.filter(one => meant.has(one.declaration)))
    }
  }

  safe
}

fn scope_and_name(outline: Outline, site: Site) -> (u32, u32) {
  (outline.scope_of(site), outline.name_at(site))
}

// The files of one scope's wildcards. One that isn't a hub can only supply what it exports itself.
data WildcardFiles { hubs: Set<FileId> = Set(), others: Set<FileId> = Set() }

fn wildcards_by_scope(
  project: Project,
  outline: Outline,
  is_kept: fn(Site) -> Bool,
) -> Map<u32, WildcardFiles> {
  var by_scope = Map<u32, WildcardFiles>()
  for site in outline.first_wildcard..outline.site_count {
    if not is_kept(site) { continue }
    start = outline.linked_file(site)
    edit files = by_scope.get_or_insert(outline.scope_of(site), WildcardFiles {})
    if project.re_exports.is_a_hub(start) { files.hubs.add(start) } else { files.others.add(start) }
  }

  by_scope
}

// A package's index has thousands of wildcards, and few of them need to be asked for any one name.
fn WildcardFiles.worth_asking(self, project: Project, name: Word) -> List<FileId> {
  match project.exporters.candidates(name.hash) {
    :nobody => []
    :one(exporter) => if @others.has(exporter) { @hubs.keys() + [exporter] } else { @hubs.keys() }
    :rivals => {
      rivals = project.exporters.rivals_for(name.hash)
      if rivals.files.size >= @others.size { return @hubs.keys() + @others.keys() }
      @hubs.keys() + rivals.files.filter(file => @others.has(file))
    }
  }
}

// Returns each declaration that's the only one found by importing the name from one of the files.
fn WildcardFiles.sole_declarations(
  self,
  project: Project,
  edit lookups: Lookups,
  name: Word,
) -> Set<End> {
  proved require lookups.is_for(project)

  var sole = Set<End>()
  for start in @worth_asking(project, name) {
    ends = ends_of_import(project, edit lookups, start, name)
    if ends.sole_declaration() is some(only) { sole.add(only) }
  }

  sole
}

// What would be left to give some names their meanings, once the unused imports were deleted.
data Remains {
  // By scope and name.
  bindings: Map<(u32, u32), List<BindingId>>,
  wildcards: Map<u32, WildcardFiles>,
  // For each scope, the nearest one around it that has any of those.
  outer: List<u32?>,
}

fn Remains.new(
  project: Project,
  file: FileId,
  names: Set<u32>,
  is_deleted: fn(Site) -> Bool,
) -> Remains {
  outline = project.outline(file)
  var bindings = Map<(u32, u32), List<BindingId>>(), binding_scopes = Set<u32>()
  for site in outline.first_declaration..outline.first_wildcard {
    if not names.has(outline.name_at(site)) { continue }
    is_import = outline.kind(site) == :imported or outline.module_file(site) is not none
    if is_import and is_deleted(site) { continue }
    bindings.get_or_insert(scope_and_name(outline, site), []).push(BindingId { file, site })
    binding_scopes.add(outline.scope_of(site))
  }

  wildcards = wildcards_by_scope(project, outline, site => not is_deleted(site))
  var outer: List<u32?> = [none]
  for scope in 1..outline.scope_count {
    parent = outline.parent(scope)
    outer.push(
      if binding_scopes.has(parent) or wildcards.has(parent) { parent } else { outer[parent] }
    )
  }

  Remains { bindings, wildcards, outer }
}

// Returns what a use of the name in this scope would lead to.
fn Remains.meant(
  self,
  project: Project,
  edit lookups: Lookups,
  outline: Outline,
  use_scope: u32,
  number: u32,
) -> Ends {
  proved require lookups.is_for(project)

  name = project.hasher.word(outline.name(number))
  var next: u32? = use_scope, ends = Ends()
  while not ends.is_offered and next is some(scope) {
    if @bindings.get((scope, number)) is some(bindings) {
      for id in bindings { ends.add(ends_of_binding(project, edit lookups, id)) }
    } else if @wildcards.get(scope) is some(files) {
      for start in files.worth_asking(project, name) {
        ends.add(ends_of_import(project, edit lookups, start, name))
      }
    }

    next = @outer[scope]
  }

  ends
}
