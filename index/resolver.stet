// Works out which declarations one name leads to.

import ./lookups { Lookups }
import ./outline { Outline, Site }
import ./paths { FileId }
import ./project { BindingId, Project }
import ./words { Word }

// How far to follow named imports.
pub type Depth =
  // To what decides a name's spelling, which is a declaration or an alias.
  | origins
  | declarations

// Returns the bindings that a site leads to. Each is visited once, so a circle of imports ends.
pub fn resolve(
  project: Project,
  edit lookups: Lookups,
  file: FileId,
  site: Site,
  depth: Depth,
) -> List<BindingId> {
  proved require lookups.is_for(project)

  var pending = List<BindingId>()
  match project.outline(file).kind(site) {
    :use => add_visible(project, edit lookups, file, site, edit pending)
    :source => add_imported(project, edit lookups, file, site, edit pending)
    :declaration | :imported => pending.push(BindingId { file, site })
    :wildcard => panic("a wildcard isn't a name")
  }

  var seen = Set<BindingId>(), ends = List<BindingId>()
  while pending.pop() is some(id) {
    // Most names lead straight to one declaration, and needn't pay for a set.
    outline = project.outline(id.file)
    is_declaration = outline.kind(id.site) == :declaration
    if is_declaration and pending.is_empty() and ends.is_empty() { return [id] }

    if not seen.add(id) { continue }
    if is_declaration or (depth == :origins and outline.chooses_its_name(id.site)) {
      ends.push(id)
    } else {
      add_imported(project, edit lookups, id.file, outline.source_of(id.site), edit pending)
    }
  }

  ends
}

// The nearest scope that has the name supplies it, by its own bindings or else by its wildcards.
fn add_visible(
  project: Project,
  edit lookups: Lookups,
  file: FileId,
  use: Site,
  edit found: List<BindingId>,
) {
  proved require lookups.is_for(project)

  outline = project.outline(file)
  var sites = List<Site>()
  outline.find_sites_numbered(outline.name_at(use), edit sites)
  first_declaration = sites.partition_point(site => site < outline.first_declaration)
  first_imported = sites.partition_point(site => site < outline.first_imported)

  // Each of these is in the order of its scopes, and is read backward as the search moves outward.
  var declarations = sites[first_declaration..first_imported], imports = sites[first_imported..]
  var wildcard_end = outline.site_count, scope = outline.scope_of(use)
  loop {
    declarations = add_in_scope(outline, file, declarations, scope, edit found)
    imports = add_in_scope(outline, file, imports, scope, edit found)
    if not found.is_empty() { return }

    while wildcard_end > outline.first_wildcard and outline.scope_of(wildcard_end - 1) >= scope {
      wildcard_end -= 1
      if outline.scope_of(wildcard_end) == scope {
        start = outline.linked_file(wildcard_end)
        add_exports(project, edit lookups, start, project.name_at(file, use), edit found)
      }
    }

    if not found.is_empty() or scope == 0 { return }
    scope = outline.parent(scope)
  }
}

// Adds the bindings that are in this scope, and returns those in earlier ones.
fn add_in_scope(
  outline: Outline,
  file: FileId,
  bindings: [Site],
  scope: u32,
  edit found: List<BindingId>,
) -> [Site] {
  from bindings

  for at, site in reverse bindings {
    own_scope = outline.scope_of(site)
    if own_scope < scope { return bindings[..at + 1] }
    if own_scope == scope { found.push(BindingId { file, site }) }
  }

  bindings[..0]
}

fn add_imported(
  project: Project,
  edit lookups: Lookups,
  file: FileId,
  source: Site,
  edit found: List<BindingId>,
) {
  proved require lookups.is_for(project)

  start = project.outline(file).linked_file(source)
  add_exports(project, edit lookups, start, project.name_at(file, source), edit found)
}

// Adds the bindings that someone gets by importing a name from `start`.
fn add_exports(
  project: Project,
  edit lookups: Lookups,
  start: FileId,
  name: Word,
  edit found: List<BindingId>,
) {
  proved require lookups.is_for(project)

  for file in lookups.suppliers(project, start, name) {
    project.outline(file).each_export(name, site => found.push(BindingId { file, site }))
  }
}
