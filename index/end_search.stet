// Finds the ends that an import leads to, for the questions about covered imports. Most imports
// lead to a few bindings, and are followed afresh. The rest are left to far_ends.stet.

import ./ends { Ends }
import ./lookups { Lookups }
import ./paths { FileId }
import ./project { BindingId, Project }
import ./words { Word }

// An import that leads to more bindings than this is remembered.
const few_bindings = 32

// Returns the ends of a declaration, or of an import's `imported` site.
pub fn ends_of_binding(project: Project, edit lookups: Lookups, id: BindingId) -> Ends {
  proved require lookups.is_for(project)

  outline = project.outline(id.file)
  if not project.declares(id) {
    name = project.name_at(id.file, outline.source_of(id.site))
    if ends_of_import(project, edit lookups, outline.linked_file(id.site), name) is some(ends) {
      return ends
    }
  }

  var ends = Ends()
  ends.add_end(project, id)
  ends
}

// Returns the ends of all that someone gets by importing a name from `start`, or none if it doesn't
// offer the name.
pub inline fn ends_of_import(
  project: Project,
  edit lookups: Lookups,
  start: FileId,
  name: Word,
) -> Ends? {
  proved require lookups.is_for(project)

  if not lookups.far_ends.is_quicker_for(project, start, name) {
    suppliers = lookups.suppliers(project, start, name)
    if suppliers.is_empty() { return none }
    if near_ends(project, edit lookups, suppliers, name) is some(ends) { return ends }
  }

  lookups.with_far_ends(far_ends => far_ends.find(project, start, name))
}

// Returns none if the suppliers' exports of the name lead to more than a few bindings.
fn near_ends(project: Project, edit lookups: Lookups, suppliers: [FileId], name: Word) -> Ends? {
  proved require lookups.is_for(project)

  var ends = Ends(), seen = Set<BindingId>(), next = 0
  if not add_if_few(project, suppliers, name, edit seen) { return none }
  while next < seen.size {
    id = seen.key_at(next)
    next += 1
    if not project.declares(id) {
      outline = project.outline(id.file)
      (start, asked) =
        (outline.linked_file(id.site), project.name_at(id.file, outline.source_of(id.site)))
      if lookups.far_ends.is_quicker_for(project, start, asked) { return none }

      onward = lookups.suppliers(project, start, asked)
      if not add_if_few(project, onward, asked, edit seen) { return none }
      if not onward.is_empty() { continue }
    }

    ends.add_end(project, id)
  }

  ends
}

// Adds the files' exports of the name. Returns false, without reading the rest, once it has seen
// more than a few.
fn add_if_few(project: Project, files: [FileId], name: Word, edit seen: Set<BindingId>) -> Bool {
  for file in files {
    for site in project.outline(file).exports_named(name) {
      seen.add(BindingId { file, site })
      if seen.size > few_bindings { return false }
    }
  }

  true
}

// Returns whether the other has all of these ends. Large bundles are only compared once.
pub fn are_within(ends: Ends, other: Ends, edit lookups: Lookups) -> Bool {
  claim identical(lookups.project, old lookups.project)

  ends.is_within(other, (id, bundle) => {
    lookups.with_far_ends(far_ends => far_ends.left_over(id, bundle, other))
  })
}
