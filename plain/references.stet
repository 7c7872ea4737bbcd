// Finds the places that lead to a declaration.

import ./ids { FileId, Name }
import ./interner { Interner }
import ./outline { Site }
import ./resolver { BindingId, Resolver }
import ./survey { Survey }

pub data Match { file: FileId, site: Site, is_ambiguous: Bool }

// The names to look for, each with a file to look in.
type Plan { searches: Set<(FileId, Name)> = Set(), exported_names: Set<Name> = Set() }

// Only the files that mention the declaration's name are searched. Each alias that turns up there
// adds another name.
pub fn find_references(resolver: Resolver, names: Interner, target: BindingId) -> List<Match> {
  var plan = Plan {}, survey = Survey(target), matches = List<Match>(), next = 0
  plan.add(resolver, names, target)
  while next < plan.searches.size {
    (file, name) = plan.searches.key_at(next)
    next += 1
    for site in resolver.outline(file).references_named(name) {
      summary = survey.summary(resolver, file, site, :declarations)
      if not summary.has_target { continue }
      matches.push(Match { file, site, is_ambiguous: summary.others != :nothing })
      if site is :source(at) { plan.add(resolver, names, BindingId { file, at }) }
    }
  }

  matches
}

// Adds the files in which someone could refer to this binding by its name.
fn Plan.add(edit self, resolver: Resolver, names: Interner, id: BindingId) {
  binding = resolver.binding(id)
  @searches.add((id.file, binding.name))
  if binding.is_exported and @exported_names.add(binding.name) {
    for file in names.files_mentioning(u32(binding.name)) { @searches.add((file, binding.name)) }
  }
}
