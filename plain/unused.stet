// Finds the imports that a file doesn't need.

import ../facts { Span }
import ./ids { FileId }
import ./resolver { Resolver }

// An import is needed if it's a re-export, or if some use in the file gets its name from it. An
// open wildcard is also needed if a use that can see it gets its name from nothing.
pub fn find_unused_imports(edit resolver: Resolver, file: FileId) -> List<Span> {
  outline = copy resolver.outline(file)
  var is_binding_needed = outline.bindings.map(binding => binding.is_exported)
  var is_wildcard_needed = outline.wildcards.map(wildcard => wildcard.is_exported)
  for use in outline.uses {
    wildcards = resolver.supplying_wildcards(file, use)
    for at in wildcards { is_wildcard_needed[at] = true }
    if wildcards.is_empty() {
      for at in outline.nearest_bindings(use) { is_binding_needed[at] = true }
    }

    if wildcards.is_empty() and use.nearest is none {
      for at in outline.wildcards_around(use) {
        if resolver.leads_to_a_missing_file(outline.wildcards[at].file) {
          is_wildcard_needed[at] = true
        }
      }
    }
  }

  var all = Set<Span>(), needed = Set<Span>()
  for at, binding in outline.bindings {
    if binding.source is none and binding.module_file is none { continue }
    span = binding.source?.span else binding.span
    all.add(span)
    if is_binding_needed[at] { needed.add(span) }
  }

  for at, wildcard in outline.wildcards {
    all.add(wildcard.span)
    if is_wildcard_needed[at] { needed.add(wildcard.span) }
  }

  all.difference(needed).keys().sorted_by(span => (span.start, span.end))
}
