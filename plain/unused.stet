// Finds the imports that a file doesn't need.

import ../facts { Span }
import ./ids { FileId }
import ./resolver { Resolver }

// An import is needed if it's a re-export, or if some use in the file gets its name from it.
pub fn find_unused_imports(edit resolver: Resolver, file: FileId) -> List<Span> {
  outline = copy resolver.outline(file)
  var is_binding_needed = outline.bindings.map(binding => binding.is_exported)
  var is_wildcard_needed = outline.wildcards.map(wildcard => wildcard.is_exported)
  for use in outline.uses {
    wildcards = resolver.supplying_wildcards(file, use)
    for at in wildcards { is_wildcard_needed[at] = true }
    if wildcards.is_empty() {
      for at in outline.nearest_bindings(use) { is_binding_needed[at] = true }
    }
  }

  var unused = List<Span>()
  for at, binding in outline.bindings {
    if not is_binding_needed[at] and binding.source is some(source) { unused.push(source.span) }
  }

  for at, wildcard in outline.wildcards {
    if not is_wildcard_needed[at] { unused.push(wildcard.span) }
  }

  unused.sorted_by(span => (span.start, span.end))
}
