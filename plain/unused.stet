// Finds the imports that a file doesn't need.

import ../facts { Span }
import ./ids { FileId, Name }
import ./outline { Binding, Outline }
import ./resolver { BindingId, Resolver }

// An import is needed if it's a re-export, or if some use in the file gets its name from it. An
// open wildcard is also needed if a use that can see it gets its name from nothing. A covered
// import is only needed if deleting it, alone or with others, would do harm.
pub fn find_unused_imports(edit resolver: Resolver, file: FileId) -> List<Span> {
  outline = copy resolver.outline(file)
  var is_binding_needed = outline.bindings.map(binding => binding.is_exported)
  var is_wildcard_needed = outline.wildcards.map(wildcard => wildcard.is_exported)
  for use in outline.uses {
    wildcards = resolver.supplying_wildcards(file, use)
    for at in wildcards { is_wildcard_needed[at] = true }
    if wildcards.is_empty() {
      for at in outline.nearest_bindings(use) { is_binding_needed[at] = true }
    }

    if wildcards.is_empty() and use.nearest is none {
      for at in outline.wildcards_around(use) {
        if resolver.leads_to_a_missing_file(outline.wildcards[at].file) {
          is_wildcard_needed[at] = true
        }
      }
    }
  }

  var covered = List<u32>()
  for at, binding in outline.bindings {
    if is_binding_needed[at]
        and not binding.is_exported
        and is_covered(edit resolver, file, u32(at)) {
      covered.push(u32(at))
      is_binding_needed[at] = false
    }
  }

  loop {
    spans = unneeded_spans(outline, is_binding_needed, is_wildcard_needed)
    harmful = covered.filter(at => is_harmful_to_delete(edit resolver, file, at, spans))
    if harmful.is_empty() { return spans }
    for at in harmful { is_binding_needed[at] = true }
  }
}

fn unneeded_spans(
  outline: Outline,
  is_binding_needed: [Bool],
  is_wildcard_needed: [Bool],
) -> List<Span> {
  var all = Set<Span>(), needed = Set<Span>()
  for at, binding in outline.bindings {
    span = binding.import_span() else continue
    all.add(span)
    if is_binding_needed[at] { needed.add(span) }
  }

  for at, wildcard in outline.wildcards {
    all.add(wildcard.span)
    if is_wildcard_needed[at] { needed.add(wildcard.span) }
  }

  all.difference(needed).keys().sorted_by(span => (span.start, span.end))
}

fn is_covered(edit resolver: Resolver, file: FileId, at: u32) -> Bool {
  outline = copy resolver.outline(file)
  binding = outline.bindings[at]
  if binding.chooses_its_name() { return false }

  found = resolver.resolve(file, :binding(at), :declarations)
  found.size == 1
    and outline.wildcards.any(
      wildcard => wildcard.scope == binding.scope
        and resolver.follow(resolver.importable(wildcard.file, binding.name), :declarations)
          == found
    )
}

// Whether the import's name would lose its declaration, or gain another or a broken import, with it
// and any of these spans deleted. If some choice does harm, so does deleting all of them, or all
// but the one that gives the name its new meaning.
fn is_harmful_to_delete(edit resolver: Resolver, file: FileId, at: u32, spans: [Span]) -> Bool {
  binding = resolver.outline(file).bindings[at]
  own_span = binding.import_span() else panic("a covered import has a span")
  if not spans.has(own_span) { return false }

  own = resolver.resolve(file, :binding(at), :declarations)
  before = meaning_without(edit resolver, file, binding.scope, binding.name, [])
  spans.any(kept => {
    deleted = spans.filter(span => span != kept or span == own_span)
    after = meaning_without(edit resolver, file, binding.scope, binding.name, deleted)
    not after.has(own[0]) or after.any(id => not before.has(id))
  })
}

fn meaning_without(
  edit resolver: Resolver,
  file: FileId,
  scope: u32,
  name: Name,
  deleted: [Span],
) -> List<BindingId> {
  outline = copy resolver.outline(file)
  var named = List<BindingId>()
  for at, binding in outline.bindings {
    is_deleted = binding.import_span() is some(span) and deleted.has(span)
    if binding.scope == scope and binding.name == name and not is_deleted {
      named.push(BindingId { file, at: u32(at) })
    }
  }

  if named.is_empty() {
    for wildcard in outline.wildcards {
      if wildcard.scope == scope and not deleted.has(wildcard.span) {
        named.append(resolver.importable(wildcard.file, name))
      }
    }
  }

  if named.is_empty() and outline.parent(scope) is some(parent) {
    return meaning_without(edit resolver, file, parent, name, deleted)
  }

  resolver.follow(named, :ends)
}
