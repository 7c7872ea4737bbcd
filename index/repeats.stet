// Drops the declarations and named imports that a parser repeats in one scope, which would
// otherwise compete with themselves. A repeated use or wildcard changes no meaning, so those are
// left in, and each list in an answer drops its own repeats.

import ../facts { Scope, Span, has_parents_first }

// A quick test, which saves copying nearly every file.
pub fn may_repeat_a_binding(scopes: [Scope]) -> Bool {
  claim result or every scope in scopes { binds_once(scope) }

  scopes.any(
    scope => share_a_span(scope.declarations, declaration => declaration.span)
      or share_a_span(scope.imports, named => named.span)
  )
}

// Most parsers report in the order of the text, and then no set is needed.
inline fn share_a_span<T>(reports: [T], span_of: pure fn(T) -> Span) -> Bool {
  claim result or reports.all_distinct(span_of)

  var last_start = -1
  for report in reports {
    start = span_of(report).start
    if start <= last_start { return Set.of(reports.map(span_of)).size < reports.size }
    last_start = start
  }

  false
}

// It keeps the first of each, so a cursor picks the same report.
pub fn without_repeated_bindings(scopes: [Scope]) -> List<Scope> {
  proved require has_parents_first(scopes)
  claim has_parents_first(result), every scope in result { binds_once(scope) }

  scopes.map(scope => Scope {
    ..scope,
    declarations: Set.of(scope.declarations).keys(),
    imports: Set.of(scope.imports).keys(),
  })
}

pub spec fn binds_once(scope: Scope) -> Bool {
  scope.declarations.all_distinct(declaration => declaration)
    and scope.imports.all_distinct(named => named)
}
