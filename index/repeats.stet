// Drops the declarations, module imports and named imports that a parser repeats in one scope,
// which would compete with themselves. A repeated use or wildcard changes no meaning, so those are
// left in, and each list in an answer drops its own repeats.

import ../facts { Declaration, Import, ModuleImport, Scope, Span, has_parents_first }

// A quick test, which saves copying nearly every file.
pub fn may_repeat_a_binding(scopes: [Scope]) -> Bool {
  claim result or every scope in scopes { binds_once(scope) }

  scopes.any(
    scope => share_a_span(scope.declarations, declaration => declaration.span)
      or share_a_span(scope.module_imports, whole => whole.span)
      or share_a_span(scope.imports, named => named.span)
  )
}

// Most parsers report in the order of the text, and then no set is needed.
inline fn share_a_span<T>(reports: [T], span_of: pure fn(T) -> Span) -> Bool {
  claim result or reports.all_distinct(span_of)

  var last_start = -1
  for report in reports {
    start = span_of(report).start
    if start <= last_start { return Set.of(reports.map(span_of)).size < reports.size }
    last_start = start
  }

  false
}

pub fn without_repeated_bindings(scopes: [Scope]) -> List<Scope> {
  proved require has_parents_first(scopes)
  claim has_parents_first(result), every scope in result { binds_once(scope) }

  scopes.map(scope => Scope {
    ..scope,
    declarations: merged(scope.declarations),
    module_imports: merged(scope.module_imports),
    imports: merged(scope.imports),
  })
}

// Reports that differ at most in being exported become one, which is exported if any of them is. It
// takes the place of the first, so a cursor picks the same report.
fn merged<T: Binding + Key + Copy + Owned>(reports: [T]) -> List<T> {
  claim has_no_repeats(result)

  var is_exported = Map<T, Bool>()
  for report in reports {
    invariant every key in is_exported.keys() { key == key.exported_if(false) }

    private = report.exported_if(false)
    is_exported.get_or_insert(private, false) |= report != private
  }

  is_exported.keys().map(private => private.exported_if(is_exported[private]))
}

pub spec fn binds_once(scope: Scope) -> Bool {
  has_no_repeats(scope.declarations)
    and has_no_repeats(scope.module_imports)
    and has_no_repeats(scope.imports)
}

spec fn has_no_repeats<T: Binding + Key + Copy + Owned>(reports: [T]) -> Bool {
  reports.all_distinct(report => report.exported_if(false))
}

trait Binding { exported_if(self, is_exported: Bool) -> Self }

Declaration is Binding {
  fn exported_if(self, is_exported: Bool) -> Declaration { Declaration { ..self, is_exported } }
}

ModuleImport is Binding {
  fn exported_if(self, is_exported: Bool) -> ModuleImport { ModuleImport { ..self, is_exported } }
}

Import is Binding {
  fn exported_if(self, is_exported: Bool) -> Import { Import { ..self, is_exported } }
}
