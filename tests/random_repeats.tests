// Reports words more than once, in one scope and in several.

import random
import ../facts { Declaration, Import, ModuleImport, Scope, Wildcard }
import ../scopeindex { Index }
import ./model { Word }
import ./session { Session, names }

// Each repeat comes somewhere after its original, since a cursor picks the first of several
// reports. Either of the two may then be made private.
fn repeat_some<T: Copy + Owned>(edit reports: List<T>, edit rng: random.Rng, private: fn(T) -> T) {
  for _ in 0..rng.below(reports.size + 1) {
    at = rng.below(reports.size)
    later = at + 1 + rng.below(reports.size - at)
    reports.insert(later, reports[at])
    if [at, later].get(rng.below(3)) is some(one) { reports[one] = private(reports[one]) }
  }
}

fn with_repeats(take scopes: List<Scope>, edit rng: random.Rng) -> List<Scope> {
  for edit scope in scopes {
    repeat_some(edit scope.declarations, edit rng, one => Declaration { ..one, is_exported: false })
    repeat_some(edit scope.module_imports, edit rng, one => ModuleImport {
      ..one,
      is_exported: false,
    })

    repeat_some(edit scope.imports, edit rng, one => Import { ..one, is_exported: false })
    repeat_some(edit scope.wildcards, edit rng, one => Wildcard { ..one, is_exported: false })
    repeat_some(edit scope.uses, edit rng, use => use)
    repeat_some(edit scope.qualified_uses, edit rng, use => use)
  }

  scopes
}

fn answers_at(edit index: Index, path: Str, offset: u32, new_name: Str) -> List<Text> {
  [
    "{index.unused_imports(path)}",
    "{index.definition_at(path, offset)}",
    ("{index.uses_at(path, offset)}") catch e { "{e}" },
    ("{index.rename_at(path, offset, new_name)}") catch e { "{e}" },
  ]
}

test "repeating a report in its scope changes no answer" (seed: u64) {
  var session = Session { ..Session(seed), words_per_span: each(1, 4) }
  for _ in 0..4 {
    for _ in 0..4 { session.change() }

    var repeated = Index()
    for path, scopes in session.model.files {
      repeated.set_file(path, with_repeats(scopes, edit session.rng))
    }

    for Word { location, .. } in session.model.words() {
      (path, offset) = (location.path, location.span.start)
      name = session.pick(names)
      expect answers_at(edit repeated, path, offset, name)
        == answers_at(edit session.index, path, offset, name)
    }
  }
}

fn has_no_repeats<T: Equal>(entries: [T]) -> Bool {
  entries.all(entry => entries.count(other => other == entry) == 1)
}

test "no list of uses or of conflicts has the same entry twice" (seed: u64) {
  var session = Session { ..Session(seed), words_per_span: each(4, 12) }
  for _ in 0..12 {
    session.change()
    for Word { location, .. } in session.model.words() {
      (path, offset) = (location.path, location.span.start)
      name = session.pick(names)
      expect has_no_repeats(session.index.uses_at(path, offset) catch _ { [] })
      plan = session.index.rename_at(path, offset, name) catch _ { continue }
      expect has_no_repeats(plan.conflicts) and has_no_repeats(plan.edits)
    }
  }
}
