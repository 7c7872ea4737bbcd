// No proof says that a symbol's uses leave nothing out. So this compares them with a jump from
// every name, in projects that are too large for the model.

import ../answers { Location, Reference }
import ../facts { Span }
import ../index/words { Hasher }
import ../scopeindex { Index }
import ./session { Session }

// Returns the references to each declaration, by its path and where it starts.
fn references_by_jumping(edit session: Session) -> Map<(Text, u32), List<Reference>> {
  var references = Map<(Text, u32), List<Reference>>()
  for path in session.model.files.keys().sorted() {
    var places = List<(Span, Bool)>()
    for scope in session.model.files[path] {
      for use in scope.uses { places.push((use.span, false)) }
      for use in scope.qualified_uses {
        places.push((use.span, false))
        for member in use.members { places.push((member.span, false)) }
      }

      for named in scope.imports { places.push((named.span, true)) }
    }

    for (span, is_import) in places.sorted_by(place => place.0.start) {
      declarations: List<Location> = match session.index.definition_at(path, span.start) {
        :found(only) => [only]
        :ambiguous(rivals) => rivals
        :unresolved => []
      }

      reference = Reference {
        location: Location(path, span),
        is_import,
        is_ambiguous: declarations.size > 1,
      }

      for declaration in declarations {
        references.get_or_insert((declaration.path.value, declaration.span.start), [])
          .push(reference)
      }
    }
  }

  references
}

test "among many files, a symbol's uses are just the names that jump to it" (seed: u64) {
  var session = Session(seed)
  session.all_paths = List.filled_by(30 + session.rng.below(50), at => "f{at}")
  if session.rng.below(3) == 0 {
    session.index = Index.with_hasher(Hasher.colliding(), 1 << 30)
  }

  for _ in 0..3 * session.all_paths.size { session.change() }

  expected = references_by_jumping(edit session)
  for path, scopes in session.model.files {
    declared = scopes.flat_map(
      scope => scope.declarations.map(one => one.span) + scope.module_imports.map(one => one.span)
    )
    for Span { start, .. } in declared {
      expect session.index.uses_at(path, start) == (expected.get((path, start)) else [])
    }
  }
}
