// Compares a long-lived index with a new one. Unlike the model's tests, this lets spans overlap, so
// that it would notice a tie that's broken by the history of edits.

import ../facts { Scope, Span }
import ../scopeindex { Index }
import ./session { Session, names, paths }

// Gives every three words the same span.
fn overlapped(span: Span) -> Span { Span { start: span.start / 30, end: span.start / 30 + 1 } }

fn overlap_spans(edit scope: Scope) {
  for edit declaration in scope.declarations { declaration.span = overlapped(declaration.span) }
  for edit wildcard in scope.wildcards { wildcard.span = overlapped(wildcard.span) }
  for edit use in scope.uses { use.span = overlapped(use.span) }
  for edit named in scope.imports {
    named.span = overlapped(named.span)
    if edit named.alias is some(alias) { alias.span = overlapped(alias.span) }
  }
}

fn all_answers(edit index: Index) -> List<Text> {
  var answers = List<Text>()
  for path in paths {
    answers.push(("{index.unused_imports(path)}") catch e { "{e}" })
    for at in 0..12 {
      offset = u32(at)
      answers.push(("{index.definition_at(path, offset)}") catch e { "{e}" })
      answers.push(("{index.uses_at(path, offset)}") catch e { "{e}" })
      answers.push(("{index.rename_at(path, offset, names[at % 3])}") catch e { "{e}" })
    }
  }

  answers
}

test "after any edits, every answer matches an index built from scratch" (seed: u64) {
  var session = Session(seed)
  for _ in 0..8 {
    for _ in 0..=session.rng.below(4) { session.change() }

    var fresh = Index(), order = session.model.files.keys()
    session.rng.shuffle(edit order)
    for path in order {
      var scopes = copy session.model.files[path]
      for edit scope in scopes { overlap_spans(edit scope) }
      session.index.set_file(path, scopes)
      fresh.set_file(path, scopes)
    }

    expect all_answers(edit session.index) == all_answers(edit fresh)
  }
}
