// Compares a long-lived index with a new one. Unlike the model's tests, this lets spans overlap, so
// that it would notice a tie that's broken by the history of edits.

import ../scopeindex { Index }
import ./session { Session, names, paths }

fn all_answers(edit index: Index) -> List<Text> {
  var answers = List<Text>()
  for path in paths {
    answers.push(("{index.unused_imports(path)}") catch e { "{e}" })
    for at in 0..20 {
      offset = u32(at)
      answers.push(("{index.definition_at(path, offset)}") catch e { "{e}" })
      answers.push(("{index.uses_at(path, offset)}") catch e { "{e}" })
      answers.push(("{index.rename_at(path, offset, names[at % 3])}") catch e { "{e}" })
    }
  }

  answers
}

// The long-lived index gets each edit and nothing else. Giving it a file again could heal the stale
// state that this looks for.
test "after any edits, every answer matches an index built from scratch" (seed: u64) {
  var session = Session { ..Session(seed), words_per_span: each(3, 6) }
  for _ in 0..12 {
    for _ in 0..=session.rng.below(3) { session.change() }

    var fresh = Index(), order = session.model.files.keys()
    session.rng.shuffle(edit order)
    for path in order { fresh.set_file(path, session.model.files[path]) }

    expect all_answers(edit session.index) == all_answers(edit fresh)
  }
}
