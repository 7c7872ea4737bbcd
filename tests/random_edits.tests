import ./model { Word, references_to }
import ./session { Session }

test "after each edit, every definition matches the model" (seed: u64) {
  var session = Session(seed)
  for _ in 0..30 {
    session.change()
    for word in session.model.words() {
      resolution = session.index.definition_at(word.location.path, word.location.span.start)
      expect resolution == word.resolution()
    }
  }
}

test "after each edit, every symbol's uses match the model" (seed: u64) {
  var session = Session(seed)
  for _ in 0..30 {
    session.change()
    words = session.model.words()
    for word in words {
      (path, offset) = (word.location.path, word.location.span.start)
      match word.meanings {
        [] => expect session.index.uses_at(path, offset) fails :unresolved_name
        [only] => expect session.index.uses_at(path, offset) == references_to(only, words)
        else => expect session.index.uses_at(path, offset) fails :ambiguous_name
      }
    }
  }
}

test "after each edit, every file's unused imports match the model" (seed: u64) {
  var session = Session { ..Session(seed), words_per_span: each(1, 6) }
  for _ in 0..30 {
    session.change()
    for path in session.model.files.keys() {
      expect session.index.unused_imports(path) == session.model.unused_imports(path)
    }
  }
}

fn uses_in(words: [Word]) -> List<Word> { words.filter(word => word.role == :use) }

test "deleting all the unused imports changes the meaning of no use" (seed: u64) {
  var session = Session { ..Session(seed), words_per_span: each(1, 6) }
  for _ in 0..30 {
    session.change()
    var tidied = copy session.model
    for path in session.model.files.keys() {
      unused = session.index.unused_imports(path)
      for edit scope in tidied.files[path] {
        scope.imports.retain(named => not unused.has(named.span))
        scope.wildcards.retain(wildcard => not unused.has(wildcard.span))
      }
    }

    expect uses_in(tidied.words()) == uses_in(session.model.words())
  }
}

test "a rename edits just the words whose only origin is the renamed one" (seed: u64) {
  var session = Session(seed)
  for _ in 0..30 {
    session.change()
    words = session.model.seen_as(:origins).words()
    for target in words.filter(word => word.role is :declaration | :alias) {
      edits = words.filter(word => word.meanings == [target.location]).map(word => word.location)
      for cursor in edits {
        expect session.index.rename_at(cursor.path, cursor.span.start, "fresh").edits == edits
      }
    }
  }
}
