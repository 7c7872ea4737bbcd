import ../answers { Location }
import ./model { Model, Word, references_to }
import ./session { Session, names, paths }
import ./workspace { parse }

test "after each edit, every definition matches the model" (seed: u64) {
  var session = Session(seed)
  for _ in 0..30 {
    session.change()
    for word in session.model.words() {
      resolution = session.index.definition_at(word.location.path, word.location.span.start)
      expect resolution == word.resolution()
    }
  }
}

test "after each edit, every symbol's uses match the model" (seed: u64) {
  var session = Session(seed)
  for _ in 0..30 {
    session.change()
    words = session.model.words()
    for word in words {
      (path, offset) = (word.location.path, word.location.span.start)
      match word.meanings {
        [] => expect session.index.uses_at(path, offset) fails :unresolved_name
        [only] => expect session.index.uses_at(path, offset) == references_to(only, words)
        else => expect session.index.uses_at(path, offset) fails :ambiguous_name
      }
    }
  }
}

test "after each edit, every file's unused imports match the model" (seed: u64) {
  var session = Session { ..Session(seed), words_per_span: each(1, 6) }
  for _ in 0..30 {
    session.change()
    for path in session.model.files.keys() {
      expect session.index.unused_imports(path) == session.model.unused_imports(path)
    }
  }
}

fn uses_and_members(words: [Word]) -> List<Word> {
  words.filter(word => word.role is :use | :member)
}

// Returns the files without the imports that the index calls unused.
fn tidied(edit session: Session) -> Model {
  var model = copy session.model
  for path in session.model.files.keys() {
    model = model.without_imports(path, session.index.unused_imports(path))
  }

  model
}

test "deleting all the unused imports changes the meaning of no use" (seed: u64) {
  var session = Session { ..Session(seed), words_per_span: each(1, 6) }
  for _ in 0..30 {
    session.change()
    after = tidied(edit session)
    expect uses_and_members(after.words()) == uses_and_members(session.model.words())
  }
}

// Returns these uses as they'd be if each missing file turned out to export every name.
fn in_real_program(take model: Model, uses: [Location]) -> List<Word> {
  library = parse(names.flat_map(name => ["pub", "def", name]))
  for path in paths {
    if not model.files.has(path) { model.files[path] = library }
  }

  model.words().filter(word => uses.has(word.location))
}

test "deleting the unused imports cuts no unsupplied name off from a missing file" (seed: u64) {
  var session = Session(seed)
  for _ in 0..30 {
    session.change()
    after = tidied(edit session)
    unsupplied = session.model.files.keys().flat_map(path => session.model.unsupplied_uses(path, 0))
    expect in_real_program(after, unsupplied) == in_real_program(session.model, unsupplied)
  }
}

test "a rename edits just the words whose only origin is the renamed one" (seed: u64) {
  var session = Session(seed)
  for _ in 0..30 {
    session.change()
    words = session.model.as_origins().words()
    for target in words.filter(word => word.role is :declaration | :alias) {
      edits = words.filter(word => word.meanings == [target.location]).map(word => word.location)
      for cursor in edits {
        expect session.index.rename_at(cursor.path, cursor.span.start, "fresh").edits == edits
      }
    }
  }
}
