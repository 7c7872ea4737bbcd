import ./model { references_to }
import ./session { Session }

test "after each edit, every definition matches the model" (seed: u64) {
  var session = Session(seed)
  for _ in 0..30 {
    session.change()
    for word in session.model.words() {
      resolution = session.index.definition_at(word.location.path, word.location.span.start)
      expect resolution == word.resolution()
    }
  }
}

test "after each edit, every symbol's uses match the model" (seed: u64) {
  var session = Session(seed)
  for _ in 0..30 {
    session.change()
    words = session.model.words()
    for word in words {
      (path, offset) = (word.location.path, word.location.span.start)
      match word.meanings {
        [] => expect session.index.uses_at(path, offset) fails :unresolved_name
        [only] => expect session.index.uses_at(path, offset) == references_to(only, words)
        else => expect session.index.uses_at(path, offset) fails :ambiguous_name
      }
    }
  }
}
