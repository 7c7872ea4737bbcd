import ./session { Session }

test "after each edit, every definition matches the model" (seed: u64) {
  var session = Session(seed)
  for _ in 0..30 {
    session.change()
    for word in session.model.words() {
      resolution = session.index.definition_at(word.location.path, word.location.span.start)
      expect resolution == word.resolution()
    }
  }
}
