// Carries out the index's rename plans on the model, and looks at what really changed.

import ../answers { Conflict, ConflictKind, Location, RenamePlan }
import ../facts { Declaration, Scope, Span }
import ../scopeindex { Index }
import ./model { Model, Word }
import ./session { Session, move_spans, names }

data Trial { target: Word, new_name: Text, plan: RenamePlan, before: Model, after: Model }

// Changes a file, and then plans a rename of each declaration and alias to some other name.
fn next_trials(edit session: Session) -> List<Trial> {
  session.change()
  var trials = List<Trial>()
  for target in session.model.words().filter(word => word.role is :declaration | :alias) {
    choices = (names + ["fresh"]).filter(name => name != target.name)
    new_name = session.pick(choices)
    plan = session.index.rename_at(target.location.path, target.location.span.start, new_name)
    after = edited(session.model, plan.edits, new_name)
    trials.push(Trial { target, new_name, plan, before: session.model, after })
  }

  trials
}

fn edited(take model: Model, edits: [Location], new_name: Str) -> Model {
  for Location { path, span } in edits {
    for edit scope in model.files[path] {
      for edit declaration in scope.declarations {
        if declaration.span == span { declaration.name = new_name }
      }

      for edit whole in scope.module_imports {
        if whole.span == span { whole.name = new_name }
      }

      for edit use in scope.uses {
        if use.span == span { use.name = new_name }
      }

      for edit use in scope.qualified_uses {
        if use.span == span { use.name = new_name }
        for edit member in use.members {
          if member.span == span { member.name = new_name }
        }
      }

      for edit named in scope.imports {
        if named.span == span { named.name = new_name }
        if edit named.alias is some(alias) and alias.span == span { alias.name = new_name }
      }
    }
  }

  model
}

fn word_meanings(model: Model) -> List<List<Location>> { model.words().map(word => word.meanings) }

test "a rename with no conflicts changes the meaning of no word" (seed: u64) {
  var session = Session(seed)
  for _ in 0..20 {
    for trial in next_trials(edit session) {
      if trial.plan.conflicts.is_empty() {
        expect word_meanings(trial.after) == word_meanings(trial.before)
      }
    }
  }
}

test "a rename with no conflicts is harmless where words share spans" (seed: u64) {
  var session = Session { ..Session(seed), words_per_span: each(2, 4) }
  for _ in 0..12 {
    session.change()
    before = word_meanings(session.model)
    for Word { location, .. } in session.model.words() {
      new_name = session.pick(names + ["fresh"])
      plan = session.index.rename_at(location.path, location.span.start, new_name) catch e {
        expect e is :unresolved_name | :ambiguous_name
        continue
      }

      if plan.conflicts.is_empty() {
        expect word_meanings(edited(session.model, plan.edits, new_name)) == before
      }
    }
  }
}

// Whether the target leads to no declaration, and not even to a broken import, before or after.
fn Trial.is_circular(self) -> Bool {
  words = @before.with_broken_imports().words() + @after.with_broken_imports().words()
  words.any(word => word.location == @target.location and word.meanings.is_empty())
}

// Points an alias's import at a new declaration.
fn mended(take model: Model, alias: Location) -> Model {
  for edit scope in model.files[alias.path] {
    for edit named in scope.imports {
      if named.alias?.span == alias.span { (named.path, named.name) = ("mended", "real") }
    }
  }

  real = Declaration { name: "real", span: Span { start: 0, end: 4 }, is_exported: true }
  model.files["mended"] = [Scope { declarations: [real] }]
  model
}

test "a rename with no conflicts is still harmless once a circle of imports is mended" (seed: u64) {
  var session = Session { ..Session(seed), all_paths: ["a", "b"] }
  for _ in 0..100 {
    for trial in next_trials(edit session) {
      if trial.target.role == :alias and trial.plan.conflicts.is_empty() and trial.is_circular() {
        alias = trial.target.location
        expect word_meanings(mended(trial.after, alias))
          == word_meanings(mended(trial.before, alias))
      }
    }
  }
}

// Returns the names that a scope declares or imports, each with the span where it's written.
fn bound_names(scope: Scope) -> List<(Text, Span)> {
  imported = scope.imports.map(named => match named.alias {
    some(alias) => (alias.name, alias.span)
    none => (named.name, named.span)
  })

  scope.declarations.map(declaration => (declaration.name, declaration.span))
    + scope.module_imports.map(whole => (whole.name, whole.span))
    + imported
}

fn Trial.duplicates(self) -> List<Location> {
  var found = List<Location>()
  for path, scopes in @before.files {
    for scope in scopes {
      bound = bound_names(scope)
      if not bound.any(((_, span)) => @plan.edits.has(Location(path, span))) { continue }
      for (name, span) in bound {
        if name == @new_name { found.push(Location(path, span)) }
      }
    }
  }

  found
}

fn Trial.expected_conflicts(self) -> List<Conflict> {
  duplicates = @duplicates()
  before = word_meanings(@before.with_broken_imports())
  after = word_meanings(@after.with_broken_imports())
  words_after = @after.words()
  origins_after = word_meanings(@after.as_origins())
  (target, is_circular) = (@target.location, @is_circular())

  var conflicts = List<Conflict>()
  for at, word in @before.as_origins().words() {
    var kinds = List<ConflictKind>()
    if duplicates.has(word.location) { kinds.push(:duplicate) }
    has_changed = before[at] != after[at]
      or (is_circular and word.meanings.has(target) != origins_after[at].has(target))
    if word.role is :use | :member | :import_source and has_changed {
      if word.name == @new_name {
        kinds.push(:captured)
      } else if @plan.edits.has(word.location) {
        kinds.push(:shadowed)
      } else if word.meanings.has(target) {
        kinds.push(:ambiguous)
      }
    }

    would_mean = words_after[at].resolution()
    for kind in kinds {
      conflicts.push(Conflict { kind, location: word.location, would_mean })
    }
  }

  conflicts
}

test "a rename's conflicts are exactly those that making its edits shows" (seed: u64) {
  var session = Session(seed)
  for _ in 0..20 {
    for trial in next_trials(edit session) {
      expect trial.plan.conflicts == trial.expected_conflicts()
    }
  }
}

fn with_word_moved(take model: Model, word: Location, to: Span) -> Model {
  move_spans(edit model.files[word.path], span => if span == word.span { to } else { span })
  model
}

test "another name that's moved to an edited span is a conflict there" (seed: u64) {
  var session = Session(seed)
  for _ in 0..20 {
    for Trial { target, new_name, plan, before, after } in next_trials(edit session) {
      // The cursor is on the target, so that word has to stay alone.
      location =
        session.rng.choice(plan.edits.filter(other => other != target.location)) else continue
      others = before.words()
        .filter(word => word.location.path == location.path and word.name != target.name)
      other = session.rng.choice(others) else continue

      var index = Index()
      for path, scopes in with_word_moved(before, other.location, location.span).files {
        index.set_file(path, scopes)
      }

      crowded = index.rename_at(target.location.path, target.location.span.start, new_name)
      expect crowded.edits == plan.edits

      // In `after`, the other word has kept its spelling.
      declarations = after.words()
        .filter(word => word.location == other.location)
        .flat_map(word => word.meanings)
        .map(found => if found == other.location { location } else { found })
      would_mean =
        Word { ..other, meanings: declarations.sorted_by(found => found.order()) }.resolution()
      expect crowded.conflicts.has(Conflict { kind: :ambiguous, location, would_mean })
      expect crowded.conflicts.size == plan.conflicts.size + 1
    }
  }
}
