// The random sessions seldom have a covered import whose name is used. Here most files do, along
// with the rivals, nested scopes and shared spans that can make it harmful to delete.

import random
import ../answers { Location }
import ../facts { Span }
import ./model { Model, first_names, subsets }
import ./session { Session, move_spans, names, paths }
import ./workspace { scopes_of }

fn change_a_library(edit session: Session) {
  var source = ""
  for name in names {
    path = session.pick(paths)
    source.add(match session.rng.below(8) {
      0..=2 => "pub def {name} "
      3 => "pub from {path} {name} "
      4 => "pub from {path} * "
      else => ""
    })
  }

  path = session.pick(paths)
  session.write(path, source)
}

fn change_main(edit session: Session, words_per_span: u32) {
  var source = "", depth = 0
  for _ in 0..session.rng.below(20) {
    prefix = if session.rng.below(8) == 0 { "pub " } else { "" }
    (name, path) = (session.pick(names), session.pick(paths))
    item: Text = match session.rng.below(20) {
      0 => "{prefix}def {name}"
      1 => "{prefix}import {path} as {name}"
      2 => "{prefix}from {path} {name} as {session.pick(names)}"
      3..=5 => "{prefix}from {path} {name}"
      6..=8 => "from {path} * {prefix}from {path} {name} {name}"
      9 | 10 => "{prefix}from {path} *"
      11 if depth > 0 => "}"
      12 | 13 => "\{"
      else => name
    }

    depth += Int(item == "\{") - Int(item == "}")
    source.add("{item} ")
  }

  session.write("main", source, words_per_span)
}

// Gives `check` the files and main's unused imports, after each of many edits.
fn after_each_edit(seed: u64, check: fn(Model, [Span])) {
  var session = Session(seed)
  words_per_span: u32 = if session.rng.below(2) == 0 { 1 } else { 5 }
  for _ in 0..6 { change_a_library(edit session) }
  for turn in 0..30 {
    if turn % 3 == 2 {
      change_a_library(edit session)
    } else {
      change_main(edit session, words_per_span)
    }

    check(session.model, session.index.unused_imports("main"))
  }
}

test "a file with many covered imports gets the model's answer" (seed: u64) {
  after_each_edit(seed, (model, unused) => { expect unused == model.unused_imports("main") })
}

fn meanings_in_main(model: Model) -> List<Set<Location>> {
  var found = List<Set<Location>>()
  for at, scope in model.files["main"] {
    for use in first_names(scope) { found.push(Set.of(model.visible("main", at, use.name))) }
  }

  found
}

// Returns every choice of the spans, or if there are many, each alone, all but each, and a few
// more.
fn choices_of(spans: [Span]) -> List<List<Span>> {
  if spans.size <= 4 { return subsets(spans) }

  var rng = random.new(u64(spans.sum(span => Int(span.start))))
  spans.map(span => copy [span][..])
    + spans.map(span => spans.filter(other => other != span))
    + List.filled_by(4, _ => spans.filter(_ => rng.below(2) == 0))
    + [copy spans]
}

// Whether some choice changes a use's declarations, or lets it come to another broken import, which
// may be a rival in the real program.
fn is_any_choice_harmful(model: Model, spans: [Span]) -> Bool {
  (exact, real) = (model.told_apart(), model.told_apart().with_broken_imports())
  (declarations, ends) = (meanings_in_main(exact), meanings_in_main(real))
  choices_of(spans).any(chosen => {
    if meanings_in_main(exact.without_imports("main", chosen)) != declarations { return true }
    for at, after in meanings_in_main(real.without_imports("main", chosen)) {
      if not ends[at].has_all(after) { return true }
    }

    false
  })
}

test "deleting any of the unused imports, one or some or all, changes no meaning" (seed: u64) {
  after_each_edit(seed, (model, unused) => { expect not is_any_choice_harmful(model, unused) })
}

test "no covered import is held back unless deleting some of them would change a meaning" (
  seed: u64,
) {
  after_each_edit(seed, (model, unused) => {
    all = model.unused_along_with("main", model.covered_imports("main"))
    expect unused == all or is_any_choice_harmful(model, all)
  })
}

// Each of these has an x: a's, a rival's, one that leads nowhere, or two of those.
const libraries: List<(Text, Text)> = [
  ("a", "pub def x pub def y"),
  ("same", "pub from a x"),
  ("rival", "pub def x"),
  ("both", "pub from a * pub from rival *"),
  ("broken", "pub from gone x"),
  ("mixed", "pub from a * pub from broken *"),
  ("circle", "pub from circle x"),
]

// Every scope imports x, mostly by wildcards that no use needs, and a's is kept at the top.
fn nest_imports_of_x(edit session: Session) {
  var source = "from a * y"
  for _ in 0..2 + session.rng.below(3) {
    // Scopes that offer nothing, or that are off to one side, give the index some to skip.
    source.add(` { from gone *`.repeat(session.rng.below(3)))
    source.add(if session.rng.below(4) == 0 { ` { from rival * } {` } else { ` {` })
    for _ in 0..1 + session.rng.below(2) {
      path =
        libraries[session.rng.below(if session.rng.below(2) == 0 { 2 } else { libraries.size })].0
      source.add(match session.rng.below(5) {
        0 => " from {path} x"
        1 | 2 => " from {path} *"
        else => " from {path} * from {path} x x"
      })
    }
  }

  // Some imports share a span, even from different scopes.
  var scopes = scopes_of(source)
  sharing = session.rng.below(3)
  move_spans(edit scopes, span => {
    if session.rng.below(4) < sharing {
      Span { start: 1000, end: 1001 + u32(session.rng.below(2)) }
    } else {
      span
    }
  })

  session.set_file("main", scopes)
}

test "nested imports of one name get the model's answer, and are safe to delete" (seed: u64) {
  var session = Session(seed)
  for (path, source) in libraries { session.write(path, source) }
  for _ in 0..15 {
    nest_imports_of_x(edit session)
    unused = session.index.unused_imports("main")
    expect unused == session.model.unused_imports("main")
    expect not is_any_choice_harmful(session.model, unused)
  }
}

test "covered imports only add to the unused ones, and never add a re-export" (seed: u64) {
  after_each_edit(seed, (model, unused) => {
    expect model.unused_along_with("main", []).all(span => unused.has(span))

    (top, tidied) = (model.files["main"][0], model.without_imports("main", unused).files["main"][0])
    expect top.imports.all(named => not named.is_exported or tidied.imports.has(named))
    expect top.wildcards.all(wildcard => not wildcard.is_exported or tidied.wildcards.has(wildcard))
    expect top.module_imports.all(
      whole => not whole.is_exported or tidied.module_imports.has(whole)
    )
  })
}
