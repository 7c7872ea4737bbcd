// A parser may report one span several times, by one name or more, as it does a macro's argument.

import ../answers { Conflict, Location, Reference, RenamePlan, Resolution }
import ../facts { Alias, Declaration, Import, Scope, Span, Use }
import ../scopeindex { Index }

fn span(start: u32, end: u32) -> Span { Span { start, end } }
fn place(path: Str, start: u32, end: u32) -> Location { Location(path, span(start, end)) }
fn used(name: Str, start: u32, end: u32) -> Use { Use { name, span: span(start, end) } }

fn declared(name: Str, start: u32, end: u32, is_exported: Bool = false) -> Declaration {
  Declaration { name, span: span(start, end), is_exported }
}

fn ambiguity(location: Location, would_mean: Resolution) -> Conflict {
  Conflict { kind: :ambiguous, location, would_mean }
}

test "renaming either of two names that one word declares is a conflict" {
  var index = Index()
  declarations = ["size", "get_size"].map(name => declared(name, 4, 8, is_exported: true))
  index.set_file("a", [Scope { declarations, uses: [used("size", 20, 24)] }])
  getter = Import { path: "a", name: "get_size", span: span(7, 15) }
  index.set_file("b", [Scope { imports: [getter], uses: [used("get_size", 20, 28)] }])

  word = place("a", 4, 8)
  conflicts: List<Conflict> = [ambiguity(word, :found(word))]
  expect index.rename_at("a", 20, "area")
    == RenamePlan { edits: [word, place("a", 20, 24)], conflicts }
  expect index.rename_at("b", 20, "fetch")
    == RenamePlan { edits: [word, place("b", 7, 15), place("b", 20, 28)], conflicts }
}

test "a use of another name is a conflict only if its span equals an edit's" {
  (start, end, is_equal) = each((20, 21, true), (18, 23, false), (20, 23, false), (18, 21, false))
  var index = Index()
  index.set_file("a", [
    Scope {
      declarations: [declared("x", 4, 5), declared("x_impl", 10, 16)],
      uses: [used("x", 20, 21), used("x_impl", u32(start), u32(end))],
    },
  ])

  plan = index.rename_at("a", 4, "y")
  expect plan.edits == [place("a", 4, 5), place("a", 20, 21)]
  if is_equal {
    expect plan.conflicts == [ambiguity(place("a", 20, 21), :found(place("a", 10, 16)))]
  } else {
    expect plan.conflicts.is_empty()
  }
}

test "an imported name or an alias at an edited span is a conflict" {
  (word, apart) = (span(20, 21), span(30, 31))
  (asked, alias) = each((word, apart), (apart, word))
  named = Import { path: "b", name: "p", span: asked, alias: Alias { name: "q", span: alias } }
  var index = Index()
  index.set_file("b", [Scope { declarations: [declared("p", 0, 1, is_exported: true)] }])
  index.set_file("a", [
    Scope { declarations: [declared("x", 4, 5)], imports: [named], uses: [used("x", 20, 21)] },
  ])

  expect index.rename_at("a", 4, "y").conflicts
    == [ambiguity(place("a", 20, 21), :found(place("b", 0, 1)))]
}

test "a declaration and a use that are reported twice each count once" {
  (declaration, use) = (declared("x", 4, 5), used("x", 10, 11))
  var index = Index()
  index.set_file("a", [
    Scope { declarations: [declaration, declaration], uses: [use, use] },
    Scope { parent: 0, uses: [use] },
  ])

  expect index.definition_at("a", 10) == :found(place("a", 4, 5))
  expect index.uses_at("a", 10)
    == [Reference { location: place("a", 10, 11), is_import: false, is_ambiguous: false }]
  expect index.rename_at("a", 10, "y")
    == RenamePlan { edits: [place("a", 4, 5), place("a", 10, 11)], conflicts: [] }
}

test "an import with an alias that's reported twice counts once" {
  alias = Alias { name: "y", span: span(12, 13) }
  named = Import { path: "a", name: "x", span: span(7, 8), alias }
  var index = Index()
  index.set_file("a", [Scope { declarations: [declared("x", 4, 5, is_exported: true)] }])
  index.set_file("b", [Scope { imports: [named, named], uses: [used("y", 20, 21)] }])

  expect index.uses_at("a", 4) == [
    Reference { location: place("b", 7, 8), is_import: true, is_ambiguous: false },
    Reference { location: place("b", 20, 21), is_import: false, is_ambiguous: false },
  ]

  expect index.rename_at("b", 20, "z")
    == RenamePlan { edits: [place("b", 12, 13), place("b", 20, 21)], conflicts: [] }
}

test "a word in several scopes has one conflict for each meaning that it would have" {
  use = used("y", 20, 21)
  var index = Index()
  index.set_file("a", [
    Scope { declarations: [declared("x", 4, 5)], uses: [used("x", 20, 21), use] },
    Scope { parent: 0, declarations: [declared("y", 10, 11)], uses: [use] },
    Scope { parent: 0, uses: [use] },
  ])

  word = place("a", 20, 21)
  expect index.rename_at("a", 4, "z").conflicts
    == [ambiguity(word, :unresolved), ambiguity(word, :found(place("a", 10, 11)))]
}

test "declarations at different spans still compete, however often they're reported" {
  (first, second) = (declared("x", 0, 1), declared("x", 4, 5))
  var index = Index()
  index.set_file("a", [Scope { declarations: [first, second, first], uses: [used("x", 10, 11)] }])
  expect index.definition_at("a", 10) == :ambiguous([place("a", 0, 1), place("a", 4, 5)])
}

test "a declaration that's reported as private and as exported is one export" {
  is_first = each(false, true)
  declarations = [is_first, not is_first].map(is_exported => declared("x", 4, 5, is_exported))
  var index = Index()
  index.set_file("a", [Scope { declarations, uses: [used("x", 10, 11)] }])
  index.set_file("b", [Scope { imports: [Import { path: "a", name: "x", span: span(7, 8) }] }])

  expect index.definition_at("a", 10) == :found(place("a", 4, 5))
  edits: List<Location> = [place("a", 4, 5), place("a", 10, 11), place("b", 7, 8)]
  expect index.rename_at("a", 10, "y") == RenamePlan { edits, conflicts: [] }
}
