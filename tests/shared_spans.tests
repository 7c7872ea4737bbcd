// A parser may report several names at one span, as it does for a macro's argument.

import ../answers { Conflict, Location, RenamePlan, Resolution }
import ../facts { Alias, Declaration, Import, Scope, Span, Use }
import ../scopeindex { Index }

fn span(start: u32, end: u32) -> Span { Span { start, end } }
fn place(path: Str, start: u32, end: u32) -> Location { Location(path, span(start, end)) }
fn used(name: Str, start: u32, end: u32) -> Use { Use { name, span: span(start, end) } }

fn declared(name: Str, start: u32, end: u32, is_exported: Bool = false) -> Declaration {
  Declaration { name, span: span(start, end), is_exported }
}

fn ambiguity(location: Location, would_mean: Resolution) -> Conflict {
  Conflict { kind: :ambiguous, location, would_mean }
}

test "renaming either of two names that one word declares is a conflict" {
  var index = Index()
  declarations = ["size", "get_size"].map(name => declared(name, 4, 8, is_exported: true))
  index.set_file("a", [Scope { declarations, uses: [used("size", 20, 24)] }])
  getter = Import { path: "a", name: "get_size", span: span(7, 15) }
  index.set_file("b", [Scope { imports: [getter], uses: [used("get_size", 20, 28)] }])

  word = place("a", 4, 8)
  conflicts: List<Conflict> = [ambiguity(word, :found(word))]
  expect index.rename_at("a", 20, "area")
    == RenamePlan { edits: [word, place("a", 20, 24)], conflicts }
  expect index.rename_at("b", 20, "fetch")
    == RenamePlan { edits: [word, place("b", 7, 15), place("b", 20, 28)], conflicts }
}

test "a use of another name is a conflict only if its span equals an edit's" {
  (start, end, is_equal) = each((20, 21, true), (18, 23, false), (20, 23, false), (18, 21, false))
  var index = Index()
  index.set_file("a", [
    Scope {
      declarations: [declared("x", 4, 5), declared("x_impl", 10, 16)],
      uses: [used("x", 20, 21), used("x_impl", u32(start), u32(end))],
    },
  ])

  plan = index.rename_at("a", 4, "y")
  expect plan.edits == [place("a", 4, 5), place("a", 20, 21)]
  if is_equal {
    expect plan.conflicts == [ambiguity(place("a", 20, 21), :found(place("a", 10, 16)))]
  } else {
    expect plan.conflicts.is_empty()
  }
}

test "an imported name or an alias at an edited span is a conflict" {
  (word, apart) = (span(20, 21), span(30, 31))
  (asked, alias) = each((word, apart), (apart, word))
  named = Import { path: "b", name: "p", span: asked, alias: Alias { name: "q", span: alias } }
  var index = Index()
  index.set_file("b", [Scope { declarations: [declared("p", 0, 1, is_exported: true)] }])
  index.set_file("a", [
    Scope { declarations: [declared("x", 4, 5)], imports: [named], uses: [used("x", 20, 21)] },
  ])

  expect index.rename_at("a", 4, "y").conflicts
    == [ambiguity(place("a", 20, 21), :found(place("b", 0, 1)))]
}
