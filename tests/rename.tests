import ../facts { Declaration, Scope, Span, Use }
import ../scopeindex { Index }
import ./workspace { Workspace }

test "a rename edits the declaration, and the imports and uses that follow its name" {
  var project = Workspace([
    ("a", `pub def x#declared x#1 { def x x#2 }`),
    ("b", "pub from a x"),
    ("c", "from b * x"),
  ])

  expect project.edits(each("a:x#declared", "b:x", "c:x")) == "a:x#declared a:x#1 b:x c:x"
}

test "a rename stops at an alias, even one that has the same spelling" {
  var project =
    Workspace([("a", "pub def x"), ("b", "pub from a x as y"), ("c", "from b y as x#alias x#use")])

  expect project.edits("a:x") == "a:x b:x"
  expect project.edits("b:y") == "b:y c:y"
  expect project.edits("c:x#use") == "c:x#alias c:x#use"
}

test "an alias for something outside the index can be renamed, but a plain import of it can't" {
  var project =
    Workspace([("a", "from numpy array as new#alias new#use from numpy zeros zeros#use")])
  expect project.edits("a:new#use") == "a:new#alias a:new#use"
  expect project.edits(each("a:array", "a:zeros", "a:zeros#use")) fails :unresolved_name
}

test "a rename can't start from an ambiguous name" {
  var project = Workspace([("a", "def x#1 def x#2 x#use")])
  expect project.edits("a:x#use") fails :ambiguous_name
  expect project.edits("a:x#1") == "a:x#1"
}

// Renames a's `x#old` to `y`, in a project that also has a file b.
fn conflicts(a: Str, b: Str) -> Text {
  var project = Workspace([("a", a), ("b", b), ("rival", "pub def y")])
  project.conflicts("a:x#old", "y").join("; ")
}

test conflicts {
  `def y { def x#old y#1 } y#2`, ""                => "a:y#1 captured: a:x#old"
  `def x#old { def y x#1 } x#2`, ""                => "a:x#1 shadowed: a:y"
  "def x#old def y", ""                            => "a:y duplicate: a:y"
  "def x#old y#builtin", ""                        => "a:y#builtin captured: a:x#old"
  "def x#old from rival * y", ""                   => "a:y captured: a:x#old"
  "def x#old def x#2 x#use", ""                    => "a:x#use ambiguous: a:x#2"
  `from gone y { from gone z as x#old y#use }`, "" => "a:y#use captured: unresolved"
  "pub def x#old", "from a x def y"                => "b:y duplicate: b:y"
  "pub def x#old", "from a * def y x"              => "b:x shadowed: b:y"
  "pub def x#old", "from a * from rival * x"       => "b:x shadowed: a:x#old or rival:y"
  "pub def x#old", "from a * from rival * y"       => "b:y captured: a:x#old or rival:y"
  "pub def x#old pub from rival *", "from a y"     => "b:y captured: a:x#old"
  `{ def x#old x } { def y y }`, ""                => ""
  "pub def x#old", "from a x as y y"               => ""
  "def x#old", "from a * y"                        => ""
}

test "an alias whose import goes round in a circle has the conflicts that a broken one has" {
  b = each("", "pub from b z pub from b y")
  expect conflicts("from b z as x#old y#builtin", b) == "a:y#builtin captured: unresolved"
  expect conflicts(`from b z as x#old { from b y x#use }`, b) == "a:x#use shadowed: unresolved"
}

test "planning a rename changes nothing, and the same name needs no edits" {
  var project = Workspace([("a", "pub def x"), ("b", "from a * x y")])
  expect project.conflicts("a:x", "y") == ["b:y captured: a:x"]
  expect project.jump("b:x") == "a:x" and project.jump("b:y") == "unresolved"

  (path, offset) = project.cursor("a:x")
  plan = project.index.rename_at(path, offset, "x")
  expect plan.edits.is_empty() and plan.conflicts.is_empty()
}

test "a word that also declares something else can't be renamed safely" {
  shared = Span { start: 5, end: 6 }
  outer = Declaration { name: "x", span: Span { start: 0, end: 1 } }
  var index = Index()
  index.set_file("a", [
    Scope { declarations: [outer], uses: [Use { name: "x", span: shared }] },
    Scope { parent: 0, declarations: [Declaration { name: "x", span: shared }] },
  ])

  plan = index.rename_at("a", 0, "y")
  expect plan.conflicts.map(found => (found.kind, found.location.span)) == [(:ambiguous, shared)]
}

test "a rename that makes a package's export ambiguous has a conflict only once a file imports it" {
  var project =
    Workspace([("a", "pub def x"), ("b", "pub def y"), ("pkg", "pub from a * pub from b *")])
  expect project.plan("a:x", "y") == "a:x"
  project.write("main", "from pkg y")
  expect project.plan("a:x", "y") == "a:x; main:y captured: a:x or b:y"
}

test "a rename can hide a package's export with no conflict, while no file imports it" {
  var project = Workspace([("a", "pub def x"), ("pkg", "pub from a * pub def y")])
  expect project.plan("a:x", "y") == "a:x"
}
