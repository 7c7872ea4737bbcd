import ../facts { Span }
import ./workspace { Workspace, scopes_of }

fn project_with(main: Str) -> Workspace {
  Workspace([
    ("a", "pub def x pub def y"),
    ("b", "pub def f pub def f pub def g"),
    ("c", "pub def w"),
    ("p", "pub import a as m pub def z"),
    ("rival", "pub def x pub def r"),
    ("both", "pub from a * pub from rival *"),
    ("same", "pub from a x pub def s"),
    ("broken", "pub from gone x pub def k"),
    ("main", main),
  ])
}

fn unused_in(main: Str) -> Text {
  var project = project_with(main)
  project.unused("main")
}

test "a covered import is unused, and is still followed, listed and renamed" {
  var project =
    Workspace([("a", "pub def x pub def y"), ("main", "from a * from a x#import x#use y")])
  expect project.unused("main") == "main:x#import"
  expect project.jump("main:x#use") == "a:x"
  expect project.uses("a:x") == "main:x#import main:x#use"
  expect project.plan("main:x#use", "z") == "a:x main:x#import main:x#use"
}

test "whether an import is covered follows the other files" {
  var project = project_with("from a x#1 from p * x y")
  project.write("p", "pub from a *")
  expect project.unused("main") == "main:x#1"
  project.write("p", "pub def x pub def y")
  expect project.unused("main") == ""
  project.write("p", "pub from a x pub def y")
  expect project.unused("main") == "main:x#1"
  expect project.index.remove_file("a")
  expect project.unused("main") == ""
}

test unused_in {
  // Re-exports and aliases.
  "from a * pub from a x x y"                     => ""
  "from a * from a x as x x y"                    => ""
  "pub from a * from a x#1 x"                     => "main:x#1"
  `{ from a * pub from a x#1 x y }`               => "main:x#1"

  // The wildcard has to be in the import's own scope.
  `{ from a * from a x#1 x y }`                   => "main:x#1"
  `from a * y { from a x x }`                     => ""
  `from a x x { from a * y }`                     => ""

  // Modules.
  "from p * from p m#1 m.x z"                     => "main:m#1"
  "from p * import a as m m.x z"                  => ""

  // Each has to find just the one declaration.
  "from b * from b f f g"                         => ""
  "from numpy * from numpy array array zeros"     => ""
  "from both * from a x x y"                      => ""
  "from both * from a x pub from a x x y"         => ""
  "from a * from both x x y"                      => ""
  "from a * from same x#1 x y"                    => "main:x#1"

  // They're in order among the other unused imports.
  "from c w#1 from a x#1 from b *#b from a * x y" => "main:w#1 main:x#1 main:*#b"
}

// Deleting the unused imports never changes what a name means.
test "a covered import is held back if its name would then mean something else" {
  (main, expected) = each(
    // The wildcard goes, since it's unused itself.
    ("from a *#a from a x x", "main:*#a"),
    (`def x { from a *#a from a x x }`, "main:*#a"),
    (`from a x#outer { from a *#a from a x x }`, "main:x#outer main:*#a"),
    // The import settles a rivalry.
    ("from a * from rival * from a x x y r", ""),
    ("from a * from both * from a x x y r", ""),
    // Another binding would hide the wildcard's name.
    ("from a * from a x def x x y", ""),
    ("from a * from a x import c as x x y", ""),
    ("from a * from a x from rival x x y", ""),
    ("from a * from a x from gone x x y", ""),
    // Either import would hide the wildcards' name if just the other were deleted.
    ("from a * from rival *#rival from a x from rival x x y", "main:*#rival"),
  )

  expect unused_in(main) == expected
}

test "a covered import is reported if what's left gives its name the same meaning" {
  (main, expected) = each(
    ("from a * from same * from a x#1 x y s", "main:x#1"),
    ("from a * from numpy * from a x#1 x y zeros", "main:x#1"),
    ("from a * from a x#1 from same x#2 x y", "main:x#1 main:x#2"),
    ("from a * from a x#1 pub from a x x y", "main:x#1"),
    ("from a * from rival * from a x#1 pub from a x from rival x x y r", "main:x#1"),
    (`from a * y { { from a *#a from a x#1 x } }`, "main:*#a main:x#1"),
    (`from a x x { from a *#a from a x#1 x }`, "main:*#a main:x#1"),
  )

  expect unused_in(main) == expected
}

test "a covered import is held back while an unused wildcard has a rival for it" {
  expect unused_in("from a * from rival *#rival from a x x y") == "main:*#rival"
  expect unused_in("from a * from a x#1 x y") == "main:x#1"
}

test "covered imports are held back if just some of them can't be deleted" {
  expect unused_in("from a * from rival * from a x from rival x x y r") == ""
  expect unused_in("from a * from a x#1 from a x#2 x y") == "main:x#1 main:x#2"
}

test "a covered import is held back if its name would come to a broken import" {
  var project = project_with("from a * from broken *#broken from a x#1 x y k")
  expect project.unused("main") == ""
  project.write("gone", "pub from a x")
  expect project.unused("main") == "main:x#1"
  project.write("gone", "")
  expect project.unused("main") == ""
  expect project.index.remove_file("gone")
  project.write("main", "from a * from broken *#broken from a x#1 x y")
  expect project.unused("main") == "main:*#broken"
}

test "an import that goes round in a circle holds nothing back, unlike a broken one" {
  var project = project_with("from a * from c * from a x#1 x y z")
  project.write("c", "pub from c x pub def z")
  expect project.unused("main") == "main:x#1"
  project.write("c", "pub from c w as x pub def z")
  expect project.unused("main") == ""
}

test "a broken import that its name comes to already holds nothing back" {
  var project = project_with("from mixed * from mixed x#1 x y")
  project.write("mixed", "pub from a * pub from broken *")
  expect project.unused("main") == "main:x#1"
  project.write("main", "from mixed * from a x x y")
  expect project.unused("main") == ""
}

test "an import that finds two declarations isn't covered, even if they share a span" {
  var project = project_with("from a * from a x x y")
  var scopes = scopes_of("pub def x pub def z pub def y pub from a z as x")
  scopes[0].declarations[1].span = scopes[0].declarations[0].span
  project.index.set_file("a", scopes)
  expect project.unused("main") == ""
}

// Each import and wildcard in main gets a span one unit long, which starts where it's told to.
fn unused_starts(main: Str, wildcards: [u32], imports: [u32]) -> List<u32> {
  var project = project_with(""), scopes = scopes_of(main)
  for at, start in wildcards {
    scopes[0].wildcards[at].span = Span { start, end: start + 1 }
  }

  for at, start in imports { scopes[0].imports[at].span = Span { start, end: start + 1 } }
  project.index.set_file("main", scopes)
  project.index.unused_imports("main").map(span => span.start)
}

test "a span that a covered import shares is reported once, if all of its imports are unused" {
  expect unused_starts("from a * from a x from c w x y w", [0], [5, 5]) == []
  expect unused_starts("from a * from a x from c w x y", [0], [5, 5]) == [5]
}

test "a wildcard that shares its span still covers an import, unless that span is reported" {
  expect unused_starts("from a * from a x x", [0], [0]) == []
  expect unused_starts("from a * from c * from a x x w", [0, 0], [5]) == [5]
  expect unused_starts("from a * from c * from a x from c w x y w", [0, 1], [5, 5]) == [1]
}

test "a rival holds nothing back if it would have to go with a nearer wildcard" {
  between = `{ from c * `.repeat(each(0, 5))
  var project = project_with("")
  var scopes =
    scopes_of(`from a * from rival * y { from same * ` + between + `{ from a * from a x x`)
  import_of_x = scopes[scopes.size - 1].imports[0].span
  project.index.set_file("main", scopes)
  expect not project.index.unused_imports("main").has(import_of_x)

  scopes[1].wildcards[0].span = scopes[0].wildcards[1].span
  project.index.set_file("main", scopes)
  expect project.index.unused_imports("main").has(import_of_x)
}
