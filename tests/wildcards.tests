import ./workspace { Workspace }

// Files a and b both export x, and `main` is the given source.
fn with_rivals(source: Str) -> Workspace {
  Workspace([("b", "pub def x"), ("a", "pub def x def hidden"), ("main", source)])
}

test "competing wildcards are ambiguous" {
  var project = with_rivals("from b * from a * x hidden")
  expect project.jump("main:x") == "a:x or b:x"
  expect project.jump("main:hidden") == "unresolved"
}

test "competing wildcards stay ambiguous through a re-export" {
  var project = with_rivals(each("from both * x#use", "from both x x#use"))
  project.write("both", "pub from a * pub from b *")
  expect project.jump("main:x#use") == "a:x or b:x"
}

test "wildcards that lead to one declaration don't compete" {
  var project = with_rivals("from left * from right * x")
  project.write("left", "pub from a *")
  project.write("right", "pub from a x")
  expect project.jump("main:x") == "a:x"
}

test "the nearest scope wins, and in one scope a wildcard loses" {
  (source, expected) = each(
    (`from a * from b * def x#own x#use`, "main:x#own"),
    (`from a * from b x x#use`, "b:x"),
    (`from a * { from b * { x#use } }`, "b:x"),
    (`def x#own { from a * x#use }`, "a:x"),
    (`def x#own { from missing * x#use }`, "main:x#own"),
    (`from a * { from missing * x#use }`, "a:x"),
    (`{ from a * } x#use`, "unresolved"),
  )

  var project = with_rivals(source)
  expect project.jump("main:x#use") == expected
}

test "a file's own export hides what it re-exports, and a private name doesn't" {
  (source, expected) = each(
    ("pub from a * pub def x", "middle:x"),
    ("pub from a * def x", "a:x"),
    ("from a *", "unresolved"),
    (`{ pub from a * }`, "unresolved"),
  )

  var project = with_rivals("from middle * x")
  project.write("middle", source)
  expect project.jump("main:x") == expected
}

test "a broken re-export hides outer declarations, and doesn't compete" {
  var project = with_rivals(`def x#own { from broken * x#1 } { from broken * from a * x#2 }`)
  project.write("broken", "pub from missing x")
  expect project.jump("main:x#1") == "unresolved"
  expect project.jump("main:x#2") == "a:x"
}

test "every file in a circle of wildcards sees what the others export" {
  var project = Workspace([
    ("a", "pub from b * pub from a * x missing"),
    ("b", "pub from c * x missing"),
    ("c", "pub from a * pub def x#own x missing"),
  ])

  file = each("a", "b", "c")
  expect project.jump("{file}:x") == "c:x#own"
  expect project.jump("{file}:missing") == "unresolved"
}
