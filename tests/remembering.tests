import ../scopeindex { Index }
import ./workspace { Workspace }

// Both names in `main` have been looked up once. `x` was found, and `y` wasn't. They depend on
// the same files, so one search served both.
fn warm_project() -> Workspace {
  var project = Workspace([
    ("main", "from prelude * x y"),
    ("prelude", "pub from a * pub from missing *"),
    ("a", "pub def x"),
    ("other", "pub def z"),
  ])

  expect project.jump("main:x") == "a:x" and project.jump("main:y") == "unresolved"
  expect project.index.cache_stats().searches == 1
  project
}

test "an edit that no lookup depends on causes no search" {
  var project = warm_project()
  (path, source) = each(
    ("other", "pub def x pub def y"),
    ("new", "pub def y"),
    ("a", `def y { y } pub def x`),
    ("main", "y x from prelude *"),
  )

  project.write(path, source)
  expect project.jump("main:x") == "a:x" and project.jump("main:y") == "unresolved"
  expect project.index.cache_stats().searches == 1
}

test "a lookup that failed is redone when a file that it read changes or appears" {
  var project = warm_project()
  path = each("a", "missing", "prelude")
  project.write(path, "pub def y")
  expect project.jump("main:y") == "{path}:y"
}

test "a lookup that succeeded notices a new rival, and a removal" {
  var project = warm_project()
  project.write("missing", "pub def x")
  expect project.jump("main:x") == "a:x or missing:x"
  expect project.index.remove_file("a")
  expect project.jump("main:x") == "missing:x"
}

test "typing a name leaves no trail of lookups" {
  var project = warm_project()
  for size in 1..100 {
    name = "q".repeat(size)
    project.write("main", "from prelude * {name}")
    expect project.jump("main:{name}") == "unresolved"
  }

  expect project.index.cache_stats().bytes < 1000
}

test "a full cache is emptied" {
  limit = each(0, 400)
  var project = Workspace([])
  project.index = Index.with_cache_limit(limit)
  project.write("a", "pub def p pub def q pub def r pub def s")
  project.write("main", "from a * p q r s")
  for name in ["p", "q", "r", "s", "p"] {
    expect project.jump("main:{name}") == "a:{name}"
    expect project.index.cache_stats().bytes <= limit
  }
}

// Twenty files export x, and `prelude` re-exports the first `count` of them.
fn project_with_rivals(count: Int) -> Workspace {
  var project = Workspace([("main", "from prelude * x")])
  for at in 0..20 { project.write("f{at}", "pub def x") }
  project.write(
    "prelude",
    "pub from missing * " + List.filled_by(count, at => "pub from f{at} *").join(" "),
  )
  project
}

test "a lookup among rival exports is remembered, even if it failed, until they change" {
  (count, before, after) =
    each((0, "unresolved", "missing:x"), (2, "f0:x or f1:x", "f0:x or f1:x or missing:x"))
  var project = project_with_rivals(count)
  for _ in 0..3 {
    expect project.jump("main:x") == before
    expect project.index.cache_stats().searches == 2
    project.write("f19", "typing pub def x")
  }

  project.write("missing", "pub def x")
  expect project.jump("main:x") == after
}

test "the files in a circle share what they depend on, until it's broken" {
  var project = Workspace([
    ("a", "pub from b * pub from c *"),
    ("b", "pub from a *"),
    ("c", "pub def x"),
    ("main", "from a x#a from b x#b"),
  ])

  expect project.jump("main:x#a") == "c:x"
  bytes = project.index.cache_stats().bytes
  expect project.jump("main:x#b") == "c:x" and project.index.cache_stats().bytes == bytes

  project.write("b", "pub from missing *")
  expect project.jump("main:x#a") == "c:x" and project.jump("main:x#b") == "unresolved"
}
