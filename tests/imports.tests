import ./workspace { Workspace }

test "an import leads through re-exports and aliases" {
  var project = Workspace([
    ("a", "pub def x"),
    ("b", "pub from a x as y"),
    ("c", "pub from b y"),
    ("d", "from c y as z#alias z#use x"),
  ])

  expect project.jump(each("d:z#use", "d:z#alias", "d:y", "c:y", "b:x")) == "a:x"
  expect project.jump("d:x") == "unresolved"
}

test "only what's exported at the top level can be imported" {
  source = each("def x", "from a x", `{ pub def x }`, `{ pub from a x }`)
  var project = Workspace([("a", "pub def x"), ("b", source), ("c", "from b x")])
  expect project.jump("c:x") == "unresolved"
}

test "an import hides outer declarations, even if it's broken" {
  var project =
    Workspace([("a", "pub def x"), ("b", `def x def y { from a x from a y x#use y#use }`)])

  expect project.jump("b:x#use") == "a:x"
  expect project.jump("b:y#use") == "unresolved"
}

test "an import competes with a declaration in its scope, but not with itself" {
  var project = Workspace([
    ("a", "pub def x"),
    ("b", "from a x def x#own x#use"),
    ("c", "from a x from a x x#use"),
  ])

  expect project.jump("b:x#use") == "a:x or b:x#own"
  expect project.jump("c:x#use") == "a:x"
}

test "a circle of named imports is unresolved until it has a declaration" {
  var project = Workspace([("a", "pub from b y as x"), ("b", "pub from a x as y")])
  expect project.jump("a:x") == "unresolved"
  project.write("b", "pub from a x as y pub def y#own")
  expect project.jump("a:x") == "b:y#own"
}

test "a removed file's importers don't find the next file that's added" {
  var project = Workspace([("a", "pub def x"), ("b", "from a x")])
  expect project.index.remove_file("a")
  project.write("c", "pub def x")
  expect project.jump("b:x") == "unresolved"
  expect project.jump("a:x") fails :unknown_file
  project.write("a", "pub def x#back")
  expect project.jump("b:x") == "a:x#back"
}

// The sizes are on both sides of `few_imports` in index/trail.stet.
test "a jump through any number of a package's own re-exports finds each declaration" {
  (modules, imported) = (each(31, 32, 33, 70), each("x", "x as x"))
  var project = Workspace([("a", "pub def x"), ("b", "pub def x"), ("main", "from package * x")])
  project.write("hub", "pub from b * pub from gone * pub from hub *")
  project.write("odd", "pub from hub x")
  var package = "pub from a * pub from odd *"
  for at in 1..modules {
    project.write("m{at}", "pub from package {imported}")
    package.add(" pub from m{at} *")
  }

  project.write("package", package)
  expect project.jump("main:x") == "a:x or b:x"
}

test "an import that's written twice is needed and renamed both times" {
  var project = Workspace([("a", "pub def x pub def y"), ("main", "from a x#1 from a x#2 x#use")])
  expect project.unused("main") == ""
  expect project.plan(each("a:x", "main:x#use"), "z") == "a:x main:x#1 main:x#2 main:x#use"
}

test "a name that comes both directly and through an alias can be followed, but not renamed" {
  var project = Workspace([("a", "pub def x pub def y"), ("main", "from a x from a x as x x#use")])
  expect project.jump("main:x#use") == "a:x" and project.unused("main") == ""
  expect project.edits("main:x#use") fails :ambiguous_name
}
