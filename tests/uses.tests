import ./workspace { Workspace }

test "uses are found through imports, aliases and wildcards, but not where they're shadowed" {
  var project = Workspace([
    ("c", `from b * y#1 { def y y#2 } x`),
    ("b", "pub from a x as y"),
    ("a", "pub def x#declared x#1"),
    ("d", "def x x#1"),
  ])

  expect project.uses(each("a:x#declared", "b:y", "c:y#1")) == "a:x#1 b:x c:y#1"
}

test "an ambiguous use is listed for each of its declarations" {
  var project = Workspace([("a", "pub def x"), ("b", "pub def x"), ("c", "from a * from b * x y")])
  expect project.uses(each("a:x", "b:x")) == "c:x?"
  expect project.uses("c:x") fails :ambiguous_name
  expect project.uses("c:y") fails :unresolved_name
}

test "uses go away with their file, and with the re-export that they came through" {
  var project =
    Workspace([("a", "pub def x"), ("b", "pub from a *"), ("c", "from b * x"), ("d", "from a * x")])

  expect project.uses("a:x") == "c:x d:x"
  expect project.index.remove_file("d")
  expect project.uses("a:x") == "c:x"
  project.write("b", "from a *")
  expect project.uses("a:x") == ""
}

test "the uses around a circle are found without a search from each file" {
  imported = each("*", "x#import")
  var project = Workspace([("m0", "pub def x pub from m1 {imported}")])
  for at in 1..50 {
    project.write("m{at}", "x#use pub from m{(at + 1) % 50} {imported}")
  }

  expect project.uses("m0:x").count("x#use") == 49
  expect project.conflicts("m0:x", "y").is_empty()
  expect project.index.cache_stats().searches == 0
}
