import ./workspace { Workspace }

test "a rename edits the declaration, and the imports and uses that follow its name" {
  var project = Workspace([
    ("a", `pub def x#declared x#1 { def x x#2 }`),
    ("b", "pub from a x"),
    ("c", "from b * x"),
  ])

  expect project.edits(each("a:x#declared", "b:x", "c:x")) == "a:x#declared a:x#1 b:x c:x"
}

test "a rename stops at an alias, even one that has the same spelling" {
  var project =
    Workspace([("a", "pub def x"), ("b", "pub from a x as y"), ("c", "from b y as x#alias x#use")])

  expect project.edits("a:x") == "a:x b:x"
  expect project.edits("b:y") == "b:y c:y"
  expect project.edits("c:x#use") == "c:x#alias c:x#use"
}

test "an alias for something outside the index can be renamed, but a plain import of it can't" {
  var project =
    Workspace([("a", "from numpy array as new#alias new#use from numpy zeros zeros#use")])
  expect project.edits("a:new#use") == "a:new#alias a:new#use"
  expect project.edits(each("a:array", "a:zeros", "a:zeros#use")) fails :unresolved_name
}

test "a rename can't start from an ambiguous name" {
  var project = Workspace([("a", "def x#1 def x#2 x#use")])
  expect project.edits("a:x#use") fails :ambiguous_name
  expect project.edits("a:x#1") == "a:x#1"
}
