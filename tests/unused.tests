import ./workspace { Workspace, scopes_of }

fn unused_in(source: Str) -> Text {
  var project = Workspace([("a", "pub def x pub def y"), ("b", "pub def x"), ("main", source)])
  project.unused("main")
}

test unused_in {
  "from a x#1 from a y#1 y"         => "main:x#1"
  "from a x#1 as y x"               => "main:x#1"
  "from a *#a from b *#b y"         => "main:*#b"
  "from a *#a from b x x"           => "main:*#a"
  `from a x#1 { def x x }`          => "main:x#1"
  `from a x#1 { from b * x }`       => "main:x#1"
  `{ from a x#1 } x`                => "main:x#1"
  `{ pub from a x#1 }`              => "main:x#1"
  "from gone *#1 from gone y#1"     => "main:*#1 main:y#1"
  "from gone *#1 from gone y#1 x"   => "main:y#1"
  "from a * from b * x"             => ""
  "from gone x x"                   => ""
  "pub from a x pub from b * def z" => ""
}

test "a file that isn't in the index is refused" {
  var project = Workspace([("a", "from b *")])
  expect project.unused("b") fails :unknown_file
}

test "nested wildcards of one file are each judged by the uses that get to them" {
  expect unused_in(`from a *#1 { from b *#2 { from b *#3 y nowhere } }`) == "main:*#2 main:*#3"
  expect unused_in(`from a *#1 { from b *#2 { from b *#3 y x } }`) == "main:*#2"
  expect unused_in(`{ from b *#1 { from b *#2 from b *#3 x } }`) == "main:*#1"
}

// A module is a file, so one wildcard of a package is given as a wildcard for each of its files.
test "a wildcard that stands for several files is needed if any of them is" {
  (uses, expected) = each(("x", ""), ("y", ""), ("z", "main:*#package"))
  source = "from a *#package from b * {uses}"
  var project = Workspace([("a", "pub def x"), ("b", "pub def y"), ("main", source)])

  var scopes = scopes_of(source)
  scopes[0].wildcards[1].span = scopes[0].wildcards[0].span
  project.index.set_file("main", scopes)
  expect project.unused("main") == expected
}

test "a wildcard of a missing file is needed until that file or another settles the name" {
  var project = Workspace([("main", "from numpy *#numpy from scipy *#scipy array")])
  expect project.unused("main") == ""
  project.write("numpy", "")
  expect project.unused("main") == "main:*#numpy"
  project.index.set_file("numpy", [])
  expect project.unused("main") == "main:*#numpy"
  project.write("numpy", "pub def array")
  expect project.unused("main") == "main:*#scipy"
  expect project.index.remove_file("numpy")
  expect project.unused("main") == ""
}

test "a wildcard is open while its re-exports lead to a missing file" {
  var project = Workspace([
    ("main", "from p * array"),
    ("p", "pub from q *"),
    ("q", "pub from p * pub from numpy *"),
  ])

  expect project.unused("main") == ""
  project.write("numpy", "")
  expect project.unused("main") == "main:*"
  expect project.index.remove_file("numpy")
  expect project.unused("main") == ""
  project.write("q", "pub from p * from numpy *")
  expect project.unused("main") == "main:*"
}

test "an open wildcard is unused if every name that can see it comes from elsewhere" {
  source = each(
    "from numpy *#open",
    `{ from numpy *#open } array`,
    `def x { from numpy *#open x }`,
    "from numpy *#open from gone x x",
    "from numpy *#open pub from a * x y",
  )

  expect unused_in(source) == "main:*#open"
}

test "a name that nothing supplies keeps every open wildcard around it, and no other import" {
  expect unused_in(`from numpy * { from scipy * { array } }`) == ""
  expect unused_in("from numpy * from gone y array") == "main:y"
  expect unused_in(`from numpy * { from b *#b y }`) == "main:*#b"
  expect unused_in("from numpy * from b *#b y") == "main:*#b"
}

// Returns a copy of `item` for each number under `count`, with that number for `%`.
fn numbered(item: Str, count: Int) -> Text {
  List.filled_by(count, at => item.replace("%", "{at}")).join(" ")
}

// Each of 4,000 files exports one name. main has a wildcard of each, and uses the names.
fn generated_project(without_use: Str = "none") -> Workspace {
  source = numbered("from f% *#% x%", 4_000)
  var project = Workspace([("main", source.replace(" {without_use} ", " "))])
  for at in 0..4_000 { project.write("f{at}", "pub def x{at}") }
  project
}

test "among thousands of wildcards, just one whose name has no use is unused" {
  (without_use, expected) = each(("none", ""), ("x7", "main:*#7"))
  var project = generated_project(without_use)
  expect project.unused("main") == expected
}

test "among thousands of wildcards, two that compete for a name are both needed" {
  var project = generated_project(without_use: "x8")
  project.write("f8", "pub def x8 pub def x7")
  expect project.unused("main") == ""
  expect project.jump("main:x7") == "f7:x7 or f8:x7"
}

test "one of thousands of wildcards is judged afresh as its file goes, empties and re-exports" {
  var project = generated_project()
  expect project.index.remove_file("f7")
  expect project.unused("main") == ""
  project.write("f7", "")
  expect project.unused("main") == "main:*#7"
  project.write("f7", "pub from g *")
  project.write("g", "pub def x7")
  expect project.unused("main") == ""
}

test "among thousands of module imports, just one whose name has no use is unused" {
  source = numbered("import a as m%#import m%.x", 20_000)
  expect unused_in(source) == ""
  expect unused_in(source.replace(" m7.x ", " ")) == "main:m7#import"
}
