import ./workspace { Workspace }

test "a module import is a declaration, even if its file isn't indexed" {
  var project = Workspace([
    ("p", "pub import gone as m import gone as hid"),
    ("main", `from p * m#1 hid { import a as m#a m#2 { import a as m#b def m#c m#3 } }`),
  ])

  expect project.jump("main:m#1") == "p:m" and project.jump("main:hid") == "unresolved"
  expect project.jump("main:m#2") == "main:m#a"
  expect project.jump("main:m#3") == "main:m#b or main:m#c"
  expect project.uses("p:m") == "main:m#1"
  expect project.edits("main:m#1") == "main:m#1 p:m"
  expect project.conflicts("p:m", "hid") == ["main:hid captured: p:m", "p:hid duplicate: p:hid"]
}

fn unused_in(source: Str) -> Text {
  var project = Workspace([("a", "pub def m"), ("main", source)])
  project.unused("main")
}

test unused_in {
  "import a as m#1 import gone as g#1"      => "main:m#1 main:g#1"
  "import a as m import gone as g m g"      => ""
  "pub import a as m"                       => ""
  `pub import a as m { pub import a as k }` => "main:k"
  `import a as m#1 { def m m }`             => "main:m#1"
  `import a as m#1 { import b as m m }`     => "main:m#1"
  `import a as m#1 { from a * m }`          => "main:m#1"
  `from a m#1 { import b as m m }`          => "main:m#1"
  "from a *#1 import b as m m"              => "main:*#1"
}
