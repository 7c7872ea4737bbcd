import ./workspace { Workspace }

test "a member means its module's export, whatever the scopes around it declare" {
  var project = Workspace([
    ("a", "pub def x def hid"),
    ("main", "import a as m def x def hid m#1.x m#2.hid x#use"),
  ])

  expect project.jump("main:.x") == "a:x" and project.jump("main:.hid") == "unresolved"
  expect project.jump(each("main:m#1", "main:m#2")) == "main:m"
  expect project.uses("main:.x") == "main:.x"
  expect project.plan("main:.x", "m") == "a:x main:.x"
  expect project.plan("main:m", "k") == "main:m main:m#1 main:m#2"
  expect project.plan("main:x", "y") == "main:x main:x#use"
}

test "a member follows re-exports and aliases as files change" {
  var project = Workspace([
    ("main", "from p s as t#alias t.y"),
    ("p", "pub import q as s"),
    ("q", "pub from r *"),
    ("r", "pub from a x as y"),
  ])

  expect project.jump("main:.y") == "unresolved"

  project.write("a", "pub def x")
  expect project.jump("main:.y") == "a:x" and project.unused("main") == ""
  expect project.uses("a:x") == "main:.y r:x"
  expect project.plan("main:.y", "z") == "main:.y r:y"
  expect project.plan("a:x", "z") == "a:x r:x"

  project.write("p", "pub import a as s")
  expect project.jump("main:.y") == "unresolved" and project.uses("a:x") == "r:x"
}

test "a member looks in every module that an ambiguous qualifier means" {
  var project = Workspace([
    ("unix", "pub def open pub def fork"),
    ("win", "pub def open"),
    ("main", "import unix as sys#unix import win as sys#win sys#1.open sys#2.fork"),
  ])

  expect project.jump("main:sys#1") == "main:sys#unix or main:sys#win"
  expect project.unused("main") == ""
  expect project.jump("main:.open") == "unix:open or win:open"
  expect project.uses("unix:open") == "main:.open?"
  expect project.jump("main:.fork") == "unix:fork" and project.uses("unix:fork") == "main:.fork"
  expect project.plan("unix:open", "start") == "unix:open; main:.open ambiguous: win:open"
}

test "a member can be shadowed or captured by its module's other exports" {
  var project = Workspace([
    ("a", "pub def x"),
    ("p", "pub from a * pub def y"),
    ("main", "import p as m m.x m.z"),
  ])

  expect project.plan("a:x", "w") == "a:x main:.x"
  expect project.plan("a:x", "y") == "a:x main:.x; main:.x shadowed: p:y"
  expect project.plan("a:x", "z") == "a:x main:.x; main:.z captured: a:x"
}

test "a field is unresolved, and a change in a qualifier's meaning is reported at the qualifier" {
  var project =
    Workspace([("a", "pub def x"), ("main", `import a as m { def k m#use.x#1 k#use.x#2 }`)])
  expect project.jump("main:.x#2") == "unresolved"
  expect project.plan("a:x", "y") == "a:x main:.x#1"
  expect project.plan("main:m", "k") == "main:m main:m#use; main:m#use shadowed: main:k"
  expect project.plan("main:k", "m") == "main:k main:k#use; main:m#use captured: main:k"
}

test "a member with the new name has a conflict of its own when its qualifier's meaning changes" {
  var project =
    Workspace([("a", "pub def k pub def m"), ("main", `import a as m { def k m#1.k m#2.m }`)])

  expect project.conflicts("main:m", "k")
    == ["main:m#1 shadowed: main:k", "main:.k captured: unresolved", "main:m#2 shadowed: main:k"]
}

test "only a use's first name keeps an import" {
  source = "import a as m import gone as g pub import a as e from a x from numpy * g.x g.array"
  var project = Workspace([("a", "pub def x"), ("main", source)])
  expect project.unused("main") == "main:m main:x main:*"
  project.write("main", "{source} linalg.norm")
  expect project.unused("main") == "main:m main:x"
}

test "a name can go back and forth between two modules 10,000 times" {
  var project = Workspace([
    ("a", "pub import b as n pub def x"),
    ("b", "pub import a as n"),
    ("main", "import a as m m{".n".repeat(10_000)}.x"),
  ])

  expect project.jump("main:.x") == "a:x" and project.uses("a:x") == "main:.x"
  expect project.plan("main:.x", "y") == "a:x main:.x"
  expect project.plan("a:n", "k") == "a:n" + " main:.n".repeat(5_000)
  expect project.index.remove_file("b")
  expect project.jump("main:.x") == "unresolved"
}

test "renaming a method leaves its callers behind, with no conflict" {
  var project = Workspace([("main", `def C#declared { pub def f } C.f`)])
  expect project.plan("main:f", "g") == "main:f"
}

test "a member isn't ambiguous just because its module is imported twice" {
  var project =
    Workspace([("a", "pub def x pub def y"), ("main", "import a as m#1 import a as m#2 m#use.x")])
  expect project.jump("main:m#use") == "main:m#1 or main:m#2" and project.unused("main") == ""
  expect project.jump("main:.x") == "a:x" and project.uses("a:x") == "main:.x"
}
