import ./workspace { Workspace }

fn one_module() -> Workspace {
  Workspace([
    ("a", "pub def x def hid"),
    ("main", "import a as m def x def hid m#1.x m#2.hid x#use"),
  ])
}

test "a member means its module's export, whatever the scopes around it declare" {
  var project = one_module()
  expect project.jump("main:.x") == "a:x" and project.jump("main:.hid") == "unresolved"
  expect project.jump(each("main:m#1", "main:m#2")) == "main:m"
}

fn behind_aliases() -> Workspace {
  Workspace([
    ("main", "from p s as t#alias t.y"),
    ("p", "pub import q as s"),
    ("q", "pub from r *"),
    ("r", "pub from a x as y"),
  ])
}

test "a member follows re-exports and aliases as files change" {
  var project = behind_aliases()
  expect project.jump("main:.y") == "unresolved"
  project.write("a", "pub def x")
  expect project.jump("main:.y") == "a:x" and project.unused("main") == ""
  project.write("p", "pub import a as s")
  expect project.jump("main:.y") == "unresolved"
}

fn two_systems() -> Workspace {
  Workspace([
    ("unix", "pub def open pub def fork"),
    ("win", "pub def open"),
    ("main", "import unix as sys#unix import win as sys#win sys#1.open sys#2.fork"),
  ])
}

test "a member looks in every module that an ambiguous qualifier means" {
  var project = two_systems()
  expect project.jump("main:sys#1") == "main:sys#unix or main:sys#win"
  expect project.unused("main") == ""
  expect project.jump("main:.open") == "unix:open or win:open"
  expect project.jump("main:.fork") == "unix:fork"
}

fn with_a_field() -> Workspace {
  Workspace([("a", "pub def x"), ("main", `import a as m { def k m#use.x#1 k#use.x#2 }`)])
}

test "a member of an ordinary declaration is unresolved" {
  var project = with_a_field()
  expect project.jump("main:.x#2") == "unresolved"
}

test "only a use's first name keeps an import" {
  source = "import a as m import gone as g pub import a as e from a x from numpy * g.x g.array"
  var project = Workspace([("a", "pub def x"), ("main", source)])
  expect project.unused("main") == "main:m main:x main:*"
  project.write("main", "{source} linalg.norm")
  expect project.unused("main") == "main:m main:x"
}

test "a name can go back and forth between two modules 10,000 times" {
  var project = Workspace([
    ("a", "pub import b as n pub def x"),
    ("b", "pub import a as n"),
    ("main", "import a as m m{".n".repeat(10_000)}.x"),
  ])

  expect project.jump("main:.x") == "a:x"
  expect project.index.remove_file("b")
  expect project.jump("main:.x") == "unresolved"
}
