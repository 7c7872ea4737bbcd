import ../facts { Use }
import ../tests/workspace { Workspace, parse, scopes_of, span_of }

data Bench { project: Project, paths: Paths }

fn Bench.new() -> Bench { Bench { project: Project(Hasher()), paths: Paths() } }

fn Bench.write(edit self, path: Str, source: Str) -> FileId {
  @project.set(path, scopes_of(source), edit @paths)
  @paths.find(@project.hasher.word(path)) else panic("it was just added")
}

test "a name's exporters follow the edits" {
  var bench = Bench()
  hash = bench.project.hasher.word("x").hash
  a = bench.write("a", "pub def w pub def x pub def y")
  expect bench.project.exporters.candidates(hash) == :one(a)

  b = bench.write("b", "pub from a x")
  expect bench.project.exporters.candidates(hash) == :rivals
  expect bench.project.exporters.rivals_for(hash).files == [a, b]

  _ = bench.write("a", "pub def w def x pub def y")
  expect bench.project.exporters.candidates(hash) == :one(b)
  bench.project.remove(b, edit bench.paths)
  expect bench.project.exporters.candidates(hash) == :nobody
}

test "a circle of re-exports reaches each file once, even a missing one" {
  var bench = Bench()
  a = bench.write("a", "pub from b * from private *")
  _ = bench.write("b", "pub from a * pub from missing *")
  reached = bench.project.re_exports.reach(a, Set()).list()
  paths = reached.map(file => bench.paths.path(FileId(u32(file))).value[..])
  expect paths == ["a", "b", "missing"]
}

test "a path is forgotten with the last file that has or imports it" {
  var bench = Bench()
  _ = bench.write("a", "from old x import old as m")
  a = bench.write("a", "from new x from a * import new as m")
  expect bench.paths.find(bench.project.hasher.word("old")) is none
  bench.project.remove(a, edit bench.paths)
  expect bench.paths.find(bench.project.hasher.word(each("a", "new"))) is none
}

test "a file is found by each name that it may get from another file" {
  var bench = Bench()
  source = each("from b x", "from b y as x", "from b * x", `def x { from b * x }`)
  a = bench.write("a", source)
  hash = bench.project.hasher.word("x").hash
  expect bench.project.mentions.files(hash) == [a]

  _ = bench.write("a", "from b * def x x")
  expect bench.project.mentions.files(hash).is_empty()
}

test "files that are set before and after a huge one still find each other" {
  var project = Workspace([("before", "from after y#import y#use pub def x")])

  // Its one scope, its declaration and its wildcard count toward the size too.
  use_count = huge_file - 3 + each(0, 1)
  var huge = parse(["pub", "def", "z", "from", "before", "*"])
  huge[0].uses = List.filled_by(use_count, at => Use { name: "z", span: span_of(6 + at) })
  huge[0].uses[use_count - 1].name = "x"
  project.index.set_file("huge", huge)
  project.write("after", "from before * from huge * x z pub def y")

  expect project.jump("after:x") == "before:x" and project.jump("before:y#use") == "after:y"
  expect project.uses("after:y") == "before:y#import before:y#use"
  expect project.unused("after") == "" and project.unused("huge") == ""

  (x, z) = (project.cursor("after:x").1, project.cursor("after:z").1)
  expect project.index.definition_at("after", z) == :found(Location("huge", span_of(2)))
  expect project.index.uses_at("after", x).map(found => found.location)
    == [Location("after", span_of(6)), Location("huge", span_of(5 + use_count))]
}
