import random
import ../tests/workspace { Workspace, parse }
import ./paths { Paths }
import ./words { Hasher }

// The plain way. It reads the outlines, and none of the tables made from them.
fn suppliers_by_search(project: Project, start: FileId, name: Word) -> Set<FileId> {
  var seen = Set.of([start]), suppliers = Set<FileId>(), next = 0
  while next < seen.size {
    file = seen.key_at(next)
    next += 1
    outline = project.outline(file)
    if outline.exports(name) {
      suppliers.add(file)
    } else {
      for site in outline.first_wildcard..outline.site_count {
        if outline.is_re_export(site) { seen.add(outline.linked_file(site)) }
      }
    }
  }

  suppliers
}

fn any_source(files: Int, edit rng: random.Rng) -> List<Text> {
  var words = List<Text>()
  for _ in 0..rng.below(4) { words += ["pub", "from", "{rng.below(files)}", "*"] }
  for _ in 0..rng.below(3) { words += ["pub", "def", "x{rng.below(1 + rng.below(8))}"] }
  words
}

test "a lookup finds just the files that supply a name, whatever was asked before" (seed: u64) {
  var rng = random.new(seed)
  hasher = if rng.below(3) == 0 { Hasher.colliding() } else { Hasher() }
  var project = Project(hasher), paths = Paths()
  var lookups = Lookups(project, [0, 600, 1 << 30][rng.below(3)])
  files = 2 + rng.below(30)
  for _ in 0..80 {
    path = "{rng.below(files)}"
    change = if rng.below(8) > 0 {
      project.set(path, parse(any_source(files, edit rng)), edit paths)
    } else {
      file = paths.find(hasher.word(path)) else continue
      project.remove(file, edit paths)
    }

    lookups.follow_edit(project, change)
    for _ in 0..4 {
      start = paths.find(hasher.word("{rng.below(files)}")) else continue
      text = "x{rng.below(1 + rng.below(8))}"
      name = hasher.word(text)
      found = lookups.suppliers(project, start, name)
      expected = suppliers_by_search(project, start, name)
      expect Set.of(found) == expected and found.size == expected.size
    }
  }
}

// With many unrelated paths, a walk keeps its files in a list and not as bits.
test "a lookup keeps up as its rivals go from few to many and back" {
  unrelated = List.filled_by(each(0, 400), at => "from unrelated{at} *").join(" ")
  var project = Workspace([
    ("unrelated", unrelated),
    ("main", "from hub * x"),
    ("hub", "pub from near * pub from also_near *"),
    ("near", "pub def x"),
  ])

  for step in 0..2 * few_rivals {
    project.write("far{step % few_rivals}", if step < few_rivals { "pub def x" } else { "" })
    expect project.jump("main:x") == "near:x"
    project.write("also_near", "pub def x")
    expect project.jump("main:x") == "also_near:x or near:x"
    expect project.index.remove_file("also_near")
  }
}
