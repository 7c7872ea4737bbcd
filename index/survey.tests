import ../tests/workspace { parse }
import ./paths { Paths }
import ./words { Hasher }

// The target is the last x in the first file. Returns the meaning of each reference to x in
// main.
fn meanings_of_x(files: [(Str, Str)]) -> List<Meaning> {
  hasher = Hasher()
  var project = Project(hasher), paths = Paths()
  for (path, source) in files {
    project.set(path, parse(source.words().map(word => copy word)), edit paths)
  }

  file = paths.find(hasher.word("main")) else panic("there's no main")
  var sites = List<Site>(), reading = Reading()
  project.outline(FileId(0)).find_sites(hasher.word("x"), edit sites)
  var survey = Survey(AsWritten {}, BindingId { file: FileId(0), site: sites[sites.size - 1] })
  project.outline(file).find_sites(hasher.word("x"), edit sites)
  survey.read(project, file, survey.name_id(project, "x"), sites, edit reading)
  List.filled_by(reading.group_of.size, at => reading.meaning(at))
}

test "a survey follows a circle, and stops at a nearer declaration" {
  [outer, inner] = meanings_of_x([
    ("a", "pub def x"),
    ("b", "pub from c * pub from a *"),
    ("c", "pub from b *"),
    ("main", `from c * x { def x x }`),
  ]) else panic("x is used twice")

  expect outer.ends_at_target and outer.other_ends == :nothing
  expect not inner.ends_at_target and inner.has_other_declaration
}

test "an alias is an origin, and a broken import is an end" {
  [use] = meanings_of_x([
    ("a", "pub def x"),
    ("b", "pub from a x as x pub from missing x"),
    ("main", "from b * x"),
  ]) else panic("x is used once")

  expect use.ends_at_target and use.other_ends is :one(_) and not use.has_other_declaration
  expect use.has_other_origin and not use.has_target_origin
}
