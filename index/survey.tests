import ../tests/workspace { scopes_of }
import ./paths { Paths }
import ./words { Hasher }

// The target is the last x in the first file. Reads the references to x in main.
fn survey_x(files: [(Str, Str)]) -> (Survey<AsWritten>, Reading) {
  hasher = Hasher()
  var project = Project(hasher), paths = Paths()
  for (path, source) in files { project.set(path, scopes_of(source), edit paths) }

  file = paths.find(hasher.word("main")) else panic("there's no main")
  var sites = List<Site>(), qualifiers = Qualifiers(), reading = Reading()
  project.outline(FileId(0)).find_sites(hasher.word("x"), edit sites)
  var survey = Survey(AsWritten {}, BindingId { file: FileId(0), site: sites[sites.size - 1] })
  project.outline(file).find_sites(hasher.word("x"), edit sites)
  survey.read(project, file, survey.name_id(project, "x"), sites, edit qualifiers, edit reading)
  (survey, reading)
}

fn meanings_of_x(files: [(Str, Str)]) -> List<Meaning> {
  (_, reading) = survey_x(files)
  List.filled_by(reading.group_of.size, at => reading.meaning(at))
}

test "a survey follows a circle, and stops at a nearer declaration" {
  [outer, inner] = meanings_of_x([
    ("a", "pub def x"),
    ("b", "pub from c * pub from a *"),
    ("c", "pub from b *"),
    ("main", `from c * x { def x x }`),
  ]) else panic("x is used twice")

  expect outer.ends_at_target and outer.other_ends == :nothing
  expect not inner.ends_at_target and inner.has_other_declaration
}

test "an alias is an origin, and a broken import is an end" {
  [use] = meanings_of_x([
    ("a", "pub def x"),
    ("b", "pub from a x as x pub from missing x"),
    ("main", "from b * x"),
  ]) else panic("x is used once")

  expect use.ends_at_target and use.other_ends is :one(_) and not use.has_other_declaration
  expect use.has_other_origin and not use.has_target_origin
}

test "a name's ends are the same whether or not there's room to keep them" {
  (fresh, reading) = survey_x([
    ("a", "pub def x"),
    ("b", "pub def x"),
    ("c", "pub def x"),
    ("three", "pub from two * pub from a *"),
    ("two", "pub from c * pub from b *"),
    ("main", "from three x from two x"),
  ])

  (room, kept) = each((0, 0), (1, 0), (2, 2), (3, 3), (4, 3), (5, 5), (9, 5))
  var survey = fresh
  [:offer(three), :offer(two)] = reading.leads else panic("main has two imports")
  survey.kept_count = max_kept_ends - room
  for _ in 0..2 {
    expect survey.offer_ends(three).map(id => u32(id.file)) == [0, 1, 2]
    expect survey.offer_ends(two).map(id => u32(id.file)) == [1, 2]
  }

  expect survey.kept_ends.values().sum(ends => ends.size) == kept
  expect survey.kept_count == max_kept_ends - room + kept
}
