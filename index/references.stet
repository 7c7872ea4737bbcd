// Finds the places that lead to a declaration.

import ../answers { Location, Reference }
import ../facts { Span }
import ./outline { Site }
import ./paths { FileId, Paths }
import ./project { BindingId, Project }
import ./survey { AsWritten, NameId, Reading, Survey, names_are_limited }

data Match { span: Span, is_import: Bool, is_ambiguous: Bool }

// The matches for one name in one file.
data Run { file: FileId, start: u32, end: u32 }

type Search {
  survey: Survey<AsWritten>,
  // The names by which any file can refer to the target, and the aliases that only one file can.
  exported_names: Set<NameId> = Set(),
  private_names: Set<(FileId, NameId)> = Set(),
  matches: List<Match> = [],
  runs: List<Run> = [],
  reading: Reading = Reading(),
}
  claim every name in @exported_names { u32(name) < @survey.texts().size }

// Only the files that may mention the declaration's name are searched. Each alias that turns up
// there adds another name.
pub fn find_references(project: Project, edit paths: Paths, target: BindingId) -> List<Reference> {
  var search = Search { survey: Survey(AsWritten {}, target) }
  search.add_name(project, target, project.is_exported(target))

  // An import can only ask for an exported name, so this finds all the aliases.
  var next = 0
  spec at_first = search.survey
  while next < search.exported_names.size {
    decreases max(at_first.name_limit(project) - next, 0)
    invariant search.survey.adds_written_names(at_first, project)

    proof names_are_limited(search.survey, at_first, project)
    proof pigeonhole_in_range(
      search.exported_names.keys(),
      id => Int(u32(id)),
      0,
      search.survey.texts().size,
    )
    name = search.exported_names.key_at(next)
    text = copy search.survey.word(name).text
    word = project.hasher.word(text)
    var files = project.mentions.files(word.hash)
    if next == 0 { files.push_unique(target.file) }
    project.each_with_sites(files, word, (file, sites) => {
      invariant search.survey.adds_written_names(at_first, project)

      search.add_matches(project, file, name, sites)
    })

    next += 1
  }

  var sites = List<Site>()
  for (file, name) in search.private_names.keys() {
    if search.exported_names.has(name) { continue }
    project.outline(file).find_sites(search.survey.word(name), edit sites)
    search.add_matches(project, file, name, sites)
  }

  search.references(edit paths)
}

fn Search.add_name(edit self, project: Project, id: BindingId, is_exported: Bool) {
  claim @survey.adds_written_names(old @survey, project)

  name = @survey.name_id(project, project.name_at(id.file, id.site).text)
  if is_exported { @exported_names.add(name) } else { @private_names.add((id.file, name)) }
}

fn Search.add_matches(edit self, project: Project, file: FileId, name: NameId, sites: [Site]) {
  claim @survey.adds_written_names(old @survey, project)

  if sites.is_empty() { return }

  outline = project.outline(file)
  @survey.read(project, file, name, sites, edit @reading)
  start = @matches.size
  for at in 0..@reading.group_of.size {
    invariant @survey.adds_written_names(old @survey, project)

    (site, meaning) = (sites[at], @reading.meaning(at))
    if not meaning.ends_at_target { continue }

    is_import = site >= outline.first_source
    is_ambiguous = meaning.has_other_declaration
    @matches.push(Match { span: outline.span(site), is_import, is_ambiguous })
    if is_import and outline.has_alias(site) {
      alias = BindingId { file, site: outline.imported_by(site) }
      @add_name(project, alias, outline.is_re_export(site))
    }
  }

  if @matches.size > start {
    @runs.push(Run { file, start: u32(start), end: u32(@matches.size) })
  }
}

fn Search.references(edit self, edit paths: Paths) -> List<Reference> {
  paths.sort(edit @runs, run => run.file)
  var references = List<Reference>(), in_file = List<Match>()
  references.reserve_exact(@matches.size)
  for at, run in @runs {
    paths.prefetch_ahead(@runs, at, later => later.file)
    if @runs.get(at + 8) is some(later) { @matches.prefetch(later.start) }
    in_file.extend(@matches[run.start..run.end])
    if @runs.get(at + 1)?.file == run.file { continue }

    in_file.sort_by(
      found => (found.span.start, found.span.end, found.is_import, found.is_ambiguous)
    )
    for Match { span, is_import, is_ambiguous } in in_file {
      location = Location { path: paths.path(run.file), span }
      references.push(Reference { location, is_import, is_ambiguous })
    }

    in_file.clear()
  }

  references
}
