// Finds the places that lead to a declaration.

import ../answers { Location, Reference }
import ../facts { Span }
import ./outline { Site }
import ./paths { FileId, Paths }
import ./project { BindingId, Project }
import ./rules { has_clear_qualifiers, is_declaration }
import ./survey { AsWritten, NameId, Qualifiers, Reading, Survey, names_are_limited }
import ./truth { Truth }

data Match { span: Span, is_import: Bool, is_ambiguous: Bool }

// The matches for one name in one file.
data Run { file: FileId, start: u32, end: u32 }

type Search {
  survey: Survey<AsWritten>,
  // The names by which any file can refer to the target, and the aliases that only one file can.
  exported_names: Set<NameId> = Set(),
  private_names: Set<(FileId, NameId)> = Set(),
  matches: List<Match> = [],
  runs: List<Run> = [],
  qualifiers: Qualifiers = Qualifiers(),
  reading: Reading = Reading(),
}
  claim every name in @exported_names { u32(name) < @survey.texts().size }

// Whether the reference is a use, a member or an import from which a jump finds the target, and is
// marked as ambiguous just if that jump finds something else too. It passes any member that
// comes after rival modules, since finding those is only tested.
pub spec fn is_true_reference(reference: Reference, truth: Truth, paths: Paths) -> Bool {
  Reference { location, is_import, is_ambiguous } = reference
  any file: FileId {
    paths.text_of(file) == location.path.value
      and Match { span: location.span, is_import, is_ambiguous }.is_true(truth, file)
  }
}

spec fn Match.is_true(self, truth: Truth, file: FileId) -> Bool {
  opaque

  outline = truth.project.contents(file)
  any site in 0..outline.first_declaration {
    outline.has_span(site, @span)
      and @is_import == (outline.kind(site) == :source)
      and (not has_clear_qualifiers(truth.project, file, site)
        or (truth.of_jump(file, site, :target)
          and @is_ambiguous == truth.of_jump(file, site, :other_declaration)))
  }
}

spec fn are_true(runs: [Run], matches: [Match], truth: Truth) -> Bool {
  every run in runs {
    run.end <= matches.size
      and every at in run.start..run.end { matches[at].is_true(truth, run.file) }
  }
}

// Only the files that may mention the declaration's name are searched. Each alias that turns up
// there adds another name.
pub fn find_references(project: Project, edit paths: Paths, target: BindingId) -> List<Reference> {
  spec truth = Truth { project, target }

  proved require is_declaration(project, target)
  claim every reference in result { is_true_reference(reference, truth, paths) }

  var search = Search { survey: Survey(AsWritten {}, target) }
  search.add_name(project, target, project.is_exported(target))

  // An import can only ask for an exported name, so this finds all the aliases.
  var next = 0
  spec at_first = search.survey
  while next < search.exported_names.size {
    decreases max(at_first.name_limit(project) - next, 0)
    invariant search.survey.carries_on_from(at_first, project)
    invariant are_true(search.runs, search.matches, truth), search.qualifiers.are_right(project)

    proof names_are_limited(search.survey, at_first, project)
    proof pigeonhole_in_range(
      search.exported_names.keys(),
      id => Int(u32(id)),
      0,
      search.survey.texts().size,
    )
    name = search.exported_names.key_at(next)
    text = copy search.survey.word(name).text
    word = project.hasher.word(text)
    var files = project.mentions.files(word.hash)
    if next == 0 { files.push_unique(target.file) }
    project.each_with_sites(files, word, (file, sites) => {
      invariant search.survey.carries_on_from(at_first, project),
        search.survey.text_of(name) == text
      invariant are_true(search.runs, search.matches, truth), search.qualifiers.are_right(project)

      search.add_matches(project, file, name, sites)
    })

    next += 1
  }

  var sites = List<Site>()
  for (file, name) in search.private_names.keys() {
    invariant search.survey.carries_on_from(at_first, project)
    invariant are_true(search.runs, search.matches, truth), search.qualifiers.are_right(project)

    if search.exported_names.has(name) { continue }
    project.outline(file).find_sites(search.survey.word(name), edit sites)
    search.add_matches(project, file, name, sites)
  }

  search.references(edit paths, proof_only(truth))
}

fn Search.add_name(edit self, project: Project, id: BindingId, is_exported: Bool) {
  claim @survey.carries_on_from(old @survey, project)

  name = @survey.name_id(project, project.name_at(id.file, id.site).text)
  if is_exported { @exported_names.add(name) } else { @private_names.add((id.file, name)) }
}

fn Search.add_matches(edit self, project: Project, file: FileId, name: NameId, sites: [Site]) {
  spec truth = (old @survey).truth(project)
  spec was_right = (old @survey).can_read(project, file, name, sites)
    and (old @qualifiers).are_right(project)
    and are_true(old @runs, old @matches, truth)

  claim @survey.carries_on_from(old @survey, project)
  claim if was_right {
    are_true(@runs, @matches, truth) and @qualifiers.are_right(project)
  }

  if sites.is_empty() { return }

  outline = project.outline(file)
  @survey.read(project, file, name, sites, edit @qualifiers, edit @reading)
  start = @matches.size
  for at in 0..@reading.group_of.size {
    invariant @survey.carries_on_from(old @survey, project)
    invariant (old @matches).is_prefix_of(@matches)
    invariant if was_right {
      every new in start..@matches.size { @matches[new].is_true(truth, file) }
    }

    (site, meaning) = (sites[at], @reading.meaning(at))
    if not meaning.ends_at_target { continue }

    is_import = outline.kind(site) == :source
    is_ambiguous = meaning.has_other_declaration
    @matches.push(Match { span: outline.span(site), is_import, is_ambiguous })
    if is_import and outline.has_alias(site) {
      alias = BindingId { file, site: outline.imported_by(site) }
      @add_name(project, alias, outline.is_re_export(alias.site))
    }
  }

  if @matches.size > start {
    @runs.push(Run { file, start: u32(start), end: u32(@matches.size) })
  }
}

fn Search.references(edit self, edit paths: Paths, _truth: ProofOnly<Truth>) -> List<Reference> {
  proved require are_true(@runs, @matches, _truth)
  claim every reference in result { is_true_reference(reference, _truth, paths) }

  paths.sort(edit @runs, run => run.file)
  var references = List<Reference>(), in_file = List<Match>()
  references.reserve_exact(@matches.size)
  for at, run in @runs {
    invariant every found in in_file { at < @runs.size and found.is_true(_truth, @runs[at].file) }

    paths.prefetch_ahead(@runs, at, later => later.file)
    if @runs.get(at + 8) is some(later) { @matches.prefetch(later.start) }
    in_file.extend(@matches[run.start..run.end])
    if @runs.get(at + 1)?.file == run.file { continue }

    in_file.sort_by(
      found => (found.span.start, found.span.end, found.is_import, found.is_ambiguous)
    )
    in_file.dedup()  // One word can be several sites, as in a macro's argument.
    for Match { span, is_import, is_ambiguous } in in_file {
      location = Location { path: paths.path(run.file), span }
      references.push(Reference { location, is_import, is_ambiguous })
    }

    in_file.clear()
  }

  references
}
