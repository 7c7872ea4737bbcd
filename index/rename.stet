// Works out what a rename has to edit, and what it would break. It surveys the project as it is and
// as the edits would leave it, and compares meanings, so the rules of lookup aren't written here a
// second time. The edits are never made: the second survey just reads some sites by the new name.

import ../answers { Conflict, ConflictKind, Location, RenamePlan }
import ../facts { Span }
import ./in_order { each_in_both, is_among }
import ./meaning { Meaning }
import ./outline { Outline, Site }
import ./paths { FileId, Paths }
import ./project { BindingId, Project }
import ./survey { AsWritten, NameId, OfferId, Qualifiers, Reading, Sketch, Survey, View }
import ./words { Word }

// The project as the edits would leave it.
type Renamed {
  before: Survey<AsWritten>,
  target: BindingId,
  old_name: Word,
  new_name: Word,
  // Whether the target is an alias that only goes round in a circle, now or after the edits.
  is_circular: Bool = false,
  // The sites that are edited in the file that's being planned, in order.
  edited: List<Site> = [],
  // Whether an offer has the same ends before the edits as another has after them.
  same_offers: Map<(OfferId, OfferId), Bool> = Map(),
}

// A name is edited if the target is its only origin. So one that merely has the same spelling, or
// that comes through an alias, is left alone.
inline fn is_edited(meaning: Meaning) -> Bool {
  meaning.has_target_origin and not meaning.has_other_origin
}

// Both surveys are given the old name first, and then the new one.
const old_id = NameId(0)
const new_id = NameId(1)

// The import has to ask for the old name.
fn Renamed.edits_source(edit self, project: Project, file: FileId, site: Site) -> Bool {
  is_edited(@before.offered(project, project.outline(file).linked_file(site), old_id))
}

// The binding has to have the old name.
fn Renamed.edits_binding(edit self, project: Project, file: FileId, site: Site) -> Bool {
  if project.outline(file).chooses_its_name(site) { return BindingId { file, site } == @target }
  @edits_source(project, file, site)
}

Renamed is View {
  fn add_exporters(self, project: Project, name: Word, edit files: Set<FileId>) {
    project.exporters.add_candidates(name.hash, edit files)
    if name == @new_name { project.exporters.add_candidates(@old_name.hash, edit files) }
  }

  fn add_exports(edit self, project: Project, file: FileId, name: Word, edit sites: List<Site>) {
    outline = project.outline(file)
    if name != @old_name { outline.each_export(name, site => sites.push(site)) }
    if name == @old_name or name == @new_name {
      (old_name, is_new) = (@old_name, name == @new_name)
      outline.each_export(old_name, site => {
        if @edits_binding(project, file, site) == is_new { sites.push(site) }
      })
    }
  }

  fn name_at(edit self, project: Project, file: FileId, site: Site) -> List<u8> {
    name = project.name_at(file, site)
    is_respelled = if project.outline(file).kind(site) == :source {
      name == @old_name and @edits_source(project, file, site)
    } else {
      is_among(@edited, site)
    }

    if is_respelled { copy @new_name.text } else { copy name.text }
  }

  fn find_sites(self, outline: Outline, name: Word, edit sites: List<Site>) {
    outline.find_sites(name, edit sites)
    if name == @old_name {
      sites.retain(site => not is_among(@edited, site))
    } else if name == @new_name {
      sites.extend(@edited)
      sites.sort()
    }
  }

  fn new_spelling(self) -> [u8]? { @new_name.text }
}

// The sites that have one name in one file, and what they mean.
data Sites { sites: List<Site> = [], reading: Reading = Reading() }

// The uses, sources and members among them, which are the ones that a reading covers.
inline fn Sites.referring(self) -> [Site] { @sites[..@reading.group_of.size] }

// One name's sites in the file that's being planned, before the edits and after them.
data Spelling { before: Sites = Sites {}, after: Sites = Sites {} }

data Clash { kind: ConflictKind, span: Span, declarations: List<BindingId> }

// Apart from the surveys and the plan, this describes one file at a time.
type Planner {
  after: Survey<Renamed>,
  plan: RenamePlan = RenamePlan { edits: [], conflicts: [] },
  qualifiers_before: Qualifiers = Qualifiers(),
  qualifiers_after: Qualifiers = Qualifiers(),
  edited_spans: List<Span> = [],
  scratch: List<Site> = [],
  clashes: List<Clash> = [],
}

// The target is a declaration or an alias.
pub fn plan_rename(
  project: Project,
  edit paths: Paths,
  target: BindingId,
  spelling: Str,
) -> RenamePlan {
  (old_name, new_name) = (project.name_at(target.file, target.site), project.hasher.word(spelling))
  if old_name == new_name { return RenamePlan { edits: [], conflicts: [] } }

  before = Survey(AsWritten {}, target)
  var planner = Planner { after: Survey(Renamed { before, target, old_name, new_name }, target) }
  for name in [old_name, new_name] {
    _ = planner.after.name_id(project, name.text)
    _ = planner.after.view.before.name_id(project, name.text)
  }

  was = planner.after.view.before.binding_sketch(project, target, old_id)
  now = planner.after.binding_sketch(project, target, new_id)
  planner.after.view.is_circular = was.is_empty() or now.is_empty()

  // Any other name can only change its meaning through an import or a qualifier that has one of
  // these two, and the conflict is reported there.
  var files: List<FileId> = [target.file]
  if project.is_exported(target) {
    files.append(project.mentions.files(old_name.hash))
    files.append(project.mentions.files(new_name.hash))
    paths.sort(edit files, file => file)
    files.dedup()
  }

  var visited = 0, outgoing = Spelling {}, incoming = Spelling {}
  project.each_with_sites(files, old_name, (file, sites) => {
    paths.prefetch_ahead(files, visited, later => later)
    visited += 1
    if not sites.is_empty() { project.outline(file).prefetch_starts() }
    outgoing.before.sites.clear()
    outgoing.before.sites.extend(sites)
    project.outline(file).find_sites(new_name, edit incoming.before.sites)
    if not sites.is_empty() or not incoming.before.sites.is_empty() {
      planner.plan_file(project, paths, file, edit outgoing, edit incoming)
    }
  })

  take planner.plan
}

// Each spelling starts with its sites before the edits. The old name's is the `outgoing` one.
fn Planner.plan_file(
  edit self,
  project: Project,
  paths: Paths,
  file: FileId,
  edit outgoing: Spelling,
  edit incoming: Spelling,
) {
  @read_before(project, file, old_id, edit outgoing.before)
  @find_edits(project, file, edit outgoing)
  for span in @edited_spans { @plan.edits.push(Location { path: paths.path(file), span }) }

  @check_new_name(project, file, outgoing.before, edit incoming)
  if not incoming.before.sites.is_empty() {
    @check_duplicates(project, file, incoming.before.sites)
  }

  if not outgoing.after.sites.is_empty() { @check_old_name(project, file, edit outgoing) }
  if not @after.view.edited.is_empty() { @check_bystanders(project, file) }

  if not @clashes.is_empty() { @add_conflicts(project, paths, file) }
}

inline fn Planner.read_before(
  edit self,
  project: Project,
  file: FileId,
  name: NameId,
  edit named: Sites,
) {
  @after.view.before.read(
    project,
    file,
    name,
    named.sites,
    edit @qualifiers_before,
    edit named.reading,
  )
}

inline fn Planner.read_after(
  edit self,
  project: Project,
  file: FileId,
  name: NameId,
  edit named: Sites,
) {
  @after.read(project, file, name, named.sites, edit @qualifiers_after, edit named.reading)
}

// Turns the file's clashes into conflicts. Several sites at one span may have the same one.
fn Planner.add_conflicts(edit self, project: Project, paths: Paths, file: FileId) {
  @clashes.sort_by(clash => (clash.span.start, clash.span.end, Int(clash.kind)))
  var seen = Set<Conflict>()
  for at_one_span in @clashes.chunks_by(clash => clash.span) {
    for Clash { kind, span, declarations } in at_one_span {
      location = Location { path: paths.path(file), span }
      conflict = Conflict { kind, location, would_mean: project.resolution(paths, declarations) }
      if at_one_span.size == 1 or seen.add(conflict) { @plan.conflicts.push(conflict) }
    }
  }

  @clashes.clear()
}

// Splits the old name's sites into those that are edited and those that keep it.
fn Planner.find_edits(edit self, project: Project, file: FileId, edit outgoing: Spelling) {
  outline = project.outline(file)
  @after.view.edited.clear()
  @edited_spans.clear()
  outgoing.after.sites.clear()
  for at, site in outgoing.before.sites {
    is_respelled = if site < outline.first_declaration {
      is_edited(outgoing.before.reading.meaning(at))
    } else {
      @after.view.edits_binding(project, file, site)
    }

    if is_respelled {
      @after.view.edited.push(site)
      @edited_spans.push(outline.span(site))
    } else {
      outgoing.after.sites.push(site)
    }
  }

  @edited_spans.sort()
  @edited_spans.dedup()  // One word can be several sites, as in a macro's argument.
}

// Checks the sites that would have the new name, whether they're edited or have it already.
fn Planner.check_new_name(
  edit self,
  project: Project,
  file: FileId,
  old_sites: Sites,
  edit incoming: Spelling,
) {
  incoming.after.sites.clear()
  incoming.after.sites.extend(@after.view.edited)
  is_taken = not incoming.before.sites.is_empty()
  if is_taken {
    @read_before(project, file, new_id, edit incoming.before)
    incoming.after.sites.extend(incoming.before.sites)
    incoming.after.sites.sort()
  }

  @read_after(project, file, new_id, edit incoming.after)
  @report_changes(project, file, :shadowed, old_sites, incoming.after)
  if is_taken {
    @report_changes(project, file, :captured, incoming.before, incoming.after)
  }
}

// Finds the bindings that already have the new name, in a scope where an edit gives it to another.
fn Planner.check_duplicates(edit self, project: Project, file: FileId, new_sites: [Site]) {
  outline = project.outline(file)
  scopes = outline.bindings_among(@after.view.edited).map(site => outline.scope_of(site))
  for site in outline.bindings_among(new_sites) {
    scope = outline.scope_of(site)
    if is_among(scopes, scope) {
      sketch = @after.binding_sketch(project, BindingId { file, site }, new_id)
      @add_clash(project, file, :duplicate, site, sketch)
    }
  }
}

// Checks the sites that keep the old name. One may stand for the target and for something else.
fn Planner.check_old_name(edit self, project: Project, file: FileId, edit outgoing: Spelling) {
  @read_after(project, file, old_id, edit outgoing.after)
  @report_changes(project, file, :ambiguous, outgoing.before, outgoing.after)
}

// Adds a clash for each site that's in both lists, if its meaning would change. Any site with the
// new name can be captured, but one with the old name only counts if it stands for the target.
inline fn Planner.report_changes(
  edit self,
  project: Project,
  file: FileId,
  kind: ConflictKind,
  before: Sites,
  after: Sites,
) {
  for at in changes(edit @after, before, after, was => kind == :captured or was.has_target_origin) {
    @add_clash(project, file, kind, after.sites[at], @after.sketch(after.reading, at))
  }
}

// A bystander should keep its name, but shares its span with a site that's edited, as a macro's
// argument or a shorthand field may.
fn Planner.check_bystanders(edit self, project: Project, file: FileId) {
  outline = project.outline(file)
  var bystanders = List<Site>()
  outline.each_site_starting(@edited_spans, edit @scratch, site => {
    if not is_among(@after.view.edited, site) and is_among(@edited_spans, outline.span(site)) {
      bystanders.push(site)
    }
  })

  if bystanders.is_empty() { return }

  bystanders.sort_by(site => (outline.name(outline.name_at(site)), site))
  for namesakes in bystanders.chunks_by(site => outline.name_at(site)) {
    @report_bystanders(project, file, namesakes)
  }
}

// Adds a clash for each of these bystanders, with what it would mean if it kept its name. They all
// have the same one, and are in order.
fn Planner.report_bystanders(edit self, project: Project, file: FileId, bystanders: [Site]) {
  outline = project.outline(file)
  name = project.name_at(file, bystanders[0])
  id = @after.name_id(project, name.text)
  var sites = List<Site>(), reading = Reading()
  @after.view.find_sites(outline, name, edit sites)
  @after.read(project, file, id, sites, edit @qualifiers_after, edit reading)
  for at, site in sites[..reading.group_of.size] {
    if is_among(bystanders, site) {
      @add_clash(project, file, :ambiguous, site, @after.sketch(reading, at))
    }
  }

  for site in outline.bindings_among(sites) {
    if outline.chooses_its_name(site) and is_among(bystanders, site) {
      sketch = @after.binding_sketch(project, BindingId { file, site }, id)
      @add_clash(project, file, :ambiguous, site, sketch)
    }
  }
}

fn Planner.add_clash(
  edit self,
  project: Project,
  file: FileId,
  kind: ConflictKind,
  site: Site,
  take sketch: Sketch,
) {
  declarations = @after.declarations(project, sketch)
  @clashes.push(Clash { kind, span: project.outline(file).span(site), declarations })
}

// Returns the positions in `after` of the sites that have different ends in `before`. It skips
// those whose meaning there doesn't matter.
inline fn changes(
  edit survey: Survey<Renamed>,
  before: Sites,
  after: Sites,
  matters: fn(Meaning) -> Bool,
) -> List<Int> {
  var changed = List<Int>(), by_groups = Map<(u32, u32), Bool>()
  each_in_both(before.referring(), after.referring(), (in_before, in_after) => {
    (was, now) = (before.reading.meaning(in_before), after.reading.meaning(in_after))
    if not matters(was) { return }

    groups = (before.reading.group_of[in_before], after.reading.group_of[in_after])
    has_changed = summaries_differ(survey, was, now) else by_groups.get_or_insert_by(groups, () => {
      old_sketch = survey.view.before.sketch(before.reading, in_before)
      new_sketch = survey.sketch(after.reading, in_after)
      sketches_differ(edit survey, old_sketch, new_sketch)
    })

    if has_changed { changed.push(in_after) }
  })

  changed
}

// Returns none if there are too many ends for the summaries to tell. A circular alias has no ends
// to show where it's meant, so it counts as one itself, as a broken import does.
inline fn summaries_differ(survey: Survey<Renamed>, was: Meaning, now: Meaning) -> Bool? {
  if was.ends_at_target != now.ends_at_target or was.other_ends != now.other_ends { return true }
  if survey.view.is_circular and was.has_target_origin != now.has_target_origin { return true }
  if was.other_ends != :many { return false }
  if was.has_other_declaration != now.has_other_declaration { true } else { none }
}

fn sketches_differ(edit survey: Survey<Renamed>, before: Sketch, after: Sketch) -> Bool {
  not are_alike(edit survey, before, after)
    and survey.view.before.ends(before) != survey.ends(after)
}

// Returns whether the sketches match part for part, as they do unless an edit is close by. Each
// pair of offers is compared once, however many files lead to it.
fn are_alike(edit survey: Survey<Renamed>, before: Sketch, after: Sketch) -> Bool {
  if before.ends != after.ends or before.offers.size != after.offers.size { return false }

  for at, offer in before.offers {
    pair = (offer, after.offers[at])
    if not survey.view.same_offers.has(pair) {
      is_same = survey.view.before.offer_ends(pair.0) == survey.offer_ends(pair.1)
      survey.view.same_offers[pair] = is_same
    }

    if not survey.view.same_offers[pair] { return false }
  }

  true
}
