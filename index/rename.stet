// Works out what a rename has to edit, and what it would break. It compares what names mean before
// the edits and after them, so the rules of lookup aren't written here a second time.

import ../answers { Conflict, ConflictKind, Location, RenamePlan }
import ../facts { Span }
import ./in_order { is_among }
import ./outline { Site }
import ./paths { FileId, Paths }
import ./project { BindingId, Project }
import ./survey { Comparison, Sites, new_id, old_id }

// One name's sites in the file that's being planned, before the edits and after them.
data Spelling { before: Sites = Sites {}, after: Sites = Sites {} }

data Clash { kind: ConflictKind, span: Span, declarations: List<BindingId> }

// Apart from the comparison and the plan, this describes one file at a time.
type Planner {
  comparison: Comparison,
  plan: RenamePlan = RenamePlan { edits: [], conflicts: [] },
  edited_spans: List<Span> = [],
  scratch: List<Site> = [],
  clashes: List<Clash> = [],
}

// The target is a declaration or an alias.
pub fn plan_rename(
  project: Project,
  edit paths: Paths,
  target: BindingId,
  spelling: Str,
) -> RenamePlan {
  (old_name, new_name) = (project.name_at(target.file, target.site), project.hasher.word(spelling))
  if old_name == new_name { return RenamePlan { edits: [], conflicts: [] } }

  var planner = Planner { comparison: Comparison(project, target, old_name, new_name) }

  // Any other name can only change its meaning through an import or a qualifier that has one of
  // these two, and the conflict is reported there.
  var files: List<FileId> = [target.file]
  if project.is_exported(target) {
    files.append(project.mentions.files(old_name.hash))
    files.append(project.mentions.files(new_name.hash))
    paths.sort(edit files, file => file)
    files.dedup()
  }

  var visited = 0, outgoing = Spelling {}, incoming = Spelling {}
  project.each_with_sites(files, old_name, (file, sites) => {
    paths.prefetch_ahead(files, visited, later => later)
    visited += 1
    if not sites.is_empty() { project.outline(file).prefetch_starts() }
    outgoing.before.sites.clear()
    outgoing.before.sites.extend(sites)
    project.outline(file).find_sites(new_name, edit incoming.before.sites)
    if not sites.is_empty() or not incoming.before.sites.is_empty() {
      planner.plan_file(project, paths, file, edit outgoing, edit incoming)
    }
  })

  take planner.plan
}

// Each spelling starts with its sites before the edits. The old name's is the `outgoing` one.
fn Planner.plan_file(
  edit self,
  project: Project,
  paths: Paths,
  file: FileId,
  edit outgoing: Spelling,
  edit incoming: Spelling,
) {
  @comparison.read_before(project, file, old_id, edit outgoing.before)
  @comparison.choose_edits(project, file, outgoing.before, edit outgoing.after.sites)
  @add_edits(project, paths, file)

  @check_new_name(project, file, outgoing.before, edit incoming)
  if not incoming.before.sites.is_empty() {
    @check_duplicates(project, file, incoming.before.sites)
  }

  if not outgoing.after.sites.is_empty() { @check_old_name(project, file, edit outgoing) }
  if not @comparison.edited().is_empty() { @check_bystanders(project, file) }

  if not @clashes.is_empty() { @add_conflicts(project, paths, file) }
}

// Turns the file's clashes into conflicts. Several sites at one span may have the same one.
fn Planner.add_conflicts(edit self, project: Project, paths: Paths, file: FileId) {
  @clashes.sort_by(clash => (clash.span.start, clash.span.end, Int(clash.kind)))
  var seen = Set<Conflict>()
  for at_one_span in @clashes.chunks_by(clash => clash.span) {
    for Clash { kind, span, declarations } in at_one_span {
      location = Location { path: paths.path(file), span }
      conflict = Conflict { kind, location, would_mean: project.resolution(paths, declarations) }
      if at_one_span.size == 1 or seen.add(conflict) { @plan.conflicts.push(conflict) }
    }
  }

  @clashes.clear()
}

fn Planner.add_edits(edit self, project: Project, paths: Paths, file: FileId) {
  outline = project.outline(file)
  @edited_spans.clear()
  for site in @comparison.edited() { @edited_spans.push(outline.span(site)) }
  @edited_spans.sort()
  @edited_spans.dedup()  // One word can be several sites, as in a macro's argument.
  for span in @edited_spans { @plan.edits.push(Location { path: paths.path(file), span }) }
}

// Checks the sites that would have the new name, whether they're edited or have it already.
fn Planner.check_new_name(
  edit self,
  project: Project,
  file: FileId,
  old_sites: Sites,
  edit incoming: Spelling,
) {
  incoming.after.sites.clear()
  incoming.after.sites.extend(@comparison.edited())
  is_taken = not incoming.before.sites.is_empty()
  if is_taken {
    @comparison.read_before(project, file, new_id, edit incoming.before)
    incoming.after.sites.extend(incoming.before.sites)
    incoming.after.sites.sort()
  }

  @comparison.read_after(project, file, new_id, edit incoming.after)
  @report_changes(project, file, :shadowed, old_sites, incoming.after)
  if is_taken {
    @report_changes(project, file, :captured, incoming.before, incoming.after)
  }
}

// Finds the bindings that already have the new name, in a scope where an edit gives it to another.
fn Planner.check_duplicates(edit self, project: Project, file: FileId, new_sites: [Site]) {
  outline = project.outline(file)
  scopes = outline.bindings_among(@comparison.edited()).map(site => outline.scope_of(site))
  for site in outline.bindings_among(new_sites) {
    scope = outline.scope_of(site)
    if is_among(scopes, scope) {
      declarations = @comparison.binding_would_mean(project, BindingId { file, site }, new_id)
      @clashes.push(Clash { kind: :duplicate, span: outline.span(site), declarations })
    }
  }
}

// Checks the sites that keep the old name. One may stand for the target and for something else.
fn Planner.check_old_name(edit self, project: Project, file: FileId, edit outgoing: Spelling) {
  @comparison.read_after(project, file, old_id, edit outgoing.after)
  @report_changes(project, file, :ambiguous, outgoing.before, outgoing.after)
}

// Adds a clash for each site that's in both lists, if its meaning would change. Any site with the
// new name can be captured, but one with the old name only counts if it stands for the target.
inline fn Planner.report_changes(
  edit self,
  project: Project,
  file: FileId,
  kind: ConflictKind,
  before: Sites,
  after: Sites,
) {
  for at in @comparison.changes(before, after, was => kind == :captured or was.has_target_origin) {
    declarations = @comparison.would_mean(project, after, at)
    @clashes.push(Clash { kind, span: project.outline(file).span(after.sites[at]), declarations })
  }
}

// A bystander should keep its name, but shares its span with a site that's edited, as a macro's
// argument or a shorthand field may.
fn Planner.check_bystanders(edit self, project: Project, file: FileId) {
  outline = project.outline(file)
  var bystanders = List<Site>()
  outline.each_site_starting(@edited_spans, edit @scratch, site => {
    if not is_among(@comparison.edited(), site) and is_among(@edited_spans, outline.span(site)) {
      bystanders.push(site)
    }
  })

  if bystanders.is_empty() { return }

  bystanders.sort_by(site => (outline.name(outline.name_at(site)), site))
  for namesakes in bystanders.chunks_by(site => outline.name_at(site)) {
    @report_bystanders(project, file, namesakes)
  }
}

// Adds a clash for each of these bystanders, with what it would mean if it kept its name. They all
// have the same one, and are in order.
fn Planner.report_bystanders(edit self, project: Project, file: FileId, bystanders: [Site]) {
  outline = project.outline(file)
  (name, namesakes) =
    @comparison.read_any_after(project, file, project.name_at(file, bystanders[0]))
  for at, site in namesakes.referring() {
    if is_among(bystanders, site) {
      declarations = @comparison.would_mean(project, namesakes, at)
      @clashes.push(Clash { kind: :ambiguous, span: outline.span(site), declarations })
    }
  }

  for site in outline.bindings_among(namesakes.sites) {
    if outline.chooses_its_name(site) and is_among(bystanders, site) {
      declarations = @comparison.binding_would_mean(project, BindingId { file, site }, name)
      @clashes.push(Clash { kind: :ambiguous, span: outline.span(site), declarations })
    }
  }
}
