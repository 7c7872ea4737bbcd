// Why a remembered lookup is never stale.

part of lookups

spec fn FileSet.holds(self, file: FileId) -> Bool {
  opaque

  match self {
    :listed(files) => files.has(u32(file))
    :bits(files) => files.has(u32(file))
  }
}

spec fn FileSet.is_well_formed(self) -> Bool {
  match self {
    :listed(files) => files.is_sorted() and every file in files { file <= u32.max_value() }
    :bits(files) => every file: Int {
      if files.has(file) { 0 <= file <= u32.max_value() }
    }
  }
}

// Whether these are just the files that the re-exports lead to from `start`.
spec fn FileSet.is_reach_of(self, graph: ReExports, start: FileId) -> Bool {
  every file: FileId { @holds(file) == graph.leads([], start, file) }
}

spec fn FileSet.is_unchanged(self, graph: ReExports, since: Int) -> Bool {
  every file: FileId {
    if @holds(file) { graph.last_change(file) <= since }
  }
}

// A walk is right for as long as none of its files changes its wildcard re-exports, and so is each
// of its answers whose rivals haven't changed.
spec fn Walk.is_sound(self, project: Project) -> Bool {
  opaque

  graph = project.re_exports
  @checked_at <= graph.revision
    and (every (start, _), answer in @answers {
      @starts.has(start) and answer.rivals_changed_at <= project.exporters.revision
    })
    and (not @files.is_unchanged(graph, @checked_at)
      or ((every start in @starts { @files.is_reach_of(graph, start) })
        and every (start, hash), answer in @answers { answer.is_sound(project, start, hash) }))
}

// What a walk says about missing files is right until a file is added or removed.
spec fn Walk.is_rightly_open(self, project: Project) -> Bool {
  revision = @roster_revision else return true
  revision < project.roster_revision
    or (revision == project.roster_revision
      and @is_open
        == any file: FileId { @files.holds(file) and project.contents(file).is_missing() })
}

spec fn Answer.is_sound(self, project: Project, start: FileId, hash: u32) -> Bool {
  opaque

  project.exporters.stamp(hash) != @rivals_changed_at
    or are_the_suppliers(@suppliers, project, start, Word { text: @name, hash })
}

// Whether the walk at this position is from `start`, and has been checked since the last edit.
spec fn Lookups.is_current(self, at: u32, start: FileId) -> Bool {
  graph = @project.re_exports
  @walks.get(at) is some(walk)
    and walk.starts.has(start)
    and walk.checked_at == graph.revision
    and walk.files.is_reach_of(graph, start)
}

proof fn walk_survives_edit(walk: Walk, before: Project, after: Project) {
  require walk.is_sound(before), after.follows(before)
  claim walk.is_sound(after)

  if walk.files.is_unchanged(after.re_exports, walk.checked_at) {
    prove every start in walk.starts { walk.files.is_reach_of(after.re_exports, start) } by {
      leads_alike(before.re_exports, [], after.re_exports, [], start)
    }

    prove every (start, hash), answer in walk.answers { answer.is_sound(after, start, hash) } by {
      answer_survives_edit(answer, before, after, start, hash)
    }
  }
}

proof fn answer_survives_edit(
  answer: Answer,
  before: Project,
  after: Project,
  start: FileId,
  hash: u32,
) {
  require answer.is_sound(before, start, hash), after.follows(before)
  require answer.rivals_changed_at <= before.exporters.revision
  require every file: FileId {
    if before.re_exports.leads([], start, file) {
      after.re_exports.edges(file) == before.re_exports.edges(file)
    }
  }

  claim answer.is_sound(after, start, hash)

  if after.exporters.stamp(hash) == answer.rivals_changed_at {
    name = Word { text: answer.name, hash }
    (were, are) = (before.files_exporting(name), after.files_exporting(name))
    stops_only_hide(before.re_exports, were, start)
    leads_alike(before.re_exports, were, after.re_exports, are, start)
  }
}

// An exporter that's in reach can only be hidden by another one, which has to be a hub.
proof fn only_a_hub_hides(project: Project, start: FileId, name: Word) {
  spec graph = project.re_exports
  claim every file: FileId {
    if project.supplies(start, name, file) { is_exporter_in_reach(project, start, name, file) }
  }

  claim every file: FileId {
    if is_exporter_in_reach(project, start, name, file)
        and not project.supplies(start, name, file) {
      any hub: FileId {
        hub != file
          and is_exporter_in_reach(project, start, name, hub)
          and graph.edges(hub).size > 0
      }
    }
  } by {
    some_stop_hides(graph, project.files_exporting(name), start, file)
  }

  stops_only_hide(graph, project.files_exporting(name), start)
}

spec fn is_exporter_in_reach(project: Project, start: FileId, name: Word, file: FileId) -> Bool {
  project.contents(file).has_export(name) and project.re_exports.leads([], start, file)
}
