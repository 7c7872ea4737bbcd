// The view of a project that a rename would leave. The edits are never made: it just reads some
// sites by the new name.

part of survey

type Renamed {
  old_name: Word,
  new_name: Word,
  // Whether an import is edited depends on where it leads now. It would be slow to settle that for
  // every file in advance, so the view asks this survey as it meets each one.
  as_written: Survey<AsWritten>,
  // The sites that are edited in the file that's being read, in order.
  edited: List<Site> = [],
}

// A name is edited if the target is its only origin. So one that merely has the same spelling, or
// that comes through an alias, is left alone.
inline fn is_edited(meaning: Meaning) -> Bool {
  meaning.has_target_origin and not meaning.has_other_origin
}

// The import has to ask for the old name.
fn Renamed.edits_source(edit self, project: Project, file: FileId, site: Site) -> Bool {
  is_edited(@as_written.offered(project, project.outline(file).linked_file(site), old_id))
}

// The binding has to have the old name.
fn Renamed.edits_binding(edit self, project: Project, file: FileId, site: Site) -> Bool {
  if project.outline(file).chooses_its_name(site) {
    return BindingId { file, site } == @as_written.target
  }

  @edits_source(project, file, site)
}

// Moves on to a file, given its reading of the old name. Sets `kept` to the sites that keep it.
fn Renamed.turn_to(
  edit self,
  project: Project,
  file: FileId,
  old_sites: Sites,
  edit kept: List<Site>,
) {
  first_declaration = project.outline(file).first_declaration
  @edited.clear()
  kept.clear()
  for at, site in old_sites.sites {
    is_respelled = if site < first_declaration {
      is_edited(old_sites.reading.meaning(at))
    } else {
      @edits_binding(project, file, site)
    }

    if is_respelled { @edited.push(site) } else { kept.push(site) }
  }
}

Renamed is View {
  fn add_exporters(self, project: Project, name: Word, edit files: Set<FileId>) {
    project.exporters.add_candidates(name.hash, edit files)
    if name == @new_name { project.exporters.add_candidates(@old_name.hash, edit files) }
  }

  fn add_exports(edit self, project: Project, file: FileId, name: Word, edit sites: List<Site>) {
    outline = project.outline(file)
    if name != @old_name { outline.add_exports(name, edit sites, site => site) }
    if name == @old_name or name == @new_name {
      (old_name, is_new) = (@old_name, name == @new_name)
      var rest = outline.exports_named(old_name)
      while rest.next() is some(site) {
        decreases rest.turns_left()

        if @edits_binding(project, file, site) == is_new { sites.push(site) }
      }
    }
  }

  fn name_at(edit self, project: Project, file: FileId, site: Site) -> List<u8> {
    name = project.name_at(file, site)
    is_respelled = if project.outline(file).kind(site) == :source {
      name == @old_name and @edits_source(project, file, site)
    } else {
      is_among(@edited, site)
    }

    if is_respelled { copy @new_name.text } else { copy name.text }
  }

  fn find_sites(self, outline: Outline, name: Word, edit sites: List<Site>) {
    outline.find_sites(name, edit sites)
    if name == @old_name {
      sites.retain(site => not is_among(@edited, site))
    } else if name == @new_name {
      sites.extend(@edited)
      sites.sort()
    }
  }

  fn new_spelling(self) -> [u8]? { @new_name.text }
}
