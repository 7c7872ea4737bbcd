// Holds every file's outline, and keeps the tables that span the files in step with them.

import ./exporters { Exporters }
import ./outline { Outline, Site }
import ./paths { FileId, Paths }
import ./re_exports { ReExports }
import ./words { Hasher, Word }

// A declaration, or the `imported` site of an import.
pub data BindingId { file: FileId, site: Site }

pub type Project {
  pub readonly hasher: Hasher,
  // A path that's imported but isn't in the index has a missing outline.
  outlines: List<Outline> = [],
  pub readonly exporters: Exporters = Exporters(),
  pub readonly re_exports: ReExports = ReExports(),
}

pub fn Project.new(hasher: Hasher) -> Project { Project { hasher } }

pub inline fn Project.outline(self, file: FileId) -> read Outline { @outlines[u32(file)] }

pub fn Project.name_at(self, file: FileId, site: Site) -> Word {
  @hasher.word(@outline(file).name(@outline(file).name_at(site)))
}

// Replaces a file's outline, and releases the paths that the old one held. The caller holds the
// file's own path once more, unless the new outline is the missing one.
pub fn Project.put(edit self, file: FileId, take outline: Outline, edit paths: Paths) {
  while @outlines.size < paths.number_limit() { @outlines.push(Outline.missing()) }
  @re_exports.grow_to(@outlines.size)

  @exporters.update(file, @outlines[u32(file)], outline)
  @re_exports.set(file, re_exported_files(outline))

  before = replace(edit @outlines[u32(file)], outline)
  for site in before.first_imported..before.site_count { paths.release(before.linked_file(site)) }
  if not before.is_missing() { paths.release(file) }
}

fn re_exported_files(outline: Outline) -> List<FileId> {
  var files = List<FileId>()
  for site in outline.first_wildcard..outline.site_count {
    if outline.is_re_export(site) { files.push(outline.linked_file(site)) }
  }

  files
}
