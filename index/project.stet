// Holds every file's outline, and keeps the tables that span the files in step with them.

import ../answers { Location, Resolution }
import ../facts { Scope, has_parents_first }
import ./exporters { Exporters }
import ./mentions { Filter, Mentions }
import ./outline { Outline, Outliner, Site }
import ./paths { FileId, Paths }
import ./re_exports { ReExports }
import ./words { Hasher, Word }

// A declaration, or the `imported` site of an import.
pub data BindingId { file: FileId, site: Site }

BindingId is Ordered

// The outliner's lists aren't kept after a file with more sites and scopes than this.
const huge_file = 1 << 17

pub type Project {
  pub readonly hasher: Hasher,
  outliner: Outliner,
  // A path that's imported but isn't in the index has a missing outline.
  outlines: List<Outline> = [],
  pub readonly exporters: Exporters = Exporters(),
  pub readonly re_exports: ReExports = ReExports(),
  pub readonly mentions: Mentions = Mentions(),
}

pub fn Project.new(hasher: Hasher) -> Project { Project { hasher, outliner: Outliner(hasher) } }

pub inline fn Project.outline(self, file: FileId) -> read Outline { @outlines[u32(file)] }

pub fn Project.name_at(self, file: FileId, site: Site) -> Word {
  @hasher.word(@outline(file).name(@outline(file).name_at(site)))
}

pub fn Project.is_exported(self, id: BindingId) -> Bool {
  var is_found = false
  @outline(id.file).each_export(@name_at(id.file, id.site), site => { is_found |= site == id.site })
  is_found
}

fn Project.location(self, paths: Paths, id: BindingId) -> Location {
  Location { path: paths.path(id.file), span: @outline(id.file).span(id.site) }
}

pub fn Project.resolution(self, paths: Paths, declarations: [BindingId]) -> Resolution {
  match declarations {
    [] => :unresolved
    [only] => :found(@location(paths, only))
    else =>
      :ambiguous(declarations.map(id => @location(paths, id)).sorted_by(found => found.order()))
  }
}

// Visits each file with its sites that have the name. A pass over thousands of files would spend
// most of its time waiting for memory, so this loads each one in stages, ahead of its turn.
pub inline fn Project.each_with_sites(
  self,
  files: [FileId],
  name: Word,
  visit: fn(FileId, [Site]),
) {
  var sites = List<Site>(), next_sites = List<Site>()
  if files.first() is some(first) { @outline(first).guess_sites(name, edit next_sites) }
  for at, file in files {
    swap(edit sites, edit next_sites)
    if files.get(at + 6) is some(later) { @outlines.prefetch(u32(later)) }
    if files.get(at + 3) is some(later) { @outline(later).prefetch_names() }
    if files.get(at + 1) is some(next) { @outline(next).guess_sites(name, edit next_sites) }

    @outline(file).confirm_sites(name, edit sites)
    visit(file, sites)
  }
}

// Adds or replaces a file.
pub fn Project.set(edit self, path: Str, scopes: [Scope], edit paths: Paths) {
  proved require has_parents_first(scopes)

  file = paths.hold(@hasher.word(path))
  outline = @outliner.outline(scopes, edit paths, hash => @exporters.prefetch(hash))
  @mentions.set(file, @outliner.mentions(outline))
  if outline.site_count + Int(outline.scope_count) > huge_file { @outliner = Outliner(@hasher) }
  @put(file, outline, edit paths)
}

pub fn Project.remove(edit self, file: FileId, edit paths: Paths) {
  @mentions.set(file, Filter())
  @put(file, Outline.missing(), edit paths)
}

// Releases the paths that the old outline held, and its own.
fn Project.put(edit self, file: FileId, take outline: Outline, edit paths: Paths) {
  while @outlines.size < paths.number_limit() { @outlines.push(Outline.missing()) }
  @re_exports.grow_to(@outlines.size)

  @exporters.update(file, @outlines[u32(file)], outline)
  @re_exports.set(file, re_exported_files(outline))

  before = replace(edit @outlines[u32(file)], outline)
  for site in before.first_imported..before.site_count { paths.release(before.linked_file(site)) }
  if not before.is_missing() { paths.release(file) }
}

fn re_exported_files(outline: Outline) -> List<FileId> {
  var files = List<FileId>()
  for site in outline.first_wildcard..outline.site_count {
    if outline.is_re_export(site) { files.push(outline.linked_file(site)) }
  }

  files
}
