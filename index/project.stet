// Holds every file's outline, and keeps the tables that span the files in step with them.

import ../answers { Location, Resolution }
import ../facts { Scope, has_parents_first }
import ./exporters { Exporters }
import ./mentions { Filter, Mentions }
import ./outline { Outline, Outliner, Site }
import ./paths { FileId, Paths }
import ./re_exports { ReExports }
import ./repeats { binds_once }
import ./words { Hasher, Word }

// A declaration, or the `imported` site of an import.
pub data BindingId { file: FileId, site: Site }

BindingId is Ordered

// The file that was just set or removed, and the outline that it had.
pub data Edit { file: FileId, before: Outline }

// The outliner's lists aren't kept after a file with more sites and scopes than this.
const huge_file = 1 << 17

pub type Project {
  pub readonly hasher: Hasher,
  outliner: Outliner,
  // A path that's imported but isn't in the index has a missing outline.
  outlines: List<Outline> = [],
  pub readonly exporters: Exporters = Exporters(),
  pub readonly re_exports: ReExports = ReExports(),
  pub readonly mentions: Mentions = Mentions(),
  // Counts the times that a file has been added or removed. Replacing one doesn't count.
  pub readonly roster_revision: Int = 0,
}
  // The table of exporters agrees with the outlines: it lists a file once for each of its exports.
  claim every file: FileId {
    every hash: u32 {
      @exporters.listings(hash, file)
        == outline_in(@outlines, file).exported_hashes().count_of(hash)
    }
  }
  // So does the graph: it has an edge just where a file has a wildcard re-export.
  claim every file: FileId {
    every target: FileId {
      @re_exports.edges(file).has(target) == outline_in(@outlines, file).passes_on(target)
    }
  }
  // Each file's filter has every name that the file might get from another.
  claim every file: FileId {
    outline = outline_in(@outlines, file)
    every site: Site {
      if outline.may_lead_outside(site) { @mentions.has(file, hash_at(@hasher, outline, site)) }
    }
  }
  claim every file: FileId { outline_in(@outlines, file).is_consistent() }
  // All the files are hashed alike, even those that follow a huge one.
  claim identical(@outliner.hasher, @hasher)

spec fn hash_at(hasher: Hasher, outline: Outline, site: Site) -> u32 {
  hasher.hash_of(outline.text_at(site))
}

spec fn outline_in(outlines: [Outline], file: FileId) -> Outline {
  outlines.get(u32(file)) else Outline.missing()
}

pub spec fn Project.contents(self, file: FileId) -> Outline { outline_in(@outlines, file) }

pub spec fn Project.word_at(self, file: FileId, site: Int) -> Word {
  opaque

  @hasher.word(@contents(file).text_at(site))
}

// Whether an import of the name from `start` gets `file`'s own export of it. A file that exports
// the name itself hides what its wildcards have under that name.
pub spec fn Project.supplies(self, start: FileId, name: Word, file: FileId) -> Bool {
  @contents(file).has_export(name) and @re_exports.leads(@files_exporting(name), start, file)
}

pub spec fn are_the_suppliers(
  files: [FileId],
  project: Project,
  start: FileId,
  name: Word,
) -> Bool {
  every file: FileId { files.has(file) == project.supplies(start, name, file) }
}

pub spec fn Project.files_exporting(self, name: Word) -> [FileId] {
  opaque

  claim every file: FileId { result.has(file) == @contents(file).has_export(name) }

  @files().filter(file => @contents(file).has_export(name))
}

pub spec fn Project.files(self) -> [FileId] {
  opaque

  claim every file: FileId { u32(file) >= @outlines.size or result.get(u32(file)) == file }
  claim every file: FileId { result.has(file) == (u32(file) < @outlines.size) }

  range_list(0, min(@outlines.size, 1 << 32)).map(number => FileId(u32(number)))
}

pub spec fn Project.all_exports(self) -> [BindingId] {
  opaque

  claim every file: FileId {
    every at in 0..@contents(file).export_count {
      result.has(BindingId { file, site: @contents(file).export_at(at).site })
    }
  }

  @files().flat_map(file => @exports_of(file))
}

spec fn Project.exports_of(self, file: FileId) -> [BindingId] {
  opaque

  claim every at in 0..@contents(file).export_count {
    result.get(at) == BindingId { file, site: @contents(file).export_at(at).site }
  }

  outline = @contents(file)
  range_list(0, outline.export_count)
    .map(at => BindingId { file, site: outline.export_at(at).site })
}

// The name at each site of each file.
pub spec fn Project.spellings(self) -> [List<u8>] {
  opaque

  claim every file: FileId {
    every site in 0..@contents(file).site_count { result.has(@word_at(file, site).text) }
  }

  @files().flat_map(file => @spellings_in(file))
}

spec fn Project.spellings_in(self, file: FileId) -> [List<u8>] {
  opaque

  claim every site in 0..@contents(file).site_count {
    result.get(site) == @word_at(file, site).text
  }

  range_list(0, @contents(file).site_count).map(site => @word_at(file, site).text)
}

// The files that some import or wildcard reads.
pub spec fn Project.linked_files(self) -> [FileId] {
  opaque

  claim every file: FileId {
    every site in @contents(file).first_imported..@contents(file).site_count {
      result.has(@contents(file).link_target(site))
    }
  }

  @files().flat_map(file => links_of(@contents(file)))
}

spec fn links_of(outline: Outline) -> [FileId] {
  opaque

  claim every site in outline.first_imported..outline.site_count {
    result.get(site - outline.first_imported) == outline.link_target(site)
  }

  range_list(outline.first_imported, outline.site_count).map(site => outline.link_target(site))
}

pub proof fn exporters_are_listed(project: Project, name: Word) {
  claim every file: FileId {
    if project.contents(file).has_export(name) { project.exporters.listings(name.hash, file) > 0 }
  }
}

// Whether all that has changed since the earlier project, as far as a lookup could tell, is marked
// with a later revision.
pub spec fn Project.follows(self, earlier: Project) -> Bool {
  @re_exports.follows(earlier.re_exports)
    and @roster_follows(earlier)
    and @exporters.revision >= earlier.exporters.revision
    and every name: Word {
      if @exporters.is_as_of(name.hash, earlier.exporters.revision) {
        @exporters.stamp(name.hash) == earlier.exporters.stamp(name.hash) and every file: FileId {
          @contents(file).has_export(name) == earlier.contents(file).has_export(name)
        }
      }
    }
}

spec fn Project.roster_follows(self, earlier: Project) -> Bool {
  @roster_revision > earlier.roster_revision
    or (@roster_revision == earlier.roster_revision and every file: FileId {
      @contents(file).is_missing() == earlier.contents(file).is_missing()
    })
}

pub fn Project.new(hasher: Hasher) -> Project { Project { hasher, outliner: Outliner(hasher) } }

pub inline fn Project.outline(self, file: FileId) -> read Outline { @outlines[u32(file)] }

pub fn Project.name_at(self, file: FileId, site: Site) -> Word {
  require site < @outline(file).first_wildcard
  claim result == @word_at(file, site)
  claim @spellings().has(result.text)

  @hasher.word(@outline(file).name(@outline(file).name_at(site)))
}

pub fn Project.is_exported(self, id: BindingId) -> Bool {
  var sites = List<Site>()
  @outline(id.file).add_exports(@name_at(id.file, id.site), edit sites, site => site)
  sites.has(id.site)
}

pub fn Project.declares(self, id: BindingId) -> Bool {
  @outline(id.file).kind(id.site) == :declaration
}

// Returns the file of each module import among some declarations.
pub fn Project.module_files(self, declarations: [BindingId]) -> List<FileId> {
  claim every file: FileId {
    result.has(file) == any id in declarations { @contents(id.file).module_target(id.site) == file }
  }

  declarations.filter_map(id => @outline(id.file).module_file(id.site))
}

fn Project.location(self, paths: Paths, id: BindingId) -> Location {
  claim @locates(paths, id, result)

  Location { path: paths.path(id.file), span: @outline(id.file).span(id.site) }
}

// Whether the location is where this binding is written.
pub spec fn Project.locates(self, paths: Paths, id: BindingId, location: Location) -> Bool {
  paths.text_of(id.file) == location.path.value
    and @contents(id.file).has_span(id.site, location.span)
}

pub fn Project.resolution(self, paths: Paths, declarations: [BindingId]) -> Resolution {
  claim match result {
    :unresolved => declarations.size == 0
    :found(_) => declarations.size == 1
    :ambiguous(locations) => declarations.size > 1 and locations.size == declarations.size
  }

  claim every id in declarations {
    any location in result.locations() { @locates(paths, id, location) }
  }

  claim every location in result.locations() {
    any id in declarations { @locates(paths, id, location) }
  }

  match declarations {
    [] => :unresolved
    [only] => :found(@location(paths, only))
    else => :ambiguous(@locations(paths, declarations).sorted_by(found => found.order()))
  }
}

fn Project.locations(self, paths: Paths, ids: [BindingId]) -> List<Location> {
  claim result.size == ids.size and every at, id in ids { @locates(paths, id, result[at]) }

  var locations = List<Location>()
  for _done, id in ids {
    invariant locations.size == _done
      and every at in 0.._done { @locates(paths, ids[at], locations[at]) }

    locations.push(@location(paths, id))
  }

  locations
}

// Visits each file with its sites that have the name. A pass over thousands of files would spend
// most of its time waiting for memory, so this loads each one in stages, ahead of its turn.
pub inline fn Project.each_with_sites(
  self,
  files: [FileId],
  name: Word,
  visit: fn(FileId, [Site]),
) {
  var sites = List<Site>(), next_sites = List<Site>()
  if files.first() is some(first) { @outline(first).guess_sites(name, edit next_sites) }
  for at, file in files {
    invariant at == files.size or @contents(files[at]).are_numbered_alike(next_sites)

    swap(edit sites, edit next_sites)
    if files.get(at + 6) is some(later) { @outlines.prefetch(u32(later)) }
    if files.get(at + 3) is some(later) { @outline(later).prefetch_names() }
    if files.get(at + 1) is some(next) { @outline(next).guess_sites(name, edit next_sites) }

    @outline(file).confirm_sites(name, edit sites)
    visit(file, sites)
  }
}

// Adds or replaces a file.
pub fn Project.set(edit self, path: Str, scopes: [Scope], edit paths: Paths) -> ignorable Edit {
  proved require has_parents_first(scopes), every scope in scopes { binds_once(scope) }
  claim @follows(old self)

  file = paths.hold(@hasher.word(path))
  outline = @outliner.outline(scopes, edit paths, hash => @exporters.prefetch(hash))
  filter = @outliner.mentions(outline)
  if outline.site_count + Int(outline.scope_count) > huge_file { @outliner = Outliner(@hasher) }
  @put(file, outline, filter, edit paths)
}

pub fn Project.remove(edit self, file: FileId, edit paths: Paths) -> ignorable Edit {
  claim @follows(old self)

  @put(file, Outline.missing(), Filter(), edit paths)
}

// Releases the paths that the old outline held, and its own.
fn Project.put(
  edit self,
  file: FileId,
  take outline: Outline,
  filter: Filter,
  edit paths: Paths,
) -> Edit {
  proved require outline.is_consistent()
  proved require every site: Site {
    if outline.may_lead_outside(site) { filter.has(hash_at(@hasher, outline, site)) }
  }

  claim @follows(old self)
  claim identical(@contents(file), old outline)
  claim every other: FileId {
    other == file or identical(@contents(other), (old self).contents(other))
  }

  @outlines.grow_to(paths.number_limit(), Outline.missing())
  @re_exports.grow_to(@outlines.size)

  @exporters.update(file, @outlines[u32(file)], outline)
  @re_exports.set(file, re_exported_files(outline))
  @mentions.set(file, filter)

  if outline.is_missing() != @outlines[u32(file)].is_missing() { @roster_revision += 1 }
  before = replace(edit @outlines[u32(file)], outline)
  for site in before.first_imported..before.site_count { paths.release(before.linked_file(site)) }
  for site in before.module_imports_from(before.first_declaration) {
    paths.release(before.module_file(site) else panic("a module import has a file"))
  }

  if not before.is_missing() { paths.release(file) }
  Edit { file, before }
}

fn re_exported_files(outline: Outline) -> List<FileId> {
  claim every target: FileId { result.has(target) == outline.passes_on(target) }

  var files = List<FileId>()
  for site in outline.first_wildcard..outline.site_count {
    if outline.is_re_export(site) { files.push(outline.linked_file(site)) }
  }

  files
}
