// Remembers the ends of the imports that lead to many bindings.
//
// Each of a package's thousands of modules may export a name, and as many files may ask for it. So
// such an import is surveyed, and its ends are kept until a file changes its wildcard re-exports,
// or what it exports under one of the names on the way.

import ./ends { Bundle, BundleId, End, Ends }
import ./memory { record_bytes }
import ./outline { Outline }
import ./paths { FileId }
import ./project { BindingId, Edit, Project }
import ./survey { AsWritten, Bundler, NameId, Survey }
import ./words { Word }

// No binding has this site, so the survey treats all ends alike.
const no_target = BindingId { file: FileId(0), site: u32.max_value() }

data Answer { name: List<u8>, ends: Ends? }

pub type FarEnds {
  answers: Map<(FileId, u32), Answer> = Map(),
  // A bundle's broken imports that some others lack, by its id and theirs.
  leftovers: Map<(BundleId, List<BundleId>), Frozen<List<End>>> = Map(),
  // The answers depend on the wildcard re-exports, and on the exports that have these hashes.
  graph_revision: Int = 0,
  hashes: Set<u32> = Set(),
  answer_bytes: Int = 0,
  // These two go by sites, so they start over when one of those exports' files is edited.
  survey: Survey<AsWritten> = Survey(AsWritten {}, no_target),
  bundler: Bundler = Bundler(),
}

pub fn FarEnds.new() -> FarEnds { FarEnds {} }

pub fn FarEnds.bytes(self) -> Int { @answer_bytes + @survey.bytes() + @bundler.bytes }

// A question that's under way may still hold some of the old bundles.
pub fn FarEnds.forget(edit self) { self = FarEnds { bundler: Bundler(@bundler.next_id) } }

// Once a name has been surveyed, a hub isn't looked up for it. Thousands of them may each lead to
// the same thousands of suppliers.
pub inline fn FarEnds.is_quicker_for(self, project: Project, start: FileId, name: Word) -> Bool {
  @hashes.has(name.hash)
    and (project.re_exports.is_a_hub(start) or @answers.has((start, name.hash)))
}

// Returns the ends of all that someone gets by importing a name from `start`, if that's anything.
pub fn FarEnds.find(edit self, project: Project, start: FileId, name: Word) -> Ends? {
  if @answers.get((start, name.hash)) is some(known) and known.name == name.text {
    return known.ends
  }

  known_names = @survey.name_count()
  ends = @survey.import_ends(project, start, @survey.name_id(project, name.text), edit @bundler)
  for at in known_names..@survey.name_count() { @hashes.add(@survey.word(NameId(u32(at))).hash) }
  @graph_revision = project.re_exports.revision

  @answer_bytes += record_bytes + name.text.size
  if ends is some(offered) { @answer_bytes += offered.bytes() }
  @answers[(start, name.hash)] = Answer { name: copy name.text, ends }
  ends
}

// Returns `bundle.left_over(other)`.
pub fn FarEnds.left_over(
  edit self,
  id: BundleId,
  bundle: Bundle,
  other: Ends,
) -> Frozen<List<End>> {
  key = (id, other.shared_ids())
  if not @leftovers.has(key) {
    left = bundle.left_over(other)
    @answer_bytes += record_bytes + 8 * (key.1.size + left.size)
    @leftovers[key] = Frozen.of(left)
  }

  @leftovers[key]
}

// Forgets whatever the edit may have made stale.
pub fn FarEnds.follow_edit(edit self, project: Project, change: Edit) {
  if @hashes.is_empty() { return }

  exports = @exports_read(change.file, change.before)
  if @graph_revision != project.re_exports.revision
      or exports != @exports_read(change.file, project.outline(change.file)) {
    @forget()
  } else if not exports.is_empty() {
    @survey = Survey(AsWritten {}, no_target)
    @bundler.forget_offers()
  }
}

// All that an answer may depend on in an export. An import has the file and the name that it asks.
data Export { name: [u8], end: End, source: (FileId, [u8])? = none }

fn FarEnds.exports_read(self, file: FileId, outline: Outline) -> List<Export> {
  from outline

  var exports = List<Export>()
  for at in 0..outline.export_count {
    if not @hashes.has(outline.export_hash(at)) { continue }
    site = outline.export_site(at)
    var one = Export { name: outline.export_name(at), end: End(outline, BindingId { file, site }) }
    if outline.kind(site) == :imported {
      one.source =
        (outline.linked_file(site), outline.name(outline.name_at(outline.source_of(site))))
    }

    exports.push(one)
  }

  exports
}
