// Finds all that an import leads to, for the questions about covered imports.
//
// Most imports lead to a few bindings, and are followed afresh. But each of a package's thousands
// of modules may export a name, and as many files may ask for it. So what's further off is
// surveyed, and remembered until a file changes what it exports under one of the names on the way.

import ./lookups { Lookups }
import ./memory { entry_bytes, record_bytes }
import ./outline { Outline, Site }
import ./paths { FileId }
import ./project { BindingId, Edit, Project }
import ./survey { AsWritten, NameId, OfferId, Sketch, Survey }
import ./words { Word }

// An import that leads to more bindings than this is remembered.
const few_bindings = 32

// A declaration, or a named import that's broken. Unlike its site, its position among those of its
// kind stays the same while someone types in a function's body.
pub data End { file: FileId, position: u32 }

fn End.new(outline: Outline, id: BindingId) -> End {
  is_import = id.site >= outline.first_imported
  first = if is_import { outline.first_imported } else { outline.first_declaration }
  End { file: id.file, position: id.site - first }
}

// Ends that many imports may share.
data Bundle { declarations: Set<End> = Set(), broken: Set<End> = Set() }

fn Bundle.add(edit self, project: Project, id: BindingId) {
  end = End(project.outline(id.file), id)
  if project.declares(id) { @declarations.add(end) } else { @broken.add(end) }
}

// The ends of some bindings.
pub type Ends {
  own: Bundle = Bundle {},
  // No two bundles ever get the same number.
  shared: Map<Int, Frozen<Bundle>> = Map(),
}

pub fn Ends.new() -> Ends { Ends {} }

pub fn Ends.add(edit self, other: Ends) {
  @own.declarations.add_all(other.own.declarations)
  @own.broken.add_all(other.own.broken)
  for number, bundle in other.shared { @shared[number] = bundle }
}

pub fn Ends.has(self, declaration: End) -> Bool {
  @own.declarations.has(declaration)
    or @shared.any((_, bundle) => bundle.declarations.has(declaration))
}

fn Ends.all_declarations(self, test: fn(End) -> Bool) -> Bool {
  @own.declarations.all(test) and @shared.all((_, bundle) => bundle.declarations.all(test))
}

// Returns whether the other has all of its ends.
pub fn Ends.is_within(self, other: Ends, edit lookups: Lookups) -> Bool {
  claim identical(lookups.project, old lookups.project)

  if not @own.declarations.all(end => other.has(end)) { return false }
  if not @own.broken.all(end => other.own.broken.has(end) or other.shares_broken(end)) {
    return false
  }

  for number, bundle in @shared {
    if other.shared.has(number) { continue }
    if not bundle.declarations.all(end => other.has(end)) { return false }
    if bundle.broken.is_empty() { continue }
    left = lookups.with_far_ends(far_ends => far_ends.left_over(number, bundle, other))
    if not left.value.all(end => other.own.broken.has(end)) { return false }
  }

  true
}

fn Ends.shares_broken(self, end: End) -> Bool { @shared.any((_, bundle) => bundle.broken.has(end)) }

// Returns the declaration, if there's just one.
pub fn Ends.sole_declaration(self) -> End? {
  var sole: End? = none
  is_alone = @all_declarations(end => {
    sole = sole else end
    sole == end
  })

  if is_alone { sole } else { none }
}

pub fn Ends.is_just(self, declaration: End) -> Bool {
  @sole_declaration() == declaration
    and @own.broken.is_empty()
    and @shared.all((_, bundle) => bundle.broken.is_empty())
}

// Returns the ends of a declaration, or of an import's `imported` site.
pub fn ends_of_binding(project: Project, edit lookups: Lookups, id: BindingId) -> Ends {
  proved require lookups.is_for(project)

  outline = project.outline(id.file)
  if not project.declares(id) {
    name = project.name_at(id.file, outline.source_of(id.site))
    if ends_of_import(project, edit lookups, outline.linked_file(id.site), name) is some(ends) {
      return ends
    }
  }

  var ends = Ends()
  ends.own.add(project, id)
  ends
}

// Returns the ends of all that someone gets by importing a name from `start`, or none if it doesn't
// offer the name.
pub inline fn ends_of_import(
  project: Project,
  edit lookups: Lookups,
  start: FileId,
  name: Word,
) -> Ends? {
  proved require lookups.is_for(project)

  if not lookups.far_ends.is_quicker_for(project, start, name) {
    suppliers = lookups.suppliers(project, start, name)
    if suppliers.is_empty() { return none }
    if near_ends(project, edit lookups, suppliers, name) is some(ends) { return ends }
  }

  lookups.with_far_ends(far_ends => far_ends.find(project, start, name))
}

// Returns none if the suppliers' exports of the name lead to more than a few bindings.
fn near_ends(project: Project, edit lookups: Lookups, suppliers: [FileId], name: Word) -> Ends? {
  proved require lookups.is_for(project)

  var ends = Ends(), seen = Set<BindingId>(), next = 0
  if not add_exports(project, suppliers, name, edit seen) { return none }
  while next < seen.size {
    id = seen.key_at(next)
    next += 1
    if not project.declares(id) {
      outline = project.outline(id.file)
      (start, asked) =
        (outline.linked_file(id.site), project.name_at(id.file, outline.source_of(id.site)))
      if lookups.far_ends.is_quicker_for(project, start, asked) { return none }

      onward = lookups.suppliers(project, start, asked)
      if not add_exports(project, onward, asked, edit seen) { return none }
      if not onward.is_empty() { continue }
    }

    ends.own.add(project, id)
  }

  ends
}

// Returns false, without reading the rest, once there are more than a few.
fn add_exports(project: Project, files: [FileId], name: Word, edit seen: Set<BindingId>) -> Bool {
  for file in files {
    outline = project.outline(file)
    var next = outline.first_export(name)
    while next is some(at) {
      seen.add(BindingId { file, site: outline.export_site(at) })
      if seen.size > few_bindings { return false }
      next = outline.next_export(name, at + 1)
    }
  }

  true
}

// No binding has this site, so the survey treats all ends alike.
const no_target = BindingId { file: FileId(0), site: u32.max_value() }

data Answer { name: List<u8>, ends: Ends? }

// The ends of the imports that lead to many bindings.
pub type FarEnds {
  answers: Map<(FileId, u32), Answer> = Map(),
  // A bundle's broken imports that some others lack, by the numbers of it and of them.
  leftovers: Map<(Int, List<Int>), Frozen<List<End>>> = Map(),
  // The answers depend on the wildcard re-exports, and on the exports that have these hashes.
  graph_revision: Int = 0,
  hashes: Set<u32> = Set(),
  answer_bytes: Int = 0,
  bundle_count: Int = 0,
  // These two go by sites, so they last only until one of those exports' files is edited.
  survey: Survey<AsWritten> = Survey(AsWritten {}, no_target),
  bundles: Map<OfferId, (Int, Frozen<Bundle>)> = Map(),
}

pub fn FarEnds.new() -> FarEnds { FarEnds {} }

pub fn FarEnds.bytes(self) -> Int { @answer_bytes + @survey.bytes() }

pub fn FarEnds.forget(edit self) { self = FarEnds { bundle_count: @bundle_count } }

// Once a name has been surveyed, a hub isn't looked up for it. Thousands of them may each lead to
// the same thousands of suppliers.
inline fn FarEnds.is_quicker_for(self, project: Project, start: FileId, name: Word) -> Bool {
  @hashes.has(name.hash)
    and (project.re_exports.is_a_hub(start) or @answers.has((start, name.hash)))
}

fn FarEnds.find(edit self, project: Project, start: FileId, name: Word) -> Ends? {
  if @answers.get((start, name.hash)) is some(known) and known.name == name.text {
    return known.ends
  }

  known_names = @survey.name_count()
  sketch = @survey.import_sketch(project, start, @survey.name_id(project, name.text))
  for at in known_names..@survey.name_count() { @hashes.add(@survey.word(NameId(u32(at))).hash) }
  @graph_revision = project.re_exports.revision

  ends: Ends? = if sketch is some(offered) { @ends_of(project, offered) } else { none }
  @answer_bytes += record_bytes + name.text.size
  @answers[(start, name.hash)] = Answer { name: copy name.text, ends }
  ends
}

fn FarEnds.ends_of(edit self, project: Project, sketch: Sketch) -> Ends {
  var ends = Ends()
  for id in sketch.ends { ends.own.add(project, id) }
  for offer in sketch.offers {
    if not @bundles.has(offer) { @add_bundle(project, offer) }
    (number, bundle) = @bundles[offer]
    ends.shared[number] = bundle
  }

  @answer_bytes += record_bytes + entry_bytes * (sketch.ends.size + sketch.offers.size)
  ends
}

fn FarEnds.add_bundle(edit self, project: Project, offer: OfferId) {
  var bundle = Bundle {}
  ids = @survey.offer_ends(offer)
  for id in ids { bundle.add(project, id) }
  @answer_bytes += record_bytes + entry_bytes * ids.size
  @bundle_count += 1
  @bundles[offer] = (@bundle_count, Frozen.of(bundle))
}

// Returns those of the bundle's broken imports that aren't in any of the other's bundles.
fn FarEnds.left_over(edit self, number: Int, bundle: Bundle, other: Ends) -> Frozen<List<End>> {
  key = (number, other.shared.keys())
  if not @leftovers.has(key) {
    left = bundle.broken.keys().filter(end => not other.shares_broken(end))
    @answer_bytes += record_bytes + 8 * (other.shared.size + left.size)
    @leftovers[key] = Frozen.of(left)
  }

  @leftovers[key]
}

// Forgets whatever the edit may have made stale.
pub fn FarEnds.follow_edit(edit self, project: Project, change: Edit) {
  if @hashes.is_empty() { return }

  exports = @exports_read(change.file, change.before)
  if @graph_revision != project.re_exports.revision
      or exports != @exports_read(change.file, project.outline(change.file)) {
    @forget()
  } else if not exports.is_empty() {
    @survey = Survey(AsWritten {}, no_target)
    @bundles.clear()
  }
}

// All that an answer may depend on in an export. An import has the file and the name that it asks.
data Export { name: [u8], end: End, source: (FileId, [u8])? = none }

fn FarEnds.exports_read(self, file: FileId, outline: Outline) -> List<Export> {
  from outline

  var exports = List<Export>()
  for at in 0..outline.export_count {
    if not @hashes.has(outline.export_hash(at)) { continue }
    site = outline.export_site(at)
    var one = Export { name: outline.export_name(at), end: End(outline, BindingId { file, site }) }
    if outline.kind(site) == :imported {
      one.source =
        (outline.linked_file(site), outline.name(outline.name_at(outline.source_of(site))))
    }

    exports.push(one)
  }

  exports
}
