// A set of ends, which are the declarations and the broken imports that a name leads to. A broken
// import counts because it may stand for something real that isn't indexed.
//
// Thousands of imports may each lead to the same thousands of ends. So a set has a few of its own,
// and shares the rest with other sets, in bundles. It stays valid whatever a cache forgets.

import ./memory { entry_bytes, record_bytes }
import ./outline { Outline }
import ./paths { FileId }
import ./project { BindingId, Project }

// A declaration, or a named import that's broken. Unlike its site, its position among those of its
// kind stays the same while someone types in a function's body.
pub data End { file: FileId, position: u32 }

pub fn End.new(outline: Outline, id: BindingId) -> End {
  is_import = id.site >= outline.first_imported
  first = if is_import { outline.first_imported } else { outline.first_declaration }
  End { file: id.file, position: id.site - first }
}

// One piece of a set.
pub type Bundle { declarations: Set<End> = Set(), broken: Set<End> = Set() }

// No two shared bundles ever get the same one.
pub type BundleId = Int

pub fn Bundle.new(project: Project, ids: [BindingId]) -> Bundle {
  var bundle = Bundle {}
  for id in ids { bundle.add(project, id) }
  bundle
}

fn Bundle.add(edit self, project: Project, id: BindingId) {
  end = End(project.outline(id.file), id)
  if project.declares(id) { @declarations.add(end) } else { @broken.add(end) }
}

pub fn Bundle.bytes(self) -> Int {
  record_bytes + entry_bytes * (@declarations.size + @broken.size)
}

// Returns those of its broken imports that aren't in any of the bundles that the set shares.
pub fn Bundle.left_over(self, other: Ends) -> List<End> {
  @broken.keys().filter(end => not other.shares_broken(end))
}

pub type Ends { own: Bundle = Bundle {}, shared: Map<BundleId, Frozen<Bundle>> = Map() }

pub fn Ends.new() -> Ends { Ends {} }

// The binding has to be a declaration or a broken import.
pub inline fn Ends.add_end(edit self, project: Project, id: BindingId) { @own.add(project, id) }

pub fn Ends.share(edit self, id: BundleId, bundle: Frozen<Bundle>) { @shared[id] = bundle }

pub fn Ends.shared_ids(self) -> List<BundleId> { @shared.keys() }

// This leaves out what's in the shared bundles.
pub fn Ends.bytes(self) -> Int { @own.bytes() + entry_bytes * @shared.size }

pub fn Ends.add(edit self, other: Ends) {
  @own.declarations.add_all(other.own.declarations)
  @own.broken.add_all(other.own.broken)
  for id, bundle in other.shared { @share(id, bundle) }
}

pub fn Ends.has(self, declaration: End) -> Bool {
  @own.declarations.has(declaration)
    or @shared.any((_, bundle) => bundle.declarations.has(declaration))
}

fn Ends.all_declarations(self, test: fn(End) -> Bool) -> Bool {
  @own.declarations.all(test) and @shared.all((_, bundle) => bundle.declarations.all(test))
}

// Returns whether the other has all of its ends. For a shared bundle, `left_over` has to give
// `bundle.left_over(other)`, which is worth remembering.
pub fn Ends.is_within(
  self,
  other: Ends,
  left_over: fn(BundleId, Bundle) -> Frozen<List<End>>,
) -> Bool {
  if not @own.declarations.all(end => other.has(end)) { return false }
  if not @own.broken.all(end => other.own.broken.has(end) or other.shares_broken(end)) {
    return false
  }

  for id, bundle in @shared {
    if other.shared.has(id) { continue }
    if not bundle.declarations.all(end => other.has(end)) { return false }
    if bundle.broken.is_empty() { continue }
    if not left_over(id, bundle).value.all(end => other.own.broken.has(end)) { return false }
  }

  true
}

fn Ends.shares_broken(self, end: End) -> Bool { @shared.any((_, bundle) => bundle.broken.has(end)) }

// Returns the declaration, if there's just one.
pub fn Ends.sole_declaration(self) -> End? {
  var sole: End? = none
  is_alone = @all_declarations(end => {
    sole = sole else end
    sole == end
  })

  if is_alone { sole } else { none }
}

pub fn Ends.is_just(self, declaration: End) -> Bool {
  @sole_declaration() == declaration
    and @own.broken.is_empty()
    and @shared.all((_, bundle) => bundle.broken.is_empty())
}
