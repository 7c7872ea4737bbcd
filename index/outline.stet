// One file, packed into a single block of about three bytes for each use. It holds its own copy of
// each name, so making or dropping one touches nothing that other files share.

part contents, outliner, proofs/outliner

import ../facts { Declaration, Import, Member, ModuleImport, Scope, Span, has_parents_first }
import ./columns { Column, Packer, is_rising }
import ./mentions { Filter }
import ./name_table { NameTable, is_listed, resize }
import ./nesting { Nesting, encloses, top_encloses_all }
import ./paths { FileId, Paths }
import ./words { Hasher, Word }

// A place where a name or a wildcard is written. Sites are numbered by kind, in the order of
// `SiteKind`, and within a kind in the caller's order, which is also the order of their scopes.
pub type Site = u32

// A scope's position in the caller's list, so the top level is 0 and a parent is before its child.
pub type ScopeId = u32

// The number that a name has in one file.
pub type NameNumber = u32

pub data ScopedName { scope: ScopeId, name: NameNumber }

// An import has two sites. Its `source` is the name that it asks for, and `imported` is the name
// that it binds, which has the same span unless it's an alias. A module import is a declaration,
// and follows the others in its scope. So does the first name of a qualified use among the uses.
pub type SiteKind = use | source | member | declaration | imported | wildcard

// The bits of `link_flags` and `module_flags`. A link is a named import or a wildcard.
const is_exported_bit: u32 = 1
const has_alias_bit: u32 = 2
const is_used_from_top_bit: u32 = 4
const is_module_bit: u32 = 8

// With more exports than this, they're sorted by hash.
const few_exports = 64

// A vector search for each of this many spans is quicker than one plain pass for them all.
const few_spans = 64

pub type Outline {
  block: List<u8> = [],

  pub readonly first_source: Site = 0,
  pub readonly first_member: Site = 0,
  pub readonly first_declaration: Site = 0,
  pub readonly first_imported: Site = 0,
  pub readonly first_wildcard: Site = 0,
  pub readonly site_count: u32 = 0,
  pub readonly scope_count: u32 = 0,
  pub readonly name_count: u32 = 0,
  pub readonly export_count: u32 = 0,
  pub readonly free_name_count: u32 = 0,
  longest_span: u32 = 0,

  // The exported declarations and imports.
  export_hashes: Column = Column(),
  export_sites: Column = Column(),
  export_names: Column = Column(),

  link_files: Column = Column(),
  link_scopes: Column = Column(),
  link_flags: Column = Column(),

  // These have an entry for each declaration, and take no room in a file with no module imports.
  module_files: Column = Column(),
  module_flags: Column = Column(),

  // If the file has wildcards, these are the names of the uses that no binding encloses.
  free_names: Column = Column(),

  // For each name, the top byte of its hash, and where it starts and ends in the text.
  name_tags: Column = Column(),
  name_bounds: Column = Column(),
  text: Column = Column(),

  site_names: Column = Column(),
  // For each member, the use that its qualified name begins with.
  member_uses: Column = Column(),
  starts: Column = Column(),
  // A span's length, xor its name's size. That's usually zero throughout, and then takes no room.
  odd_lengths: Column = Column(),

  // For each scope, its parent, and where its uses and its declarations end.
  parents: Column = Column(),
  use_ends: Column = Column(),
  declaration_ends: Column = Column(),
}
  claim @first_source <= @first_member <= @first_declaration
  claim @first_declaration <= @first_imported <= @first_wildcard <= @site_count
  claim @first_member - @first_source == @first_wildcard - @first_imported
  // Going outward from any scope gets to the top level.
  claim every scope in 1..@scope_count { @parents.number(@block, scope) < scope }
  // The columns that are searched by halves are in order.
  claim @use_ends.is_in_order(@block, 0, @scope_count)
  claim @declaration_ends.is_in_order(@block, 0, @scope_count)
  claim @link_scopes.is_in_order(@block, 0, @first_wildcard - @first_imported)
  claim @link_scopes.is_in_order(
    @block,
    @first_wildcard - @first_imported,
    @site_count - @first_imported,
  )
  claim @export_count <= few_exports or @export_hashes.is_in_order(@block, 0, @export_count)

// Stands for a file that isn't in the index, and has nothing in it.
pub fn Outline.missing() -> Outline { Outline {} }

// Even an empty file's block has some spare bytes.
pub fn Outline.is_missing(self) -> Bool { @block.is_empty() }

pub inline fn Outline.kind(self, site: Site) -> SiteKind {
  if site < @first_source { return :use }
  if site < @first_member { return :source }
  if site < @first_declaration { return :member }
  if site < @first_imported { return :declaration }
  if site < @first_wildcard { :imported } else { :wildcard }
}

pub fn Outline.parent(self, scope: ScopeId) -> ScopeId {
  require scope < @scope_count
  claim result == @outer_scope(scope)

  @parents.get(@block, scope)
}

pub fn Outline.scope_of(self, site: Site) -> ScopeId {
  claim result == @home_scope(site)

  match @kind(site) {
    :use => @use_ends.lower_bound(@block, 0, @scope_count, site + 1)
    :declaration => {
      @declaration_ends.lower_bound(@block, 0, @scope_count, site - @first_declaration + 1)
    }
    :source | :imported | :wildcard => @link_scopes.get(@block, @link(site))
    :member => panic("a member never looks in a scope")
  }
}

// Returns the use or the member that's just before a member.
pub inline fn Outline.qualifier(self, member: Site) -> Site {
  require @kind(member) == :member
  claim result == @qualifier_site(member)
  claim result < @first_source or (result == member - 1 and result >= @first_member)

  use = @use_before(member)
  if use >= @first_source { panic("a qualified name begins with a use") }
  if member > @first_member and @use_before(member - 1) == use { member - 1 } else { use }
}

inline fn Outline.use_before(self, member: Site) -> Site {
  @member_uses.get(@block, member - @first_member)
}

// Each of these returns where a scope's sites of one kind start and end.
pub fn Outline.uses_in(self, scope: ScopeId) -> (Site, Site) { @run(@use_ends, 0, scope) }

pub fn Outline.declarations_in(self, scope: ScopeId) -> (Site, Site) {
  claim if scope < @scope_count { @is_run_of(:declaration, scope, result) }

  @run(@declaration_ends, @first_declaration, scope)
}

pub fn Outline.imports_in(self, scope: ScopeId) -> (Site, Site) {
  claim @is_run_of(:imported, scope, result)

  @links_in(@first_imported, @first_wildcard, scope)
}

pub fn Outline.wildcards_in(self, scope: ScopeId) -> (Site, Site) {
  claim @are_wildcards_of(scope, result)

  @links_in(@first_wildcard, @site_count, scope)
}

inline fn Outline.run(self, ends: Column, first: Site, scope: ScopeId) -> (Site, Site) {
  start = if scope == 0 { 0 } else { ends.get(@block, scope - 1) }
  (first + start, first + ends.get(@block, scope))
}

inline fn Outline.links_in(self, first: Site, limit: Site, scope: ScopeId) -> (Site, Site) {
  proved require @first_imported <= first <= limit
  proved require @link_scopes.is_in_order(@block, first - @first_imported, limit - @first_imported)
  claim first <= result.0 <= result.1 <= limit
  claim every site in first..limit {
    (site < result.0) == (@home_scope(site) < scope)
      and (site < result.1) == (@home_scope(site) <= scope)
  }

  if not @has_inner_links() {
    return (if scope == 0 { first } else { limit }, limit)
  }

  (low, high) = (first - @first_imported, limit - @first_imported)
  start = @link_scopes.lower_bound(@block, low, high, scope)
  (
    @first_imported + start,
    @first_imported + @link_scopes.lower_bound(@block, start, high, scope + 1),
  )
}

// A wildcard has no name, and counts as one byte long.
pub inline fn Outline.span(self, site: Site) -> Span {
  claim @has_span(site, result)

  size = if site < @first_wildcard { u32(@name(@name_at(site)).size) } else { 1 }
  start = @starts.get(@block, site)
  Span { start, end: start + (@odd_lengths.get(@block, site) ^ size) }
}

pub inline fn Outline.name_at(self, site: Site) -> NameNumber {
  claim result == @name_number(site)

  @site_names.get(@block, site)
}

pub inline fn Outline.name(self, number: NameNumber) -> [u8] {
  claim result == @spelling(number)

  start = @text.start() + @name_bounds.get(@block, number)
  @block[start..@text.start() + @name_bounds.get(@block, number + 1)]
}

pub inline fn Outline.free_name(self, at: u32) -> [u8] { @name(@free_names.get(@block, at)) }

// Starts to load the columns that `guess_sites` reads, and the links.
pub inline fn Outline.prefetch_names(self) {
  @prefetch(@link_files.start(), @text.start())
  @prefetch(@site_names.start(), @starts.start())
}

// Starts to load the column that `each_site_starting` reads.
pub inline fn Outline.prefetch_starts(self) { @prefetch(@starts.start(), @odd_lengths.start()) }

// The processor notices a longer run by itself.
inline fn Outline.prefetch(self, start: Size, end: Size) {
  for at in start..min(end, start + 1024) + 63 by 64 { @block.prefetch(at) }
}

// Does what `find_sites` does, except that it may take another name for this one, since it goes by
// their tags and sizes. That way it needn't wait for the text, which it starts to load, along with
// the spans. `confirm_sites` finishes the job.
pub fn Outline.guess_sites(self, name: Word, edit sites: List<Site>) {
  claim @are_numbered_alike(sites)

  number = @find_name(name, edit sites, other => other.size == name.text.size) else return
  @name(number).prefetch(0)
  @find_sites_numbered(number, edit sites)
  for site in sites.first_items(16) { @block.prefetch(@starts.start() + site * @starts.width()) }
}

pub inline fn Outline.confirm_sites(self, name: Word, edit sites: List<Site>) {
  proved require @are_numbered_alike(sites)
  claim @are_sites_of(name.text, sites)

  if sites.first() is some(site) and @name(@name_at(site)) != name.text {
    @find_sites(name, edit sites)
  }
}

// Returns the first name with this one's tag that passes the test, and leaves `scratch` empty.
inline fn Outline.find_name(
  self,
  name: Word,
  edit scratch: List<u32>,
  test: fn([u8]) -> Bool,
) -> u32? {
  scratch.clear()
  @name_tags.find_all(@block, @name_count, name.hash >> 24, name.hash >> 24, edit scratch)
  found = scratch.find_where(number => test(@name(number))).map(at => scratch[at])
  scratch.clear()
  found
}

// Sets `sites` to those that have this name, in order.
pub fn Outline.find_sites(self, name: Word, edit sites: List<Site>) {
  claim @are_sites_of(name.text, sites)

  number = @find_name(name, edit sites, other => other == name.text) else return
  @find_sites_numbered(number, edit sites)
}

// Fills `sites` with those whose name has this number, in order.
pub fn Outline.find_sites_numbered(self, number: NameNumber, edit sites: List<Site>) {
  proved require sites.is_empty()
  claim is_rising(sites)
  claim every site: Site {
    sites.has(site) == (site < @first_wildcard and @name_number(site) == number)
  }

  @site_names.find_all(@block, @first_wildcard, number, number, edit sites)
}

// Visits each name that starts where one of these spans does. The spans have to be in order.
pub inline fn Outline.each_site_starting(
  self,
  spans: [Span],
  edit scratch: List<Site>,
  visit: fn(Site),
) {
  if spans.size > few_spans {
    starts = Set.of(spans.map(span => span.start))
    for site in 0..@first_wildcard {
      if starts.has(@starts.get(@block, site)) { visit(site) }
    }

    return
  }

  for at, Span { start, .. } in spans {
    if spans.get(at - 1)?.start == start { continue }
    scratch.clear()
    @starts.find_all(@block, @first_wildcard, start, start, edit scratch)
    for site in scratch { visit(site) }
  }
}

// Returns the name under a cursor, or else the one that ends there, as it does while it's typed.
// Where spans overlap, the narrowest wins, and then a use.
pub fn Outline.site_at(self, offset: u32) -> Site? {
  var near = List<Site>()
  @starts.find_all(@block, @first_wildcard, offset.saturating_sub(@longest_span), offset, edit near)
  near.retain(site => offset <= @span(site).end)
  if near is [only] { return only }

  try near.min_by(site => {
    span = @span(site)
    (span.end == offset, span.end - span.start, @written_order(site))
  })
}

// The uses come first, each with its members. Then, scope by scope, come the declarations, and each
// import's two sites.
fn Outline.written_order(self, site: Site) -> (Int, Site, Site) {
  match @kind(site) {
    :use => (-1, site, site)
    :member => (-1, @use_before(site), site)
    :source => (Int(@scope_of(site)), @imported_by(site), site)
    :declaration | :imported | :wildcard => (Int(@scope_of(site)), site, site)
  }
}

inline fn Outline.link(self, site: Site) -> u32 {
  site - if site < @first_declaration { @first_source } else { @first_imported }
}

// These lead from one of an import's sites to the other.
pub fn Outline.imported_by(self, source: Site) -> Site { @first_imported + @link(source) }
pub fn Outline.source_of(self, imported: Site) -> Site { @first_source + @link(imported) }

// Returns the file that an import or a wildcard reads.
pub inline fn Outline.linked_file(self, site: Site) -> FileId {
  claim result == @link_target(site)

  FileId(@link_files.get(@block, @link(site)))
}

// Reads a flag of a binding or a wildcard. A declaration has none, unless it's a module import.
inline fn Outline.import_has(self, site: Site, bit: u32) -> Bool {
  if site >= @first_imported {
    return @link_flags.get(@block, site - @first_imported) & bit != 0
  }

  @module_flags.get(@block, site - @first_declaration) & bit != 0
}

pub fn Outline.has_alias(self, site: Site) -> Bool {
  @link_flags.get(@block, @link(site)) & has_alias_bit != 0
}

pub inline fn Outline.is_re_export(self, site: Site) -> Bool {
  claim result == @is_exported_import(site)

  @import_has(site, is_exported_bit)
}

// A declaration or an alias does. A plain import only passes on a name that was chosen elsewhere.
pub fn Outline.chooses_its_name(self, binding: Site) -> Bool {
  binding < @first_imported or @has_alias(binding)
}

// Returns the declarations and imports among some sites that are in order, by their scopes.
pub fn Outline.bindings_among(self, sites: [Site]) -> List<Site> {
  bindings = sites[sites.partition_point(site => site < @first_declaration)..]
  bindings.sorted_by(site => @scope_of(site))
}

// Whether an import at the top level is re-exported, or its name has a use that no inner scope's
// declaration encloses.
pub inline fn Outline.is_needed_at_top(self, site: Site) -> Bool {
  @import_has(site, is_exported_bit | is_used_from_top_bit)
}

// Whether some import or wildcard isn't at the top level.
pub fn Outline.has_inner_links(self) -> Bool { @link_scopes.width() > 0 }

// Returns the file that a declaration stands for, if it's a module import.
pub inline fn Outline.module_file(self, declaration: Site) -> FileId? {
  claim result == @module_target(declaration)

  if @module_flags.width() == 0 { return none }

  at = declaration - @first_declaration
  if @module_flags.get(@block, at) & is_module_bit == 0 { return none }
  FileId(@module_files.get(@block, at))
}

// Whether a binding or a wildcard is an import of any kind.
pub inline fn Outline.is_import(self, site: Site) -> Bool {
  site >= @first_imported or @module_file(site) is not none
}

// Returns the span at which an import is reported as unused, which is never an alias.
pub fn Outline.import_span(self, site: Site) -> Span {
  @span(if @kind(site) == :imported { @source_of(site) } else { site })
}

// Returns where the top level's module imports start and end, or none if no scope has any. They're
// its last declarations.
pub inline fn Outline.top_module_imports(self) -> (Site, Site)? {
  if @module_flags.width() == 0 { return none }

  (first, end) = @declarations_in(0)
  others = Int(end - first).partition_point(at => not @is_import(first + u32(at)))
  (first + u32(others), end)
}

// Returns the declarations from `first` on that are module imports, in order.
pub inline fn Outline.module_imports_from(self, first: Site) -> List<Site> {
  var sites = List<Site>()
  flags = @module_flags.without_first(first - @first_declaration)
  flags.find_all(@block, @first_imported - first, is_module_bit, u32.max_value(), edit sites)
  for edit site in sites { site += first }
  sites
}

pub inline fn Outline.export_hash(self, at: u32) -> u32 { @export_hashes.get(@block, at) }

pub inline fn Outline.export_name(self, at: u32) -> [u8] { @name(@export_names.get(@block, at)) }

pub inline fn Outline.export_site(self, at: u32) -> Site { @export_sites.get(@block, at) }

// Returns the position of the first export that has this name.
inline fn Outline.first_export(self, name: Word) -> u32? {
  claim @is_next_export(name, 0, result)

  @prefetch(@export_hashes.start(), @link_files.start())
  @prefetch(@name_bounds.start(), @text.start())
  first = if @export_count > few_exports {
    @export_hashes.lower_bound(@block, 0, @export_count, name.hash)
  } else {
    0
  }

  @next_export(name, first)
}

// Does the same for the exports from `first` on.
inline fn Outline.next_export(self, name: Word, first: u32) -> u32? {
  claim @is_next_export(name, first, result)

  is_sorted = @export_count > few_exports
  for at in first..@export_count {
    hash = @export_hash(at)
    if hash == name.hash {
      if @export_name(at) == name.text { return at }
    } else if is_sorted and hash > name.hash {
      break
    }
  }

  none
}

spec fn Outline.is_next_export(self, name: Word, first: Int, found: u32?) -> Bool {
  (if found is some(at) {
    first <= at < @export_count and @export_at(at).is_named(name)
  } else {
    true
  })
    and every passed in first..Int(found else @export_count) {
      not @export_at(passed).is_named(name)
    }
}

// Goes through the declarations and imports that the file exports under this name.
pub inline fn Outline.exports_named(self, name: Word) -> NamedExports {
  NamedExports { outline: self, name, at: @first_export(name) }
}

// `at` is the position of the next one.
pub type NamedExports { outline: read Outline, name: Word, at: u32? }

pub NamedExports is Iterator {
  inline fn next(edit self) -> Site? {
    at = try @at
    site = @outline.export_site(at)
    @at = @outline.next_export(@name, at + 1)
    site
  }
}

pub spec fn NamedExports.turns_left(self) -> Int {
  if @at is some(at) { max(@outline.export_count - at, 1) } else { 0 }
}

// Adds an item to `found` for each export of the name.
pub inline fn Outline.add_exports<T: Plain + Equal>(
  self,
  name: Word,
  edit found: List<T>,
  item_of: fn(Site) -> T,
) {
  claim every item: T {
    found.has(item)
      == ((old found).has(item)
        or any site: Site { @exports_site(name, site) and item_of(site) == item })
  }

  var rest = @exports_named(name)
  while rest.next() is some(site) {
    decreases rest.turns_left()
    invariant if rest.at is some(at) { at < @export_count and @export_at(at).is_named(name) }
    invariant every item: T {
      found.has(item)
        == ((old found).has(item) or any done: Site {
          @exports_among(rest.at else @export_count, name, done) and item_of(done) == item
        })
    }

    found.push(item_of(site))
    prove @exports_among(rest.at else @export_count, name, site)
  }
}

pub fn Outline.exports(self, name: Word) -> Bool {
  claim result == @has_export(name)

  @first_export(name) is not none
}
