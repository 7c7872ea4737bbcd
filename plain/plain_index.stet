// A second index, which gives all the same answers by plain, slow code. It shares none of index/,
// and the tests compare the two, so each new rule has to be written here too.

import ../answers { Conflict, Location, QueryError, Reference, RenamePlan, Resolution }
import ../facts { BadParent, Scope, Span, check_nesting }
import ./ids { FileId }
import ./interner { Interner }
import ./outline { Outline, Site, each_once }
import ./references { find_references }
import ./rename { plan_rename }
import ./resolver { BindingId, Resolver }
import ./unused { find_unused_imports }

// The names in a project's files, and what they mean.
pub type PlainIndex { paths: Interner, names: Interner, resolver: Resolver }

// Returns an index with no files, which may spend about 256 MiB on remembering lookups.
pub fn PlainIndex.new() -> PlainIndex { PlainIndex.with_cache_limit(256 << 20) }

// Returns an index with no files. When its remembered lookups take more than about `max_bytes`, it
// forgets them, which costs time and changes no answer.
pub fn PlainIndex.with_cache_limit(max_bytes: Size) -> PlainIndex {
  PlainIndex { paths: Interner(), names: Interner(), resolver: Resolver(max_bytes) }
}

// Adds a file, or replaces the one at that path. If it fails, the index is unchanged.
pub fn PlainIndex.set_file(edit self, path: Str, scopes: [Scope]) fails BadParent {
  claim fails == any at, scope in scopes {
    if at == 0 { scope.parent is not none } else { (scope.parent else at) >= at }
  }

  claim if fails { identical(self, old self) }

  check_nesting(scopes)

  file = FileId(@paths.intern(path))
  outline = Outline(scopes, edit @paths, edit @names)

  // An imported path keeps its number while its file is missing, so the import works once it's
  // added.
  var paths = outline.imported_files()
  paths.add(u32(file))
  @paths.set_mentions(file, paths)
  @names.set_mentions(file, outline.mentioned_names())
  @resolver.put(file, outline)
}

// Removes a file, and returns whether it was there.
pub fn PlainIndex.remove_file(edit self, path: Str) -> Bool {
  file = @find_file(path) else return false
  @resolver.remove(file)
  @names.set_mentions(file, Set())
  @paths.set_mentions(file, Set())
  true
}

// Returns the declaration of the name that's at this offset, or that ends there.
pub fn PlainIndex.definition_at(edit self, path: Str, offset: u32) -> Resolution fails QueryError {
  (file, site) = @site_at(path, offset)
  declarations = @resolver.resolve(file, site, :declarations)
  @resolution(declarations)
}

// Returns every use and import of the symbol at this offset, including those through an alias.
pub fn PlainIndex.uses_at(edit self, path: Str, offset: u32) -> List<Reference> fails QueryError {
  (file, site) = @site_at(path, offset)
  target = only_symbol(@resolver.resolve(file, site, :declarations))
  matches = find_references(@resolver, @names, target)
  var references = matches.map(found => Reference {
    location: @site_location(found.file, found.site),
    is_import: found.site is :source(_),
    is_ambiguous: found.is_ambiguous,
  })

  references.sort_by(found => (found.location.order(), found.is_import, found.is_ambiguous))
  each_once(references)
}

// Returns the span of each import that no use in the file needs. A re-export is never unused.
pub fn PlainIndex.unused_imports(edit self, path: Str) -> List<Span> fails QueryError {
  file = @find_file(path) else fail QueryError.unknown_file
  find_unused_imports(edit @resolver, file)
}

// Plans a rename of the declaration or the alias that gives the name at this offset its spelling.
// It changes no file: the caller makes the edits, and then passes on the files as usual.
pub fn PlainIndex.rename_at(edit self, path: Str, offset: u32, new_name: Str) -> RenamePlan
    fails QueryError {
  (file, site) = @site_at(path, offset)
  origins = @resolver.resolve(file, site, :origins)
  target = only_symbol(origins.filter(id => @resolver.binding(id).chooses_its_name()))
  rename = plan_rename(edit @resolver, @names, target, new_name)

  var edits = List<Location>()
  for edited_file, sites in rename.edits {
    for edited in sites { edits.push(@site_location(edited_file, edited)) }
  }

  edits.sort_by(location => location.order())
  edits.dedup()  // One word can be several sites, as in a macro's argument.

  var conflicts = rename.clashes.map(clash => Conflict {
    kind: clash.kind,
    location: @site_location(clash.file, clash.site),
    would_mean: @resolution(clash.would_mean),
  })

  conflicts.sort_by(conflict => (conflict.location.order(), Int(conflict.kind)))
  RenamePlan { edits, conflicts: each_once(conflicts) }
}

fn PlainIndex.find_file(self, path: Str) -> FileId? {
  file = FileId(try @paths.find(path))
  if @resolver.has(file) { file } else { none }
}

fn PlainIndex.site_at(self, path: Str, offset: u32) -> (FileId, Site) fails QueryError {
  file = @find_file(path) else fail QueryError.unknown_file
  site = @resolver.outline(file).site_at(offset) else fail QueryError.no_name_here
  (file, site)
}

fn only_symbol(candidates: [BindingId]) -> BindingId fails QueryError {
  match candidates {
    [] => fail QueryError.unresolved_name
    [only] => only
    else => fail QueryError.ambiguous_name
  }
}

fn PlainIndex.site_location(self, file: FileId, site: Site) -> Location {
  Location(@paths.word(u32(file)), @resolver.outline(file).span(site))
}

fn PlainIndex.resolution(self, declarations: [BindingId]) -> Resolution {
  var locations = declarations.map(id => @site_location(id.file, :binding(id.at)))
  locations.sort_by(location => location.order())
  match locations {
    [] => :unresolved
    [only] => :found(only)
    else => :ambiguous(locations)
  }
}
