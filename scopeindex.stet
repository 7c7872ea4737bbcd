// An index of declarations, scopes and imports that keeps name lookups current as files change.

import ./answers { CacheStats, QueryError, Reference, RenamePlan, Resolution }
import ./facts { BadParent, Scope, Span, check_nesting }
import ./plain/plain_index { PlainIndex }

// The names in a project's files, and what they mean.
pub type Index { plain: PlainIndex }

// Returns an index with no files, which may spend about 256 MiB on remembering lookups.
export fn Index.new() -> Index { Index.with_cache_limit(256 << 20) }

// Returns an index with no files. When its remembered lookups take more than about `max_bytes`, it
// forgets them, which costs time and changes no answer.
export fn Index.with_cache_limit(max_bytes: Size) -> Index {
  Index { plain: PlainIndex.with_cache_limit(max_bytes) }
}

// Adds a file, or replaces the one at that path. If it fails, the index is unchanged.
export fn Index.set_file(edit self, path: Str, scopes: [Scope]) fails BadParent {
  claim fails == any at, scope in scopes {
    if at == 0 { scope.parent is not none } else { (scope.parent else at) >= at }
  }

  claim if fails { identical(self, old self) }

  check_nesting(scopes)

  @plain.set_file(path, scopes)
}

// Removes a file, and returns whether it was there.
export fn Index.remove_file(edit self, path: Str) -> Bool { @plain.remove_file(path) }

// Returns the declaration of the name that's at this offset, or that ends there.
export fn Index.definition_at(edit self, path: Str, offset: u32) -> Resolution fails QueryError {
  @plain.definition_at(path, offset)
}

// Returns every use and import of the symbol at this offset, including those through an alias.
export fn Index.uses_at(edit self, path: Str, offset: u32) -> List<Reference> fails QueryError {
  @plain.uses_at(path, offset)
}

// Returns the span of each import that no use in the file needs. A re-export is never unused.
export fn Index.unused_imports(edit self, path: Str) -> List<Span> fails QueryError {
  @plain.unused_imports(path)
}

// Plans a rename of the declaration or the alias that gives the name at this offset its spelling.
// It changes no file: the caller makes the edits, and then passes on the files as usual.
export fn Index.rename_at(edit self, path: Str, offset: u32, new_name: Str) -> RenamePlan
    fails QueryError {
  @plain.rename_at(path, offset, new_name)
}

// Shows how well lookups are being remembered.
export fn Index.cache_stats(self) -> CacheStats { @plain.cache_stats() }
