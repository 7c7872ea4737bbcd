// An index of declarations, scopes and imports that keeps name lookups current as files change.

import ./answers { CacheStats, QueryError, Reference, RenamePlan, Resolution }
import ./facts { BadParent, Scope, Span, check_nesting }
import ./index/lookups { Lookups }
import ./index/outline { Site }
import ./index/paths { FileId, Paths }
import ./index/project { BindingId, Project }
import ./index/references { find_references, is_true_reference }
import ./index/rename { plan_rename }
import ./index/repeats { may_repeat_a_binding, without_repeated_bindings }
import ./index/resolver { Depth, resolve }
import ./index/rules { Query }
import ./index/truth { Truth }
import ./index/unused { find_unused_imports }
import ./index/words { Hasher }

// The names in a project's files, and what they mean.
pub type Index { paths: Paths, project: Project, lookups: Lookups }
  // What's remembered is about these very files, so that it can't be stale.
  claim @lookups.is_for(@project)

// Returns an index with no files, which may spend about 256 MiB on remembering lookups.
export fn Index.new() -> Index { Index.with_cache_limit(256 << 20) }

// Returns an index with no files. When its remembered lookups take more than about `max_bytes`, it
// forgets them, which costs time and changes no answer.
export fn Index.with_cache_limit(max_bytes: Size) -> Index {
  Index.with_hasher(Hasher(), max_bytes)
}

// The tests use this to make hashes collide.
pub fn Index.with_hasher(hasher: Hasher, max_cache_bytes: Size) -> Index {
  project = Project(hasher)
  lookups = Lookups(project, max_cache_bytes)
  Index { paths: Paths(), project, lookups }
}

// Adds a file, or replaces the one at that path. If it fails, the index is unchanged.
export fn Index.set_file(edit self, path: Str, scopes: [Scope]) fails BadParent {
  claim fails == any at, scope in scopes {
    if at == 0 { scope.parent is not none } else { (scope.parent else at) >= at }
  }

  claim if fails { identical(self, old self) }

  check_nesting(scopes)

  change = if may_repeat_a_binding(scopes) {
    @project.set(path, without_repeated_bindings(scopes), edit @paths)
  } else {
    @project.set(path, scopes, edit @paths)
  }

  @lookups.follow_edit(@project, change)
}

// Removes a file, and returns whether it was there.
export fn Index.remove_file(edit self, path: Str) -> Bool {
  file = @find_file(path) else return false
  change = @project.remove(file, edit @paths)
  @lookups.follow_edit(@project, change)
  true
}

// Returns the declaration of the name that's at this offset, or that ends there.
export fn Index.definition_at(edit self, path: Str, offset: u32) -> Resolution fails QueryError {
  claim if (old self).site_at(path, offset) returns (file, site) {
    succeeds and @answers(Query { project: @project, file, site, depth: :declarations }, result)
  }

  claim identical(@project, old @project)
  claim terminates

  (file, site) = @site_at(path, offset)
  declarations = resolve(@project, edit @lookups, file, site, :declarations)
  spec query = Query { project: @project, file, site, depth: :declarations }
  prove if declarations.size > 1 {
    query.means(declarations[0])
      and query.means(declarations[1])
      and declarations[0] != declarations[1]
  }

  prove query.is_ambiguous() == (declarations.size > 1)
  @project.resolution(@paths, declarations)
}

// Whether the resolution has just the declarations that the name means, and is ambiguous just if
// there's more than one.
spec fn Index.answers(self, query: Query, resolution: Resolution) -> Bool {
  locations = resolution.locations()
  (every id: BindingId {
    not query.means(id) or any location in locations { @project.locates(@paths, id, location) }
  })
    and (every location in locations {
      any id: BindingId { query.means(id) and @project.locates(@paths, id, location) }
    })
    and (resolution is :ambiguous(_)) == query.is_ambiguous()
}

// Returns every use, member and import that leads to the symbol at this offset, even by an alias.
export fn Index.uses_at(edit self, path: Str, offset: u32) -> List<Reference> fails QueryError {
  // It never picks one of an ambiguous name's declarations, or refuses a name that has just one.
  claim if (old self).site_at(path, offset) returns (file, site) {
    succeeds == Query { project: @project, file, site, depth: :declarations }.has_one_meaning()
  }

  // Each reference leads to the symbol. That's only tested for a member that comes after rival
  // modules, and so is that none is left out.
  claim if succeeds and (old self).site_at(path, offset) returns (file, site) {
    any target: BindingId {
      Query { project: @project, file, site, depth: :declarations }.means(target)
        and every reference in result {
          is_true_reference(reference, Truth { project: @project, target }, @paths)
        }
    }
  }

  claim identical(@project, old @project)
  claim terminates

  (file, site) = @site_at(path, offset)
  target = only_symbol(@project, edit @lookups, file, site, :declarations)
  find_references(@project, edit @paths, target)
}

// Returns the span of each import that no use in the file needs. A member needs none, a re-export
// is never unused, and a span that several imports share is only returned if none of them is
// needed. A wildcard that leads to a file outside the index is needed while a name that nothing
// supplies can see it. A named import isn't needed if a wildcard in its scope finds the same one
// declaration, so long as deleting it, alone or with any of these spans, changes no name's meaning
// and leads no name to a broken import that it doesn't reach now.
export fn Index.unused_imports(edit self, path: Str) -> List<Span> fails QueryError {
  file = @find_file(path) else fail QueryError.unknown_file
  find_unused_imports(@project, edit @lookups, file)
}

// Plans a rename of the declaration or the alias that gives the name at this offset its spelling.
// It changes no file: the caller makes the edits, and then passes on the files as usual.
export fn Index.rename_at(edit self, path: Str, offset: u32, new_name: Str) -> RenamePlan
    fails QueryError {
  // It makes a plan just if one declaration or alias gives the name its spelling.
  claim if (old self).site_at(path, offset) returns (file, site) {
    succeeds == Query { project: @project, file, site, depth: :origins }.has_one_meaning()
  }

  claim identical(@project, old @project)
  claim terminates

  (file, site) = @site_at(path, offset)
  target = only_symbol(@project, edit @lookups, file, site, :origins)
  plan_rename(@project, edit @paths, target, new_name)
}

// Shows how well lookups are being remembered.
export fn Index.cache_stats(self) -> CacheStats {
  CacheStats { searches: @lookups.searches, bytes: @lookups.bytes() }
}

fn Index.find_file(self, path: Str) -> FileId? {
  file = try @paths.find(@project.hasher.word(path))
  if @project.outline(file).is_missing() { none } else { file }
}

fn Index.site_at(self, path: Str, offset: u32) -> (FileId, Site) fails QueryError {
  file = @find_file(path) else fail QueryError.unknown_file
  site = @project.outline(file).site_at(offset) else fail QueryError.no_name_here
  (file, site)
}

fn only_symbol(
  project: Project,
  edit lookups: Lookups,
  file: FileId,
  site: Site,
  depth: Depth,
) -> BindingId fails QueryError {
  spec query = Query { project, file, site, depth }

  proved require lookups.is_for(project)
  claim succeeds == query.has_one_meaning()
  claim if succeeds { query.means(result) }

  candidates = resolve(project, edit lookups, file, site, depth)
  prove if candidates.size > 0 { query.means(candidates[0]) }
  match candidates {
    [] => fail QueryError.unresolved_name
    [only] => only
    else => {
      prove query.means(candidates[0])
        and query.means(candidates[1])
        and candidates[0] != candidates[1]
      fail QueryError.ambiguous_name
    }
  }
}
