// A slow, plain version of the index, which works out every answer afresh from the caller's facts.
// It shares none of the index's code.

import ../answers { Location, Reference, Resolution }
import ../facts { Import, Member, Scope, Span, Use }

pub data Model { files: Map<Text, List<Scope>> = Map(), view: View = View {} }

// What counts as a meaning. By default, that's each declaration, at its own location.
pub data View {
  // A broken import counts too.
  has_broken_imports: Bool = false,
  // An alias stands for itself, and isn't followed.
  stops_at_aliases: Bool = false,
  // Each path also has what tells apart the meanings at one span.
  tells_apart: Bool = false,
  // Only a module import counts, and has the path that it imports.
  has_only_modules: Bool = false,
}

pub fn Model.with_broken_imports(self) -> Model {
  @seen_as(View { ..@view, has_broken_imports: true })
}

pub fn Model.told_apart(self) -> Model { @seen_as(View { ..@view, tells_apart: true }) }

// A name's origins are what decides its spelling.
pub fn Model.as_origins(self) -> Model {
  @seen_as(View { ..@view, has_broken_imports: true, stops_at_aliases: true })
}

fn Model.seen_as(self, view: View) -> Model { Model { ..self, view } }

pub type Role = declaration | use | member | import_source | alias

// A name as it's written in a file, with the declarations that it leads to.
pub data Word { location: Location, name: Text, role: Role, meanings: List<Location> }

// The (path, name) pairs that are being imported further up the call stack.
type Trail = List<(Text, Text)>

pub fn Model.words(self) -> List<Word> {
  var words = List<Word>()
  as_modules = @seen_as(View { has_only_modules: true })
  for path, scopes in @files {
    for at, scope in scopes {
      for declaration in scope.declarations {
        location = Location(path, declaration.span)
        words.push(word(location, declaration.name, :declaration, [location]))
      }

      for whole in scope.module_imports {
        location = Location(path, whole.span)
        words.push(word(location, whole.name, :declaration, [location]))
      }

      for named in scope.imports {
        meanings = @imported(named.path, named.name, []) else []
        words.push(word(Location(path, named.span), named.name, :import_source, meanings))
        if named.alias is some(alias) {
          location = Location(path, alias.span)
          words.push(word(location, alias.name, :alias, @through_import(path, scope, named, [])))
        }
      }

      for use in first_names(scope) {
        words.push(word(Location(path, use.span), use.name, :use, @visible(path, at, use.name)))
      }

      for use in scope.qualified_uses {
        var modules = as_modules.visible(path, at, use.name)
        for Member { name, span } in use.members {
          words.push(word(Location(path, span), name, :member, @member_of(modules, name)))
          modules = as_modules.member_of(modules, name)
        }
      }
    }
  }

  words.sorted_by(each_word => (each_word.location.path[..], each_word.location.span.start))
}

// Returns the plain uses, and the first name of each qualified one.
pub fn first_names(scope: Scope) -> List<Use> {
  scope.uses + scope.qualified_uses.map(use => Use { name: use.name, span: use.span })
}

pub fn Model.visible(self, path: Str, at: Size, name: Str) -> List<Location> {
  deciding = @deciding_scope(path, at, name) else return []
  @in_scope(path, @files[path][deciding], name, false, []) else []
}

// Returns all that importing the name from these modules gets.
fn Model.member_of(self, modules: [Location], name: Str) -> List<Location> {
  modules.flat_map(from => @imported(from.path, name, []) else [])
}

fn word(location: Location, name: Str, role: Role, found: [Location]) -> Word {
  var meanings = found.sorted_by(meaning => (meaning.path[..], meaning.span.start))
  meanings.dedup()
  Word { location, name, role, meanings }
}

pub fn Word.resolution(self) -> Resolution {
  if @meanings.size > 1 { return :ambiguous(@meanings) }
  if @meanings.first() is some(only) { :found(only) } else { :unresolved }
}

pub fn references_to(declaration: Location, words: [Word]) -> List<Reference> {
  words
    .filter(
      found => found.role is :use | :member | :import_source and found.meanings.has(declaration)
    )
    .map(found => Reference {
      location: found.location,
      is_import: found.role == :import_source,
      is_ambiguous: found.meanings.size > 1,
    })
}

// A named import, with the position of its scope.
pub type ScopedImport = (Size, Import)

pub fn Model.unused_imports(self, path: Str) -> List<Span> {
  (exact, real) = (@told_apart(), @told_apart().with_broken_imports())
  var covered = @covered_imports(path)
  loop {
    spans = @unused_along_with(path, covered)
    harmless = covered.filter(((at, named)) => {
      (own, before) = (
        exact.through_import(path, @files[path][at], named, [])[0],
        real.visible(path, at, named.name),
      )
      others = spans.filter(span => span != named.span and @may_give(path, span, at, named.name))
      not spans.has(named.span) or subsets(others).all(chosen => {
        after = real.without_imports(path, chosen + [named.span]).visible(path, at, named.name)
        after.has(own) and after.all(found => before.has(found))
      })
    })

    if harmless == covered { return spans }
    covered = harmless
  }
}

// Whether an import at this span has the name, in this scope or one around it. There would be too
// many choices if the other spans were tried too.
fn Model.may_give(self, path: Str, span: Span, at: Size, name: Str) -> Bool {
  scope = @files[path][at]
  scope.imports.any(named => named.span == span and local_name(named) == name)
    or scope.module_imports.any(whole => whole.span == span and whole.name == name)
    or scope.wildcards.any(
      wildcard => wildcard.span == span and @imported(wildcard.path, name, []) is not none
    )
    or (scope.parent is some(parent) and @may_give(path, span, parent, name))
}

pub fn subsets(spans: [Span]) -> List<List<Span>> {
  var all: List<List<Span>> = [[]]
  for span in spans { all += all.map(others => others + [span]) }
  all
}

pub fn Model.covered_imports(self, path: Str) -> List<ScopedImport> {
  exact = @told_apart()
  var covered = List<ScopedImport>()
  for at, scope in @files[path] {
    for named in scope.imports {
      found = Set.of(exact.through_import(path, scope, named, []))
      if named.alias is none
          and found.size == 1
          and scope.wildcards.any(
            wildcard => Set.of(exact.imported(wildcard.path, named.name, []) else []) == found
          ) {
        covered.push((at, named))
      }
    }
  }

  covered
}

pub fn Model.without_imports(self, path: Str, spans: [Span]) -> Model {
  var model = copy self
  for edit scope in model.files[path] {
    scope.module_imports.retain(whole => not spans.has(whole.span))
    scope.imports.retain(named => not spans.has(named.span))
    scope.wildcards.retain(wildcard => not spans.has(wildcard.span))
  }

  model
}

// Returns the unused imports, if a use is no reason to keep one of these.
pub fn Model.unused_along_with(self, path: Str, covered: [ScopedImport]) -> List<Span> {
  var is_needed = Map<Span, Bool>()
  for at, scope in @files[path] {
    needed = @names_decided_by(path, at)
    is_in_doubt = not @unsupplied_uses(path, at).is_empty()
    for named in scope.imports {
      is_re_export = at == 0 and named.is_exported
      is_used = needed.has(local_name(named)) and not covered.has((at, named))
      is_needed.get_or_insert(named.span, false) |= is_re_export or is_used
    }

    for whole in scope.module_imports {
      is_re_export = at == 0 and whole.is_exported
      is_needed.get_or_insert(whole.span, false) |= is_re_export or needed.has(whole.name)
    }

    own = scope.declarations.map(declaration => declaration.name)
      + scope.module_imports.map(whole => whole.name)
      + scope.imports.map(local_name)
    for wildcard in scope.wildcards {
      is_re_export = at == 0 and wildcard.is_exported
      supplies =
        needed.any(name => not own.has(name) and @imported(wildcard.path, name, []) is not none)
      may_supply = is_in_doubt and @is_open(wildcard.path, [])
      is_needed.get_or_insert(wildcard.span, false) |= is_re_export or supplies or may_supply
    }
  }

  is_needed.keys().filter(span => not is_needed[span]).sorted_by(span => (span.start, span.end))
}

// Returns the names of the uses that get their meaning from this scope.
fn Model.names_decided_by(self, path: Str, deciding: Size) -> List<Text> {
  var names = List<Text>()
  for at, scope in @files[path] {
    for use in first_names(scope) {
      if @deciding_scope(path, at, use.name) == deciding { names.push(use.name) }
    }
  }

  names
}

// Returns the uses in this scope, or inside it, that get their name from nothing at all.
pub fn Model.unsupplied_uses(self, path: Str, outer: Size) -> List<Location> {
  var found = first_names(@files[path][outer])
    .filter(use => @deciding_scope(path, outer, use.name) is none)
    .map(use => Location(path, use.span))
  for at, scope in @files[path] {
    if scope.parent == outer { found.append(@unsupplied_uses(path, at)) }
  }

  found
}

// Whether the file is missing, or its wildcard re-exports lead to one that is.
fn Model.is_open(self, path: Str, passed: List<Text>) -> Bool {
  scopes = @files.get(path) else return true
  top = scopes.first() else return false
  step: Text = path
  not passed.has(step)
    and top.wildcards.any(next => next.is_exported and @is_open(next.path, passed + [step]))
}

fn local_name(named: Import) -> Text {
  if named.alias is some(alias) { alias.name } else { named.name }
}

// Returns the nearest scope, from this one outward, that has the name.
fn Model.deciding_scope(self, path: Str, at: Size, name: Str) -> Size? {
  scope = @files[path][at]
  if @in_scope(path, scope, name, false, []) is not none { return at }
  @deciding_scope(path, try scope.parent, name)
}

// Returns none if the file doesn't export the name, and an empty list if that leads nowhere.
fn Model.imported(self, path: Str, name: Str, trail: Trail) -> List<Location>? {
  top = try (try @files.get(path)).first()
  step: (Text, Text) = (path, name)
  if trail.has(step) { return none }
  @in_scope(path, top, name, true, trail + [step])
}

fn Model.through_import(
  self,
  path: Str,
  scope: Scope,
  named: Import,
  trail: Trail,
) -> List<Location> {
  if @view.stops_at_aliases and named.alias is some(alias) { return [Location(path, alias.span)] }

  if @view.has_broken_imports and @seen_as(View {}).imported(named.path, named.name, []) is none {
    alias: Text = if named.alias is some(it) { "{it.name} at {it.span}" } else { "" }
    return [Location(@home(path, scope, "from {named.path} {named.name} {alias}"), named.span)]
  }

  @imported(named.path, named.name, trail) else []
}

// Returns the path that a declaration has in this view.
fn Model.home(self, path: Str, scope: Scope, written: Str) -> Text {
  if not @view.tells_apart { return path }
  if scope.parent is none { "{path}: {written}" } else { "{path}, further in: {written}" }
}

fn Model.in_scope(
  self,
  path: Str,
  scope: Scope,
  name: Str,
  is_from_outside: Bool,
  trail: Trail,
) -> List<Location>? {
  var found = List<List<Location>>()
  for declaration in scope.declarations {
    if declaration.name == name and (declaration.is_exported or not is_from_outside) {
      home = @home(path, scope, "def {name}")
      found.push(if @view.has_only_modules { [] } else { [Location(home, declaration.span)] })
    }
  }

  for whole in scope.module_imports {
    if whole.name == name and (whole.is_exported or not is_from_outside) {
      home = @home(path, scope, "import {whole.path} as {name}")
      found.push([Location(if @view.has_only_modules { whole.path } else { home }, whole.span)])
    }
  }

  for named in scope.imports {
    if local_name(named) == name and (named.is_exported or not is_from_outside) {
      found.push(@through_import(path, scope, named, trail))
    }
  }

  if found.is_empty() {
    for wildcard in scope.wildcards {
      if is_from_outside and not wildcard.is_exported { continue }
      if @imported(wildcard.path, name, trail) is some(locations) { found.push(locations) }
    }
  }

  if found.is_empty() { none } else { found.flat_map(locations => locations) }
}
