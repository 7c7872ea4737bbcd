// One file, with numbers in place of its words, and with all that can be worked out about its names
// without looking at another file.

import ../facts
import ../facts { Span }
import ./exports { Interface }
import ./ids { FileId, Name }
import ./interner { Interner }

// A declaration or a named import, either of which gives a name a meaning in a scope.
pub data Binding {
  name: Name,
  span: Span,
  scope: u32,
  is_exported: Bool,
  source: Source? = none,       // A declaration has none.
  module_file: FileId? = none,  // A module import is a declaration that has one.
  // The previous binding of this name in the same scope, or else the nearest one in an outer scope.
  previous: u32? = none,
}

// What an import asks for. Without an alias, its name and span are also the binding's.
pub data Source { file: FileId, name: Name, span: Span, has_alias: Bool }

pub data Wildcard { file: FileId, span: Span, scope: u32, is_exported: Bool }

pub data Use {
  name: Name,
  span: Span,
  scope: u32,
  // The last binding of this name in the nearest scope that has one.
  nearest: u32? = none,
}

// Its qualifier is a use or an earlier member, and `use` is the one that they all follow.
pub data Member { name: Name, span: Span, qualifier: Site, use: u32 }

// A scope's bindings, wildcards and uses are next to each other in the outline's lists.
data Scope {
  parent: u32?,
  bindings: Run,
  wildcards: Run,
  uses: Run,
  // This scope if it has wildcards, or else the nearest one around it that does.
  wildcard_scope: u32?,
}

data Run { start: u32, end: u32 }

// A place where a name is written, by its position in one of the outline's lists. An import
// is both a binding and a source.
pub type Site = use(u32) | source(u32) | member(u32) | binding(u32)

pub type Outline {
  scopes: List<Scope> = [],
  pub readonly bindings: List<Binding> = [],
  pub readonly wildcards: List<Wildcard> = [],
  pub readonly uses: List<Use> = [],
  pub readonly members: List<Member> = [],
  pub readonly exported: Map<Name, List<u32>> = Map(),
}

// The scopes have passed `check_nesting`.
pub fn Outline.new(scopes: [facts.Scope], edit paths: Interner, edit names: Interner) -> Outline {
  var outline = Outline {}
  for scope in scopes { outline.add_scope(scope, edit paths, edit names) }
  outline.link()
  outline.list_exports()
  outline
}

fn Outline.add_scope(edit self, given: facts.Scope, edit paths: Interner, edit names: Interner) {
  scope = u32(@scopes.size)
  is_top = scope == 0
  first_binding = u32(@bindings.size)
  first_wildcard = u32(@wildcards.size)
  first_use = u32(@uses.size)

  declarations = given.declarations.map(one => facts.Declaration { ..one, is_exported: true })
  for declaration in each_once(declarations) {
    @bindings.push(Binding {
      name: Name(names.intern(declaration.name)),
      span: declaration.span,
      scope,
      is_exported: is_top and given.declarations.has(declaration),
    })
  }

  modules = given.module_imports.map(one => facts.ModuleImport { ..one, is_exported: true })
  for whole in each_once(modules) {
    @bindings.push(Binding {
      name: Name(names.intern(whole.name)),
      span: whole.span,
      scope,
      is_exported: is_top and given.module_imports.has(whole),
      module_file: FileId(paths.intern(whole.path)),
    })
  }

  for named in each_once(given.imports.map(one => facts.Import { ..one, is_exported: true })) {
    source = Source {
      file: FileId(paths.intern(named.path)),
      name: Name(names.intern(named.name)),
      span: named.span,
      has_alias: named.alias is not none,
    }

    (name, span) = match named.alias {
      some(alias) => (Name(names.intern(alias.name)), alias.span)
      none => (source.name, source.span)
    }

    is_exported = is_top and given.imports.has(named)
    @bindings.push(Binding { name, span, scope, is_exported, source })
  }

  for wildcard in each_once(given.wildcards) {
    @wildcards.push(Wildcard {
      file: FileId(paths.intern(wildcard.path)),
      span: wildcard.span,
      scope,
      is_exported: is_top and wildcard.is_exported,
    })
  }

  for use in each_once(given.uses) {
    @uses.push(Use { name: Name(names.intern(use.name)), span: use.span, scope })
  }

  for qualified in each_once(given.qualified_uses) {
    use = u32(@uses.size)
    @uses.push(Use { name: Name(names.intern(qualified.name)), span: qualified.span, scope })
    var qualifier = Site.use(use)
    for facts.Member { name, span } in qualified.members {
      @members.push(Member { name: Name(names.intern(name)), span, qualifier, use })
      qualifier = :member(u32(@members.size - 1))
    }
  }

  parent = given.parent.map(at => u32(at))
  @scopes.push(Scope {
    parent,
    bindings: Run { start: first_binding, end: u32(@bindings.size) },
    wildcards: Run { start: first_wildcard, end: u32(@wildcards.size) },
    uses: Run { start: first_use, end: u32(@uses.size) },
    wildcard_scope: if given.wildcards.is_empty() { @wildcard_scope(parent) } else { scope },
  })
}

// Keeps the first of the items that are alike.
pub fn each_once<T: Equal + Copy>(items: [T]) -> List<T> {
  var kept = List<T>()
  for item in items { kept.push_unique(item) }
  kept
}

fn Outline.wildcard_scope(self, scope: u32?) -> u32? { @scopes[try scope].wildcard_scope }

pub fn Outline.parent(self, scope: u32) -> u32? { @scopes[scope].parent }

// Returns a copy with another name at these sites. Everything keeps its position.
pub fn Outline.renamed(self, sites: [Site], name: Name) -> Outline {
  var outline = Outline { ..self, exported: Map() }
  for site in sites {
    if @binding_spelled_at(site) is some(at) { outline.bindings[at].name = name }
    match site {
      :use(at) => outline.uses[at].name = name
      :source(at) => outline.bindings[at].source = Source { ..@source(at), name }
      :member(at) => outline.members[at].name = name
      :binding(_) => {}
    }
  }

  outline.link()
  outline.list_exports()
  outline
}

// Returns the binding whose name is written at this site, if there is one.
pub fn Outline.binding_spelled_at(self, site: Site) -> u32? {
  match site {
    :use(_) | :member(_) => none
    :source(at) => if @source(at).has_alias { none } else { at }
    :binding(at) => at
  }
}

fn Outline.list_exports(edit self) {
  for at, binding in @bindings {
    if binding.is_exported { @exported.get_or_insert(binding.name, []).push(u32(at)) }
  }
}

type Visit = enter(u32) | leave(u32)

// Links each use to its nearest binding. One walk of the tree does them all, since searching
// outward from each use would be slow where thousands of `let`s nest.
fn Outline.link(edit self) {
  if @scopes.is_empty() { return }

  var children = List.filled(@scopes.size, List<u32>())
  for at, scope in @scopes {
    if scope.parent is some(parent) { children[parent].push(u32(at)) }
  }

  var visible = Map<Name, u32>(), pending: List<Visit> = [:enter(0)]
  while pending.pop() is some(visit) {
    match visit {
      :enter(scope) => {
        @enter(scope, edit visible)
        pending.push(:leave(scope))
        for child in children[scope] { pending.push(:enter(child)) }
      }
      :leave(scope) => @leave(scope, edit visible)
    }
  }
}

fn Outline.enter(edit self, scope: u32, edit visible: Map<Name, u32>) {
  Scope { bindings, uses, .. } = @scopes[scope]
  for at in bindings.start..bindings.end {
    edit binding = @bindings[at]
    binding.previous = visible.put(binding.name, at)
  }

  for edit use in @uses[uses.start..uses.end] { use.nearest = visible.get(use.name) }
}

fn Outline.leave(self, scope: u32, edit visible: Map<Name, u32>) {
  run = @scopes[scope].bindings
  for binding in reverse @bindings[run.start..run.end] {
    if binding.previous is some(previous) {
      visible[binding.name] = previous
    } else {
      visible.swap_remove(binding.name)
    }
  }
}

// Returns the bindings of the use's name in the nearest scope that has any.
pub fn Outline.nearest_bindings(self, use: Use) -> List<u32> {
  last = use.nearest else return []
  var found: List<u32> = [last], at = last
  while @bindings[at].previous is some(previous) {
    if @bindings[previous].scope != @bindings[last].scope { break }
    found.push(previous)
    at = previous
  }

  found
}

// Returns the wildcards that a use gets its name from, given a way to ask whether a file exports
// that name. There are none if a binding is as near as they are.
pub fn Outline.supplying_wildcards(self, use: Use, exports_name: fn(FileId) -> Bool) -> List<u32> {
  var supplying = List<u32>(), next = @wildcard_scope(use.scope)
  while supplying.is_empty() and next is some(scope) {
    // Both scopes enclose the use, so the one that's earlier in the list is the outer one.
    if use.nearest is some(nearest) and scope <= @bindings[nearest].scope { break }
    run = @scopes[scope].wildcards
    for at in run.start..run.end {
      if exports_name(@wildcards[at].file) { supplying.push(at) }
    }

    next = @wildcard_scope(@scopes[scope].parent)
  }

  supplying
}

// Returns the wildcards in the use's scope, and in those around it.
pub fn Outline.wildcards_around(self, use: Use) -> List<u32> {
  var around = List<u32>(), next = @wildcard_scope(use.scope)
  while next is some(scope) {
    run = @scopes[scope].wildcards
    for at in run.start..run.end { around.push(at) }
    next = @wildcard_scope(@scopes[scope].parent)
  }

  around
}

pub fn Outline.re_exported_files(self) -> List<FileId> {
  @wildcards.filter(wildcard => wildcard.is_exported).map(wildcard => wildcard.file)
}

pub fn Outline.interface(self) -> Interface {
  Interface { names: Set.of(@exported.keys()), wildcards: @re_exported_files() }
}

// A plain import only passes on a name that was chosen somewhere else.
pub fn Binding.chooses_its_name(self) -> Bool { @source?.has_alias else true }

// Returns where an import is reported if it's unused. Any other declaration has no such span.
pub fn Binding.import_span(self) -> Span? {
  if @module_file is none { @source?.span } else { @span }
}

pub fn Outline.source(self, at: u32) -> Source {
  @bindings[at].source else panic("only an import is a source site")
}

pub fn Outline.span(self, site: Site) -> Span {
  match site {
    :use(at) => @uses[at].span
    :source(at) => @source(at).span
    :member(at) => @members[at].span
    :binding(at) => @bindings[at].span
  }
}

// Returns the name under a cursor, or else the one that ends there, as it does while it's typed.
// Where spans overlap, the narrowest wins, and then a use.
pub fn Outline.site_at(self, offset: u32) -> Site? {
  var touched = List<Site>()
  for at, use in @uses {
    if touches(use.span, offset) { touched.push(:use(u32(at))) }
    for number, member in @members {
      if member.use == at and touches(member.span, offset) { touched.push(:member(u32(number))) }
    }
  }

  for at, binding in @bindings {
    if binding.source is some(source) and touches(source.span, offset) {
      touched.push(:source(u32(at)))
    }

    if touches(binding.span, offset) { touched.push(:binding(u32(at))) }
  }

  try touched.min_by(site => {
    span = @span(site)
    (span.end == offset, span.end - span.start)
  })
}

fn touches(span: Span, offset: u32) -> Bool { span.start <= offset <= span.end }

// Returns the uses of a name, the imports that ask for it, and the members that have it.
pub fn Outline.references_named(self, name: Name) -> List<Site> {
  var sites = List<Site>()
  for at, use in @uses {
    if use.name == name { sites.push(:use(u32(at))) }
  }

  for at, binding in @bindings {
    if binding.source?.name == name { sites.push(:source(u32(at))) }
  }

  for at, member in @members {
    if member.name == name { sites.push(:member(u32(at))) }
  }

  sites
}

pub fn Outline.mentioned_names(self) -> Set<u32> {
  var names = Set<u32>()
  for binding in @bindings {
    names.add(u32(binding.name))
    if binding.source is some(source) { names.add(u32(source.name)) }
  }

  for use in @uses { names.add(u32(use.name)) }
  for member in @members { names.add(u32(member.name)) }
  names
}

pub fn Outline.imported_files(self) -> Set<u32> {
  var files = Set.of(@wildcards.map(wildcard => u32(wildcard.file)))
  for binding in @bindings {
    if binding.source is some(source) { files.add(u32(source.file)) }
    if binding.module_file is some(file) { files.add(u32(file)) }
  }

  files
}
