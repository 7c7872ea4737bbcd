// Holds every file's outline, and works out which declarations a name leads to.

import ./exports { Exports, Interface }
import ./ids { FileId, Name }
import ./outline { Binding, Outline, Site, Use }

pub data BindingId { file: FileId, at: u32 }

pub type Resolver { outlines: Map<FileId, Frozen<Outline>> = Map(), pub readonly exports: Exports }

pub fn Resolver.new(max_cache_bytes: Size) -> Resolver {
  Resolver { exports: Exports(max_cache_bytes) }
}

// Returns a copy to try changes on. It shares the outlines until they're replaced.
pub fn Resolver.draft(self) -> Resolver {
  Resolver { outlines: @outlines, exports: @exports.draft() }
}

pub fn Resolver.put(edit self, file: FileId, take outline: Outline) {
  @exports.set(file, outline.interface())
  @outlines[file] = Frozen.of(outline)
}

pub fn Resolver.remove(edit self, file: FileId) {
  @exports.set(file, Interface {})
  @outlines.swap_remove(file)
}

pub fn Resolver.has(self, file: FileId) -> Bool { @outlines.has(file) }

pub fn Resolver.outline(self, file: FileId) -> read Frozen<Outline> { @outlines[file] }

pub fn Resolver.binding(self, id: BindingId) -> Binding { @outlines[id.file].bindings[id.at] }

// Returns the declarations that a site may mean. There are several if it's ambiguous.
pub fn Resolver.declarations(edit self, file: FileId, site: Site) -> List<BindingId> {
  var ends = @ends(file, site)
  ends.retain(id => @binding(id).source is none)
  ends
}

// Returns the declarations and the broken imports that a site leads to. A broken import may stand
// for something real that isn't indexed, so a rename has to keep it too.
pub fn Resolver.ends(edit self, file: FileId, site: Site) -> List<BindingId> {
  @follow(@first_bindings(file, site), :through_aliases)
}

// Returns the bindings that decide how a site is spelled: declarations, aliases and broken imports.
pub fn Resolver.origins(edit self, file: FileId, site: Site) -> List<BindingId> {
  @follow(@first_bindings(file, site), :up_to_aliases)
}

// Returns the bindings that give a site its meaning, before any named import is followed.
fn Resolver.first_bindings(edit self, file: FileId, site: Site) -> List<BindingId> {
  outline = @outlines[file]
  match site {
    :use(use) => @visible_bindings(file, outline.uses[use])
    :source(at) => @importable(outline.source(at).file, outline.source(at).name)
    :binding(at) => [BindingId { file, at }]
  }
}

// The nearest scope that has the name supplies it, by its own bindings or else by its wildcards.
fn Resolver.visible_bindings(edit self, file: FileId, use: Use) -> List<BindingId> {
  outline = @outlines[file]
  wildcards = @supplying_wildcards(file, use)
  if wildcards.is_empty() {
    return outline.nearest_bindings(use).map(at => BindingId { file, at })
  }

  var bindings = List<BindingId>()
  for at in wildcards {
    bindings.append(@importable(outline.wildcards[at].file, use.name))
  }

  bindings
}

// Returns the wildcards that a use gets its name from. There are none if a binding is nearer.
pub fn Resolver.supplying_wildcards(edit self, file: FileId, use: Use) -> List<u32> {
  outline = @outlines[file]
  var supplying = List<u32>()
  for run in outline.nearer_wildcards(use) {
    for at in run.start..run.end {
      suppliers = @exports.suppliers(outline.wildcards[at].file, use.name)
      if not suppliers.is_empty() { supplying.push(at) }
    }

    if not supplying.is_empty() { break }
  }

  supplying
}

// Returns the bindings that someone gets by importing a name from a file.
fn Resolver.importable(edit self, file: FileId, name: Name) -> List<BindingId> {
  var bindings = List<BindingId>()
  for supplier in @exports.suppliers(file, name) {
    for at in @outlines[supplier].exported[name] { bindings.push(BindingId { file: supplier, at }) }
  }

  bindings
}

type Reach = through_aliases | up_to_aliases

// Follows named imports, and returns the bindings at which that stops. Each binding is visited
// once, so a cycle ends.
fn Resolver.follow(edit self, first: [BindingId], reach: Reach) -> List<BindingId> {
  var seen = Set.of(first), ends = List<BindingId>(), next = 0
  while next < seen.size {
    id = seen.key_at(next)
    next += 1
    onward: List<BindingId> = match @binding(id).source {
      none => []
      some(source) if source.has_alias and reach == :up_to_aliases => []
      some(source) => @importable(source.file, source.name)
    }

    if onward.is_empty() { ends.push(id) } else { seen.extend(onward) }
  }

  ends
}
