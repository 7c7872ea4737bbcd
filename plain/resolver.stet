// Holds every file's outline, and works out which declarations a name leads to.

import ./exports { Exports, Interface }
import ./ids { FileId, Name }
import ./outline { Binding, Member, Outline, Site, Source, Use }

pub data BindingId { file: FileId, at: u32 }

// How far to follow named imports.
pub type Depth =
  // Not at all.
  | bindings
  // To what decides a name's spelling: a declaration, an alias or a broken import.
  | origins
  // To a declaration or a broken import, which may stand for something real that isn't indexed.
  | ends
  // To declarations alone.
  | declarations

pub fn Depth.source_to_follow(self, binding: Binding) -> Source? {
  match self {
    :bindings => none
    :origins => if binding.chooses_its_name() { none } else { binding.source }
    :ends | :declarations => binding.source
  }
}

pub fn Depth.counts_broken_imports(self) -> Bool { self != :declarations }

pub type Resolver { outlines: Map<FileId, Frozen<Outline>> = Map(), pub readonly exports: Exports }

pub fn Resolver.new(max_cache_bytes: Size) -> Resolver {
  Resolver { exports: Exports(max_cache_bytes) }
}

// Returns a copy to try changes on. It shares the outlines until they're replaced.
pub fn Resolver.draft(self) -> Resolver {
  Resolver { outlines: @outlines, exports: @exports.draft() }
}

pub fn Resolver.put(edit self, file: FileId, take outline: Outline) {
  @exports.set(file, outline.interface())
  @outlines[file] = Frozen.of(outline)
}

pub fn Resolver.remove(edit self, file: FileId) {
  @exports.set(file, Interface {})
  @outlines.swap_remove(file)
}

pub fn Resolver.has(self, file: FileId) -> Bool { @outlines.has(file) }

pub fn Resolver.outline(self, file: FileId) -> read Frozen<Outline> { @outlines[file] }

pub fn Resolver.binding(self, id: BindingId) -> Binding { @outlines[id.file].bindings[id.at] }

// Returns the bindings that a site leads to.
pub fn Resolver.resolve(edit self, file: FileId, site: Site, depth: Depth) -> List<BindingId> {
  @follow(@first_bindings(file, site), depth)
}

// Each binding is visited once, so a circle of imports ends.
pub fn Resolver.follow(edit self, firsts: List<BindingId>, depth: Depth) -> List<BindingId> {
  var seen = Set.of(firsts), ends = List<BindingId>(), next = 0
  while next < seen.size {
    id = seen.key_at(next)
    next += 1
    if depth.source_to_follow(@binding(id)) is some(source) {
      onward = @importable(source.file, source.name)
      if onward.is_empty() and depth.counts_broken_imports() { ends.push(id) }
      seen.extend(onward)
    } else {
      ends.push(id)
    }
  }

  ends
}

// Returns the bindings that give a site its meaning, before any named import is followed.
fn Resolver.first_bindings(edit self, file: FileId, site: Site) -> List<BindingId> {
  outline = @outlines[file]
  match site {
    :use(use) => @visible_bindings(file, outline.uses[use])
    :source(at) => @importable(outline.source(at).file, outline.source(at).name)
    :member(at) => {
      Member { name, qualifier, .. } = outline.members[at]
      var bindings = List<BindingId>()
      for id in @resolve(file, qualifier, :declarations) {
        if @binding(id).module_file is some(from) { bindings.append(@importable(from, name)) }
      }

      bindings
    }
    :binding(at) => [BindingId { file, at }]
  }
}

// The nearest scope that has the name supplies it, by its own bindings or else by its wildcards.
fn Resolver.visible_bindings(edit self, file: FileId, use: Use) -> List<BindingId> {
  outline = @outlines[file]
  wildcards = @supplying_wildcards(file, use)
  if wildcards.is_empty() {
    return outline.nearest_bindings(use).map(at => BindingId { file, at })
  }

  var bindings = List<BindingId>()
  for at in wildcards {
    bindings.append(@importable(outline.wildcards[at].file, use.name))
  }

  bindings
}

pub fn Resolver.supplying_wildcards(edit self, file: FileId, use: Use) -> List<u32> {
  @outlines[file].supplying_wildcards(
    use,
    from => not @exports.suppliers(from, use.name).is_empty(),
  )
}

// Returns whether this file is missing, or its wildcard re-exports lead to one that is.
pub fn Resolver.leads_to_a_missing_file(self, start: FileId) -> Bool {
  var seen = Set.of([start]), next = 0
  while next < seen.size {
    outline = @outlines.get(seen.key_at(next)) else return true
    seen.extend(outline.re_exported_files())
    next += 1
  }

  false
}

// Returns the bindings that someone gets by importing a name from a file.
pub fn Resolver.importable(edit self, file: FileId, name: Name) -> List<BindingId> {
  var bindings = List<BindingId>()
  for supplier in @exports.suppliers(file, name) {
    for at in @outlines[supplier].exported[name] { bindings.push(BindingId { file: supplier, at }) }
  }

  bindings
}
