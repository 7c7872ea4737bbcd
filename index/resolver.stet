// Holds every file's outline, and works out which declarations a name leads to.

import ./ids { FileId }
import ./outline { Binding, Outline, Site }

pub data BindingId { file: FileId, at: u32 }

pub type Resolver { outlines: Map<FileId, Frozen<Outline>> = Map() }

pub fn Resolver.new() -> Resolver { Resolver {} }

pub fn Resolver.put(edit self, file: FileId, take outline: Outline) {
  @outlines[file] = Frozen.of(outline)
}

pub fn Resolver.remove(edit self, file: FileId) { @outlines.swap_remove(file) }

pub fn Resolver.has(self, file: FileId) -> Bool { @outlines.has(file) }

pub fn Resolver.outline(self, file: FileId) -> read Frozen<Outline> { @outlines[file] }

pub fn Resolver.binding(self, id: BindingId) -> Binding { @outlines[id.file].bindings[id.at] }

// Returns the declarations that a site may mean. There are several if it's ambiguous.
pub fn Resolver.declarations(self, file: FileId, site: Site) -> List<BindingId> {
  outline = @outlines[file]
  match site {
    :use(use) => outline.nearest_bindings(outline.uses[use]).map(at => BindingId { file, at })
    :binding(at) => [BindingId { file, at }]
  }
}
