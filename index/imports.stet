// Goes through a file's imports of every kind. An outline keeps them apart, since a module import
// is a declaration. A named import goes by its `imported` site.

import ./outline { Outline, Site }

pub type Imports {
  pub readonly outline: read Outline,
  // Where the top level's module imports start and end. They're in a row, so they need no list.
  top_modules: (Site, Site) = (0, 0),
  inner_modules: List<Site> = [],
}

pub inline fn Imports.new(outline: Outline) -> Imports {
  (first, end) = outline.top_module_imports() else return Imports { outline }
  Imports { outline, top_modules: (first, end), inner_modules: outline.module_imports_from(end) }
}

inline fn Imports.each_module(self, visit: fn(Site)) {
  for site in @top_modules.0..@top_modules.1 { visit(site) }
  for site in @inner_modules { visit(site) }
}

// Visits those that bind a name, which are all but the wildcards.
pub inline fn Imports.each_binding(self, visit: fn(Site)) {
  @each_module(visit)
  for site in @outline.first_imported..@outline.first_wildcard { visit(site) }
}

pub inline fn Imports.each_site(self, visit: fn(Site)) {
  @each_module(visit)
  for site in @outline.first_imported..@outline.site_count { visit(site) }
}

pub inline fn Imports.are_all_at_top(self) -> Bool {
  @inner_modules.is_empty() and not @outline.has_inner_links()
}

// Covering takes a named import and a wildcard.
pub inline fn Imports.may_be_covered(self) -> Bool {
  @outline.first_imported < @outline.first_wildcard < @outline.site_count
}
