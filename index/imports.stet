// Goes through a file's imports of every kind. An outline keeps them apart, since a module import
// is a declaration. A named import goes by its `imported` site.

import ./outline { Outline, Site }

pub type Imports { pub readonly outline: read Outline, modules: List<Site> }

pub inline fn Imports.new(outline: Outline) -> Imports {
  Imports { outline, modules: outline.module_imports() }
}

// Visits those that bind a name, which are all but the wildcards.
pub inline fn Imports.each_binding(self, visit: fn(Site)) {
  for site in @modules { visit(site) }
  for site in @outline.first_imported..@outline.first_wildcard { visit(site) }
}

pub inline fn Imports.each_site(self, visit: fn(Site)) {
  @each_binding(visit)
  for site in @outline.first_wildcard..@outline.site_count { visit(site) }
}

pub inline fn Imports.are_all_at_top(self) -> Bool {
  has_inner_module = @modules.last() is some(last) and last >= @outline.declarations_in(0).1
  not has_inner_module and not @outline.has_inner_links()
}

// Covering takes a named import and a wildcard.
pub inline fn Imports.may_be_covered(self) -> Bool {
  @outline.first_imported < @outline.first_wildcard < @outline.site_count
}
