// What an outline holds, in the terms that claims use. None of this is built. Unlike the methods
// that read the block, these have a value for every argument.

part of outline

pub spec fn Outline.name_number(self, site: Int) -> u32 { @site_names.number(@block, site) }

pub spec fn Outline.spelling(self, number: Int) -> [u8] {
  opaque

  claim result.size <= @block.size

  start = @text.start() + @name_bounds.number(@block, number)
  end = @text.start() + @name_bounds.number(@block, number + 1)
  if start <= end <= @block.size { @block[start..end] } else { [] }
}

pub spec fn Outline.has_span(self, site: Site, span: Span) -> Bool {
  opaque

  size = if site < @first_wildcard { @spelling(@name_number(site)).size } else { 1 }
  span.start == @starts.number(@block, site)
    and span.end - span.start == (@odd_lengths.number(@block, site) ^ u32.wrap(size))
}

pub spec fn Outline.outer_scope(self, scope: Int) -> u32 { @parents.number(@block, scope) }

pub spec fn Outline.parent_list(self) -> [u32] {
  opaque

  claim result.size == @scope_count
    and every scope, parent in result { parent == @outer_scope(scope) }

  range_list(0, @scope_count).map(scope => @outer_scope(scope))
}

// The scope that a site is written in. A member's is never needed, and isn't kept.
pub spec fn Outline.home_scope(self, site: Site) -> Int {
  opaque

  claim 0 <= result <= u32.max_value()

  match @kind(site) {
    :use => first_ending_after(@use_ends, @block, @scope_count, site)
    :declaration =>
      first_ending_after(@declaration_ends, @block, @scope_count, site - @first_declaration)
    :source | :imported | :wildcard => Int(@link_scopes.number(@block, @link_number(site)))
    :member => 0
  }
}

// The name just before a member. The members of one qualified name are numbered in a row.
pub spec fn Outline.qualifier_site(self, member: Site) -> Site {
  opaque

  at = member - @first_member
  use = @member_uses.number(@block, at)
  if at > 0 and @member_uses.number(@block, at - 1) == use { u32(member - 1) } else { use }
}

pub spec fn Outline.is_in_scope_order(self, sites: [Site]) -> Bool {
  every later in 0..sites.size {
    every earlier in 0..later { @home_scope(sites[earlier]) <= @home_scope(sites[later]) }
  }
}

// Sites of one kind are numbered in the order of their scopes.
pub proof fn scopes_rise(outline: Outline, earlier: Site, later: Site) {
  require earlier <= later < outline.site_count, outline.kind(earlier) == outline.kind(later)
  claim outline.home_scope(earlier) <= outline.home_scope(later)
}

pub proof fn sites_are_in_scope_order(outline: Outline, sites: [Site], kind: SiteKind) {
  require is_rising(sites),
    every site in sites { site < outline.site_count and outline.kind(site) == kind }
  claim outline.is_in_scope_order(sites)
}

spec fn first_ending_after(ends: Column, block: [u8], scope_count: u32, at: Int) -> Int {
  opaque

  claim 0 <= result <= scope_count
  claim every scope in 0..result { ends.number(block, scope) <= at }
  claim result == scope_count or ends.number(block, result) > at

  range_list(0, scope_count).find_where(scope => ends.number(block, scope) > at)
    else Int(scope_count)
}

spec fn Outline.link_number(self, site: Int) -> Int {
  site - if site < @first_declaration { @first_source } else { @first_imported }
}

// The file that an import or a wildcard reads.
pub spec fn Outline.link_target(self, site: Int) -> FileId {
  FileId(@link_files.number(@block, @link_number(site)))
}

// The file that a declaration stands for, if it's a module import.
pub spec fn Outline.module_target(self, declaration: Int) -> FileId? {
  opaque

  at = declaration - @first_declaration
  if @module_flags.number(@block, at) & is_module_bit == 0 { return none }
  FileId(@module_files.number(@block, at))
}

pub spec fn Outline.is_exported_import(self, site: Int) -> Bool {
  flags = if site < @first_imported {
    @module_flags.number(@block, site - @first_declaration)
  } else {
    @link_flags.number(@block, @link_number(site))
  }

  flags & is_exported_bit != 0
}

pub spec fn Outline.is_aliased(self, site: Int) -> Bool {
  @link_flags.number(@block, @link_number(site)) & has_alias_bit != 0
}

pub spec fn Outline.source_site(self, imported: Int) -> Int {
  @first_source + @link_number(imported)
}

// Whether the file has a wildcard that re-exports `target`.
pub spec fn Outline.passes_on(self, target: FileId) -> Bool {
  any site in @first_wildcard..@site_count {
    @is_exported_import(site) and @link_target(site) == target
  }
}

pub spec fn Outline.imports_name(self, name: u32) -> Bool {
  any site in @first_imported..@first_wildcard { @name_number(site) == name }
}

pub spec fn Outline.declares_around(self, scope: Int, name: u32) -> Bool {
  any site in @first_declaration..@first_imported {
    @name_number(site) == name and encloses(@parent_list(), @home_scope(site), scope)
  }
}

// Whether the name at this site might get its meaning from another file. laws.stet shows that no
// other name does.
pub spec fn Outline.may_lead_outside(self, site: Site) -> Bool {
  name = @name_number(site)
  match @kind(site) {
    :source | :member | :imported => true
    :declaration | :wildcard => false
    :use => @has_inner_links()
      or @imports_name(name)
      or (@site_count > @first_wildcard and not @declares_around(@home_scope(site), name))
  }
}

pub spec data Export { hash: u32, name: List<u8>, site: Site }

pub spec fn Export.is_named(self, name: Word) -> Bool { @hash == name.hash and @name == name.text }

pub spec fn Export.is_like(self, other: Export) -> Bool {
  @hash == other.hash and @name == other.name
}

pub spec fn Outline.export_at(self, at: Int) -> Export {
  Export {
    hash: @export_hashes.number(@block, at),
    name: @spelling(@export_names.number(@block, at)),
    site: @export_sites.number(@block, at),
  }
}

// Whether the file exports this declaration or import under the name.
pub spec fn Outline.exports_site(self, name: Word, site: Site) -> Bool {
  @exports_among(@export_count, name, site)
}

// The same, for its first `count` exports.
pub spec fn Outline.exports_among(self, count: Int, name: Word, site: Site) -> Bool {
  any at in 0..count {
    @export_at(at).is_named(name) and @export_at(at).site == site
  }
}

// Whether the file exports the name itself, and not just by a wildcard.
pub spec fn Outline.has_export(self, name: Word) -> Bool {
  opaque

  any at in 0..@export_count { @export_at(at).is_named(name) }
}

pub spec fn Outline.exported_hashes(self) -> [u32] {
  opaque

  claim result.size == @export_count
  claim every at in 0..@export_count { result[at] == @export_at(at).hash }

  range_list(0, @export_count).map(at => @export_at(at).hash)
}

pub spec fn Outline.text_at(self, site: Int) -> [u8] { @spelling(@name_number(site)) }

// Whether each export is a binding of its name, an import with no alias asks for the name that it
// binds, and each use is in a scope.
pub spec fn Outline.is_consistent(self) -> Bool {
  opaque

  (every at in 0..@export_count {
    Export { name, site, .. } = @export_at(at)
    @first_declaration <= site < @first_wildcard and name == @text_at(site)
  })
    and (every site in @first_imported..@first_wildcard {
      @is_aliased(site) or @text_at(@source_site(site)) == @text_at(site)
    })
    and every use in 0..@first_source { @home_scope(use) < @scope_count }
}

// Whether these have this name, and are all the sites with its number, in order.
pub spec fn Outline.are_sites_of(self, text: [u8], sites: [Site]) -> Bool {
  @are_numbered_alike(sites) and every site in sites { @text_at(site) == text }
}

pub spec fn Outline.are_numbered_alike(self, sites: [Site]) -> Bool {
  first = sites.first() else return true
  is_rising(sites) and every site: Site {
    sites.has(site) == (site < @first_wildcard and @name_number(site) == @name_number(first))
  }
}

pub spec fn Outline.are_wildcards_of(self, scope: Int, wildcards: (Site, Site)) -> Bool {
  every site: Site {
    (wildcards.0 <= site < wildcards.1)
      == (@first_wildcard <= site < @site_count and @home_scope(site) == scope)
  }
}

// Whether the sites of this kind that are in the range are just those of this scope.
pub spec fn Outline.is_run_of(self, kind: SiteKind, scope: Int, range: (Site, Site)) -> Bool {
  every site: Site {
    if @kind(site) == kind { (range.0 <= site < range.1) == (@home_scope(site) == scope) }
  }
}
