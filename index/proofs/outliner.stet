// What each stage of making an outline tells the next.

part of outline

spec fn is_in_order(numbers: [u32], start: Int, end: Int) -> Bool {
  0 <= start and end <= numbers.size and every later in start..end {
    every earlier in start..later { numbers[earlier] <= numbers[later] }
  }
}

spec fn use_count(scope: Scope) -> Int { scope.uses.size + scope.qualified_uses.size }

spec fn member_count(scope: Scope) -> Int { scope.qualified_uses.sum(use => use.members.size) }

spec fn declaration_count(scope: Scope) -> Int {
  scope.declarations.size + scope.module_imports.size
}

spec fn Outline.has_counts_of(self, scopes: [Scope]) -> Bool {
  @first_source == scopes.sum(scope => use_count(scope))
    and @first_declaration - @first_member == scopes.sum(scope => member_count(scope))
    and @first_imported - @first_declaration == scopes.sum(scope => declaration_count(scope))
    and @first_wildcard - @first_imported == scopes.sum(scope => scope.imports.size)
    and @site_count - @first_wildcard == scopes.sum(scope => scope.wildcards.size)
}

spec fn Outliner.has_scopes_of(self, counts: Outline) -> Bool {
  @parents.size == counts.scope_count
    and @use_ends.size == counts.scope_count
    and @declaration_ends.size == counts.scope_count
    and (@use_ends.get(counts.scope_count - 1) else 0) == counts.first_source
    and (every scope in 1..@parents.size { @parents[scope] < scope })
    and is_in_order(@use_ends, 0, counts.scope_count)
    and is_in_order(@declaration_ends, 0, counts.scope_count)
}

spec fn Outliner.has_links_of(self, counts: Outline) -> Bool {
  imports = counts.first_wildcard - counts.first_imported
  is_in_order(@link_scopes, 0, imports)
    and is_in_order(@link_scopes, imports, counts.site_count - counts.first_imported)
}

spec fn rises_to(numbers: [u32], start: Int, end: Int, most: Int) -> Bool {
  is_in_order(numbers, start, end) and every at in start..end { numbers[at] <= most }
}

spec fn Outliner.hash_at(self, site: Int) -> u32? {
  @names.hashes.get(try @names.site_names.get(site))
}

spec fn Outliner.has_exports_in_order(self) -> Bool {
  @export_sites.size <= few_exports or every later in 0..@export_sites.size {
    every earlier in 0..later {
      (@hash_at(@export_sites[earlier]) else 0) <= (@hash_at(@export_sites[later]) else 0)
    }
  }
}

// Whether an item is in the scope, given where each scope's items end.
spec fn is_in(ends: [u32], scope: Int, at: Int) -> Bool {
  0 <= scope < ends.size and (ends.get(scope - 1) else 0) <= at < ends[scope]
}

// The scopes, and the numbers of the names that they declare.
spec data Declared { parents: List<u32>, ends: List<u32>, names: List<u32> }

spec fn Outliner.declared(self, counts: Outline) -> Declared {
  names = @names.site_names
  Declared {
    parents: @parents,
    ends: @declaration_ends,
    names: if counts.first_imported <= names.size {
      names[counts.first_declaration..counts.first_imported]
    } else {
      []
    },
  }
}

spec fn Declared.is_around(self, scope: Int, name: Int) -> Bool {
  opaque

  any outer in 0..@ends.size {
    any at in 0..@names.size {
      @names[at] == name and is_in(@ends, outer, at) and encloses(@parents, outer, scope)
    }
  }
}

spec fn Declared.is_everywhere(self, name: Int) -> Bool {
  every scope in 0..@parents.size { @is_around(scope, name) }
}

// Whether each use in the scope is marked, unless a declaration of its name encloses it.
spec fn has_marked(
  marks: [Bool],
  names: [u32],
  use_ends: [u32],
  declared: Declared,
  scope: Int,
) -> Bool {
  every use, name in names {
    if is_in(use_ends, scope, use) { marks.get(name) == true or declared.is_around(scope, name) }
  }
}

// Whether each name is declared around every scope from `first` in the order up to its limit.
spec fn hides_rightly(hidden_until: [u32], order: [u32], declared: Declared, first: Int) -> Bool {
  every name, limit in hidden_until {
    every position, scope in order {
      if first <= position < limit { declared.is_around(scope, name) }
    }
  }
}

spec fn Outliner.has_marked_uses(self, counts: Outline) -> Bool {
  counts.site_count == counts.first_wildcard or every scope in 0..counts.scope_count {
    has_marked(@is_used_from_top, @names.site_names, @use_ends, @declared(counts), scope)
  }
}

// Whether each use that a wildcard might supply has its name listed, or shares it with an import.
spec fn Outliner.has_free_names_of(self, counts: Outline) -> Bool {
  names = @names.site_names
  counts.site_count == counts.first_wildcard or every scope in 0..counts.scope_count {
    every use, name in names {
      not is_in(@use_ends, scope, use)
        or @free_names.has(name)
        or @declared(counts).is_around(scope, name)
        or any site in Int(counts.first_imported)..names.size { names[site] == name }
    }
  }
}

// Whether the outline has this one's names and scopes.
spec fn Outliner.has_packed(self, outline: Outline) -> Bool {
  @has_scopes_of(outline)
    and outline.parents.holds(outline.block, @parents)
    and outline.use_ends.holds(outline.block, @use_ends)
    and outline.declaration_ends.holds(outline.block, @declaration_ends)
    and @names.site_names.size == outline.first_wildcard
    and every site, number in @names.site_names {
      outline.name_number(site) == number
        and @names.hashes.get(number) == @names.hasher.hash_of(outline.spelling(number))
    }
}

proof fn packs_in_order(column: Column, block: [u8], numbers: [u32], start: Int, end: Int) {
  require column.holds(block, numbers), is_in_order(numbers, start, end)
  claim column.is_in_order(block, start, end)
}

proof fn spelling_reads_back(outline: Outline, bounds: [u32], text: [u8], number: u32, name: [u8]) {
  require outline.name_bounds.holds(outline.block, bounds),
    outline.text.holds_bytes(outline.block, text)
  require is_listed(name, number, bounds, text)
  claim outline.spelling(number) == name
}

proof fn home_is(ends: Column, block: [u8], numbers: [u32], count: u32, at: Int) {
  require ends.holds(block, numbers), numbers.size == count, is_in_order(numbers, 0, count), at >= 0
  claim every scope in 0..count {
    if is_in(numbers, scope, at) { first_ending_after(ends, block, count, at) == scope }
  }

  claim if at < (numbers.get(count - 1) else 0) {
    is_in(numbers, first_ending_after(ends, block, count, at), at)
  }
}

// A use that no declaration encloses has a free name, or that of an import.
proof fn use_is_listed(outliner: Outliner, outline: Outline, use: Site) {
  spec name = outline.name_number(use)

  require outliner.has_packed(outline), outliner.has_free_names_of(outline)
  require use < outline.first_source, not outline.has_inner_links(), outline.may_lead_outside(use)

  claim outliner.free_names.has(name) or outline.imports_name(name)

  scope = outline.home_scope(use)
  declared = outliner.declared(outline)
  home_is(outline.use_ends, outline.block, outliner.use_ends, outline.scope_count, use)
  prove outline.parent_list() == outliner.parents

  prove every at in 0..declared.names.size {
    every outer in 0..declared.ends.size {
      if is_in(declared.ends, outer, at) {
        outline.home_scope(u32(outline.first_declaration + at)) == outer
      }
    }
  }

  prove outline.has_inner_links()
    or outline.imports_name(name)
    or not declared.is_around(scope, name)
}

spec fn Outliner.has_added(self, filter: Filter, name: u32) -> Bool {
  @names.hashes.get(name) is some(hash) and filter.has(hash)
}

spec fn imports_of(scopes: [Scope]) -> [Import] { scopes.flat_map(scope => scope.imports) }

spec fn asks_for_own_name(names: NameTable, counts: Outline, link: Int) -> Bool {
  names.given.get(counts.first_source + link) == names.given.get(counts.first_imported + link)
}

spec fn has_import_names(names: NameTable, counts: Outline, imports: [Import]) -> Bool {
  every link, named in imports {
    named.alias is not none or asks_for_own_name(names, counts, link)
  }
}

spec fn has_alias_bits(flags: [u32], imports: [Import]) -> Bool {
  imports.size <= flags.size
    and every link, named in imports { named.alias is none or flags[link] & has_alias_bit != 0 }
}

spec fn Outliner.has_aliases_of(self, counts: Outline) -> Bool {
  every link in 0..counts.first_wildcard - counts.first_imported {
    @link_flags.get(link) is some(flags)
      and (flags & has_alias_bit != 0 or asks_for_own_name(@names, counts, link))
  }
}

spec fn are_bindings(sites: [Site], counts: Outline) -> Bool {
  every site in sites { counts.first_declaration <= site < counts.first_wildcard }
}

proof fn packs_consistently(outliner: Outliner, outline: Outline, export_names: [u32]) {
  spec names = outliner.names

  require outliner.has_packed(outline), outliner.has_aliases_of(outline)
  require every site in 0..outline.first_wildcard {
    names.given.get(site) is some(name) and outline.text_at(site) == name
  }

  require outline.link_flags.holds(outline.block, outliner.link_flags)
  require outline.export_sites.holds(outline.block, outliner.export_sites)
  require outline.export_names.holds(outline.block, export_names)
  require are_bindings(outliner.export_sites, outline),
    outline.export_count == outliner.export_sites.size
  require every at, site in outliner.export_sites { export_names.get(at) == names.site_names[site] }

  claim outline.is_consistent()
}
