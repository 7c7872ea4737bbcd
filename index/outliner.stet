// Makes an outline from the caller's scopes.

part of outline

// Holds each column at full width until it's packed. It serves file after file, so that its lists
// are only allocated once.
pub type Outliner {
  pub readonly hasher: Hasher,
  names: NameTable,
  nesting: Nesting = Nesting(),
  packer: Packer = Packer(),
  starts: List<u32> = [],
  odd_lengths: List<u32> = [],
  member_uses: List<Site> = [],
  parents: List<u32> = [],
  use_ends: List<u32> = [],
  declaration_ends: List<u32> = [],
  link_files: List<u32> = [],
  link_scopes: List<u32> = [],
  link_flags: List<u32> = [],
  // These are empty if the file has no module imports.
  module_files: List<u32> = [],
  module_flags: List<u32> = [],
  export_sites: List<Site> = [],
  // For each name, whether it has a use that no inner scope's binding encloses.
  is_used_from_top: List<Bool> = [],
  hidden_until: List<u32> = [],
  free_names: List<u32> = [],
  numbers: List<u32> = [],
}
  claim identical(@names.hasher, @hasher)

pub fn Outliner.new(hasher: Hasher) -> Outliner { Outliner { hasher, names: NameTable(hasher) } }

// The outline holds a path for each of its links and module imports.
// `on_export` gets each export's hash early on, in time to prefetch what it will need.
pub fn Outliner.outline(
  edit self,
  scopes: [Scope],
  edit paths: Paths,
  on_export: fn(u32),
) -> Outline {
  proved require has_parents_first(scopes)
  claim @has_made(result), result.is_consistent()

  var outline = @count_sites(scopes)
  longest_use = add_uses(scopes, edit @names, edit @starts, edit @odd_lengths)
  longest_member =
    add_members(outline, scopes, edit @names, edit @starts, edit @odd_lengths, edit @member_uses)
  longest_declaration =
    add_declarations(outline, scopes, edit @names, edit @starts, edit @odd_lengths)
  longest_import = add_imports(outline, scopes, edit @names, edit @starts, edit @odd_lengths)
  outline.longest_span =
    max(max(longest_use, longest_member), max(longest_declaration, longest_import))
  @names.number()

  @list_exports(outline, scopes)
  for site in @export_sites { on_export(@names.hashes[@names.site_names[site]]) }
  @find_uses_from_top(outline)
  @add_links(outline, scopes, edit paths)
  if not @module_flags.is_empty() { @add_modules(outline, scopes, edit paths) }
  @list_free_names(outline)
  @pack(edit outline)
  outline
}

// Returns an outline that has only the counts, and makes room for its sites.
fn Outliner.count_sites(edit self, scopes: [Scope]) -> Outline {
  proved require has_parents_first(scopes)
  claim @has_scopes_of(result), result.has_counts_of(scopes)
  claim @names.site_names.size == result.first_wildcard
  claim @link_scopes.size == result.site_count - result.first_imported

  resize(edit @parents, scopes.size)
  resize(edit @use_ends, scopes.size)
  resize(edit @declaration_ends, scopes.size)
  var uses = 0, members = 0, declarations = 0, modules = 0, imports = 0, wildcards = 0
  for at, scope in scopes {
    invariant is_in_order(@use_ends, 0, at), is_in_order(@declaration_ends, 0, at)
    invariant every done in 0..at {
      @use_ends[done] <= uses and @declaration_ends[done] <= declarations
    }

    invariant (@use_ends.get(at - 1) else 0) == uses
    invariant imports == scopes[..at].sum(done => done.imports.size)

    uses += scope.uses.size + scope.qualified_uses.size
    members += scope.qualified_uses.sum(use => use.members.size)
    declarations += scope.declarations.size + scope.module_imports.size
    modules += scope.module_imports.size
    imports += scope.imports.size
    wildcards += scope.wildcards.size
    @parents[at] = u32(scope.parent else 0)
    @use_ends[at] = u32(uses)
    @declaration_ends[at] = u32(declarations)
  }

  named = uses + members + declarations + 2 * imports
  @names.reset(named)
  resize(edit @starts, named + wildcards)
  resize(edit @odd_lengths, named + wildcards)
  resize(edit @member_uses, members)
  resize(edit @link_files, imports + wildcards)
  resize(edit @link_scopes, imports + wildcards)
  resize(edit @link_flags, imports + wildcards)
  resize(edit @module_files, if modules == 0 { 0 } else { declarations })
  resize(edit @module_flags, @module_files.size)

  Outline {
    first_source: u32(uses),
    first_member: u32(uses + imports),
    first_declaration: u32(uses + imports + members),
    first_imported: u32(uses + imports + members + declarations),
    first_wildcard: u32(named),
    site_count: u32(named + wildcards),
    scope_count: u32(scopes.size),
  }
}

// Returns the span's length.
inline fn add_site(
  site: Int,
  name: Str,
  span: Span,
  edit names: NameTable,
  edit starts: [u32],
  edit odd_lengths: [u32],
) -> u32 {
  names.set(site, name.bytes)
  starts[site] = span.start
  odd_lengths[site] = (span.end - span.start) ^ u32(name.size)
  span.end - span.start
}

// Returns the length of the longest span.
simd fn add_uses(
  scopes: [Scope],
  edit names: NameTable,
  edit starts: [u32],
  edit odd_lengths: [u32],
) -> u32 {
  require starts.size == odd_lengths.size
  claim names.has_named(0, scopes.sum(scope => use_count(scope)))

  var site = 0, longest: u32 = 0
  for _at, scope in scopes {
    invariant names.has_named(0, site), site == scopes[.._at].sum(done => use_count(done))

    spec first = site
    for use in scope.uses {
      longest =
        max(longest, add_site(site, use.name, use.span, edit names, edit starts, edit odd_lengths))
      site += 1
    }

    for _done, use in scope.qualified_uses {
      invariant names.has_named(0, site), site == first + scope.uses.size + _done

      longest =
        max(longest, add_site(site, use.name, use.span, edit names, edit starts, edit odd_lengths))
      site += 1
    }
  }

  longest
}

// Does the same for the members, and notes the use that each one follows.
simd fn add_members(
  counts: Outline,
  scopes: [Scope],
  edit names: NameTable,
  edit starts: [u32],
  edit odd_lengths: [u32],
  edit member_uses: [Site],
) -> u32 {
  require starts.size == odd_lengths.size
  proved require counts.has_counts_of(scopes), names.has_named(0, counts.first_source)
  claim names.has_named(0, counts.first_source),
    names.has_named(counts.first_member, counts.first_declaration)

  if counts.first_member == counts.first_declaration { return 0 }

  var site = Int(counts.first_member), use = 0, longest: u32 = 0
  for _at, scope in scopes {
    invariant names.has_named(0, counts.first_source), names.has_named(counts.first_member, site)
    invariant site == counts.first_member + scopes[.._at].sum(done => member_count(done))

    spec first = site
    use += scope.uses.size
    for _done, qualified in scope.qualified_uses {
      invariant site == first + scope.qualified_uses[.._done].sum(done => done.members.size)

      spec own_first = site
      for _added, Member { name, span } in qualified.members {
        invariant site == own_first + _added

        longest =
          max(longest, add_site(site, name, span, edit names, edit starts, edit odd_lengths))
        member_uses[site - counts.first_member] = u32(use)
        site += 1
      }

      use += 1
    }
  }

  longest
}

// Does the same for the declarations and the module imports.
simd fn add_declarations(
  counts: Outline,
  scopes: [Scope],
  edit names: NameTable,
  edit starts: [u32],
  edit odd_lengths: [u32],
) -> u32 {
  require starts.size == odd_lengths.size
  proved require counts.has_counts_of(scopes), names.has_named(0, counts.first_source)
  proved require names.has_named(counts.first_member, counts.first_declaration)
  claim names.has_named(0, counts.first_source),
    names.has_named(counts.first_member, counts.first_imported)

  var site = Int(counts.first_declaration), longest: u32 = 0
  for _at, scope in scopes {
    invariant names.has_named(0, counts.first_source), names.has_named(counts.first_member, site)
    invariant site == counts.first_declaration + scopes[.._at].sum(done => declaration_count(done))

    spec first = site
    for Declaration { name, span, .. } in scope.declarations {
      longest = max(longest, add_site(site, name, span, edit names, edit starts, edit odd_lengths))
      site += 1
    }

    for _done, ModuleImport { name, span, .. } in scope.module_imports {
      invariant site == first + scope.declarations.size + _done

      longest = max(longest, add_site(site, name, span, edit names, edit starts, edit odd_lengths))
      site += 1
    }
  }

  longest
}

// Does the same for both sites of each named import.
simd fn add_imports(
  counts: Outline,
  scopes: [Scope],
  edit names: NameTable,
  edit starts: [u32],
  edit odd_lengths: [u32],
) -> u32 {
  require starts.size == odd_lengths.size
  proved require counts.has_counts_of(scopes), names.has_named(0, counts.first_source)
  proved require names.has_named(counts.first_member, counts.first_imported)
  claim names.has_named(0, counts.first_wildcard),
    has_import_names(names, counts, imports_of(scopes))

  var source = Int(counts.first_source), site = Int(counts.first_imported), longest: u32 = 0
  for _at, scope in scopes {
    invariant source == counts.first_source + scopes[.._at].sum(done => done.imports.size)
    invariant imports_of(scopes[.._at]).size == source - counts.first_source

    spec first = source
    for _done, named in scope.imports {
      invariant names.has_named(0, source), names.has_named(counts.first_member, site)
      invariant source == first + _done,
        site - counts.first_imported == source - counts.first_source
      invariant has_import_names(names, counts, imports_of(scopes[.._at]) + scope.imports[.._done])

      (name, span) = if named.alias is some(alias) {
        (alias.name[..], alias.span)
      } else {
        (named.name[..], named.span)
      }

      asked = add_site(source, named.name, named.span, edit names, edit starts, edit odd_lengths)
      bound = add_site(site, name, span, edit names, edit starts, edit odd_lengths)
      longest = max(longest, max(asked, bound))
      (source, site) = (source + 1, site + 1)
    }
  }

  longest
}

// This only has to be right for the names of imports, and of all uses if the file has wildcards. An
// inner import doesn't count as hiding a name, since a file that has one is searched in full.
fn Outliner.find_uses_from_top(edit self, counts: Outline) {
  proved require @has_scopes_of(counts)
  claim @has_marked_uses(counts)

  @is_used_from_top.clear()
  @is_used_from_top.grow_to(@names.hashes.size, false)
  @hidden_until.clear()
  @hidden_until.grow_to(@names.hashes.size, 0)
  if counts.scope_count == 0 { return }

  needs_scopes = counts.site_count > counts.first_wildcard
    or not @module_flags.is_empty()
    or @may_hide_an_import(counts)
  names = @names.site_names[..]
  if not needs_scopes {
    // The uses come first, so their names have the lowest numbers.
    var used = 0
    for name in names[..counts.first_source] { used = max(used, name + 1) }
    @is_used_from_top[..used].fill(true)
    return
  }

  @nesting.arrange(@parents)
  declared = names[counts.first_declaration..counts.first_imported]
  spec around = @declared(counts)
  for position, scope in @nesting.order {
    // A name is only hidden where a declaration of it is in scope.
    invariant hides_rightly(@hidden_until, @nesting.order, around, position)
    invariant every done in 0..position {
      has_marked(@is_used_from_top, names, @use_ends, around, @nesting.order[done])
    }

    // Before its `hidden_until` in the order of the scopes, a name is bound by an inner one.
    if scope > 0 {
      exit = @nesting.exits[scope]
      for name in declared[@declaration_ends[scope - 1]..@declaration_ends[scope]] {
        invariant hides_rightly(@hidden_until, @nesting.order, around, position)

        @hidden_until[name] = max(@hidden_until[name], exit)
      }
    }

    first_use = if scope > 0 { @use_ends[scope - 1] } else { 0 }
    for _at, name in names[first_use..@use_ends[scope]] {
      invariant every use in Int(first_use)..first_use + _at {
        @is_used_from_top.get(names[use]) == true or around.is_around(scope, names[use])
      }

      @is_used_from_top[name] |= @hidden_until[name] <= position
    }
  }
}

// Returns whether an inner scope declares the name of an import.
fn Outliner.may_hide_an_import(edit self, counts: Outline) -> Bool {
  names = @names.site_names[..]
  for name in names[counts.first_declaration + @declaration_ends[0]..counts.first_imported] {
    @hidden_until[name] = 1
  }

  is_declared = names[counts.first_imported..].any(name => @hidden_until[name] == 1)
  @hidden_until.fill(0)
  is_declared
}

fn Outliner.add_links(edit self, counts: Outline, scopes: [Scope], edit paths: Paths) {
  proved require counts.has_counts_of(scopes)
  proved require @link_scopes.size == counts.site_count - counts.first_imported
  proved require has_import_names(@names, counts, imports_of(scopes))
  claim @has_links_of(counts), @has_aliases_of(counts)

  var import_at = 0, wildcard_at = Int(counts.first_wildcard - counts.first_imported)
  spec imports = wildcard_at
  for scope, given in scopes {
    invariant import_at == scopes[..scope].sum(done => done.imports.size)
    invariant wildcard_at == imports + scopes[..scope].sum(done => done.wildcards.size)
    invariant imports_of(scopes[..scope]).size == import_at

    // Each alias in the earlier scopes has its flag.
    invariant has_alias_bits(@link_flags, imports_of(scopes[..scope]))

    prove scopes[..scope + 1].sum(done => done.imports.size) <= imports
    spec (first_import, first_wildcard) = (import_at, wildcard_at)
    if given.imports.is_empty() and given.wildcards.is_empty() { continue }

    is_top = scope == 0
    for _done, named in given.imports {
      invariant import_at == first_import + _done
      invariant rises_to(@link_scopes, 0, import_at, scope)
      invariant has_alias_bits(@link_flags, imports_of(scopes[..scope]) + given.imports[.._done])

      name = @names.site_names[counts.first_imported + import_at]
      @link_files[import_at] = u32(paths.hold(@hasher.word(named.path)))
      @link_scopes[import_at] = u32(scope)
      @link_flags[import_at] = bit_if(is_top and named.is_exported, is_exported_bit)
        | bit_if(named.alias is not none, has_alias_bit)
        | bit_if(@is_used_from_top[name], is_used_from_top_bit)
      import_at += 1
    }

    // A package's index has thousands of these, so the waits for their paths are made to overlap.
    resize(edit @numbers, given.wildcards.size)
    for at, wildcard in given.wildcards { @numbers[at] = @hasher.word(wildcard.path).hash }
    for hash in @numbers { paths.prefetch(hash) }
    for at, wildcard in given.wildcards {
      invariant wildcard_at == first_wildcard + at
      invariant rises_to(@link_scopes, imports, wildcard_at, scope)

      site = counts.first_imported + wildcard_at
      @starts[site] = wildcard.span.start
      @odd_lengths[site] = (wildcard.span.end - wildcard.span.start) ^ 1
      @link_files[wildcard_at] = u32(paths.hold(Word { text: wildcard.path, hash: @numbers[at] }))
      @link_scopes[wildcard_at] = u32(scope)
      @link_flags[wildcard_at] = bit_if(is_top and wildcard.is_exported, is_exported_bit)
      wildcard_at += 1
    }
  }
}

fn Outliner.add_modules(edit self, counts: Outline, scopes: [Scope], edit paths: Paths) {
  @module_files.fill(0)
  @module_flags.fill(0)
  for scope, given in scopes {
    first = @declaration_ends[scope] - given.module_imports.size
    for at, whole in given.module_imports {
      name = @names.site_names[counts.first_declaration + first + at]
      @module_files[first + at] = u32(paths.hold(@hasher.word(whole.path)))
      @module_flags[first + at] = is_module_bit
        | bit_if(scope == 0 and whole.is_exported, is_exported_bit)
        | bit_if(@is_used_from_top[name], is_used_from_top_bit)
    }
  }
}

inline fn bit_if(is_set: Bool, bit: u32) -> u32 {
  if is_set { bit } else { 0 }
}

fn Outliner.list_exports(edit self, counts: Outline, scopes: [Scope]) {
  proved require counts.has_counts_of(scopes)
  claim @has_exports_in_order(), are_bindings(@export_sites, counts)

  @export_sites.clear()
  top = scopes.first() else return
  for at, declaration in top.declarations {
    if declaration.is_exported { @export_sites.push(counts.first_declaration + u32(at)) }
  }

  for at, whole in top.module_imports {
    site = counts.first_declaration + u32(top.declarations.size + at)
    if whole.is_exported { @export_sites.push(site) }
  }

  for at, named in top.imports {
    if named.is_exported { @export_sites.push(counts.first_imported + u32(at)) }
  }

  if @export_sites.size > few_exports {
    @export_sites.sort_by_int(site => Int(@names.hashes[@names.site_names[site]]))
  }
}

// It uses up `is_used_from_top`, and so comes after the links and the modules.
fn Outliner.list_free_names(edit self, counts: Outline) {
  proved require @has_scopes_of(counts), @has_marked_uses(counts)
  claim @has_free_names_of(counts)

  @free_names.clear()
  if counts.site_count == counts.first_wildcard { return }

  names = @names.site_names[..]
  spec around = @declared(counts)
  proof top_encloses_all(@parents)
  for name in names[counts.first_declaration..counts.first_imported][..@declaration_ends[0]] {
    @is_used_from_top[name] = false
  }

  for link, name in names[counts.first_imported..] {
    invariant every other, was_marked in old @is_used_from_top {
      not was_marked
        or @is_used_from_top.get(other) == true
        or around.is_everywhere(other)
        or any site in Int(counts.first_imported)..names.size { names[site] == other }
    }

    if @link_scopes[link] == 0 { @is_used_from_top[name] = false }
  }

  @free_names.grow_to(@is_used_from_top.size, 0)
  var count = 0
  for name, is_free in @is_used_from_top {
    invariant every done in 0..name {
      if @is_used_from_top[done] {
        any at in 0..count { @free_names[at] == done }
      }
    }

    @free_names[count] = u32(name)
    count += Int(is_free)
  }

  @free_names.truncate(count)
}

pub spec fn Outliner.has_made(self, outline: Outline) -> Bool {
  @has_packed(outline) and @has_free_names_of(outline)
}

// Returns the names that the last outline may get from other files, or give to its imports.
pub fn Outliner.mentions(self, outline: Outline) -> Filter {
  proved require @has_made(outline)
  claim every site: Site {
    if outline.may_lead_outside(site) { result.has(@hasher.hash_of(outline.text_at(site))) }
  }

  var filter = Filter()
  if outline.has_inner_links() {
    for _at, hash in @names.hashes {
      invariant every done in 0.._at { filter.has(@names.hashes[done]) }

      filter.add(hash)
    }

    return filter
  }

  for _at, number in @free_names {
    invariant every done in 0.._at { @has_added(filter, @free_names[done]) }

    filter.add(@names.hashes[number])
  }

  for source in outline.first_source..outline.first_member {
    invariant every number in @free_names { @has_added(filter, number) }
    invariant every done in outline.first_source..source {
      @has_added(filter, outline.name_number(done))
    }

    invariant every done in Int(outline.first_imported)
        ..outline.first_imported + source - outline.first_source {
      @has_added(filter, outline.name_number(done))
    }

    filter.add(@names.hashes[@names.site_names[source]])
    filter.add(@names.hashes[@names.site_names[outline.imported_by(source)]])
  }

  prove every use: Site {
    if use < outline.first_source and outline.may_lead_outside(use) {
      @has_added(filter, outline.name_number(use))
    }
  } by {
    use_is_listed(self, outline, use)
  }

  spec without_members = filter
  for member in outline.first_member..outline.first_declaration {
    invariant every hash: u32 {
      if without_members.has(hash) { filter.has(hash) }
    }

    invariant every done in outline.first_member..member {
      @has_added(filter, outline.name_number(done))
    }

    filter.add(@names.hashes[@names.site_names[member]])
  }

  filter
}

// Columns that a question reads together are next to each other.
fn Outliner.pack(edit self, edit outline: Outline) {
  proved require @has_scopes_of(outline), @has_links_of(outline), @has_exports_in_order()
  proved require @names.is_numbered(), @names.site_names.size == outline.first_wildcard
  proved require @has_aliases_of(outline), are_bindings(@export_sites, outline)
  claim @has_packed(outline), outline.is_consistent()

  outline.name_count = u32(@names.hashes.size)
  outline.export_count = u32(@export_sites.size)
  outline.free_name_count = u32(@free_names.size)

  resize(edit @numbers, @export_sites.size)
  for at, site in @export_sites { @numbers[at] = @names.hashes[@names.site_names[site]] }
  spec export_hashes = @numbers
  prove export_hashes.size <= few_exports or is_in_order(export_hashes, 0, export_hashes.size)
  outline.export_hashes = @packer.add(@numbers)
  outline.export_sites = @packer.add(@export_sites)
  for at, site in @export_sites { @numbers[at] = @names.site_names[site] }
  spec export_names = @numbers
  outline.export_names = @packer.add(@numbers)

  outline.link_files = @packer.add(@link_files)
  outline.link_scopes = @packer.add(@link_scopes)
  outline.link_flags = @packer.add(@link_flags)
  outline.module_files = @packer.add(@module_files)
  outline.module_flags = @packer.add(@module_flags)
  outline.free_names = @packer.add(@free_names)

  resize(edit @numbers, @names.hashes.size)
  for at, hash in @names.hashes { @numbers[at] = hash >> 24 }
  outline.name_tags = @packer.add(@numbers)
  outline.name_bounds = @packer.add(@names.bounds)
  text = @names.text()
  outline.text = @packer.add_bytes(text)

  outline.site_names = @packer.add(@names.site_names)
  outline.member_uses = @packer.add(@member_uses)
  outline.starts = @packer.add(@starts)
  outline.odd_lengths = @packer.add(@odd_lengths)
  outline.parents = @packer.add(@parents)
  outline.use_ends = @packer.add(@use_ends)
  outline.declaration_ends = @packer.add(@declaration_ends)
  outline.block = @packer.finish()
  prove outline.export_hashes.holds(outline.block, export_hashes)
  prove outline.parents.holds(outline.block, @parents)

  // The columns that were in order still are.
  proof {
    (block, imports) = (outline.block, outline.first_wildcard - outline.first_imported)
    links = outline.site_count - outline.first_imported
    packs_in_order(outline.use_ends, block, @use_ends, 0, outline.scope_count)
    packs_in_order(outline.declaration_ends, block, @declaration_ends, 0, outline.scope_count)
    packs_in_order(outline.link_scopes, block, @link_scopes, 0, imports)
    packs_in_order(outline.link_scopes, block, @link_scopes, imports, links)
  }

  prove outline.site_names.holds(outline.block, @names.site_names)
  prove outline.name_bounds.holds(outline.block, @names.bounds)
  prove outline.text.holds_bytes(outline.block, text)
  prove every site, number in @names.site_names {
    @names.given.get(site) is some(name) and outline.spelling(number) == name
  } by {
    spelling_reads_back(outline, @names.bounds, text, number, @names.given[site])
  }

  proof packs_consistently(self, outline, export_names)
}
