// Makes an outline from the caller's scopes.

part of outline

// What's known about a name in the file that's being read.
data NameState {
  // Before this position in the order of scopes, the name is bound by an inner scope.
  hidden_until: u32 = 0,
  is_used_from_top: Bool = false,
  is_bound_at_top: Bool = false,
}

// Holds each column at full width until it's packed. It serves file after file, so that its lists
// are only allocated once.
pub type Outliner {
  hasher: Hasher,
  names: NameTable,
  states: List<NameState> = [],
  nesting: Nesting = Nesting(),
  packer: Packer = Packer(),
  site_names: List<u32> = [],
  starts: List<u32> = [],
  odd_lengths: List<u32> = [],
  longest_span: u32 = 0,
  parents: List<u32> = [],
  use_ends: List<u32> = [],
  declaration_ends: List<u32> = [],
  link_files: List<u32> = [],
  link_scopes: List<u32> = [],
  link_flags: List<u32> = [],
  export_sites: List<Site> = [],
  free_names: List<u32> = [],
  numbers: List<u32> = [],
}

pub fn Outliner.new(hasher: Hasher) -> Outliner { Outliner { hasher, names: NameTable(hasher) } }

// The scopes have passed `check_nesting`. The outline holds a path for each of its links.
pub fn Outliner.outline(edit self, scopes: [Scope], edit paths: Paths) -> Outline {
  var outline = @count_sites(scopes)
  @nesting.arrange(@parents)
  for position in 0..scopes.size {
    scope = @nesting.order[position]
    @add_scope(outline, scopes[scope], scope, u32(position))
  }

  @add_links(outline, scopes, edit paths)
  @list_exports(outline, scopes)
  @list_free_names(outline)
  @pack(edit outline)
  outline
}

// Returns an outline that has only the counts, and makes room for its sites.
fn Outliner.count_sites(edit self, scopes: [Scope]) -> Outline {
  resize(edit @parents, scopes.size)
  resize(edit @use_ends, scopes.size)
  resize(edit @declaration_ends, scopes.size)
  var uses = 0, declarations = 0, imports = 0, wildcards = 0
  for at, scope in scopes {
    uses += scope.uses.size
    declarations += scope.declarations.size
    imports += scope.imports.size
    wildcards += scope.wildcards.size
    @parents[at] = u32(scope.parent else 0)
    @use_ends[at] = u32(uses)
    @declaration_ends[at] = u32(declarations)
  }

  named = uses + declarations + 2 * imports
  @names.reset(named)
  @states.clear()
  @states.grow_to(named, NameState {})
  resize(edit @site_names, named)
  resize(edit @starts, named + wildcards)
  resize(edit @odd_lengths, named + wildcards)
  resize(edit @link_files, imports + wildcards)
  resize(edit @link_scopes, imports + wildcards)
  resize(edit @link_flags, imports + wildcards)
  @longest_span = 0

  Outline {
    first_source: u32(uses),
    first_declaration: u32(uses + imports),
    first_imported: u32(uses + imports + declarations),
    first_wildcard: u32(named),
    site_count: u32(named + wildcards),
    scope_count: u32(scopes.size),
  }
}

// The items are left as they were, to be overwritten.
inline fn resize(edit list: List<u32>, size: Size) {
  list.truncate(size)
  list.grow_to(size, 0)
}

// Returns the name's number.
inline fn Outliner.add_site(edit self, site: Int, name: Str, span: Span) -> u32 {
  number = @names.number(name.bytes)
  @site_names[site] = number
  @starts[site] = span.start
  @odd_lengths[site] = (span.end - span.start) ^ u32(name.size)
  @longest_span = max(@longest_span, span.end - span.start)
  number
}

inline fn Outliner.add_scope(edit self, counts: Outline, given: Scope, scope: u32, position: u32) {
  is_top = scope == 0
  first_declaration =
    Int(counts.first_declaration) + @declaration_ends[scope] - given.declarations.size
  hidden_until = if is_top { 0 } else { @nesting.exits[scope] }
  for at, declaration in given.declarations {
    edit state = @states[@add_site(first_declaration + at, declaration.name, declaration.span)]
    state.hidden_until = max(state.hidden_until, hidden_until)
    state.is_bound_at_top |= is_top
  }

  first_use = @use_ends[scope] - given.uses.size
  for at, use in given.uses {
    edit state = @states[@add_site(first_use + at, use.name, use.span)]
    state.is_used_from_top |= state.hidden_until <= position
  }
}

// An inner import doesn't count as hiding a name, since `is_used_from_top` and the free names are
// only trusted in a file that has no inner links.
fn Outliner.add_links(edit self, counts: Outline, scopes: [Scope], edit paths: Paths) {
  var import_at = 0, wildcard_at = Int(counts.first_wildcard - counts.first_imported)
  for scope, given in scopes {
    is_top = scope == 0
    for named in given.imports {
      _ = @add_site(counts.first_source + import_at, named.name, named.span)
      site = counts.first_imported + import_at
      number = match named.alias {
        some(alias) => @add_site(site, alias.name, alias.span)
        none => @add_site(site, named.name, named.span)
      }

      @states[number].is_bound_at_top |= is_top
      @link_files[import_at] = u32(paths.hold(@hasher.word(named.path)))
      @link_scopes[import_at] = u32(scope)
      @link_flags[import_at] = bit_if(is_top and named.is_exported, is_exported_bit)
        | bit_if(named.alias is not none, has_alias_bit)
        | bit_if(@states[number].is_used_from_top, is_used_from_top_bit)
      import_at += 1
    }

    for wildcard in given.wildcards {
      site = counts.first_imported + wildcard_at
      @starts[site] = wildcard.span.start
      @odd_lengths[site] = (wildcard.span.end - wildcard.span.start) ^ 1
      @link_files[wildcard_at] = u32(paths.hold(@hasher.word(wildcard.path)))
      @link_scopes[wildcard_at] = u32(scope)
      @link_flags[wildcard_at] = bit_if(is_top and wildcard.is_exported, is_exported_bit)
      wildcard_at += 1
    }
  }
}

inline fn bit_if(is_set: Bool, bit: u32) -> u32 {
  if is_set { bit } else { 0 }
}

fn Outliner.list_exports(edit self, counts: Outline, scopes: [Scope]) {
  @export_sites.clear()
  top = scopes.first() else return
  for at, declaration in top.declarations {
    if declaration.is_exported { @export_sites.push(counts.first_declaration + u32(at)) }
  }

  for at, named in top.imports {
    if named.is_exported { @export_sites.push(counts.first_imported + u32(at)) }
  }

  if @export_sites.size > few_exports {
    @export_sites.sort_by_int(site => Int(@names.hashes[@site_names[site]]))
  }
}

fn Outliner.list_free_names(edit self, counts: Outline) {
  names = if counts.site_count > counts.first_wildcard { @names.hashes.size } else { 0 }
  resize(edit @free_names, names)
  var count = 0
  for number, state in @states[..names] {
    @free_names[count] = u32(number)
    count += Int(state.is_used_from_top & (not state.is_bound_at_top))
  }

  @free_names.truncate(count)
}

// Returns the names that the last outline may get from other files, or give to its imports.
pub fn Outliner.mentions(self, outline: Outline) -> Filter {
  var filter = Filter()
  if outline.has_inner_links() {
    for hash in @names.hashes { filter.add(hash) }
  } else {
    for number in @free_names { filter.add(@names.hashes[number]) }
    for source in outline.first_source..outline.first_declaration {
      filter.add(@names.hashes[@site_names[source]])
      filter.add(@names.hashes[@site_names[outline.imported_by(source)]])
    }
  }

  filter
}

// Columns that a question reads together are next to each other.
fn Outliner.pack(edit self, edit outline: Outline) {
  outline.name_count = u32(@names.hashes.size)
  outline.export_count = u32(@export_sites.size)
  outline.free_name_count = u32(@free_names.size)
  outline.longest_span = @longest_span

  resize(edit @numbers, @export_sites.size)
  for at, site in @export_sites { @numbers[at] = @names.hashes[@site_names[site]] }
  outline.export_hashes = @packer.add(@numbers)
  outline.export_sites = @packer.add(@export_sites)

  outline.link_files = @packer.add(@link_files)
  outline.link_scopes = @packer.add(@link_scopes)
  outline.link_flags = @packer.add(@link_flags)
  outline.free_names = @packer.add(@free_names)

  resize(edit @numbers, @names.hashes.size)
  for at, hash in @names.hashes { @numbers[at] = hash >> 24 }
  outline.name_tags = @packer.add(@numbers)
  outline.name_bounds = @packer.add(@names.bounds)
  outline.text = @packer.add_bytes(@names.text())

  outline.site_names = @packer.add(@site_names)
  outline.starts = @packer.add(@starts)
  outline.odd_lengths = @packer.add(@odd_lengths)
  outline.parents = @packer.add(@parents)
  outline.use_ends = @packer.add(@use_ends)
  outline.declaration_ends = @packer.add(@declaration_ends)
  outline.block = @packer.finish()
}
