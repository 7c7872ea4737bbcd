// Works out what one name means at each place where one file uses it or asks for it.

part of survey

// Sites that get their meaning from the same leads, which are a range of the reading's.
data Group { meaning: Meaning, leads: (u32, u32) }

// It's used for one file after another, so that its lists are only allocated once.
pub type Reading {
  // For each use and source among the sites that were read, in order, its group.
  pub readonly group_of: List<u32> = [],
  groups: List<Group> = [],
  leads: List<Lead> = [],
  group_by_scope: List<u32> = [],
}

pub fn Reading.new() -> Reading { Reading {} }

pub inline fn Reading.meaning(self, at: Int) -> Meaning { @groups[@group_of[at]].meaning }

// The sites are all those that have the name in the survey's view, in order.
pub fn Survey.read(
  edit self,
  project: Project,
  file: FileId,
  name: NameId,
  sites: [Site],
  edit reading: Reading,
) {
  reading.group_of.clear()
  reading.groups.clear()
  reading.leads.clear()

  outline = project.outline(file)
  var first_source = 0, first_declaration = 0, first_imported = 0
  for site in sites {
    first_source += Int(site < outline.first_source)
    first_declaration += Int(site < outline.first_declaration)
    first_imported += Int(site < outline.first_imported)
  }

  (uses, declarations) = (sites[..first_source], sites[first_declaration..first_imported])
  imports = sites[first_imported..]
  if not uses.is_empty() {
    has_inner_declaration =
      declarations.last() is some(last) and last >= outline.declarations_in(0).1
    if has_inner_declaration or outline.has_inner_links() {
      @read_scopes(project, file, name, declarations, imports, edit reading)
      for use in uses {
        reading.group_of.push(reading.group_by_scope[outline.scope_of(use)])
      }
    } else {
      wildcards = (outline.first_wildcard, outline.site_count)
      reading.groups.push(
        @read_scope(project, file, name, declarations, imports, wildcards, edit reading.leads)
      )
      for _ in uses { reading.group_of.push(0) }
    }
  }

  for source in sites[first_source..first_declaration] {
    lead = Lead.offer(@offer_id(outline.linked_file(source), name))
    at = u32(reading.leads.size)
    reading.leads.push(lead)
    reading.group_of.push(u32(reading.groups.size))
    reading.groups.push(Group { meaning: @meaning_of(project, lead), leads: (at, at + 1) })
  }
}

// Gives each scope a group. One that doesn't have the name gets its parent's.
fn Survey.read_scopes(
  edit self,
  project: Project,
  file: FileId,
  name: NameId,
  all_declarations: [Site],
  all_imports: [Site],
  edit reading: Reading,
) {
  outline = project.outline(file)
  var declarations = all_declarations, imports = all_imports
  reading.group_by_scope.clear()
  for scope in 0..outline.scope_count {
    own_declarations = declarations[..count_before(declarations, outline.declarations_in(scope).1)]
    own_imports = imports[..count_before(imports, outline.imports_in(scope).1)]
    (declarations, imports) = (declarations[own_declarations.size..], imports[own_imports.size..])

    wildcards = outline.wildcards_in(scope)
    group =
      @read_scope(project, file, name, own_declarations, own_imports, wildcards, edit reading.leads)
    if group.meaning.is_offered or scope == 0 {
      reading.group_by_scope.push(u32(reading.groups.size))
      reading.groups.push(group)
    } else {
      reading.group_by_scope.push(reading.group_by_scope[outline.parent(scope)])
    }
  }
}

inline fn count_before(sites: [Site], end: Site) -> Size {
  var count = 0
  while count < sites.size and sites[count] < end { count += 1 }
  count
}

// A scope supplies a name by its own bindings, or else by its wildcards.
inline fn Survey.read_scope(
  edit self,
  project: Project,
  file: FileId,
  name: NameId,
  declarations: [Site],
  imports: [Site],
  wildcards: (Site, Site),
  edit leads: List<Lead>,
) -> Group {
  first = leads.size
  for site in declarations { leads.push(:declaration(BindingId { file, site })) }
  for site in imports {
    leads.push(@lead_of(project, BindingId { file, site }, name))
  }

  if leads.size == first {
    outline = project.outline(file)
    for site in wildcards.0..wildcards.1 {
      leads.push(:offer(@offer_id(outline.linked_file(site), name)))
    }
  }

  var meaning = Meaning {}
  for lead in leads[first..] { meaning = meaning.joined(@meaning_of(project, lead)) }
  Group { meaning, leads: (u32(first), u32(leads.size)) }
}
