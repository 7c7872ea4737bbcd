// Works out what one name means at each place where one file uses it or asks for it.

part of survey

// Sites that get their meaning from the same leads, which are a range of the reading's.
data Group { meaning: Meaning, leads: (u32, u32) }

// It's used for one file after another, so that its lists are only allocated once.
pub type Reading {
  // For each use and source among the sites that were read, in order, its group.
  pub readonly group_of: List<u32> = [],
  groups: List<Group> = [],
  leads: List<Lead> = [],
  group_by_scope: List<u32> = [],
}

pub fn Reading.new() -> Reading { Reading {} }

pub inline fn Reading.meaning(self, at: Int) -> Meaning { @groups[@group_of[at]].meaning }

// The sites are all those that have the name in the survey's view, in order.
pub fn Survey.read(
  edit self,
  project: Project,
  file: FileId,
  name: NameId,
  sites: [Site],
  edit reading: Reading,
) {
  claim @adds_written_names(old self, project)

  reading.group_of.clear()
  reading.groups.clear()
  reading.leads.clear()

  outline = project.outline(file)
  var first_source = 0, first_declaration = 0, first_imported = 0
  for site in sites {
    first_source += Int(site < outline.first_source)
    first_declaration += Int(site < outline.first_declaration)
    first_imported += Int(site < outline.first_imported)
  }

  (uses, declarations) = (sites[..first_source], sites[first_declaration..first_imported])
  imports = sites[first_imported..]
  if not uses.is_empty() {
    has_inner_declaration =
      declarations.last() is some(last) and last >= outline.declarations_in(0).1
    if has_inner_declaration or outline.has_inner_links() {
      @read_scopes(project, file, name, declarations, imports, edit reading)
      for use in uses {
        reading.group_of.push(reading.group_by_scope[outline.scope_of(use)])
      }
    } else {
      wildcards = (outline.first_wildcard, outline.site_count)
      reading.groups.push(
        @read_scope(project, file, name, declarations, imports, wildcards, edit reading.leads)
      )
      for _ in uses { reading.group_of.push(0) }
    }
  }

  for source in sites[first_source..first_declaration] {
    invariant @adds_written_names(old self, project)

    lead = Lead.offer(@offer_id(outline.linked_file(source), name))
    at = u32(reading.leads.size)
    reading.leads.push(lead)
    reading.group_of.push(u32(reading.groups.size))
    reading.groups.push(Group { meaning: @meaning_of(project, lead), leads: (at, at + 1) })
  }
}

// Gives each scope a group. One that doesn't have the name gets its parent's.
fn Survey.read_scopes(
  edit self,
  project: Project,
  file: FileId,
  name: NameId,
  all_declarations: [Site],
  all_imports: [Site],
  edit reading: Reading,
) {
  claim @adds_written_names(old self, project)

  outline = project.outline(file)
  var declarations = all_declarations, imports = all_imports
  reading.group_by_scope.clear()
  for scope in 0..outline.scope_count {
    invariant @adds_written_names(old self, project)

    own_declarations = declarations[..count_before(declarations, outline.declarations_in(scope).1)]
    own_imports = imports[..count_before(imports, outline.imports_in(scope).1)]
    (declarations, imports) = (declarations[own_declarations.size..], imports[own_imports.size..])

    wildcards = outline.wildcards_in(scope)
    if scope > 0
        and own_declarations.is_empty()
        and own_imports.is_empty()
        and wildcards.0 == wildcards.1 {
      reading.group_by_scope.push(reading.group_by_scope[outline.parent(scope)])
      continue
    }

    group =
      @read_scope(project, file, name, own_declarations, own_imports, wildcards, edit reading.leads)
    if group.meaning.is_offered or scope == 0 {
      reading.group_by_scope.push(u32(reading.groups.size))
      reading.groups.push(group)
    } else {
      reading.group_by_scope.push(reading.group_by_scope[outline.parent(scope)])
    }
  }
}

inline fn count_before(sites: [Site], end: Site) -> Size {
  var count = 0
  while count < sites.size and sites[count] < end { count += 1 }
  count
}

// A scope supplies a name by its own bindings, or else by its wildcards.
inline fn Survey.read_scope(
  edit self,
  project: Project,
  file: FileId,
  name: NameId,
  declarations: [Site],
  imports: [Site],
  wildcards: (Site, Site),
  edit leads: List<Lead>,
) -> Group {
  claim @adds_written_names(old self, project)

  first = leads.size
  for site in declarations { leads.push(:declaration(BindingId { file, site })) }
  for site in imports {
    invariant @adds_written_names(old self, project)

    leads.push(@lead_of(project, BindingId { file, site }, name))
  }

  if leads.size == first {
    outline = project.outline(file)
    for site in wildcards.0..wildcards.1 {
      leads.push(:offer(@offer_id(outline.linked_file(site), name)))
    }
  }

  var meaning = Meaning()
  for lead in leads[first..] {
    invariant @adds_written_names(old self, project)

    meaning = meaning.joined(@meaning_of(project, lead))
  }

  Group { meaning, leads: (u32(first), u32(leads.size)) }
}

// Returns the declarations and broken imports that a site leads to, in order.
pub fn Survey.ends(edit self, reading: Reading, at: Int) -> List<BindingId> {
  group = reading.groups[reading.group_of[at]]
  @ends_of(group.meaning, reading.leads[group.leads.0..group.leads.1])
}

// Does the same for a declaration or an import that has this name.
pub fn Survey.binding_ends(
  edit self,
  project: Project,
  id: BindingId,
  name: NameId,
) -> List<BindingId> {
  lead = @lead_of(project, id, name)
  meaning = @meaning_of(project, lead)
  @ends_of(meaning, [lead])
}

// It only follows the leads if the summary won't do.
fn Survey.ends_of(edit self, meaning: Meaning, leads: [Lead]) -> List<BindingId> {
  var ends = List<BindingId>()
  if not @add_summarized(meaning, edit ends) {
    for lead in leads {
      if @next_offer(lead, edit ends) is some(offer) { ends.append(@offer_ends(offer)) }
    }
  }

  if ends.size > 1 {
    ends.sort()
    ends.dedup()
  }

  ends
}

// Returns false, and adds nothing, if there are too many ends for the summary to name.
fn Survey.add_summarized(self, meaning: Meaning, edit ends: List<BindingId>) -> Bool {
  if meaning.other_ends == :many { return false }
  if meaning.ends_at_target { ends.push(@target) }
  if meaning.other_ends is :one(id) { ends.push(id) }
  true
}

// Returns the offer that a lead goes on to, or else adds the end that it stops at.
fn Survey.next_offer(self, lead: Lead, edit ends: List<BindingId>) -> OfferId? {
  match lead {
    :offer(offer) => return offer
    :imported(_, _, offer) if @offers[offer].meaning.is_offered => return offer
    :declaration(id) | :imported(id, _, _) => ends.push(id)
  }

  none
}

// Thousands of files may import the same rivals, so their ends are kept, up to this many in all.
const max_kept_ends = 1 << 20

fn Survey.offer_ends(edit self, start: OfferId) -> List<BindingId> {
  if @kept_ends.get(start) is some(known) { return known }

  var seen = Set.of([start]), ends = List<BindingId>(), next = 0
  while next < seen.size {
    decreases max(@offers.size - next, 0)
    invariant 0 <= next <= seen.size and every done in seen.keys()[..next] { done < @offers.size }

    offer = @offers[seen.key_at(next)]
    next += 1
    spec met = seen.keys()
    proof pigeonhole_in_range(met[..next], done => Int(done), 0, @offers.size)
    if @add_summarized(offer.meaning, edit ends) { continue }
    for lead in @leads[offer.leads.0..offer.leads.1] {
      invariant met.is_prefix_of(seen.keys())

      if @next_offer(lead, edit ends) is some(onward) { seen.add(onward) }
    }
  }

  ends.sort()
  ends.dedup()
  if @kept_count + ends.size <= max_kept_ends {
    @kept_count += ends.size
    @kept_ends[start] = ends
  }

  ends
}
