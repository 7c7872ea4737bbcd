// Works out what one name means at each place where one file uses it or asks for it.

part of survey

// Sites that get their meaning from the same leads, which are a range of the reading's.
data Group { meaning: Meaning, leads: (u32, u32) }

// It's used for one file after another, so that its lists are only allocated once.
pub type Reading {
  // For each use, source and member among the sites that were read, in order, its group.
  pub readonly group_of: List<u32> = [],
  groups: List<Group> = [],
  leads: List<Lead> = [],
  // The group of a use in each scope that's been passed through.
  group_by_scope: List<u32?> = [],
  passed: List<u32> = [],  // This is scratch space.
}

pub fn Reading.new() -> Reading { Reading {} }

pub inline fn Reading.meaning(self, at: Int) -> Meaning { @groups[@group_of[at]].meaning }

// Whether the meaning says just what a jump from the site finds: the target, other declarations,
// both or neither, and which modules.
pub spec fn agrees_with_jump(meaning: Meaning, truth: Truth, file: FileId, site: Site) -> Bool {
  opaque

  meaning.ends_at_target == truth.of_jump(file, site, :target)
    and meaning.has_other_declaration == truth.of_jump(file, site, :other_declaration)
    and every other: FileId? {
      meaning.says(:module_besides(other)) == truth.of_jump(file, site, :module_besides(other))
    }
}

// The same, unless the site is a member that comes after rival modules.
pub spec fn is_read_rightly(meaning: Meaning, truth: Truth, file: FileId, site: Site) -> Bool {
  opaque

  not has_clear_qualifiers(truth.project, file, site)
    or agrees_with_jump(meaning, truth, file, site)
}

pub spec fn Reading.meaning_at(self, at: Int) -> Meaning? {
  (try @groups.get(try @group_of.get(at))).meaning
}

pub spec fn Survey.can_read(
  self,
  project: Project,
  file: FileId,
  name: NameId,
  sites: [Site],
) -> Bool {
  @is_right(project)
    and @text_of(name) is some(text)
    and project.contents(file).are_sites_of(text, sites)
}

// The sites are all those that have the name in the survey's view, in order.
pub inline fn Survey.read(
  edit self,
  project: Project,
  file: FileId,
  name: NameId,
  sites: [Site],
  edit qualifiers: Qualifiers,
  edit reading: Reading,
) {
  spec is_ready =
    (old self).can_read(project, file, name, sites) and (old qualifiers).are_right(project)
  spec subject = (old self).subject(project, file, name, sites)

  claim @carries_on_from(old self, project)
  claim if is_ready { qualifiers.are_right(project) }
  claim if is_ready {
    reading.group_of.size <= sites.size and every at, site in sites {
      if site < project.contents(file).first_declaration {
        reading.meaning_at(at) is some(meaning)
          and is_read_rightly(meaning, @truth(project), file, site)
      } else {
        at >= reading.group_of.size
      }
    }
  }

  @read_unqualified(project, file, name, sites, edit reading)
  prove if is_ready { subject.has_read_groups(reading.group_of, reading.groups) }
  if sites.get(reading.group_of.size) is some(next)
      and project.outline(file).kind(next) == :member {
    @read_members(project, file, name, sites, edit qualifiers, edit reading)
  }
}

// Reads just the uses and the sources, which come before the members.
fn Survey.read_unqualified(
  edit self,
  project: Project,
  file: FileId,
  name: NameId,
  sites: [Site],
  edit reading: Reading,
) {
  spec is_ready = (old self).can_read(project, file, name, sites)
  spec subject = (old self).subject(project, file, name, sites)

  claim @carries_on_from(old self, project)
  claim if is_ready {
    splits(sites, reading.group_of.size, project.contents(file).first_member)
      and subject.has_site_groups(reading.group_of, reading.groups)
  }

  reading.group_of.clear()
  reading.groups.clear()
  reading.leads.clear()

  outline = project.outline(file)
  (first_source, first_member, first_declaration, first_imported) = split_by_kind(outline, sites)
  (uses, declarations) = (sites[..first_source], sites[first_declaration..first_imported])
  imports = sites[first_imported..]
  prove if is_ready {
    subject.is_valid() and subject.has_bindings(declarations, imports)
  }

  prove if is_ready {
    every use in uses { outline.home_scope(use) < outline.scope_count }
  } by {
    unfold outline.is_consistent()
  }

  if not uses.is_empty() {
    @read_uses(project, file, name, uses, declarations, imports, edit reading, proof_only(sites))
  }

  for _done, source in sites[first_source..first_member] {
    invariant @carries_on_from(old self, project), reading.group_of.size == first_source + _done
    invariant if is_ready { subject.has_site_groups(reading.group_of, reading.groups) }

    lead = Lead.offer(@offer_id(outline.linked_file(source), name))
    meaning = @meaning_of(project, lead)
    proof if is_ready { source_is_read(subject, source, meaning) }
    at = u32(reading.leads.size)
    reading.leads.push(lead)
    reading.group_of.push(u32(reading.groups.size))
    reading.groups.push(Group { meaning, leads: (at, at + 1) })
  }
}

// Returns where the sources, members, declarations and imported names start among some sites.
inline fn split_by_kind(outline: Outline, sites: [Site]) -> (Int, Int, Int, Int) {
  claim splits(sites, result.0, outline.first_source),
    splits(sites, result.1, outline.first_member),
    splits(sites, result.2, outline.first_declaration),
    splits(sites, result.3, outline.first_imported)

  var first_source = 0, first_member = 0, first_declaration = 0, first_imported = 0
  for site in sites {
    first_source += Int(site < outline.first_source)
    first_member += Int(site < outline.first_member)
    first_declaration += Int(site < outline.first_declaration)
    first_imported += Int(site < outline.first_imported)
  }

  (first_source, first_member, first_declaration, first_imported)
}

// Whether just the first `count` sites are before `end`, if they're in order.
spec fn splits(sites: [Site], count: Int, end: Site) -> Bool {
  0 <= count <= sites.size
    and (not is_rising(sites) or every at, site in sites { (at < count) == (site < end) })
}

// Gives each use a group. They all share one, unless an inner scope may have the name.
inline fn Survey.read_uses(
  edit self,
  project: Project,
  file: FileId,
  name: NameId,
  uses: [Site],
  declarations: [Site],
  imports: [Site],
  edit reading: Reading,
  sites: ProofOnly<List<Site>>,
) {
  spec subject = (old self).subject(project, file, name, sites)
  spec is_ready = (old self).is_ready_for(subject, name)
    and subject.has_bindings(declarations, imports)
    and subject.starts_with_uses(uses)

  proved require reading.group_of.is_empty(), not uses.is_empty()
  claim @carries_on_from(old self, project), reading.group_of.size == uses.size
  claim if is_ready { subject.has_site_groups(reading.group_of, reading.groups) }

  outline = project.outline(file)
  has_inner_declaration = declarations.last() is some(last) and last >= outline.declarations_in(0).1
  if has_inner_declaration or outline.has_inner_links() {
    reading.group_by_scope.clear()
    reading.group_by_scope.grow_to(outline.scope_count, none)
    for _done, use in uses {
      invariant @carries_on_from(old self, project), reading.group_of.size == _done
      invariant if is_ready {
        subject.has_scope_groups(reading.group_by_scope, reading.groups)
      }

      invariant if is_ready { subject.has_site_groups(reading.group_of, reading.groups) }

      scope = outline.scope_of(use)
      group = @read_outward(project, file, name, declarations, imports, scope, edit reading, sites)
      proof if is_ready { use_is_read(subject, use, reading.groups[group].meaning) }
      reading.group_of.push(group)
    }
  } else {
    wildcards = (outline.first_wildcard, outline.site_count)
    top = @read_scope(project, file, name, declarations, imports, wildcards, edit reading.leads)
    prove if is_ready { outline.home_scope(uses[0]) < outline.scope_count }
    proof if is_ready { top_is_read(subject, declarations, imports, top.meaning) }
    reading.group_of.grow_to(uses.size, u32(reading.groups.size))
    reading.groups.push(top)
  }
}

// Returns the group of a use in the scope `start`, which is that of the nearest scope to have the
// name. It reads no others, since a file may have as many qualifiers to read as it has scopes.
inline fn Survey.read_outward(
  edit self,
  project: Project,
  file: FileId,
  name: NameId,
  declarations: [Site],
  imports: [Site],
  start: u32,
  edit reading: Reading,
  _sites: ProofOnly<List<Site>>,
) -> u32 {
  spec subject = (old self).subject(project, file, name, _sites)
  spec is_ready = (old self).is_ready_for(subject, name)
    and subject.has_bindings(declarations, imports)
    and start < project.contents(file).scope_count
    and subject.has_scope_groups(old reading.group_by_scope, old reading.groups)

  claim @carries_on_from(old self, project), (old reading.groups).is_prefix_of(reading.groups)
  claim if is_ready {
    subject.has_scope_groups(reading.group_by_scope, reading.groups)
      and result < reading.groups.size
      and subject.is_meaning_from(start, reading.groups[result].meaning)
  }

  outline = project.outline(file)
  var scope = start
  reading.passed.clear()
  while reading.group_by_scope[scope] is none {
    decreases scope
    invariant scope <= start
    invariant @carries_on_from(old self, project)
    invariant if is_ready {
      subject.defers_to(start, scope)
        and every inner in reading.passed { subject.defers_to(inner, scope) }
    }

    (declared, imported) = (outline.declarations_in(scope), outline.imports_in(scope))
    own_declarations = those_in(declarations, declared)
    own_imports = those_in(imports, imported)
    proof if is_ready {
      run_is_part(subject, declarations, :declaration, scope, declared, own_declarations)
      run_is_part(subject, imports, :imported, scope, imported, own_imports)
    }

    prove if is_ready {
      @can_read_scope(project, file, name, own_declarations, own_imports)
    }

    wildcards = outline.wildcards_in(scope)
    group =
      @read_scope(project, file, name, own_declarations, own_imports, wildcards, edit reading.leads)
    proof if is_ready {
      scope_is_read(subject, scope, own_declarations, own_imports, wildcards, group.meaning)
    }

    if group.meaning.is_offered or scope == 0 {
      proof if is_ready { scope_decides(subject, scope, group.meaning) }
      reading.group_by_scope[scope] = u32(reading.groups.size)
      reading.groups.push(group)
      break
    }

    outer = outline.parent(scope)
    proof if is_ready { scope_defers(subject, scope, group.meaning) }
    reading.passed.push(scope)
    scope = outer
  }

  found = reading.group_by_scope[scope] else panic("the search stops at a scope that has a group")
  for inner in reading.passed {
    invariant if is_ready {
      subject.has_scope_groups(reading.group_by_scope, reading.groups)
    }

    reading.group_by_scope[inner] = found
  }

  found
}

// Returns those of some sites that are in a range, if they're in order.
inline fn those_in(sites: [Site], range: (Site, Site)) -> [Site] {
  from sites
  claim are_those_in(result, sites, range)

  rest = sites[sites.partition_point(site => site < range.0)..]
  rest[..count_before(rest, range.1)]
}

inline fn count_before(sites: [Site], end: Site) -> Size {
  claim splits(sites, result, end)

  var count = 0
  while count < sites.size and sites[count] < end { count += 1 }
  count
}

inline fn Survey.read_scope(
  edit self,
  project: Project,
  file: FileId,
  name: NameId,
  declarations: [Site],
  imports: [Site],
  wildcards: (Site, Site),
  edit leads: List<Lead>,
) -> Group {
  spec ask = (old self).subject(project, file, name, []).ask
  spec is_ready = (old self).can_read_scope(project, file, name, declarations, imports)

  claim @carries_on_from(old self, project)
  claim if is_ready {
    is_meaning_of(result.meaning, @truth(project), ask, declarations + imports, wildcards)
  }

  first = leads.size
  @add_scope_leads(project, file, name, declarations, imports, wildcards, edit leads)
  spec (truth, asks) = (@truth(project), @asks)
  prove if is_ready {
    every lead in leads[first..] { lead.is_valid(truth, asks) }
  }

  var meaning = Meaning()
  for _done, lead in leads[first..] {
    invariant @carries_on_from(old self, project), asks.is_prefix_of(@asks)
    invariant if is_ready { joins_leads(meaning, leads[first..][.._done], truth, asks) }

    meaning = meaning.joined(@meaning_of(project, lead))
  }

  proof if is_ready {
    leads_give_meaning(meaning, leads[first..], truth, asks, ask, declarations + imports, wildcards)
  }

  Group { meaning, leads: (u32(first), u32(leads.size)) }
}

// A scope supplies a name by its own bindings, or else by its wildcards.
inline fn Survey.add_scope_leads(
  edit self,
  project: Project,
  file: FileId,
  name: NameId,
  declarations: [Site],
  imports: [Site],
  wildcards: (Site, Site),
  edit leads: List<Lead>,
) {
  spec truth = (old self).truth(project)
  spec ask = (old self).subject(project, file, name, []).ask
  spec is_ready = (old self).can_read_scope(project, file, name, declarations, imports)
  spec first = old leads.size

  claim @carries_on_from(old self, project), leads.size >= first
  claim if is_ready {
    are_scope_leads(leads[first..], truth, @asks, ask, declarations + imports, wildcards)
  }

  if declarations.is_empty() and imports.is_empty() {
    for site in wildcards.0..wildcards.1 {
      invariant @carries_on_from(old self, project), leads.size >= first
      invariant if is_ready {
        lead_to_wildcards(leads[first..], truth, @asks, ask, wildcards.0, site)
      }

      leads.push(:offer(@offer_id(project.outline(file).linked_file(site), name)))
    }

    return
  }

  for _done, site in declarations {
    invariant leads.size >= first
    invariant if is_ready {
      lead_to_bindings(leads[first..], truth, @asks, file, declarations[.._done])
    }

    leads.push(:declaration(BindingId { file, site }, project.outline(file).module_file(site)))
  }

  for _done, site in imports {
    invariant @carries_on_from(old self, project), leads.size >= first
    invariant if is_ready {
      lead_to_bindings(leads[first..], truth, @asks, file, declarations + imports[.._done])
    }

    leads.push(@lead_of(project, BindingId { file, site }, name))
  }
}
