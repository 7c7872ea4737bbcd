// Works out what one name means at each place where one file has it as a member. That takes the
// modules that its qualifiers mean, which are other names.

part of survey

// The modules that one file's qualifiers mean, as far as one survey has worked them out. It's used
// for one file after another.
pub type Qualifiers {
  file: FileId? = none,
  // For each site that's been worked out, the position in `modules` of the files that it means.
  modules_at: List<u32?> = [],
  modules: List<List<FileId>> = [],
  // These are scratch space.
  sites: List<Site> = [],
  reading: Reading = Reading(),
}

pub fn Qualifiers.new() -> Qualifiers { Qualifiers {} }

fn Qualifiers.turn_to(edit self, project: Project, file: FileId) {
  claim @file == file
  claim if (old self).are_right(project) { @are_right_for(project, file) }

  if @file == file { return }

  @file = file
  @modules.clear()
  @modules_at.clear()
  @modules_at.grow_to(project.outline(file).first_declaration, none)
}

inline fn Qualifiers.position(self, site: Site) -> u32 {
  @modules_at[site] else panic("a qualifier is worked out before its member")
}

// Adds the members to a reading that has all the sites before them.
fn Survey.read_members(
  edit self,
  project: Project,
  file: FileId,
  name: NameId,
  sites: [Site],
  edit qualifiers: Qualifiers,
  edit reading: Reading,
) {
  spec subject = (old self).subject(project, file, name, sites)
  spec is_ready = (old self).is_ready_for(subject, name)
    and (old qualifiers).are_right(project)
    and splits(sites, old reading.group_of.size, project.contents(file).first_member)
    and subject.has_read_groups(old reading.group_of, old reading.groups)

  claim @carries_on_from(old self, project)
  claim if is_ready {
    qualifiers.are_right(project)
      and splits(sites, reading.group_of.size, project.contents(file).first_declaration)
      and subject.has_read_groups(reading.group_of, reading.groups)
  }

  outline = project.outline(file)
  qualifiers.turn_to(project, file)
  var group_by_position = Map<u32, u32>()
  for at in reading.group_of.size..count_before(sites, outline.first_declaration) {
    invariant @carries_on_from(old self, project),
      reading.group_of.size == at,
      qualifiers.file == file
    invariant if is_ready { qualifiers.are_right_for(project, file) }
    invariant if is_ready { subject.has_read_groups(reading.group_of, reading.groups) }
    invariant if is_ready {
      subject.has_module_groups(group_by_position, qualifiers.modules, reading.groups)
    }

    @work_out_qualifiers(project, file, sites[at], edit qualifiers)

    // Members whose qualifiers share a list of modules can share a group.
    position = qualifiers.position(outline.qualifier(sites[at]))
    if not group_by_position.has(position) {
      group = @read_offers(project, file, qualifiers.modules[position], name, edit reading.leads)
      group_by_position[position] = u32(reading.groups.size)
      reading.groups.push(group)
    }

    group = group_by_position[position]
    proof if is_ready {
      (modules, meaning) = (qualifiers.modules[position], reading.groups[group].meaning)
      member_is_read(subject.truth, subject.ask, sites[at], modules, meaning)
    }

    reading.group_of.push(group)
  }
}

// Works out each name before this member in its qualified use, unless that's been done.
fn Survey.work_out_qualifiers(
  edit self,
  project: Project,
  file: FileId,
  member: Site,
  edit qualifiers: Qualifiers,
) {
  spec is_ready = (old self).is_right(project) and (old qualifiers).are_right_for(project, file)

  claim @carries_on_from(old self, project),
    (old qualifiers.modules).is_prefix_of(qualifiers.modules)
  claim if is_ready { qualifiers.are_right_for(project, file) }

  outline = project.outline(file)
  var first = member, qualifier = outline.qualifier(member)
  while qualifiers.modules_at[qualifier] is none and outline.kind(qualifier) == :member {
    decreases qualifier

    (first, qualifier) = (qualifier, outline.qualifier(qualifier))
  }

  if qualifiers.modules_at[qualifier] is none {
    @work_out_use(project, file, qualifier, edit qualifiers)
  }

  for earlier in first..member { @work_out_member(project, file, earlier, edit qualifiers) }
}

// It does all the file's uses of that name at once.
fn Survey.work_out_use(
  edit self,
  project: Project,
  file: FileId,
  use: Site,
  edit qualifiers: Qualifiers,
) {
  spec is_ready = (old self).is_right(project) and (old qualifiers).are_right_for(project, file)

  claim @carries_on_from(old self, project),
    (old qualifiers.modules).is_prefix_of(qualifiers.modules)
  claim if is_ready { qualifiers.are_right_for(project, file) }

  name = @name_id(project, @view.name_at(project, file, use))
  @view.find_sites(project.outline(file), @word(name), edit qualifiers.sites)
  @read_unqualified(project, file, name, qualifiers.sites, edit qualifiers.reading)

  first = qualifiers.modules.size
  for _done, group in qualifiers.reading.groups {
    invariant qualifiers.modules.size == first + _done

    qualifiers.modules.push(@modules_of(project, group, qualifiers.reading.leads))
  }

  for at, group in qualifiers.reading.group_of {
    site = qualifiers.sites[at]
    proof if is_ready {
      meaning = qualifiers.reading.groups[group].meaning
      summary_gives_modules(@truth(project), file, site, meaning, qualifiers.modules[first + group])
    }

    qualifiers.modules_at[site] = u32(first + group)
  }
}

fn Survey.work_out_member(
  edit self,
  project: Project,
  file: FileId,
  member: Site,
  edit qualifiers: Qualifiers,
) {
  spec is_ready = (old self).is_right(project) and (old qualifiers).are_right_for(project, file)

  claim @carries_on_from(old self, project),
    (old qualifiers.modules).is_prefix_of(qualifiers.modules)
  claim if is_ready { qualifiers.are_right_for(project, file) }

  name = @name_id(project, @view.name_at(project, file, member))
  spec subject = @subject(project, file, name, [])
  prove if is_ready { project.word_at(file, member) == subject.ask.name() }
  position = qualifiers.position(project.outline(file).qualifier(member))
  qualifiers.reading.leads.clear()
  group =
    @read_offers(project, file, qualifiers.modules[position], name, edit qualifiers.reading.leads)
  modules = @modules_of(project, group, qualifiers.reading.leads)
  proof if is_ready {
    member_is_read(subject.truth, subject.ask, member, qualifiers.modules[position], group.meaning)
    summary_gives_modules(subject.truth, file, member, group.meaning, modules)
  }

  qualifiers.modules_at[member] = u32(qualifiers.modules.size)
  qualifiers.modules.push(modules)
}

// Returns all that importing the name from these files gets.
fn Survey.read_offers(
  edit self,
  project: Project,
  _file: FileId,
  modules: [FileId],
  name: NameId,
  edit leads: List<Lead>,
) -> Group {
  spec subject = (old self).subject(project, _file, name, [])
  spec is_ready = (old self).is_right(project) and u32(name) < old @names.size

  claim @carries_on_from(old self, project)
  claim if is_ready {
    joins_offers(result.meaning, subject.truth, subject.ask, modules)
  }

  first = leads.size
  var meaning = Meaning()
  for _done, start in modules {
    invariant @carries_on_from(old self, project)
    invariant if is_ready {
      joins_offers(meaning, subject.truth, subject.ask, modules[.._done])
    }

    lead = Lead.offer(@offer_id(start, name))
    meaning = meaning.joined(@meaning_of(project, lead))
    leads.push(lead)
  }

  Group { meaning, leads: (u32(first), u32(leads.size)) }
}

// Returns the files of the module imports that a group leads to.
fn Survey.modules_of(edit self, project: Project, group: Group, leads: [Lead]) -> List<FileId> {
  claim @carries_on_from(old self, project), summarizes(group.meaning, result)

  match group.meaning.modules {
    :nothing => []
    :one(file) => [file]
    :many => {
      sketch = @sketch_of(group.meaning, leads[group.leads.0..group.leads.1])
      project.module_files(@declarations(project, sketch))
    }
  }
}
