// Works out what one name means at each place where one file has it as a member. That takes the
// modules that its qualifiers mean, which are other names.

part of survey

// The modules that one file's qualifiers mean, as far as one survey has worked them out. It's used
// for one file after another.
pub type Qualifiers {
  file: FileId? = none,
  // For each use or member that's been worked out, which of `modules` lists the files of its own.
  modules_at: List<u32?> = [],
  modules: List<List<FileId>> = [],
  // These are scratch space.
  sites: List<Site> = [],
  reading: Reading = Reading(),
}

pub fn Qualifiers.new() -> Qualifiers { Qualifiers {} }

fn Qualifiers.turn_to(edit self, project: Project, file: FileId) {
  if @file == file { return }

  @file = file
  @modules.clear()
  @modules_at.clear()
  @modules_at.grow_to(project.outline(file).first_declaration, none)
}

inline fn Qualifiers.position(self, site: Site) -> u32 {
  @modules_at[site] else panic("a qualifier is worked out before its member")
}

// Adds the members to a reading that has all the sites before them.
fn Survey.read_members(
  edit self,
  project: Project,
  file: FileId,
  name: NameId,
  sites: [Site],
  edit qualifiers: Qualifiers,
  edit reading: Reading,
) {
  outline = project.outline(file)
  qualifiers.turn_to(project, file)
  var group_by_position = Map<u32, u32>()
  for at in reading.group_of.size..count_before(sites, outline.first_declaration) {
    @work_out_qualifiers(project, file, sites[at], edit qualifiers)

    // Members whose qualifiers share a list of modules can share a group.
    position = qualifiers.position(outline.qualifier(sites[at]))
    if not group_by_position.has(position) {
      group = @read_offers(project, qualifiers.modules[position], name, edit reading.leads)
      group_by_position[position] = u32(reading.groups.size)
      reading.groups.push(group)
    }

    reading.group_of.push(group_by_position[position])
  }
}

// Works out each name before this member in its qualified use, unless that's been done.
fn Survey.work_out_qualifiers(
  edit self,
  project: Project,
  file: FileId,
  member: Site,
  edit qualifiers: Qualifiers,
) {
  outline = project.outline(file)
  var first = member, qualifier = outline.qualifier(member)
  while qualifiers.modules_at[qualifier] is none {
    decreases qualifier

    if outline.kind(qualifier) == :use {
      @work_out_use(project, file, qualifier, edit qualifiers)
      break
    }

    (first, qualifier) = (qualifier, outline.qualifier(qualifier))
  }

  for earlier in first..member { @work_out_member(project, file, earlier, edit qualifiers) }
}

// It does all the file's uses of that name at once.
fn Survey.work_out_use(
  edit self,
  project: Project,
  file: FileId,
  use: Site,
  edit qualifiers: Qualifiers,
) {
  name = @name_id(project, @view.name_at(project, file, use))
  @view.find_sites(project.outline(file), @word(name), edit qualifiers.sites)
  @read_unqualified(project, file, name, qualifiers.sites, edit qualifiers.reading)

  first = qualifiers.modules.size
  for group in qualifiers.reading.groups {
    qualifiers.modules.push(@modules_of(project, group, qualifiers.reading.leads))
  }

  for at, group in qualifiers.reading.group_of {
    qualifiers.modules_at[qualifiers.sites[at]] = u32(first + group)
  }
}

fn Survey.work_out_member(
  edit self,
  project: Project,
  file: FileId,
  member: Site,
  edit qualifiers: Qualifiers,
) {
  name = @name_id(project, @view.name_at(project, file, member))
  position = qualifiers.position(project.outline(file).qualifier(member))
  qualifiers.reading.leads.clear()
  group = @read_offers(project, qualifiers.modules[position], name, edit qualifiers.reading.leads)
  modules = @modules_of(project, group, qualifiers.reading.leads)
  qualifiers.modules_at[member] = u32(qualifiers.modules.size)
  qualifiers.modules.push(modules)
}

// Returns all that importing the name from these files gets.
fn Survey.read_offers(
  edit self,
  project: Project,
  modules: [FileId],
  name: NameId,
  edit leads: List<Lead>,
) -> Group {
  first = leads.size
  var meaning = Meaning()
  for start in modules {
    lead = Lead.offer(@offer_id(start, name))
    meaning = meaning.joined(@meaning_of(project, lead))
    leads.push(lead)
  }

  Group { meaning, leads: (u32(first), u32(leads.size)) }
}

// Returns the files of the module imports that a group leads to.
fn Survey.modules_of(edit self, project: Project, group: Group, leads: [Lead]) -> List<FileId> {
  match group.meaning.modules {
    :nothing => []
    :one(file) => [file]
    :many => {
      var ends = @ends_of(group.meaning, leads[group.leads.0..group.leads.1])
      ends.retain(id => project.outline(id.file).kind(id.site) == :declaration)
      project.module_files(ends)
    }
  }
}
