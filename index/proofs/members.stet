// Why a reading gives each member what the rules do. A summary can't name the files of rival
// modules, so the members that follow those are left out.

part of survey

spec fn are_modules_of(files: [FileId], project: Project, file: FileId, site: Site) -> Bool {
  opaque

  not has_clear_qualifiers(project, file, site)
    or has_rival_modules(project, file, site)
    or every start: FileId { files.has(start) == means_module(project, file, site, start) }
}

// Whether each site that's been worked out has the right modules.
spec fn are_worked_out(
  modules_at: [u32?],
  modules: [List<FileId>],
  project: Project,
  file: FileId,
) -> Bool {
  every site: Site {
    if site < modules_at.size and modules_at[site] is some(position) {
      position < modules.size and are_modules_of(modules[position], project, file, site)
    }
  }
}

pub spec fn Qualifiers.are_right(self, project: Project) -> Bool {
  file = @file else return true
  are_worked_out(@modules_at, @modules, project, file)
}

spec fn Qualifiers.are_right_for(self, project: Project, file: FileId) -> Bool {
  are_worked_out(@modules_at, @modules, project, file)
}

spec fn summarizes(meaning: Meaning, files: [FileId]) -> Bool {
  meaning.modules == :many
    or every start: FileId { files.has(start) == (meaning.modules == :one(start)) }
}

proof fn summary_gives_modules(
  truth: Truth,
  file: FileId,
  site: Site,
  meaning: Meaning,
  files: [FileId],
) {
  require is_read_rightly(meaning, truth, file, site), summarizes(meaning, files)
  claim are_modules_of(files, truth.project, file, site)

  project = truth.project
  if not has_clear_qualifiers(project, file, site) { return }

  prove every other: FileId? {
    meaning.says(:module_besides(other))
      == any start: FileId { start != other and means_module(project, file, site, start) }
  } by {
    truth_of_modules(truth, file, site, other)
  }

  prove meaning.says(:module_besides(none)) == (meaning.modules != :nothing)
  prove every start: FileId {
    if means_module(project, file, site, start) and not has_rival_modules(project, file, site) {
      not meaning.says(:module_besides(start)) and meaning.modules == :one(start)
    }
  }
}

// Whether it's the meaning of importing the name from all of these files.
spec fn joins_offers(meaning: Meaning, truth: Truth, ask: Ask, files: [FileId]) -> Bool {
  opaque

  every fact: Fact {
    meaning.says(fact) == any file in files { truth.of_ask(Ask { ..ask, file }, fact) }
  }
}

proof fn member_is_read(truth: Truth, ask: Ask, member: Site, modules: [FileId], meaning: Meaning) {
  spec (project, file) = (truth.project, ask.file)
  spec qualifier = project.contents(file).qualifier_site(member)

  require project.contents(file).kind(member) == :member, qualifier < member
  require project.word_at(file, member) == ask.name(), joins_offers(meaning, truth, ask, modules)
  require are_modules_of(modules, project, file, qualifier)

  claim is_read_rightly(meaning, truth, file, member)

  if not has_clear_qualifiers(project, file, member) { return }

  prove every fact: Fact {
    fact == :offered or meaning.says(fact) == truth.of_jump(file, member, fact)
  } by {
    truth_of_member(truth, ask, member, modules, fact)
  }
}

spec fn Subject.has_read_groups(self, group_of: [u32], groups: [Group]) -> Bool {
  group_of.size <= @sites.size and every at, group in group_of {
    group < groups.size and is_read_rightly(groups[group].meaning, @truth, @ask.file, @sites[at])
  }
}

// Whether each group has the meaning of importing the name from its list of modules.
spec fn Subject.has_module_groups(
  self,
  group_by_position: Map<u32, u32>,
  modules: [List<FileId>],
  groups: [Group],
) -> Bool {
  every position, group in group_by_position {
    position < modules.size
      and group < groups.size
      and joins_offers(groups[group].meaning, @truth, @ask, modules[position])
  }
}
