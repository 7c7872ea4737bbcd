// Why a survey ends: it works out each pair of a file and a name once, and it only meets the files
// and names that are written in the project.

part of survey

// Whether every name that's new since the earlier survey is written in the view.
pub spec fn Survey.adds_written_names(self, earlier: Survey<V>, project: Project) -> Bool {
  @view.new_spelling() == earlier.view.new_spelling()
    and earlier.texts().is_prefix_of(@texts())
    and every text in @texts() { earlier.texts().has(text) or @can_spell(project, text) }
}

// Whether every new offer is of a file that the project knows, and of one of the survey's names.
spec fn Survey.adds_written_offers(self, earlier: Survey<V>, project: Project) -> Bool {
  @offers.size >= earlier.offers.size and every (file, name), _ in @offer_ids {
    earlier.offer_ids.has((file, name))
      or (known_files(project).has(file) and u32(name) < @names.size)
  }
}

spec fn known_files(project: Project) -> [FileId] { project.linked_files() + project.files() }

pub spec fn Survey.texts(self) -> [List<u8>] { @name_ids.keys() }

spec fn Survey.can_spell(self, project: Project, text: [u8]) -> Bool {
  project.spellings().has(text) or text == (@view.new_spelling() else [])
}

// How many more times its meanings could grow.
spec fn Survey.room(self) -> Int { @offers.sum(offer => offer.meaning.room()) }

// The most names that it can come to have.
pub spec fn Survey.name_limit(self, project: Project) -> Int {
  @names.size + project.spellings().size + 1
}

pub proof fn names_are_limited<V: View>(survey: Survey<V>, earlier: Survey<V>, project: Project) {
  require survey.adds_written_names(earlier, project)
  claim survey.texts().size <= earlier.name_limit(project)

  pigeonhole(
    survey.texts(),
    text => text,
    earlier.texts() + project.spellings() + [earlier.view.new_spelling() else []],
  )
}

// The offers that it can come to have.
spec fn Survey.possible_offers(self, project: Project) -> [(FileId, NameId)] {
  @offer_ids.keys() + pairs(known_files(project), @name_limit(project))
}

// Each of the files with each of the first `count` names.
spec fn pairs(files: [FileId], count: Int) -> [(FileId, NameId)] {
  opaque

  decreases max(count, 0)
  claim every file in files {
    every name: NameId {
      if u32(name) < count { result.has((file, name)) }
    }
  }

  if count <= 0 { return [] }
  pairs(files, count - 1) + files.map(file => (file, NameId(u32.wrap(count - 1))))
}

proof fn offers_are_limited<V: View>(survey: Survey<V>, earlier: Survey<V>, project: Project) {
  require survey.adds_written_names(earlier, project), survey.adds_written_offers(earlier, project)
  claim survey.offers.size <= earlier.possible_offers(project).size

  names_are_limited(survey, earlier, project)
  new_ones = pairs(known_files(project), earlier.name_limit(project))

  prove every pair in survey.offer_ids.keys() {
    earlier.offer_ids.has(pair) or new_ones.has((pair.0, pair.1))
  }

  pigeonhole(survey.offer_ids.keys(), pair => pair, earlier.possible_offers(project))
}
