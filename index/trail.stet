// What one jump has already asked for, as it follows named imports.
//
// A lookup for each import is quickest, until there are many imports of one name. Thousands of
// modules may ask their package for it, and each be offered all the others. So from then on the
// jump reads the files itself, and passes over those that it has read for that name.

import ./paths { FileId }
import ./project { BindingId, Project }
import ./re_exports { leads_onward, leads_stay_in, leads_to_itself }
import ./rules { offers }
import ./words { Word }

// How many imports of one name get a lookup each.
const few_imports = 32

pub type Trail {
  // These only decide which way is taken, so names can share a hash.
  imports_by_hash: Map<u32, Int> = Map(),
  files_read: Map<List<u8>, Set<FileId>> = Map(),
}

pub fn Trail.new() -> Trail { Trail {} }

// Counts an import of the name, and returns whether there have still been only a few.
pub fn Trail.count_import(edit self, name: Word) -> Bool {
  @imports_by_hash.increment(name.hash)
  @imports_by_hash[name.hash] <= few_imports
}

spec fn Trail.has_read(self, file: FileId, text: List<u8>) -> Bool {
  @files_read.get(text) is some(files) and files.has(file)
}

spec fn word_of(project: Project, text: List<u8>) -> Word {
  Word { text, hash: project.hasher.hash_of(text) }
}

// Whether it has followed the wildcards of each file that it read and that lacked the name.
pub spec fn Trail.is_complete(self, project: Project) -> Bool {
  every text, files in @files_read { is_closed(project, word_of(project, text), files) }
}

spec fn is_closed(project: Project, name: Word, files: Set<FileId>) -> Bool {
  every file in files { is_followed(project, name, file, files) }
}

spec fn is_followed(project: Project, name: Word, file: FileId, files: Set<FileId>) -> Bool {
  project.contents(file).has_export(name)
    or every next in project.re_exports.edges(file) { files.has(next) }
}

pub spec fn Trail.has_given(self, project: Project, id: BindingId) -> Bool {
  any text: List<u8> {
    @has_read(id.file, text)
      and project.contents(id.file).exports_site(word_of(project, text), id.site)
  }
}

// Adds the bindings that an import from `start` gets, apart from those that it has given before.
pub fn Trail.add_exports(
  edit self,
  project: Project,
  start: FileId,
  name: Word,
  edit found: List<BindingId>,
) {
  proved require @is_complete(project), name == word_of(project, name.text)
  claim @is_complete(project)
  claim every id: BindingId {
    @has_given(project, id)
      == ((old self).has_given(project, id) or offers(project, start, name, id))
  }

  claim every id in old found { found.has(id) }
  claim every id in found { (old found).has(id) or offers(project, start, name, id) }
  claim every id in found { (old found).has(id) or project.all_exports().has(id) }
  claim every id: BindingId {
    if offers(project, start, name, id) { found.has(id) or (old self).has_given(project, id) }
  }

  edit files = @files_read.get_or_insert(name.text, Set())
  read_new_files(project, start, name, edit files, edit found)
}

fn read_new_files(
  project: Project,
  start: FileId,
  name: Word,
  edit files: Set<FileId>,
  edit found: List<BindingId>,
) {
  spec graph = project.re_exports
  spec stops = project.files_exporting(name)

  proved require is_closed(project, name, files)
  claim is_closed(project, name, files)
  claim every file: FileId {
    files.has(file) == ((old files).has(file) or graph.leads(stops, start, file))
  }

  claim every id: BindingId {
    found.has(id)
      == ((old found).has(id)
        or (offers(project, start, name, id) and not (old files).has(id.file)))
  }

  claim terminates

  spec candidates = files.keys() + [start] + project.linked_files()
  first = files.size
  var next = first
  files.add(start)
  proof leads_to_itself(graph, stops, start)
  while next < files.size {
    decreases max(candidates.size - next, 0)
    invariant first <= next <= files.size, (old files).keys().is_prefix_of(files.keys())
    invariant files.has(start)
    invariant every file in files {
      candidates.has(file) and ((old files).has(file) or graph.leads(stops, start, file))
    }

    invariant every file in files.keys()[..next] { is_followed(project, name, file, files) }
    invariant every id: BindingId {
      found.has(id)
        == ((old found).has(id)
          or (files.keys()[first..next].has(id.file)
            and project.contents(id.file).exports_site(name, id.site)))
    }

    proof pigeonhole(files.keys(), met => met, candidates)
    file = files.key_at(next)
    next += 1
    if project.outline(file).exports(name) {
      project.outline(file).add_exports(name, edit found, site => BindingId { file, site })
    } else {
      proof leads_onward(graph, stops, start, file)
      files.extend(project.re_exports.targets_of(file))
    }
  }

  proof leads_stay_in(graph, stops, start, file => files.has(file))
  prove every file: FileId {
    files.keys()[first..next].has(file) == (files.has(file) and not (old files).has(file))
  }
}
