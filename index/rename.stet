// Works out what a rename has to edit.

import ./ids { FileId, Name }
import ./interner { Interner }
import ./outline { Site }
import ./resolver { BindingId, Resolver }

pub data Rename { edits: Map<FileId, List<Site>> = Map() }

// The target is a declaration or an alias. A name is edited if the target is its only origin, so
// one that merely has the same spelling, or that comes through an alias, is left alone.
pub fn plan_rename(edit resolver: Resolver, names: Interner, target: BindingId) -> Rename {
  old_name = resolver.binding(target).name
  var rename = Rename {}
  rename.edits[target.file] = [:binding(target.at)]
  for file in files_in_reach(resolver, names, target, old_name) {
    for site in resolver.outline(file).references_named(old_name) {
      if resolver.origins(file, site) == [target] {
        rename.edits.get_or_insert(file, []).push(site)
      }
    }
  }

  rename
}

// Returns the files in which a name could lead to the target.
fn files_in_reach(
  resolver: Resolver,
  names: Interner,
  target: BindingId,
  name: Name,
) -> List<FileId> {
  if resolver.binding(target).is_exported {
    names.files_mentioning(u32(name)).keys()
  } else {
    [target.file]
  }
}
