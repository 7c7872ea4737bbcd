// What a survey's summaries ought to say, by the rules that a jump follows. None of this is built.

part proofs/truth

import ./outline { Site }
import ./paths { FileId }
import ./project { BindingId, Project }
import ./re_exports { dead_end, leads_by_first_hop }
import ./rules {
  Query, binds, deciding_scope, scope_gives, wildcard_gives, gets_by_what_it_names,
  gets_from_binding, goes_on_to, is_declaration, means_module, names, offers, qualifier_gives,
}
import ./words { Word }

// What can be true of a name: that something binds it, and that it leads to the target or to some
// other declaration. Or it may lead to a module import whose file isn't the one that's given.
pub spec type Fact = offered | target | other_declaration | module_besides(FileId?)

// A name that's imported from a file.
pub data Ask { file: FileId, text: List<u8>, hash: u32 }

pub spec fn Ask.of(file: FileId, name: Word) -> Ask {
  Ask { file, text: name.text, hash: name.hash }
}

pub spec fn Ask.name(self) -> Word { Word { text: @text, hash: @hash } }

pub spec data Truth { project: Project, target: BindingId }

pub spec fn Truth.query(self, file: FileId, site: Site) -> Query {
  Query { project: @project, file, site, depth: :declarations }
}

// Whether a declaration that a name leads to makes the fact true.
pub spec fn Truth.counts(self, meant: BindingId, fact: Fact) -> Bool {
  if fact is :module_besides(other) {
    return @project.contents(meant.file).module_target(meant.site) is some(file) and file != other
  }

  (meant == @target) == (fact == :target)
}

// Whether a jump from this site gives a declaration that makes the fact true.
pub spec fn Truth.of_jump(self, file: FileId, site: Site, fact: Fact) -> Bool {
  opaque

  any meant: BindingId { @query(file, site).means(meant) and @counts(meant, fact) }
}

pub spec fn Truth.of_binding(self, id: BindingId, fact: Fact) -> Bool {
  fact == :offered or @of_jump(id.file, id.site, fact)
}

pub spec fn Truth.of_ask(self, ask: Ask, fact: Fact) -> Bool {
  opaque

  any id: BindingId {
    offers(@project, ask.file, ask.name(), id) and @of_binding(id, fact)
  }
}

pub spec fn Truth.of_scope(self, file: FileId, scope: Int, use: Site, fact: Fact) -> Bool {
  opaque

  any id: BindingId {
    scope_gives(@project, file, scope, use, id) and @of_binding(id, fact)
  }
}

pub spec fn Truth.is_import(self, id: BindingId) -> Bool {
  @project.contents(id.file).kind(id.site) == :imported
}

// What an import asks for.
pub spec fn Truth.ask_of(self, id: BindingId) -> Ask {
  outline = @project.contents(id.file)
  source = outline.source_site(id.site)
  Ask.of(outline.link_target(source), @project.word_at(id.file, source))
}
