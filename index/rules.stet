// The rules of what a name means, which the resolver is proved to follow. None of this is built.

part laws, proofs/rules

import ./nesting { encloses }
import ./outline { Outline, Site }
import ./paths { FileId }
import ./project { BindingId, Project }
import ./re_exports { Hops }
import ./resolver { Depth }
import ./words { Word }

// Whether importing the name from `start` gets this declaration or import.
pub spec fn offers(project: Project, start: FileId, name: Word, id: BindingId) -> Bool {
  opaque

  project.supplies(start, name, id.file) and project.contents(id.file).exports_site(name, id.site)
}

// Whether the site declares or imports the use's name in this scope.
pub spec fn binds(outline: Outline, scope: Int, use: Site, site: Site) -> Bool {
  outline.first_declaration <= site < outline.first_wildcard
    and outline.name_number(site) == outline.name_number(use)
    and outline.home_scope(site) == scope
}

// Whether this wildcard is in the scope, and offers the binding under the use's name.
pub spec fn wildcard_gives(
  project: Project,
  file: FileId,
  scope: Int,
  use: Site,
  wildcard: Site,
  id: BindingId,
) -> Bool {
  outline = project.contents(file)
  outline.first_wildcard <= wildcard < outline.site_count
    and outline.home_scope(wildcard) == scope
    and offers(project, outline.link_target(wildcard), project.word_at(file, use), id)
}

// A scope gives a name its own bindings, or if it has none, what every one of its wildcards offers.
pub spec fn scope_gives(
  project: Project,
  file: FileId,
  scope: Int,
  use: Site,
  id: BindingId,
) -> Bool {
  opaque

  outline = project.contents(file)
  if any site: Site { binds(outline, scope, use, site) } {
    id.file == file and binds(outline, scope, use, id.site)
  } else {
    any wildcard: Site { wildcard_gives(project, file, scope, use, wildcard, id) }
  }
}

// The nearest scope, from this one outward, that gives the use's name anything. If none does, it's
// the top level.
pub spec fn deciding_scope(project: Project, file: FileId, scope: Int, use: Site) -> Int {
  decreases max(scope, 0)

  outline = project.contents(file)
  if not 0 < scope < outline.scope_count { return scope }
  if any id: BindingId { scope_gives(project, file, scope, use, id) } { return scope }
  deciding_scope(project, file, outline.outer_scope(scope), use)
}

// Whether a jump from the site finds a module import of the file `target`.
pub spec fn means_module(project: Project, file: FileId, site: Site, target: FileId) -> Bool {
  opaque

  decreases (site, 4)

  any id: BindingId {
    Query { project, file, site, depth: :declarations }.means(id)
      and project.contents(id.file).module_target(id.site) == target
  }
}

// A member gets all that importing its name would, from each module that its qualifier means.
pub spec fn qualifier_gives(project: Project, file: FileId, member: Site, id: BindingId) -> Bool {
  opaque

  decreases (member, 0)

  qualifier = project.contents(file).qualifier_site(member)
  qualifier < member and any start: FileId {
    means_module(project, file, qualifier, start)
      and offers(project, start, project.word_at(file, member), id)
  }
}

// Whether a site names this binding, before any named import is followed.
pub spec fn names(project: Project, file: FileId, site: Site, id: BindingId) -> Bool {
  opaque

  decreases (site, 1)

  outline = project.contents(file)
  match outline.kind(site) {
    :use => scope_gives(
      project,
      file,
      deciding_scope(project, file, outline.home_scope(site), site),
      site,
      id,
    )
    :source => offers(project, outline.link_target(site), project.word_at(file, site), id)
    :member => qualifier_gives(project, file, site, id)
    :declaration | :imported => id == BindingId { file, site }
    :wildcard => false
  }
}

pub spec fn is_declaration(project: Project, id: BindingId) -> Bool {
  project.contents(id.file).kind(id.site) == :declaration
}

// Whether a jump of this depth goes no further than the binding.
pub spec fn stops_at(project: Project, depth: Depth, id: BindingId) -> Bool {
  outline = project.contents(id.file)
  is_declaration(project, id)
    or (depth == :origins and (id.site < outline.first_imported or outline.is_aliased(id.site)))
}

// Whether `imported` is a named import that has to be followed, and gets this binding.
pub spec fn goes_on_to(project: Project, depth: Depth, imported: BindingId, id: BindingId) -> Bool {
  opaque

  outline = project.contents(imported.file)
  source = outline.source_site(imported.site)
  not stops_at(project, depth, imported)
    and offers(project, outline.link_target(source), project.word_at(imported.file, source), id)
}

// The name at a site, and how far its imports are to be followed.
pub spec data Query { project: Project, file: FileId, site: Site, depth: Depth }

// Whether the name leads to this binding, through any number of named imports, and stops there.
pub spec fn Query.means(self, id: BindingId) -> Bool {
  decreases (@site, 3)

  @gets_to(id) and stops_at(@project, @depth, id)
}

pub spec fn Query.at(self, id: BindingId) -> Query {
  Query { ..self, file: id.file, site: id.site }
}

pub spec fn Query.is_ambiguous(self) -> Bool {
  any one: BindingId {
    any other: BindingId { one != other and @means(one) and @means(other) }
  }
}

pub spec fn Query.has_one_meaning(self) -> Bool {
  not @is_ambiguous() and any id: BindingId { @means(id) }
}

pub spec fn has_rival_modules(project: Project, file: FileId, site: Site) -> Bool {
  opaque

  any one: FileId {
    any other: FileId {
      one != other
        and means_module(project, file, site, one)
        and means_module(project, file, site, other)
    }
  }
}

// This is only false of a member that comes after a name which means modules of different files.
pub spec fn has_clear_qualifiers(project: Project, file: FileId, site: Site) -> Bool {
  decreases site

  if project.contents(file).kind(site) != :member { return true }
  qualifier = project.contents(file).qualifier_site(site)
  not has_rival_modules(project, file, qualifier)
    and (qualifier >= site or has_clear_qualifiers(project, file, qualifier))
}

pub spec fn Query.gets_to(self, id: BindingId) -> Bool {
  opaque

  decreases (@site, 2)

  any first: BindingId {
    names(@project, @file, @site, first)
      and Way { project: @project, depth: @depth, first }.gets_to(id)
  }
}

// A jump that starts from these bindings, whether or not some site names just them.
pub spec data Jump { project: Project, depth: Depth, firsts: List<BindingId> }

pub spec fn Jump.means(self, id: BindingId) -> Bool {
  @gets_to(id) and stops_at(@project, @depth, id)
}

pub spec fn Jump.gets_to(self, id: BindingId) -> Bool {
  opaque

  any first: BindingId {
    @firsts.has(first) and Way { project: @project, depth: @depth, first }.gets_to(id)
  }
}

// The named imports that go on from one binding.
spec data Way { project: Project, depth: Depth, first: BindingId }

spec fn Way.gets_to(self, id: BindingId) -> Bool {
  opaque

  any hops: Hops { @gets_within(id, hops.count) }
}

spec fn Way.gets_within(self, id: BindingId, hops: Int) -> Bool {
  decreases max(hops, 0)

  if id == @first { return true }
  hops > 0 and any via: BindingId {
    @gets_within(via, hops - 1) and goes_on_to(@project, @depth, via, id)
  }
}
