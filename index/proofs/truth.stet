// What's true of a name follows from what's true one step further on, which is how a survey works.

part of truth

pub proof fn truth_of_site(truth: Truth, file: FileId, site: Site, fact: Fact) {
  claim truth.of_jump(file, site, fact) == any id: BindingId {
    names(truth.project, file, site, id) and truth.of_jump(id.file, id.site, fact)
  }

  gets_by_what_it_names(truth.query(file, site))
  prove every id: BindingId {
    truth.of_jump(id.file, id.site, fact) == any meant: BindingId {
      truth.query(file, site).at(id).means(meant) and truth.counts(meant, fact)
    }
  }
}

pub proof fn truth_of_declaration(truth: Truth, id: BindingId, fact: Fact) {
  require is_declaration(truth.project, id)
  claim truth.of_jump(id.file, id.site, fact) == truth.counts(id, fact)

  gets_from_binding(truth.query(id.file, id.site), id)
  prove every meant: BindingId { truth.query(id.file, id.site).means(meant) == (meant == id) }
}

pub proof fn truth_of_import(truth: Truth, id: BindingId, fact: Fact) {
  require truth.is_import(id), fact != :offered
  claim truth.of_jump(id.file, id.site, fact) == truth.of_ask(truth.ask_of(id), fact)

  (query, ask) = (truth.query(id.file, id.site), truth.ask_of(id))
  gets_from_binding(query, id)
  prove every next: BindingId {
    goes_on_to(truth.project, :declarations, id, next)
      == offers(truth.project, ask.file, ask.name(), next)
  }

  prove every next: BindingId {
    truth.of_jump(next.file, next.site, fact)
      == any meant: BindingId { query.at(next).means(meant) and truth.counts(meant, fact) }
  } by {
    unfold truth.of_jump(next.file, next.site, fact)
  }

  unfold truth.of_jump(id.file, id.site, fact)
  unfold truth.of_ask(ask, fact)
}

// A file offers its own exports of a name, or if it has none, all that its wildcards offer.
pub proof fn truth_of_ask(truth: Truth, ask: Ask, fact: Fact) {
  spec project = truth.project
  spec outline = project.contents(ask.file)

  claim if outline.has_export(ask.name()) {
    truth.of_ask(ask, fact) == any site: Site {
      outline.exports_site(ask.name(), site)
        and truth.of_binding(BindingId { file: ask.file, site }, fact)
    }
  } by {
    dead_end(project.re_exports, project.files_exporting(ask.name()), ask.file)
  }

  claim if not outline.has_export(ask.name()) {
    truth.of_ask(ask, fact) == any next in project.re_exports.edges(ask.file) {
      truth.of_ask(Ask { ..ask, file: next }, fact)
    }
  } by {
    leads_by_first_hop(project.re_exports, project.files_exporting(ask.name()), ask.file)
    prove every id: BindingId {
      offers(project, ask.file, ask.name(), id)
        == any next in project.re_exports.edges(ask.file) { offers(project, next, ask.name(), id) }
    }
  }
}

// A file offers all that each of its suppliers does.
pub proof fn truth_of_supplier(truth: Truth, ask: Ask, file: FileId) {
  spec project = truth.project

  require project.supplies(ask.file, ask.name(), file)

  claim truth.of_ask(Ask { ..ask, file }, :offered)
  claim every fact: Fact {
    if truth.of_ask(Ask { ..ask, file }, fact) { truth.of_ask(ask, fact) }
  }

  dead_end(project.re_exports, project.files_exporting(ask.name()), file)
  outline = project.contents(file)
  prove every at in 0..outline.export_count {
    if outline.export_at(at).is_named(ask.name()) {
      offers(project, file, ask.name(), BindingId { file, site: outline.export_at(at).site })
    }
  }
}

pub proof fn export_is_a_binding(project: Project, id: BindingId, name: Word) {
  spec outline = project.contents(id.file)

  require outline.exports_site(name, id.site)

  claim outline.has_export(name) and outline.text_at(id.site) == name.text
  claim outline.first_declaration <= id.site < outline.first_wildcard
}

pub proof fn exports_are_bindings(project: Project, file: FileId, name: Word, sites: [Site]) {
  spec outline = project.contents(file)

  require every site: Site { sites.has(site) == outline.exports_site(name, site) }

  claim outline.has_export(name) == (sites.size > 0)
  claim every site in sites {
    outline.text_at(site) == name.text
      and outline.first_declaration <= site < outline.first_wildcard
  }

  prove every site in sites { outline.exports_site(name, site) }
  prove every at in 0..outline.export_count {
    if outline.export_at(at).is_named(name) { sites.has(outline.export_at(at).site) }
  }

  if sites.first() is some(site) { export_is_a_binding(project, BindingId { file, site }, name) }
}

// A file only offers a name that it exports, or that some file does if it's a hub.
pub proof fn offers_need_an_exporter(truth: Truth, ask: Ask) {
  spec project = truth.project

  claim every file: FileId {
    if truth.of_ask(Ask { ..ask, file }, :offered) {
      any exporter: FileId {
        project.contents(exporter).has_export(ask.name())
          and (exporter == file or project.re_exports.edges(file).size > 0)
      }
    }
  } by {
    dead_end(project.re_exports, project.files_exporting(ask.name()), file)
  }
}

pub proof fn truth_of_use(truth: Truth, file: FileId, use: Site, fact: Fact) {
  spec outline = truth.project.contents(file)
  spec decider = deciding_scope(truth.project, file, outline.home_scope(use), use)

  require use < outline.first_source, fact != :offered

  claim truth.of_jump(file, use, fact) == truth.of_scope(file, decider, use, fact)

  truth_of_site(truth, file, use, fact)
}

// The use is in `ask.file`, and these are the scope's bindings of its name, and its wildcards.
pub proof fn truth_of_scope(
  truth: Truth,
  ask: Ask,
  scope: Int,
  use: Site,
  bindings: [Site],
  wildcards: (Site, Site),
  fact: Fact,
) {
  spec outline = truth.project.contents(ask.file)

  require every site: Site { bindings.has(site) == binds(outline, scope, use, site) }
  require outline.are_wildcards_of(scope, wildcards),
    truth.project.word_at(ask.file, use) == ask.name()

  claim truth.of_scope(ask.file, scope, use, fact)
    == if bindings.size > 0 {
      any site in bindings { truth.of_binding(BindingId { file: ask.file, site }, fact) }
    } else {
      any site in wildcards.0..wildcards.1 {
        truth.of_ask(Ask { ..ask, file: outline.link_target(site) }, fact)
      }
    }

  (project, file) = (truth.project, ask.file)
  if bindings.size > 0 {
    prove binds(outline, scope, use, bindings[0])
    prove every id: BindingId {
      scope_gives(project, file, scope, use, id) == (id.file == file and bindings.has(id.site))
    }
  } else {
    prove every id: BindingId {
      scope_gives(project, file, scope, use, id) == any site in wildcards.0..wildcards.1 {
        offers(project, outline.link_target(site), ask.name(), id)
      }
    } by {
      unfold scope_gives(project, file, scope, use, id)
    }
  }
}

pub proof fn truth_of_modules(truth: Truth, file: FileId, site: Site, other: FileId?) {
  spec has_another = any start: FileId {
    start != other and means_module(truth.project, file, site, start)
  }

  claim truth.of_jump(file, site, :module_besides(other)) == has_another

  prove every meant: BindingId {
    if truth.query(file, site).means(meant) and truth.counts(meant, :module_besides(other)) {
      has_another
    }
  } by {
    if truth.project.contents(meant.file).module_target(meant.site) is some(found) {
      unfold means_module(truth.project, file, site, found)
    }
  }
}

// The member is in `ask.file`, and these are the modules that its qualifier means.
pub proof fn truth_of_member(truth: Truth, ask: Ask, member: Site, modules: [FileId], fact: Fact) {
  spec project = truth.project
  spec qualifier = project.contents(ask.file).qualifier_site(member)

  require project.contents(ask.file).kind(member) == :member, qualifier < member
  require project.word_at(ask.file, member) == ask.name(), fact != :offered
  require every start: FileId {
    modules.has(start) == means_module(project, ask.file, qualifier, start)
  }

  claim truth.of_jump(ask.file, member, fact)
    == any file in modules { truth.of_ask(Ask { ..ask, file }, fact) }

  truth_of_site(truth, ask.file, member, fact)
  prove every id: BindingId {
    names(project, ask.file, member, id)
      == any start in modules { offers(project, start, ask.name(), id) }
  } by {
    unfold names(project, ask.file, member, id)
  }
}
