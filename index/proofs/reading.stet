// Why a reading gives each site what the rules do.

part of survey

// One name's sites in one file, which is `ask.file`.
spec data Subject { truth: Truth, ask: Ask, sites: List<Site> }

spec fn Survey.subject(
  self,
  project: Project,
  file: FileId,
  name: NameId,
  sites: [Site],
) -> Subject {
  ask = ask_for(@names, file, name) else Ask { file, text: [], hash: 0 }
  Subject { truth: @truth(project), ask, sites }
}

spec fn Subject.outline(self) -> Outline { @truth.project.contents(@ask.file) }

spec fn Subject.is_valid(self) -> Bool {
  @outline().are_sites_of(@ask.text, @sites)
    and @ask.hash == @truth.project.hasher.hash_of(@ask.text)
}

spec fn Survey.is_ready_for(self, subject: Subject, name: NameId) -> Bool {
  @is_right(subject.truth.project) and u32(name) < @names.size and subject.is_valid()
}

spec fn Survey.can_read_scope(
  self,
  project: Project,
  file: FileId,
  name: NameId,
  declarations: [Site],
  imports: [Site],
) -> Bool {
  @is_right(project)
    and u32(name) < @names.size
    and @are_bindings_of(project, file, imports, name)
    and every site in declarations { is_declaration(project, BindingId { file, site }) }
}

spec fn Subject.starts_with_uses(self, uses: [Site]) -> Bool {
  uses.is_prefix_of(@sites) and every use in uses {
    use < @outline().first_source and @outline().home_scope(use) < @outline().scope_count
  }
}

// Whether `part` has just the sites of this kind whose scopes are from `first` to `last`.
spec fn Subject.has_part(self, part: [Site], kind: SiteKind, first: Int, last: Int) -> Bool {
  is_rising(part) and every site: Site {
    part.has(site)
      == (@sites.has(site)
        and @outline().kind(site) == kind
        and first <= @outline().home_scope(site) <= last)
  }
}

// Whether these are all of its declarations and all of its imports.
spec fn Subject.has_bindings(self, declarations: [Site], imports: [Site]) -> Bool {
  @has_part(declarations, :declaration, 0, u32.max_value())
    and @has_part(imports, :imported, 0, u32.max_value())
}

proof fn run_is_part(
  subject: Subject,
  all: [Site],
  kind: SiteKind,
  scope: u32,
  run: (Site, Site),
  own: [Site],
) {
  require subject.has_part(all, kind, 0, u32.max_value()),
    subject.outline().is_run_of(kind, scope, run)
  require are_those_in(own, all, run)
  claim subject.has_part(own, kind, scope, scope)
}

spec fn are_those_in(own: [Site], sites: [Site], range: (Site, Site)) -> Bool {
  opaque

  not is_rising(sites)
    or (is_rising(own) and every site: Site {
      own.has(site) == (sites.has(site) and range.0 <= site < range.1)
    })
}

// Whether it's the meaning of what this very scope gives the name.
spec fn Subject.is_meaning_in(self, scope: Int, meaning: Meaning) -> Bool {
  opaque

  every use in @sites {
    every fact: Fact {
      meaning.says(fact) == @truth.of_scope(@ask.file, scope, use, fact)
    }
  }
}

// Whether it's the meaning of a use in this scope.
spec fn Subject.is_meaning_from(self, scope: Int, meaning: Meaning) -> Bool {
  opaque

  every use in @sites {
    decider = deciding_scope(@truth.project, @ask.file, scope, use)
    every fact: Fact {
      meaning.says(fact) == @truth.of_scope(@ask.file, decider, use, fact)
    }
  }
}

spec fn Subject.has_scope_groups(self, group_by_scope: [u32?], groups: [Group]) -> Bool {
  every scope, known in group_by_scope {
    if known is some(group) {
      group < groups.size and @is_meaning_from(scope, groups[group].meaning)
    }
  }
}

// Whether a use in the inner scope means whatever one in the outer scope does.
spec fn Subject.defers_to(self, inner: Int, outer: Int) -> Bool {
  every meaning: Meaning {
    if @is_meaning_from(outer, meaning) { @is_meaning_from(inner, meaning) }
  }
}

spec fn Subject.has_site_groups(self, group_of: [u32], groups: [Group]) -> Bool {
  group_of.size <= @sites.size and every at, group in group_of {
    group < groups.size and agrees_with_jump(groups[group].meaning, @truth, @ask.file, @sites[at])
  }
}

// Whether it's the meaning of these bindings, or if there are none, of these wildcards.
spec fn is_meaning_of(
  meaning: Meaning,
  truth: Truth,
  ask: Ask,
  bindings: [Site],
  wildcards: (Site, Site),
) -> Bool {
  opaque

  outline = truth.project.contents(ask.file)
  every fact: Fact {
    meaning.says(fact)
      == if bindings.size > 0 {
        any site in bindings { truth.of_binding(BindingId { file: ask.file, site }, fact) }
      } else {
        any site in wildcards.0..wildcards.1 {
          truth.of_ask(Ask { ..ask, file: outline.link_target(site) }, fact)
        }
      }
  }
}

// Whether there's a lead for each wildcard from `first` up to `end`.
spec fn lead_to_wildcards(
  leads: [Lead],
  truth: Truth,
  asks: [Ask],
  ask: Ask,
  first: Int,
  end: Int,
) -> Bool {
  outline = truth.project.contents(ask.file)
  leads.size == max(end - first, 0) and every at, lead in leads {
    lead is :offer(offer)
      and asks.get(offer) == Ask { ..ask, file: outline.link_target(first + at) }
  }
}

spec fn are_scope_leads(
  leads: [Lead],
  truth: Truth,
  asks: [Ask],
  ask: Ask,
  bindings: [Site],
  wildcards: (Site, Site),
) -> Bool {
  if bindings.size > 0 {
    lead_to_bindings(leads, truth, asks, ask.file, bindings)
  } else {
    lead_to_wildcards(leads, truth, asks, ask, wildcards.0, wildcards.1)
  }
}

spec fn joins_leads(meaning: Meaning, leads: [Lead], truth: Truth, asks: [Ask]) -> Bool {
  every fact: Fact {
    meaning.says(fact) == any lead in leads { lead.is_true(truth, asks, fact) }
  }
}

proof fn leads_give_meaning(
  meaning: Meaning,
  leads: [Lead],
  truth: Truth,
  asks: [Ask],
  ask: Ask,
  bindings: [Site],
  wildcards: (Site, Site),
) {
  require are_scope_leads(leads, truth, asks, ask, bindings, wildcards),
    joins_leads(meaning, leads, truth, asks)
  claim is_meaning_of(meaning, truth, ask, bindings, wildcards)
}

proof fn scope_is_read(
  subject: Subject,
  scope: Int,
  declarations: [Site],
  imports: [Site],
  wildcards: (Site, Site),
  meaning: Meaning,
) {
  require subject.is_valid(), subject.outline().are_wildcards_of(scope, wildcards)
  require subject.has_part(declarations, :declaration, scope, scope),
    subject.has_part(imports, :imported, scope, scope)
  require is_meaning_of(meaning, subject.truth, subject.ask, declarations + imports, wildcards)
  claim subject.is_meaning_in(scope, meaning)

  Subject { truth, ask, sites } = subject
  bindings = declarations + imports
  prove every use in sites {
    every fact: Fact {
      meaning.says(fact) == truth.of_scope(ask.file, scope, use, fact)
    }
  } by {
    truth_of_scope(truth, ask, scope, use, bindings, wildcards, fact)
  }
}

proof fn scope_decides(subject: Subject, scope: Int, own: Meaning) {
  require subject.is_meaning_in(scope, own), own.is_offered or scope == 0
  claim subject.is_meaning_from(scope, own)

  (project, file) = (subject.truth.project, subject.ask.file)

  // The search outward stops here.
  prove every use in subject.sites { deciding_scope(project, file, scope, use) == scope } by {
    prove own.says(:offered) == subject.truth.of_scope(file, scope, use, :offered)
  }
}

proof fn parent_decides(subject: Subject, scope: Int, own: Meaning, outer: Meaning) {
  spec parent = subject.outline().outer_scope(scope)

  require subject.is_meaning_in(scope, own),
    not own.is_offered,
    0 < scope < subject.outline().scope_count
  require subject.is_meaning_from(parent, outer)

  claim subject.is_meaning_from(scope, outer)

  (project, file) = (subject.truth.project, subject.ask.file)
  prove every use in subject.sites {
    deciding_scope(project, file, scope, use) == deciding_scope(project, file, parent, use)
  } by {
    prove own.says(:offered) == subject.truth.of_scope(file, scope, use, :offered)
  }
}

proof fn scope_defers(subject: Subject, scope: Int, own: Meaning) {
  spec parent = subject.outline().outer_scope(scope)

  require subject.is_meaning_in(scope, own),
    not own.is_offered,
    0 < scope < subject.outline().scope_count

  claim every outer: Meaning {
    if subject.is_meaning_from(parent, outer) { subject.is_meaning_from(scope, outer) }
  } by {
    parent_decides(subject, scope, own, outer)
  }
}

proof fn empty_scope(subject: Subject, scope: Int) {
  spec outline = subject.outline()

  require subject.is_valid()
  require every site in subject.sites {
    site < outline.first_declaration or outline.home_scope(site) != scope
  }

  require every site in outline.first_wildcard..outline.site_count {
    outline.home_scope(site) != scope
  }

  claim subject.is_meaning_in(scope, Meaning())

  scope_is_read(subject, scope, [], [], (0, 0), Meaning())
}

// If the name's bindings and all the wildcards are at the top level, it decides for every scope.
proof fn top_decides(subject: Subject, scope: Int, meaning: Meaning) {
  spec outline = subject.outline()

  require subject.is_valid(), subject.is_meaning_in(0, meaning), 0 <= scope < outline.scope_count
  require every site in subject.sites {
    site < outline.first_declaration or outline.home_scope(site) == 0
  }

  require every site in outline.first_wildcard..outline.site_count { outline.home_scope(site) == 0 }

  claim subject.is_meaning_from(scope, meaning)

  decreases scope

  if scope == 0 {} else {
    top_decides(subject, outline.outer_scope(scope), meaning)
    empty_scope(subject, scope)
    parent_decides(subject, scope, Meaning(), meaning)
  }
}

proof fn use_is_read(subject: Subject, use: Site, meaning: Meaning) {
  spec scope = subject.outline().home_scope(use)

  require subject.sites.has(use),
    use < subject.outline().first_source,
    subject.is_meaning_from(scope, meaning)

  claim agrees_with_jump(meaning, subject.truth, subject.ask.file, use)

  prove every fact: Fact {
    fact == :offered or meaning.says(fact) == subject.truth.of_jump(subject.ask.file, use, fact)
  } by {
    truth_of_use(subject.truth, subject.ask.file, use, fact)
  }
}

proof fn top_is_read(subject: Subject, declarations: [Site], imports: [Site], meaning: Meaning) {
  spec outline = subject.outline()
  spec wildcards = (outline.first_wildcard, outline.site_count)

  require subject.is_valid(), subject.has_bindings(declarations, imports)
  require not outline.has_inner_links(),
    every site in declarations { outline.home_scope(site) == 0 }
  require is_meaning_of(meaning, subject.truth, subject.ask, declarations + imports, wildcards)

  claim every use in subject.sites {
    if use < outline.first_source {
      agrees_with_jump(meaning, subject.truth, subject.ask.file, use)
    }
  } by {
    top_decides(subject, outline.home_scope(use), meaning)
    use_is_read(subject, use, meaning)
  }

  scope_is_read(subject, 0, declarations, imports, wildcards, meaning)
}

proof fn source_is_read(subject: Subject, source: Site, meaning: Meaning) {
  spec asked = Ask { ..subject.ask, file: subject.outline().link_target(source) }

  require subject.is_valid(), subject.sites.has(source), subject.outline().kind(source) == :source
  require every fact: Fact { meaning.says(fact) == subject.truth.of_ask(asked, fact) }

  claim agrees_with_jump(meaning, subject.truth, subject.ask.file, source)

  Subject { truth, ask, .. } = subject
  prove truth.project.word_at(ask.file, source) == ask.name()

  prove every fact: Fact {
    fact == :offered or truth.of_jump(ask.file, source, fact) == truth.of_ask(asked, fact)
  } by {
    truth_of_site(truth, ask.file, source, fact)
  }
}
