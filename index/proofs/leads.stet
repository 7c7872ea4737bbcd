// Why a survey's meanings are right once they've spread. Each only ever says what's true, and once
// no lead adds anything, none can lack a fact.

part of survey

// The offers and what each one asks for, with the truth that their meanings are judged by.
spec data Web { truth: Truth, asks: List<Ask>, offers: List<Offer> }

spec fn Web.says(self, offer: Int, fact: Fact) -> Bool {
  @offers.get(offer) is some(found) and found.meaning.says(fact)
}

spec fn Web.is_true(self, offer: Int, fact: Fact) -> Bool {
  @asks.get(offer) is some(ask) and @truth.of_ask(ask, fact)
}

// Whether no offer says more than is true, and those before `count` say all of it.
spec fn Web.is_right_before(self, count: Int) -> Bool {
  count <= @offers.size and every offer in 0..@offers.size {
    every fact: Fact {
      if @says(offer, fact) {
        @is_true(offer, fact)
      } else {
        offer >= count or not @is_true(offer, fact)
      }
    }
  }
}

spec fn Name.asked_of(self, file: FileId) -> Ask { Ask { file, text: @text, hash: @hash } }

spec fn ask_for(known: [Name], file: FileId, name: NameId) -> Ask? {
  (try known.get(u32(name))).asked_of(file)
}

pub spec fn Survey.text_of(self, name: NameId) -> List<u8>? { (try @names.get(u32(name))).text }

pub spec fn Survey.truth(self, project: Project) -> Truth { Truth { project, target: @target } }

spec fn Survey.web(self, project: Project) -> Web {
  Web { truth: @truth(project), asks: @asks, offers: @offers }
}

spec fn Name.is_right(self, project: Project) -> Bool {
  @hash == project.hasher.hash_of(@text) and every file: FileId {
    if project.contents(file).has_export(Word { text: @text, hash: @hash }) { @may_come_from(file) }
  }
}

spec fn Survey.has_right_names(self, project: Project) -> Bool {
  @view.new_spelling() is none
    and is_declaration(project, @target)
    and @shortcuts.are_for(project.re_exports)
    and every name in @names { name.is_right(project) }
}

spec fn Survey.is_right_before(self, project: Project, count: Int) -> Bool {
  @has_right_names(project) and @web(project).is_right_before(count)
}

spec fn Survey.is_binding_of(self, project: Project, id: BindingId, name: NameId) -> Bool {
  outline = project.contents(id.file)
  outline.first_declaration <= id.site < outline.first_wildcard
    and @text_of(name) is some(text)
    and outline.text_at(id.site) == text
}

spec fn Survey.are_bindings_of(
  self,
  project: Project,
  file: FileId,
  sites: [Site],
  name: NameId,
) -> Bool {
  every site in sites { @is_binding_of(project, BindingId { file, site }, name) }
}

// Whether it still has the earlier survey's names and offers, in their places.
spec fn Survey.extends(self, earlier: Survey<V>) -> Bool {
  @target == earlier.target
    and earlier.asks.is_prefix_of(@asks)
    and earlier.names.size <= @names.size
    and every at, name in earlier.names { identical(@names[at], name) }
}

// Whether all that's changed is that it has more names, and more offers that mean nothing yet.
spec fn Survey.only_adds_to(self, earlier: Survey<V>, project: Project) -> Bool {
  @extends(earlier)
    and (@has_right_names(project) or not earlier.has_right_names(project))
    and every at, offer in @offers {
      offer.meaning == (earlier.offers.get(at)?.meaning else Meaning())
    }
}

spec fn Survey.adds_leads_to(self, earlier: Survey<V>, project: Project) -> Bool {
  @adds_written_names(earlier, project)
    and @adds_written_offers(earlier, project)
    and @only_adds_to(earlier, project)
    and earlier.leads.is_prefix_of(@leads)
}

// What every step of a survey keeps to.
pub spec fn Survey.carries_on_from(self, earlier: Survey<V>, project: Project) -> Bool {
  @adds_written_names(earlier, project)
    and @extends(earlier)
    and (@is_right(project) or not earlier.is_right(project))
}

spec fn Lead.binding(self) -> BindingId? {
  match self {
    :declaration(id, _) | :imported(id, _, _) => id
    :offer(_) => none
  }
}

spec fn Lead.is_valid(self, truth: Truth, asks: [Ask]) -> Bool {
  match self {
    :declaration(id, module_file) => is_declaration(truth.project, id)
      and module_file == truth.project.contents(id.file).module_target(id.site)
    :imported(id, _, offer) => truth.is_import(id) and asks.get(offer) == truth.ask_of(id)
    :offer(offer) => offer < asks.size
  }
}

spec fn Lead.is_true(self, truth: Truth, asks: [Ask], fact: Fact) -> Bool {
  match self {
    :declaration(id, _) | :imported(id, _, _) => truth.of_binding(id, fact)
    :offer(offer) => asks.get(offer) is some(ask) and truth.of_ask(ask, fact)
  }
}

spec fn Lead.says(self, web: Web, fact: Fact) -> Bool {
  match self {
    :declaration(id, _) => fact == :offered or web.truth.counts(id, fact)
    :imported(_, _, offer) => fact == :offered or web.says(offer, fact)
    :offer(offer) => web.says(offer, fact)
  }
}

spec fn has_binding(leads: [Lead], id: BindingId) -> Bool {
  any lead in leads { lead.binding() == id }
}

spec fn has_ask(leads: [Lead], asks: [Ask], ask: Ask) -> Bool {
  any lead in leads { lead is :offer(offer) and asks.get(offer) == ask }
}

// Whether what's true of the lead is true of what's asked for.
spec fn Lead.serves(self, truth: Truth, asks: [Ask], ask: Ask) -> Bool {
  @is_valid(truth, asks) and every fact: Fact {
    if @is_true(truth, asks, fact) { truth.of_ask(ask, fact) }
  }
}

// Whether these are the first steps from what's asked for, less any that can offer nothing. A
// shortcut goes to all of its suppliers instead.
spec fn are_leads_of(leads: [Lead], truth: Truth, asks: [Ask], ask: Ask) -> Bool {
  opaque

  outline = truth.project.contents(ask.file)
  (every lead in leads { lead.serves(truth, asks, ask) })
    and if outline.has_export(ask.name()) {
      every site: Site {
        if outline.exports_site(ask.name(), site) {
          has_binding(leads, BindingId { file: ask.file, site })
        }
      }
    } else {
      (every file in truth.project.re_exports.edges(ask.file) {
        if truth.of_ask(Ask { ..ask, file }, :offered) { has_ask(leads, asks, Ask { ..ask, file }) }
      })
        or every file: FileId {
          if truth.project.supplies(ask.file, ask.name(), file) {
            has_ask(leads, asks, Ask { ..ask, file })
          }
        }
    }
}

spec fn leads_from(all: [(OfferId, Lead)], offer: Int) -> [Lead] {
  opaque

  claim every lead in result {
    any pair in all { pair.0 == offer and pair.1 == lead }
  }

  claim every pair in all {
    if pair.0 == offer { result.has(pair.1) }
  }

  all.filter(pair => pair.0 == offer).map(pair => pair.1)
}

// Whether `all` has just the leads of the offers from `first` up to `end`.
spec fn lists_leads(
  all: [(OfferId, Lead)],
  truth: Truth,
  asks: [Ask],
  first: Int,
  end: Int,
) -> Bool {
  0 <= first <= end <= asks.size
    and (every pair in all { first <= pair.0 < end })
    and every offer in first..end {
      are_leads_of(leads_from(all, offer), truth, asks, asks[offer])
    }
}

proof fn are_still_its_leads(
  leads: [Lead],
  same: [Lead],
  truth: Truth,
  asks: [Ask],
  more: [Ask],
  ask: Ask,
) {
  require are_leads_of(leads, truth, asks, ask), asks.is_prefix_of(more)
  require every lead: Lead { leads.has(lead) == same.has(lead) }
  claim are_leads_of(same, truth, more, ask)

  prove every lead in leads { same.has(lead) and lead.serves(truth, more, ask) }
  prove every lead in same { leads.has(lead) and lead.serves(truth, more, ask) }
}

proof fn lists_more_leads(
  all: [(OfferId, Lead)],
  leads: [Lead],
  truth: Truth,
  asks: [Ask],
  more: [Ask],
  first: Int,
  offer: OfferId,
) {
  spec longer = all + leads.map(lead => (offer, lead))

  require lists_leads(all, truth, asks, first, offer), asks.is_prefix_of(more), offer < more.size
  require are_leads_of(leads, truth, more, more[offer])

  claim lists_leads(longer, truth, more, first, offer + 1)

  prove every earlier in first..Int(offer) {
    are_leads_of(leads_from(longer, earlier), truth, more, more[earlier])
  } by {
    are_still_its_leads(
      leads_from(all, earlier),
      leads_from(longer, earlier),
      truth,
      asks,
      more,
      asks[earlier],
    )
  }
}

// A lead says only what's true, and says all of it if the offer that it goes on to does.
proof fn lead_is_right(web: Web, count: Int, lead: Lead) {
  require web.is_right_before(count),
    web.asks.size == web.offers.size,
    lead.is_valid(web.truth, web.asks)
  claim every fact: Fact {
    if lead.says(web, fact) {
      lead.is_true(web.truth, web.asks, fact)
    } else {
      count < web.offers.size or not lead.is_true(web.truth, web.asks, fact)
    }
  } by {
    if lead is :declaration(id, _) { truth_of_declaration(web.truth, id, fact) }
    if lead is :imported(id, _, _) and fact != :offered { truth_of_import(web.truth, id, fact) }
  }
}

// Whether the offer already says all that its lead does.
spec fn Web.has_taken(self, pair: (OfferId, Lead)) -> Bool {
  every fact: Fact {
    if pair.1.says(self, fact) { @says(pair.0, fact) }
  }
}

// Whether the offers from `first` on have taken all that their leads say.
spec fn Web.has_spread(self, all: [(OfferId, Lead)], first: Int) -> Bool {
  @asks.size == @offers.size
    and @is_right_before(first)
    and lists_leads(all, @truth, @asks, first, @asks.size)
    and every pair in all { @has_taken(pair) }
}

// Whether the fact is false of what's asked for, or else its offer doesn't say so.
spec fn Web.lacks(self, ask: Ask, fact: Fact) -> Bool {
  not @truth.of_ask(ask, fact)
    or any offer in 0..@asks.size { @asks[offer] == ask and not @says(offer, fact) }
}

spec fn Web.binding_lacks(self, id: BindingId, fact: Fact) -> Bool {
  fact != :offered
    and if is_declaration(@truth.project, id) {
      not @truth.counts(id, fact)
    } else {
      @lacks(@truth.ask_of(id), fact)
    }
}

spec fn Web.suppliers_lack(self, ask: Ask, fact: Fact) -> Bool {
  every file: FileId {
    if @truth.project.supplies(ask.file, ask.name(), file) { @lacks(Ask { ..ask, file }, fact) }
  }
}

// What an offer lacks, all of its first steps lack too.
spec fn Web.first_steps_lack(self, ask: Ask, fact: Fact) -> Bool {
  outline = @truth.project.contents(ask.file)
  if outline.has_export(ask.name()) {
    every site: Site {
      if outline.exports_site(ask.name(), site) {
        @binding_lacks(BindingId { file: ask.file, site }, fact)
      }
    }
  } else {
    @suppliers_lack(ask, fact) or every file in @truth.project.re_exports.edges(ask.file) {
      @lacks(Ask { ..ask, file }, fact)
    }
  }
}

proof fn lack_goes_one_step(web: Web, all: [(OfferId, Lead)], first: Int, ask: Ask, fact: Fact) {
  require web.has_spread(all, first), web.lacks(ask, fact)
  claim web.first_steps_lack(ask, fact)

  (truth, outline) = (web.truth, web.truth.project.contents(ask.file))
  if not truth.of_ask(ask, fact) {
    truth_of_ask(truth, ask, fact)
    prove every site: Site {
      if outline.exports_site(ask.name(), site) {
        web.binding_lacks(BindingId { file: ask.file, site }, fact)
      }
    } by {
      id = BindingId { file: ask.file, site }
      if truth.is_import(id) {
        truth_of_import(truth, id, fact)
      } else {
        truth_of_declaration(truth, id, fact)
      }
    }

    return
  }

  prove every offer in 0..web.asks.size {
    if web.asks[offer] == ask and not web.says(offer, fact) { web.first_steps_lack(ask, fact) }
  } by {
    leads_lack(web, leads_from(all, offer), ask, fact)
  }
}

proof fn leads_lack(web: Web, leads: [Lead], ask: Ask, fact: Fact) {
  require are_leads_of(leads, web.truth, web.asks, ask),
    every lead in leads { not lead.says(web, fact) }
  claim web.first_steps_lack(ask, fact)

  prove every id: BindingId {
    if has_binding(leads, id) { web.binding_lacks(id, fact) }
  }
}

proof fn lack_goes_through_wildcards(
  web: Web,
  all: [(OfferId, Lead)],
  first: Int,
  ask: Ask,
  fact: Fact,
) {
  spec project = web.truth.project

  require web.has_spread(all, first), web.lacks(ask, fact)

  claim every id: BindingId {
    if offers(project, ask.file, ask.name(), id) { web.binding_lacks(id, fact) }
  }

  prove every file: FileId {
    if web.lacks(Ask { ..ask, file }, fact) { web.first_steps_lack(Ask { ..ask, file }, fact) }
  } by {
    lack_goes_one_step(web, all, first, Ask { ..ask, file }, fact)
  }

  (graph, stops) = (project.re_exports, project.files_exporting(ask.name()))
  prove every via: FileId {
    if web.suppliers_lack(Ask { ..ask, file: via }, fact) and not stops.has(via) {
      every file in graph.edges(via) { web.suppliers_lack(Ask { ..ask, file }, fact) }
    }
  } by {
    leads_by_first_hop(graph, stops, via)
  }

  prove every file in stops { project.supplies(file, ask.name(), file) } by {
    dead_end(graph, stops, file)
  }

  leads_stay_in(
    graph,
    stops,
    ask.file,
    file => web.lacks(Ask { ..ask, file }, fact) or web.suppliers_lack(Ask { ..ask, file }, fact),
  )
}

// A lack would go all the way to the declaration that makes the fact true, which can't have it.
proof fn what_it_lacks_is_false(
  web: Web,
  all: [(OfferId, Lead)],
  first: Int,
  ask: Ask,
  fact: Fact,
) {
  require web.has_spread(all, first), web.lacks(ask, fact)
  claim not web.truth.of_ask(ask, fact)

  (truth, project) = (web.truth, web.truth.project)
  lack_goes_through_wildcards(web, all, first, ask, fact)
  prove every via: BindingId {
    every id: BindingId {
      if web.binding_lacks(via, fact) and goes_on_to(project, :declarations, via, id) {
        web.binding_lacks(id, fact)
      }
    }
  } by {
    lack_goes_through_wildcards(web, all, first, truth.ask_of(via), fact)
  }

  prove every id: BindingId {
    if offers(project, ask.file, ask.name(), id) { not truth.of_binding(id, fact) }
  } by {
    gets_only_inside(truth.query(id.file, id.site), met => web.binding_lacks(met, fact))
  }
}

proof fn spreading_misses_nothing(web: Web, all: [(OfferId, Lead)], first: Int) {
  require web.has_spread(all, first)
  claim web.is_right_before(web.offers.size)

  prove every offer in 0..web.offers.size {
    every fact: Fact { web.says(offer, fact) or not web.is_true(offer, fact) }
  } by {
    what_it_lacks_is_false(web, all, first, web.asks[offer], fact)
  }
}

proof fn lead_says_what_is_true(
  web: Web,
  all: [(OfferId, Lead)],
  first: Int,
  pair: (OfferId, Lead),
) {
  require web.is_right_before(first), web.asks.size == web.offers.size
  require lists_leads(all, web.truth, web.asks, first, web.asks.size), all.has(pair)
  claim pair.1.is_valid(web.truth, web.asks)
  claim every fact: Fact {
    if pair.1.says(web, fact) { web.is_true(pair.0, fact) }
  }

  prove leads_from(all, pair.0).has(pair.1)

  lead_is_right(web, first, pair.1)
}

spec fn is_by_next_offer(
  incoming: [List<(OfferId, Lead)>],
  all: [(OfferId, Lead)],
  first: Int,
) -> Bool {
  (every pairs in incoming {
    every pair in pairs { all.has(pair) }
  })
    and every pair in all {
      if pair.1.next() is some(next) and next >= first {
        incoming.get(next - first) is some(pairs) and pairs.has(pair)
      }
    }
}

// Whether there's a lead for each of these bindings in turn.
spec fn lead_to_bindings(
  leads: [Lead],
  truth: Truth,
  asks: [Ask],
  file: FileId,
  sites: [Site],
) -> Bool {
  leads.size == sites.size and every at, lead in leads {
    lead.is_valid(truth, asks) and lead.binding() == BindingId { file, site: sites[at] }
  }
}

// Whether the leads ask these files for the name, leaving out only some that don't offer it.
spec fn lead_to_files(leads: [Lead], truth: Truth, asks: [Ask], ask: Ask, files: [FileId]) -> Bool {
  (every lead in leads {
    lead is :offer(offer)
      and asks.get(offer) is some(next)
      and files.has(next.file)
      and next == Ask { ..ask, file: next.file }
  })
    and every file in files {
      if truth.of_ask(Ask { ..ask, file }, :offered) { has_ask(leads, asks, Ask { ..ask, file }) }
    }
}

proof fn own_leads_suffice(leads: [Lead], truth: Truth, asks: [Ask], ask: Ask, sites: [Site]) {
  spec outline = truth.project.contents(ask.file)

  require lead_to_bindings(leads, truth, asks, ask.file, sites), outline.has_export(ask.name())
  require every site: Site { sites.has(site) == outline.exports_site(ask.name(), site) }

  claim are_leads_of(leads, truth, asks, ask)

  prove every at, site in sites {
    outline.exports_site(ask.name(), site)
      and leads[at].binding() == BindingId { file: ask.file, site }
  }

  prove every fact: Fact {
    every lead in leads {
      if lead.is_true(truth, asks, fact) { truth.of_ask(ask, fact) }
    }
  } by {
    truth_of_ask(truth, ask, fact)
  }
}

proof fn onward_leads_suffice(leads: [Lead], truth: Truth, asks: [Ask], ask: Ask) {
  require lead_to_files(leads, truth, asks, ask, truth.project.re_exports.edges(ask.file))
  require not truth.project.contents(ask.file).has_export(ask.name())
  claim are_leads_of(leads, truth, asks, ask)

  prove every fact: Fact {
    every lead in leads {
      if lead.is_true(truth, asks, fact) { truth.of_ask(ask, fact) }
    }
  } by {
    truth_of_ask(truth, ask, fact)
  }
}

proof fn supplier_leads_suffice(
  leads: [Lead],
  truth: Truth,
  asks: [Ask],
  ask: Ask,
  suppliers: [FileId],
) {
  spec project = truth.project

  require lead_to_files(leads, truth, asks, ask, suppliers)
  require are_the_suppliers(suppliers, project, ask.file, ask.name())
  require not project.contents(ask.file).has_export(ask.name())

  claim are_leads_of(leads, truth, asks, ask)

  prove every file in suppliers {
    truth.of_ask(Ask { ..ask, file }, :offered) and every fact: Fact {
      if truth.of_ask(Ask { ..ask, file }, fact) { truth.of_ask(ask, fact) }
    }
  } by {
    truth_of_supplier(truth, ask, file)
  }
}

// The exporters that a hub can't get to hide nothing from it.
proof fn only_those_in_reach_hide(project: Project, hub: FileId, name: Word, near: [FileId]) {
  spec graph = project.re_exports

  require every file: FileId {
    near.has(file) == (project.contents(file).has_export(name) and graph.leads([], hub, file))
  }

  claim every file: FileId {
    project.supplies(hub, name, file) == (near.has(file) and graph.leads(near, hub, file))
  }

  stops_only_hide(graph, project.files_exporting(name), hub)
  leads_alike(graph, project.files_exporting(name), graph, near, hub)
}
