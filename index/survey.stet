// Resolves many sites at once, for the questions about all of a symbol's uses.
//
// Resolving them one by one takes quadratic time on a long chain or circle of re-exports, since
// each site walks it again. A survey follows each link once, and keeps a summary of where it leads.
// It lasts for one question, in which no file changes, so nothing in it can go stale. The exception
// is the one that far_ends.stet keeps, and drops when it has to.

part comparison, members, reading, renamed, sketch
part proofs/leads, proofs/members, proofs/reading, proofs/survey

import ./columns { is_rising }
import ./ends { Bundle, BundleId, Ends }
import ./in_order { each_in_both, is_among }
import ./meaning { Meaning }
import ./memory { entry_bytes, record_bytes }
import ./outline { Outline, Site, SiteKind }
import ./paths { FileId }
import ./project { BindingId, Project, are_the_suppliers, exporters_are_listed }
import ./re_exports { dead_end, leads_alike, leads_by_first_hop, leads_stay_in, stops_only_hide }
import ./rules {
  binds, deciding_scope, gets_only_inside, goes_on_to, has_clear_qualifiers, has_rival_modules,
  is_declaration, means_module, names, offers,
}
import ./shortcuts { Shortcuts }
import ./truth {
  Ask, Fact, Truth, export_is_a_binding, exports_are_bindings, offers_need_an_exporter,
  truth_of_ask, truth_of_declaration, truth_of_import, truth_of_member, truth_of_modules,
  truth_of_scope, truth_of_site, truth_of_supplier, truth_of_use,
}
import ./words { Word }

// How the files' names are spelled: as they are, or as a rename would leave them.
pub trait View {
  // Adds at least each file that exports the name.
  add_exporters(self, project: Project, name: Word, edit files: Set<FileId>)
  add_exports(edit self, project: Project, file: FileId, name: Word, edit sites: List<Site>)

  // The site is an import's source, or else a use or a member in the file that's being read.
  name_at(edit self, project: Project, file: FileId, site: Site) -> List<u8>

  // Sets `sites` to those that have the name in the file that's being read, in order.
  find_sites(self, outline: Outline, name: Word, edit sites: List<Site>)

  // Returns the rename's new name, if there's a rename. Only the proofs ask for it.
  new_spelling(self) -> [u8]?
}

pub data AsWritten {}

pub AsWritten is View {
  fn add_exporters(self, project: Project, name: Word, edit files: Set<FileId>) {
    project.exporters.add_candidates(name.hash, edit files)
  }

  fn add_exports(edit self, project: Project, file: FileId, name: Word, edit sites: List<Site>) {
    project.outline(file).add_exports(name, edit sites, site => site)
  }

  fn name_at(edit self, project: Project, file: FileId, site: Site) -> List<u8> {
    copy project.name_at(file, site).text
  }

  fn find_sites(self, outline: Outline, name: Word, edit sites: List<Site>) {
    outline.find_sites(name, edit sites)
  }

  fn new_spelling(self) -> [u8]? { none }
}

// A position in the survey's `names`, and one in its `offers`.
pub type NameId = distinct u32
pub type OfferId = u32

// `exporter_bits` has bit `file % 64` for each exporter, which rules out most files quickly.
data Name { text: List<u8>, hash: u32, exporters: Set<FileId> = Set(), exporter_bits: u64 = 0 }

// What someone gets by importing a name from a file. Its leads are a range of the survey's.
data Offer { file: FileId, name: NameId, meaning: Meaning = Meaning(), leads: (u32, u32) = (0, 0) }

// One step toward what a name means. A declaration has a file if it's a module import.
type Lead = declaration(BindingId, FileId?) | imported(BindingId, Bool, OfferId) | offer(OfferId)

// Every call has to pass the same project.
pub type Survey<V: View> {
  pub view: V,
  pub readonly target: BindingId,
  names: List<Name> = [],
  name_ids: Map<List<u8>, NameId> = Map(),
  exporter_count: Int = 0,  // This is the total for all the names.
  offers: List<Offer> = [],
  offer_ids: Map<(FileId, NameId), OfferId> = Map(),
  leads: List<Lead> = [],
  // The offers before this one have their meanings.
  settled: Size = 0,
  kept_ends: Map<OfferId, List<BindingId>> = Map(),
  kept_count: Size = 0,
  kept_declarations: Map<OfferId, List<BindingId>> = Map(),
  shortcuts: Shortcuts = Shortcuts(),
  // Each offer's file and name.
  asks: ProofOnly<List<Ask>> = proof_only([]),
}
  // It has one record for each name, and one for each pair of a file and a name.
  claim @names.size == @name_ids.size
    and @offers.size == @offer_ids.size
    and @asks.size == @offers.size
  claim every text, id in @name_ids { u32(id) < @names.size and @names[u32(id)].text == text }
  claim every (file, name), id in @offer_ids {
    id < @offers.size and @offers[id].file == file and @offers[id].name == name
  }
  claim every id, offer in @offers { ask_for(@names, offer.file, offer.name) == @asks[id] }

// Whether it surveys the project as it's written, for a declaration, and each offer that's settled
// says just what's true.
pub spec fn Survey.is_right(self, project: Project) -> Bool { @is_right_before(project, @settled) }

pub fn Survey.new(take view: V, target: BindingId) -> Survey<V> {
  claim result.target == target
  claim every project: Project {
    if (old view).new_spelling() is none and is_declaration(project, target) {
      result.is_right(project)
    }
  }

  Survey { view, target }
}

// About how much memory it takes.
pub fn Survey.bytes(self) -> Int {
  record_bytes * (@names.size + @offers.size)
    + entry_bytes * (@leads.size + @exporter_count + @kept_count)
    + @shortcuts.bytes
}

pub fn Survey.name_count(self) -> Size { @names.size }

pub fn Survey.name_id(edit self, project: Project, text: [u8]) -> NameId {
  claim u32(result) < @texts().size, @only_adds_to(old self, project)
  claim @text_of(result) is some(own) and own == text
  claim if @can_spell(project, text) { @adds_written_names(old self, project) }

  if @name_ids.get(text) is some(known) { return known }

  word = project.hasher.word(text)
  var exporters = Set<FileId>()
  @view.add_exporters(project, word, edit exporters)
  name = Name(word, exporters)
  proof exporters_are_listed(project, word)
  prove @view.new_spelling() is not none or name.is_right(project)

  id = NameId(u32(@names.size))
  @exporter_count += name.exporters.size
  @names.push(name)
  @name_ids[text] = id
  id
}

pub inline fn Survey.word(self, name: NameId) -> Word {
  claim @text_of(name) is some(text) and text == result.text

  Word { text: @names[u32(name)].text, hash: @names[u32(name)].hash }
}

fn Name.new(word: Word, take exporters: Set<FileId>) -> Name {
  claim result.text == word.text and result.hash == word.hash
  claim every file in old exporters { result.may_come_from(file) }

  var exporter_bits: u64 = 0
  for file in exporters { exporter_bits |= u64(1) << (u32(file) % 64) }

  Name { text: copy word.text, hash: word.hash, exporters, exporter_bits }
}

inline fn Name.may_come_from(self, file: FileId) -> Bool {
  (@exporter_bits >> (u32(file) % 64)) & 1 == 1 and @exporters.has(file)
}

// Returns what someone gets by importing a name from a file.
pub fn Survey.offered(edit self, project: Project, file: FileId, name: NameId) -> Meaning {
  @meaning_of(project, :offer(@offer_id(file, name)))
}

inline fn Survey.meaning_of(edit self, project: Project, lead: Lead) -> Meaning {
  claim @carries_on_from(old self, project)
  claim if (old self).is_right(project) and lead.is_valid(@truth(project), old @asks) {
    every fact: Fact {
      result.says(fact) == lead.is_true(@truth(project), old @asks, fact)
    }
  }

  if @settled < @offers.size { @settle(project) }
  proof if @is_right(project) and lead.is_valid(@truth(project), @asks) {
    lead_is_right(@web(project), @settled, lead)
  }

  @follow(lead)
}

// A new offer has no meaning until it's settled.
inline fn Survey.offer_id(edit self, file: FileId, name: NameId) -> OfferId {
  require u32(name) < @names.size
  claim result < @asks.size and ask_for(@names, file, name) == @asks[result]
  claim every project: Project { @only_adds_to(old self, project) }

  id = @offer_ids.get_or_insert((file, name), u32(@offers.size))
  if id == @offers.size {
    @offers.push(Offer { file, name })
    @asks = proof_only(@asks + [@names[u32(name)].asked_of(file)])
  }

  id
}

inline fn Survey.lead_of(edit self, project: Project, id: BindingId, name: NameId) -> Lead {
  require id.site < project.outline(id.file).first_wildcard
  claim @adds_written_names(old self, project)
  claim if u32(name) < old @names.size { @adds_written_offers(old self, project) }
  claim @only_adds_to(old self, project), result.binding() == id
  claim if (old self).has_right_names(project) and (old self).is_binding_of(project, id, name) {
    result.is_valid(@truth(project), @asks)
  }

  outline = project.outline(id.file)
  if id.site < outline.first_imported { return :declaration(id, outline.module_file(id.site)) }

  has_alias = outline.has_alias(id.site)
  asked = if has_alias {
    @name_id(project, @view.name_at(project, id.file, outline.source_of(id.site)))
  } else {
    name
  }

  proof unfold outline.is_consistent()
  proof unfold project.word_at(id.file, outline.source_site(id.site))
  :imported(id, has_alias, @offer_id(outline.linked_file(id.site), asked))
}

inline fn Survey.follow(self, lead: Lead) -> Meaning {
  claim every project: Project {
    if @has_right_names(project) and lead.is_valid(@truth(project), @asks) {
      every fact: Fact { result.says(fact) == lead.says(@web(project), fact) }
    }
  }

  match lead {
    :declaration(id, module_file) => Meaning.of_declaration(id, module_file, @target)
    :imported(id, has_alias, offer) => @offers[offer].meaning.through_import(id, has_alias, @target)
    :offer(offer) => @offers[offer].meaning
  }
}

// Works out the new offers, and with them every new one that they lead to.
fn Survey.settle(edit self, project: Project) {
  claim @carries_on_from(old self, project), @settled >= @offers.size
  claim terminates

  first = @settled
  all = @find_leads(project)
  incoming = by_next_offer(all, first, @offers.size)

  // An import of a name that isn't offered is an end, so that has to be known first.
  @spread(project, all, incoming, first, is_final: false)
  @spread(project, all, incoming, first, is_final: true)
  proof if (old self).is_right(project) { spreading_misses_nothing(@web(project), all, first) }
}

// Returns the leads of all the new offers, each with the offer that it starts from.
inline fn Survey.find_leads(edit self, project: Project) -> List<(OfferId, Lead)> {
  claim @adds_written_names(old self, project),
    @only_adds_to(old self, project),
    @settled >= @offers.size
  claim if (old self).is_right(project) {
    lists_leads(result, @truth(project), @asks, old @settled, @settled)
  }

  var all = List<(OfferId, Lead)>(), sites = List<Site>()
  while @settled < @offers.size {
    decreases max((old self).possible_offers(project).size - @settled, 0)
    invariant @adds_written_names(old self, project), @adds_written_offers(old self, project)
    invariant @only_adds_to(old self, project)
    invariant if (old self).is_right(project) {
      lists_leads(all, @truth(project), @asks, old @settled, @settled)
    }

    proof offers_are_limited(self, old self, project)
    spec asks = @asks
    (at, first_lead) = (u32(@settled), u32(@leads.size))
    @add_leads(project, @offers[at].file, @offers[at].name, edit sites)
    proof if (old self).is_right(project) {
      lists_more_leads(all, @leads[first_lead..], @truth(project), asks, @asks, old @settled, at)
    }

    add_pairs(at, @leads[first_lead..], edit all)
    @offers[at].leads = (first_lead, u32(@leads.size))
    @settled += 1
  }

  all
}

inline fn add_pairs(offer: OfferId, leads: [Lead], edit all: List<(OfferId, Lead)>) {
  claim all == old all + leads.map(lead => (offer, lead))

  for lead in leads { all.push((offer, lead)) }
}

inline fn Lead.next(self) -> OfferId? {
  if self is :imported(_, _, offer) | :offer(offer) { offer } else { none }
}

// For each offer from `first` up to `end`, returns the leads that go on to it.
inline fn by_next_offer(
  all: [(OfferId, Lead)],
  first: Size,
  end: Size,
) -> List<List<(OfferId, Lead)>> {
  claim is_by_next_offer(result, all, first)

  var incoming = List.filled(end - first, List<(OfferId, Lead)>())
  for pair in all {
    if pair.1.next() is some(next) and next >= first { incoming[next - first].push(pair) }
  }

  incoming
}

// Meanings flow backward along the leads. Each can only grow a few times, so that stops, even in a
// circle.
inline fn Survey.spread(
  edit self,
  _project: Project,
  all: [(OfferId, Lead)],
  incoming: [List<(OfferId, Lead)>],
  first: Size,
  is_final: Bool,
) {
  spec was_right = (old self).is_right_before(_project, first)
    and lists_leads(all, (old self).truth(_project), old @asks, first, old @asks.size)

  proved require is_by_next_offer(incoming, all, first)
  claim if was_right { @is_right_before(_project, first) }
  claim if was_right and is_final {
    every pair in all { @web(_project).has_taken(pair) }
  }

  var pending = copy all
  while pending.pop() is some((at, lead)) {
    decreases (@room(), pending.size)
    invariant every pair in pending { all.has(pair) }
    invariant if was_right { @is_right_before(_project, first) }
    invariant if was_right and is_final {
      every pair in all { pending.has(pair) or @web(_project).has_taken(pair) }
    }

    spec before = @web(_project)
    proof if was_right { lead_says_what_is_true(before, all, first, (at, lead)) }
    found = @follow(lead)
    if @join(at, if is_final { found } else { found.without_ends() }) {
      pending.extend(incoming[at - first])
    }

    prove every pair in all {
      if before.has_taken(pair) and pair.1.next() != at { @web(_project).has_taken(pair) }
    }
  }
}

// Returns whether that added anything to the offer's meaning.
inline fn Survey.join(edit self, at: OfferId, addition: Meaning) -> Bool {
  claim if result { @room() < (old self).room() } else { @offers == old @offers }
  claim at < @offers.size and every other, offer in @offers {
    every fact: Fact {
      offer.meaning.says(fact)
        == ((old @offers)[other].meaning.says(fact) or (other == at and addition.says(fact)))
    }
  }

  joined = @offers[at].meaning.joined(addition)
  if joined == @offers[at].meaning { return false }
  @offers[at].meaning = joined
  true
}

// A file's own exports hide what its wildcards have under that name.
fn Survey.add_leads(
  edit self,
  project: Project,
  file: FileId,
  name: NameId,
  edit sites: List<Site>,
) {
  claim @adds_leads_to(old self, project)
  claim if (old self).has_right_names(project) and ask_for(old @names, file, name) is some(ask) {
    are_leads_of(@leads[old @leads.size..], @truth(project), @asks, ask)
  }

  sites.clear()
  if @names[u32(name)].may_come_from(file) {
    word = Word { text: @names[u32(name)].text, hash: @names[u32(name)].hash }
    @view.add_exports(project, file, word, edit sites)
  }

  spec (ask, outline) = (@names[u32(name)].asked_of(file), project.contents(file))

  proof if @has_right_names(project) { exports_are_bindings(project, file, ask.name(), sites) }
  if not sites.is_empty() {
    @add_own_leads(project, file, name, sites)
    proof if (old self).has_right_names(project) {
      own_leads_suffice(@leads[old @leads.size..], @truth(project), @asks, ask, sites)
    }
  } else if @suppliers_by_shortcut(project, file, name) is some(suppliers) {
    @add_supplier_leads(project, file, name, suppliers)
    proof if (old self).has_right_names(project) {
      supplier_leads_suffice(@leads[old @leads.size..], @truth(project), @asks, ask, suppliers)
    }
  } else {
    @add_onward_leads(project, file, name)
    proof if (old self).has_right_names(project) {
      onward_leads_suffice(@leads[old @leads.size..], @truth(project), @asks, ask)
    }
  }
}

inline fn Survey.add_own_leads(
  edit self,
  project: Project,
  file: FileId,
  name: NameId,
  sites: [Site],
) {
  spec was_right =
    (old self).has_right_names(project) and (old self).are_bindings_of(project, file, sites, name)

  require u32(name) < @names.size
  claim @adds_leads_to(old self, project)
  claim if was_right {
    lead_to_bindings(@leads[old @leads.size..], @truth(project), @asks, file, sites)
  }

  for _done, site in sites {
    invariant @adds_leads_to(old self, project)
    invariant if was_right {
      lead_to_bindings(@leads[old @leads.size..], @truth(project), @asks, file, sites[.._done])
    }

    lead = @lead_of(project, BindingId { file, site }, name)
    @leads.push(lead)
  }
}

// Returns the files that supply a name which the hub doesn't export itself, if it has a shortcut.
fn Survey.suppliers_by_shortcut(
  edit self,
  project: Project,
  hub: FileId,
  name: NameId,
) -> List<FileId>? {
  spec word = (old @names)[u32(name)].asked_of(hub).name()
  spec is_ready = (old self).has_right_names(project) and not project.contents(hub).has_export(word)

  require u32(name) < @names.size
  claim @adds_leads_to(old self, project), @leads == old @leads
  claim if result is some(files) {
    every file in files { project.files().has(file) }
  }

  claim if is_ready and result is some(files) { are_the_suppliers(files, project, hub, word) }

  if @names[u32(name)].exporters.is_empty() { return none }

  candidates = try @shortcuts.in_reach(project.re_exports, hub, @names[u32(name)].exporters)
  near = @those_exporting(project, candidates, name)
  proof if is_ready { only_those_in_reach_hide(project, hub, word, near.keys()) }
  @shortcuts.unhidden(project.re_exports, hub, near)
}

fn Survey.those_exporting(
  edit self,
  project: Project,
  files: [FileId],
  name: NameId,
) -> Set<FileId> {
  spec is_ready = (old self).has_right_names(project)
  spec asked = Word { text: (old @names)[u32(name)].text, hash: (old @names)[u32(name)].hash }

  require u32(name) < @names.size
  claim @view.new_spelling() == (old @view).new_spelling()
  claim every file in result { project.files().has(file) }
  claim if is_ready {
    every file: FileId {
      result.has(file) == (files.has(file) and project.contents(file).has_export(asked))
    }
  }

  word = Word { text: @names[u32(name)].text, hash: @names[u32(name)].hash }
  var found = Set<FileId>(), sites = List<Site>()
  for file in files {
    sites.clear()
    @view.add_exports(project, file, word, edit sites)
    proof if is_ready { exports_are_bindings(project, file, asked, sites) }
    if not sites.is_empty() { found.add(file) }
  }

  found
}

inline fn Survey.add_supplier_leads(
  edit self,
  _project: Project,
  _hub: FileId,
  name: NameId,
  suppliers: [FileId],
) {
  spec ask = (old @names)[u32(name)].asked_of(_hub)

  require u32(name) < @names.size
  proved require every file in suppliers { _project.files().has(file) }
  claim @adds_leads_to(old self, _project)
  claim lead_to_files(@leads[old @leads.size..], @truth(_project), @asks, ask, suppliers)

  for _done, supplier in suppliers {
    invariant @adds_leads_to(old self, _project)
    invariant lead_to_files(
      @leads[old @leads.size..],
      @truth(_project),
      @asks,
      ask,
      suppliers[.._done],
    )

    offer = @offer_id(supplier, name)
    @leads.push(:offer(offer))
  }
}

inline fn Survey.add_onward_leads(edit self, project: Project, file: FileId, name: NameId) {
  spec ask = (old @names)[u32(name)].asked_of(file)
  spec targets = project.re_exports.edges(file)

  require u32(name) < @names.size
  claim @adds_leads_to(old self, project)
  claim if (old self).has_right_names(project) {
    lead_to_files(@leads[old @leads.size..], @truth(project), @asks, ask, targets)
  }

  proof offers_need_an_exporter(@truth(project), ask)
  if @names[u32(name)].exporters.is_empty() { return }

  for _done, next in project.re_exports.targets_of(file) {
    invariant @adds_leads_to(old self, project)
    invariant if (old self).has_right_names(project) {
      lead_to_files(@leads[old @leads.size..], @truth(project), @asks, ask, targets[.._done])
    }

    prove project.contents(file).passes_on(next)
    if project.re_exports.is_a_hub(next) or @names[u32(name)].may_come_from(next) {
      offer = @offer_id(next, name)
      @leads.push(:offer(offer))
    }
  }
}
