// Resolves many sites at once, for the questions about all of a symbol's uses.
//
// Resolving them one by one takes quadratic time on a long chain or circle of re-exports, since
// each site walks it again. A survey follows each link once, and keeps a summary of where it leads.
// It lasts for one question, in which no file changes, so nothing in it can go stale.

part reading, proofs/survey

import ./meaning { Meaning }
import ./outline { Outline, Site }
import ./paths { FileId }
import ./project { BindingId, Project }
import ./words { Word }

// How the files' exports are spelled: as they are, or as a rename would leave them.
pub trait View {
  // Visits at least each file that exports the name.
  each_exporter(self, project: Project, name: Word, visit: fn(FileId))
  add_exports(edit self, project: Project, file: FileId, name: Word, edit sites: List<Site>)

  // Returns what an import with an alias asks for.
  source_name(edit self, project: Project, file: FileId, source: Site) -> List<u8>

  // The one name that it may have and the project may not. Only the proofs ask for it.
  extra_name(self) -> [u8]
}

pub data AsWritten {}

pub AsWritten is View {
  fn each_exporter(self, project: Project, name: Word, visit: fn(FileId)) {
    project.exporters.each_candidate(name.hash, visit)
  }

  fn add_exports(edit self, project: Project, file: FileId, name: Word, edit sites: List<Site>) {
    project.outline(file).each_export(name, site => sites.push(site))
  }

  fn source_name(edit self, project: Project, file: FileId, source: Site) -> List<u8> {
    copy project.name_at(file, source).text
  }

  fn extra_name(self) -> [u8] { [] }
}

// A position in the survey's `names`, and one in its `offers`.
pub type NameId = distinct u32
type OfferId = u32

// `exporter_bits` has bit `file % 64` for each exporter, which rules out most files quickly.
data Name { text: List<u8>, hash: u32, exporters: Set<FileId> = Set(), exporter_bits: u64 = 0 }

// What someone gets by importing a name from a file. Its leads are a range of the survey's.
data Offer { file: FileId, name: NameId, meaning: Meaning = Meaning(), leads: (u32, u32) = (0, 0) }

// One step toward what a name means.
type Lead = declaration(BindingId) | imported(BindingId, Bool, OfferId) | offer(OfferId)

// Every call has to pass the same project.
pub type Survey<V: View> {
  pub view: V,
  target: BindingId,
  names: List<Name> = [],
  name_ids: Map<List<u8>, NameId> = Map(),
  offers: List<Offer> = [],
  offer_ids: Map<(FileId, NameId), OfferId> = Map(),
  leads: List<Lead> = [],
  // The offers before this one have their meanings.
  settled: Size = 0,
  kept_ends: Map<OfferId, List<BindingId>> = Map(),
  kept_count: Size = 0,
}
  // It has one record for each name, and one for each pair of a file and a name.
  claim @names.size == @name_ids.size and every _, id in @name_ids { u32(id) < @names.size }
  claim @offers.size == @offer_ids.size and every _, id in @offer_ids { id < @offers.size }

pub fn Survey.new(take view: V, target: BindingId) -> Survey<V> { Survey { view, target } }

pub fn Survey.name_id(edit self, project: Project, text: [u8]) -> NameId {
  claim u32(result) < @texts().size
  claim if @can_spell(project, text) { @adds_written_names(old self, project) }

  if @name_ids.get(text) is some(known) { return known }

  word = project.hasher.word(text)
  var name = Name { text: copy text, hash: word.hash }
  @view.each_exporter(project, word, file => {
    name.exporters.add(file)
    name.exporter_bits |= u64(1) << (u32(file) % 64)
  })

  id = NameId(u32(@names.size))
  @names.push(name)
  @name_ids[text] = id
  id
}

pub inline fn Survey.word(self, name: NameId) -> Word {
  Word { text: @names[u32(name)].text, hash: @names[u32(name)].hash }
}

inline fn Name.may_come_from(self, file: FileId) -> Bool {
  (@exporter_bits >> (u32(file) % 64)) & 1 == 1 and @exporters.has(file)
}

// Returns what someone gets by importing a name from a file.
pub fn Survey.offered(edit self, project: Project, file: FileId, name: NameId) -> Meaning {
  @meaning_of(project, :offer(@offer_id(file, name)))
}

inline fn Survey.meaning_of(edit self, project: Project, lead: Lead) -> Meaning {
  claim @adds_written_names(old self, project)

  if @settled < @offers.size { @settle(project) }
  @follow(lead)
}

// A new offer has no meaning until it's settled.
inline fn Survey.offer_id(edit self, file: FileId, name: NameId) -> OfferId {
  id = @offer_ids.get_or_insert((file, name), u32(@offers.size))
  if id == @offers.size { @offers.push(Offer { file, name }) }
  id
}

inline fn Survey.lead_of(edit self, project: Project, id: BindingId, name: NameId) -> Lead {
  require id.site < project.outline(id.file).first_wildcard
  claim @adds_written_names(old self, project)
  claim if u32(name) < old @names.size { @adds_written_offers(old self, project) }

  outline = project.outline(id.file)
  if id.site < outline.first_imported { return :declaration(id) }

  has_alias = outline.has_alias(id.site)
  asked = if has_alias {
    @name_id(project, @view.source_name(project, id.file, outline.source_of(id.site)))
  } else {
    name
  }

  :imported(id, has_alias, @offer_id(outline.linked_file(id.site), asked))
}

inline fn Survey.follow(self, lead: Lead) -> Meaning {
  match lead {
    :declaration(id) => Meaning.of_declaration(id, @target)
    :imported(id, has_alias, offer) => @offers[offer].meaning.through_import(id, has_alias, @target)
    :offer(offer) => @offers[offer].meaning
  }
}

// Works out the new offers, and with them every new one that they lead to.
fn Survey.settle(edit self, project: Project) {
  claim @adds_written_names(old self, project)
  claim terminates

  first = @settled
  var sites = List<Site>()
  while @settled < @offers.size {
    decreases max((old self).possible_offers(project).size - @settled, 0)
    invariant @adds_written_names(old self, project), @adds_written_offers(old self, project)

    proof offers_are_limited(self, old self, project)
    first_lead = u32(@leads.size)
    @add_leads(project, @offers[@settled].file, @offers[@settled].name, edit sites)
    @offers[@settled].leads = (first_lead, u32(@leads.size))
    @settled += 1
  }

  // For each new offer, the leads that end at it, each with the offer that it starts from.
  var incoming = List.filled(@offers.size - first, List<(OfferId, Lead)>())
  var all = List<(OfferId, Lead)>()
  for at in first..@offers.size {
    (start, end) = @offers[at].leads
    for lead in @leads[start..end] {
      all.push((u32(at), lead))
      if lead is :imported(_, _, next) | :offer(next) and next >= first {
        incoming[next - first].push((u32(at), lead))
      }
    }
  }

  // An import of a name that isn't offered is an end, so that has to be known first.
  @spread(all, incoming, first, is_final: false)
  @spread(all, incoming, first, is_final: true)
}

// Meanings flow backward along the leads. Each can only grow a few times, so that stops, even in a
// circle.
inline fn Survey.spread(
  edit self,
  all: [(OfferId, Lead)],
  incoming: [List<(OfferId, Lead)>],
  first: Size,
  is_final: Bool,
) {
  var pending = copy all
  while pending.pop() is some((at, lead)) {
    decreases (@offers.sum(offer => offer.meaning.room()), pending.size)

    found = @follow(lead)
    addition = if is_final { found } else { found.without_ends() }
    joined = @offers[at].meaning.joined(addition)
    if joined != @offers[at].meaning {
      @offers[at].meaning = joined
      pending.extend(incoming[at - first])
    }
  }
}

// A file's own exports hide what its wildcards have under that name.
fn Survey.add_leads(
  edit self,
  project: Project,
  file: FileId,
  name: NameId,
  edit sites: List<Site>,
) {
  claim @adds_written_names(old self, project)
  claim @adds_written_offers(old self, project)

  if @names[u32(name)].exporters.is_empty() { return }

  sites.clear()
  if @names[u32(name)].may_come_from(file) {
    word = Word { text: @names[u32(name)].text, hash: @names[u32(name)].hash }
    @view.add_exports(project, file, word, edit sites)
  }

  for site in sites {
    invariant @adds_written_names(old self, project), @adds_written_offers(old self, project)

    lead = @lead_of(project, BindingId { file, site }, name)
    @leads.push(lead)
  }

  if not sites.is_empty() { return }

  for next in project.re_exports.targets_of(file) {
    invariant @adds_written_names(old self, project), @adds_written_offers(old self, project)

    prove project.contents(file).passes_on(next)
    if project.re_exports.is_a_hub(next) or @names[u32(name)].may_come_from(next) {
      offer = @offer_id(next, name)
      @leads.push(:offer(offer))
    }
  }
}
