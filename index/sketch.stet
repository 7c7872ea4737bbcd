// Works out just which ends a name leads to, where a summary won't do.
//
// It starts with a sketch, which puts off listing the far ones and only makes sense in its own
// survey. So no sketch leaves this module: other code gets a list of declarations, or `Ends`.

part of survey

// Where a name leads: the ends that are a few leads away, in order, and the offers that have the
// rest. Thousands of files may each get thousands of ends from one package, but their sketches are
// small, and have the same offers.
data Sketch { ends: List<BindingId> = [], offers: List<OfferId> = [] }

fn Sketch.is_empty(self) -> Bool { @ends.is_empty() and @offers.is_empty() }

// A sketch follows this many leads past the first ones.
const max_sketched = 64

fn Survey.sketch(self, reading: Reading, at: Int) -> Sketch {
  group = reading.groups[reading.group_of[at]]
  @sketch_of(group.meaning, reading.leads[group.leads.0..group.leads.1])
}

// Does the same for a declaration or an import that has this name.
fn Survey.binding_sketch(edit self, project: Project, id: BindingId, name: NameId) -> Sketch {
  lead = @lead_of(project, id, name)
  meaning = @meaning_of(project, lead)
  @sketch_of(meaning, [lead])
}

fn Survey.sketch_of(self, meaning: Meaning, leads: [Lead]) -> Sketch {
  var sketch = Sketch {}
  if not @add_summarized(meaning, edit sketch.ends) {
    var seen = Set<OfferId>(), next = 0, room = max_sketched
    @take_steps(leads, edit sketch.ends, edit seen)
    while next < seen.size {
      decreases (room, seen.size - next)

      id = seen.key_at(next)
      next += 1
      if @add_summarized(@offers[id].meaning, edit sketch.ends) { continue }
      own = @leads[@offers[id].leads.0..@offers[id].leads.1]
      if 0 < own.size <= room {
        room -= own.size
        @take_steps(own, edit sketch.ends, edit seen)
      } else {
        sketch.offers.push(id)
      }
    }
  }

  put_in_order(edit sketch.ends)
  sketch
}

fn Survey.take_steps(self, leads: [Lead], edit ends: List<BindingId>, edit seen: Set<OfferId>) {
  claim (old seen).keys().is_prefix_of(seen.keys())

  for lead in leads {
    if @next_offer(lead, edit ends) is some(offer) { seen.add(offer) }
  }
}

fn put_in_order(edit ends: List<BindingId>) {
  if ends.size > 1 {
    ends.sort()
    ends.dedup()
  }
}

// Returns all of a sketch's ends, in order.
fn Survey.all_ends(edit self, sketch: Sketch) -> List<BindingId> {
  var ends = copy sketch.ends
  for offer in sketch.offers { ends.append(@offer_ends(offer)) }
  put_in_order(edit ends)
  ends
}

// Returns just the declarations among them, which may be far fewer.
fn Survey.declarations(edit self, project: Project, take sketch: Sketch) -> List<BindingId> {
  var found = take sketch.ends
  found.retain(id => project.declares(id))
  for offer in sketch.offers {
    if not @kept_declarations.has(offer) {
      @kept_declarations[offer] = @offer_ends(offer).filter(id => project.declares(id))
    }

    found.extend(@kept_declarations[offer])
  }

  put_in_order(edit found)
  found
}

// Makes one bundle of each offer that a survey's sketches have.
pub type Bundler {
  made: Map<OfferId, (BundleId, Frozen<Bundle>)> = Map(),
  pub readonly next_id: BundleId,
  // About how much memory all the bundles that it has made take.
  pub readonly bytes: Int = 0,
}

pub fn Bundler.new(next_id: BundleId = 0) -> Bundler { Bundler { next_id } }

// Readies it for a different survey.
pub fn Bundler.forget_offers(edit self) { @made.clear() }

fn Bundler.add(edit self, offer: OfferId, take bundle: Bundle) {
  @bytes += bundle.bytes()
  @made[offer] = (@next_id, Frozen.of(bundle))
  @next_id += 1
}

// Returns the ends of all that someone gets by importing a name from a file, if that's anything.
pub fn Survey.import_ends(
  edit self,
  project: Project,
  file: FileId,
  name: NameId,
  edit bundler: Bundler,
) -> Ends? {
  lead = Lead.offer(@offer_id(file, name))
  meaning = @meaning_of(project, lead)
  if not meaning.is_offered { return none }

  sketch = @sketch_of(meaning, [lead])
  var ends = Ends()
  for id in sketch.ends { ends.add_end(project, id) }
  for offer in sketch.offers {
    if not bundler.made.has(offer) { bundler.add(offer, Bundle(project, @offer_ends(offer))) }
    (id, bundle) = bundler.made[offer]
    ends.share(id, bundle)
  }

  ends
}

// Returns false, and adds nothing, if there are too many ends for the summary to name.
fn Survey.add_summarized(self, meaning: Meaning, edit ends: List<BindingId>) -> Bool {
  if meaning.other_ends == :many { return false }
  if meaning.ends_at_target { ends.push(@target) }
  if meaning.other_ends is :one(id) { ends.push(id) }
  true
}

// Returns the offer that a lead goes on to, or else adds the end that it stops at.
fn Survey.next_offer(self, lead: Lead, edit ends: List<BindingId>) -> OfferId? {
  match lead {
    :offer(offer) => return offer
    :imported(_, _, offer) if @offers[offer].meaning.is_offered => return offer
    :declaration(id, _) | :imported(id, _, _) => ends.push(id)
  }

  none
}

// Thousands of files may import the same rivals, so their ends are kept, up to this many in all.
const max_kept_ends = 1 << 20

fn Survey.offer_ends(edit self, start: OfferId) -> List<BindingId> {
  if @kept_ends.get(start) is some(known) { return known }

  var seen = Set.of([start]), ends = List<BindingId>(), next = 0
  while next < seen.size {
    decreases max(@offers.size - next, 0)
    invariant 0 <= next <= seen.size and every done in seen.keys()[..next] { done < @offers.size }

    offer = @offers[seen.key_at(next)]
    next += 1
    proof pigeonhole_in_range(seen.keys()[..next], done => Int(done), 0, @offers.size)
    if @add_summarized(offer.meaning, edit ends) { continue }
    @take_steps(@leads[offer.leads.0..offer.leads.1], edit ends, edit seen)
  }

  put_in_order(edit ends)
  if @kept_count + ends.size <= max_kept_ends {
    @kept_count += ends.size
    @kept_ends[start] = ends
  }

  ends
}
