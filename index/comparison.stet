// Surveys a project as it is and as a rename would leave it, to tell which names would change their
// meaning. It goes through the files one at a time.

part of survey

// Both surveys are given the old name first, and then the new one.
pub const old_id = NameId(0)
pub const new_id = NameId(1)

// The sites that have one name in one file, in order, and what they mean.
pub data Sites { sites: List<Site> = [], reading: Reading = Reading() }

// The uses, sources and members among them, which are the ones that a reading covers.
pub inline fn Sites.referring(self) -> [Site] { @sites[..@reading.group_of.size] }

pub type Comparison {
  after: Survey<Renamed>,
  qualifiers_before: Qualifiers = Qualifiers(),
  qualifiers_after: Qualifiers = Qualifiers(),
  // Whether the target is an alias that only goes round in a circle, now or after the edits.
  is_circular: Bool = false,
  // Whether an offer has the same ends before the edits as another has after them.
  same_offers: Map<(OfferId, OfferId), Bool> = Map(),
}

// The view needs this survey too, and sharing it saves following each import twice.
inline fn Comparison.before(self) -> edit Survey<AsWritten> { @after.view.as_written }

// The target is a declaration or an alias, and the two names have to differ.
pub fn Comparison.new(
  project: Project,
  target: BindingId,
  old_name: Word,
  new_name: Word,
) -> Comparison {
  view = Renamed { old_name, new_name, as_written: Survey(AsWritten {}, target) }
  var comparison = Comparison { after: Survey(view, target) }
  for name in [old_name, new_name] {
    _ = comparison.before().name_id(project, name.text)
    _ = comparison.after.name_id(project, name.text)
  }

  was = comparison.before().binding_sketch(project, target, old_id)
  now = comparison.after.binding_sketch(project, target, new_id)
  comparison.is_circular = was.is_empty() or now.is_empty()
  comparison
}

// Works out what the sites mean now.
pub inline fn Comparison.read_before(
  edit self,
  project: Project,
  file: FileId,
  name: NameId,
  edit named: Sites,
) {
  @before().read(project, file, name, named.sites, edit @qualifiers_before, edit named.reading)
}

// Decides which of the old name's sites in a file are edited, and sets `kept` to the rest. Nothing
// in that file can be read after the edits until this is done.
pub inline fn Comparison.choose_edits(
  edit self,
  project: Project,
  file: FileId,
  old_sites: Sites,
  edit kept: List<Site>,
) {
  @after.view.turn_to(project, file, old_sites, edit kept)
}

// Returns the sites that it chose, in order.
pub inline fn Comparison.edited(self) -> [Site] { @after.view.edited }

// Works out what the sites would mean after the edits.
pub inline fn Comparison.read_after(
  edit self,
  project: Project,
  file: FileId,
  name: NameId,
  edit named: Sites,
) {
  @after.read(project, file, name, named.sites, edit @qualifiers_after, edit named.reading)
}

// Does the same for all the sites that would have a name, which needn't be the old or the new one.
pub fn Comparison.read_any_after(
  edit self,
  project: Project,
  file: FileId,
  name: Word,
) -> (NameId, Sites) {
  id = @after.name_id(project, name.text)
  var named = Sites {}
  @after.view.find_sites(project.outline(file), name, edit named.sites)
  @read_after(project, file, id, edit named)
  (id, named)
}

// Returns the declarations of the site at this position, among some that were read after the edits.
pub fn Comparison.would_mean(
  edit self,
  project: Project,
  named: Sites,
  at: Int,
) -> List<BindingId> {
  @after.declarations(project, @after.sketch(named.reading, at))
}

// Does the same for a declaration or an import that would have this name.
pub fn Comparison.binding_would_mean(
  edit self,
  project: Project,
  id: BindingId,
  name: NameId,
) -> List<BindingId> {
  @after.declarations(project, @after.binding_sketch(project, id, name))
}

// Returns the positions in `after` of the sites that have different ends in `before`. It skips
// those whose meaning there doesn't matter.
pub inline fn Comparison.changes(
  edit self,
  before: Sites,
  after: Sites,
  matters: fn(Meaning) -> Bool,
) -> List<Int> {
  var changed = List<Int>(), by_groups = Map<(u32, u32), Bool>()
  each_in_both(before.referring(), after.referring(), (in_before, in_after) => {
    (was, now) = (before.reading.meaning(in_before), after.reading.meaning(in_after))
    if not matters(was) { return }

    groups = (before.reading.group_of[in_before], after.reading.group_of[in_after])
    has_changed = @summaries_differ(was, now) else by_groups.get_or_insert_by(groups, () => {
      old_sketch = @before().sketch(before.reading, in_before)
      @sketches_differ(old_sketch, @after.sketch(after.reading, in_after))
    })

    if has_changed { changed.push(in_after) }
  })

  changed
}

// Returns none if there are too many ends for the summaries to tell. A circular alias has no ends
// to show where it's meant, so it counts as one itself, as a broken import does.
inline fn Comparison.summaries_differ(self, was: Meaning, now: Meaning) -> Bool? {
  if was.ends_at_target != now.ends_at_target or was.other_ends != now.other_ends { return true }
  if @is_circular and was.has_target_origin != now.has_target_origin { return true }
  if was.other_ends != :many { return false }
  if was.has_other_declaration != now.has_other_declaration { true } else { none }
}

fn Comparison.sketches_differ(edit self, before: Sketch, after: Sketch) -> Bool {
  not @are_alike(before, after) and @before().all_ends(before) != @after.all_ends(after)
}

// Returns whether the sketches match part for part, as they do unless an edit is close by. Each
// pair of offers is compared once, however many files lead to it.
fn Comparison.are_alike(edit self, before: Sketch, after: Sketch) -> Bool {
  if before.ends != after.ends or before.offers.size != after.offers.size { return false }

  for at, offer in before.offers {
    pair = (offer, after.offers[at])
    if not @same_offers.has(pair) {
      @same_offers[pair] = @before().offer_ends(pair.0) == @after.offer_ends(pair.1)
    }

    if not @same_offers[pair] { return false }
  }

  true
}
