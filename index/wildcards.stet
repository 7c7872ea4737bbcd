// Groups a file's wildcards, once for all the steps of finding its unused imports.

import ./fates { Fate, Fates }
import ./outline { Outline, ScopeId, Site }
import ./paths { FileId }
import ./project { Project }
import ./words { Word }

// A position among the layers.
pub type LayerId = u32

// A scope that has wildcards, and where their sites start and end. `outer` is the next such scope
// around it.
pub data Layer { scope: ScopeId, first: Site, end: Site, outer: LayerId? }

// The files that some wildcards read. One that isn't a hub can only supply what it exports itself.
data Starts { hubs: Set<FileId> = Set(), others: Set<FileId> = Set() }

// The scopes that have wildcards of one file, in order.
pub type Places {
  // Each of them, with each different fate that those wildcards have there.
  fates: Set<(ScopeId, Fate)> = Set(),
  // Those in which one of the wildcards wouldn't go alone.
  pub readonly firm: List<ScopeId> = [],
}

pub fn Places.scopes(self) -> List<ScopeId> { @fates.map(place => place.0) }

pub inline fn Places.each_fate_in(self, scope: ScopeId, visit: fn(Fate)) {
  first = @fates.size.partition_point(at => @fates.key_at(at).0 < scope)
  for at in first..@fates.size {
    (own_scope, fate) = @fates.key_at(at)
    if own_scope != scope { return }
    visit(fate)
  }
}

pub type Wildcards {
  file: FileId,
  pub readonly layers: List<Layer> = [],
  // This has an entry for each scope, unless all the links are at the top level, as most files'
  // are.
  nearest_layers: List<LayerId?> = [],
  // Only covered imports need these, so they're worked out when they're first asked for.
  starts_by_layer: List<Starts> = [],
  all_starts: Starts? = none,
  // This is empty until `note_fates`.
  pub readonly places: Map<FileId, Places> = Map(),
}

pub fn Wildcards.new(project: Project, file: FileId) -> Wildcards {
  outline = project.outline(file)
  var wildcards = Wildcards { file }
  if outline.first_wildcard == outline.site_count { return wildcards }

  if not outline.has_inner_links() {
    wildcards.layers.push(Layer {
      scope: 0,
      first: outline.first_wildcard,
      end: outline.site_count,
      outer: none,
    })

    return wildcards
  }

  for scope in 0..outline.scope_count {
    outer = if scope == 0 { none } else { wildcards.nearest_layers[outline.parent(scope)] }
    (first, end) = outline.wildcards_in(scope)
    if first == end {
      wildcards.nearest_layers.push(outer)
    } else {
      wildcards.nearest_layers.push(u32(wildcards.layers.size))
      wildcards.layers.push(Layer { scope, first, end, outer })
    }
  }

  wildcards
}

// Returns the scope's own layer, or else the nearest one around it.
pub inline fn Wildcards.nearest_layer(self, scope: ScopeId) -> LayerId? {
  if @layers.is_empty() { return none }
  if @nearest_layers.is_empty() { 0 } else { @nearest_layers[scope] }
}

pub inline fn Wildcards.own_layer(self, scope: ScopeId) -> LayerId? {
  nearest = try @nearest_layer(scope)
  if @layers[nearest].scope == scope { nearest } else { none }
}

// Returns the files of a layer's wildcards that may supply the name. A package's index has
// thousands, and few of them need to be asked for any one name.
pub fn Wildcards.worth_asking(
  edit self,
  project: Project,
  layer: LayerId,
  name: Word,
) -> List<FileId> {
  if @starts_by_layer.is_empty() {
    @starts_by_layer = @layers.map(one => Starts(project, @file, one.first, one.end))
  }

  @starts_by_layer[layer].worth_asking(project, name)
}

// Does the same for all the layers together.
pub fn Wildcards.worth_asking_anywhere(edit self, project: Project, name: Word) -> List<FileId> {
  outline = project.outline(@file)
  if @all_starts is none {
    @all_starts = Starts(project, @file, outline.first_wildcard, outline.site_count)
  }

  starts = @all_starts else panic("they've just been listed")
  starts.worth_asking(project, name)
}

pub fn Wildcards.note_fates(edit self, outline: Outline, fates: Fates) {
  for Layer { scope, first, end, .. } in @layers {
    for site in first..end {
      fate = fates.of(outline, site)
      edit places = @places.get_or_insert(outline.linked_file(site), Places {})
      places.fates.add((scope, fate))
      if fate != :goes_alone and places.firm.last() != scope { places.firm.push(scope) }
    }
  }
}

fn Starts.new(project: Project, file: FileId, first: Site, end: Site) -> Starts {
  var starts = Starts {}
  for site in first..end {
    start = project.outline(file).linked_file(site)
    if project.re_exports.is_a_hub(start) {
      starts.hubs.add(start)
    } else {
      starts.others.add(start)
    }
  }

  starts
}

fn Starts.worth_asking(self, project: Project, name: Word) -> List<FileId> {
  match project.exporters.candidates(name.hash) {
    :nobody => []
    :one(exporter) => if @others.has(exporter) { @hubs.keys() + [exporter] } else { @hubs.keys() }
    :rivals => {
      rivals = project.exporters.rivals_for(name.hash)
      if rivals.files.size >= @others.size { return @hubs.keys() + @others.keys() }
      @hubs.keys() + rivals.files.filter(file => @others.has(file))
    }
  }
}
