// Resolves many sites at once, for the questions about all of a symbol's uses.
//
// Resolving them one by one takes quadratic time on a long chain or circle of re-exports, since
// each site walks it again. A survey walks each link once, and keeps a summary of where it leads.
// It lasts for one question, in which no file changes, so nothing in it can go stale.

import ./ids { FileId, Name }
import ./outline { Site }
import ./resolver { BindingId, Depth, Resolver }

// Whether something leads to the survey's target, and to what else. A full list for each link could
// take quadratic memory.
pub data Summary { has_target: Bool = false, others: Others = :nothing }
pub type Others = nothing | one(BindingId) | many

fn Summary.joined(self, other: Summary) -> Summary {
  others: Others = if @others == :nothing {
    other.others
  } else if other.others == :nothing or other.others == @others {
    @others
  } else {
    :many
  }

  Summary { has_target: @has_target or other.has_target, others }
}

// A binding, or what a file exports under a name.
type Link = binding(BindingId) | offer(FileId, Name)

// Every call has to pass the same resolver.
pub type Survey { target: BindingId, summaries: Map<(Depth, Link), Summary> = Map() }

pub fn Survey.new(target: BindingId) -> Survey { Survey { target } }

// Summarizes what `Resolver.resolve` would return.
pub fn Survey.summary(
  edit self,
  resolver: Resolver,
  file: FileId,
  site: Site,
  depth: Depth,
) -> Summary {
  var summary = Summary {}
  for link in @first_links(resolver, file, site) {
    summary = summary.joined(@explore(resolver, link, depth))
  }

  summary
}

// Returns what `Resolver.resolve` would, in some order. It only calls that if a summary won't do.
pub fn Survey.resolve(
  edit self,
  edit resolver: Resolver,
  file: FileId,
  site: Site,
  depth: Depth,
) -> List<BindingId> {
  summary = @summary(resolver, file, site, depth)
  var found: List<BindingId> = if summary.has_target { [@target] } else { [] }
  match summary.others {
    :nothing => {}
    :one(other) => found.push(other)
    :many => return resolver.resolve(file, site, depth)
  }

  found
}

fn Survey.first_links(edit self, resolver: Resolver, file: FileId, site: Site) -> List<Link> {
  outline = resolver.outline(file)
  match site {
    :use(use_at) => {
      use = outline.uses[use_at]
      wildcards = outline.supplying_wildcards(use, from => @is_exported(resolver, from, use.name))
      if wildcards.is_empty() {
        outline.nearest_bindings(use).map(at => Link.binding(BindingId { file, at }))
      } else {
        wildcards.map(at => Link.offer(outline.wildcards[at].file, use.name))
      }
    }
    :source(at) => [:offer(outline.source(at).file, outline.source(at).name)]
    :member(at) => {
      // A qualifier is resolved as it is for a jump, in a copy that can remember the lookups.
      var scratch = resolver.draft()
      scratch.resolve(file, outline.members[at].qualifier, :declarations).filter_map(
        id => Link.offer(try resolver.binding(id).module_file, outline.members[at].name)
      )
    }
    :binding(at) => [:binding(BindingId { file, at })]
  }
}

fn Survey.is_exported(edit self, resolver: Resolver, file: FileId, name: Name) -> Bool {
  @explore(resolver, :offer(file, name), :bindings) != Summary {}
}

// Summarizes `start`, and with it every new link that it leads to. The summaries flow backward
// from the ends. Each can only grow three times, so that stops, even in a circle.
fn Survey.explore(edit self, resolver: Resolver, start: Link, depth: Depth) -> Summary {
  if @summaries.get((depth, start)) is some(known) { return known }

  var new_links = Set.of([start]), next = 0
  var leading_to = Map<Link, List<Link>>(), pending = List<(Link, Summary)>()
  while next < new_links.size {
    link = new_links.key_at(next)
    next += 1
    (own, onward) = @step(resolver, link, depth)
    pending.push((link, own))
    for following in onward {
      if @summaries.get((depth, following)) is some(known) {
        pending.push((link, known))
      } else {
        new_links.add(following)
        leading_to.get_or_insert(following, []).push(link)
      }
    }
  }

  while pending.pop() is some((link, addition)) {
    edit summary = @summaries.get_or_insert((depth, link), Summary {})
    if summary.joined(addition) == summary { continue }
    summary = summary.joined(addition)
    if leading_to.get(link) is some(earlier_links) {
      for earlier in earlier_links { pending.push((earlier, summary)) }
    }
  }

  @summaries[(depth, start)]
}

// Returns what a link adds by itself, and the links that it leads to. It may call `explore` again,
// but at a depth that follows no import, so the recursion goes no further.
fn Survey.step(edit self, resolver: Resolver, link: Link, depth: Depth) -> (Summary, List<Link>) {
  match link {
    :offer(file, name) => (Summary {}, offered(resolver, file, name))
    :binding(id) => {
      source = depth.source_to_follow(resolver.binding(id)) else return (@just(id), [])
      is_end =
        depth.counts_broken_imports() and not @is_exported(resolver, source.file, source.name)
      if is_end { (@just(id), []) } else { (Summary {}, [:offer(source.file, source.name)]) }
    }
  }
}

fn Survey.just(self, id: BindingId) -> Summary {
  if id == @target { Summary { has_target: true } } else { Summary { others: :one(id) } }
}

fn offered(resolver: Resolver, file: FileId, name: Name) -> List<Link> {
  if not resolver.has(file) { return [] }
  outline = resolver.outline(file)
  if outline.exported.get(name) is some(own) {
    own.map(at => Link.binding(BindingId { file, at }))
  } else {
    outline.re_exported_files().map(from => Link.offer(from, name))
  }
}
