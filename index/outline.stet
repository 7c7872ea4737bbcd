// One file, with numbers in place of its words, and with all that can be worked out about its names
// without looking at another file.

import ../facts
import ../facts { Span }
import ./ids { Name }
import ./interner { Interner }

// Gives a name a meaning in a scope.
pub data Binding {
  name: Name,
  span: Span,
  scope: u32,
  // The previous binding of this name in the same scope, or else the nearest one in an outer scope.
  previous: u32? = none,
}

pub data Use {
  name: Name,
  span: Span,
  scope: u32,
  // The last binding of this name in the nearest scope that has one.
  nearest: u32? = none,
}

// A scope's bindings and uses are next to each other in the outline's lists.
data Scope { parent: u32?, bindings: Run, uses: Run }
data Run { start: u32, end: u32 }

// A place where a name is written, by its position in one of the outline's lists.
pub type Site = use(u32) | binding(u32)

pub type Outline {
  scopes: List<Scope> = [],
  pub readonly bindings: List<Binding> = [],
  pub readonly uses: List<Use> = [],
}

// The scopes have passed `check_nesting`.
pub fn Outline.new(scopes: [facts.Scope], edit names: Interner) -> Outline {
  var outline = Outline {}
  for scope in scopes { outline.add_scope(scope, edit names) }
  outline.link()
  outline
}

fn Outline.add_scope(edit self, given: facts.Scope, edit names: Interner) {
  scope = u32(@scopes.size)
  first_binding = u32(@bindings.size)
  first_use = u32(@uses.size)

  for declaration in given.declarations {
    name = Name(names.intern(declaration.name))
    @bindings.push(Binding { name, span: declaration.span, scope })
  }

  for use in given.uses {
    @uses.push(Use { name: Name(names.intern(use.name)), span: use.span, scope })
  }

  @scopes.push(Scope {
    parent: given.parent.map(parent => u32(parent)),
    bindings: Run { start: first_binding, end: u32(@bindings.size) },
    uses: Run { start: first_use, end: u32(@uses.size) },
  })
}

type Visit = enter(u32) | leave(u32)

// Links each use to its nearest binding. One walk of the tree does them all, since searching
// outward from each use would be slow where thousands of `let`s nest.
fn Outline.link(edit self) {
  if @scopes.is_empty() { return }

  var children = List.filled(@scopes.size, List<u32>())
  for at, scope in @scopes {
    if scope.parent is some(parent) { children[parent].push(u32(at)) }
  }

  var visible = Map<Name, u32>(), pending: List<Visit> = [:enter(0)]
  while pending.pop() is some(visit) {
    match visit {
      :enter(scope) => {
        @enter(scope, edit visible)
        pending.push(:leave(scope))
        for child in children[scope] { pending.push(:enter(child)) }
      }
      :leave(scope) => @leave(scope, edit visible)
    }
  }
}

fn Outline.enter(edit self, scope: u32, edit visible: Map<Name, u32>) {
  Scope { bindings, uses, .. } = @scopes[scope]
  for at in bindings.start..bindings.end {
    edit binding = @bindings[at]
    binding.previous = visible.put(binding.name, at)
  }

  for edit use in @uses[uses.start..uses.end] { use.nearest = visible.get(use.name) }
}

fn Outline.leave(self, scope: u32, edit visible: Map<Name, u32>) {
  run = @scopes[scope].bindings
  for binding in reverse @bindings[run.start..run.end] {
    if binding.previous is some(previous) {
      visible[binding.name] = previous
    } else {
      visible.swap_remove(binding.name)
    }
  }
}

// Returns the bindings of the use's name in the nearest scope that has any.
pub fn Outline.nearest_bindings(self, use: Use) -> List<u32> {
  last = use.nearest else return []
  var found: List<u32> = [last], at = last
  while @bindings[at].previous is some(previous) {
    if @bindings[previous].scope != @bindings[last].scope { break }
    found.push(previous)
    at = previous
  }

  found
}

pub fn Outline.span(self, site: Site) -> Span {
  match site {
    :use(at) => @uses[at].span
    :binding(at) => @bindings[at].span
  }
}

// Returns the name under a cursor, or else the one that ends there, as it does while it's typed.
// Where spans overlap, the narrowest wins, and then a use.
pub fn Outline.site_at(self, offset: u32) -> Site? {
  var touched = List<Site>()
  for at, use in @uses {
    if touches(use.span, offset) { touched.push(:use(u32(at))) }
  }

  for at, binding in @bindings {
    if touches(binding.span, offset) { touched.push(:binding(u32(at))) }
  }

  try touched.min_by(site => {
    span = @span(site)
    (span.end == offset, span.end - span.start)
  })
}

fn touches(span: Span, offset: u32) -> Bool { span.start <= offset <= span.end }

pub fn Outline.mentioned_names(self) -> Set<u32> {
  var names = Set<u32>()
  for binding in @bindings { names.add(u32(binding.name)) }
  for use in @uses { names.add(u32(use.name)) }
  names
}
