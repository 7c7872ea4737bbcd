// Puts a file's scopes in an order where each is followed by those inside it. A caller may list
// them in any order that has parents first.

pub type Nesting {
  pub readonly order: List<u32> = [],
  // For each scope, the position in `order` that follows the last scope inside it.
  pub readonly exits: List<u32> = [],
}

pub fn Nesting.new() -> Nesting { Nesting {} }

// The first parent is ignored, since that scope is the top level.
pub fn Nesting.arrange(edit self, parents: [u32]) {
  @order.clear()
  @order.grow_to(parents.size, 0)
  @exits.clear()
  @exits.grow_to(parents.size, 1)
  if parents.is_empty() { return }

  // Until a scope is placed, its entry counts it and the scopes inside it. From then on, it's where
  // its next child goes.
  edit next = @exits[..]
  for scope in reverse 1..parents.size { next[parents[scope]] += next[scope] }
  next[0] = 1
  for scope in 1..parents.size {
    position = next[parents[scope]]
    next[parents[scope]] += next[scope]
    next[scope] = position + 1
    @order[position] = u32(scope)
  }
}
