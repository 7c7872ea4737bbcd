// Puts a file's scopes in an order where each is followed by those inside it. A caller may list
// them in any order that has parents first.

part proofs/nesting

pub type Nesting {
  pub readonly order: List<u32> = [],
  // For each scope, the position in `order` that follows the last scope inside it.
  pub readonly exits: List<u32> = [],
}

pub fn Nesting.new() -> Nesting { Nesting {} }

// Whether `outer` is this scope or one around it.
pub spec fn encloses(parents: [u32], outer: Int, scope: Int) -> Bool {
  decreases max(scope, 0)

  if scope == outer { return true }
  0 < scope < parents.size and parents[scope] < scope and encloses(parents, outer, parents[scope])
}

// The first parent is ignored, since that scope is the top level.
pub fn Nesting.arrange(edit self, parents: [u32]) {
  proved require are_earlier(parents)
  claim @order.size == parents.size and @exits.size == parents.size
  claim every scope in @order { scope < parents.size }
  claim every scope in 0..parents.size {
    any position in 0..parents.size { @order[position] == scope }
  }

  // A scope encloses all that follow it, up to its exit.
  claim every position, outer in @order {
    every later, scope in @order {
      if position <= later < @exits[outer] { encloses(parents, outer, scope) }
    }
  }

  @order.clear()
  @order.grow_to(parents.size, 0)
  @exits.clear()
  @exits.grow_to(parents.size, 1)
  if parents.is_empty() { return }

  // Until a scope is placed, its entry counts it and the scopes inside it. From then on, it's where
  // its next child goes.
  edit next = @exits[..]
  count_scopes(parents, edit next)
  spec sizes = next
  next[0] = 1
  spec var plan = Plan { parents, sizes, starts: [0], next: [1] }
  for scope in 1..parents.size {
    invariant plan.parents == parents,
      plan.sizes == sizes,
      plan.starts.size == scope,
      plan.next.size == scope

    // Two scopes' stretches of the order are apart, unless one scope encloses the other.
    invariant plan.is_sound()
    invariant every done in 0..scope {
      next[done] == plan.next[done]
        and @order.get(plan.starts[done]) is some(there)
        and there == done
    }

    invariant every later in scope..parents.size { next[later] == sizes[later] }

    proof placing_is_sound(plan)
    spec plan = plan.with_next_scope()
    position = next[parents[scope]]
    next[parents[scope]] += next[scope]
    next[scope] = position + 1
    @order[position] = u32(scope)
  }

  proof finished_plan(plan)
}

// Adds to each scope's 1 the number of scopes inside it.
inline fn count_scopes(parents: [u32], edit sizes: [u32]) {
  proved require are_earlier(parents), sizes.size == parents.size, parents.size > 0
  proved require every size in sizes { size == 1 }
  claim are_sizes(parents, sizes, 1) and sizes[0] == parents.size

  for scope in reverse 1..parents.size {
    invariant are_sizes(parents, sizes, scope), sizes[..scope].sum() == parents.size

    sizes[parents[scope]] += sizes[scope]
  }
}
