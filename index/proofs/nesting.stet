// Why a scope encloses all those between it and its exit. Each scope is given a stretch of the
// order, and each child's stretch is cut from the part of its parent's that's still free.

part of nesting

pub spec fn are_earlier(parents: [u32]) -> Bool {
  every scope in 1..parents.size { parents[scope] < scope }
}

pub proof fn top_encloses_all(parents: [u32]) {
  require are_earlier(parents)
  claim every scope in 0..parents.size { encloses(parents, 0, scope) }
}

// How many positions a scope's children need, from the scope `first` on.
spec fn room_for(parents: [u32], sizes: [u32], outer: Int, first: Int) -> Int {
  decreases max(parents.size - first, 0)
  claim result >= 0

  if not 0 <= first < min(parents.size, sizes.size) { return 0 }
  room_for(parents, sizes, outer, first + 1)
    + if parents[first] == outer { Int(sizes[first]) } else { 0 }
}

spec fn are_sizes(parents: [u32], sizes: [u32], first: Int) -> Bool {
  sizes.size == parents.size
    and every scope, size in sizes { size == 1 + room_for(parents, sizes, scope, first) }
}

// For each scope that's been placed, where its stretch starts, and where the free part of it does.
spec data Plan { parents: List<u32>, sizes: List<u32>, starts: List<Int>, next: List<Int> }

spec fn Plan.end(self, scope: Int) -> Int {
  (@starts.get(scope) else 0) + (@sizes.get(scope) else 0)
}

spec fn Plan.is_sound(self) -> Bool {
  opaque

  placed = @starts.size
  are_earlier(@parents)
    and are_sizes(@parents, @sizes, 1)
    and 0 < placed <= @parents.size
    and @next.size == placed
    and (every scope in 0..placed {
      0 <= @starts[scope] < @next[scope]
        and @end(scope) <= @parents.size
        and @end(scope) == @next[scope] + room_for(@parents, @sizes, scope, placed)
    })
    and every later in 0..placed {
      every earlier in 0..later { @are_nested_or_apart(earlier, later) }
    }
}

spec fn Plan.are_nested_or_apart(self, earlier: Int, later: Int) -> Bool {
  (start, later_start) = (@starts.get(earlier) else 0, @starts.get(later) else 0)
  @end(later) <= start
    or @end(earlier) <= later_start
    or (start < later_start
      and @end(later) <= (@next.get(earlier) else 0)
      and encloses(@parents, earlier, later))
}

spec fn Plan.with_next_scope(self) -> Plan {
  parent = @parents.get(@starts.size) else return self
  size = @sizes.get(@starts.size) else return self
  position = @next.get(parent) else return self
  Plan {
    ..self,
    starts: @starts + [position],
    next: @next.with_item_at(parent, position + size) + [position + 1],
  }
}

proof fn placing_is_sound(plan: Plan) {
  require plan.is_sound(), plan.starts.size < plan.parents.size
  claim plan.with_next_scope().is_sound()
  claim plan.next.get(plan.parents[plan.starts.size]) is some(position)
    and not plan.starts.has(position)
}

proof fn finished_plan(plan: Plan) {
  require plan.is_sound(),
    plan.starts.size == plan.parents.size,
    plan.next.size == plan.parents.size
  claim every position in 0..plan.parents.size { plan.starts.has(position) }
  claim every outer, start in plan.starts {
    every scope, position in plan.starts {
      if start <= position < plan.next[outer] { encloses(plan.parents, outer, scope) }
    }
  }

  pigeonhole_in_range(plan.starts, start => start, 0, plan.parents.size)
}
