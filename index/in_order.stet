// Searches lists that are in order.

pub inline fn is_among<T: Plain + Equal + Ordered>(items: [T], item: T) -> Bool {
  items.get(items.partition_point(other => other < item)) == item
}

// Visits each number that both lists have, with its position in each. Neither may have repeats.
pub inline fn each_in_both(left: [u32], right: [u32], visit: fn(Int, Int)) {
  var in_left = 0
  for in_right, number in right {
    while in_left < left.size and left[in_left] < number { in_left += 1 }
    if left.get(in_left) == number { visit(in_left, in_right) }
  }
}
