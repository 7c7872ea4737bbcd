import random

// The hashes crowd at both ends of the table, so that runs of slots wrap around.
test "a table holds just what was inserted and not removed" (seed: u64) {
  var rng = random.new(seed), table = Slots(), present = Set<u32>()
  hashes = List.filled_by(40, _ => u32.wrap((rng.below(12) - 6) << 27))
  for _ in 0..150 {
    value = u32(rng.below(hashes.size))
    if table.find(hashes[value], other => other == value) is some(at) {
      table.remove(at)
      present.swap_remove(value)
    } else {
      table.insert(hashes[value], value)
      present.add(value)
    }

    for number, hash in hashes {
      expect (table.find(hash, other => other == number) is not none) == present.has(u32(number))
    }
  }
}
