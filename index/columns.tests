import random

test "packed numbers read back, and can be searched" (seed: u64) {
  var rng = random.new(seed), packer = Packer()
  for _ in 0..2 {
    lists = List.filled_by(4, _ => {
      largest = [0, 3, 0xff, 0x100, 0xffff, 0x1_0000, 0xffff_ffff][rng.below(7)]
      List.filled_by(rng.below(150), _ => u32(largest / (1 + rng.below(4))))
    })

    columns = lists.map(numbers => (packer.add(numbers), packer.add(numbers.sorted())))
    block = packer.finish()
    for which, numbers in lists {
      (column, in_order) = columns[which]
      expect List.filled_by(numbers.size, at => column.get(block, u32(at))) == numbers

      end = rng.below(numbers.size + 1)
      start = rng.below(end + 1)
      for wanted in numbers.first_items(2) + [0, 0x100, 0x1_0000] {
        var found = List<u32>()
        low = wanted / u32(1 + rng.below(3))
        column.find_all(block, u32(end), low, wanted, edit found)
        positions = List.filled_by(end, at => u32(at))
        expect found == positions.filter(at => low <= numbers[at] <= wanted)

        smaller = numbers.sorted()[start..end].count(number => number < wanted)
        expect in_order.lower_bound(block, u32(start), u32(end), wanted) == start + smaller
      }
    }
  }
}

test "a column is as narrow as its largest number allows" {
  (largest, width) = each((0, 0), (255, 1), (256, 2), (65_535, 2), (65_536, 4))
  var packer = Packer()
  expect packer.add([0, u32(largest)]).width() == width
}
