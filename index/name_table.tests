fn expect_numbers(names: [List<u8>], is_colliding: Bool) {
  var table = NameTable(if is_colliding { Hasher.colliding() } else { Hasher() })
  for _ in 0..2 {
    var seen = List<List<u8>>()
    table.reset(2 * names.size)
    for name in names + names {
      seen.push_unique(name)
      expect Int(table.number(name)) == seen.find(name)
    }

    expect table.text() == seen.flatten()
  }
}

test "names are numbered in the order that they're met" (names: List<List<u8>>, collides: Bool) {
  expect_numbers(names, collides)
}

test "names that differ in one byte, or only in size, get different numbers" {
  size = each(0..50)
  plain = List.filled(size, u8(0))
  var names: List<List<u8>> = [plain, plain + [0]]
  for at in 0..size {
    names.push(plain)
    names[at + 2][at] = 255
  }

  expect_numbers(names, each(false, true))
}
