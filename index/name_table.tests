fn expect_numbers(names: [List<u8>], is_colliding: Bool) {
  hasher = if is_colliding { Hasher.colliding() } else { Hasher() }
  var table = NameTable(hasher)
  for sites in [names + names, names.reversed()] {
    table.reset(sites.size)
    for site, name in sites { table.set(site, name) }
    table.number()

    var seen = List<List<u8>>()
    for site, name in sites {
      seen.push_unique(name)
      expect Int(table.site_names[site]) == seen.find(name)
    }

    expect table.text() == seen.flatten()
    expect table.hashes == seen.map(name => hasher.word(name).hash)
  }
}

test "names are numbered in the order that they're met" (names: List<List<u8>>, collides: Bool) {
  expect_numbers(names, collides)
}

test "names that differ in one byte, or only in size, get different numbers" {
  size = each(0..50)
  plain = List.filled(size, u8(0))
  var names: List<List<u8>> = [plain, plain + [0]]
  for at in 0..size {
    names.push(plain)
    names[at + 2][at] = 255
  }

  expect_numbers(names, each(false, true))
}
