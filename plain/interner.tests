fn Interner.mention(edit self, file: u32, words: [Str]) {
  var numbers = Set<u32>()
  for word in words { numbers.add(@intern(word)) }
  @set_mentions(FileId(file), numbers)
}

test "a word is kept until its last file drops it" {
  var interner = Interner()
  interner.mention(0, ["pear", "plum"])
  interner.mention(1, ["pear"])
  interner.mention(0, [])

  pear = try interner.find("pear")
  expect interner.word(pear) == "pear"
  expect interner.files_mentioning(pear).keys() == [FileId(1)]
  expect interner.find("plum") is none
}

test "typing a long name takes two entries, and not one for each letter" {
  var interner = Interner()
  for size in 1..100 { interner.mention(0, ["x".repeat(size)]) }
  expect interner.entries.size == 2
}
