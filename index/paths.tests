import random
import ./words { Hasher }

test "a path is kept until its last holder releases it" {
  hasher = Hasher.colliding()
  var paths = Paths()
  (pear, plum) = (paths.hold(hasher.word("pear")), paths.hold(hasher.word("plum")))
  expect paths.hold(hasher.word("pear")) == pear
  paths.release(pear)
  paths.release(plum)
  expect paths.find(hasher.word("pear")) == pear and paths.path(pear).value == "pear"
  expect paths.find(hasher.word("plum")) is none
}

test "typing a long path takes one entry, and not one for each letter" {
  hasher = Hasher()
  var paths = Paths()
  for size in 1..100 { paths.release(paths.hold(hasher.word("x".repeat(size)))) }
  expect paths.entries.size == 1
}

test "files are sorted alike by their text and by their ranks" {
  hasher = Hasher()
  var paths = Paths()
  var held = List.filled_by(few_items - each(0, 1), at => paths.hold(hasher.word("{1000 - at}")))
  paths.sort(edit held, file => file)
  expect held.is_sorted_by(file => paths.path(file).value[..])
}

test "files are sorted by path, however paths have come and gone" (seed: u64) {
  hasher = Hasher()
  var rng = random.new(seed), paths = Paths(), held = List<FileId>()
  for _ in 0..6 {
    for _ in 0..rng.below(60) { held.push(paths.hold(hasher.word("{rng.below(300)}"))) }
    for _ in 0..rng.below(held.size / 2 + 1) {
      paths.release(held.swap_remove(rng.below(held.size)))
    }

    paths.sort(edit held, file => file)
    expect held.is_sorted_by(file => paths.path(file).value[..])
  }
}
