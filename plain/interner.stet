// Gives each word a small number, and knows which files mention it. A word is forgotten when no
// file mentions it any more, so the half-typed names of a long session don't pile up.

import ./ids { FileId }

type Entry { word: Text, files: Set<FileId> = Set() }

pub type Interner {
  numbers: Map<Text, u32> = Map(),
  entries: List<Entry> = [],
  free_numbers: List<u32> = [],
  mentions: Map<FileId, List<u32>> = Map(),
}

pub fn Interner.new() -> Interner { Interner {} }

pub fn Interner.find(self, word: Str) -> u32? { try @numbers.get(word) }

pub fn Interner.word(self, number: u32) -> Str { @entries[number].word }

// Returns a number that no word has now.
pub fn Interner.unused_number(self) -> u32 { u32(@entries.size) }

pub fn Interner.files_mentioning(self, number: u32) -> read Set<FileId> { @entries[number].files }

// Returns the word's number. The caller goes on to pass it to `set_mentions`, or it's never freed.
pub fn Interner.intern(edit self, word: Str) -> u32 {
  if @find(word) is some(known) { return known }

  number = @free_numbers.pop() else u32(@entries.size)
  if number == @entries.size {
    @entries.push(Entry { word })
  } else {
    @entries[number] = Entry { word }
  }

  @numbers[word] = number
  number
}

// Records that the file now mentions just these words.
pub fn Interner.set_mentions(edit self, file: FileId, numbers: Set<u32>) {
  before = @mentions.swap_remove(file) else []
  for number in before {
    if not numbers.has(number) { @drop_mention(file, number) }
  }

  for number in numbers { @entries[number].files.add(file) }
  if not numbers.is_empty() { @mentions[file] = numbers.keys() }
}

fn Interner.drop_mention(edit self, file: FileId, number: u32) {
  edit entry = @entries[number]
  entry.files.swap_remove(file)
  if entry.files.is_empty() {
    @numbers.swap_remove(entry.word)
    @free_numbers.push(number)
  }
}
