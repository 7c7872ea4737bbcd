// A table from hashes to numbers, in eight bytes a slot. It holds no keys: the caller knows what a
// number stands for, and says which of those with the right hash it wants.

// The largest number that a slot can hold.
pub const max_value: u32 = 0xffff_fffe

// A slot has the hash in its high half and the number plus one in its low half, or else is zero.
pub type Slots { slots: List<u64> = List.filled(8, 0), count: Size = 0 }
  claim @count == filled_count(@slots) and 4 * @count <= 3 * @slots.size and @slots.size > 0
  claim every slot in @slots { slot == 0 or u32.wrap(slot) > 0 }
  claim has_no_gaps(@slots)

pub fn Slots.new() -> Slots {
  claim every hash: u32 {
    every value: u32 { result.copies(hash, value) == 0 }
  }

  Slots {}
}

// How many times the table holds this number under this hash.
pub spec fn Slots.copies(self, hash: u32, value: u32) -> Int {
  opaque

  claim result >= 0

  if value > max_value { 0 } else { @slots.count_of(slot_of(hash, value)) }
}

// The hash and the number at a position.
pub spec fn Slots.entry(self, at: Int) -> (u32, u32)? {
  opaque

  claim if result is some((hash, value)) { @copies(hash, value) > 0 }

  slot = try @slots.get(at)
  if u32.wrap(slot) == 0 { return none }
  proof is_its_halves(slot)
  (hash_in(slot), u32(u32.wrap(slot) - 1))
}

// Whether this holds what `earlier` did, without one entry and with another.
pub spec fn Slots.differs_by(
  self,
  earlier: Slots,
  removed: (u32, u32)?,
  added: (u32, u32)?,
) -> Bool {
  every hash: u32 {
    every value: u32 {
      @copies(hash, value)
        == earlier.copies(hash, value) - Int(removed == (hash, value)) + Int(added == (hash, value))
    }
  }
}

spec fn filled_count(slots: [u64]) -> Int { slots.count(slot => slot != 0) }

// A search stops at an empty slot, so there mustn't be one between an entry and its home.
spec fn has_no_gaps(slots: [u64]) -> Bool {
  slots.size <= 1 << 56 and every at, slot in slots {
    every gap in 0..slots.size {
      if slot != 0 and slots[gap] == 0 { not is_between(home(slots.size, hash_in(slot)), gap, at) }
    }
  }
}

// Whether a search from `start` passes `at` before it gets to `end`.
spec fn is_between(start: Int, at: Int, end: Int) -> Bool {
  if start <= end { start <= at < end } else { at >= start or at < end }
}

// Some empty slot, which every search stops at if it gets that far.
spec fn backstop(slots: [u64]) -> Int {
  opaque

  require filled_count(slots) < slots.size
  claim 0 <= result < slots.size and slots[result] == 0

  slots.find_where(slot => slot == 0) else 0
}

inline fn home(size: Size, hash: u32) -> Size {
  claim size == 0 or result < size

  Int(u64(size).mul_high(u64(hash) << 32))
}

inline fn after(size: Size, at: Size) -> Size {
  if at + 1 == size { 0 } else { at + 1 }
}

inline fn distance(size: Size, start: Size, end: Size) -> Int {
  if start <= end { end - start } else { end + size - start }
}

inline fn hash_in(slot: u64) -> u32 { u32(slot >> 32) }

inline fn slot_of(hash: u32, value: u32) -> u64 {
  require value <= max_value
  claim hash_in(result) == hash and u32.wrap(result) == value + 1 and result != 0

  (u64(hash) << 32) | u64(value + 1)
}

proof fn is_its_halves(slot: u64) {
  require u32.wrap(slot) > 0
  claim slot_of(hash_in(slot), u32(u32.wrap(slot) - 1)) == slot
}

pub inline fn Slots.prefetch(self, hash: u32) { @slots.prefetch(home(@slots.size, hash)) }

// Returns a slot's position, which lasts until the next insertion or removal.
pub inline fn Slots.find(self, hash: u32, is_wanted: fn(u32) -> Bool) -> Size? {
  claim if result is some(found) { @entry(found) is some((its_hash, _)) and its_hash == hash }
  claim if result is none {
    every value: u32 { @copies(hash, value) == 0 or not is_wanted(value) }
  }

  claim terminates

  var at = home(@slots.size, hash)
  spec (start, stop) = (at, backstop(@slots))
  while @slots[at] != 0 {
    decreases distance(@slots.size, at, stop)
    invariant at < @slots.size and not is_between(start, stop, at)
    invariant every passed, slot in @slots {
      if is_between(start, passed, at) {
        slot != 0 and (hash_in(slot) != hash or not is_wanted(@value(passed)))
      }
    }

    if hash_in(@slots[at]) == hash and is_wanted(@value(at)) { return at }
    at = after(@slots.size, at)
  }

  none
}

pub inline fn Slots.value(self, at: Size) -> u32 {
  claim @entry(at) is some((_, value)) and value == result

  u32.wrap(@slots[at]) - 1
}

pub fn Slots.set_value(edit self, at: Size, value: u32) {
  proved require @entry(at) is not none
  claim if (old self).entry(at) is some((hash, was)) {
    @differs_by(old self, (hash, was), (hash, value))
  }

  @slots[at] = slot_of(hash_in(@slots[at]), value)
}

pub fn Slots.insert(edit self, hash: u32, value: u32) {
  claim @differs_by(old self, none, (hash, value))

  @reserve(1)
  place(edit @slots, slot_of(hash, value))
  @count += 1
}

// Returns the position of a slot that has the hash already, or else inserts one.
pub inline fn Slots.find_or_insert(edit self, hash: u32, value: u32) -> Size? {
  claim if result is some(found) {
    @entry(found) is some((its_hash, _)) and its_hash == hash and @differs_by(old self, none, none)
  }

  claim if result is none {
    every other: u32 { (old self).copies(hash, other) == 0 }
  }

  claim if result is none { @differs_by(old self, none, (hash, value)) }

  @reserve(1)
  var at = home(@slots.size, hash)
  spec (start, stop) = (at, backstop(@slots))
  while @slots[at] != 0 {
    invariant every passed, slot in @slots {
      if is_between(start, passed, at) { slot != 0 and hash_in(slot) != hash }
    }

    if hash_in(@slots[at]) == hash { return at }
    at = after(@slots.size, at)
  }

  @slots[at] = slot_of(hash, value)
  @count += 1
  none
}

// Call this before inserting many hashes in order. Otherwise they'd pile up at one end of a table
// that's still small, which takes quadratic time.
pub inline fn Slots.reserve(edit self, more: Size) {
  claim @differs_by(old self, none, none) and 4 * (@count + more) <= 3 * @slots.size

  while 4 * (@count + more) > 3 * @slots.size { @grow() }
}

fn Slots.grow(edit self) {
  claim @differs_by(old self, none, none)

  var before = replace(edit @slots, List.filled(2 * @slots.size, 0)), kept = 0

  // Which slots are empty can't be predicted, so they're dropped without a branch.
  for at in 0..before.size {
    invariant before[..kept] == (old @slots)[..at].filter(slot => slot != 0)

    before[kept] = before[at]
    kept += Int(before[at] != 0)
  }

  prove every slot: u64 {
    slot == 0 or before[..kept].count_of(slot) == (old @slots).count_of(slot)
  }

  for at, slot in before[..kept] {
    invariant @slots.size == 2 * before.size, filled_count(@slots) == at, has_no_gaps(@slots)
    invariant every other: u64 {
      other == 0 or @slots.count_of(other) == before[..at].count_of(other)
    }

    place(edit @slots, slot)
  }
}

inline fn place(edit slots: [u64], slot: u64) {
  proved require slot != 0, filled_count(slots) < slots.size, has_no_gaps(slots)
  claim has_no_gaps(slots)
  claim any at in 0..slots.size {
    (old slots)[at] == 0 and slots == (old slots).with_item_at(at, slot)
  }

  var at = home(slots.size, hash_in(slot))
  while slots[at] != 0 { at = after(slots.size, at) }

  slots[at] = slot
}

// Later slots move back into the gap, so a long session leaves nothing behind.
pub fn Slots.remove(edit self, at: Size) {
  proved require @entry(at) is not none
  claim @differs_by(old self, (old self).entry(at), none)

  proof is_its_halves(@slots[at])
  spec stop = backstop(@slots)
  size = @slots.size
  var gap = at, next = after(size, at)
  while @slots[next] != 0 {
    // The gap isn't emptied until the end, so it holds a spare copy of some entry.
    invariant @slots.size == size, gap < size, next < size, gap != next
    invariant @slots[gap] != 0, @slots[stop] == 0, not is_between(gap, stop, next)
    invariant every slot: u64 {
      @slots.count_of(slot) - Int(slot == @slots[gap])
        == (old @slots).count_of(slot) - Int(slot == (old @slots)[at])
    }

    invariant every passed, slot in @slots {
      if is_between(gap, passed, next) {
        slot != 0 and not is_between(home(size, hash_in(slot)), gap, passed)
      }
    }

    if distance(size, home(size, hash_in(@slots[next])), next) >= distance(size, gap, next) {
      @slots[gap] = @slots[next]
      gap = next
    }

    next = after(size, next)
  }

  // No search has to pass the gap any more.
  prove every other, slot in @slots {
    slot == 0 or not is_between(home(size, hash_in(slot)), gap, other)
  }

  @slots[gap] = 0
  @count -= 1
}
