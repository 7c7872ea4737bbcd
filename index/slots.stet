// A table from hashes to numbers, in eight bytes a slot. It holds no keys: the caller knows what a
// number stands for, and says which of those with the right hash it wants.

// The largest number that a slot can hold.
pub const max_value: u32 = 0xffff_fffe

// A slot has the hash in its high half and the number plus one in its low half, or else is zero.
pub type Slots { slots: List<u64> = List.filled(8, 0), count: Size = 0 }

pub fn Slots.new() -> Slots { Slots {} }

inline fn Slots.home(self, hash: u32) -> Size { Int(u64(@slots.size).mul_high(u64(hash) << 32)) }

inline fn Slots.after(self, at: Size) -> Size {
  if at + 1 == @slots.size { 0 } else { at + 1 }
}

inline fn hash_in(slot: u64) -> u32 { u32(slot >> 32) }

pub inline fn Slots.prefetch(self, hash: u32) { @slots.prefetch(@home(hash)) }

// Returns a slot's position, which lasts until the next insertion or removal.
pub inline fn Slots.find(self, hash: u32, is_wanted: fn(u32) -> Bool) -> Size? {
  var at = @home(hash)
  while @slots[at] != 0 {
    if hash_in(@slots[at]) == hash and is_wanted(@value(at)) { return at }
    at = @after(at)
  }

  none
}

pub inline fn Slots.value(self, at: Size) -> u32 { u32.wrap(@slots[at]) - 1 }

pub fn Slots.set_value(edit self, at: Size, value: u32) {
  @slots[at] = slot_of(hash_in(@slots[at]), value)
}

inline fn slot_of(hash: u32, value: u32) -> u64 { (u64(hash) << 32) | u64(value + 1) }

pub fn Slots.insert(edit self, hash: u32, value: u32) {
  @reserve(1)
  @place(slot_of(hash, value))
  @count += 1
}

// Returns the position of a slot that has the hash already, or else inserts one.
pub inline fn Slots.find_or_insert(edit self, hash: u32, value: u32) -> Size? {
  @reserve(1)
  var at = @home(hash)
  while @slots[at] != 0 {
    if hash_in(@slots[at]) == hash { return at }
    at = @after(at)
  }

  @slots[at] = slot_of(hash, value)
  @count += 1
  none
}

// Call this before inserting many hashes in order. Otherwise they'd pile up at one end of a table
// that's still small, which takes quadratic time.
pub inline fn Slots.reserve(edit self, more: Size) {
  while 4 * (@count + more) > 3 * @slots.size { @grow() }
}

fn Slots.grow(edit self) {
  var before = replace(edit @slots, List.filled(2 * @slots.size, 0)), kept = 0

  // Which slots are empty can't be predicted, so they're dropped without a branch.
  for at in 0..before.size {
    before[kept] = before[at]
    kept += Int(before[at] != 0)
  }

  for slot in before[..kept] { @place(slot) }
}

inline fn Slots.place(edit self, slot: u64) {
  var at = @home(hash_in(slot))
  while @slots[at] != 0 { at = @after(at) }
  @slots[at] = slot
}

// Later slots move back into the gap, so a long session leaves nothing behind.
pub fn Slots.remove(edit self, at: Size) {
  @count -= 1
  var gap = at, next = @after(at)
  while @slots[next] != 0 {
    if @distance(@home(hash_in(@slots[next])), next) >= @distance(gap, next) {
      @slots[gap] = @slots[next]
      gap = next
    }

    next = @after(next)
  }

  @slots[gap] = 0
}

inline fn Slots.distance(self, start: Size, end: Size) -> Int {
  if start <= end { end - start } else { end + @slots.size - start }
}
