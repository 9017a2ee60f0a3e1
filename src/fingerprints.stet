// Hashes facts, and finds earlier calls by such a hash.
import splitmix
import ./summary { Fact }

pub type Fingerprint = u64

// Facts' fingerprints are added together, so their order doesn't matter, and some of them can be
// taken back out of the sum.
pub inline fn of_fact(fact: Fact) -> Fingerprint {
  // A place fits in 24 bits, since memory has 2^24 words.
  label = (u64(Int(fact.kind)) << 28) | (u64(fact.bytes) << 24) | u64(fact.place)
  splitmix.mix(((label << 32) | u64(fact.value)) +% splitmix.increment)
}

pub fn of_facts(facts: [Fact]) -> Fingerprint {
  var sum: Fingerprint = 0
  for fact in facts { sum = sum +% of_fact(fact) }
  sum
}

// A kept call. `start` is where its facts are, and `steps` has the low 32 bits of its count.
pub data Sighting { start: u32, steps: u32 }

data Slot { key: Fingerprint = 0, sighting: Sighting = Sighting { start: 0, steps: 0 } }

const slot_bytes = 16

// A hash table with open addressing. A key of 0 marks an empty slot, and the number of slots is a
// power of two. `places` says which slot has each key.
pub type Table {
  slots: List<Slot>,
  size: Size = 0,
  places: ProofOnly<SpecMap<u64, Size>> = proof_only(SpecMap<u64, Size>()),
} where slots.size > 0
  claim is_laid_out(@slots, @places)

// Each key is in just one slot, and a search for it meets no empty slot first.
spec fn is_laid_out(slots: [Slot], places: SpecMap<u64, Size>) -> Bool {
  0 < slots.size <= 1 << 56
    and every at, slot in slots { slot.key == 0 or places.get(slot.key) == at }
    and every key: u64 {
      if places.get(key) is some(at) { at < slots.size and slots[at].key == key and key != 0 }
    }
    and every at in 0..slots.size {
      every gap in 0..slots.size {
        if slots[at].key != 0 and slots[gap].key == 0 {
          not is_on_the_way(gap, home(slots[at].key, slots.size), at)
        }
      }
    }
}

// Whether a search passes this slot before it gets to `to`. It wraps around the table's end.
spec fn is_on_the_way(slot: Int, from: Int, to: Int) -> Bool {
  if from <= to { from <= slot < to } else { slot >= from or slot < to }
}

// The table as a plain map.
pub spec fn Table.filed(self, key: u64) -> Sighting? {
  at = try @places.get(key)
  @slots.get(at)?.sighting
}

pub fn Table.new() -> Table {
  claim every key: u64 { result.filed(key) is none }

  Table { slots: List.filled(4, Slot {}) }
}

pub fn Table.held_bytes(self) -> Int { slot_bytes * @slots.size }

pub fn Table.get(self, fingerprint: Fingerprint) -> Sighting? {
  claim result == @filed(key_for(fingerprint))

  slot = @slots[find_slot(@slots, key_for(fingerprint))]
  if slot.key == 0 { none } else { slot.sighting }
}

// Returns the sighting that this one replaces.
pub fn Table.put(edit self, fingerprint: Fingerprint, sighting: Sighting) -> ignorable Sighting? {
  claim result == (old self).filed(key_for(fingerprint))
  claim every other: u64 {
    @filed(other) == if other == key_for(fingerprint) { sighting } else { (old self).filed(other) }
  }

  key = key_for(fingerprint)
  at = find_slot(@slots, key)
  previous = replace(edit @slots[at], Slot { key, sighting })
  @places = proof_only(@places.with_entry(key, at))
  if previous.key != 0 { return previous.sighting }
  @size += 1
  if 4 * @size > 3 * @slots.size { @grow() }
  none
}

fn Table.grow(edit self) {
  claim every key: u64 { @filed(key) == (old self).filed(key) }

  var larger = List.filled(2 * @slots.size, Slot {})
  spec var places = SpecMap<u64, Size>()
  for done, slot in @slots {
    invariant is_laid_out(larger, places)
    invariant every key: u64 {
      if @places.get(key) is some(was) and was < done {
        places.get(key) is some(now) and larger[now] == @slots[was]
      } else {
        places.get(key) is none
      }
    }

    if slot.key == 0 { continue }
    at = find_slot(larger, slot.key)
    larger[at] = slot
    spec places = places.with_entry(slot.key, at)
  }

  @slots = larger
  @places = proof_only(places)
}

pub inline fn key_for(fingerprint: Fingerprint) -> u64 {
  // It never looks like an empty slot, and loses only the fingerprint's top bit.
  claim result != 0 and result <<% 1 == fingerprint <<% 1

  fingerprint | (1 << 63)
}

// Returns the slot where the search for a key begins.
inline fn home(key: u64, slot_count: Size) -> Int {
  require slot_count > 0
  claim 0 <= result < slot_count

  Int(key & u64(slot_count - 1))
}

// Returns the slot that holds the key, or else the empty one where it belongs.
inline fn find_slot(slots: [Slot], key: u64) -> Int {
  require slots.size > 0
  claim 0 <= result < slots.size and (slots[result].key == 0 or slots[result].key == key)
  claim every passed in 0..slots.size {
    if is_on_the_way(passed, home(key, slots.size), result) {
      slots[passed].key != 0 and slots[passed].key != key
    }
  }

  var at = home(key, slots.size)
  while slots[at].key != 0 and slots[at].key != key {
    at = if at + 1 == slots.size { 0 } else { at + 1 }
  }

  at
}
