// Hashes facts, and finds earlier calls by such a hash.
import splitmix
import ./summary { Fact }

pub type Fingerprint = u64

// Facts' fingerprints are added together, so their order doesn't matter, and some of them can be
// taken back out of the sum.
pub inline fn of_fact(fact: Fact) -> Fingerprint {
  // A place fits in 24 bits, since memory has 2^24 words.
  label = (u64(Int(fact.kind)) << 28) | (u64(fact.bytes) << 24) | u64(fact.place)
  splitmix.mix(((label << 32) | u64(fact.value)) +% splitmix.increment)
}

pub fn of_facts(facts: [Fact]) -> Fingerprint {
  var sum: Fingerprint = 0
  for fact in facts { sum = sum +% of_fact(fact) }
  sum
}

// `start` is where the call's facts are kept. `outcome` is for the table's user to choose.
pub data Sighting { start: u32, outcome: u32 }

data Slot { key: Fingerprint = 0, sighting: Sighting = Sighting { start: 0, outcome: 0 } }

const slot_bytes = 16

// A hash table with open addressing. A key of 0 marks an empty slot, and the number of slots is a
// power of two.
pub type Table { slots: List<Slot>, size: Size = 0 } where slots.size > 0

pub fn Table.new() -> Table { Table { slots: List.filled(4, Slot {}) } }

pub fn Table.held_bytes(self) -> Int { slot_bytes * @slots.size }

pub fn Table.get(self, fingerprint: Fingerprint) -> Sighting? {
  slot = @slots[find_slot(@slots, key_for(fingerprint))]
  if slot.key == 0 { none } else { slot.sighting }
}

// Returns the sighting that this one replaces.
pub fn Table.put(edit self, fingerprint: Fingerprint, sighting: Sighting) -> ignorable Sighting? {
  key = key_for(fingerprint)
  previous = replace(edit @slots[find_slot(@slots, key)], Slot { key, sighting })
  if previous.key != 0 { return previous.sighting }
  @size += 1
  if 4 * @size > 3 * @slots.size { @grow() }
  none
}

fn Table.grow(edit self) {
  var larger = List.filled(2 * @slots.size, Slot {})
  for slot in @slots {
    if slot.key != 0 { larger[find_slot(larger, slot.key)] = slot }
  }

  @slots = larger
}

inline fn key_for(fingerprint: Fingerprint) -> u64 { fingerprint | (1 << 63) }

// Returns the slot that holds the key, or else the empty one where it belongs.
inline fn find_slot(slots: [Slot], key: u64) -> Int {
  require slots.size > 0

  var at = Int(key & u64(slots.size - 1))
  while slots[at].key != 0 and slots[at].key != key { at = (at + 1) & (slots.size - 1) }
  at
}
