// Why blocks and the hash table act as a list of names.
part of names

spec fn Short.byte(self, at: Int) -> u8 {
  require 0 <= at < block_size

  if at < 8 { byte_of(@low, at) } else { byte_of(@high, at - 8) }
}

proof fn padded_name_is_spelled(short: Short, name: [u8]) {
  require name.size <= block_size,
    every at in 0..block_size { short.byte(at) == (name.get(at) else 0) }
  claim name.size == 0 or (short.size() == name.size) == is_short(name)
  claim if is_short(name) { short.name() == name }
}

proof fn a_name_has_one_block(a: Short, b: Short) {
  claim (a.name() == b.name()) == (a == b)
  claim a.name().size == a.size() and (a.size() == 0 or is_short(a.name()))

  if a.name() == b.name() {
    prove every at in 0..block_size { a.byte(at) == b.byte(at) }
  }
}

proof fn a_block_spells_its_name(block: [u8; block_size]) {
  spec short = Short.from_block(block)
  claim short.name() == block[..short.size()]

  prove every at in 0..block_size { short.byte(at) == block[at] }
}

spec fn stored_name(
  blocks: [[u8; block_size]],
  sizes: [ShortSize],
  long: Map<List<u8>, Size>,
  number: Int,
) -> List<u8> {
  if not (0 <= number < min(blocks.size, sizes.size)) { return [] }
  short = Short.from_block(blocks[number])
  if sizes[number] != 0 { return short.name() }
  if short.low < long.size { long.entry_list()[Int(short.low)].key } else { [] }
}

// Whether each short name has its size, and the long ones and their blocks point to each other.
spec fn are_stored(
  blocks: [[u8; block_size]],
  sizes: [ShortSize],
  long: Map<List<u8>, Size>,
) -> Bool {
  blocks.size == sizes.size
    and (every number, block in blocks {
      short = Short.from_block(block)
      if sizes[number] != 0 {
        sizes[number] == short.size()
      } else {
        short.low < long.size and long.entry_list()[Int(short.low)].value == number
      }
    })
    and every at, entry in long.entry_list() {
      not is_short(entry.key)
        and entry.value < sizes.size
        and sizes[entry.value] == 0
        and Short.from_block(blocks[entry.value]).low == at
    }
}

spec fn has_block(names: Names, number: Int, name: Short) -> Bool {
  0 <= number < names.sizes.size
    and names.sizes[number] != 0
    and Short.from_block(names.blocks[number]) == name
}

proof fn only_its_block_has_a_name(names: Names, name: Short) {
  require name.name().size > 0
  claim every number, listed in names.list() {
    (listed == name.name()) == has_block(names, number, name)
  }

  prove every number, listed in names.list() {
    (listed == name.name()) == has_block(names, number, name)
  } by {
    a_name_has_one_block(name, Short.from_block(names.blocks[number]))
  }
}

proof fn only_the_map_has_a_long_name(names: Names, name: [u8]) {
  claim is_short(name) or is_position(names.long.get(name), names.list(), name)

  prove every entry in names.long.entry_list() { names.list()[entry.value] == entry.key }
}

spec fn is_power_of_two(size: Int) -> Bool {
  0 < size <= 1 << 48 and u64(size) & u64(size - 1) == 0
}

// The bits of a slot that hold a number, in a table of this many buckets.
spec fn number_bits(buckets: Int) -> u32 { u32.wrap(bucket_size * buckets - 1) }

spec fn first_bucket(buckets: Int, name: Short) -> Int {
  opaque
  Int((name.hash() >> 32) & u64.wrap(buckets - 1))
}

spec fn tag_of(buckets: Int, name: Short) -> u32 { u32.wrap(name.hash()) & ~number_bits(buckets) }

spec fn slot_of(buckets: Int, name: Short, number: Int) -> u32 {
  opaque
  tag_of(buckets, name) | u32.wrap(number + 1)
}

spec fn number_in(buckets: Int, slot: u32) -> Int {
  opaque
  Int(slot & number_bits(buckets)) - 1
}

// Whether a search from `home` comes to a bucket before it comes to `end`.
spec fn is_between(home: Int, bucket: Int, end: Int) -> Bool {
  if home <= end { home <= bucket < end } else { home <= bucket or bucket < end }
}

spec fn are_full(buckets: [Bucket], home: Int, end: Int) -> Bool {
  every at, bucket in buckets {
    if is_between(home, at, end) { bucket[bucket_size - 1] != 0 }
  }
}

// Whether a name has a slot, which a search for it gets to.
spec fn is_placed(buckets: [Bucket], name: Short, number: Int) -> Bool {
  slot_of(buckets.size, name, number) != 0 and any at in 0..buckets.size {
    are_full(buckets, first_bucket(buckets.size, name), at)
      and any k in 0..bucket_size { buckets[at][k] == slot_of(buckets.size, name, number) }
  }
}

// Whether a table has the short names among the first `count`, and no others.
spec fn is_table_of(
  buckets: [Bucket],
  blocks: [[u8; block_size]],
  sizes: [ShortSize],
  count: Int,
) -> Bool {
  is_power_of_two(buckets.size)
    and count <= min(blocks.size, sizes.size)
    and count < bucket_size * buckets.size
    and (every number in 0..count {
      sizes[number] == 0 or is_placed(buckets, Short.from_block(blocks[number]), number)
    })
    and every at in 0..buckets.size {
      every k in 0..bucket_size {
        number = number_in(buckets.size, buckets[at][k])
        buckets[at][k] == 0 or (0 <= number < count and sizes[number] != 0)
      }
    }
}

proof fn slot_has_its_number(buckets: Size, name: Short, number: Size) {
  require is_power_of_two(buckets), number + 1 < bucket_size * buckets <= 1 << 32

  spec slot = slot_of(buckets, name, number)
  claim slot != 0
    and number_in(buckets, slot) == number
    and slot ^ tag_of(buckets, name) == number + 1
}

// Whether none of a bucket's first slots is this name's.
spec fn lacks(names: Names, name: Short, at: Int, slots: Int) -> Bool {
  0 <= at < names.buckets.size and every k in 0..min(slots, bucket_size) {
    every number in 0..names.sizes.size {
      if has_block(names, number, name) {
        names.buckets[at][k] != slot_of(names.buckets.size, name, number)
      }
    }
  }
}

// Whether a slot passes the test of its tag if it's this name's, and only if it's a short name's.
spec fn is_tested_right(names: Names, name: Short, slot: u32) -> Bool {
  size = names.buckets.size
  number = Int((slot ^ tag_of(size, name)) -% 1)
  (number >= number_bits(size) or (number < names.sizes.size and names.sizes[number] != 0))
    and every other in 0..names.sizes.size {
      if slot == slot_of(size, name, other) { number == other and number < number_bits(size) }
    }
}

proof fn tags_are_tested_right(names: Names, name: Short, at: Size, k: Size) {
  require at < names.buckets.size, k < bucket_size, bucket_size * names.buckets.size <= 1 << 32
  claim is_tested_right(names, name, names.buckets[at][k])

  size = names.buckets.size
  slot = names.buckets[at][k]
  untagged_slot_is_a_number(size, name, slot)
  prove every other in 0..names.sizes.size {
    slot_of(size, name, other) ^ tag_of(size, name) == other + 1
  } by {
    slot_has_its_number(size, name, other)
  }
}

proof fn untagged_slot_is_a_number(buckets: Size, name: Short, slot: u32) {
  require is_power_of_two(buckets), bucket_size * buckets <= 1 << 32

  spec number = (slot ^ tag_of(buckets, name)) -% 1
  claim if number < number_bits(buckets) { slot != 0 and number == number_in(buckets, slot) }
}
