// Names that are numbered in the order they were added, and can be found by their bytes.
part proofs/names

import masks

pub const block_size = 16
const bucket_size = 16

// A name that fits in a block, padded with zeros. It isn't empty, and doesn't end in a zero of its
// own. Any other name counts as long.
pub data Short { low: u64, high: u64 }

pub type Names {
  // Each name has a block and a size. A long one has a size of 0, and its block has its position
  // in `long`.
  blocks: List<[u8; block_size]> = [],
  sizes: List<ShortSize> = [],

  // The numbers of the short names, and of the long ones.
  buckets: List<Bucket>,
  long: Map<List<u8>, Size> = Map(),
}
  claim are_stored(@blocks, @sizes, @long)
  claim is_table_of(@buckets, @blocks, @sizes, @sizes.size)

// A part of a hash table, whose slots are all tested at once, so that a collision costs no branch.
// A slot is 0 if it's free. Otherwise it has a number plus one, which is below the table's
// capacity, and in the bits above that a tag from the name's hash. A full bucket spills into the
// next.
type Bucket = [u32; bucket_size]

type ShortSize = u8 where it <= block_size

// The names, in the order of their numbers.
pub spec fn Names.list(self) -> List<List<u8>> {
  opaque

  claim result.size == @count()

  range_list(0, @sizes.size).map(number => stored_name(@blocks, @sizes, @long, number))
}

// Whether this is where a name is in a list, or is none if it's not there.
pub spec fn is_position(position: Size?, names: [List<u8>], name: [u8]) -> Bool {
  if position is some(at) { at < names.size and names[at] == name } else { not names.has(name) }
}

pub spec fn is_short(name: [u8]) -> Bool {
  0 < name.size <= block_size and name[name.size - 1] != 0
}

// The name that a block spells.
pub spec fn Short.name(self) -> List<u8> {
  opaque
  range_list(0, @size()).map(at => @byte(at))
}

pub fn Names.new() -> Names {
  claim result.count() == 0

  Names { buckets: empty_buckets(0) }
}

pub fn Names.reserve(edit self, more: Size) {
  claim @list() == (old self).list()

  @blocks.reserve(more)
  @sizes.reserve(more)
  @buckets = hash_table(@blocks, @sizes, @count() + more)
}

pub fn Names.count(self) -> Size { @sizes.size }

pub inline fn Names.get(self, number: Size) -> [u8] {
  claim number < @count() and result == @list()[number]

  (block, size) = @in_block(number) else return @long.key_at(Int(@blocks[number].load_le64(0)))
  block[..size]
}

// A block that begins with a name, and the name's size, unless it's a long one.
pub inline fn Names.in_block(self, number: Size) -> ([u8], Size)? {
  claim if result is some((block, size)) {
    number < @count() and size <= block.size == block_size and block[..size] == @list()[number]
  }

  size = @sizes[number]
  proof a_block_spells_its_name(@blocks[number])
  if size == 0 { none } else { (@blocks[number][..], size) }
}

pub fn Names.find(self, name: [u8]) -> Size? {
  claim is_position(result, @list(), name)

  proof only_the_map_has_a_long_name(self, name)
  if Short.of(name) is some(short) { @find_short(short) } else { @long.get(name) }
}

pub inline fn Names.find_short(self, name: Short) -> Size? {
  proved require name.name().size > 0
  claim is_position(result, @list(), name.name())

  var (at, tag) = home_of(@buckets, name)
  highest = u32(capacity(@buckets) - 1)
  spec home = at
  proof only_its_block_has_a_name(self, name)
  loop {
    invariant every passed in 0..@buckets.size {
      if is_between(home, passed, at) { lacks(self, name, passed, bucket_size) }
    }

    bucket = @buckets[at]
    prove every k in 0..bucket_size { is_tested_right(self, name, bucket[k]) } by {
      tags_are_tested_right(self, name, at, k)
    }

    var tagged = masks.bitmask_x16(k => (bucket[k] ^ tag) -% 1 < highest)
    spec var from = 0
    while tagged != 0 {
      invariant 0 <= from <= bucket_size and lacks(self, name, at, from)
      invariant every k in 0..bucket_size {
        has_bit(u64(tagged), k) == (k >= from and (bucket[k] ^ tag) -% 1 < highest)
      }

      spec from = tagged.trailing_zeros() + 1
      number = Size((bucket[tagged.trailing_zeros()] ^ tag) - 1)
      if Short.from_block(@blocks[number]) == name { return number }
      tagged &= tagged - 1
    }

    if bucket[bucket_size - 1] == 0 { return none }
    at = next_bucket(@buckets, at)
  }
}

// Returns false if the name is there already.
pub fn Names.add(edit self, name: [u8]) -> Bool {
  claim result == not (old self).list().has(name)
  claim if result { @list() == (old self).list() + [name] } else { identical(self, old self) }

  if Short.of(name) is some(short) { return @add_short(short) }
  proof only_the_map_has_a_long_name(self, name)
  if @long.has(name) { return false }

  @blocks.push(Short { low: u64(@long.size), high: 0 }.block())
  @long[name] = @sizes.size
  @sizes.push(0)
  if is_crowded(@buckets, @sizes.size) { @buckets = hash_table(@blocks, @sizes, 2 * @sizes.size) }
  true
}

pub inline fn Names.add_short(edit self, name: Short) -> Bool {
  proved require name.name().size > 0
  claim result == not (old self).list().has(name.name())
  claim if result {
    @list() == (old self).list() + [name.name()]
  } else {
    identical(self, old self)
  }

  if @find_short(name) is not none { return false }

  @blocks.push(name.block())
  @sizes.push(u8(name.size()))
  if is_crowded(@buckets, @sizes.size) {
    @buckets = hash_table(@blocks, @sizes, 2 * @sizes.size)
  } else {
    place(edit @buckets, name, @sizes.size - 1)
  }

  true
}

inline fn capacity(buckets: [Bucket]) -> Size { buckets.size * bucket_size }

inline fn is_crowded(buckets: [Bucket], count: Size) -> Bool { 4 * count > 3 * capacity(buckets) }

simd fn hash_table(blocks: [[u8; block_size]], sizes: [ShortSize], room: Size) -> List<Bucket> {
  proved require blocks.size == sizes.size, sizes.size <= room
  claim is_table_of(result, blocks, sizes, sizes.size)

  var buckets = empty_buckets(room)
  for number in 0..sizes.size {
    if sizes[number] != 0 {
      place(edit buckets, Short.from_block(blocks[number]), number)
    }
  }

  buckets
}

fn empty_buckets(names: Size) -> List<Bucket> {
  claim is_power_of_two(result.size) and names < bucket_size * result.size
  claim every bucket in result {
    every slot in bucket { slot == 0 }
  }

  List.filled(1 << (names * 4 / 3 / bucket_size).bit_width(), [u32(0); bucket_size])
}

inline fn place(edit buckets: [Bucket], name: Short, number: Size) {
  proved require is_power_of_two(buckets.size), number + 1 < bucket_size * buckets.size
  claim is_placed(buckets, name, number)
  claim every at in 0..buckets.size {
    every k in 0..bucket_size {
      buckets[at][k] == (old buckets)[at][k]
        or ((old buckets)[at][k] == 0 and number_in(buckets.size, buckets[at][k]) == number)
    }
  }

  var (at, tag) = home_of(buckets, name)
  spec home = at
  proof slot_has_its_number(buckets.size, name, number)
  loop {
    invariant at < buckets.size and buckets == old buckets and are_full(buckets, home, at)

    edit bucket = buckets[at]
    free = masks.bitmask_x16(k => bucket[k] == 0)
    if free != 0 {
      bucket[free.trailing_zeros()] = tag | u32(number + 1)
      return
    }

    at = next_bucket(buckets, at)
  }
}

// The first bucket that a name may be in, and the tag that it has there.
inline fn home_of(buckets: [Bucket], name: Short) -> (Size, u32) {
  proved require buckets.size > 0
  claim result.0 == first_bucket(buckets.size, name) and result.1 == tag_of(buckets.size, name)
  claim result.0 < buckets.size and bucket_size * buckets.size <= 1 << 32

  hash = name.hash()
  (Size(hash >> 32) & (buckets.size - 1), u32.wrap(hash) & ~u32(capacity(buckets) - 1))
}

inline fn next_bucket(buckets: [Bucket], at: Size) -> Size {
  proved require is_power_of_two(buckets.size), at < buckets.size
  claim result == if at + 1 == buckets.size { 0 } else { at + 1 }

  (at + 1) & (buckets.size - 1)
}

pub fn Short.of(name: [u8]) -> Short? {
  claim (result is not none) == is_short(name)
  claim if result is some(short) { short.name() == name }

  if not (0 < name.size <= block_size) { return none }

  short = Short { low: name.load_le64_padded(), high: name[min(name.size, 8)..].load_le64_padded() }
  proof padded_name_is_spelled(short, name)
  if short.size() == name.size { short } else { none }
}

// For each size, a block with that many bytes turned on.
const keep: List<Short> = List.filled_by(block_size + 1, size => {
  Short.from_block(List.filled_by(block_size, at => if at < size { u8(0xff) } else { 0 }))
})

// The name in the first `size` bytes of a block.
pub inline fn Short.at_start(block: [u8], size: Size) -> Short {
  require block.size == block_size, size <= block_size
  claim if is_short(block[..size]) { result.name() == block[..size] }

  short = Short {
    low: block.load_le64(0) & keep[size].low,
    high: block.load_le64(8) & keep[size].high,
  }

  proof padded_name_is_spelled(short, block[..size])
  short
}

pub inline fn Short.last_byte(self) -> u8 {
  proved require @name().size > 0
  claim @name().last() == result

  @block()[@size() - 1]
}

inline fn Short.from_block(block: [u8]) -> Short {
  require block.size == block_size
  claim never panics

  Short { low: block.load_le64(0), high: block.load_le64(8) }
}

inline fn Short.block(self) -> [u8; block_size] {
  claim Short.from_block(result) == self

  var block = [u8(0); block_size]
  block.store_le64(0, @low)
  block.store_le64(8, @high)
  block
}

inline fn Short.size(self) -> Size {
  claim result <= block_size and (result == 0 or @byte(result - 1) != 0)
  claim every at in 0..block_size { at < result or @byte(at) == 0 }

  // The name ends at its highest bit that's set. `high` comes after the 64 bits of `low`, and
  // adding 7 rounds up to whole bytes.
  (if @high == 0 { @low.bit_width() + 7 } else { @high.bit_width() + (64 + 7) }) / 8
}

// Both constants have a byte that UTF-8 never uses, so no name cancels one and zeroes the product.
inline fn Short.hash(self) -> u64 {
  (x, y) = (@low ^ 0xf9e3_779b_97f4_a7c1, @high ^ 0xc13f_a9a9_02ff_328f)
  x.mul_high(y) ^ (x *% y)
}
