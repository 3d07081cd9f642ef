// Names that are numbered in the order they were added, and can be found by their bytes.
import masks

pub const block_size = 16
const bucket_size = 16

// A name that fits in a block, padded with zeros. It isn't empty, and doesn't end in a zero of its
// own. Any other name counts as long.
pub data Short { low: u64, high: u64 }

pub type Names {
  // Each name has a block and a size. A long one has a size of 0, and its block has its position
  // in `long`.
  blocks: List<[u8; block_size]> = [],
  sizes: List<ShortSize> = [],

  // The numbers of the short names, and of the long ones.
  buckets: List<Bucket>,
  long: Map<List<u8>, Size> = Map(),
}

// A part of a hash table, whose slots are all tested at once, so that a collision costs no branch.
// A slot is 0 if it's free. Otherwise it has a number plus one, which is below the table's
// capacity, and in the bits above that a tag from the name's hash. A full bucket spills into the
// next.
type Bucket = [u32; bucket_size]

type ShortSize = u8 where it <= block_size

pub fn Names.new() -> Names { Names { buckets: empty_buckets(0) } }

pub fn Names.reserve(edit self, more: Size) {
  @blocks.reserve(more)
  @sizes.reserve(more)
  @rehash(@count() + more)
}

pub fn Names.count(self) -> Size { @sizes.size }

pub inline fn Names.get(self, number: Size) -> [u8] {
  (block, size) = @in_block(number) else return @long.key_at(Int(@blocks[number].load_le64(0)))
  block[..size]
}

// A block that begins with a name, and the name's size, unless it's a long one.
pub inline fn Names.in_block(self, number: Size) -> ([u8], Size)? {
  size = @sizes[number]
  if size == 0 { none } else { (@blocks[number][..], size) }
}

pub fn Names.find(self, name: [u8]) -> Size? {
  if Short.of(name) is some(short) { @find_short(short) } else { @long.get(name) }
}

pub inline fn Names.find_short(self, name: Short) -> Size? {
  var (at, tag) = @home_of(name)
  highest = u32(@capacity() - 1)
  loop {
    bucket = @buckets[at]
    var tagged = masks.bitmask_x16(k => (bucket[k] ^ tag) -% 1 < highest)
    while tagged != 0 {
      number = Size((bucket[tagged.trailing_zeros()] ^ tag) - 1)
      if Short.from_block(@blocks[number]) == name { return number }
      tagged &= tagged - 1
    }

    if bucket[bucket_size - 1] == 0 { return none }
    at = (at + 1) & (@buckets.size - 1)
  }
}

// Returns false if the name is there already.
pub fn Names.add(edit self, name: [u8]) -> Bool {
  if Short.of(name) is some(short) { return @add_short(short) }
  if @long.has(name) { return false }

  @blocks.push(Short { low: u64(@long.size), high: 0 }.block())
  @long[name] = @sizes.size
  @sizes.push(0)
  if 4 * @count() > 3 * @capacity() { @rehash(2 * @count()) }
  true
}

pub inline fn Names.add_short(edit self, name: Short) -> Bool {
  if @find_short(name) is not none { return false }

  @blocks.push(name.block())
  @sizes.push(u8(name.size()))
  if 4 * @count() > 3 * @capacity() { @rehash(2 * @count()) } else { @place(name, @count() - 1) }
  true
}

inline fn Names.capacity(self) -> Size { @buckets.size * bucket_size }

simd fn Names.rehash(edit self, room: Size) {
  @buckets = empty_buckets(room)
  for number in 0..@count() {
    if @sizes[number] != 0 { @place(Short.from_block(@blocks[number]), number) }
  }
}

fn empty_buckets(names: Size) -> List<Bucket> {
  List.filled(1 << (names * 4 / 3 / bucket_size).bit_width(), [u32(0); bucket_size])
}

inline fn Names.place(edit self, name: Short, number: Size) {
  var (at, tag) = @home_of(name)
  loop {
    edit bucket = @buckets[at]
    free = masks.bitmask_x16(k => bucket[k] == 0)
    if free != 0 {
      bucket[free.trailing_zeros()] = tag | u32(number + 1)
      return
    }

    at = (at + 1) & (@buckets.size - 1)
  }
}

// The first bucket that a name may be in, and the tag that it has there.
inline fn Names.home_of(self, name: Short) -> (Size, u32) {
  hash = name.hash()
  (Size(hash >> 32) & (@buckets.size - 1), u32.wrap(hash) & ~u32(@capacity() - 1))
}

pub fn Short.of(name: [u8]) -> Short? {
  if not (0 < name.size <= block_size) { return none }

  short = Short { low: name.load_le64_padded(), high: name[min(name.size, 8)..].load_le64_padded() }
  if short.size() == name.size { short } else { none }
}

// For each size, a block with that many bytes turned on.
const keep: List<Short> = List.filled_by(block_size + 1, size => {
  Short.from_block(List.filled_by(block_size, at => if at < size { u8(0xff) } else { 0 }))
})

// The name in the first `size` bytes of a block.
pub inline fn Short.at_start(block: [u8], size: Size) -> Short {
  require block.size == block_size, size <= block_size

  Short { low: block.load_le64(0) & keep[size].low, high: block.load_le64(8) & keep[size].high }
}

inline fn Short.from_block(block: [u8]) -> Short {
  Short { low: block.load_le64(0), high: block.load_le64(8) }
}

inline fn Short.block(self) -> [u8; block_size] {
  var block = [u8(0); block_size]
  block.store_le64(0, @low)
  block.store_le64(8, @high)
  block
}

inline fn Short.size(self) -> Size {
  (if @high == 0 { @low.bit_width() + 7 } else { @high.bit_width() + 71 }) / 8
}

// Both constants have a byte that UTF-8 never uses, so no name cancels one and zeroes the product.
inline fn Short.hash(self) -> u64 {
  (x, y) = (@low ^ 0xf9e3_779b_97f4_a7c1, @high ^ 0xc13f_a9a9_02ff_328f)
  x.mul_high(y) ^ (x *% y)
}
