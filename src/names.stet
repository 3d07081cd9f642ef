// Names that are numbered in the order they were added, and can be found by their bytes.

pub const block_size = 16

// A name that fits in a block, padded with zeros. It isn't empty, and doesn't end in a zero of its
// own. Any other name counts as long.
pub data Short { low: u64, high: u64 }

pub type Names {
  // Each name has a block and a size. A long one has a size of 0, and its block has its position
  // in `long`.
  blocks: List<[u8; block_size]> = [],
  sizes: List<ShortSize> = [],

  // The numbers of the short names, in a hash table with linear probing. A slot has a number plus
  // one, or 0 if it's free.
  slots: List<u32>,
  long: Map<List<u8>, Size> = Map(),
}

type ShortSize = u8 where it <= block_size

pub fn Names.new(expected: Size = 0) -> Names {
  var names = Names { slots: List.filled(1 << (2 * expected + 63).bit_width(), u32(0)) }
  names.blocks.reserve(expected)
  names.sizes.reserve(expected)
  names
}

pub fn Names.count(self) -> Size { @sizes.size }

pub inline fn Names.get(self, number: Size) -> [u8] {
  (block, size) = @in_block(number) else return @long.key_at(Int(@blocks[number].load_le64(0)))
  block[..size]
}

// A block that begins with a name, and the name's size, unless it's a long one.
pub inline fn Names.in_block(self, number: Size) -> ([u8], Size)? {
  size = @sizes[number]
  if size == 0 { none } else { (@blocks[number][..], size) }
}

pub fn Names.find(self, name: [u8]) -> Size? {
  if Short.of(name) is some(short) { @find_short(short) } else { @long.get(name) }
}

pub inline fn Names.find_short(self, name: Short) -> Size? {
  slot = @slots[@slot_for(name)]
  if slot == 0 { none } else { Size(slot - 1) }
}

// Returns false if the name is there already.
pub fn Names.add(edit self, name: [u8]) -> Bool {
  if Short.of(name) is some(short) { return @add_short(short) }
  if @long.has(name) { return false }

  @blocks.push(Short { low: u64(@long.size), high: 0 }.block())
  @long[name] = @sizes.size
  @sizes.push(0)
  true
}

pub inline fn Names.add_short(edit self, name: Short) -> Bool {
  at = @slot_for(name)
  if @slots[at] != 0 { return false }

  @blocks.push(name.block())
  @sizes.push(u8(name.size()))
  @slots[at] = u32(@count())
  if 2 * @count() > @slots.size { @grow() }
  true
}

fn Names.grow(edit self) {
  @slots = List.filled(4 * @slots.size, u32(0))
  for number, size in @sizes {
    if size != 0 {
      @slots[@slot_for(Short.from_block(@blocks[number]))] = u32(number + 1)
    }
  }
}

// The slot that has this name, or else the free one where it belongs.
inline fn Names.slot_for(self, name: Short) -> Size {
  mask = u64(@slots.size - 1)
  var at = name.hash() & mask
  loop {
    slot = @slots[Int(at)]
    if slot == 0 or Short.from_block(@blocks[slot - 1]) == name { return Size(at) }
    at = (at + 1) & mask
  }
}

pub fn Short.of(name: [u8]) -> Short? {
  if not (0 < name.size <= block_size) { return none }

  short = Short { low: name.load_le64_padded(), high: name[min(name.size, 8)..].load_le64_padded() }
  if short.size() == name.size { short } else { none }
}

// For each size, a block with that many bytes turned on.
const keep: List<Short> = List.filled_by(block_size + 1, size => {
  Short.from_block(List.filled_by(block_size, at => if at < size { u8(0xff) } else { 0 }))
})

// The name in the first `size` bytes of a block.
pub inline fn Short.at_start(block: [u8], size: Size) -> Short {
  require block.size == block_size, size <= block_size

  Short { low: block.load_le64(0) & keep[size].low, high: block.load_le64(8) & keep[size].high }
}

inline fn Short.from_block(block: [u8]) -> Short {
  Short { low: block.load_le64(0), high: block.load_le64(8) }
}

inline fn Short.block(self) -> [u8; block_size] {
  var block = [u8(0); block_size]
  block.store_le64(0, @low)
  block.store_le64(8, @high)
  block
}

inline fn Short.size(self) -> Size {
  (if @high == 0 { @low.bit_width() + 7 } else { @high.bit_width() + 71 }) / 8
}

// Both constants have a byte that UTF-8 never uses, so no name cancels one and zeroes the product.
inline fn Short.hash(self) -> u64 {
  (x, y) = (@low ^ 0xf9e3_779b_97f4_a7c1, @high ^ 0xc13f_a9a9_02ff_328f)
  x.mul_high(y) ^ (x *% y)
}
