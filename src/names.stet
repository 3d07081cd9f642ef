// Names that are numbered in the order they were added, and can be found by their bytes.

pub type Names {
  // Name n is `bytes[starts[n]..starts[n + 1]]`.
  pub readonly bytes: List<u8> = [],
  pub readonly starts: List<Size> = [0],

  // A hash table with linear probing. A slot has a name's number plus one, or 0 if it's free.
  slots: List<u32> = List.filled(64, u32(0)),
}

pub fn Names.new() -> Names { Names {} }

pub fn Names.count(self) -> Size { @starts.size - 1 }

pub inline fn Names.get(self, number: Size) -> [u8] { @bytes[@starts[number]..@starts[number + 1]] }

pub inline fn Names.find(self, name: [u8]) -> Size? {
  slot = @slots[@slot_for(name)]
  if slot == 0 { none } else { Size(slot - 1) }
}

// Returns false if the name is there already.
pub inline fn Names.add(edit self, name: [u8]) -> Bool {
  at = @slot_for(name)
  if @slots[at] != 0 { return false }

  @bytes.extend(name)
  @starts.push(@bytes.size)
  @slots[at] = u32(@count())
  if 2 * @count() > @slots.size { @grow() }
  true
}

fn Names.grow(edit self) {
  @slots = List.filled(4 * @slots.size, u32(0))
  for number in 0..@count() { @slots[@slot_for(@get(number))] = u32(number + 1) }
}

// The slot that has this name, or else the free one where it belongs.
inline fn Names.slot_for(self, name: [u8]) -> Size {
  ends = Ends.of(name)
  mask = @slots.size - 1
  var at = Size(hash(name, ends) & u64(mask))
  loop {
    slot = @slots[at]
    if slot == 0 { return at }

    other = @get(slot - 1)
    if other.size == name.size and Ends.of(other) == ends and (name.size <= 16 or other == name) {
      return at
    }

    at = (at + 1) & mask
  }
}

// The first and last eight bytes of a name. With its size, they identify one of up to 16 bytes.
data Ends { head: u64, tail: u64 }

inline fn Ends.of(name: [u8]) -> Ends {
  if name.size < 8 { return Ends { head: name.load_le64_padded(), tail: 0 } }
  Ends { head: name.load_le64(0), tail: name.load_le64(name.size - 8) }
}

inline fn hash(name: [u8], ends: Ends) -> u64 {
  var state = ends.head +% u64(name.size), at = 8
  while at + 8 < name.size {
    state = mix(state, name.load_le64(at))
    at += 8
  }

  mix(state, ends.tail)
}

// Both constants have bytes that UTF-8 never uses, so no text cancels one and zeroes the product.
inline fn mix(a: u64, b: u64) -> u64 {
  (x, y) = (a ^ 0xf9e3_779b_97f4_a7c1, b ^ 0xc13f_a9a9_02ff_328f)
  x.mul_high(y) ^ (x *% y)
}
