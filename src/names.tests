import random

// Names of two letters often differ in just one byte, at either end or in the middle.
test "names act as a list without repeats" (seed: Int) {
  var rng = random.new(seed), names = Names.new(), model = Map<List<u8>, Size>()
  for _ in 0..rng.below(300) {
    var name = List.filled(rng.between(1, 24), u8('a'))
    name[rng.below(name.size)] = 'b'
    if rng.chance(0.02) { names.reserve(rng.below(100)) }
    expect names.find(name) == model.get(name)
    expect names.add(name) == not model.has(name)
    if not model.has(name) { model[name] = names.count() - 1 }
  }

  expect names.count() == model.size
  for name, number in model {
    expect names.get(number) == name and names.find(name) == number
  }
}

test "a short name is the same however it's read" {
  size = each(1..=block_size)
  block = "abcdefghijklmnop"
  expect Short.at_start(block, size) == Short.of(block[..size])
  expect Short.at_start(block, size).size() == size
}

test "a name isn't confused with one that has more zeros" {
  var names = Names.new()
  expect names.add("a")
  expect names.find("") is none
  for zeros in 1..20 { expect names.find("a" + "\0".repeat(zeros)) is none }
}
