import random

// Names of two letters often differ in just one byte, at either end or in the middle.
test "names act as a list without repeats" (seed: Int) {
  var rng = random.new(seed), names = Names.new(), model = Map<List<u8>, Size>()
  for _ in 0..rng.below(300) {
    var name = List.filled(rng.between(1, 40), u8('a'))
    name[rng.below(name.size)] = 'b'
    expect names.find(name) == model.get(name)
    expect names.add(name) == not model.has(name)
    if not model.has(name) { model[name] = names.count() - 1 }
  }

  expect names.count() == model.size
  for name, number in model {
    expect names.get(number) == name and names.find(name) == number
  }
}

test "a name isn't confused with one that has more zeros" {
  var names = Names.new()
  expect names.add("a")
  for zeros in 1..20 { expect names.find("a" + "\0".repeat(zeros)) is none }
}
