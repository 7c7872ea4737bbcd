fn in_order(numbers: [u8]) -> List<u32> {
  Set.of(numbers.map(number => u32(number % 16))).keys().sorted()
}

test "a number is among a list just if the list has it" (numbers: List<u8>) {
  list = in_order(numbers)
  for number in 0..17 { expect is_among(list, u32(number)) == list.has(u32(number)) }
}

test "the numbers that two lists share are each visited once" (one: List<u8>, other: List<u8>) {
  (left, right) = (in_order(one), in_order(other))
  var visited = List<(u32, u32)>()
  each_in_both(left, right, (in_left, in_right) => visited.push((left[in_left], right[in_right])))
  expect visited == left.filter(number => right.has(number)).map(number => (number, number))
}
