// General terms for claims about lists of numbers. None of this is compiled.

pub spec fn has_no_repeats(numbers: [Int]) -> Bool {
  every j in 0..numbers.size, i in 0..j { numbers[i] != numbers[j] }
}

pub spec fn is_strictly_ascending(numbers: [Int]) -> Bool {
  every j in 0..numbers.size, i in 0..j { numbers[i] < numbers[j] }
}
