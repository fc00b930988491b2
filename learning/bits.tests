fn is_near(a: F64, b: F64) -> Bool { (a - b).abs() < 1e-9 }

// These words have 16 symbols: eight of a, two of b, one c, four ends and one spare.
fn sample() -> Spelling { Spelling(Set<Text>.of(["aaa", "aab", "aba", "ac"])) }

test "a letter costs more the rarer it is" {
  expect sample().bits("") == 2.0
  expect sample().bits("a") == 3.0 and sample().bits("b") == 5.0 and sample().bits("c") == 6.0
  expect sample().bits("z") == 6.0
}

test "a stem saves its spelling, less its place in the list" {
  expect sample().stem_bits("ab") == 4.0
}

test "an empty vocabulary has a spelling too" {
  expect Spelling(Set<Text>()).stem_bits("walk").is_finite()
}

// There are 4 sizes that a choice among 3 can have, and 3 choices of one.
expect is_near(choice_bits(1, 3), F64(12).log2())
expect is_near(choice_bits(3, 3), 2.0)

expect spare_bits(6.5, 1, 8, 2) == 0.5 and spare_bits(6.0, 1, 8, 2) == 0.0
expect spare_bits(0.5, 8, 8, 2) == 0.5 and spare_bits(-0.5, 8, 8, 2) == -0.5
