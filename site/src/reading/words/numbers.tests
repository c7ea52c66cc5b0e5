fn number_in(text: Str) -> (Int, Int)? {
  found = try read_number(text.words().list().map(word => Text(word)))
  (Int(found.value), found.size)
}

expect number_in("420 people") == (420, 1)
expect number_in("12 500 people") == (12_500, 2)
expect number_in("1.2 million people") == (1_200_000, 2)
expect number_in("forty two were ill") == (42, 2)
expect number_in("a hundred and the rest") == (100, 2)
expect number_in("two thousand four hundred and twenty one") == (2421, 7)
expect number_in("two thousand and six") == (2006, 4)

test "what can't be a count isn't read as one" {
  expect number_in(each("-5", "12.5", "1.200", "5,2", "99999999999999999999", "a camp", "")) is none
}

test "a number reads back, with its commas or without" (number: u32) {
  expect number_in(Int(number).with_commas()) == (Int(number), 1)
  expect number_in("{number}") == (Int(number), 1)
}

expect read_hundredths("5.2") == 520
expect read_hundredths("4.75") == 475
expect read_hundredths("five") == 500
expect read_hundredths("5,2") is none
expect read_hundredths("1.200") is none
