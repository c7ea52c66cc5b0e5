import ./small_world { Basic, Shape, all_members }

expect is_within(Basic.under_five.group(), Basic.child.group())
expect not is_within(Basic.child.group(), Basic.under_five.group())
expect is_empty(Shape.both(:under_five, :adult).group())
expect not is_empty(Shape.both(:child, :homeless).group())

test "a group is within another just when all of its members are" (a: Shape, b: Shape) {
  members = all_members().filter(member => a.group().includes(member))
  expect is_within(a.group(), b.group()) == members.all(member => b.group().includes(member))
}
