import ./small_world { Basic, Shape, all_members }

expect is_within(Basic.under_five.group(), Basic.child.group())
expect not is_within(Basic.child.group(), Basic.under_five.group())
expect is_empty(Shape.both(:under_five, :adult).group())
expect not is_empty(Shape.both(:child, :homeless).group())

fn plain_score(terms: [Term], member: Member) -> Int {
  terms.filter(term => term.group.includes(member)).sum(term => term.weight)
}

test "a member who scores below zero is found whenever there is one" (weighted: List<(Shape, i8)>) {
  terms = weighted.map(((shape, weight)) => Term { group: shape.group(), weight })
  match find_negative(terms) {
    some(member) => expect plain_score(terms, member) < 0
    none => expect all_members().all(member => plain_score(terms, member) >= 0)
  }
}

test "a group is within another just when all of its members are" (a: Shape, b: Shape) {
  members = all_members().filter(member => a.group().includes(member))
  expect is_within(a.group(), b.group()) == members.all(member => b.group().includes(member))
}
