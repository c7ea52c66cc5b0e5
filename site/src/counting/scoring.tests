import ./small_world { Shape, all_members }

fn plain_score(terms: [Term], member: Member) -> Int {
  terms.filter(term => term.group.includes(member)).sum(term => term.weight)
}

test "a member who scores below zero is found whenever there is one" (weighted: List<(Shape, i8)>) {
  terms = weighted.map(((shape, weight)) => Term { group: shape.group(), weight })
  match find_negative(terms) {
    some(member) => expect plain_score(terms, member) < 0
    none => expect all_members().all(member => plain_score(terms, member) >= 0)
  }
}
