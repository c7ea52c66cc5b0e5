import ./small_world { Basic, Shape }

fn step(group: Basic, side: Side, count: Count) -> Step {
  Step { fact: Fact { limit: Limit { group: group.group(), side, count }, source: 0 }, times: 1 }
}

fn count_from(steps: List<Step>, shape: Shape, side: Side, divisor: Divisor = 1) -> Int? {
  :proved(bound) = check(Working { steps, divisor }, shape.group(), side) else return none
  bound.count
}

test "a remainder is the whole less its part" {
  steps: List<Step> = [step(:everyone, :at_most, 420), step(:child, :at_least, 230)]
  expect count_from(steps, :just(:adult), :at_most) == 190
  expect count_from(steps, :just(:injured), :at_most) is none
}

test "groups are added only if they can't overlap" {
  children = step(:child, :at_least, 230)
  (adults, homeless) = (step(:adult, :at_least, 90), step(:homeless, :at_least, 90))
  expect count_from([children, adults], :either(:child, :adult), :at_least) == 320
  expect count_from([children, homeless], :either(:child, :homeless), :at_least) is none
}

test "a sum that comes out below zero gives a bound of zero" {
  steps: List<Step> = [
    step(:child, :at_least, 230), step(:homeless, :at_least, 90), step(:everyone, :at_most, 420),
  ]
  expect count_from(steps, :both(:child, :homeless), :at_least) == 0
}

test "a fraction of a person is rounded toward the inside of the range" {
  highs: List<Step> = [step(:child, :at_most, 3), step(:child, :at_most, 4)]
  lows: List<Step> = [step(:child, :at_least, 3), step(:child, :at_least, 4)]
  expect count_from(highs, :just(:child), :at_most, divisor: 2) == 3
  expect count_from(lows, :just(:child), :at_least, divisor: 2) == 4
}
