import ./range { Count }
import ./small_world { Basic, Shape, all_members }

fn state(edit ledger: Ledger, group: Group, count: Count) -> Conflict? {
  ledger.add_range(group, Range.exactly(count), 0)
}

fn ledger_of(counts: [(Shape, Count)]) -> Ledger {
  var ledger = Ledger()
  for (shape, count) in counts { expect state(edit ledger, shape.group(), count) is none }
  ledger
}

fn size_of(ledger: Ledger, shape: Shape) -> Text {
  ledger.measure(shape.group())?.range.in_figures() else "impossible"
}

fn sum_of(working: Working) -> List<Int> {
  working.steps.map(step => step.times * step.fact.limit.side.sign * step.fact.limit.count)
}

fn camp() -> Ledger {
  ledger_of([
    (:just(:everyone), 420), (:just(:child), 230), (:just(:under_five), 60), (:just(:homeless), 90),
  ])
}

test "the brief's counts give its remainders and ranges" {
  ledger = camp()
  expect size_of(ledger, :just(:adult)) == "190"
  expect size_of(ledger, :only(:child, :under_five)) == "170"
  expect size_of(ledger, :either(:child, :homeless)) == "230–320"
  expect size_of(ledger, :either(:child, :under_five)) == "230"
  expect size_of(ledger, :either(:adult, :under_five)) == "250"
  expect size_of(ledger, :both(:under_five, :homeless)) == "0–60"
}

test "large groups have to overlap, and never outgrow the total together" {
  ledger = ledger_of([(:just(:everyone), 420), (:just(:child), 230), (:just(:injured), 300)])
  expect size_of(ledger, :either(:child, :injured)) == "300–420"
  expect size_of(ledger, :both(:child, :injured)) == "110–230"
}

test "with no total, there's no upper bound" {
  expect size_of(Ledger(), :just(:everyone)) == "0+"
  expect size_of(ledger_of([(:just(:child), 5), (:just(:injured), 7)]), :just(:everyone)) == "7+"
}

test "a conflict has the shortest working that shows it" {
  var ledger = camp()
  conflict = state(edit ledger, Basic.adult.group(), 191) else panic("191 adults don't fit")
  expect conflict.bound.count == 190
  expect sum_of(conflict.bound.working) == [420, -230]
}

test "counts that only half a person could satisfy give no range" {
  var ledger = Ledger()
  (young, older, adult) =
    (Basic.under_five.group(), Shape.only(:child, :under_five).group(), Basic.adult.group())
  for pair in [Group.either(young, older), Group.either(older, adult), Group.either(young, adult)] {
    _ = state(edit ledger, pair, 1)
  }

  expect size_of(ledger, :just(:everyone)) == "impossible"
}

// The size of the group in every population of three, always in the same order.
fn sizes_among_three(shape: Shape) -> List<Int> {
  ones = all_members().map(member => if shape.group().includes(member) { 1 } else { 0 })
  var sizes = List<Int>()
  for a in 0..ones.size {
    for b in 0..=a {
      for c in 0..=b { sizes.push(ones[a] + ones[b] + ones[c]) }
    }
  }

  sizes
}

type Few = Int where 0 <= it <= 4

test "ranges and flags are just what trying every population gives" (
  stated: [(Shape, Few); 3],
  asked: Shape,
) {
  var ledger = ledger_of([(:just(:everyone), 3)])
  answers = sizes_among_three(asked)
  var possible = List.filled_by(answers.size, at => at)
  for (shape, count) in stated {
    sizes = sizes_among_three(shape)
    left = possible.filter(at => sizes[at] == count)
    expect (state(edit ledger, shape.group(), count) is not none) == left.is_empty()
    if not left.is_empty() { possible = left }
  }

  found = possible.map(at => answers[at])
  measure = ledger.measure(asked.group()) else panic("some population fits")
  expect found.min() == measure.range.low
  expect found.max() == measure.range.high
}
