import ../../counting/nesting { is_same, is_within }
import ../helpers { pieces_of }

fn condition(text: Str) -> Feature { read_condition(pieces_of(text)) else panic("unread") }

fn mean_the_same(a: Str, b: Str) -> Bool { is_same(condition(a).group, condition(b).group) }

test "a need can be put in many ways" {
  wording =
    each("were without shelter", "lacked shelter", "didn't have any shelter", "with no shelters")
  expect mean_the_same(wording, "had no shelter")
  expect is_same(:outside(condition(wording).group), condition("had shelter").group)
}

expect mean_the_same("lived in tents", "were living in a tent")
expect mean_the_same("lived in tents", "in tents")
expect mean_the_same("had not received food", "did not receive food")
expect mean_the_same("unvaccinated", "had not been vaccinated")
expect not mean_the_same("were tested", "were testing")
expect not mean_the_same("had a nurse", "were nurses")
expect not mean_the_same("lived in tents with no floor", "did not live in tents with a floor")
expect not mean_the_same("were in Block A", "were in blocks")
expect is_within(condition("severely ill").group, condition("were ill").group)
expect not is_within(condition("were ill").group, condition("severely ill").group)

expect condition("without a latrine").affirmed == "had no latrine"
expect condition("had no latrine").denied == "had a latrine"
expect condition("were sleeping outside").denied == "did not sleep outside"
expect mean_the_same("can't walk", "could not walk")
expect mean_the_same("had disabilities", "with a disability")
expect condition("were headed by women").affirmed == "were headed by women"
