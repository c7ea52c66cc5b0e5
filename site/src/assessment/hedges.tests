// Words before a verb that deny it, or that stop short of saying that it's so.
import ./reports { answer_to, quotes_in }

const total = "We counted 420 people."

expect answer_to("{total} 90 people no longer have shelter.", "people have shelter") == "330"

test "those who nearly died aren't among the dead" {
  text = "{total} 5 people died. 30 people nearly died."
  expect answer_to(text, "people died") == "5"
  expect quotes_in(text) == ["passed_over: 30 people nearly died"]
}

test "those who must be vaccinated aren't among the vaccinated" {
  text = "{total} 230 were children. 100 children were vaccinated. 130 children must be vaccinated."
  expect answer_to(text, "children were not vaccinated") == "130"
  expect quotes_in(text) == ["passed_over: 130 children must be vaccinated"]
}
