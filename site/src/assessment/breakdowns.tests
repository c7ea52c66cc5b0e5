// Counts that follow a comma, as the parts of the count before it.
import ./reports { notes_on, rows_of }

const total = "We counted 420 people."

test "the counts after a comma are parts of the injured" {
  text = "{total} 40 people were injured, 25 men and 15 women."
  expect rows_of(text) == [
    "people 420",
    "people > injured 40",
    "injured people > men 25",
    "injured people > women 15",
    "people > not injured 380",
  ]
  expect notes_on("{text} How many people were children?")
    == ["It follows that at most 380 people were children."]
}

expect notes_on("{total} 40 people were injured, 25 men and 20 women.")
  == ["25 injured men + 20 injured women = 45, which is 5 more than the 40 injured people."]

test "the boys and girls are the unaccompanied ones" {
  text = "We counted 420 people, of whom 230 were children. 12 children were unaccompanied, "
    + "8 boys and 4 girls."
  expect notes_on(text) == [] and rows_of(text).has("people > adults 190")
}

test "women and men aren't parts of the children" {
  text = "{total} 230 were children, 110 women and 80 men."
  expect notes_on(text) == []
  expect rows_of(text)
    == ["people 420", "people > children 230", "people > women 110", "people > men 80"]
}
