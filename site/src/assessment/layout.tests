// Reports that are wrapped, or that set their counts out on lines.
import ./reports { notes_on, rows_of }

const total = "We counted 420 people."

test "the lines under a colon are its parts" {
  expect rows_of("{total} 40 people were injured:\n- 25 men\n- 15 women")
    == rows_of("{total} 40 people were injured: 25 men and 15 women.")
}

test "a line that's wrapped before a number goes on" {
  expect rows_of("{total} Of the 230 children,\n60 were ill.").has("children > ill 60")
}

test "a label in lower case starts a line of its own" {
  expect rows_of("420 people\nchildren: 230\nwomen: 100")
    == rows_of("420 people, 230 children, 100 women")
}

test "an answer after a bullet is checked, and isn't evidence" {
  expect notes_on("{total} 230 were children.\n- It follows that 100 were adults.")
    == ["It follows that 190 were adults."]
}
