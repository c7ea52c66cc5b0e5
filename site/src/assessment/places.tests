// Words that look as if they only say where or when the site was counted.
import ./reports { inserted_range }

test "children who were somewhere in particular aren't all of the children" {
  said = each(
    "lived outside the camp",
    "were from the town",
    "had an assessment",
    "lived in Kalma before the flood",
  )
  report = "We counted 420 people in Kalma. 40 children {said}."
  expect (said, inserted_range(report, "were adults").in_figures()) == (said, "0–380")
}
