// Numbers that look like the site's household size.
import ./reports { notes_on }
import ./sentences { explain_refusal }

fn people_given(sentence: Str) -> Text {
  notes_on("80 households. {sentence} How many people live here?")[0]
}

test "no estimate is made from a number that isn't the site's household size" {
  sentence = each(
    "The largest household size was 12.",
    "We gave soap to 2 people per household.",
    "Female-headed households averaged 3 members.",
    "There are more than 5 people per household.",
    "Household size is 5 or more.",
  )
  expect people_given(sentence) == explain_refusal(:needs_household_size)
}
