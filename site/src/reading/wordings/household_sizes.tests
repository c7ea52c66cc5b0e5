// Numbers that look like the site's household size.
import ../../assessment/sentences { explain_refusal }
import ../../assessment/sites { assess }
import ../../testing/populations { HomeSize }
import ../../testing/reports { notes_on }

fn people_given(sentence: Str) -> Text {
  notes_on("80 households. {sentence} How many people live here?")[0]
}

test "no estimate is made from a number that isn't the site's household size" {
  sentence = each(
    "The largest household size was 12.",
    "We gave soap to 2 people per household.",
    "Female-headed households averaged 3 members.",
    "There are more than 5 people per household.",
    "Household size is 5 or more.",
  )
  expect people_given(sentence) == explain_refusal(:needs_household_size)
}

// Each has room for a limit at LIMIT, and for a kind of household at KIND.
table Stating | pattern: Str {
  plain       | "KIND household size was LIMIT SIZE."
  average     | "The average KIND household size is LIMIT SIZE."
  reported    | "Leaders said that the KIND family size was LIMIT SIZE people."
  averaged    | "KIND households averaged LIMIT SIZE members."
  there       | "There are LIMIT SIZE people per KIND household."
  assumed     | "We assume an average of LIMIT SIZE people per KIND household."
  owned       | "KIND households had LIMIT SIZE people per household on average."
  bracketed   | "The site is crowded (LIMIT SIZE people per KIND household)."
}

test "a size is used just when it's a plain one, of all the households" (size: HomeSize) {
  stating = each(Stating.all)
  (kind, limit, ending) = each(
    ("", "", ""),
    ("", "about", ""),
    (each("largest", "maximum", "refugee", "female-headed", "30"), "", ""),
    ("", each("more than", "at least", "up to", "under", "not"), ""),
    ("", "", each("+", " or more", " or fewer")),
  )
  sentence =
    stating.pattern.replace("KIND", kind).replace("LIMIT", limit).replace("SIZE", "{size}{ending}")
  is_plain = kind == "" and limit is "" | "about" and ending == ""
  stated = assess("80 households. {sentence}")[0].counts.size?.least
  expect (sentence, stated) == (sentence, if is_plain { size * 100 } else { none })
}

test "what's done for some in each household doesn't say how many it has" {
  sentence = each(
    "We {each("interviewed", "vaccinated", "spoke to", "gave nets to")} 2 people per household.",
    "2 people per household {each("were ill", "received soap", "had fever", "fell ill")}.",
  )
  expect people_given(sentence) == explain_refusal(:needs_household_size)
}
