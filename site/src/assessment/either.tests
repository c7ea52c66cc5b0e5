import ../testing/reports { brief }
import ./sites { assess }

fn either(text: Str, first: Str, second: Str) -> Either {
  site = assess(text)[0]
  cohorts = [first, second].map(
    id => (site.rows.first_where(row => row.cohort.id == id) else panic("no such row")).cohort
  )
  ask_either(site, cohorts[0], cohorts[1])
}

fn extremes(found: Either) -> List<Text> {
  found.extremes.map(it => "{it.only_first} {it.both} {it.only_second}")
}

expect extremes(either(brief, "children", "people with no shelter")) == ["140 90 0", "230 0 90"]

expect extremes(either("{brief} 300 people were ill.", "children", "ill people"))
  == ["0 230 70", "120 110 190"]

expect extremes(either(brief, "children", "children under five")) == ["170 60 0"]
expect extremes(either("{brief} At least 9 people were ill.", "children", "ill people")) == []

test "households are paired with people only by a stated size" {
  text = "{brief} 30 households had no shelter."
  expect either(text, "households with no shelter", "children") fails :needs_household_size
  expect either("{text} Family size is 4.", "households with no shelter", "children").sentence
    == "It follows that an estimated 230 to 350 people lived in households that had no shelter or were children, at 4 people per household."
}

test "the sentence for any two groups is read back as up to date" {
  set_time_limit(120s)
  text = """
    {brief} There were 100 women, of whom 12 were pregnant, and 30 older people. 40 people were
    injured, including 9 boys. 20 of the under-fives were severely malnourished and 15 had not been
    vaccinated. 200 people lived in tents and another 50 slept outside. 25 people were sick or missing.
    Of the 80 households, 20 were female-headed and 30 had no latrine. 8 of the female-headed
    households did not receive food. Household size was 5.
    """.replace("\n", " ")
  site = assess(text)[0]
  expect site.findings == [] and site.choices().size > 20
  var sentences = List<Text>()
  for at, first in site.choices() {
    for second in site.choices()[..at + 1] {
      sentences.push(ask_either(site, first.cohort, second.cohort).sentence)
    }
  }

  again = assess("{text} {sentences.join(" ")}")[0]
  expect again.section.questions.size == sentences.size and again.findings == []
}

test "a part of several counts can be picked" {
  text = "{brief} 25 men and 15 pregnant women were ill. 30 of them fled."
  part = "ill people who were men or pregnant women and fled"
  expect either(text, "children", part).answer.range().in_figures() == "260"
  expect either(text, "children", "ill men and pregnant women").answer.range().in_figures() == "270"
}
