// Short reports in which several rules meet.
import ../testing/reports { answer_to, notes_on, quotes_in, rows_of, summary_of }
import ./sites { assess }

test "a sample, a share and a label all fall within an opening group's total" {
  opening = "The camp hosts 3,400 IDPs in 680 displaced households. We surveyed 60 households."
  people: List<Text> = [
    "people 3,400",
    "people > children, vaccinated 500",
    "people > all others 2,900",
  ]

  loose = "{opening} 40% had no latrine. Vaccinated: 500 children."
  expect rows_of(loose)
    == people + ["households 680", "households > surveyed 60", "households > not surveyed 620"]
  expect quotes_in(loose) == ["left_out: 40% had no latrine"]
  expect answer_to(loose, "people were adults") == "at most 2,900"

  tied = "{opening} 40% of them had no latrine. Vaccinated: 500 children."
  expect rows_of(tied)
    == people + [
      "households 680",
      "households > surveyed 60",
      "surveyed households > had no latrine 24",
      "surveyed households > had a latrine 36",
      "households > not surveyed 620",
    ]
  expect quotes_in(tied) == []
  expect answer_to(tied, "people were adults") == "at most 2,900"
}

test "the lines under a label are counted, and those under a wish after them aren't" {
  report = "We counted 420 people.\nVaccinated:\n- Boys: 30\n- Girls: 40\n"
    + "We must ensure that:\n- 230 children are vaccinated\n"
  expect answer_to(report, "children were vaccinated") == "70"
  expect quotes_in(report) == ["passed_over: 230 children are vaccinated"]
}

test "the parts after \"Of this number\" are inside a whole list, and may overlap" {
  report = "We counted 420 people. 25 men and 15 women were injured. "
    + "Of this number, 12 still need surgery and 9 are ill."
  expect rows_of(report) == [
    "people 420",
    "people > injured men and women 40",
    "injured men and women > men 25",
    "injured men and women > women 15",
    "injured men and women > needed surgery 12",
    "injured men and women > did not need surgery 28",
    "injured men and women > ill 9",
    "injured men and women > not ill 31",
    "people > all others 380",
  ]
  expect assess(report)[0].rows.filter(it => it.position.may_overlap).map(it => it.label)
    == ["needed surgery", "ill"]
  expect notes_on(report) == []
}

test "a rough total gives way to a label's counts" {
  report = "We counted about 400 people. Vaccinated: 230 children and 190 adults. "
    + "How many people were not vaccinated?"
  expect rows_of(report)[0] == "people ≈420–440"
  expect notes_on(report) == ["It follows that an estimated 0 to 20 people were not vaccinated."]
}

test "labelled households have their percentages checked, and become people at their size" {
  report = "There are 80 households. No latrine: 20 households (25%). "
    + "Without soap: 30 households (50%). Household size was 5."
  expect quotes_in(report) == ["mismatched: 30 households (50%)"]
  expect notes_on("{report} How many people had no latrine or no soap?") == [
    "Among the households, 30 of 80 is 38%.",
    "It follows that an estimated 150 to 250 people had no latrine or no soap, at 5 people per household.",
  ]
}

test "a site of households is added at its own size to another's labelled count" {
  report = "# North\nThere are 80 households. Household size was 5.\n"
    + "# South\nWe counted 300 people. Vaccinated: 50 children.\n"
    + "# All sites\nHow many children were vaccinated?"
  expect summary_of(report).findings.map(it => it.replacement else "") == [
    "It follows that an estimated 50 to 450 children were vaccinated, at each site's own household size.",
  ]
}

test "a labelled count under a dated site's name is set against the sum and that site" {
  report = "# North (3 March)\nWe counted 420 people. Vaccinated: 100 children.\n"
    + "# South (4 March)\nWe counted 300 people. Vaccinated: 50 children.\n"
    + "# All sites\nIn South (4 March):\n"
  expect quotes_in("{report}- Vaccinated: 50 children") == []

  [flag] = summary_of("{report}- Vaccinated: 60 children").findings else panic("not one note")
  expect flag.topic == :off_the_sum
  expect flag.reasons == ["That's 90 fewer than the sites' 150.", "That's 10 more than South's 50."]
  expect flag.replacement is none
}

test "an opening group after a place's label is the total only under that heading" {
  report = "Kalma: 420 IDPs. 230 were children."
  expect rows_of(report) == ["people 230+", "people > children 230"]
  expect quotes_in(report) == ["left_out: 420 IDPs"]

  headed = "# Kalma\n{report}"
  expect rows_of(headed) == ["people 420", "people > children 230", "people > adults 190"]
  expect quotes_in(headed) == []
}
