// Questions in the summary.
import ../testing/reports { north, south, summary_of, two_sites }
import ./either { ask_either }
import ./sites { assess }

// Each answer that's offered in the summary, or else the reason for the note.
fn replies(text: Str) -> List<Text> {
  summary_of(text).findings.map(it => it.replacement else it.reasons[0])
}

// The answer is offered, and once it's in the report it has no note.
fn expect_answer(report: Str, question: Str, answer: Str) {
  expect replies("{report}{question}") == ["It follows that {answer}."]
  expect replies("{report}It follows that {answer}.") == []
}

const asked = "people were children or had no shelter"

test "a question is worked out at each site, and then added" {
  expect_answer(two_sites, "How many {asked}?", "between 480 and 620 {asked}")
  expect summary_of("{two_sites}How many {asked}?").findings[0].reasons
    == ["North: 230 to 320", "South: 250 to 300"]

  summary = summary_of(two_sites)
  picked = ask_either(summary, summary.rows[1].cohort, summary.rows[3].cohort)
  expect picked.sentence == "It follows that between 480 and 620 {asked}."
}

test "an inserted answer is checked again" {
  text = "{two_sites}It follows that between 480 and 620 {asked}.".replace("250", "260")
  expect replies(text) == ["It follows that between 490 and 620 {asked}."]
  expect summary_of(text).findings[0].topic == :out_of_date
}

test "it's enough that one site counted a group" {
  expect_answer(two_sites, "How many were injured?", "between 40 and 340 were injured")
  expect summary_of("{two_sites}How many were injured?").findings[0].reasons
    == ["North: 40", "South: silent, and its other counts allow 0 to 300"]
  expect replies("{two_sites}How many people were ill?")
    == ["Nothing in the report says how many were ill."]
  expect replies("{two_sites}12 people were ill. How many people were ill?")
    .has("Nothing in the report says how many were ill.")
}

test "words for all of the sites add nothing to a question" {
  phrase = each(
    "in all sites",
    "across both sites",
    "in total",
    "across all two of the sites",
    "at the 2 sites",
  )
  wording = each(
    "people were injured {phrase}",
    "people {phrase} were injured",
    "were injured, {phrase}",
    "people, {phrase}, were injured",
  )
  expect_answer(two_sites, "How many {wording}?", "between 40 and 340 {wording}")
}

test "they may open a question or its answer" {
  expect_answer(two_sites, "Across both sites, how many were children?", "330 were children")
  expect summary_of("{two_sites}In total, how many were children?").findings[0].span.start
    == two_sites.size
  expect replies("{two_sites}It follows that, in total, 330 were children.") == []
  expect replies("{two_sites}In total, it follows that 9 were children.")
    == ["It follows that 330 were children."]
}

test "at a site they still name a group" {
  expect assess("{north}How many were injured in all sites?\n# Total")[0].findings[0].topic
    == :unanswered
}

test "no count in the summary narrows a question there" {
  expect replies("{two_sites}10 children were injured. How many of the injured had no shelter?")
    == replies("{two_sites}How many of the injured had no shelter?")
}

const homes = "# North\nThere are 80 households. Average household size is 5. 30 households had no "
  + "latrine.\n"

const more_homes = "# South\nThere are 50 households. Average household size is 6. 20 households "
  + "had no latrine.\n# All sites\n"

const latrines = "How many people had no latrine?"
const by_sizes = "had no latrine, at each site's own household size"

test "households become people at their own site's size" {
  expect summary_of(homes + more_homes).rows.map(it => it.range()?.low else 0) == [130, 50, 80]
  expect_answer(homes + more_homes, latrines, "an estimated 270 people {by_sizes}")
  expect summary_of(homes + more_homes + latrines).findings[0].reasons == [
    "North: an estimated 150, from 30 households × 5 people per household",
    "South: an estimated 120, from 20 households × 6 people per household",
  ]
  expect_answer(homes + more_homes, "How many had no latrine?", "50 had no latrine")
  expect replies("{homes}{more_homes}How many people were there?")[0].contains("an estimated 700 ")
}

test "an estimate that has lost its label or its basis is offered them back" {
  given = each(
    "270 people {by_sizes}",
    "an estimated 270 people had no latrine",
    "an estimated 270 people had no latrine, at 5 people per household",
  )
  expect replies("{homes}{more_homes}It follows that {given}.")
    == ["It follows that an estimated 270 people {by_sizes}."]
}

test "a site that needs a size and has none is named, whatever the summary states" {
  text = homes + more_homes.replace("Average household size is 6. ", "") + latrines
  refusal = "South needs a household size of its own, to turn its households into people."
  expect replies(text) == [refusal]
  [first, second] = replies("{text} Average household size is 6.") else panic("two notes")
  expect first == refusal and second.starts_with("A household size in the summary isn't used.")
}

test "one estimated part makes the sum an estimate" {
  text = "{homes}# South\nWe counted 300 people. 100 people had no latrine.\n# All sites\n"
  expect_answer(text, latrines, "an estimated 250 people {by_sizes}")
  expect_answer(text, "How many households were there?", "at least 80 households were there")
  expect_answer(
    text,
    "How many households had no latrine?",
    "at least 30 households had no latrine",
  )
  expect_answer(
    two_sites.replace("420", "about 420"),
    "How many were adults?",
    "an estimated 390 were adults",
  )
}

test "a silent site gives what its people allow, or else its households at its own size" {
  (silent, answer) = each(
    ("300 people.", "150 to 450"),
    ("50 households. Household size is 6.", "150 to 450"),
    ("50 households.", "150 or more"),
  )
  expect_answer(
    "{homes}# South\n{silent}\n# Total\n",
    latrines,
    "an estimated {answer} people {by_sizes}",
  )
}

test "people are never turned into households" {
  expect replies("{two_sites}How many households had no shelter?")[0].contains("the other unit")
}

test "a clash refuses just the questions that need it, and names its site" {
  text = "{north}250 of the children were under five.\n{south}# All sites\n"
  expect replies("{text}How many were adults?")
    == ["The part from North would rest on counts that clash."]
  expect_answer(text, "How many had no shelter?", "340 had no shelter")
}

test "a group that's each site's total can be asked about" {
  text = "# A\nThe camp hosts 400 IDPs. 90 were ill.\n# B\n300 IDPs. 10 were ill.\n# Total\n"
  expect_answer(text, "How many IDPs were ill?", "100 IDPs were ill")
}

expect replies("{north}{north}# Total\nHow many people were there?")[0]
  == "Nothing is added while two sites have the same name."
