// Counts that could be taken for a site's total.
import ../../assessment/sites { assess }
import ../../testing/populations {
  Home, HomeKind, Kind, homes_of, is_flagged, members_of, number_of,
}
import ../../testing/reports { notes_on, rows_of, summary_of }

test "people and their households both had no shelter" {
  text = "We counted 420 people in 80 households. 150 people in 30 households had no shelter."
  expect notes_on(text) == [] and assess(text)[0].counts.size is none
  expect rows_of(text) == [
    "people 420",
    "people > had no shelter 150",
    "people > had shelter 270",
    "households 80",
    "households > had no shelter 30",
    "households > had shelter 50",
  ]
}

test "those surveyed are a part of the site's total" {
  verb = each("surveyed", "assessed")
  text = "There are 240 households. We {verb} 60 households."
  expect notes_on(text) == [] and rows_of(text).has("households > not {verb} 180")
  expect notes_on(text.replace("60", "260"))
    == ["260 {verb} households is 20 more than the 240 households."]
}

test "those surveyed are the total if there's no other" {
  expect rows_of("We surveyed 60 households. 20 had no latrine.")
    == ["households 60", "households > had no latrine 20", "households > had a latrine 40"]
}

table Part | pattern: Str                         | rest: Str {
  plain    | "BOTH had no shelter."               | "had shelter"
  dated    | "Yesterday BOTH fled."               | "did not flee"
  summed   | "A total of BOTH lived in tents."    | "did not live in tents"
  reported | "We found that BOTH borrowed money." | "did not borrow money"
  surveyed | "We surveyed BOTH."                  | "not surveyed"
  assessed | "We assessed a total of BOTH."       | "not assessed"
}

data Split { part: u8, rest: u8 }

fn Split.total(self) -> Int { Int(@part) + @rest }

test "a part leaves each total as it is, and is flagged only if it outgrows one" (
  people: Split,
  households: Split,
  is_total_first: Bool,
) {
  part = each(Part.all)
  totals = "We counted {people.total()} people in {households.total()} households."
  report = if is_total_first { "{totals} {part.pattern}" } else { "{part.pattern} {totals}" }
  text = report.replace("BOTH", "{people.part} people in {households.part} households")
  totals_note = "There are more households than people: {households.total()} against "
    + "{people.total()}. Were they swapped?"
  expect notes_on(text) == if households.total() > people.total() { [totals_note] } else { [] }
  for (unit, split) in [("people", people), ("households", households)] {
    expect rows_of(text).has("{unit} {split.total()}")
    if split.part > 0 and split.rest > 0 {
      expect rows_of(text).has("{unit} > {part.rest} {split.rest}")
    }
  }

  expect is_flagged(report.replace("BOTH", "{people.total() + 1} people in 0 households"))
  expect is_flagged(report.replace("BOTH", "0 people in {households.total() + 1} households"))
}

test "those surveyed are a group if an earlier sentence has a count in their unit" {
  text = "600 households were displaced. We surveyed 60 households. 20 of them had no latrine."
  expect notes_on(text) == []
  expect rows_of(text) == [
    "households 600+",
    "households > displaced 600",
    "households > surveyed 60",
    "surveyed households > had no latrine 20",
    "surveyed households > had a latrine 40",
    "households > not surveyed 540+",
  ]
}

test "a later \"of the 60\" means the sample, even if an earlier group has that count too" {
  text = "60 households fled. We surveyed 60 households. Of the 60 households, 20 had no soap."
  expect rows_of(text)[0] == "households 60+"
}

table Sample  | pattern: Str {
  of_homes    | "We VERB HOMES."
  of_people   | "We VERB PEOPLE."
  of_both     | "We VERB a total of PEOPLE in HOMES."
  passive     | "PEOPLE in HOMES were VERB."
  of_children | "We VERB CHILDREN."
  echoed      | "We VERB HOMES. Of the HOMES, none fled."
}

test "a sample that follows other counts never limits its site, or the summary" (
  sampled: [Home; 2],
  others: [Home; 3],
  kinds: (HomeKind, Kind),
  is_assessed: Bool,
) {
  set_time_limit(120s)
  homes = sampled.map(it => it) + others.map(it => it)
  people = members_of(homes)
  sample = each(Sample.all).pattern
    .replace("VERB", if is_assessed { "assessed" } else { "surveyed" })
    .replace("HOMES", "{sampled.size} households")
    .replace("PEOPLE", "{members_of(sampled).size} people")
    .replace("CHILDREN", "{number_of(members_of(sampled), [:child])} children")
  report = "{homes_of(homes, [kinds.0]).size} households {kinds.0.predicate}. "
    + "{number_of(people, [kinds.1])} people {kinds.1.predicate}. {sample}"
  expect (report, notes_on(report)) == (report, [])

  truth = "There are {people.size} people in {homes.size} households. {number_of(people, [:child])} people were children."
  flags = summary_of("# Site\n{report}\n# Total\n{truth} {sample}").findings
  expect (report, flags.filter(it => it.topic != :unchecked)) == (report, [])
}
