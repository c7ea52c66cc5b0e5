// The parts of a report that aren't places, such as its methods and its conclusion.
import ./reports { rows_at, summary_of, two_sites }
import ./sites { assess }

// Each note in the report, with what it offers.
fn notes_in(text: Str) -> List<Text> {
  assess(text).flat_map(site => site.findings).map(it => {
    "{it.topic.name}: {it.reasons.first() else ""}{it.replacement.map(words => " → {words}") else ""}"
  })
}

fn notes_after(ending: Str) -> List<Text> {
  expect rows_at(summary_of(two_sites + ending)) == rows_at(summary_of(two_sites))
  notes_in(two_sites + ending)
}

test notes_after {
  "# Conclusion\nWe counted 720 people, of whom 340 had no shelter."    => []
  "# PRIORITY NEEDS:\n300 people have no shelter."                      => ["off_the_sum: That's 40 fewer than the sites' 340. → 340 people have no shelter"]
  "# Methodology\nWe surveyed 60 households and interviewed 12 people." => []
  "# Background\nAbout 5,000 people were displaced by the flood."       => []
}

test "a report on one camp isn't added up" {
  text = "# Summary\nWe counted 420 people.\n# Health\n40 people were injured.\n# Shelter\n90 people had no shelter."
  expect assess(text).map(site => rows_at(site)) == [
    ["people 420"],
    ["people 40+", "people > injured 40"],
    ["people 90+", "people > had no shelter 90"],
  ]
  expect notes_in(text) == []
}
