// Reports whose headings give the dates of the visits.
import ../testing/reports { dated_sites, notes_in, rows_at, summary_of }
import ./sites { assess }

fn total_of(text: Str) -> Text { rows_at(summary_of(text))[0] }

test "dated sites are added up with no note" {
  expect notes_in(dated_sites) == []
  expect rows_at(summary_of(dated_sites)) == [
    "people 720",
    "people > children 330",
    "people > adults 390",
    "people > had no shelter 340",
    "people > had shelter 380",
  ]
}

test "the summary may name a dated site without its date" {
  expect notes_in("{dated_sites}Needs are highest in South, where 250 people have no shelter.")
    == []
  expect notes_in("{dated_sites}In South, 200 people had no shelter.")
    == ["off_the_sum: That's 140 fewer than the sites' 340. | That's 50 fewer than South's 250."]
}

test "the summary's heading may be dated" {
  text = dated_sites.replace("All sites", "All sites (2026-03-10)") + "We counted 700 people."
  expect notes_in(text)
    == ["off_the_sum: That's 20 fewer than the sites' 720. | North: 420 | South: 300 → 720 people"]
}

test "so may those of the report's other parts" {
  text = "# Background (1 MARCH)\nAbout 5,000 people were displaced by the flood.\n{dated_sites}"
  expect summary_of(text).summary?.skipped.map(it => it.name) == ["Background"]
  expect total_of(text) == "people 720" and notes_in(text) == []

  concluded = "{dated_sites}# Conclusions (9 Mar):\nWe counted 720 people."
  expect total_of(concluded) == "people 720" and notes_in(concluded) == []
}

test "two visits to one site aren't added" {
  text = dated_sites.replace("North (3 March 2026)", each("South (3 March 2026)", "south"))
  expect rows_at(summary_of(text)) == []
  expect summary_of(text).findings.map(it => it.topic.name) == ["not_added"]
}

test "nor are they if one heading has a closing colon" {
  (first, second) = each(("North (3 March)", "North (10 March):"), ("North:", "North"))
  text = "# {first}\nWe counted 420 people.\n# {second}\nWe counted 450 people.\n# All sites"
  expect rows_at(summary_of(text)) == []
  expect notes_in(text) == notes_in(text.replace(":", "")) and notes_in(text).size == 1
}

test "a colon after any heading changes no figure and no note" (picks: [(u8, u8); 3]) {
  names: List<Text> = ["North", "north", "South", "Background", "Health", "All sites"]
  endings: List<Text> = ["", ":", " :", " (3 March):", ": (3 March)", ": (3 March) :", ": #"]
  sections = picks.map(((name, ending)) => {
    "# {names[name % names.size]}{endings[ending % endings.size]}\nWe counted 9 people.\n"
  })

  text = "{sections.join("")}# East\nWe counted 5 people.\n# Total"
  plain = text.replace(":", "")
  expect (text, rows_at(summary_of(text))) == (text, rows_at(summary_of(plain)))
  expect (text, assess(text).map(site => site.findings.map(it => it.topic)))
    == (text, assess(plain).map(site => site.findings.map(it => it.topic)))
}

test "a deeper heading's date isn't its site's" {
  text = "# A\n## Visit (4 Mar)\n9 people.\n# B (5 Mar)\n## Visit (6 Mar)\n5 people.\n# Total"
  expect assess(text).map(it => it.section.date else "") == ["", "5 Mar", ""]
}

test "a day that doesn't exist gets a note, and changes no figure" {
  date = each("31 April 2026", "29 February 2026", "30 FEB", "0 Mar", "2026-02-29", "2026-13-01")
  text = dated_sites.replace("3 March 2026", date)
  expect notes_in(text) == ["no_such_day: There's no such day as {date}."]
  expect assess(text)[0].findings[0].span.of(text) == "({date})"
  expect assess(text)[0].section.date == date and total_of(text) == "people 720"
  expect notes_in("{text}In North ({date}), 90 people had no shelter.") == notes_in(text)
}

test "a leap day gets none, with no year or in a leap year" {
  expect notes_in(dated_sites.replace("3 March 2026", each("29 February", "2028-02-29"))) == []
}

test "any heading gets that note, once" {
  text = each(
    "# North (31 April)",
    "{dated_sites}# Background (31 April)",
    "{dated_sites}# Health (31 April)",
    "{dated_sites}## Needs (31 April)",
    "# A\n## Visit (31 April)\n9 people.\n# Total",
    "# A\n9 people.\n# Total (31 April)",
  )
  expect notes_in(text) == ["no_such_day: There's no such day as 31 April."]
}
