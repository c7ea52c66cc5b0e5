import ../testing/reports { dated_sites, north, south, summary_of, two_sites }

// The lines of the copy, with a bar for each tab.
fn copied(text: Str) -> List<Text> {
  sheet = sheet_of(summary_of(text)) else panic("nothing is added")
  sheet.tab_separated().lines().map(line => line.replace("\t", "|"))
}

expect copied(two_sites) == [
  "Group|North|South|All sites",
  "people|420|300|720",
  "children|230|100|330",
  "adults|190|200|390",
  "people with no shelter (may overlap)|90|250|340",
  "people who had shelter (may overlap)|330|50|380",
  "injured people (may overlap)|40|0 to 300|40 to 340",
  "people who were not injured (may overlap)|380|0 to 300|380 to 680",
]

expect copied("# Total\n{south}{north}")[..2]
  == ["Group|South|North|All sites", "people|300|420|720"]

test "estimates and withheld figures are marked, and a number has no commas" {
  text = "{north.replace("420", "about 4,200")}{south}250 of the children were under five.\n# Total"
  expect copied(text)[1..3]
    == ["people|4200 (estimate)|300|4500 (estimate)", "children|230|withheld|withheld"]
}

test "each row has a name that stands alone" {
  text = "# A\n90 people. 9 were ill. 50 were children: 5 girls under five and 7 boys under five. 8 households. 3 had no latrine.\n# B\n7 children.\n# Total"
  expect copied(text)[1..] == [
    "people|90|7 or more|97 or more",
    "ill people|9|0 or more|9 or more",
    "people who were not ill|81|0 or more|81 or more",
    "children (may overlap)|50|7|57",
    "girls under five (may overlap)|5|0 to 7|5 to 12",
    "boys under five (may overlap)|7|0 to 7|7 to 14",
    "children aged 5 to 17 (may overlap)|38|0 to 7|38 to 45",
    "adults (may overlap)|40|0 or more|40 or more",
    "households|8|0 or more|8 or more",
    "households with no latrine|3|0 or more|3 or more",
    "households that had a latrine|5|0 or more|5 or more",
  ]
  expect copied("# A\n90 people. 9 were ill. 20 were women and 30 were boys.\n# Total").last()
    == "people other than women and boys (may overlap)|40|40"
}

test "a site's name can't become a formula, or shift the columns" {
  copy_of = (sheet_of(summary_of("# =1+1\n9 people.\n# A\tB\n5 people.\n# Total"))
    else panic("no sheet")).tab_separated()
  expect copy_of.contains("'=1+1") and clipboard_text.read(copy_of).all(it => it.size == 4)
}

expect sheet_of(summary_of("{north}{north}# Total")) is none

test "the sites' dates have the first row, and the summary's has no cell" {
  ending = each("All sites", "All sites (2026-03-10)\nWe counted 700 people.")
  expect copied(dated_sites.replace("All sites", ending))[..3]
    == ["Group|North|South|All sites", "Date|3 March 2026|4 Mar|", "people|420|300|720"]
}

test "a site with no date has an empty cell" {
  text = dated_sites.replace("# All sites", "# East (Zone 2)\nWe counted 80 people.\n# All sites")
  expect copied(text)[..3] == [
    "Group|North|South|East (Zone 2)|All sites",
    "Date|3 March 2026|4 Mar||",
    "people|420|300|80|800",
  ]
  expect copied(dated_sites.replace(" (3 March 2026)", ""))[1] == "Date||4 Mar|"
}

test "there's no such row unless a site that's added has a date" {
  undated = dated_sites.replace(" (3 March 2026)", "").replace(" (4 Mar)", "")
  expect copied(undated)[..2] == ["Group|North|South|All sites", "people|420|300|720"]

  others = "# Background (1 Mar)\n9 people.\n# West (2 Mar)\nWe were turned back.\n"
  expect copied(others + undated.replace("All sites", "All sites (9 Mar)")) == copied(undated)
}

type Form = undated | long | short | numeric

// The day may be one that doesn't exist.
data Visited { form: Form, day: u8 }

fn Visited.date(self) -> Text {
  match @form {
    :undated => ""
    :long => "{@day % 40} February 2026"
    :short => "{@day % 40} MAY"
    :numeric => "2026-04-{(@day % 40).zero_pad(2)}"
  }
}

test "dates on any of a report's headings change nothing in the copy but that row" (
  visits: [Visited; 6],
) {
  set_time_limit(120s)
  var text =
    "# Context\n5,000 people.\n{north}## Needs\n9 were ill.\n{south}# Health\n7 people.\n# Total\n"
  var expected = copied(text)
  for at, name in ["North", "South", "Context", "Needs", "Health", "Total"] {
    if visits[at].form != :undated { text = text.replace(name, "{name} ({visits[at].date()})") }
  }

  if visits[..2].any(it => it.form != :undated) {
    expected.insert(1, "Date|{visits[0].date()}|{visits[1].date()}|")
  }

  expect copied(text) == expected
}
