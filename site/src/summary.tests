import test_tabs { css }
import ./testing/reports { north, south, two_sites }
import ./visits { open_with, rows, write }

with test_tabs

test "the summary says what it adds, and a row's working gives each site's part" {
  set_time_limit(120s)
  tab = open_with("{north}# Methods\nWe walked through each site.\n{south}# All sites\n")
  expect tab.texts(css("[role=tab]")) == ["North", "South", "All sites"]
  expect tab.texts(css(".overview p")) == [
    "Adds North and South. The sites are taken to be separate places, with nobody counted at two.",
    "Skips Methods, where no count was read.",
  ]
  expect rows(tab) == [
    "people 720", "children 330", "adults 390", "had no shelter 340", "had shelter 380",
    "injured 40–340", "not injured 380–680",
  ]
  expect tab.texts(css(".overlapping .group-name")) == ["had no shelter", "injured"]

  tab.click(css(".group-part:has([title='injured people']) .group-name"))
  expect tab.texts(css(".details dd p"))
    == ["North: 40", "South: silent, and its other counts allow 0 to 300"]
  expect tab.texts(css("mark.chosen")) == ["40 people were injured", "300 people"]
}

test "a withheld sum names the site whose counts clash" {
  set_time_limit(120s)
  tab = open_with("{north}250 of the children were under five.\n{south}# All sites\n")
  expect rows(tab)[..2] == ["people 720", "children ?"]
  expect tab.texts(css(".withholding"))
    == ["Counts clash at North, so the sums that need them are withheld."]
  tab.click(css(".group-name", text: "adults"))
  expect tab.texts(css(".details dd p"))
    == ["North: withheld, as it would rest on counts that clash", "South: 200"]
}

test "two sites of one name give no rows, and a note" {
  set_time_limit(120s)
  tab = open_with(two_sites.replace("South", "north"))
  expect rows(tab) == [] and tab.count(css(".empty")) == 0
  expect tab.texts(css(".note h3")) == ["Nothing is added"]
  expect tab.texts(css(".quote")) == ["“# north”"]
}

test "the caret shows the section that its text belongs to" {
  set_time_limit(120s)
  tab = open_with("## Total\n## A\n9 people.\n### Health\n5 were ill.")
  expect tab.texts(css("[role=tab][aria-selected=true]")) == ["A"]
  for ending in ["# Annex\nThanks.", "## Methods\nWe walked."] {
    tab.click("A")
    write(tab, "## Total\n## A\n9 people.\n{ending}")
    expect tab.texts(css("[role=tab][aria-selected=true]")) == ["Total"]
  }
}

test "without its heading there's no summary" {
  set_time_limit(120s)
  tab = open_with("{north}{south}# Methods")
  expect tab.texts(css("[role=tab]")) == ["North", "South", "Methods"]
  expect tab.count(css(".overview")) == 0
}

test "two picked groups are added to the summary, and updated when a site changes" {
  set_time_limit(120s)
  tab = open_with("# All sites\n{north}{south}")
  tab.click("All sites")
  expect tab.texts(css("figcaption"))
    == ["Fewest: 480, with 190 in both", "Most: 620, with 50 in both"]
  tab.click("Add to the report")
  answer = "It follows that between 480 and 620 people were children or had no shelter."
  expect tab.value("Narrative") == "# All sites\n\n{answer}\n{north}{south}"

  write(tab, tab.value("Narrative").replace("250", "260"))
  tab.click("Update")
  expect tab.value("Narrative").contains(answer.replace("480", "490"))
}

test "the sum is put in for a count that's off, even one that has a second note" {
  set_time_limit(120s)
  tab = open_with("{two_sites}There were 720 people. Across both sites, we counted 700 people.")
  expect tab.texts(css(".note h3")) == ["Impossible count", "Doesn't add up"]
  expect tab.texts(css(".proposal")) == ["720 people"] and rows(tab)[0] == "people 720"
  tab.click("Update")
  expect tab.value("Narrative").ends_with("Across both sites, we counted 720 people.")
  expect tab.texts(css(".verdict")) == ["9 counts read, no clash found"]
}

test "the table sets the rows against the sites, fits a phone, and can be copied" {
  set_time_limit(120s)
  tab = open_with(two_sites)
  expect tab.texts(css(".by-site th")) == ["Group", "North", "South", "All sites"]
  expect tab.texts(css(".by-site tbody tr:nth-child(6) td"))
    == ["injured people may overlap", "40", "0–300", "40–340"]

  tab.click("Copy the table")
  lines = (tab.copied() else "").lines().map(line => Text(line))
  expect lines.has("children\t230\t100\t330")
  expect lines.has("injured people (may overlap)\t40\t0 to 300\t40 to 340")

  tab.resize(360, 700)
  expect not tab.overflows_horizontally(css("html"))
  expect tab.bounding_boxes(css(".by-site td")).all(box => box.x + box.width <= 360.0)
  tab.click("North")
  expect tab.count(css(".by-site")) == 0
}

test "a report's parts are skipped or checked, and the guide lists their headings" {
  set_time_limit(120s)
  tab = open_with(
    "# Background\nAbout 5,000 people were displaced by the flood.\n{two_sites}# PRIORITY NEEDS:\n300 people have no shelter."
  )
  expect tab.texts(css("[role=tab]")) == ["North", "South", "All sites"]
  expect tab.texts(css(".overview p"))[1..]
    == ["Skips Background, whose counts are neither added nor set against the sums."]
  expect rows(tab)[0] == "people 720"
  expect tab.texts(css(".proposal")) == ["340 people have no shelter"]

  tab.click("What can I write?")
  guide = tab.texts(css(".guide li")).join(" ")
  expect guide.contains("Methodology, Limitation and Annex")
    and guide.contains("WASH, Food security")
}

test "a false count for one site has no Update, and a topic that's added has a note" {
  set_time_limit(120s)
  tab = open_with(
    "{two_sites}In South, 200 people had no shelter.\n# Sanitation\n50 people were ill."
  )
  expect tab.texts(css(".note h3")) == ["Doesn't add up", "Taken for a place"]
  expect tab.texts(css(".note-off_the_sum .reason")) == [
    "That's at least 140 fewer than the sites' 340 or more.",
    "That's 50 fewer than South's 250.",
  ]
  expect tab.count(css(".note button.primary")) == 0
  expect tab.texts(css(".mark-warning")) == ["# Sanitation"]
}
