// What the page shows of the dates in headings.
import test_tabs { css }
import ./testing/reports { dated_sites }
import ./visits { open_with, rows, write }

with test_tabs

test "a tab shows the name, and then the date as it was written" {
  set_time_limit(120s)
  tab = open_with(dated_sites)
  expect tab.texts(css("[role=tab]")) == ["North 3 March 2026", "South 4 Mar", "All sites"]
  expect tab.texts(css(".tab-date")) == ["3 March 2026", "4 Mar"]
  expect tab.count(css(".note")) == 0

  write(tab, dated_sites.replace("All sites", "All sites (2026-03-10)") + "We counted 700 people.")
  expect tab.texts(css("[role=tab]")).last() == "All sites 2026-03-10"
  tab.resize(360, 700)
  expect tab.bounding_boxes(css("[role=tab]"))
    .all(box => 0.0 <= box.x and box.x + box.width <= 360.0)
  tab.click("Update")
  expect tab.value("Narrative").ends_with("# All sites (2026-03-10)\nWe counted 720 people.")
}

test "a dated part is skipped by name, and a day that doesn't exist is marked" {
  set_time_limit(120s)
  background = "# Background (1 MARCH)\nAbout 5,000 people were displaced by the flood.\n"
  tab = open_with(background + dated_sites.replace("3 March", "31 April"))
  expect tab.texts(css(".overview b")) == ["North and South", "Background"]
  expect tab.texts(css(".tab-date")) == ["31 April 2026", "4 Mar"] and rows(tab)[0] == "people 720"
  expect tab.texts(css(".note .reason")) == ["There's no such day as 31 April 2026."]
  expect tab.texts(css(".mark-warning")) == ["(31 April 2026)"]
}

test "the table and its copy begin with the dates, and a phone's card has just the dated sites" {
  set_time_limit(120s)
  tab = open_with(
    dated_sites.replace("# All sites", "# East (Zone 2)\nWe counted 80 people.\n# All sites")
  )
  first_row = css(".by-site tbody tr:first-child td")
  expect tab.texts(css(".by-site th")) == ["Group", "North", "South", "East (Zone 2)", "All sites"]
  expect tab.texts(first_row) == ["Date", "3 March 2026", "4 Mar", "", ""]
  expect tab.bounding_boxes(first_row).map(box => box.x)
    == tab.bounding_boxes(css(".by-site th")).map(box => box.x)

  tab.click("Copy the table")
  expect (tab.copied() else "").lines()[1] == "Date\t3 March 2026\t4 Mar\t\t"

  tab.resize(360, 700)
  expect not tab.overflows_horizontally(css("html"))
  expect tab.bounding_boxes(first_row).all(box => box.x + box.width <= 360.0)
  expect tab.bounding_boxes(first_row).count(box => box.height > 0.0) == 3
}

test "the guide says how to write a date, and its sample has one" {
  set_time_limit(120s)
  tab = open_with(dated_sites)
  tab.click("What can I write?")
  expect tab.texts(css(".guide li")).any(it => it.contains("“4 Mar 2026” or “2026-03-04”"))
  sample = tab.texts(css(".guide dd")).first_where(it => it.starts_with("# Riverside"))
    else panic("no sample")
  tab.click("Close")
  write(tab, "# North\n{sample}")
  expect tab.texts(css(".tab-date")) == ["4 March 2026"]
}
