// What the page shows of the dates in headings.
import test_tabs { css }
import ./assessment/reports { dated_sites }
import ./visits { open_with, rows, write }

with test_tabs

test "a tab shows the name, and then the date as it was written" {
  set_time_limit(120s)
  tab = open_with(dated_sites)
  expect tab.texts(css("[role=tab]")) == ["North 3 March 2026", "South 4 Mar", "All sites"]
  expect tab.texts(css(".tab-date")) == ["3 March 2026", "4 Mar"]
  expect tab.count(css(".note")) == 0

  write(tab, dated_sites.replace("All sites", "All sites (2026-03-10)") + "We counted 700 people.")
  expect tab.texts(css("[role=tab]")).last() == "All sites 2026-03-10"
  tab.click("Update")
  expect tab.value("Narrative").ends_with("# All sites (2026-03-10)\nWe counted 720 people.")
}

test "a dated part is skipped by name, and a day that doesn't exist is marked" {
  set_time_limit(120s)
  background = "# Background (1 MARCH)\nAbout 5,000 people were displaced by the flood.\n"
  tab = open_with(background + dated_sites.replace("3 March", "31 April"))
  expect tab.texts(css(".overview b")) == ["North and South", "Background"]
  expect tab.texts(css(".tab-date")) == ["31 April 2026", "4 Mar"] and rows(tab)[0] == "people 720"
  expect tab.texts(css(".note .reason")) == ["There's no such day as 31 April 2026."]
  expect tab.texts(css(".mark-warning")) == ["(31 April 2026)"]
}
