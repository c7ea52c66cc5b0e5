import test_tabs { css, open_tab, wait }
import ./examples { Example }
import ./visits { open_with, rows, write }

with test_tabs

test "an inserted answer and each burst of typing can be undone" {
  set_time_limit(120s)
  tab = open_tab("/")
  expect tab.is_disabled("Undo")
  tab.click("Insert answer")
  answered = tab.value("Narrative")
  tab.type("Narrative", "9")
  write(tab, "9 people")
  tab.press("ctrl+z")
  expect tab.value("Narrative") == answered
  tab.click("Undo")
  expect tab.value("Narrative") == Example.first_visit.text and tab.is_disabled("Undo")
  tab.click("Redo")
  tab.press_in("Narrative", "ctrl+shift+z")
  expect rows(tab) == ["people 9"] and tab.is_disabled("Redo")
}

test "an example replaces the writer's own report only if she agrees" {
  set_time_limit(120s)
  tab = open_with("9 people")
  tab.click("Start from")
  tab.click("A report with mistakes")
  tab.click("Cancel")
  expect tab.value("Narrative") == "9 people"

  tab.click("Start from")
  tab.click("A report with mistakes")
  tab.click("Replace")
  expect tab.texts(css(".reason")) == [
    "310 children + 180 women + 150 men = 640, which is 40 more than the 600 people.",
    "52 injured people who needed surgery is 7 more than the 45 injured people.",
  ]
  expect tab.count(css(".excess")) == 2
  tab.click("Undo")
  expect tab.value("Narrative") == "9 people"
}

test "the other examples say what they should" {
  set_time_limit(120s)
  tab = open_tab("/")
  tab.click("Start from")
  tab.click("Households and people")
  expect tab.texts(css(".proposal")) == [
    "It follows that between 36 and 96 households were female-headed and had no latrine.",
    "It follows that an estimated 499 to 584 people had a disability or lived in female-headed households, at 5.2 people per household.",
  ]

  tab.click("Start from")
  tab.click("Two sites after a flood")
  expect tab.count(css(".note")) == 0 and rows(tab).has("not vaccinated 186–190")
  tab.click("Hill camp")
  expect rows(tab).has("all others ≈ 40")
}

test "the example of a summary opens on its sums, and has one to put right" {
  set_time_limit(120s)
  tab = open_tab("/")
  tab.click("Start from")
  tab.click("Three sites and a summary")
  expect rows(tab)[..2] == ["people 880", "children 390"]
  expect tab.texts(css(".proposal"))
    == ["880 people", "It follows that between 540 and 700 people were children or had no shelter."]
}

test "the report can be copied and downloaded" {
  set_time_limit(120s)
  tab = open_with("9 people")
  tab.click("Copy the report")
  expect tab.copied() == "9 people" and tab.is_visible("Copied.")
  tab.click("Download the report")
  expect tab.downloads().map(file => file.text()) == ["9 people"]
}

test "two tabs share the report, and Undo in one can't erase the other's work" {
  set_time_limit(120s)
  first = open_with("9 people")
  second = open_with("Ça: 12 people, of whom 5 were men")
  wait(1s)
  expect rows(first) == rows(second) and rows(first)[0] == "people 12"
  expect first.is_disabled("Undo")
}

test "every sample in the guide is understood" {
  set_time_limit(120s)
  tab = open_tab("/")
  tab.click("What can I write?")
  samples = tab.texts(css(".guide dd"))
  tab.click("Close")
  write(tab, "# North\n{samples.join("\n")}")
  expect tab.texts(css(".verdict")) == ["17 counts read, no clash found"]
  expect tab.has_text(css(".overview"), "Adds North.")
  expect tab.count(css(".passed-over")) == 0
  expect tab.texts(css(".proposal"))
    == ["It follows that 280 people were children or had no shelter."]
}
