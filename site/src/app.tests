import test_tabs { css, open_tab }
import ./examples { Example }
import ./visits { open_with, rows, write }

with test_tabs

test "the first screen shows the example's structure, with its remainders" {
  set_time_limit(120s)
  tab = open_tab("/")
  expect rows(tab) == [
    "people 420", "children 230", "under five 60", "aged 5 to 17 170", "adults 190",
    "had no shelter 90", "had shelter 330", "households 80", "had no latrine 30",
    "had a latrine 50",
  ]
  expect tab.texts(css("[aria-level='3'] .group-name")) == ["under five", "aged 5 to 17"]
  expect tab.texts(css(".overlapping .group-name")) == ["had no shelter"]
}

test "the structure follows the text, which outlasts a reload" {
  set_time_limit(120s)
  tab = open_with("We counted 200 people, of whom 50 were ill.")
  write(tab, "We counted 200 people, of whom 50 were ill. 20 of the ill were girls.")
  expected: List<Text> = ["people 200", "ill 50", "girls 20", "not girls 30", "not ill 150"]
  expect rows(tab) == expected
  tab.reload()
  expect rows(tab) == expected
}

test "a bar is drawn to scale" {
  set_time_limit(120s)
  tab = open_with("We counted 200 people, of whom 50 were ill.")
  expect tab.attribute(css(".group-remainder .certain"), "style") == "left: 25%; width: 75%;"
}

test "an empty report says what to write" {
  set_time_limit(120s)
  tab = open_with("")
  expect rows(tab) == [] and tab.has_text(css(".empty"), "No head counts yet")
}

test "a remainder shows its working, and lights up the counts that it comes from" {
  set_time_limit(120s)
  tab = open_tab("/")
  tab.click(css(".group-name", text: "aged 5 to 17"))
  expect tab.texts(css(".details dt")) == ["Count", "Inside", "Can't overlap", "May overlap"]
  expect tab.texts(css(".details dd")) == [
    "170 = 230 children − 60 children under five",
    "children",
    "children under five",
    "people with no shelter",
  ]
  expect tab.texts(css("mark.chosen"))
    == ["230 were children", "60 of the children were under five"]

  write(tab, "We counted 9 people.")
  expect tab.count(css(".details")) == 0
}

test "each site has its own structure, and the one at the caret is shown" {
  set_time_limit(120s)
  tab = open_with("# Béré\n100 people.\n# Otash\n50 people, of whom 9 were ill")
  expect rows(tab) == ["people 50", "ill 9", "not ill 41"]
  expect tab.texts(css(".details h3")) == ["Ill people"]
  tab.click("Béré")
  expect rows(tab) == ["people 100"]
  tab.click("Otash")
  write(tab, "7 people.")
  expect rows(tab) == ["people 7"]
}

test "the page fits a phone, and the highlights lie under the text" {
  set_time_limit(120s)
  tab = open_with(Example.households.text)
  tab.resize(360, 700)
  expect not tab.overflows_horizontally(css("html"))
  expect tab.bounding_box(css(".highlights")) == tab.bounding_box(css("textarea"))

  labels = tab.bounding_boxes(css(".group-label"))
  for at in 1..labels.size { expect not labels[at].overlaps(labels[at - 1]) }
}

test "clicking and typing at random breaks nothing" {
  set_time_limit(120s)
  tab = open_with(Example.two_sites.text)
  tab.run_random_steps(60)
}

test "typing on a phone doesn't scroll away to the tree" {
  set_time_limit(120s)
  tab = open_tab("/")
  tab.resize(360, 400)
  write(tab, "200 people")
  top = tab.bounding_box(css("textarea")).y
  write(tab, "200 people. 50 were ill. 30 had fever")
  expect tab.texts(css(".group.current .group-name")) == ["had fever"]
  expect tab.bounding_box(css("textarea")).y == top and top > 0.0
}

test "a group that gains a part opens to show it" {
  set_time_limit(120s)
  tab = open_with("200 people. 50 were ill. The end")
  write(tab, "200 people. 50 were ill, including 9 men. The end")
  expect rows(tab).has("men 9")
}

test "an uncertain count's bar fades out at its upper bound" {
  set_time_limit(120s)
  tab = open_with("200 people. 50 to 70 were ill.")
  expect tab.attribute(css(".group-part .possible"), "style") == "left: 25%; width: 10%;"
}

test "a count has the same color in the text as in the tree" {
  set_time_limit(120s)
  tab = open_tab("/")
  expect tab.texts(css("mark.tint-2")) == ["90 people had no shelter"]
  expect tab.texts(css(".tint-2 .group-name")) == ["had no shelter", "had shelter"]
}

test "a remainder with no plain name is \"all others\" wherever it's shown" {
  set_time_limit(120s)
  tab = open_with("We counted 420 people, including 45 pregnant and lactating women.")
  expect rows(tab)[2] == "all others 375"
  expect tab.attribute(css(".group-remainder .group-name"), "title") == "all others"
  tab.click(css(".group-name", text: "all others"))
  expect tab.texts(css(".details h3")).map(it => it.lower_ascii()) == ["all others"]
}

test "rows that may overlap say so, unless an undisputed \"none\" parts them" {
  set_time_limit(120s)
  counts = "About 100 people. 50 were in tents. 20 were ill."
  tab = open_with(counts)
  expect tab.texts(css(".tag.overlap")) == ["may overlap"]

  parted = "{counts} None of those in tents were ill."
  write(tab, parted)
  expect tab.count(css(".tag.overlap")) == 0 and rows(tab).has("all others ≈ 30")

  write(tab, "{parted} 5 of those in tents were ill.")
  expect tab.texts(css(".overlapping .group-name")) == ["ill"]
  expect tab.texts(css(".tag.overlap")) == ["may overlap"] and rows(tab).has("not ill ≈ 70–90")
}
