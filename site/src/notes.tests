import test_tabs { css, open_tab, wait }
import ./testing/reports { brief }
import ./visits { open_with, rows, write }

with test_tabs

const question = "How many people were children or had no shelter?"
const answer = "It follows that between 230 and 320 people were children or had no shelter."

test "parts that outgrow their whole are flagged until they're corrected" {
  set_time_limit(120s)
  tab = open_with("{brief} There were 120 women and 80 men.")
  expect tab.texts(css(".reason"))
    == ["230 children + 120 women + 80 men = 430, which is 10 more than the 420 people."]
  expect tab.texts(css(".disputed .group-name")) == ["people", "children", "women", "men"]
  expect tab.texts(css(".verdict")) == ["6 counts read, 1 to look at"]
  expect rows(tab).has("had shelter ?")

  write(tab, "{brief} There were 110 women and 80 men.")
  expect tab.count(css(".note")) == 0 and rows(tab).has("had shelter 330")
  expect tab.texts(css(".verdict")) == ["6 counts read, no clash found"]
}

test "a question is replaced by its honest range" {
  set_time_limit(120s)
  tab = open_with("Café notes. {brief} {question} It rained.")
  tab.click("Insert answer")
  expect tab.value("Narrative") == "Café notes. {brief} {answer} It rained."
  expect tab.count(css(".note")) == 0 and tab.is_focused("Narrative")
}

test "Enter answers a question at once, and otherwise starts a line" {
  set_time_limit(120s)
  tab = open_tab("/")
  tab.type("Narrative", "{brief} {question}")
  tab.press("enter")
  expect tab.value("Narrative") == "{brief} {answer}"
  tab.press("enter")
  expect tab.value("Narrative") == "{brief} {answer}\n"
}

test "the example in README.md runs as it's shown" {
  set_time_limit(120s)
  tab = open_tab("/")
  tab.click("Start from")
  tab.click("A blank page")
  write(tab, "{brief} {question}")
  expect rows(tab).has("under five 60") and rows(tab).has("adults 190")
  tab.press("enter")
  expect tab.value("Narrative") == "{brief} {answer}"

  write(tab, "{brief.replace("60", "260")} {answer}")
  expect tab.texts(css(".disputed .group-name")) == ["children", "under five"]
}

test "an answer uses the text as it is, even if the note hasn't caught up" {
  set_time_limit(120s)
  tab = open_with("{brief} {question}")
  changed = brief.replace("90 people", "100 people")
  tab.type("Narrative", "{changed} {question}")
  tab.click("Insert answer")
  expect tab.value("Narrative") == "{changed} {answer.replace("320", "330")}"
}

test "an inserted answer is flagged when the counts change" {
  set_time_limit(120s)
  tab = open_with("{brief} {answer} 40 of the children had no shelter.")
  expect tab.texts(css(".note h3")) == ["This no longer follows"]
  tab.click("Update")
  expect tab.value("Narrative")
    .contains("It follows that 280 people were children or had no shelter.")
}

test "mixing households with people waits for a household size" {
  set_time_limit(120s)
  text = "{brief} 30 households had no latrine. How many were children or had no latrine?"
  tab = open_with(text)
  expect tab.has_text(css(".note"), "State one household size")
    and not tab.is_visible("Insert answer")

  write(tab, "{text} Household size was 5.")
  expect tab.texts(css(".proposal")) == [
    "It follows that an estimated 230 to 380 were children or had no latrine, at 5 people per household.",
  ]
  expect tab.texts(css(".reason")) == [
    "30 households × 5 people per household ≈ 150 people",
    "At least the 230 children",
    "At most 380: 230 children + 150 people in those households",
  ]

  write(tab, "{text} Household size was 5. Family size was 6.")
  expect tab.texts(css(".note h3")) == ["Impossible count", "Can't answer yet"]
}

test "numbers that weren't counted are listed" {
  set_time_limit(120s)
  tab = open_with("We counted 9 people. There are 2 wells. -3 people were ill.")
  expect tab.texts(css(".passed-over")) == ["Not read as a head count: “2 wells”"]
  expect tab.texts(css(".reason")) == [
    "Write a count as a whole number, zero or more, or a share as at most 100%, with no exceptions.",
  ]
}

test "a double click inserts one answer" {
  set_time_limit(120s)
  tab = open_with("{brief} {question} {question}")
  tab.double_click(css(".note:first-of-type .primary"))
  expect tab.value("Narrative") == "{brief} {answer} {question}"
}

test "an estimate is flagged when its household size changes, even if its figure doesn't" {
  set_time_limit(120s)
  tab = open_with(
    "2 households fled. Household size was 5.1. It follows that an estimated 10 people fled, at 5 people per household."
  )
  expect tab.texts(css(".proposal"))
    == ["It follows that an estimated 10 people fled, at 5.1 people per household."]
}

test "a note's quotation takes the caret to its count" {
  set_time_limit(120s)
  tab = open_with("Café: 5 people. 6 were ill.")
  tab.click(css(".quote"))
  tab.press("x")
  expect tab.value("Narrative") == "Café: 5 people. x6 were ill."
}

test "lists are shown and answered as they were meant, and an unclear one gets advice" {
  set_time_limit(120s)
  report = "{brief} 40 people were injured, 25 men and 15 women."
  wording = "people were children, had no shelter or were injured"
  tab = open_with("{report} It follows that between 40 and 130 {wording}.")
  expect rows(tab)[7..] == ["injured 40", "men 25", "women 15", "not injured 380"]
  expect tab.texts(css(".note h3")) == ["This no longer follows"]
  tab.click("Update")
  expect tab.value("Narrative") == "{report} It follows that between 270 and 360 {wording}."

  write(tab, "{report} How many were children, injured? 9 men and 5 boys fled, 3 refugees.")
  expect tab.texts(css(".note h3")) == ["Can't answer yet", "Left out of the counts"]
  expect tab.texts(css(".reason"))[0].contains("Give each group its own verb")
}

test "a percentage or a household count that doesn't fit gets a note, and no row is marked" {
  set_time_limit(120s)
  tab = open_with("The camp hosts 420 IDPs in 500 households, of whom 230 (75%) were children.")
  expect rows(tab) == ["people 420", "children 230", "adults 190", "households 500"]
  expect tab.texts(css(".quote")) == ["“500 households”", "“230 (75%)”"]
  expect tab.texts(css(".reason")) == [
    "There are more households than people: 500 against 420. Were they swapped?",
    "Among the people, 230 of 420 is 55%.",
  ]
  expect tab.texts(css(".verdict")) == ["3 counts read, 2 to look at"]
  expect tab.count(css(".disputed")) == 0
}

test "impossible shares are marked in the tree, and a loosened count says why it's a range" {
  set_time_limit(120s)
  tab = open_with(
    "About 400 people. 100 to 200 were children. 60% of the children were girls and 60% were boys."
  )
  expect rows(tab)
    == ["people ≈ 360–440", "children 100–200", "girls ?", "boys ?", "adults ≈ 160–340"]
  expect tab.texts(css(".disputed .group-name")) == ["girls", "boys"]
  tab.click(css(".group-name", text: "people"))
  expect tab.has_text(css(".details"), "between 360 and 440, within a tenth of the rough figure")
}

test "the displaced and labelled figures are shown as groups, with their parts in brackets" {
  set_time_limit(120s)
  tab = open_with("Displaced: 300, injured: 40 (men: 25, women: 15), missing: 12.")
  expect rows(tab) == [
    "people 300+", "displaced 300", "injured 40", "men 25", "women 15", "not injured 260+",
    "missing 12", "not missing 288+",
  ]
  expect tab.texts(css(".verdict")) == ["5 counts read, no clash found"]
}

test "a wish is listed, and a share that could be anyone's gets a note until it says whose" {
  set_time_limit(120s)
  text = "We counted 420 people. We screened 50 children. 40% were malnourished. "
    + "20 households had a latrine and 60 did not. Ensure that all people have shelter."
  tab = open_with(text)
  expect tab.texts(css(".note h3")) == ["Left out of the counts"]
  expect tab.texts(css(".quote")) == ["“40% were malnourished”"]
  expect tab.has_text(css(".reason"), "“40% of them”")
  expect tab.texts(css(".passed-over")) == ["Not read as a head count: “all people have shelter”"]
  expect rows(tab).has("households 80") and rows(tab).all(it => not it.contains("malnourished"))

  write(tab, text.replace("40%", "40% of them"))
  expect rows(tab).has("malnourished 20")
  expect tab.texts(css(".verdict")) == ["5 counts read, no clash found"]
}

test "a label is said of its count, or else the count gets a note until it's a sentence" {
  set_time_limit(120s)
  text = "We counted 420 people. 230 were children. Vaccinated: 100 children. Measles: 12 children."
  tab = open_with(text)
  expect rows(tab)
    == ["people 420", "children 230", "vaccinated 100", "not vaccinated 130", "adults 190"]
  expect tab.texts(css(".note h3")) == ["Left out of the counts"]
  expect tab.texts(css(".quote")) == ["“12 children”"]
  expect tab.has_text(css(".reason"), "“12 children had measles.”")

  write(tab, text.replace("Measles: 12 children", "12 children had measles"))
  expect rows(tab).has("had measles 12")
  expect tab.texts(css(".verdict")) == ["4 counts read, no clash found"]
}
