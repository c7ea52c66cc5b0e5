import ../testing/reports { brief, group_named, people_in }

fn count(text: Str, wording: Str) -> Text {
  figure = people_in(text).figure(group_named(wording)) else return "withheld"
  (if figure.is_rough { "about " } else { "" }) + figure.measure.range.in_figures()
}

expect count(brief, "adults") == "190"
expect count(brief, "were children or had no shelter") == "230–320"

expect count("{brief} 25 of the under-fives had no shelter.", "were children or had no shelter")
  == "230–295"

expect count("{brief} 40 children had no shelter.", "were children or had no shelter") == "280"

expect count("{brief} No children were without shelter.", "were children or had no shelter")
  == "320"

expect count(
  "{brief} All of those without shelter were children.",
  "were children or had no shelter",
) == "230"

expect count("{brief} 30 households had no shelter.", "had no shelter") == "90"

expect count("{brief} 40% of the children were ill.", "ill children") == "91–93"
expect count("55% were children. We counted 1,000 people.", "adults") == "445–455"
expect count("About 400 people, including 230 children.", "adults") == "about 170"
expect count("About 400 people, including 230 children.", "children") == "230"
expect count("About 400 people. 50% were ill.", "were ill") == "about 198–202"

test "nothing is derived from counts that clash, and the rest still is" {
  text = "{brief} 250 of the children were ill."
  expect count(text, "adults") == "withheld"
  expect count(text, "had shelter") == "330"
}

test "a count that's repeated is weighed once, and still clashes with another" {
  text = "5 men. ".repeat(1400)
  expect people_in(text).ledger.facts.size == 2 and count(text, "men") == "5"
  expect people_in("5 men. 5 men. 6 men. 6 men.").entries.map(it => it.conflict is none)
    == [true, true, false, false]
}

test "a share of a share comes to the same, in whatever order they're written" {
  var shares: List<Text> = ["Half of the people were children.", "Half of the children were girls."]
  if each(false, true) { shares.reverse() }
  shares.insert(each(0..3), "Half of the girls were ill.")
  text = "{shares.join(" ")} We counted 800 people."
  expect count(text, "ill girls") == "about 100"
  expect people_in("{text} 150 girls were ill.").entries.any(it => it.conflict is not none)
}

test "a clash with a share puts the count of its whole in doubt too" {
  // A total of 140 would settle it.
  text = "We counted 100 people. 30 were children. 50% were ill. 70 were ill."
  expect count(text, "adults") == "withheld"
  expect count(text, "children") == "30"
}
