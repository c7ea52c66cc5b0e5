import ../testing/populations { Kind }
import ../testing/reports { brief, people_in }

// Each row as "whole > label count", with "+" before a remainder and "~" before a possible overlap.
fn outline(text: Str) -> List<Text> {
  outline_of(people_in(text)).map(row => {
    sign = if row.kind == :remainder { "+" } else if row.position.may_overlap { "~" } else { "" }
    flag = if row.is_disputed { "!" } else { "" }
    "{row.position.parent else ""} > {sign}{row.label} {row.range()?.in_figures() else "?"}{flag}".trim()
  })
}

test "the brief has two breakdowns that may overlap" {
  expect outline(brief) == [
    "> people 420",
    "people > children 230",
    "children > under five 60",
    "children > +aged 5 to 17 170",
    "people > +adults 190",
    "people > ~had no shelter 90",
    "people > +had shelter 330",
  ]
  expect outline_of(people_in(brief)).map(row => row.position.start) == [0, 0, 0, 60, 230, 0, 90]
}

test "words that are known to nest do so in any order" {
  expect outline("20 infants, 100 women, 60 under five and 230 children.") == [
    "> people 330+",
    "people > women 100",
    "people > children 230",
    "children > under five 60",
    "people under five > infants 20",
    "people under five > +aged 1 to 4 40",
    "children > +aged 5 to 17 170",
  ]
}

test "a word nests under those that it implies, and under no others" {
  counts = "100 people. 50 were children. 40 were female. 30 were malnourished."
  expect outline("{counts} There were 9 orphans.").has("children > orphans 9")
  expect outline("{counts} There were 9 widows.").has("female people > widows 9")
  expect outline("{counts} There were 9 pupils.").has("people > ~pupils 9")
  expect outline("{counts} There were 9 severely malnourished people.")
    .has("malnourished people > severely malnourished 9")
}

test "a breakdown that adds up has no remainder" {
  expect outline("9 people: 4 adults and 5 children")
    == ["> people 9", "people > adults 4", "people > children 5"]
  expect outline("9 people: 1 woman and 5 children")[3] == "people > +men 3"
}

test "\"none\" parts two groups, and \"all\" nests them" {
  counts = "100 people. 50 were in tents. 20 were ill."
  expect outline(counts)[3] == "people > ~ill 20"
  expect outline("{counts} None of those in tents were ill.").has("people > +all others 30")
  expect outline("{counts} All of the ill were in tents.").has("people in tents > ill 20")
}

test "a group that's inside two others goes under the one that its sentence named" {
  counts = "100 people. 50 were children. 20 were ill."
  expect outline("{counts} 5 of the ill were children.").has("ill people > children 5")
  expect outline("{counts} 5 of the children were ill.").has("children > ill 5")
}

test "counts that clash are shown as written, with no remainder worked out" {
  expect outline("420 people, of whom 500 were children")
    == ["> people 420!", "people > children 500!", "people > +adults ?"]
}

test "a \"none\" or an \"all\" that's in dispute neither parts two groups nor nests them" {
  clash = each(
    "None of those in tents were ill. 5 of those in tents were ill.",
    "All of the ill were in tents. 5 of the ill were not in tents.",
  )
  rows = outline("100 people. 50 were in tents. 20 were ill. {clash}")
  expect rows.has("people > +not in tents 50") and rows.has("people > ~ill 20")
}

expect outline("It rained.") == []

expect outline("We counted 420 people, including 45 pregnant and lactating women")[2]
  == "people > +all others 375"

test "no remainder is named by a string of ands and ors" {
  (a, word, b) = (each(Kind.all), each("and", "or"), each(Kind.all))
  rows = outline_of(people_in("We counted 20 people. 5 people {a.predicate} {word} {b.predicate}."))
  for row in rows.filter(it => it.kind == :remainder) {
    expect not row.label.contains(" and ")
      and not row.label.replace(" or over", "").contains(" or ")
  }
}

test "parts that fill their whole leave no remainder, even when they clash" {
  clash = "All of the children were vaccinated. 5 children were not vaccinated."
  expect outline("We counted 420 people, of whom 230 were children. {clash}") == [
    "> people 420",
    "people > children 230",
    "children > vaccinated ?!",
    "children > not vaccinated 5!",
    "people > +adults 190",
  ]
}
