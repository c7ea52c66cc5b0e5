fn groups_in(text: Str) -> List<Text> {
  read_sections(text)[0].statements
    .map(it => it.features.map(feature => feature.label()).join(", "))
}

fn sizes_in(text: Str) -> List<Text> {
  read_sections(text)[0].sizes.map(it => it.size?.in_words() else "impossible")
}

test "a heading starts another site" {
  sections = read_sections("Notes\n# Kalma\n420 people.\n\n## Otash\n300 people, 90 children")
  expect sections.map(it => "{it.name} {it.statements.size}") == ["Kalma 1", "Otash 2"]
  expect read_sections("").size == 1
}

test "the place of the opening count is the whole site, unless it's one of several" {
  expect groups_in("We counted 420 people at Kalma camp on 3 May. In Kalma, 9 were ill.")
    == ["", "ill"]
  expect groups_in("420 people live in Kalma, of whom 9 were ill.") == ["", "ill"]
  expect groups_in("We counted 200 people in the school and 220 in the church.")
    == ["in the school", "in the church"]
}

test "a household size can be put in several ways" {
  text = each(
    "The average household size is about 5.2.",
    "Family size: 5.2",
    "We assume 5.2 people per household.",
    "Households averaged 5.2 members.",
    "The site has 5.2 people per household.",
    "This is based on 5.2 people per household.",
    "5.2 people per household is typical.",
  )
  expect sizes_in(text) == ["5.2 people per household"]
  expect groups_in(text) == []
}

expect groups_in("We counted 420 people from 12 March to 14 March for this assessment.") == [""]
expect groups_in("420 people were registered. 9 were ill.") == ["", "ill"]
expect groups_in("420 people. 9 people were registered.") == ["", "registered"]
expect sizes_in("5 to 6 people per family") == ["5 to 6 people per household"]
expect sizes_in("Household size is 0.5") == ["impossible"]
expect sizes_in("Families averaged 3 children, with 2 blankets per household") == []
expect groups_in("There were 3 children per household") == []
expect groups_in("Household size is 5 and 30 households fled") == ["fled"]

test "neither a question nor its answer is evidence" {
  text = "How many of the 230 children were ill? It follows that an estimated 5 to 9 people were ill, at 5 people per household."
  section = read_sections(text)[0]
  expect section.statements.is_empty() and section.sizes.is_empty()
  expect section.questions.map(it => it.wording)
    == ["of the 230 children were ill", "people were ill"]
  expect section.questions.all(it => it.description is not none)
}

const words: List<Text> = (
  "we counted 420 people of whom which them the 60 children were under five and or had no shelter "
    + ", ; : ( ) . ? \n # % - how many it follows that households in per size neither both all rest "
    + "another half aged to between including without lived injured severely Kalma out é not a "
    + "surveyed men women these also"
).split(' ')
  .list()
  .map(word => Text(word))

test "any jumble of words can be read" (picks: [u8; 24]) {
  for size in 1..=picks.size {
    text = picks[..size].map(pick => words[pick % words.size]).join(" ")
    for opening in ["", "How many ", "It follows that 9 ", "We counted 9 ", "9 were "] {
      expect not read_sections("{opening}{text}{if opening == "How many " { "?" } else { "" }}")
        .is_empty()
    }
  }
}

const fragments: List<Text> = (
  "ensure|until|whether|that|must|nearly|no longer|no|did not|were|were not|had|without|40%|all|none|"
    + "of|in|out|among|this|the|these|number|total|the rest|20|9 people|3 boys|ill|soap|missing|"
    + "vaccinated|died|by|asked|recently|another 9|"
    + "tents|the school|and|also|,|:|;|(|)|.|\n|\n- "
).split('|')
  .list()
  .map(word => Text(word))

test "so can any jumble of wishes, hedges, short verbs, openings and labels" (picks: [u8; 12]) {
  set_time_limit(120s)
  for size in 1..=picks.size {
    text = picks[..size].map(pick => fragments[pick % fragments.size]).join(" ")
    for opening in ["", "9 people had soap and 5 ", "9 boys fled. ", "Ill: 9 people, "] {
      expect not read_sections("{opening}{text}").is_empty()
    }
  }
}

test "no words after \"It follows that\" state a count or a size" (picks: [u8; 12]) {
  inner = words.filter(word => word is not "." | "?" | "\n")
  jumble = picks.map(pick => inner[pick % inner.size]).join(" ")
  section = read_sections("{each("", "So: ")}It follows that {jumble} 9 men.")[0]
  expect section.statements.is_empty() and section.sizes.is_empty()
}

test groups_in {
  "We surveyed 60 households. There are 240 households."           => ["surveyed", ""]
  "There are 240 households in Kalma. We surveyed 60 households."  => ["", "surveyed"]
  "We assessed 240 households. We surveyed 60 of them."            => ["", "surveyed"]
  "420 people. We assessed 100 children."                          => ["", "children, assessed"]
  "420 people. We surveyed 60 households."                         => ["", ""]
  "We surveyed 420 people in 80 households."                       => ["", ""]
  "420 people in 80 households were surveyed."                     => ["", "surveyed"]
  "240 households. We surveyed 60 households (300 people)."        => ["", "surveyed", "surveyed"]
  "600 households fled. We surveyed 60 of them."                   => ["fled", "fled, surveyed"]
  "600 households fled. We surveyed 300 people in 60 households."  => ["fled", "surveyed", "surveyed"]
  "600 people fled. We surveyed 60 households."                    => ["fled", ""]
  "We surveyed 60 households. 20 households fled."                 => ["", "fled"]
  "We surveyed 60 poor households. Of the 60 households, 20 fled." => ["poor", "", "fled"]
  "We surveyed 60 households. Of the 60 households, 20 fled."      => ["", "", "fled"]
}

expect groups_in("240 households. We surveyed 60 households. Of the 60 households, 20 fled.")
  == ["", "surveyed", "surveyed", "surveyed, fled"]
