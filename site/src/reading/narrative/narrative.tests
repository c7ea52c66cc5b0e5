import ../words/pieces { fold }
import ../words/tokens { Span, sentences }

fn read(text: Str) -> List<Text> {
  var narrative = Narrative()
  for sentence in sentences(text, Span { start: 0, end: text.size }) {
    narrative.read(fold(sentence.filter(token => token.word != ".")))
  }

  narrative.statements.map(statement => {
    count = if statement.amount.quantity is :count(range) { range.in_figures() } else { "some" }
    "{count} {statement.unit.name} {statement.features.map(it => it.label()).join(", ")}".trim()
  }) + narrative.skipped.map(skipped => "{skipped.doubt.name}: {skipped.span.of(text)}")
}

test "the brief's people without shelter aren't taken for children" {
  text = "We counted 420 people, of whom 230 were children; 60 of the children were under five, "
    + "and 90 people had no shelter."
  expect read(text) == [
    "420 people",
    "230 people children",
    "60 people children, under five",
    "90 people had no shelter",
  ]
}

test "the items of a breakdown share its whole" {
  expect read("90 people, including 40 children and 20 women, were ill")
    == ["90 people ill", "40 people ill, children", "20 people ill, women"]
  expect read("90 were ill, of whom 40 were boys and 20 were men")[2] == "20 people ill, men"
  expect read("90 were ill. 40 of them were boys. 20 of them were men")[2] == "20 people ill, men"
  expect read("Of the 50 injured, 6 were girls and 7 were men")[2] == "7 people injured, men"
}

test "a pointer takes the count just before it" {
  expect read("90 were ill, of whom 40 were boys, of whom 5 died")[2] == "5 people ill, boys, died"
  expect read("40 boys were ill. Of these, 5 died")[1] == "5 people boys, ill, died"
  expect read("420 people in 85 households, of whom 90 were ill")[2] == "90 people ill"
  expect read("420 people in 85 households, of which 30 fled")[2] == "30 households fled"
}

test "a list goes on after a bracket" {
  expect read("230 children (20 injured) and 190 adults")
    == ["230 people children", "20 people children, injured", "190 people adults"]
}

test "a subject that's left out is the last one" {
  expect read("30 children were ill and 12 were injured")[1] == "12 people children, injured"
  expect read("We counted 110 women and 80 men; 12 were injured")[2] == "12 people injured"
  expect read("We counted 85 households. 30 had no latrine")[1] == "30 households had no latrine"
}

test "\"the children\" are the ones that were counted" {
  expect read("300 refugees, of whom 120 were children; 60 of the children were ill")[2]
    == "60 people refugees, children, ill"
  expect read("230 children. 50 injured, of whom 9 were children. 60 of the children were ill")[3]
    == "60 people children, ill"
}

test "\"another\" and \"the rest\" leave out those just counted" {
  expect read("200 were in tents and another 100 were in huts")[1]
    == "100 people not in tents, in huts"
  expect read("50 were ill, of whom 9 were boys, 8 were men and the rest were refugees")[3]
    == "some people ill, not boys, not men, refugees"
  expect read("50 were ill, of whom 9 were boys. The rest were women")[2]
    == "some people ill, not boys, women"
}

test "a part of something that wasn't counted isn't counted" {
  expect read("85 households. There are 12 wells, of which 4 were dry")
    == ["85 households", "not_a_head_count: 12 wells", "no_antecedent: 4 were dry"]
  expect read("There are 12 wells. 4 were dry")[1] == "no_antecedent: 4 were dry"
  expect read("12 of them were ill") == ["no_antecedent: 12 of them were ill"]
  expect read("12.5 people were ill") == ["not_whole: 12.5 people were ill"]
}

test "people are never a part of households, nor households of people" {
  expect read("40 households, of which 12 were children")[1] == "mixed_units: 12 were children"
  expect read("90 people were ill, including 12 families")[1] == "mixed_units: 12 families"
  expect read("30 households had no latrine (150 people)")[1] == "mixed_units: 150 people"
  expect read("85 households (420 people)") == ["85 households", "420 people"]
}

test "a count with no noun isn't taken for households by mistake" {
  expect read("420 people and 80 households. 90 had no shelter")[2] == "90 people had no shelter"
  expect read("Households: 80\nInjured: 12")[1] == "12 people injured"
}

test "counts that share a verb aren't taken for totals" {
  expect read("12 women, 3 boys and 8 men were ill")
    == ["12 people women, ill", "3 people boys, ill", "8 people men, ill"]
  expect read("We treated 12 women (2 pregnant) and 8 men")[2] == "8 people men, treated"
  expect read("We spoke to 12 women and 8 men")[1] == "not_a_head_count: 8 men"
  expect read("We counted 12 women, and 8 men were ill")[0] == "12 people women"
}

test "a group that's named before its part holds it" {
  expect read("Among the injured were 12 boys and 5 men")
    == ["12 people injured, boys", "5 people injured, men"]
  expect read("Of the injured 12 were boys") == ["12 people injured, boys"]
  expect read("9 women, of whom 4 had two children")[1..] == ["4 people women, had two children"]
  expect read("The dead were 3 boys") == ["not_a_head_count: 3 boys"]
}

expect read("6 boys were ill, and 9 people fled. Another 4 people died")[2]
  == "4 people did not flee, died"

test "a comma before a list's closing word changes nothing" {
  expect read("12 were sick, injured, or missing") == read("12 were sick, injured or missing")
  expect read("30 men, women, and boys fled") == read("30 men, women and boys fled")
  expect read("12 were sick, however, and needed food") == ["12 people sick"]
}

test "bare counts after a comma are read as they are after a colon" {
  parts = each(
    "25 men (3 elderly) and 15 women",
    "25 men and the rest women",
    "half men",
    "no children",
    "9 under five and 5 over 60",
    "12 households",
  )
  whole = each("40 were ill", "40 people (10%) were ill", "40 people owed money")
  expect read("{whole}, {parts}") == read("{whole}: {parts}")
}

test "counts after a comma aren't parts if the words say otherwise" {
  expect read("110 were women, 30 elderly and 80 men")[1] == "30 people elderly"
  expect read("12 children were ill, 8 boys and 110 women")[1..]
    == ["8 people children, ill, boys", "110 people women"]
  expect read("60 were under five, 230 children")[1] == "230 people children"
  expect read("90 were ill, 21% of the people")[1] == "not_a_head_count: 21% of the people"
  expect read("200 lived in tents, 100 in huts")[1] == "100 people in huts"
  expect read("40 were ill, 25 men and 15 women fled")[1] == "25 people men, fled"
  expect read("420 people live in Kalma, 80 households")[1] == "80 households"
}

test "bare counts carry on a list, and are left out once it's closed" {
  expect read("420 people: 40 were ill, 110 women and 80 men")[2] == "110 people women"
  expect read("420 people, of whom 90 were refugees, 200 returnees")[2] == "200 people returnees"
  expect read("50 fled, 40 were ill, 110 women")[2] == "110 people women"
  expect read("25 men and 15 women were ill, 9 refugees and 2 farmers")[2..]
    == ["unclear_whole: 9 refugees", "unclear_whole: 2 farmers"]
}

expect read("40 were ill, 25 men and 9 women. Another 30 fled")[3] == "30 people not ill, fled"

test "counts share a later verb wherever their clause starts" {
  opening = each(
    "Yesterday",
    "A total of",
    "We found that",
    "Of the 90 people,",
    "We counted 90 people, of whom",
    "We counted 90 people, and",
  )
  expect read("{opening} 25 men, 3 boys and 15 women also were ill").has("25 people men, ill")
}

expect read("90 people, of whom 25 men, and 15 women were ill")[1] == "25 people men"

expect read("90 people, of whom 25 men and 15 women, and 9 boys fled")[1] == "25 people men"
expect read("90 people: 25 men, 9 boys, and 15 women were ill")[1] == "25 people men"
expect read("Of the 90 people, 25 men, and 15 women were ill")[1] == "25 people men"

fn last_read(text: Str) -> Text { read(text).last() else panic("nothing was read") }

test last_read {
  "25 men and 15 women were ill, of whom 30 fled"               => "30 people men or women, ill, fled"
  "25 men and 15 women were ill (30 fled)"                      => "30 people men or women, ill, fled"
  "25 men and 15 women were ill, and 30 fled"                   => "30 people men or women, fled"
  "25 men and 15 women (3 of them elderly) were ill"            => "3 people women, ill, elderly"
  "We treated 25 men and 15 women. 30 of them fled"             => "30 people men or women, treated, fled"
  "We treated 25 men and 15 women, of whom 3 fled"              => "3 people women, treated, fled"
  "25 men fled and 15 women were ill. 3 of them died"           => "3 people women, ill, died"
  "9 boys fled, and 5 men and 5 women were ill. 7 of them died" => "7 people men or women, ill, died"
  "Of the 90 ill, 25 men and 15 women fled. 30 of them died"    => "30 people ill, men or women, fled, died"
  "40 were ill, 25 men and 9 women. 36 of them fled"            => "36 people ill, fled"
  "40 were ill: 25 men and 9 women. 36 of them fled"            => "36 people ill, fled"
  "40 were ill, including 9 boys. 3 of them fled"               => "3 people ill, boys, fled"
}

test "what's said of people in households is said of each, where it can be" {
  expect read("150 people in 30 households fled, 60 boys and 9 men. 70 of them died") == [
    "150 people fled",
    "30 households fled",
    "60 people fled, boys",
    "9 people fled, men",
    "70 people fled, died",
  ]
  expect read("50 people in 10 female-headed households fled")
    == ["50 people lived in female-headed households, fled", "10 households female-headed, fled"]
  expect read("50 people in 30 households were ill")
    == ["50 people ill", "mixed_units: 30 households were ill"]
  expect read("50 boys in 30 households fled")
    == ["50 people boys, fled", "mixed_units: 30 households fled"]
  expect read("We counted 420 people in 80 households that fled")[0] == "420 people"
  expect read("50 people lived in displaced households (9 households)")[1]
    == "mixed_units: 9 households"
}

test "a title or a remark isn't an uncounted whole" {
  text = each(
    "Many fled. Summary: 230 children",
    "Updated: 230 children",
    "Household survey: 230 children",
    "Women said: 230 children",
    "Women and children are the majority: 230 children",
    "Most of the residents are adults (190 adults, 230 children)",
    "420 people. Many fled. Of these 420 people, 230 were children",
    "Most residents are farmers: we counted 230 children",
    "420 people. The people arrived in May. 230 of them were children",
    "420 people, mostly farmers, including 230 children",
    "420 people: 3 nurses and 230 children",
  )
  expect read(text).has("230 people children")
}

expect read("40 were ill, not including 12 children")
  == ["40 people ill", "not_a_head_count: 12 children"]

expect read("Many households were damaged: 150 people had no shelter")
  == ["150 people had no shelter"]
