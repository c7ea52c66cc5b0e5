import ../report/sections { read_sections }

// What's made of the last figure.
fn last_figure(text: Str) -> Text {
  section = read_sections("420 people. {text}")[0]
  if section.skipped.last() is some(skipped)
      and skipped.span.end > section.statements[section.statements.size - 1].span.end {
    return skipped.doubt.name
  }

  statement = section.statements.last() else panic("nothing was read")
  "{statement.unit.name} {statement.features.map(it => it.label()).join(", ")}".trim()
}

test last_figure {
  "Injured: 40, men: 25, women: 15"                         => "people women"
  "Men: 80, women: 110 and children: 230"                   => "people children"
  "Men: 80 (3 ill), women and children: 340"                => "people women or were children"
  "Men: 80 (3 ill), women, girls and boys: 340"             => "people women or were girls or were boys"
  "Others: 5%, returnees: 5"                                => "people returnees"
  "Men - 80, women - 110"                                   => "people women"
  "Men (80), women (110)"                                   => "people women"
  "Under 5: 60, 5-17: 170, 60+: 30"                         => "people 60+"
  "Households: 80, household size: 5, female-headed: 30"    => "households female-headed"
  "In the school: 200, men: 80"                             => "people men"
  "Injured: unknown, missing: 12"                           => "people missing"
  "Injured: 25 men, 15 women, missing: 12"                  => "people missing"
  "Many fled, injured: 40"                                  => "people injured"
  "20 of the 50 children were ill, adults: 370"             => "people adults"
  "Children: 230, including 60 girls, adults: 190"          => "people adults"
  "40 fled: 25 men and 9 women, missing: 12"                => "people missing"
  "40 fled, of whom men: 25; missing: 12"                   => "people missing"
  "According to the mothers, injured: 40, missing: 12"      => "people missing"
  "We surveyed 60 households, total households: 240"        => "households"

  "40 fled, of whom men: 25, women: 15"                     => "people fled, women"
  "40 fled: men: unknown, women: 15"                        => "people fled, women"
  "40 fled, men (25), women (15)"                           => "people fled, women"
  "40 fled (children: 20 (girls: 12, boys: 8), adults: 20)" => "people fled, adults"
  "Many fled (men: 25, women: 15)"                          => "people fled, women"
  "40 fled: men: 25, women: 15. 30 of them were ill"        => "people fled, ill"
  "Injured: 40, missing: 12, of whom 3 were boys"           => "people missing, boys"
  "For children: injured: 12, missing: 3"                   => "people children, missing"
  "Among children, 12 were ill, missing: 3"                 => "people children, missing"
  "Women, pregnant: 12, ill: 3"                             => "people women, ill"
  "In the school: men: 25, women: 15"                       => "people in the school, women"

  "With help from volunteers, men: 80, women: 110"          => "unread_opening"
  "There are 12 latrines (men: 6, women: 6)"                => "no_antecedent"
}

test "a label isn't the verb of a count before it" {
  text = each("420 people, injured: 40, missing: 12", "420 people (men: 200, died: 3)")
  expect read_sections(text)[0].statements[0].features == []
}
