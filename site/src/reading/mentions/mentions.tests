import ../helpers { pieces_of }

fn mentions_in(text: Str) -> List<Text> {
  find_mentions(pieces_of(text)).0.map(mention => match mention.sense {
    :count(_, _) => Text(mention.span.of(text))
    :frame(_, _) => "within {mention.span.of(text)}"
    :other => "not {mention.span.of(text)}"
  })
}

test "the brief's sentence has four counts" {
  text = "We counted 420 people, of whom 230 were children; 60 of the children were under five, "
    + "and 90 people had no shelter"
  expect mentions_in(text) == [
    "420 people",
    "230 were children",
    "60 of the children were under five",
    "90 people had no shelter",
  ]
}

expect mentions_in("420 people in 85 households") == ["420 people", "85 households"]
expect mentions_in("12 were sick, injured or missing") == ["12 were sick, injured or missing"]
expect mentions_in("12 women had two children") == ["12 women had two children"]
expect mentions_in("Over two days we counted 420 people") == ["420 people"]
expect mentions_in("Children: 230, total population: 420") == ["Children: 230", "420"]
expect mentions_in("Of the children 60 were ill") == ["within the children", "60 were ill"]
expect mentions_in("6 out of 20 men were ill") == ["within 20 men", "6 out of 20 men were ill"]

expect mentions_in("The camp has 12 latrines") == ["not 12 latrines"]
expect mentions_in("We spoke to 30 women") == ["not 30 women"]
expect mentions_in("We could not reach 30 households") == ["not 30 households"]
expect mentions_in("Food for 500 people was delivered") == ["not 500 people"]
expect mentions_in("Many women had three children") == ["not three children"]
expect mentions_in("500 people are expected") == ["not 500 people"]
expect mentions_in("30 children under five may be ill") == ["not 30 children"]

test "a guess or a forecast is no count, whoever it's about" {
  who = each(
    "",
    "people",
    "pregnant women",
    "children under five",
    "of the children",
    "people in tents",
  )
  guess = each("may be ill", "might be ill", "will arrive", "would need food", "are expected")
  [mention] = mentions_in("30 {who} {guess}") else panic("one number")
  expect (who, guess, mention.starts_with("not ")) == (who, guess, true)
}

test "a fact is still a count if it has a month or a later guess" {
  text = each(
    "30 people arrived in May",
    "30 people here in may fled",
    "30 people had no food and may starve",
  )
  expect mentions_in(text) == [text]
}
