fn cut(text: Str) -> List<Text> {
  sentences(text, Span { start: 0, end: text.size })
    .map(it => it.map(token => token.word).join("|"))
}

expect cut("We counted 1,200 people. Size is 5.2!")
  == ["we|counted|1,200|people|.", "size|is|5.2|!"]

expect cut("forty-two under-5s, female-headed") == ["forty|two|under|5s|,|female-headed"]
expect cut("40-50, 40–50, -5, COVID-19") == ["40|-|50|,|40|–|50|,|-5|,|covid-19"]
expect cut("They didn’t see approx. 40%") == ["they|didn't|see|approx|40|%"]

expect cut("90 people had\nno shelter\n\n12 were ill")
  == ["90|people|had|no|shelter", "12|were|ill"]

expect cut(" \n") == []

test "a token's span is where it was written" (text: Text) {
  for token in tokenize(text, Span { start: 0, end: text.size }) {
    expect token.span.of(text) == token.written
  }
}
