fn part(least: Count, most: Count, out_of: Denominator, whole: Range) -> Text {
  Share { least, most, out_of }.of_whole(whole).in_figures()
}

expect part(395, 405, 1000, Range.exactly(230)) == "91–93"
expect part(1, 1, 2, Range.exactly(420)) == "210"
expect part(1, 1, 2, Range.exactly(85)) == "42–43"
expect part(1, 1, 2, Range { low: 100, high: none }) == "50+"
