fn amount_in(text: Str) -> Text {
  words = text.words().list().map(word => Text(word))
  found = read_amount(words + ["people"]) else return "no amount"
  expect found.size == words.size
  quantity = match found.value.quantity {
    :count(range) => range.in_figures()
    :share(share) => "{share.least}..{share.most}/{share.out_of}"
    :all => "all"
    :invalid => "invalid"
  }

  quantity
    + (if found.value.is_rough { " rough" } else { "" })
    + (if found.value.is_further { " further" } else { "" })
}

expect amount_in("420") == "420"
expect amount_in("at least 40") == "40+"
expect amount_in("40 or more") == "40+"
expect amount_in("more than 40") == "41+"
expect amount_in("up to 40") == "0–40"
expect amount_in("fewer than forty") == "0–39"
expect amount_in("between 40 and 50") == "40–50"
expect amount_in("an estimated 40 to 50") == "40–50 rough"
expect amount_in("no one") == "0"
expect amount_in("another 40") == "40 further"
expect amount_in("the rest") == "all further"

expect amount_in("40 %") == "39500..40500/100000"
expect amount_in("12.5 per cent") == "12450..12550/100000"
expect amount_in("10 - 15 %") == "9500..15500/100000"
expect amount_in("two-thirds") == "2..2/3 rough"
expect amount_in("one in five") == "1..1/5 rough"
expect amount_in("more than half") == "1..2/2 rough"

expect amount_in("-5") == "invalid"
expect amount_in("12.5") == "invalid"
expect amount_in("50 to 40") == "invalid"
expect amount_in("fewer than 0") == "invalid"
expect amount_in("almost all") == "invalid rough"
expect amount_in("some") == "no amount"
expect amount_in("120 %") == "invalid"

test "each qualifier leans the way that it says" {
  expect amount_in(each("no fewer than 40", "not less than 40", "upwards of 40", "40 +")) == "40+"
  expect amount_in(each("over 40", "> 40")) == "41+"
  expect amount_in(each("at most 40", "no more than 40", "40 or fewer", "40 or less")) == "0–40"
  expect amount_in(each("less than 40", "under 40", "< 40")) == "0–39"
  expect amount_in(each("a further 40", "the other 40", "40 more", "40 others")) == "40 further"
  expect amount_in(each("up to 40 %", "less than 40 %")) == "0..40500/100000"
  expect amount_in("at least 40 %") == "39500..100000/100000"
}

test "each word for a guess makes the count rough" {
  guess = each("about", "around", "approximately", "roughly", "some", "~", "nearly", "close to")
  expect amount_in("{guess} 40") == "40 rough"
}

expect amount_in("40 or so") == "40 rough"
expect amount_in("three quarters") == "3..3/4 rough"
expect amount_in("two fifths") == "2..2/5 rough"
expect amount_in("a tenth") == "1..1/10 rough"
expect amount_in("10 % to 15") == "invalid"
