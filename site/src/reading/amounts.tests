fn amount_in(text: Str) -> Text {
  words = text.words().list().map(word => Text(word))
  found = read_amount(words + ["people"]) else return "no amount"
  expect found.size == words.size
  quantity = match found.value.quantity {
    :count(range) => range.in_figures()
    :share(share) => "{share.least}..{share.most}/{share.out_of}"
    :all => "all"
    :invalid => "invalid"
  }

  quantity
    + (if found.value.is_rough { " rough" } else { "" })
    + (if found.value.is_further { " further" } else { "" })
}

expect amount_in("420") == "420"
expect amount_in("at least 40") == "40+"
expect amount_in("40 or more") == "40+"
expect amount_in("more than 40") == "41+"
expect amount_in("up to 40") == "0–40"
expect amount_in("fewer than forty") == "0–39"
expect amount_in("between 40 and 50") == "40–50"
expect amount_in("an estimated 40 to 50") == "40–50 rough"
expect amount_in("no one") == "0"
expect amount_in("another 40") == "40 further"
expect amount_in("the rest") == "all further"

expect amount_in("40 %") == "39500..40500/100000"
expect amount_in("12.5 per cent") == "12450..12550/100000"
expect amount_in("10 - 15 %") == "9500..15500/100000"
expect amount_in("two-thirds") == "2..2/3 rough"
expect amount_in("one in five") == "1..1/5 rough"
expect amount_in("more than half") == "1..2/2 rough"

expect amount_in("-5") == "invalid"
expect amount_in("12.5") == "invalid"
expect amount_in("50 to 40") == "invalid"
expect amount_in("fewer than 0") == "invalid"
expect amount_in("almost all") == "invalid rough"
expect amount_in("some") == "no amount"
expect amount_in("120 %") == "invalid"
