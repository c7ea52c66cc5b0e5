// Amounts of several words, of which one alone would give another number.
import ./reports { inserted_range }
import ./sites { assess }

fn ill_children(sentence: Str) -> Text {
  inserted_range("We counted 3,000,000 children. {sentence}", "children were ill").in_figures()
}

test ill_children {
  "Half a million children were ill."         => "500,000"
  "Two dozen children were ill."              => "24"
  "2 to 3 thousand children were ill."        => "2,000–3,000"
  "1 in 50 children were ill."                => "60,000"
  "Nine out of ten children were ill."        => "2,700,000"
  "One out of every three children were ill." => "1,000,000"
  "1/3 of the children were ill."             => "1,000,000"
}

test "an amount that can't be worked out is left out, with a note" {
  sentence = each(
    "All but 10 of the children were ill.",
    "All of the children were ill, except 10.",
    "Almost none of the children were ill.",
    "Two and a half thousand children were ill.",
    "1'200 children were ill.",
  )
  site = assess("We counted 3,000 children. {sentence}")[0]
  expect site.section.statements.size == 1 and site.findings.any(it => it.topic == :left_out)
}
