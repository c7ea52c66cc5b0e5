// Amounts of several words, of which one alone would give another number.
import ../../assessment/sites { assess }
import ../../counting/range { Range }
import ../../testing/reports { group_named, inserted_range, notes_on, rows_of }

fn ill_children(sentence: Str) -> Text {
  inserted_range("We counted 3,000,000 children. {sentence}", "children were ill").in_figures()
}

test ill_children {
  "Half a million children were ill."         => "500,000"
  "Two dozen children were ill."              => "24"
  "2 to 3 thousand children were ill."        => "2,000–3,000"
  "1 in 50 children were ill."                => "60,000"
  "Nine out of ten children were ill."        => "2,700,000"
  "One out of every three children were ill." => "1,000,000"
  "1/3 of the children were ill."             => "1,000,000"
}

test "an amount that can't be worked out is left out, with a note" {
  sentence = each(
    "All but 10 of the children were ill.",
    "All of the children were ill, except 10.",
    "No children were ill, except 3.",
    "Almost none of the children were ill.",
    "Two and a half thousand children were ill.",
    "1'200 children were ill.",
  )
  site = assess("We counted 3,000 children. {sentence}")[0]
  expect site.section.statements.size == 1 and site.findings.any(it => it.topic == :left_out)
}

type Digit = Int where 1 <= it <= 9

// Ways to write an amount, each with the number of 3,600,000 children that it means.
fn amounts(n: Digit) -> List<(Text, Int)> {
  (word, all) =
    (["one", "two", "three", "four", "five", "six", "seven", "eight", "nine"][n - 1], 3_600_000)
  [
    ("{word} dozen", n * 12),
    ("half a dozen", 6),
    ("a dozen", 12),
    ("{word} and a half thousand", n * 1000 + 500),
    ("three quarters of a million", 750_000),
    ("a million and a half", 1_500_000),
    ("between {word} and ten hundred", n * 100),
    ("{n}.5k", n * 1000 + 500),
    ("{n}'200", n * 1000 + 200),
    ("{n} in {n * 25}", all / 25),
    ("{word} in twenty five", all / 25 * n),
    ("{word} in a hundred", all / 100 * n),
    ("{word} in every ten", all / 10 * n),
    ("{n} out of 10", all / 10 * n),
    ("{n} out of every 1,000", all / 1000 * n),
    ("{n}/10 of the", all / 10 * n),
    ("all but {n} of the", all - n),
    ("all except {word}", all - n),
    ("nearly none of the", n),
  ]
}

test "any amount is read truly, or else gets a note and changes no figure" {
  (amount, truth) = each(amounts(Digit(each(1..=9))))
  site = assess("We counted 3,600,000 children. {amount} children were ill.")[0]
  figure = site.counts.people.figure(group_named("ill children")) else panic("a clash")
  Range { low, high } = figure.measure.range
  expect (amount, low <= truth <= (high else panic("no limit"))) == (amount, true)
  expect (amount, low > 0 or not site.findings.is_empty()) == (amount, true)
}

test "\"20 of all 50 children\" counts both" {
  expect rows_of("We counted 420 people. 20 of all 50 children were ill.") == [
    "people 420",
    "people > children 50",
    "children > ill 20",
    "children > not ill 30",
    "people > adults 370",
  ]
}

test "a counted whole reads the same after \"all\" as after \"the\"" {
  text = "We counted 420 people. " + each(
    "20 of WORD 50 children were ill.",
    "20 out of WORD fifty children were ill.",
    "Half of WORD 50 children were ill.",
    "Of WORD 50 children, 20 were ill.",
    "For WORD 50 children 20 were ill.",
    "50 were children. 20 children were ill. How many of WORD 50 children were not ill?",
  )
  (plain, with_all) = (text.replace("WORD", "the"), text.replace("WORD", each("all", "all the")))
  expect (with_all, rows_of(with_all)) == (with_all, rows_of(plain))
  expect notes_on(with_all).map(it => it.replace("all the", "all").replace("all", "the"))
    == notes_on(plain)
}
