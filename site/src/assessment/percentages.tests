import ../testing/reports { notes_on, rows_of }
import ./sites { assess }

const report = "We counted 420 people, of whom 230 (55%) were children. 60 (26%) of the children were under five."

test "a percentage in brackets changes no figure, and gets a note unless a whole fits it" {
  rows: List<Text> = [
    "people 420",
    "people > children 230",
    "children > under five 60",
    "children > aged 5 to 17 170",
    "people > adults 190",
  ]
  expect rows_of(report) == rows and notes_on(report) == []
  expect notes_on(report.replace("26%", "14%")) == []

  wrong = report.replace("55%", "75%")
  expect rows_of(wrong) == rows and notes_on(wrong) == ["Among the people, 230 of 420 is 55%."]
}

test "a count reads the same with a percentage as without" {
  set_time_limit(120s)
  pattern = each(
    "420 people, of whom 230 P were children.",
    "420 people, including 230 P children and 110 P women.",
    "420 people. 25 P men and 15 P women were injured.",
    "420 people. 40 P were injured, 25 P men and 15 P women.",
    "420 people. 20 P of the 50 P children were ill. Over 60 P were injured.",
    "420 people. In March 25 P children died. 12 P had fever, a bad cough or a rash.",
    "420 people. 230 children P were counted. 90 had no shelter P.",
    "people: 420\nchildren: 230 P\nwomen: 110 P",
    "420 people. The school shelters 200 P people and the church 220 P.",
    "420 people. 230 were children. It follows that 190 P were adults.",
  )
  text = pattern.replace(" P", " {each("(55%)", "(120%)")}")
  site = assess(text)[0]
  expect (text, rows_of(text)) == (text, rows_of(pattern.replace(" P", "")))
  expect (text, site.findings.all(it => it.topic == :mismatched)) == (text, true)
}

fn reasons_in(text: Str) -> List<Text> { assess(text)[0].findings.flat_map(it => it.reasons) }

test reasons_in {
  "420 people. 25 men and 15 women were injured (10%)."    => []
  "420 people. 25 fled and 15 were injured (10%)."         => ["Among the people, 15 of 420 is 4%."]
  "230 (75%) were children."                               => []
  "We counted 420 (55%) people."                           => []
  "420 people. 230 (54.8 per cent) were children."         => []
  "420 people. 230 (about 50%) were children."             => []
  "420 people. 230 were children. 95 (50%) of the adults were women." => []
  "420 people. 60 of the 230 children (26%) were ill."     => []
  "420 people. 90 were ill, mostly children (70%)."        => []
  "400 to 440 people. 230 (53%) were children."            => []
  "420 people. 100 were in tents. All of the ill were in tents. 20 (20%) were ill." => []
  "420 people. 230 [54.2%] were children."                 => ["Among the people, 230 of 420 is 54.8%."]
  "420 people. 230 were children (120%)."                  => ["Among the people, 230 of 420 is 55%."]
  "230 (75%) were children. 190 were adults."              => ["Among the people, 230 of 420 is 55%."]
  "420 people in 80 households. 42 (10%) households fled." => ["Among the households, 42 of 80 is 53%."]
  "About 400 people. 230 (75%) were children."             => ["Among the people, 230 of 400 is an estimated 58%."]
  "400 to 440 people. 230 (75%) were children."            => ["Among the people, 230 of between 400 and 440 can't be 75%."]
  "420 people. 110 (26%) girls and 90 (26%) boys."         => ["Among the people, 90 of 420 is 21%."]
  "420 people. 500 (55%) were children."                   => ["500 children is 80 more than the 420 people."]
}

expect reasons_in(report.replace("26%", "40%"))
  == ["Among the people, 60 of 420 is 14%.", "Among the children, 60 of 230 is 26%."]

type Small = Int where 0 <= it <= 40
type Percent = Int where 0 <= it <= 100

test "a percentage fits just when some count over some size rounds to it" (
  part: [Small; 2],
  whole: [Small; 2],
  percent: Percent,
) {
  (counts, sizes) = (part.sorted(), whole.sorted())
  share = Share { least: max(percent * 10 - 5, 0), most: percent * 10 + 5, out_of: 1000 }
  var fits = false
  for size in max(sizes[0], 1)..=sizes[1] {
    for count in counts[0]..=min(counts[1], size) {
      if (count * 200 - percent * size * 2).abs() <= size { fits = true }
    }
  }

  found = can_be(
    share,
    Range { low: counts[0], high: counts[1] },
    Range { low: sizes[0], high: sizes[1] },
  )
  expect found == fits
}

test "the largest counts are checked at once" {
  text = "At least 10,000,000,000 people. At least 1 (99.99%) were ill. 1 (0.01%) person died."
  expect notes_on(text) == ["Among the people, 1 of at least 10,000,000,000 can't be 0.01%."]
}
