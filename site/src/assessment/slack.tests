// Rough counts and shares, at sites with a clash and without.
import ../testing/populations { is_flagged }
import ../testing/reports { notes_on, rows_of }
import ./sites { assess }

const rough = "We counted about 400 people. 230 were children."

expect rows_of(rough) == ["people ≈400", "people > children 230", "people > adults ≈170"]

test "a rough total gives way to its parts, by up to a tenth" {
  text = "{rough} 180 were adults."
  expect notes_on(text) == [] and rows_of(text)[0] == "people 410"
  expect is_flagged(text.replace("about", "nearly"))
  expect assess(text.replace("180", "220"))[0].findings.map(it => it.reasons) == [
    [
      "230 children + 220 adults = 450, which is 10 more than the 440 people.",
      "That already allows for each rough figure being off by a tenth.",
    ],
  ]
}

test "a rough share gives way to its parts" {
  text = "We counted 420 people. Nearly half were children: 110 girls and 90 boys."
  expect notes_on(text) == []
  expect rows_of(text).has("people > children 200") and rows_of(text).has("people > adults 220")
}

table Word      | written: Str    | goes_up: Bool {
  about         | "about"         | true
  around        | "around"        | true
  roughly       | "roughly"       | true
  approximately | "approximately" | true
  nearly        | "nearly"        | false
  almost        | "almost"        | false
}

// Whether a count is within a tenth of a figure that's given in hundredths, rounding outward.
fn is_near(count: Int, hundredths: Int, word: Word) -> Bool {
  (low, high) = (hundredths * 9, hundredths * if word.goes_up { 11 } else { 10 })
  (count + 1) * 1000 > low and (count - 1) * 1000 < high
}

type Offset = Int where -30 <= it <= 30

test "a rough count is flagged just when an exact one is over a tenth away" (
  figure: u8,
  offset: Offset,
  word: Word,
) {
  count = max(Int(figure) + offset, 0)
  text = "We counted {word.written} {figure} people. There were {count} people."
  expect (text, is_flagged(text)) == (text, not is_near(count, Int(figure) * 100, word))
}

test "a rough share is flagged just when an exact count is over a tenth away" (
  size: u8,
  offset: Offset,
  word: Word,
) {
  (share, percent) = each(("half", 50), ("a quarter", 25), ("40%", 40))
  count = max(Int(size) * percent / 100 + offset / 2, 0)
  text = "We counted {size} people. {word.written} {share} were ill. {count} were ill."

  // "40%" reaches 40.5% by its own rounding.
  is_rounded =
    percent == 40 and count * 100 >= Int(size) * 40 and (count - 1) * 1000 < Int(size) * 405
  fits = count <= size and (is_near(count, Int(size) * percent, word) or is_rounded)
  expect (text, is_flagged(text)) == (text, not fits)
}

test "a clash anywhere at the site loosens each rough figure, which is still an estimate" {
  rows = rows_of("{rough} About 80 households. 85 households had no latrine.")
  expect rows[..4]
    == ["people ≈360–440", "people > children 230", "people > adults ≈130–210", "households ≈85–88"]
  expect rows_of("{rough}\n# Otash\nAbout 80 people. 85 were ill.") == rows_of(rough)
}

test "rough shares of an uncertain whole are flagged only if they still can't be true" {
  text = "100 to 200 children. About 53% of the children were girls and about 53% were boys."
  expect notes_on(text) == [] and is_flagged(text.replace("53", "60"))
}

test "a household size and a bare fraction have no slack" {
  report = "{rough} 180 were adults. 30 households had no latrine. Household size was about 5."
  expect notes_on("{report} How many people had no latrine?")
    == ["It follows that an estimated 150 people had no latrine, at 5 people per household."]
  expect is_flagged("We counted 420 people. Half were children: 110 girls and 90 boys.")
}
