import ./headings { passages_of }
import ./sections { read_sections }

// The heading's name, and then its date if it has one.
fn parts_of(heading: Str) -> Text {
  passage = passages_of("Évora\n{heading}\n9 people.")[1]
  if passage.date is some(date) { "{passage.name}|{date.written}" } else { passage.name }
}

test parts_of {
  "# South (4 March 2026)"    => "South|4 March 2026"
  "# South (04 MAR 2026)"     => "South|04 MAR 2026"
  "# South (2026-03-04)"      => "South|2026-03-04"
  "# South (4 march)"         => "South|4 march"
  "# South (4 Sept)"          => "South|4 Sept"
  "##Évora 2( 4 Mar ) ##\r"   => "Évora 2|4 Mar"
  "# South\u{a0}(4\u{a0}Mar)" => "South|4\u{a0}Mar"
  "# East (Zone 2) (4 Mar)"   => "East (Zone 2)|4 Mar"
  "# Summary: (4 Mar)"        => "Summary:|4 Mar"
  "# Summary (4 Mar):"        => "Summary:|4 Mar"
  "# South (31 April)"        => "South|31 April"
  "# South (2026-13-00)"      => "South|2026-13-00"
}

test "anything else stays in the name" {
  name = each(
    "East (Zone 2)",
    "East (4/3/2026)",
    "(4 March 2026)",
    "(4 Mar):",
    "East (4 Mar) camp",
    "East (4 Mar) (Zone 2)",
    "East 4 Mar",
    "East [4 Mar]",
    "East (4 Mar",
    "East (4 Mar))",
    "East ()",
    "East (March 2026)",
    "East (March 4)",
    "East (4th March)",
    "East (4 Mar 26)",
    "East (4 Marc)",
    "East (4 markets)",
    "East (420 March)",
    "East (+4 Mar)",
    "East (4 Mar 2026 pm)",
    "East (2026-3-4)",
    "East (04-03-2026)",
    "East (2026-03)",
    "East (2026-03-04-1)",
  )
  expect parts_of("# {name}") == name
}

test "each month is known by its name and by its first three letters" {
  names = "January February March April May June July August September October November December"
  month = each(1..=12)
  name = names.words().list()[month - 1]
  expect read_day("4 {each(name, name[..3])} 2026") == Day { year: 2026, month, number: 4 }
}

test "a heading's date is neither read nor listed as a count" {
  name = each("South", "Children", "We counted", "People:", "Of the", "Total")
  date = each("4 Mar", "99 May", "12 may 2026", "31 April 1200", "2026-03-04")
  for section in read_sections("# A\npeople\n# {name} ({date})\npeople were ill.") {
    expect section.statements == [] and section.skipped == []
  }
}

test "a head count in a dated heading's name is still listed" {
  text = "# Camp of 40 people (4 Mar)"
  expect read_sections(text)[0].skipped.map(it => Text(it.span.of(text))) == ["40 people"]
}

// The calendar, by the rhyme.
fn days_in(year: Int?, month: Int) -> Int {
  is_leap = year.map(it => it % 4 == 0 and (it % 100 != 0 or it % 400 == 0)) else true
  match month {
    4 | 6 | 9 | 11 => 30
    2 => if is_leap { 29 } else { 28 }
    1..=12 => 31
    else => 0
  }
}

test "a day exists just when its month has it" {
  (year, month) = (each(1900, 2000, 2026, 2028), each(0..=13))
  for number in 0..=99 {
    day = read_day("{year}-{month.zero_pad(2)}-{number.zero_pad(2)}") else panic("it's a date")
    expect day.exists() == (1 <= number <= days_in(year, month))
    expect Day { ..day, year: none }.exists() == (1 <= number <= days_in(none, month))
  }
}
