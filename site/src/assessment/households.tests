// True reports of drawn households, and of the people who live in them.
import ../counting/range { Range }
import ../testing/populations {
  Home, HomeKind, HomeSize, Kind, homes_of, is_flagged, members_of, number_of,
}
import ../testing/reports { inserted_range, notes_on, rows_of }
import ./sentences { explain_refusal }

// They all give the same five counts.
table Opening | pattern: Str {
  apart       | "We counted PEOPLE people. ROOFLESS people had no shelter. There were HOMES households. RUINED households had no shelter. LACKING households had no latrine."
  relative    | "There were HOMES households, of which RUINED had no shelter and LACKING had no latrine. We counted PEOPLE people, of whom ROOFLESS had no shelter."
  together    | "We counted PEOPLE people in HOMES households. ROOFLESS people in RUINED households had no shelter. Of the households, LACKING had no latrine."
  bracketed   | "The site hosts HOMES families (PEOPLE people). LACKING of the families had no latrine. RUINED families and ROOFLESS people had no shelter."
  nounless    | "We counted PEOPLE people. ROOFLESS had no shelter. There were HOMES households. RUINED had no shelter; LACKING had no latrine."
}

fn tell(opening: Opening, homes: [Home]) -> Text {
  people = members_of(homes)
  opening.pattern
      .replace("PEOPLE", "{people.size}")
      .replace("ROOFLESS", "{number_of(people, [:homeless])}")
      .replace("HOMES", "{homes.size}")
      .replace("RUINED", "{homes_of(homes, [:homeless]).size}")
      .replace("LACKING", "{homes_of(homes, [:no_latrine]).size}")
    + " {homes_of(homes, [:female_headed]).size} households were female-headed."
}

fn tell_with(opening: Opening, homes: [Home], kind: Kind) -> Text {
  "{tell(opening, homes)} {number_of(members_of(homes), [kind])} people {kind.predicate}."
}

fn holds(range: Range, truth: Int) -> Bool {
  range.low <= truth <= (range.high else panic("no limit"))
}

fn is_estimate(report: Str, wording: Str) -> Bool {
  notes_on("{report} How many {wording}?")[0].starts_with("It follows that an estimated ")
}

test "each unit has the rows that it would have alone, with a household size or without" (
  homes: [Home; 8],
  opening: Opening,
) {
  set_time_limit(120s)
  people = members_of(homes)
  of_people = "{people.size} people. {number_of(people, [:homeless])} people had no shelter."
  var of_homes = "{homes.size} households."
  for kind in [HomeKind.homeless, :no_latrine, :female_headed] {
    of_homes.add(" {homes_of(homes, [kind]).size} households {kind.predicate}.")
  }

  for size in ["", "Household size was 5."] {
    report = "{tell(opening, homes)} {size}"
    expect (report, notes_on(report)) == (report, [])
    expect rows_of(report).sorted() == (rows_of(of_people) + rows_of(of_homes)).sorted()
  }
}

test "a question in one unit gets a true answer in that unit, which is no estimate" (
  homes: [Home; 8],
  opening: Opening,
  a: HomeKind,
  b: HomeKind,
) {
  set_time_limit(120s)
  report = "{tell(opening, homes)} Household size was 5."
  wording = "households {a.predicate} or {b.predicate}"
  expect holds(inserted_range(report, wording), homes.count(it => it.is_a(a) or it.is_a(b)))
  expect not is_estimate(report, wording)

  homeless = number_of(members_of(homes), [:homeless])
  expect inserted_range(report, "people had no shelter").in_figures() == "{homeless}"
  expect not is_estimate(report, "people had no shelter")
}

test "households that outgrow their whole are flagged, however many people there are" (
  homes: [Home; 8],
  opening: Opening,
  kind: HomeKind,
) {
  set_time_limit(120s)
  whole = homes_of(homes, [kind]).size
  expect notes_on("{tell(opening, homes)} {whole} of the {kind.subject} had no stove.") == []
  expect is_flagged("{tell(opening, homes)} {whole + 1} of the {kind.subject} had no stove.")
}

test "a mixed question waits for a size, and a true size gives an estimate that holds the truth" (
  homes: [Home; 8],
  opening: Opening,
  kind: Kind,
  home_kind: HomeKind,
  is_either: Bool,
) {
  set_time_limit(120s)
  report = tell_with(opening, homes, kind)
  joint = if is_either { "or" } else { "and" }
  wording = "people {kind.predicate} {joint} lived in {home_kind.subject}"
  expect notes_on("{report} How many {wording}?") == [explain_refusal(:needs_household_size)]

  residents = members_of(homes_of(homes, [home_kind]))
  in_both = number_of(residents, [kind])
  in_either = number_of(members_of(homes), [kind]) + residents.size - in_both
  sizes = homes.map(home => home.size).sorted()
  sized = "{report} Household size was {sizes[0]} to {sizes[sizes.size - 1]}."
  expect holds(inserted_range(sized, wording), if is_either { in_either } else { in_both })
  expect is_estimate(sized, wording)
}

test "if households are all of one size, an estimate is as narrow as a head count would be" (
  drawn: [Home; 8],
  size: HomeSize,
  opening: Opening,
  kind: Kind,
) {
  set_time_limit(120s)
  homes = drawn.map(home => Home { ..home, size })
  report = "{tell_with(opening, homes, kind)} Household size was {size}."
  people = members_of(homes)
  (first, second) = (number_of(people, [kind]), members_of(homes_of(homes, [:no_latrine])).size)
  for lacking in ["had no latrine", "lived in households that had no latrine"] {
    range = inserted_range(report, "people {kind.predicate} or {lacking}")
    expect range.low == max(first, second) and range.high == min(first + second, people.size)
  }
}

test "groups of households aren't added up to more people than the site could hold" {
  report = "80 households. 30 had no latrine. 70 had no stove. Household size was 5."
  expect inserted_range(report, "people had no latrine or had no stove").in_figures() == "350–400"
}

test "the people in several groups of households are those households times the size" (
  homes: [Home; 8],
  size: HomeSize,
  a: HomeKind,
  b: HomeKind,
  is_either: Bool,
  is_overlap_stated: Bool,
) {
  set_time_limit(120s)
  var report = "There were {homes.size} households. Household size was {size}."
  for kind in [a, b] {
    report.add(" {homes_of(homes, [kind]).size} households {kind.predicate}.")
  }

  if is_overlap_stated {
    report.add(" {homes_of(homes, [a, b]).size} {a.subject} {b.predicate}.")
  }

  joint = if is_either { "or" } else { "and" }
  said = "{a.predicate} {joint} {b.predicate}"
  Range { low, high } = inserted_range(report, "households {said}")
  for wording in ["people {said}", "people {a.predicate} {joint} lived in {b.subject}"] {
    range = inserted_range(report, wording)
    expect range.low == low * size and range.high == (high else panic("no limit")) * size
  }
}
