// Reports that open with a count of the displaced.
import ../../assessment/sites { assess }
import ../../testing/populations { Home, Kind, Person, homes_of, members_of, number_of }
import ../../testing/reports { inserted_range, notes_on, rows_of }

expect inserted_range("The camp hosts 3,400 IDPs. 2,000 are children.", "are adults").in_figures()
  == "1,400"

expect notes_on("We counted 420 displaced people. 230 were children. 300 were adults.")
  == ["230 children + 300 adults = 530, which is 110 more than the 420 people."]

expect rows_of("We counted 420 refugees. In all, we counted 900 people.")
  == ["people 900", "people > refugees 420", "people > not refugees 480"]

test "an opening group gives the rows that a plain total does" (
  people: [Person; 20],
  kinds: [Kind; 2],
) {
  set_time_limit(120s)
  group = each("IDPs", "refugees", "returnees", "displaced people", "internally displaced persons")
  opening =
    each("The camp hosts 20 WHO", "20 WHO live in Kalma", "Kalma hosts 20 WHO in 5 households")
  report = "{opening}. {number_of(people, kinds[..1])} people {kinds[0].predicate}. "
    + "{number_of(people, kinds[1..])} of the WHO {kinds[1].predicate}."
  text = report.replace("WHO", group)
  expect (text, rows_of(text), notes_on(text))
    == (text, rows_of(report.replace("WHO", "people")), [])
}

fn totals(text: Str) -> List<Text> { rows_of(text).filter(it => not it.contains(">")) }

test totals {
  "We counted 420 refugees and 100 returnees."             => ["people 420+"]
  "We counted 420 refugees and 100 hosts."                 => ["people 420+"]
  "420 refugees. 100 people were from the host community." => ["people 420+"]
  "420 refugees. There are 30 host families."              => ["people 420+", "households 30+"]
  "420 refugees. 30 returnees were ill."                   => ["people 420+"]
  "420 refugees. Another 50 people arrived."               => ["people 470+"]
  "420 displaced people. 60% were displaced."              => ["people 420+"]
  "420 displaced children."                                => ["people 420+"]
  "230 children. 420 refugees."                            => ["people 420+"]
  "No refugees were counted. 230 were children."           => ["people 230+"]
  "We counted 300 IDPs in Kalma and 200 IDPs in Otash."    => ["people 300+"]
  "420 people were displaced."                             => ["people 420+"]
  "3,400 IDPs. 30 households were displaced."              => ["people 3,400", "households 30+"]
  "420 displaced people, including 30 refugee households." => ["people 420", "households 30+"]
  "420 refugees. 80 refugee families. In all, we counted 900 people." => ["people 900", "households 80+"]
  "600 displaced households. 3,400 IDPs."                  => ["people 3,400", "households 600"]
  "420 refugees. 200 lived with host families."            => ["people 420"]
  "420 displaced people, including 100 refugees and 50 returnees." => ["people 420"]
  "420 refugees. 30 of them were hosts."                   => ["people 420"]
  "The census enumerated a total of 420 people."           => ["people 420"]
  "The camp population reached a total of 420."            => ["people 420"]
  "Resident population: 420."                              => ["people 420"]
  "IDP population: 420. Host population: 100."             => ["people 420+"]
  "Male population: 200. Female population: 220."          => ["people 420"]
  "80 refugee families."                                   => ["households 80"]
  "3,400 IDPs in 600 displaced households."                => ["people 3,400", "households 600"]
  "3,400 IDPs. There are 600 displaced households."        => ["people 3,400", "households 600"]
  "600 displaced households. We surveyed 60 households."   => ["households 600"]
  "We surveyed 60 displaced households. There are 240 households." => ["households 240"]
}

fn among_refugees(wording: Str) -> Text {
  inserted_range("We counted 420 refugees. 230 were children.", wording).in_figures()
}

test among_refugees {
  "refugees were adults"             => "190"
  "of the refugees were children"    => "230"
  "were refugees"                    => "420"
  "were not refugees"                => "0"
  "people were children or refugees" => "420"
}

test "a total of displaced households becomes people only by a stated size" {
  wording = "people {each("were displaced", "lived in displaced households")}"
  report = "We counted 600 displaced households."
  expect notes_on("{report} How many {wording}?")[0].contains("State one household size")
  expect notes_on("{report} Household size was 5. How many {wording}?")
    == ["It follows that an estimated 3,000 {wording}, at 5 people per household."]
}

test "those who were displaced aren't everyone" {
  text = each(
    "300 people were displaced and 1,200 people were affected.",
    "Displaced: 300. Affected: 1,200.",
  )
  expect notes_on(text) == [] and totals(text) == ["people 1,200+"]
  expect rows_of(text).has("people > displaced 300")
}

test "the displaced may overlap another group, or not" {
  said = each("were displaced", "are refugees")
  report = "300 people {said}. 200 people lost their crops."
  expect inserted_range(report, "people {said} or lost their crops").in_figures() == "300–500"
}

test "the displaced aren't the total after a count in the other unit" {
  homes = "We counted 420 people, including 30 displaced households. 50 households had no latrine."
  expect notes_on(homes) == [] and totals(homes) == ["people 420", "households 50+"]

  people = "There are 80 households. 100 refugees live there. 230 people were children."
  expect notes_on(people) == [] and totals(people) == ["people 230+", "households 80"]
}

test "an opening count that names the displaced is the total, and so are their households" {
  both = "The camp hosts 3,400 IDPs. There are 680 displaced households. "
    + "2,000 people are children. 210 households have no latrine."
  expect rows_of(both).has("households > had a latrine 470")

  text = each(
    both,
    "IDPs: 3,400. Children: 2,000.",
    "IDPs: 3,400 people. Children: 2,000.",
    "3,400 IDPs were registered. 2,000 are children.",
    "Of the 3,400 IDPs, 2,000 are children.",
    "The displaced population is 3,400. 2,000 are children.",
  )
  expect notes_on(text) == [] and rows_of(text).has("people > adults 1,400")
}

// The report is of these homes, so it has no clash, and its totals have to leave room for them all.
fn expect_room_for(homes: [Home], report: Str) {
  site = assess(report)[0]
  expect (report, site.findings.any(it => it.topic == :impossible)) == (report, false)
  for row in site.rows.filter(it => it.kind == :total) {
    truth = if row.cohort.unit == :people { members_of(homes).size } else { homes.size }
    range = row.range() else panic("no figure")
    expect (report, range.low <= truth <= (range.high else truth)) == (report, true)
  }
}

// Here the homes that have no shelter are the displaced ones.
fn with_displaced(homes: [Home], pattern: Str) -> Text {
  displaced = homes_of(homes, [:homeless])
  pattern.replace("PEOPLE", "{members_of(displaced).size}").replace("HOMES", "{displaced.size}")
}

const said_of_them: List<Text> = [
  "PEOPLE people were displaced",
  "PEOPLE have been internally displaced",
  "PEOPLE people are refugees",
  "PEOPLE were IDPs",
  "Displaced: PEOPLE",
  "Displaced: PEOPLE people",
  "Total displaced: PEOPLE",
  "People displaced: PEOPLE",
  "PEOPLE people displaced",
  "We counted PEOPLE people who are returnees",
  "HOMES households were displaced",
  "Households displaced: HOMES",
  "PEOPLE people in HOMES households were displaced",
  "Floods displaced a total of PEOPLE people",
  "The storm hit a total of HOMES households",
  "We evacuated a total of PEOPLE people",
  "Affected population: PEOPLE",
  "The flood-affected population is PEOPLE people",
  "Total population displaced: PEOPLE",
]

test "those to whom something happened are never taken for everyone" (homes: [Home; 5], pick: u8) {
  set_time_limit(120s)
  opening = with_displaced(homes, said_of_them[pick % said_of_them.size])
  children = "{number_of(members_of(homes), [:child])} people were children"
  expect_room_for(homes, "{opening}. {children}.")
}

test "after any other count, the displaced are only a group" (homes: [Home; 5]) {
  set_time_limit(120s)
  people = members_of(homes)
  first = each(
    "We counted {people.size} people",
    "There are {homes.size} households",
    "{number_of(people, [:ill])} people were ill",
    "{homes_of(homes, [:no_latrine]).size} households had no latrine",
    with_displaced(homes, "PEOPLE people were displaced"),
  )
  named = each("We counted PEOPLE displaced people", "Displaced households: HOMES")
  expect_room_for(homes, "{first}. {with_displaced(homes, named)}.")
}

test "\"a total of\" and \"population\" don't make everyone of a group" {
  expect totals("Affected population: 1,200. Displaced population: 300.") == ["people 1,200+"]
  expect rows_of("We treated a total of 40 people.") == ["people 40+", "people > treated 40"]
  expect notes_on("Floods displaced a total of 300 people.") == ["Not read as a head count"]
}
