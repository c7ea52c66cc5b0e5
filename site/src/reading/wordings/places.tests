// Words that look as if they only say where or when the site was counted.
import ../../assessment/sites { assess }
import ../../counting/range { Range }
import ../../testing/reports { inserted_range, notes_on, rows_of }

test "children who were somewhere in particular aren't all of the children" {
  said = each(
    "lived outside the camp",
    "were from the town",
    "had an assessment",
    "lived in Kalma before the flood",
  )
  report = "We counted 420 people in Kalma. 40 children {said}."
  expect (said, inserted_range(report, "were adults").in_figures()) == (said, "0–380")
}

table Setting | opening: Str          | site: Str {
  unnamed     | "on 3 May"            | "the camp"
  named       | "in Kalma"            | "Kalma"
  camp        | "at Kalma camp"       | "Kalma camp"
  building    | "at the stadium"      | "the stadium"
  school      | "at Riverside school" | "Riverside school"
}

test "a count is of the whole site just when its words name no less than the site" {
  setting = each(Setting.all)
  (place, is_whole) = each(
    ("{each("in", "at")} {setting.site}{each("", " on 3 May", " today")}", true),
    ("{each("outside", "near", "from", "under")} {setting.site}", false),
    ("at {setting.site} {each("gate", "clinic", "without shelter", "before the flood")}", false),
    (each("outside", "in school", "here for a week"), false),
  )
  report = "We counted 420 people {setting.opening}. 40 children {each("were", "lived")} {place}."
  adults = inserted_range(report, "were adults").in_figures()
  expect (report, adults) == (report, if is_whole { "380" } else { "0–380" })
}

test "two places that shelter people are two groups, which may overlap" {
  text = "The school shelters 200 people and the church shelters 220 people."
  site = assess("We counted 420 people. {text}")[0]
  parts = site.rows.filter(it => it.kind == :part)
  expect site.findings == [] and parts.map(it => it.position.may_overlap) == [false, true]
  expect parts.map(it => it.range()) == [Range.exactly(200), Range.exactly(220)]
  expect rows_of(text)[0] == "people 220+"
}

test "places that shelter people give the rows of places where people live" {
  set_time_limit(120s)
  (first, second) = each(
    ("the school", "the church"),
    ("Kalma", "Otash"),
    ("Block A", "Block B"),
    ("Riverside school", "the old mosque"),
  )
  verb = each("shelters", "now hosts", "holds a total of", "has", "is home to")
  (total, link) = (each("", "We counted 420 people. "), each(" and ", ", and ", " while ", ". "))
  sheltered = "{total}{first} {verb} 200 people{link}{second} {verb} 220 people."
  stay = if verb == "has" { "were" } else { "live" }
  lived = "{total}200 people {stay} in {first}{link}220 people {stay} in {second}."
  expect (sheltered, rows_of(sheltered), notes_on(sheltered)) == (sheltered, rows_of(lived), [])
}

test "a site's only place is the whole site, whatever it's called" {
  place = each("The camp", "Kalma camp", "The school", "The old warehouse", "It", "Today the site")
  rest = "420 people in 80 households. 230 were children."
  expect rows_of("{place} {each("hosts", "shelters")} {rest}") == rows_of("We counted {rest}")
}

// The site's total, and the figure of each part.
fn counted_figures_in(text: Str) -> List<Text> {
  expect notes_on(text) == []
  assess(text)[0].rows
    .filter(it => it.kind != :remainder)
    .map(it => it.range()?.in_figures() else "?")
}

test counted_figures_in {
  "The school shelters 200 people, the church 220 and the mosque 100."                       => ["220+", "200", "220", "100"]
  "The school has 5 people and the church has 7 people."                                     => ["7+", "5", "7"]
  "The warehouse houses 200 people and the barn houses 220."                                 => ["220+", "200", "220"]
  "The school shelters 200 people, of whom 80 are boys, and the church shelters 220 people." => ["220+", "200", "80", "220"]
  "The school shelters 200 people in 40 households and the church shelters 220 people."      => ["220+", "200", "220", "40+", "40"]
  "The school shelters 200 people, the nurse treated 30 children."                           => ["200", "30"]
  "The school shelters 200 people. Kalma camp hosts 420 people."                             => ["420", "200"]
  "There are 80 households. Kalma camp hosts 420 people."                                    => ["420", "80"]
  "We counted 420 people. The school shelters 80 children."                                  => ["420", "80"]
}

test "beside a building, tents are a second place" {
  text = each(
    "200 people live in the school. 150 people live in tents.",
    "In the school: 200. In tents: 150.",
  )
  expect inserted_range(text, "people are there").in_words() == "at least 200"
  parts = assess(text)[0].rows.filter(it => it.kind == :part)
  expect parts.map(it => it.position.parent) == ["people", "people"]
}

expect counted_figures_in("200 people live in the school. 150 of them live in tents.")
  == ["200", "150"]

expect counted_figures_in("420 people live in the camp. 150 people live in tents.")
  == ["420", "150"]

const two_places: List<Text> = [
  "200 people live in FIRST. 150 people live in SECOND.",
  "200 people were in FIRST and 250 were in SECOND.",
  "We counted 200 people in FIRST and 150 in SECOND.",
  "We counted 200 people in FIRST. 150 people live in SECOND.",
  "FIRST shelters 200 people. 150 people are staying in SECOND.",
  "40 households live in FIRST. 30 households live in SECOND.",
  "200 IDPs live in FIRST. 150 people live in SECOND.",
  "In FIRST: 200, in SECOND: 150.",
  "200 people live in FIRST, of whom 150 live in SECOND.",
  "200 people live in FIRST. 150 children live in SECOND.",
]

const dwellings: List<Text> = [
  "tents",
  "huts",
  "makeshift shelters",
  "the tents",
  "a tent",
  "shacks",
  "tents near the school",
]

test "beside any building, dwellings give the figures that a church does" (picks: [u8; 3]) {
  set_time_limit(120s)
  buildings: List<Text> = ["the school", "the village clinic", "Riverside school", "Kalma Hospital"]
  pattern =
    two_places[picks[0] % two_places.size].replace("FIRST", buildings[picks[1] % buildings.size])
  text = pattern.replace("SECOND", dwellings[picks[2] % dwellings.size])
  expect (text, counted_figures_in(text))
    == (text, counted_figures_in(pattern.replace("SECOND", "the church")))
}

test "a settlement holds its dwellings, and so does a building that they're said to be at" {
  (site, dwelling) = each(
    (each("the village", "Kalma", "Stadium camp", "Block A"), each(dwellings)),
    ("the school", "tents at the school"),
  )
  text = "420 people live in {site}. 150 people live in {dwelling}."
  expect (text, counted_figures_in(text)) == (text, ["420", "150"])
}

expect counted_figures_in("The district hosts 420 people. 150 people live in tents.")
  == ["420", "150"]

expect counted_figures_in("The warehouse shelters 200 people. 150 people live in tents or huts.")
  == ["200+", "200", "150"]

test "those in another place aren't inside the first" {
  (text, people) = each(
    ("200 people live in the school and another 150 live in tents.", "at least 350"),
    ("200 people live in the school. A further 150 people live in tents.", "at least 350"),
    ("200 people live in the school and another 250 live in the church.", "at least 450"),
  )
  expect (text, inserted_range(text, "people are there").in_words()) == (text, people)
}

expect rows_of(
  "We counted 420 people. 200 people live in the school and another 150 live in tents."
).has("people > all others 70")

const first_places: List<Text> = [
  "FIRST people live in PLACE", "FIRST people were in PLACE", "We counted FIRST people in PLACE",
  "PLACE shelters FIRST people", "FIRST IDPs live in PLACE", "FIRST people (9 boys) live in PLACE",
]

const elsewhere: List<Text> = [
  "live in tents",
  "people live in huts",
  "are in the mosque",
  "people were in Otash",
  "people sleep outside",
]

test "those who are counted besides a place's are added to them" (
  picks: [u8; 5],
  first: u8,
  second: u8,
) {
  set_time_limit(120s)
  places: List<Text> = ["the school", "Riverside school", "Kalma", "Block A"]
  links: List<Text> = [" and ", ", and ", "; ", ". "]
  words: List<Text> = ["another", "a further", "an additional"]
  (inside, outside) = (Int(first) + 10, Int(second) + 1)
  opening = first_places[picks[0] % first_places.size]
    .replace("FIRST", "{inside}")
    .replace("PLACE", places[picks[1] % places.size])
  others = "{words[picks[2] % words.size]} {outside} {elsewhere[picks[3] % elsewhere.size]}"
  text = "{opening}{links[picks[4] % links.size]}{others}."
  expect (text, counted_figures_in(text)[0]) == (text, "{inside + outside}+")
}

test "another place is apart from a building, and not just from its parts" {
  parts = each(", of whom 80 are children", ", including 30 boys and 50 girls")
  text = "200 people live in the school{parts}{each(", and", ";", ".")} another 150 live in tents."
  expect (text, counted_figures_in(text)[0]) == (text, "350+")
}

test "a place stays the whole site if the others are only apart from some of its people" {
  text = each(
    "420 people live in the school. 30 are ill and another 20 are injured.",
    "420 people live in the school. 30 of them are ill and another 20 live in tents.",
    "Of the 420 people in the school, 80 are children, and another 20 live in tents.",
    "420 people live in Kalma. 200 live in tents and another 150 live in the church.",
    "We counted 420 people in Kalma. 40 people in Kalma were ill. Another 30 were injured.",
  )
  expect (text, counted_figures_in(text)[0]) == (text, "420")
}
