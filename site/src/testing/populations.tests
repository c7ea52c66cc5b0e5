// People and households to write true reports about. Who is in a group is worked out here without
// the reader.
import ../assessment/sites { assess }
import ./reports { inserted_range, notes_on }

pub type Age = toddler | pupil | parent | elder
pub data Person { age: Age, is_female: Bool, is_ill: Bool, has_shelter: Bool }

// Ways to name a group, as the subject of a sentence and as what's said of one.
pub table Kind | subject: Str              | predicate: Str {
  child        | "children"                | "were children"
  under_five   | "children under five"     | "were under five"
  woman        | "women"                   | "were women"
  boy          | "boys"                    | "were boys"
  elder        | "older people"            | "were over 60"
  ill          | "ill people"              | "were ill"
  well         | "people who were not ill" | "were not ill"
  homeless     | "people without shelter"  | "had no shelter"
}

pub fn Person.is_a(self, kind: Kind) -> Bool {
  is_child = @age is :toddler | :pupil
  match kind {
    :child => is_child
    :under_five => @age == :toddler
    :woman => @is_female and not is_child
    :boy => is_child and not @is_female
    :elder => @age == :elder
    :ill => @is_ill
    :well => not @is_ill
    :homeless => not @has_shelter
  }
}

// How many are of all of the kinds.
pub fn number_of(people: [Person], kinds: [Kind]) -> Int {
  people.count(person => kinds.all(kind => person.is_a(kind)))
}

pub type HomeSize = Int where 1 <= it <= 4

// The first `size` of those who were drawn live here.
pub data Home {
  drawn: [Person; 4],
  size: HomeSize,
  has_shelter: Bool,
  has_latrine: Bool,
  is_female_headed: Bool,
}

pub fn members_of(homes: [Home]) -> List<Person> {
  homes.flat_map(home => {
    home.drawn[..home.size].map(person => Person { ..person, has_shelter: home.has_shelter })
  })
}

// Shelter is said of both units, so only the noun tells which one a count of it is in.
pub table HomeKind | subject: Str                 | predicate: Str {
  homeless         | "households without shelter" | "had no shelter"
  no_latrine       | "households with no latrine" | "had no latrine"
  latrine          | "households with a latrine"  | "had a latrine"
  female_headed    | "female-headed households"   | "were female-headed"
}

pub fn Home.is_a(self, kind: HomeKind) -> Bool {
  match kind {
    :homeless => not @has_shelter
    :no_latrine => not @has_latrine
    :latrine => @has_latrine
    :female_headed => @is_female_headed
  }
}

// The homes that are of all of the kinds.
pub fn homes_of(homes: [Home], kinds: [HomeKind]) -> List<Home> {
  homes.filter(home => kinds.all(kind => home.is_a(kind)))
}

// The report gets no note, and what's answered about any one or two of the kinds is true.
pub fn expect_true_of(people: [Person], report: Str, kinds: [Kind]) {
  expect (report, notes_on(report)) == (report, [])
  for at, first in kinds {
    for second in kinds[at..] {
      range = inserted_range(report, "people {first.predicate} and {second.predicate}")
      truth = number_of(people, [first, second])
      expect range.low <= truth <= (range.high else panic("no limit"))
    }
  }
}

pub fn is_flagged(report: Str) -> Bool {
  assess(report)[0].findings.any(it => it.topic == :impossible)
}
