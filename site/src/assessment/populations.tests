// People to write true reports about. Who is in a group is worked out here without the reader.

pub type Age = toddler | pupil | parent | elder
pub data Person { age: Age, is_female: Bool, is_ill: Bool, has_shelter: Bool }

// Ways to name a group, as the subject of a sentence and as what's said of one.
pub table Kind | subject: Str              | predicate: Str {
  child        | "children"                | "were children"
  under_five   | "children under five"     | "were under five"
  woman        | "women"                   | "were women"
  boy          | "boys"                    | "were boys"
  elder        | "older people"            | "were over 60"
  ill          | "ill people"              | "were ill"
  well         | "people who were not ill" | "were not ill"
  homeless     | "people without shelter"  | "had no shelter"
}

pub fn Person.is_a(self, kind: Kind) -> Bool {
  is_child = @age is :toddler | :pupil
  match kind {
    :child => is_child
    :under_five => @age == :toddler
    :woman => @is_female and not is_child
    :boy => is_child and not @is_female
    :elder => @age == :elder
    :ill => @is_ill
    :well => not @is_ill
    :homeless => not @has_shelter
  }
}
