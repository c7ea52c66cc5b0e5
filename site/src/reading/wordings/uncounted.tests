// Parts of a group whose own size isn't read.
import ../../testing/populations { Person, number_of }
import ../../testing/reports { answer_to, group_named, people_in }

const children = "people were children"

expect answer_to("420 people. Many people were injured, including 12 children.", children)
  == "between 12 and 420"

expect answer_to("420 people. Injured: 12 children and 5 women.", children) == "between 12 and 415"
expect answer_to("420 people. Dozens fled. 12 of them were children.", children) == "at most 420"

expect answer_to("420 people. We spoke to 30 people, including 8 men and 12 children.", children)
  == "at most 420"

table Whole | words: Str {
  vague     | "Many people were ill"
  nounless  | "Dozens were ill"
  lots      | "Hundreds of residents were ill"
  plain     | "People were ill"
  unread    | "We spoke to 9 ill people"
  met       | "We met many ill people"
  unknown   | "Illness had spread to many"
}

table Parts | pattern: Str {
  including | ", including BOYS boys and CHILDREN children."
  colon     | ": WOMEN women, 2 nurses and CHILDREN children."
  bracket   | " (CHILDREN children)."
  whom      | ", of whom WOMEN were women and CHILDREN were children."
  of_them   | ", CHILDREN of them children."
  them      | ". WOMEN of them were women. CHILDREN of them were children."
  these     | ". Of these, CHILDREN were children."
}

test "the parts of a vague or unread whole never give a false figure" (people: [Person; 20]) {
  set_time_limit(120s)
  (whole, parts) = (each(Whole.all), each(Parts.all))
  told = parts.pattern
    .replace("BOYS", "{number_of(people, [:ill, :boy])}")
    .replace("WOMEN", "{number_of(people, [:ill, :woman])}")
    .replace("CHILDREN", "{number_of(people, [:ill, :child])}")
  census = people_in("We counted 20 people. {whole.words}{told}")
  range = (census.figure(group_named("children")) else panic("a clash")).measure.range
  expect range.low <= number_of(people, [:child]) <= (range.high else panic("no limit"))
}
