// Parts of a group whose own size isn't read.
import ../../assessment/sites { assess }
import ../../testing/populations { Person, number_of }
import ../../testing/reports { group_named, people_in }

// What the page says of the whole site's children, whatever else it notes.
fn children_in(text: Str) -> Text {
  (assess("{text} How many people were children?")[0].findings
        .first_where(it => it.topic == :answered)?.replacement
      else "refused")
    .replace("It follows that ", "")
    .replace(" people were children.", "")
}

expect children_in("420 people. Many people were injured, including 12 children.")
  == "between 12 and 420"

expect children_in("420 people. Injured: 12 children and 5 women.") == "between 12 and 415"
expect children_in("420 people. Dozens fled. 12 of them were children.") == "at most 420"

expect children_in("420 people. We spoke to 30 people, including 8 men and 12 children.")
  == "at most 420"

table Whole | words: Str {
  vague     | "Many people were ill"
  nounless  | "Dozens were ill"
  lots      | "Hundreds of residents were ill"
  plain     | "People were ill"
  unread    | "We spoke to 9 ill people"
  met       | "We met many ill people"
  unknown   | "Illness had spread to many"
}

table Parts | pattern: Str {
  including | ", including BOYS boys and CHILDREN children."
  colon     | ": WOMEN women, 2 nurses and CHILDREN children."
  bracket   | " (CHILDREN children)."
  whom      | ", of whom WOMEN were women and CHILDREN were children."
  of_them   | ", CHILDREN of them children."
  them      | ". WOMEN of them were women. CHILDREN of them were children."
  these     | ". Of these, CHILDREN were children."
}

test "the parts of a vague or unread whole never give a false figure" (people: [Person; 20]) {
  set_time_limit(120s)
  (whole, parts) = (each(Whole.all), each(Parts.all))
  told = parts.pattern
    .replace("BOYS", "{number_of(people, [:ill, :boy])}")
    .replace("WOMEN", "{number_of(people, [:ill, :woman])}")
    .replace("CHILDREN", "{number_of(people, [:ill, :child])}")
  census = people_in("We counted 20 people. {whole.words}{told}")
  range = (census.figure(group_named("children")) else panic("a clash")).measure.range
  expect range.low <= number_of(people, [:child]) <= (range.high else panic("no limit"))
}
