// Parts of a group whose own size isn't read.
import ./sites { assess }

// What the page says of the whole site's children, whatever else it notes.
fn children_in(text: Str) -> Text {
  (assess("{text} How many people were children?")[0].findings
        .first_where(it => it.topic == :answered)?.replacement
      else "refused")
    .replace("It follows that ", "")
    .replace(" people were children.", "")
}

expect children_in("420 people. Many people were injured, including 12 children.")
  == "between 12 and 420"

expect children_in("420 people. Injured: 12 children and 5 women.") == "between 12 and 415"
expect children_in("420 people. Dozens fled. 12 of them were children.") == "at most 420"

expect children_in("420 people. We spoke to 30 people, including 8 men and 12 children.")
  == "at most 420"
