// Counts that are parted from their verb.
import ./reports { inserted_range }

fn how_many(sentence: Str, wording: Str) -> Text {
  inserted_range("We counted 420 people. {sentence}", wording).in_figures()
}

expect how_many("12 men and 3 women drowned.", "people drowned") == "15–420"
expect how_many("12 children (3 girls) drowned.", "were adults") == "0–408"
expect how_many("12 children, including 3 girls, also had fever.", "were adults") == "0–408"

expect how_many("Many were ill (12 boys), and 90 people had no shelter.", "boys had no shelter")
  == "0–90"
