// Words that stand before or after a pair of nouns.
import ./reports { inserted_range }

fn how_many(sentence: Str, wording: Str) -> Text {
  inserted_range("We counted 420 people. {sentence}", wording).in_figures()
}

expect how_many("There were 12 unaccompanied boys and girls.", "were girls") == "0–420"
expect how_many("We found 12 injured men and women.", "were injured") == "12–420"
expect how_many("300 women and children under five were ill.", "were under five") == "0–420"
