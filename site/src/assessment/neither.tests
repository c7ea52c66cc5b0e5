// "Neither" and "not both", beside other conditions.
import ./reports { inserted_range, notes_on }

const report = "420 people. 230 children. 100 women. 40 were ill. 30 were injured."

fn how_many(wording: Str) -> Text { inserted_range(report, wording).in_figures() }

expect how_many("people were ill and neither women nor children") == "0–40"
expect how_many("people were children and were neither ill nor injured") == "160–230"
expect how_many("people were children or were neither ill nor injured") == "350–420"
expect how_many("people were ill or injured but not both") == "10–70"
expect notes_on("{report} 200 were children but were neither ill nor injured.") == []
