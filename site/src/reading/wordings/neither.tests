// "Neither" and "not both", beside other conditions.
import ../../testing/populations { Kind, Person, number_of }
import ../../testing/reports { how_many, inserted_range, notes_on }

const report = "420 people. 230 children. 100 women. 40 were ill. 30 were injured."

expect how_many(report, "people were ill and neither women nor children") == "0–40"
expect how_many(report, "people were children and were neither ill nor injured") == "160–230"
expect how_many(report, "people were children or were neither ill nor injured") == "350–420"
expect how_many(report, "people were ill or injured but not both") == "10–70"
expect notes_on("{report} 200 were children but were neither ill nor injured.") == []

test "a denial reaches just the groups that it names" (people: [Person; 20], kinds: [Kind; 3]) {
  set_time_limit(120s)
  counts = kinds.map(kind => "{number_of(people, [kind])} people {kind.predicate}.")
  text = "We counted 20 people. {counts.join(" ")}"
  (a, b, c) = (kinds[0], kinds[1], kinds[2])
  neither = "were neither {b.subject} nor {c.subject}"
  in_neither = people.filter(it => not it.is_a(b) and not it.is_a(c))
  (both, first) = (number_of(in_neither, [a]), number_of(people, [a]))
  for (wording, truth) in [
    ("people {a.predicate} and {neither}", both),
    ("people {neither} and {a.predicate}", both),
    ("people {a.predicate} or {neither}", first + in_neither.size - both),
    ("were {a.subject} who {neither}", both),
    (
      "people {b.predicate} or {c.predicate} but not both",
      people.count(it => it.is_a(b) != it.is_a(c)),
    ),
  ] {
    // The "not" of "people who were not ill nor boys" may reach the boys, so that's refused.
    if b == :well and wording.contains(neither) { continue }
    range = inserted_range(text, wording)
    expect range.low <= truth <= (range.high else panic("no limit"))
  }
}
