import ../assessment/sites { assess }

fn marked(before: Str, after: Str) -> Text {
  marks = carry_over(assess(before).flat_map(site => marks_of(site)), before, after)
  segments(after, marks)
    .map(it => if it.mark is some(mark) { "[{mark.style.name} {it.text}]" } else { it.text })
    .join("")
}

test "a count, a clash and a number that was passed over are each marked" {
  text = "We counted 5 people, of whom 6 were ill, and 2 wells."
  expect marked(text, text)
    == "We counted [count 5 people], of whom [clash 6 were ill], and [passed_over 2 wells]."
}

expect marked("5 men, 6 boys", "5 men, then 6 boys") == "[count 5 men], then [count 6 boys]"
expect marked("5 men, 6 boys", "5 old men, 6 boys") == "[count 5 old men], [count 6 boys]"
expect marked("5 men, 6 boys", "5 m") == "5 m"

test "the segments spell out the text after any edit" (
  start: Text,
  old_part: Text,
  new_part: Text,
) {
  set_time_limit(120s)
  (before, after) = ("{start}. 5 men{old_part}é, 6 boys", "{start}. 5 men{new_part}è, 6 boys")
  marks = carry_over(assess(before).flat_map(site => marks_of(site)), before, after)
  expect segments(after, marks).map(it => it.text).join("") == after
}
