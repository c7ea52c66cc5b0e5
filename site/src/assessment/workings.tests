import ../testing/reports { brief, group_named, people_in }

fn working(text: Str, wording: Str) -> List<Text> {
  census = people_in(text)
  explain_measure(census, (census.figure(group_named(wording)) else panic("withheld")).measure)
}

fn flags(text: Str) -> List<Text> {
  census = people_in(text)
  census.entries.filter_map(entry => entry.conflict).map(it => explain_conflict(census, it))
}

expect working(brief, "adults") == ["190 = 420 people − 230 children"]
expect working(brief, "were aged 5 to 17") == ["170 = 230 children − 60 children under five"]

expect working(brief, "were children or had no shelter")
  == ["At least the 230 children", "At most 320: 230 children + 90 people with no shelter"]

expect flags("{brief} There were 110 women and 80 men.") == []

expect flags("{brief} There were 110 women and 81 men.")
  == ["230 children + 110 women + 81 men = 421, which is 1 more than the 420 people."]

expect flags("{brief} 250 children were injured.")
  == ["250 injured children is 20 more than the 230 children."]

expect flags("{brief} 400 people were injured.") == []

expect flags("{brief} 400 people were ill, including 10 children.")
  == ["There must be at least 210: 230 children + 400 ill people − 420 people."]

expect flags("{brief} Of the 240 children, 9 were ill.")
  == ["The children are counted as 230 and also as 240."]

expect flags("{brief} 5 of the children were over 60.") == ["There can't be any children over 60."]

expect flags("There were 300 adults and 230 children. In all, we counted 420 people.")
  == ["300 adults + 230 children = 530, which is 110 more than the 420 people."]

expect flags("{brief} All of the children were ill. 5 of the children were not ill.")
  == ["The children who were not ill are counted as 0 and also as 5."]
