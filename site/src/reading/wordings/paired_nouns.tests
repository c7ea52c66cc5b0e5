// Words that stand before or after a pair of nouns.
import ../../testing/populations { Kind, Person, number_of }
import ../../testing/reports { group_named, how_many, people_in, total }

expect how_many("{total} There were 12 unaccompanied boys and girls.", "were girls") == "0–420"
expect how_many("{total} We found 12 injured men and women.", "were injured") == "12–420"
expect how_many("{total} 300 women and children under five were ill.", "were under five") == "0–420"

table Pair        | words: Str {
  adults          | "ill men and women"
  children        | "ill boys and girls"
  dependents      | "ill women and children"
  three           | "ill men, women and children"
  either          | "ill girls or boys"
  own_adjectives  | "ill men and elderly women"
  plain_first     | "ill people and children"
  elderly         | "elderly men and women"
  unshared        | "elderly women and children"
  young           | "boys and girls under five"
  young_last      | "women and children under five"
  young_last_of_3 | "men, women and children under five"
}

fn Pair.takes_in(self, person: Person) -> Bool {
  (is_child, is_elder) = (person.is_a(:child), person.is_a(:elder))
  match self {
    :adults => person.is_ill and not is_child
    :children | :either => person.is_ill and is_child
    :dependents => person.is_ill and (is_child or person.is_female)
    :three => person.is_ill
    :own_adjectives => if person.is_female { is_elder } else { person.is_ill and not is_child }
    :plain_first => person.is_ill or is_child
    :elderly => is_elder
    :unshared => is_child or (is_elder and person.is_female)
    :young => person.is_a(:under_five)
    :young_last => person.is_a(:under_five) or person.is_a(:woman)
    :young_last_of_3 => person.is_a(:under_five) or not is_child
  }
}

test "a count of a pair of nouns is of just those whom it describes" (people: [Person; 20]) {
  set_time_limit(120s)
  pair = each(Pair.all)
  count = people.count(it => pair.takes_in(it) and not it.has_shelter)
  census = people_in("We counted 20 people. {count} {pair.words} had no shelter.")
  for kind in Kind.all {
    range = (census.figure(group_named("{kind.subject} had no shelter"))
      else panic("a clash")).measure.range
    expect range.low <= number_of(people, [kind, :homeless]) <= (range.high else panic("no limit"))
  }
}
