import ../assessment/outline { outline_of }
import ../testing/reports { people_in }

fn bars(text: Str) -> List<Bar> {
  rows = outline_of(people_in(text))
  rows.map(row => bar_for(row, rows))
}

test "a part lies within its whole" {
  ill_men = bars("200 people: 100 children and 50 men. 10 to 20 men were ill.")[3]
  expect ill_men.frame == Stretch { left: 50.0, width: 25.0 }
  expect ill_men.certain == Stretch { left: 50.0, width: 5.0 }
  expect ill_men.possible == Stretch { left: 55.0, width: 5.0 }
  expect ill_men.excess.width == 0.0
}

test "a part that outgrows its whole sticks out by the excess" {
  adults = bars("80 people: 60 children and 40 adults.")[2]
  expect adults.excess == Stretch { left: 80.0, width: 20.0 }
}

expect bars("We counted 0 people.")[0].certain.width == 0.0
