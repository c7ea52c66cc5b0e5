import ../../counting/group { Group }
import ../../counting/nesting { is_empty, is_same, is_within }
import ../helpers { pieces_of }
import ./features { group_of }

fn reading(text: Str) -> Text {
  found = read_description(pieces_of(text)) else return "not a head count"
  "{found.unit?.name else "?"} [{list(found.subject)}] [{list(found.predicate)}]"
}

fn list(features: [Feature]) -> Text {
  features.filter(it => it.group is not :everyone).map(it => it.affirmed).join("; ")
}

fn group(text: Str) -> Group {
  group_of((read_description(pieces_of(text)) else panic("unread")).features())
}

expect reading("people") == "people [] []"
expect reading("families were counted here on 12 March") == "households [] []"
expect reading("were children") == "? [] [were children]"
expect reading("of the children were under five") == "people [were children] [were under five]"

expect reading("pregnant women without shelter were ill")
  == "people [were pregnant; were women; had no shelter] [were ill]"

expect reading("of the injured were girls") == "? [were injured] [were girls]"

expect reading("people who had no shelter were ill or had fever")
  == "people [had no shelter] [were ill or had fever]"

expect reading("households had no food and no water") == "households [] [had no food; had no water]"
expect reading("households had no food or water") == "households [] [had no food or water]"
expect reading("lived in tents and huts") == "? [] [lived in tents or lived in huts]"
expect reading("female-headed households") == "households [were female-headed] []"
expect reading("were children but not under five") == "? [] [were children; were not under five]"

test "things aren't people" {
  text = each(
    "latrines served children",
    "damaged tents",
    "of the wells were dry",
    "km away",
    "",
    "people and households",
  )
  expect reading(text) == "not a head count"
}

expect is_within(group("under-fives"), group("children"))
expect is_within(group("older people"), group("adults"))
expect is_empty(group("women were girls"))
expect is_empty(group("were both women and children"))
expect not is_empty(group("women had children under five"))
expect is_same(group("boys and girls"), group("children"))
expect is_same(group("were women and children"), group("were not men"))
expect is_same(group("were neither ill nor injured"), :outside(group("were ill or injured")))

expect is_same(
  group("were children or people without shelter"),
  group("were children or had no shelter"),
)

expect is_same(
  group("had shelter or were girls and were ill"),
  :either(group("had shelter"), group("ill girls")),
)

expect is_same(
  group("needed food or shelter"),
  :either(group("needed food"), group("needed shelter")),
)

expect is_same(group("pregnant women and girls"), group("pregnant females"))
expect is_within(group("children"), group("pregnant women and children"))
expect is_within(group("children"), group("ill women or children"))
