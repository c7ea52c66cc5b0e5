// People and households are counted apart. A stated household size is the only way between them.
import ./range { Count, Range, covers }

pub type Unit = people | households

// People to a household, in hundredths. No household is smaller than one person.
pub type Hundredths = Int where 100 <= it <= 100_00

// A size may be given as a range, as in "5 to 6 people per household".
pub data HouseholdSize { least: Hundredths, most: Hundredths } where least <= most

pub fn HouseholdSize.in_words(self) -> Text {
  size = if @least == @most { decimal(@least) } else { "{decimal(@least)} to {decimal(@most)}" }
  "{size} people per household"
}

fn decimal(hundredths: Int) -> Text {
  if hundredths % 100 == 0 { return "{hundredths / 100}" }
  text = "{hundredths / 100}.{(hundredths % 100).zero_pad(2)}"
  text.strip_suffix("0") else text
}

// Whether that many households of this size could hold that many people, to the nearest person.
pub spec fn HouseholdSize.gives(self, households: Int, people: Int) -> Bool {
  households * @least - 50 < people * 100 <= households * @most + 50
}

pub fn HouseholdSize.people_in(self, households: Range) -> Range {
  // Each end is the product, to the nearest person.
  claim (result.low * 100 - households.low * @least).abs() <= 50
  claim (result.high is none) == (households.high is none)
  claim if households.high is some(most) and result.high is some(high) {
    (high * 100 - most * @most).abs() <= 50
  }

  claim every count: Count {
    every people: Count {
      if covers(households, count) and @gives(count, people) { covers(result, people) }
    }
  }

  // There are never fewer people than households.
  claim result.low >= households.low

  Range {
    low: nearest(households.low, @least),
    high: households.high.map(high => nearest(high, @most)),
  }
}

fn nearest(households: Count, size: Hundredths) -> Count { (households * size + 50) / 100 }

expect HouseholdSize { least: 525, most: 525 }.people_in(Range.exactly(30)) == Range.exactly(158)

expect HouseholdSize { least: 500, most: 600 }.people_in(Range.exactly(30)).in_figures()
  == "150–180"

expect HouseholdSize { least: 500, most: 520 }.in_words() == "5 to 5.2 people per household"
