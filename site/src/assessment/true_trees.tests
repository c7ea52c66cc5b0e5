// The tree of a true report, set beside the people and households that it was written about.
import ../counting/group { Member }
import ../counting/units { Unit }
import ./outline { Row }
import ./populations { Home, HomeKind, Kind, Person, homes_of, members_of, number_of }
import ./sites { assess }

type Wording = exact | at_least | at_most | span | percent | all_or_none

// A true way to say that `part` of a group of `whole` are something.
fn amount(wording: Wording, part: Int, whole: Int) -> Text {
  match wording {
    :at_least => "At least {part / 2}"
    :at_most => "Fewer than {part + 1}"
    :span => "{part} to {part + 3}"
    :percent if whole > 0 => "{(part * 200 + whole) / (whole * 2)}%"
    :all_or_none if part == 0 => "None"
    :all_or_none if part == whole => "All"
    else => "{part}"
  }
}

fn member_with(flags: [(Str, Bool)]) -> Member {
  Member { levels: Map.of(flags, ((axis, is_set)) => (Text(axis), Int(is_set))) }
}

// Each age is in months, and is next to a line that the words draw.
fn person_as_member(person: Person) -> Member {
  var member = member_with([
    ("female", person.is_female),
    ("be ill", person.is_ill),
    ("have shelter", person.has_shelter),
  ])
  member.levels["age"] = match person.age {
    :toddler => 5 * 12 - 1
    :pupil => 18 * 12 - 1
    :parent => 18 * 12
    :elder => 60 * 12
  }

  member
}

fn home_as_member(home: Home) -> Member {
  member_with([
    ("have shelter", home.has_shelter),
    ("have latrine", home.has_latrine),
    ("be female-headed", home.is_female_headed),
  ])
}

// The rows that a reader would add up: those under one whole, as far as the next "may overlap".
fn runs_under(whole: Row, rows: [Row]) -> List<List<Row>> {
  var runs = List<List<Row>>()
  for row in rows.filter(it => it.position.parent == whole.cohort.id) {
    if runs.is_empty() or row.position.may_overlap { runs.push([]) }
    runs[runs.size - 1].push(row)
  }

  runs
}

fn expect_true_tree(report: Str, unit: Unit, members: [Member]) {
  site = assess(report)[0]
  expect (report, site.findings.size) == (report, 0)
  rows = site.rows.filter(row => row.cohort.unit == unit)
  expect rows.size == 1 + rows.sum(row => runs_under(row, rows).sum(run => run.size))
  for row in rows {
    range = row.range() else panic("{report}")
    truth = members.count(member => row.cohort.group.includes(member))
    expect range.low <= truth <= (range.high else panic("no limit"))

    for run in runs_under(row, rows) {
      for member in members {
        times_counted = run.count(part => part.cohort.group.includes(member))
        times_due = Int(row.cohort.group.includes(member))
        expect times_counted <= times_due
        if run.any(part => part.kind == :remainder) { expect times_counted == times_due }
      }
    }
  }
}

test "every row holds its true count, and nobody is in two rows that would be added up" (
  homes: [Home; 5],
  of_people: [(Wording, Kind, Kind); 3],
  of_homes: [(Wording, HomeKind, HomeKind); 2],
) {
  set_time_limit(120s)
  people = members_of(homes)
  var report = "We counted {people.size} people in {homes.size} households."
  for (wording, whole, part) in of_people {
    size = number_of(people, [whole])
    how_many = amount(wording, number_of(people, [whole, part]), size)
    report.add(" {size} people {whole.predicate}.")
    report.add(
      " {amount(wording, number_of(people, [part]), people.size)} of all people {part.predicate}."
    )
    report.add(" {how_many} of all {whole.subject} {part.predicate}.")
  }

  for (wording, whole, part) in of_homes {
    size = homes_of(homes, [whole]).size
    how_many = amount(wording, homes_of(homes, [whole, part]).size, size)
    report.add(" {size} households {whole.predicate}.")
    report.add(" {homes_of(homes, [part]).size} households {part.predicate}.")
    report.add(" {how_many} of all {whole.subject} {part.predicate}.")
  }

  expect_true_tree(report, :people, people.map(person_as_member))
  expect_true_tree(report, :households, homes.map(home_as_member))
}
