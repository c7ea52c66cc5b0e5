// The tree of a true report, set beside the people and households that it was written about.
import ../counting/group { Member }
import ../counting/units { Unit }
import ../testing/populations { Home, HomeKind, Kind, Person, homes_of, members_of, number_of }
import ../testing/reports { inserted_range, rows_at, summary_of }
import ./outline { Row }
import ./sites { Site, assess }

type Wording = exact | at_least | at_most | span | percent | all_or_none

// A true way to say that `part` of a group of `whole` are something.
fn amount(wording: Wording, part: Int, whole: Int) -> Text {
  match wording {
    :at_least => "At least {part / 2}"
    :at_most => "Fewer than {part + 1}"
    :span => "{part} to {part + 3}"
    :percent if whole > 0 => "{(part * 200 + whole) / (whole * 2)}%"
    :all_or_none if part == 0 => "None"
    :all_or_none if part == whole => "All"
    else => "{part}"
  }
}

fn member_with(flags: [(Str, Bool)]) -> Member {
  Member { levels: Map.of(flags, ((axis, is_set)) => (Text(axis), Int(is_set))) }
}

// Each age is in months, and is next to a line that the words draw.
fn person_as_member(person: Person) -> Member {
  var member = member_with([
    ("female", person.is_female),
    ("be ill", person.is_ill),
    ("have shelter", person.has_shelter),
  ])
  member.levels["age"] = match person.age {
    :toddler => 5 * 12 - 1
    :pupil => 18 * 12 - 1
    :parent => 18 * 12
    :elder => 60 * 12
  }

  member
}

fn home_as_member(home: Home) -> Member {
  member_with([
    ("have shelter", home.has_shelter),
    ("have latrine", home.has_latrine),
    ("be female-headed", home.is_female_headed),
  ])
}

// The rows that a reader would add up: those under one whole, as far as the next "may overlap".
fn runs_under(whole: Row, rows: [Row]) -> List<List<Row>> {
  var runs = List<List<Row>>()
  for row in rows.filter(it => it.position.parent == whole.cohort.id) {
    if runs.is_empty() or row.position.may_overlap { runs.push([]) }
    runs[runs.size - 1].push(row)
  }

  runs
}

fn expect_true_tree(report: Str, site: Site, unit: Unit, members: [Member]) {
  expect (report, site.findings.size) == (report, 0)
  rows = site.rows.filter(row => row.cohort.unit == unit)
  expect rows.size == 1 + rows.sum(row => runs_under(row, rows).sum(run => run.size))
  for row in rows {
    range = row.range() else panic("{report}")
    truth = members.count(member => row.cohort.group.includes(member))
    expect range.low <= truth <= (range.high else panic("no limit"))

    for run in runs_under(row, rows) {
      for member in members {
        times_counted = run.count(part => part.cohort.group.includes(member))
        times_due = Int(row.cohort.group.includes(member))
        expect times_counted <= times_due
        if run.any(part => part.kind == :remainder) { expect times_counted == times_due }
      }
    }
  }
}

test "every row holds its true count, and nobody is in two rows that would be added up" (
  homes: [Home; 5],
  of_people: [(Wording, Kind, Kind); 3],
  of_homes: [(Wording, HomeKind, HomeKind); 2],
) {
  set_time_limit(120s)
  people = members_of(homes)
  var report = "We counted {people.size} people in {homes.size} households."
  for (wording, whole, part) in of_people {
    size = number_of(people, [whole])
    how_many = amount(wording, number_of(people, [whole, part]), size)
    report.add(" {size} people {whole.predicate}.")
    report.add(
      " {amount(wording, number_of(people, [part]), people.size)} of all people {part.predicate}."
    )
    report.add(" {how_many} of all {whole.subject} {part.predicate}.")
  }

  for (wording, whole, part) in of_homes {
    size = homes_of(homes, [whole]).size
    how_many = amount(wording, homes_of(homes, [whole, part]).size, size)
    report.add(" {size} households {whole.predicate}.")
    report.add(" {homes_of(homes, [part]).size} households {part.predicate}.")
    report.add(" {how_many} of all {whole.subject} {part.predicate}.")
  }

  site = assess(report)[0]
  expect_true_tree(report, site, :people, people.map(person_as_member))
  expect_true_tree(report, site, :households, homes.map(home_as_member))
}

// A site's people, and the groups that its report counts. It's silent on the rest.
data Visit { people: [Person; 6], counted: [(Wording, Kind, Kind); 2] }

fn Visit.report(self, name: Str) -> Text {
  var report = "# {name}\nWe counted {@people.size} people."
  for (wording, whole, part) in @counted {
    size = number_of(@people, [whole])
    how_many = amount(wording, number_of(@people, [whole, part]), size)
    report.add(
      " {size} people {whole.predicate}. {how_many} of all {whole.subject} {part.predicate}."
    )
  }

  report + "\n"
}

fn reports_of(visits: [Visit]) -> List<Text> {
  List.filled_by(visits.size, at => visits[at].report("Site {at}"))
}

test "a row for all sites holds the true count, whatever their order and the summary say" (
  visits: [Visit; 3],
  written: [(u8, Kind); 2],
) {
  set_time_limit(120s)
  reports = reports_of(visits)
  text = "{reports.join("")}# All sites\n"
  summary = summary_of(text)
  everyone = visits.flat_map(visit => visit.people.map(person_as_member))
  expect_true_tree(text, summary, :people, everyone)

  counts = written.map(((count, kind)) => "{count} people {kind.predicate}.").join(" ")
  shuffled = "{reports[2]}# Total\n{counts}\n{reports[0]}{reports[1]}"
  expect rows_at(summary_of(shuffled)) == rows_at(summary)
}

test "a true summary is never flagged, and its answer adds the sites' true numbers" (
  visits: [Visit; 3],
  wording: Wording,
) {
  set_time_limit(120s)
  everyone = visits.flat_map(visit => visit.people.map(it => it))
  (a, b) = (visits[0].counted[0].1, visits[1].counted[0].2)
  how_many = amount(wording, number_of(everyone, [a, b]), number_of(everyone, [a]))
  text = "{reports_of(visits).join("")}# All sites\n{how_many} of all {a.subject} {b.predicate}."
  expect (text, summary_of(text).findings) == (text, [])

  [reply] = summary_of("{text} How many people {a.predicate} or {b.predicate}?").findings
    else panic("{text}")
  inserted = summary_of("{text} {reply.replacement else panic("{text}")}")
  some(:count(range)) = inserted.section.questions[0].given?.amount.quantity else panic("{text}")
  expect inserted.findings == []
  expect range.low <= everyone.count(it => it.is_a(a) or it.is_a(b)) <= (range.high else -1)
}

test "a count in the summary is flagged just when it's outside the sum of the sites' own answers" (
  visits: [Visit; 2],
  count: Few,
) {
  set_time_limit(120s)
  kind = visits[0].counted[0].1
  reports = reports_of(visits)

  // "At least 0" lets a silent site be asked, and tells it nothing.
  wording = "people {kind.predicate}"
  parts = reports.map(it => inserted_range("{it}At least 0 {wording}.", wording))
  fits = parts.sum(it => it.low) <= count <= parts.sum(it => it.high else panic("no limit"))
  findings = summary_of("{reports.join("")}# Total\n{count} {wording}.").findings
  expect findings.map(it => it.topic.name) == if fits { [] } else { ["off_the_sum"] }
}

type Few = Int where 0 <= it <= 13

// Ways to say of one site that COUNT people were something.
table Naming | pattern: Str {
  opening    | "In NAME, COUNT people SAID."
  inner      | "COUNT people in NAME SAID."
  closing    | "COUNT people SAID in NAME."
  remark     | "Needs are highest in NAME, where COUNT people SAID."
  label      | "NAME: COUNT people SAID"
  subject    | "NAME has COUNT people who SAID."
  owner      | "COUNT of NAME's people SAID."
  listed     | "In NAME:\n- COUNT people SAID"
  heading    | "## Needs in NAME\n### Details\nCOUNT people SAID."
}

test "a count for one site is flagged just when it fits neither that nor the sum, with no offer" (
  visits: [Visit; 2],
  naming: Naming,
  count: Few,
) {
  set_time_limit(120s)
  kind = visits[0].counted[0].1
  reports = reports_of(visits)
  wording = "people {kind.predicate}"
  parts = reports.map(it => inserted_range("{it}At least 0 {wording}.", wording))
  fits_sum = parts.sum(it => it.low) <= count <= parts.sum(it => it.high else panic("no limit"))

  at = each(0, 1)
  fits_site = parts[at].low <= count <= (parts[at].high else panic("no limit"))
  pattern = naming.pattern.replace("NAME", "Site {at}").replace("SAID", kind.predicate)
  report =
    "{reports.join("")}# Total\n{visits.sum(it => number_of(it.people, [kind]))} {wording}.\n"
  truth = pattern.replace("COUNT", "{number_of(visits[at].people, [kind])}")
  expect (truth, summary_of(report + truth).findings) == (truth, [])

  findings = summary_of(report + pattern.replace("COUNT", "{count}")).findings
  expect findings.map(it => it.topic.name)
    == if fits_sum or fits_site { [] } else { ["off_the_sum"] }
  expect findings.all(it => it.replacement is none)
}
