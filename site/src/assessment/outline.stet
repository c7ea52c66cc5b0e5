// Arranges a census as a tree. The parts of a whole that can't overlap form a breakdown, which ends
// with its remainder. Parts in different breakdowns may overlap.
import ../counting/group { Group }
import ../counting/nesting { is_empty, is_same, is_within }
import ../counting/range { Range }
import ../reading/features { Feature, all_of, group_of }
import ./census { Census, Figure }
import ./cohorts { Cohort, cohorts_of, has_nobody, relation }
import ./names { essentials, full_name, short_name, word_for_rest }

pub const nameless_remainder: Text = "all others"

pub type Kind = total | part | remainder

// Where a row stands in the tree.
pub data Position {
  parent: Text? = none,
  start: Int = 0,             // How many come before it, when each breakdown is laid end to end.
  hue: Int = 0,               // Everything under one breakdown of the total shares a color.
  may_overlap: Bool = false,  // It starts a breakdown that may overlap the ones above.
}

pub data Row {
  cohort: Cohort,
  kind: Kind,
  label: Text,
  position: Position,
  figure: Figure?,
  stated: Range?,
  is_disputed: Bool,
}

// A count that's in dispute is shown as it was written.
pub fn Row.range(self) -> Range? {
  if @figure is some(figure) and not @is_disputed { figure.measure.range } else { @stated }
}

// A name for the row that can stand outside the tree.
pub fn Row.name(self) -> Text {
  if @label == nameless_remainder { @label } else { @cohort.name() }
}

pub fn Row.is_as_stated(self) -> Bool { @stated is not none and @range() == @stated }

// The rows in order from the top, with each whole before its parts.
pub fn outline_of(census: Census) -> List<Row> {
  if census.entries.is_empty() { return [] }
  cohorts = cohorts_of(census)
  total = row_for(census, cohorts[0], :total, census.unit.name, Position {})
  [total] + rows_under(census, total, cohorts[1..])
}

fn row_for(census: Census, cohort: Cohort, kind: Kind, label: Str, position: Position) -> Row {
  counts =
    cohort.sources.filter(source => census.entries[source].statement.amount.quantity is :count(_))
  Row {
    cohort,
    kind,
    label: if label.is_empty() { cohort.name() } else { label },
    position,
    figure: census.figure(cohort.group),
    stated: counts.first().map(source => census.entries[source].range),
    is_disputed: cohort.sources.any(source => census.is_disputed(source)),
  }
}

// A part, and all the cohorts that are to be shown inside it.
data Branch { cohort: Cohort, inner: List<Cohort> = [] }

// A row that's directly under a whole, and the cohorts that are still to be shown inside it.
data Child { row: Row, inner: List<Cohort> = [] }

fn rows_under(census: Census, whole: Row, cohorts: [Cohort]) -> List<Row> {
  var rows = List<Row>()
  for child in children_of(census, whole, cohorts) {
    rows.extend([child.row] + rows_under(census, child.row, child.inner))
  }

  rows
}

fn children_of(census: Census, whole: Row, cohorts: [Cohort]) -> List<Child> {
  var children = List<Child>()
  for number, breakdown in breakdowns_of(census, branches_of(census, cohorts)) {
    first = Position {
      parent: whole.cohort.id,
      start: whole.position.start,
      hue: if whole.kind == :total { number + 1 } else { whole.position.hue },
      may_overlap: number > 0 and not has_nobody(census, breakdown[0].cohort.group),
    }

    children.extend(lay_out(census, whole.cohort, breakdown, first))
  }

  children
}

// Lays the parts of one breakdown end to end, and then their remainder.
fn lay_out(census: Census, whole: Cohort, parts: [Branch], first: Position) -> List<Child> {
  var children = List<Child>(), position = copy first
  for Branch { cohort, inner } in parts {
    row = row_for(census, cohort, :part, short_name(cohort.features, whole.group), position)
    position.start += row.range()?.low else 0
    position.may_overlap = false
    children.push(Child { row, inner })
  }

  if remainder_row(census, whole, parts, position) is some(row) { children.push(Child { row }) }
  children
}

fn branches_of(census: Census, cohorts: [Cohort]) -> List<Branch> {
  var branches = List<Branch>(), nested = List<Cohort>()
  for cohort in cohorts {
    if cohorts.any(other => sits_in(census, cohort, other)) {
      nested.push(cohort)
    } else {
      branches.push(Branch { cohort })
    }
  }

  for cohort in nested {
    match home_of(census, cohort, branches) {
      some(at) => branches[at].inner.push(cohort)
      none => branches.push(Branch { cohort })
    }
  }

  branches
}

// A group that's inside two others goes under the one that its sentence named.
fn home_of(census: Census, cohort: Cohort, branches: [Branch]) -> Int? {
  named = branches.find_where(
    it => is_same(it.cohort.group, whole_as_written(cohort)) and sits_in(census, cohort, it.cohort)
  )
  named else try branches.find_where(it => sits_in(census, cohort, it.cohort))
}

fn sits_in(census: Census, part: Cohort, whole: Cohort) -> Bool {
  if part.id == whole.id { return false }

  // An impossible group is inside every other, so only its sentence can place it.
  if is_empty(part.group) { return is_within(whole_as_written(part), whole.group) }
  relation(census, part.group, whole.group) == :inside
}

fn whole_as_written(cohort: Cohort) -> Group {
  group_of(cohort.features[..cohort.features.size - 1])
}

fn breakdowns_of(census: Census, branches: [Branch]) -> List<List<Branch>> {
  var breakdowns = List<List<Branch>>()
  for branch in branches.filter(it => not has_nobody(census, it.cohort.group)) {
    fitting = breakdowns.find_where(parts => {
      parts.all(part => relation(census, part.cohort.group, branch.cohort.group) == :apart)
    })

    if fitting is some(at) { breakdowns[at].push(branch) } else { breakdowns.push([branch]) }
  }

  breakdowns
    + branches.filter(it => has_nobody(census, it.cohort.group)).map(it => List.filled(1, it))
}

// Returns none if nothing is left, or nothing can be said of what is.
fn remainder_row(census: Census, whole: Cohort, parts: [Branch], position: Position) -> Row? {
  if has_nobody(census, parts[0].cohort.group) { return none }
  var group = copy whole.group
  for part in parts { group = :both(group, :outside(part.cohort.group)) }

  words = words_for_rest(group, whole, parts)
  rest = Cohort {
    id: "besides {parts[0].cohort.id}",
    unit: census.unit,
    features: whole.features + words,
    group,
    sources: [],
  }

  // The opposite of several things at once has no plain name.
  label = if words is [word] and word.leaves().size == 1 {
    word.label()
  } else {
    nameless_remainder
  }

  row = row_for(census, rest, :remainder, label, position)
  if row.range() is some(range) and (range.high else range.low) == 0 { none } else { row }
}

fn words_for_rest(rest: Group, whole: Cohort, parts: [Branch]) -> List<Feature> {
  if word_for_rest(rest, whole.group) is some(word) { return [word] }
  parts.map(part => all_of(essentials(part.cohort.features, given: whole.group)).negated())
}
