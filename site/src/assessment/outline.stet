// Arranges a census as a tree. The parts of a whole that can't overlap form a breakdown, which ends
// with its remainder. Parts in different breakdowns may overlap.
import ../counting/group { Group }
import ../counting/nesting { is_empty, is_same, is_within }
import ../counting/range { Range }
import ../reading/features { Feature, all_of, group_of }
import ./census { Census, Figure }
import ./cohorts { Cohort, cohorts_of, has_nobody, relation }
import ./names { essentials, full_name, short_name, word_for_rest }

pub const nameless_remainder: Text = "all others"

pub type Kind = total | part | remainder

// Where a row stands in the tree.
pub data Position {
  parent: Text? = none,
  start: Int = 0,             // How many come before it, when each breakdown is laid end to end.
  hue: Int = 0,               // Everything under one breakdown of the total shares a color.
  may_overlap: Bool = false,  // It starts a breakdown that may overlap the ones above.
}

pub data Row {
  cohort: Cohort,
  kind: Kind,
  label: Text,
  position: Position,
  figure: Figure?,
  stated: Range?,
  is_disputed: Bool,
}

// A count that's in dispute is shown as it was written.
pub fn Row.range(self) -> Range? {
  if @figure is some(figure) and not @is_disputed { figure.measure.range } else { @stated }
}

// A name for the row that can stand outside the tree.
pub fn Row.name(self) -> Text {
  if @label == nameless_remainder { @label } else { @cohort.name() }
}

pub fn Row.is_as_stated(self) -> Bool { @stated is not none and @range() == @stated }

// The rows in order from the top, with each whole before its parts.
pub fn outline_of(census: Census) -> List<Row> {
  if census.entries.is_empty() { return [] }
  cohorts = cohorts_of(census)
  total = row_for(census, cohorts[0], :total, census.unit.name, Position {})
  [total] + rows_under(census, total, cohorts[1..])
}

fn row_for(census: Census, cohort: Cohort, kind: Kind, label: Str, position: Position) -> Row {
  counts =
    cohort.sources.filter(source => census.entries[source].statement.amount.quantity is :count(_))
  Row {
    cohort,
    kind,
    label: if label.is_empty() { cohort.name() } else { label },
    position,
    figure: census.figure(cohort.group),
    stated: counts.first().map(source => census.entries[source].range),
    is_disputed: cohort.sources.any(source => census.is_disputed(source)),
  }
}

// A part, and all the cohorts that are to be shown inside it.
data Branch { cohort: Cohort, inner: List<Cohort> = [] }

fn rows_under(census: Census, whole: Row, cohorts: [Cohort]) -> List<Row> {
  var rows = List<Row>()
  for number, breakdown in breakdowns_of(census, branches_of(census, cohorts)) {
    var position = Position {
      parent: whole.cohort.id,
      start: whole.position.start,
      hue: if whole.kind == :total { number + 1 } else { whole.position.hue },
      may_overlap: number > 0 and not has_nobody(census, breakdown[0].cohort.group),
    }

    for Branch { cohort, inner } in breakdown {
      part =
        row_for(census, cohort, :part, short_name(cohort.features, whole.cohort.group), position)
      position = Position {
        ..position,
        start: position.start + (part.range()?.low else 0),
        may_overlap: false,
      }

      rows.extend([part] + rows_under(census, part, inner))
    }

    if remainder_row(census, whole.cohort, breakdown, position) is some(rest) { rows.push(rest) }
  }

  rows
}

fn branches_of(census: Census, cohorts: [Cohort]) -> List<Branch> {
  outermost = cohorts.filter(cohort => not cohorts.any(other => sits_in(census, cohort, other)))
  var branches = outermost.map(cohort => Branch { cohort })
  for cohort in cohorts.filter(it => not outermost.has(it)) {
    // A group that's inside two others goes under the one that its sentence named.
    named = branches.find_where(it => is_same(it.cohort.group, whole_as_written(cohort)))
    match if named is none {
      branches.find_where(it => sits_in(census, cohort, it.cohort))
    } else {
      named
    } {
      some(at) => branches[at].inner.push(cohort)
      none => branches.push(Branch { cohort })
    }
  }

  branches
}

fn sits_in(census: Census, part: Cohort, whole: Cohort) -> Bool {
  if part.id == whole.id { return false }

  // An impossible group is inside every other, so only its sentence can place it.
  if is_empty(part.group) { return is_within(whole_as_written(part), whole.group) }
  relation(census, part.group, whole.group) == :inside
}

fn whole_as_written(cohort: Cohort) -> Group {
  group_of(cohort.features[..cohort.features.size - 1])
}

fn breakdowns_of(census: Census, branches: [Branch]) -> List<List<Branch>> {
  var breakdowns = List<List<Branch>>()
  for branch in branches.filter(it => not has_nobody(census, it.cohort.group)) {
    fitting = breakdowns.find_where(parts => {
      parts.all(part => relation(census, part.cohort.group, branch.cohort.group) == :apart)
    })

    if fitting is some(at) { breakdowns[at].push(branch) } else { breakdowns.push([branch]) }
  }

  breakdowns
    + branches.filter(it => has_nobody(census, it.cohort.group)).map(it => List.filled(1, it))
}

// Returns none if nothing is left, or nothing can be said of what is.
fn remainder_row(census: Census, whole: Cohort, parts: [Branch], position: Position) -> Row? {
  if has_nobody(census, parts[0].cohort.group) { return none }
  var group = copy whole.group
  for part in parts { group = :both(group, :outside(part.cohort.group)) }

  words = words_for_rest(group, whole, parts)
  rest = Cohort {
    id: "besides {parts[0].cohort.id}",
    unit: census.unit,
    features: whole.features + words,
    group,
    sources: [],
  }

  // The opposite of several things at once has no plain name.
  label = if words is [word] and word.leaves().size == 1 {
    word.label()
  } else {
    nameless_remainder
  }

  row = row_for(census, rest, :remainder, label, position)
  if row.range() is some(range) and (range.high else range.low) == 0 { none } else { row }
}

fn words_for_rest(rest: Group, whole: Cohort, parts: [Branch]) -> List<Feature> {
  if word_for_rest(rest, whole.group) is some(word) { return [word] }
  parts.map(part => all_of(essentials(part.cohort.features, given: whole.group)).negated())
}
