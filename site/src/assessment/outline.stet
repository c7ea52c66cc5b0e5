// Arranges a census as a tree. The parts of a whole that can't overlap form a breakdown, which ends
// with its remainder. Parts in different breakdowns may overlap.
import ../counting/group { Group, Member, head_count, is_in }
import ../counting/nesting { is_empty, is_same, is_within }
import ../counting/range { Range, covers }
import ../reading/phrases/features { Feature, all_of, group_of }
import ./census { Census, Figure }
import ./cohorts {
  Cohort, cohorts_of, has_nobody, may_have, must_be_apart, must_be_inside, relation, with_id,
}
import ./names { essentials, full_name, word_for_rest }

part proofs/outline

pub const nameless_remainder: Text = "all others"

pub type Kind = total | part | remainder

// Where a row stands in the tree.
pub data Position {
  parent: Text? = none,
  start: Int = 0,             // How many come before it, when each breakdown is laid end to end.
  hue: Int = 0,               // Everything under one breakdown of the total shares a color.
  may_overlap: Bool = false,  // It starts a breakdown that may overlap the ones above.
}

pub data Row {
  cohort: Cohort,
  kind: Kind,
  label: Text,
  position: Position,
  figure: Figure?,
  stated: Range?,
  is_disputed: Bool,
}

// A count that's in dispute is shown as it was written.
pub fn Row.range(self) -> Range? {
  if @figure is some(figure) and not @is_disputed { figure.measure.range } else { @stated }
}

// A name for the row that can stand outside the tree.
pub fn Row.name(self) -> Text {
  if @label == nameless_remainder { @label } else { @cohort.name() }
}

pub fn Row.is_as_stated(self) -> Bool { @stated is not none and @range() == @stated }

// A remainder isn't if nothing is left, or nothing can be said of what is.
pub fn Row.is_telling(self) -> Bool {
  range = @range() else return true
  @kind != :remainder or (range.high else range.low) > 0
}

// A reader may add up the rows under one whole as far as the next "may overlap", so nobody can be
// in two of those.
spec fn can_be_added(census: Census, rows: [Row]) -> Bool {
  every later in 0..rows.size {
    every earlier in 0..later {
      must_be_apart(census, rows[earlier].cohort.group, rows[later].cohort.group)
        or any at in earlier + 1..=later { rows[at].position.may_overlap }
    }
  }
}

spec fn are_inside(census: Census, cohorts: [Cohort], whole: Cohort) -> Bool {
  every cohort in cohorts { must_be_inside(census, cohort.group, whole.group) }
}

spec fn directly_under(id: Text, rows: [Row]) -> [Row] {
  rows.filter(row => row.position.parent == id)
}

spec fn times_shown(id: Text, rows: [Row]) -> Int {
  rows.count(row => row.kind != :remainder and row.cohort.id == id)
}

// A remainder never starts a breakdown.
spec fn Row.can_exist(self) -> Bool {
  @kind != :remainder or not (is_empty(@cohort.group) or @position.may_overlap)
}

spec fn Row.is_under(self, census: Census, whole: Cohort) -> Bool {
  @position.parent == whole.id and must_be_inside(census, @cohort.group, whole.group)
}

spec fn Row.has_whole_in(self, census: Census, rows: [Row]) -> Bool {
  any whole in rows { whole.kind != :remainder and @is_under(census, whole.cohort) }
}

// The rows in order from the top, with each whole before its parts.
pub fn outline_of(census: Census) -> List<Row> {
  // A row is shown inside another only if it must be.
  claim every row in result {
    row.position.parent is none or row.has_whole_in(census, result)
  }

  // Rows that may overlap are never shown as if they could be added up.
  claim every id: Text { can_be_added(census, directly_under(id, result)) }

  // There's no remainder that the words leave nobody in, whatever the counts are.
  claim every row in result { row.can_exist() }

  // Each group that was counted has one row, and an id that's its own.
  claim every id: Text { times_shown(id, result) <= 1 }
  claim if not census.entries.is_empty() {
    every id: Text { times_shown(id, result) == with_id(id, cohorts_of(census)) }
  }

  rows = full_outline_of(census)
  prove every id: Text {
    can_be_added(census, directly_under(id, rows.filter(row => row.is_telling())))
  } by {
    dropping_keeps_runs(census, directly_under(id, rows))
    dropping_goes_by_row(id, rows)
  }

  rows.filter(row => row.is_telling())
}

// Has every remainder that the words leave room for, whatever its figure is.
pub fn full_outline_of(census: Census) -> List<Row> {
  claim every row in result {
    row.position.parent is none or row.has_whole_in(census, result)
  }

  claim every id: Text { can_be_added(census, directly_under(id, result)) }

  claim every row in result { row.can_exist() }

  claim every id: Text { times_shown(id, result) <= 1 }
  claim if not census.entries.is_empty() {
    every id: Text { times_shown(id, result) == with_id(id, cohorts_of(census)) }
  }

  if census.entries.is_empty() { return [] }
  cohorts = cohorts_of(census)
  total = row_for(census, cohorts[0], :total, census.unit.name, Position {})
  [total] + rows_under(census, total, cohorts[1..])
}

fn row_for(census: Census, cohort: Cohort, kind: Kind, label: Str, position: Position) -> Row {
  claim every population: List<Member> {
    if result.figure is not none and not result.is_disputed and census.allows(population) {
      result.range() is some(range) and covers(range, head_count(cohort.group, population))
    }
  }

  claim every population: List<Member> {
    if census.allows(population) and not census.has_clash() {
      result.figure is not none and result.is_disputed == is_set_aside(census, cohort)
    }
  }

  counts =
    cohort.sources.filter(source => census.entries[source].statement.amount.quantity is :count(_))
  Row {
    cohort,
    kind,
    label: if label.is_empty() { cohort.name() } else { label },
    position,
    figure: census.figure(cohort.group),
    stated: counts.first().map(source => census.entries[source].range),
    is_disputed: cohort.sources.any(source => census.is_disputed(source))
      or is_set_aside(census, cohort),
  }
}

// Whether the group was given a share that no whole could have.
fn is_set_aside(census: Census, cohort: Cohort) -> Bool {
  cohort.sources.any(source => census.entries[source].statement.amount.quantity is :invalid)
}

// A part, and all the cohorts that are to be shown inside it.
data Branch { cohort: Cohort, inner: List<Cohort> = [] }

// A row that's directly under a whole, and the cohorts that are still to be shown inside it.
data Child { row: Row, inner: List<Cohort> = [] }

fn rows_under(census: Census, whole: Row, cohorts: [Cohort]) -> List<Row> {
  proved require are_inside(census, cohorts, whole.cohort)
  proved require every id: Text { with_id(id, cohorts) + Int(id == whole.cohort.id) <= 1 }
  claim every row in result {
    row.is_under(census, whole.cohort) or row.has_whole_in(census, result)
  }

  claim every row in result { row.can_exist() }
  claim every id: Text { times_shown(id, result) == with_id(id, cohorts) }
  claim every id: Text { can_be_added(census, directly_under(id, result)) }
  claim every id: Text {
    id == whole.cohort.id or with_id(id, cohorts) > 0 or directly_under(id, result).is_empty()
  }

  children = children_of(census, whole, cohorts)
  var rows = List<Row>()
  for at, child in children {
    invariant every id: Text { times_shown(id, rows) == in_children(id, children[..at]) }
    invariant directly_under(whole.cohort.id, rows) == children[..at].map(it => it.row)
    invariant every id: Text {
      id == whole.cohort.id
        or in_children(id, children[..at]) > 0
        or directly_under(id, rows).is_empty()
    }

    invariant every id: Text {
      id == whole.cohort.id or can_be_added(census, directly_under(id, rows))
    }

    prove every id: Text {
      0 <= in_children(id, children[..at])
        and in_children(id, children[..at]) + child.holds(id) <= with_id(id, cohorts)
    }

    rows.push(child.row)
    if child.row.kind != :remainder { rows.extend(rows_under(census, child.row, child.inner)) }
  }

  rows
}

fn children_of(census: Census, whole: Row, cohorts: [Cohort]) -> List<Child> {
  proved require are_inside(census, cohorts, whole.cohort)
  claim every child in result {
    child.is_under(census, whole.cohort) and child.row.can_exist()
  }

  claim can_be_added(census, result.map(it => it.row))
  claim every id: Text { in_children(id, result) == with_id(id, cohorts) }

  var children = List<Child>()
  breakdowns = breakdowns_of(census, branches_of(census, cohorts))
  for number, breakdown in breakdowns {
    invariant every id: Text {
      in_children(id, children) == in_breakdowns(id, breakdowns[..number])
    }

    invariant can_be_added(census, children.map(it => it.row))
    invariant number > 0 or children.is_empty()

    first = Position {
      parent: whole.cohort.id,
      start: whole.position.start,
      hue: if whole.kind == :total { number + 1 } else { whole.position.hue },
      may_overlap: number > 0 and not has_nobody(census, breakdown[0].cohort.group),
    }

    run = lay_out(census, whole.cohort, breakdown, first)
    proof runs_join(census, children.map(it => it.row), run.map(it => it.row))
    children.extend(run)
  }

  children
}

// Lays the parts of one breakdown end to end, and then their remainder.
fn lay_out(census: Census, whole: Cohort, parts: [Branch], first: Position) -> List<Child> {
  proved require parts.size > 0
  claim every id: Text { in_children(id, result) == in_branches(id, parts) }
  claim parts.size <= result.size <= parts.size + 1
  claim every child in result { child.row.position.parent == first.parent }
  claim every at, part in parts {
    result[at].row.cohort == part.cohort
      and result[at].row.kind == :part
      and result[at].inner == part.inner
  }

  claim if parts.size > 0 { result[0].row.position.may_overlap == first.may_overlap }
  claim if result.get(parts.size) is some(rest) {
    rest.inner.is_empty() and is_remainder(census, rest.row, whole, parts)
  }

  var children = List<Child>(), position = copy first
  for at, Branch { cohort, inner } in parts {
    invariant children.size == at and (at == 0 or not position.may_overlap)
    invariant every id: Text { in_children(id, children) == in_branches(id, parts[..at]) }
    invariant (children.first()?.row.position else position).may_overlap == first.may_overlap

    row = row_for(census, cohort, :part, cohort.name_within(whole.group), position)
    position.start += row.range()?.low else 0
    position.may_overlap = false
    children.push(Child { row, inner })
  }

  if remainder_row(census, whole, parts, position) is some(row) { children.push(Child { row }) }
  children
}

fn branches_of(census: Census, cohorts: [Cohort]) -> List<Branch> {
  claim every id: Text { in_branches(id, result) == with_id(id, cohorts) }
  claim every branch in result { branch.is_under(census, cohorts) }

  var branches = List<Branch>(), nested = List<Cohort>()
  for done, cohort in cohorts {
    invariant every it in nested { cohorts.has(it) }
    invariant every id: Text {
      in_branches(id, branches) + with_id(id, nested) == with_id(id, cohorts[..done])
    }

    if cohorts.any(other => sits_in(census, cohort, other)) {
      nested.push(cohort)
    } else {
      branches.push(Branch { cohort })
    }
  }

  for done, cohort in nested {
    invariant every id: Text {
      in_branches(id, branches) + with_id(id, nested[done..]) == with_id(id, cohorts)
    }

    match home_of(census, cohort, branches) {
      some(at) => branches[at].inner.push(cohort)
      none => branches.push(Branch { cohort })
    }
  }

  branches
}

// A group that's inside two others goes under the one that its sentence named.
fn home_of(census: Census, cohort: Cohort, branches: [Branch]) -> Int? {
  claim if result is some(at) {
    0 <= at < branches.size and must_be_inside(census, cohort.group, branches[at].cohort.group)
  }

  named = branches.find_where(
    it => is_same(it.cohort.group, whole_as_written(cohort)) and sits_in(census, cohort, it.cohort)
  )
  named else try branches.find_where(it => sits_in(census, cohort, it.cohort))
}

fn sits_in(census: Census, part: Cohort, whole: Cohort) -> Bool {
  claim if result { must_be_inside(census, part.group, whole.group) }

  if part.id == whole.id { return false }

  // An impossible group is inside every other, so only its sentence can place it.
  if is_empty(part.group) { return is_within(whole_as_written(part), whole.group) }
  relation(census, part.group, whole.group) == :inside
}

fn whole_as_written(cohort: Cohort) -> Group {
  group_of(cohort.features[..cohort.features.size - 1])
}

fn breakdowns_of(census: Census, branches: [Branch]) -> List<List<Branch>> {
  claim every id: Text { in_breakdowns(id, result) == in_branches(id, branches) }
  claim every parts in result { is_breakdown(census, parts, branches) }

  var breakdowns = List<List<Branch>>(), vacant = List<List<Branch>>()
  for done, branch in branches {
    invariant every id: Text {
      in_breakdowns(id, breakdowns) + in_breakdowns(id, vacant) == in_branches(id, branches[..done])
    }

    invariant every parts in breakdowns {
      is_breakdown(census, parts, branches) and not has_nobody(census, parts[0].cohort.group)
    }

    if has_nobody(census, branch.cohort.group) {
      vacant.push([branch])
      continue
    }

    fitting = breakdowns.find_where(parts => {
      parts.all(part => relation(census, part.cohort.group, branch.cohort.group) == :apart)
    })

    if fitting is some(at) { breakdowns[at].push(branch) } else { breakdowns.push([branch]) }
  }

  breakdowns + vacant
}

// Whether the group is just those of the whole who are in none of the parts.
spec fn is_rest_of(group: Group, whole: Cohort, parts: [Branch]) -> Bool {
  every member: Member {
    is_in_a_part = any part in parts { is_in(member, part.cohort.group) }
    is_in(member, group) == (is_in(member, whole.group) and not is_in_a_part)
  }
}

spec fn is_remainder(census: Census, row: Row, whole: Cohort, parts: [Branch]) -> Bool {
  row.kind == :remainder
    and row.can_exist()
    and parts.size > 0
    and not has_nobody(census, parts[0].cohort.group)
    and is_rest_of(row.cohort.group, whole, parts)
}

// Returns none if the words leave nobody over.
fn remainder_row(census: Census, whole: Cohort, parts: [Branch], position: Position) -> Row? {
  proved require not position.may_overlap
  claim if result is some(row) {
    row.position == position and is_remainder(census, row, whole, parts)
  }

  if has_nobody(census, parts[0].cohort.group) { return none }
  var group = copy whole.group
  for part in parts { group = :both(group, :outside(part.cohort.group)) }
  if is_empty(group) { return none }

  words = words_for_rest(group, whole, parts)
  rest = Cohort {
    id: "besides {parts[0].cohort.id}",
    unit: census.unit,
    features: whole.features + words,
    group,
    sources: [],
  }

  // The opposite of several things at once has no plain name.
  label = if words is [word] and word.leaves().size == 1 {
    word.label()
  } else {
    nameless_remainder
  }

  row_for(census, rest, :remainder, label, position)
}

fn words_for_rest(rest: Group, whole: Cohort, parts: [Branch]) -> List<Feature> {
  if word_for_rest(rest, whole.group) is some(word) { return [word] }
  parts.map(part => all_of(essentials(part.cohort.features, given: whole.group)).negated())
}
