// What the steps that build the tree promise each other.
part of outline

spec fn Branch.is_under(self, census: Census, cohorts: [Cohort]) -> Bool {
  cohorts.has(@cohort) and are_inside(census, @inner, @cohort)
}

spec fn Child.is_under(self, census: Census, whole: Cohort) -> Bool {
  @row.is_under(census, whole)
    and are_inside(census, @inner, @row.cohort)
    and (@row.kind != :remainder or @inner.is_empty())
}

// A group that has nobody in it stands alone.
spec fn is_breakdown(census: Census, parts: [Branch], branches: [Branch]) -> Bool {
  parts.size > 0
    and parts.all(part => branches.has(part))
    and (parts.size == 1 or not has_nobody(census, parts[0].cohort.group))
    and every later in 0..parts.size {
      every earlier in 0..later {
        must_be_apart(census, parts[earlier].cohort.group, parts[later].cohort.group)
      }
    }
}

// These count the cohorts with one id at each step, to show that none is lost or repeated.
spec fn Branch.holds(self, id: Text) -> Int { Int(@cohort.id == id) + with_id(id, @inner) }

spec fn Child.holds(self, id: Text) -> Int {
  Int(@row.kind != :remainder and @row.cohort.id == id) + with_id(id, @inner)
}

spec fn in_branches(id: Text, branches: [Branch]) -> Int { branches.sum(it => it.holds(id)) }

spec fn in_breakdowns(id: Text, breakdowns: [List<Branch>]) -> Int {
  breakdowns.sum(it => in_branches(id, it))
}

spec fn in_children(id: Text, children: [Child]) -> Int { children.sum(it => it.holds(id)) }

proof fn runs_join(census: Census, rows: [Row], run: [Row]) {
  require can_be_added(census, rows) and can_be_added(census, run) and run.size > 0
  require run[0].position.may_overlap or every row in rows {
    every other in run { must_be_apart(census, row.cohort.group, other.cohort.group) }
  }

  claim can_be_added(census, rows + run)
}

// Whether the row can't overlap any of the others that come before their first "may overlap".
spec fn can_lead(census: Census, first: Row, rows: [Row]) -> Bool {
  every later in 0..rows.size {
    must_be_apart(census, first.cohort.group, rows[later].cohort.group)
      or any at in 0..=later { rows[at].position.may_overlap }
  }
}

proof fn dropping_keeps_lead(census: Census, first: Row, rows: [Row]) {
  require can_lead(census, first, rows) and every row in rows { row.can_exist() }
  claim can_lead(census, first, rows.filter(row => row.is_telling()))

  if rows.size > 0 and not rows[0].position.may_overlap {
    dropping_keeps_lead(census, first, rows[1..])
  }
}

// Only remainders are dropped, so no two runs become one.
proof fn dropping_keeps_runs(census: Census, rows: [Row]) {
  require can_be_added(census, rows) and every row in rows { row.can_exist() }
  claim can_be_added(census, rows.filter(row => row.is_telling()))

  if rows.size > 0 {
    dropping_keeps_lead(census, rows[0], rows[1..])
    dropping_keeps_runs(census, rows[1..])
  }
}

proof fn dropping_goes_by_row(id: Text, rows: [Row]) {
  claim identical(
    directly_under(id, rows.filter(row => row.is_telling())),
    directly_under(id, rows).filter(row => row.is_telling()),
  )

  if rows.size > 0 { dropping_goes_by_row(id, rows[1..]) }
}
