// What the steps that build the tree promise each other.
part of outline

spec fn Branch.is_under(self, census: Census, cohorts: [Cohort]) -> Bool {
  cohorts.has(@cohort) and are_inside(census, @inner, @cohort)
}

spec fn Child.is_under(self, census: Census, whole: Cohort) -> Bool {
  @row.is_under(census, whole)
    and are_inside(census, @inner, @row.cohort)
    and (@row.kind != :remainder or @inner.is_empty())
}

// A group that has nobody in it stands alone.
spec fn is_breakdown(census: Census, parts: [Branch], branches: [Branch]) -> Bool {
  parts.size > 0
    and parts.all(part => branches.has(part))
    and (parts.size == 1 or not has_nobody(census, parts[0].cohort.group))
    and every later in 0..parts.size {
      every earlier in 0..later {
        must_be_apart(census, parts[earlier].cohort.group, parts[later].cohort.group)
      }
    }
}

// These count the cohorts with one id at each step, to show that none is lost or repeated.
spec fn Branch.holds(self, id: Text) -> Int { Int(@cohort.id == id) + with_id(id, @inner) }

spec fn Child.holds(self, id: Text) -> Int {
  Int(@row.kind != :remainder and @row.cohort.id == id) + with_id(id, @inner)
}

spec fn in_branches(id: Text, branches: [Branch]) -> Int { branches.sum(it => it.holds(id)) }

spec fn in_breakdowns(id: Text, breakdowns: [List<Branch>]) -> Int {
  breakdowns.sum(it => in_branches(id, it))
}

spec fn in_children(id: Text, children: [Child]) -> Int { children.sum(it => it.holds(id)) }

proof fn runs_join(census: Census, rows: [Row], run: [Row]) {
  require can_be_added(census, rows) and can_be_added(census, run) and run.size > 0
  require run[0].position.may_overlap or every row in rows {
    every other in run { must_be_apart(census, row.cohort.group, other.cohort.group) }
  }

  claim can_be_added(census, rows + run)
}
