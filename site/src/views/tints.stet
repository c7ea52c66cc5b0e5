import ../assessment/outline { Row }

const part_tints = 5

// Which of the style sheet's colors a row has. The first is kept for totals.
pub fn tint(row: Row) -> Int {
  if row.kind == :total { return 0 }
  offset = if row.cohort.unit == :households { 3 } else { 0 }
  (row.position.hue - 1 + offset) % part_tints + 1
}

// Two circles need two colors, even if their rows share one.
pub fn contrasting_tints(first: Row, second: Row) -> (Int, Int) {
  (a, b) = (tint(first), tint(second))
  (a, if a == b { (a + 1) % part_tints + 1 } else { b })
}
