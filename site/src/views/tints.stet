import ../assessment/outline { Row }

// Which of the style sheet's colors a row has. The first is kept for totals.
pub fn tint(row: Row) -> Int {
  if row.kind == :total { return 0 }
  offset = if row.cohort.unit == :households { 3 } else { 0 }
  (row.position.hue - 1 + offset) % 5 + 1
}
