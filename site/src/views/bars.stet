// Lays out the bar of each row. All of a census's bars share one scale, and a part lies within the
// stretch that its whole takes up, unless it has outgrown it.
import ../assessment/outline { Row }

// In percent of the chart's width.
pub data Stretch { left: F64, width: F64 }

// `certain` reaches the low end of the row's range, and `possible` goes on to the high end.
pub data Bar { frame: Stretch, certain: Stretch, possible: Stretch, excess: Stretch }

pub fn bar_for(row: Row, rows: [Row]) -> Bar {
  scale = scale_of(rows)
  whole = rows.first_where(it => it.cohort.id == row.position.parent) else row
  (start, frame_end) = (row.position.start, far_end(whole) else scale)
  certain_end = near_end(row)
  Bar {
    frame: stretch(whole.position.start, frame_end, scale),
    certain: stretch(start, certain_end, scale),
    possible: stretch(certain_end, min(far_end(row) else scale, frame_end), scale),
    excess: stretch(max(start, frame_end), certain_end, scale),
  }
}

// A total that has no upper bound is given some room to trail off in.
fn scale_of(rows: [Row]) -> Int {
  longest = max(rows.map(row => near_end(row)).max() else 0, 1)
  max(longest, far_end(rows[0]) else (longest + longest.ceil_div(4)))
}

fn near_end(row: Row) -> Int { row.position.start + (row.range()?.low else 0) }

fn far_end(row: Row) -> Int? {
  range = row.range() else return row.position.start
  row.position.start + (try range.high)
}

fn stretch(from: Int, to: Int, scale: Int) -> Stretch {
  Stretch {
    left: F64(from) * 100.0 / F64(scale),
    width: F64(max(to - from, 0)) * 100.0 / F64(scale),
  }
}
