// The stretch of a text that was replaced, and how much longer that made it.
pub data Edit { from: Int, until: Int, growth: Int }

pub fn Edit.between(before: Str, after: Str) -> Edit {
  shortest = min(before.size, after.size)
  var head = 0, tail = 0
  while head < shortest and before[head] == after[head] { head += 1 }
  while head + tail < shortest and before[before.size - 1 - tail] == after[after.size - 1 - tail] {
    tail += 1
  }

  Edit { from: head, until: before.size - tail, growth: after.size - before.size }
}

// Returns none for a position that was deleted.
pub fn Edit.move(self, position: Int) -> Int? {
  if position >= @until { position + @growth } else if position <= @from { position } else { none }
}
