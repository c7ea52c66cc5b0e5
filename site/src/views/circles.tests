import ../counting/range { Count }

fn drawn(only_first: Count, both: Count, only_second: Count) -> Text {
  (a, b) = circles_for(Overlap { only_first, both, only_second }, 100.0)
  [a.left(), a.right(), b.left(), b.right()]
    .map(x => "{x.round().to_int_clamped(-999, 999)}")
    .join(" ")
}

expect drawn(400, 0, 100) == "-150 50 50 150"
expect drawn(300, 100, 0) == "-100 100 0 100"
expect drawn(0, 0, 0) == "0 0 0 0"

// Two equal circles share half of their area when their centers are 0.808 radii apart.
expect drawn(50, 50, 50) == "-140 60 -60 140"
