// Sizes and places two circles so that their areas, and the area that they share, are to scale.
import ../assessment/either { Overlap }

const pi = 3.141592653589793

// The circles lie on a line through 0, which is the middle of the drawing.
pub data Circle { x: F64, radius: F64 }

pub fn Circle.left(self) -> F64 { @x - @radius }

pub fn Circle.right(self) -> F64 { @x + @radius }

pub fn circles_for(overlap: Overlap, largest_radius: F64) -> (Circle, Circle) {
  (first, second) = (overlap.only_first + overlap.both, overlap.only_second + overlap.both)
  area_of_one = pi * largest_radius * largest_radius / F64(max(max(first, second), 1))
  (a, b) = ((F64(first) * area_of_one / pi).sqrt(), (F64(second) * area_of_one / pi).sqrt())
  distance = distance_to_share(F64(overlap.both) * area_of_one, a, b)
  x = (a - b - distance) / 2.0
  (Circle { x, radius: a }, Circle { x: x + distance, radius: b })
}

// There's no formula for this, so it's found by halving.
fn distance_to_share(area: F64, a: F64, b: F64) -> F64 {
  var near = (a - b).abs(), far = a + b
  while far - near > 0.001 {
    middle = (near + far) / 2.0
    if cap_area(a, b, middle) + cap_area(b, a, middle) > area {
      near = middle
    } else {
      far = middle
    }
  }

  far
}

// The part of a circle that lies beyond the line through the points where another crosses it.
fn cap_area(radius: F64, other: F64, distance: F64) -> F64 {
  cosine = (distance * distance + radius * radius - other * other) / (2.0 * distance * radius)
  angle = 2.0 * cosine.clamp(-1.0, 1.0).acos()
  radius * radius * (angle - angle.sin()) / 2.0
}
