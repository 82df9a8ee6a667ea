import ./samples { box, shape }
import ./shapes { Form }

test "a gap is between the nearest parts of two outlines" {
  hall = box(0, 0, 100, 100)
  expect gap_mm(hall, box(130, 20, 200, 60)) == 30
  expect gap_mm(hall, box(130, 140, 200, 200)) == 50
  expect gap_mm(hall, shape([(50, 107), (90, 200), (10, 200)])) == 7
}

test "a gap is rounded down" {
  // The corner is 70.7 mm from the slanted edge.
  expect gap_mm(shape([(0, 0), (100, 0), (0, 100)]), box(100, 100, 200, 200)) == 70
}

test "outlines that touch, overlap or nest have no gap" {
  hall = box(0, 0, 100, 100)
  other = each(
    box(100, 0, 200, 50),
    box(100, 100, 200, 200),
    box(-50, 40, 150, 60),
    box(40, 40, 60, 60),
    box(0, 0, 100, 100),
  )
  expect gap_mm(hall, other) == 0 and gap_mm(other, hall) == 0
}

test "a shed in an open courtyard isn't inside the building around it" {
  horseshoe = shape([(0, 0), (90, 0), (90, 90), (70, 90), (70, 20), (20, 20), (20, 90), (0, 90)])
  expect gap_mm(horseshoe, box(40, 50, 55, 90)) == 15
}

test "the farthest outlines are measured exactly" {
  far = 1_000_000_000
  half = shape([(-far, -far), (far, -far), (-far, far)])
  expect gap_mm(half, box(far - 1, far - 1, far, far)) == 1_414_213_560
  expect gap_mm(box(-far, -far, 1 - far, 1 - far), box(far - 1, far - 1, far, far)) == 2_828_427_121
}

type Small = Int where -20 <= it <= 20
type Length = Int where 1 <= it <= 20
data Rectangle { x: Small, y: Small, width: Length, height: Length }

// Turns a rectangle about the origin by the angle of a 3-4-5 triangle, and enlarges it five times.
fn Rectangle.turned(self) -> List<Point> {
  upright = box(@x, @y, @x + @width, @y + @height)
  upright.map(corner => Point { x: 4 * corner.x - 3 * corner.y, y: 3 * corner.x + 4 * corner.y })
}

test "slanted rectangles are as far apart as upright ones" (a: Rectangle, b: Rectangle) {
  across = max(0, max(a.x - b.x - b.width, b.x - a.x - a.width))
  along = max(0, max(a.y - b.y - b.height, b.y - a.y - a.height))
  expect gap_mm(a.turned(), b.turned()) == (25 * (across * across + along * along)).isqrt()
}

test "order doesn't change a gap, and the quick estimate is no more" (
  a: [Point; 4],
  b: [Point; 3],
) {
  gap = gap_mm(a, b)
  expect gap == gap_mm(b, a) and gap == gap_mm(a.reversed(), b)
  expect Bounds.around(a).least_gap_mm(Bounds.around(b)) <= gap
}

type Offset = Int where -60_000 <= it <= 60_000

test "the gap between any two shapes is the widest road that fits between them" (
  a: Form,
  b: Form,
  x: Offset,
  y: Offset,
) {
  first = a.placed_at(0, 0)
  for step in -4..=4 {
    second = b.placed_at(x + step * 9_000, y + step * 4_000)
    expect gap_mm(first.outline, second.outline) == first.gap_mm(second)
    expect gap_mm(second.outline, first.outline) == first.gap_mm(second)
  }
}
