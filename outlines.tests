import random
import ./samples { box, shape }

test "corners that are out of order cross, and repeated ones don't" {
  expect crosses_itself(shape([(0, 0), (9, 0), (0, 9), (9, 9)]))
  expect not crosses_itself(shape([(0, 0), (5, 0), (9, 0), (9, 0), (9, 9), (0, 9), (0, 0)]))
}

expect is_flat([]) and is_flat(shape([(1, 1), (5, 5), (3, 3)])) and not is_flat(box(0, 0, 1, 1))

// The same outline from each of its corners, both ways around, and with every corner repeated.
fn redrawn(outline: [Point]) -> List<List<Point>> {
  var ways: List<List<Point>> = [outline.flat_map(corner => [corner, corner])]
  for first in 0..outline.size {
    way = outline[first..] + outline[..first]
    ways.extend([way.reversed(), way])
  }

  ways
}

test "an outline can cross itself at a corner, or along a stretch that it shares" {
  outline = shape(
    each(
      // A bow tie, with no corner at the crossing, with one, and with two.
      [(0, 0), (12, 12), (12, 0), (0, 6)],
      [(0, 0), (4, 4), (12, 12), (12, 0), (0, 6)],
      [(0, 0), (4, 4), (12, 12), (12, 0), (4, 4), (0, 6)],
      // Its two halves are joined by a stretch that's walked the same way twice, or there and back.
      [(0, 0), (4, 4), (6, 4), (12, 12), (12, 0), (6, 4), (4, 4), (0, 6)],
      [(0, 0), (4, 4), (6, 4), (9, 9), (0, 9), (4, 4), (6, 4), (9, 0)],
      // A spike runs along the other edge, just where the two cross.
      [(0, 0), (12, 12), (12, 0), (4, 4), (6, 6), (4, 4), (0, 6)],
      // A spike goes in through the opposite wall.
      [(0, 0), (9, 0), (9, 9), (4, 9), (4, 0), (4, -5), (4, 0), (4, 9), (0, 9)],
      // It also runs along that wall and back, on its way out and on its way in.
      [(0, 0), (9, 0), (4, 9), (4, 0), (6, 0), (4, 0), (4, -5), (4, 0), (6, 0), (4, 0), (4, 9)],
      // Each of the two edges has a spike along the other, where they cross.
      [(0, 0), (4, 4), (6, 3), (4, 4), (12, 12), (12, 0), (4, 4), (6, 6), (4, 4), (0, 6)],
      // A courtyard is walked the same way around as the outside is.
      [(0, 0), (9, 0), (9, 9), (0, 9), (0, 0), (3, 3), (6, 3), (6, 6), (3, 6), (3, 3)],
    )
  )
  for way in redrawn(outline) { expect crosses_itself(way) }
}

test "an outline may touch itself" {
  outline = shape(
    each(
      // Two wings meet at a corner, or the corner of one meets a wall of the other.
      [(0, 0), (4, 4), (12, 0), (12, 12), (4, 4), (0, 6)],
      [(0, 0), (8, 0), (8, 8), (4, 0), (0, 8)],
      // Two wings are joined by a line.
      [(0, 0), (4, 4), (6, 4), (12, 0), (12, 12), (6, 4), (4, 4), (0, 6)],
      // A spike stands out, or runs back along a wall.
      [(0, 0), (9, 0), (9, 9), (12, 12), (9, 9), (0, 9)],
      [(0, 0), (6, 0), (3, 0), (9, 0), (9, 9)],
      // The outline goes in to a closed courtyard, and comes out by the same line.
      [(0, 0), (9, 0), (9, 9), (0, 9), (0, 0), (3, 3), (3, 6), (6, 6), (6, 3), (3, 3)],
      // Two spikes lie side by side.
      [(0, 0), (8, 0), (0, 0), (4, 0), (8, 8), (6, 0), (8, 0)],
      // The whole outline is given twice.
      [(0, 0), (9, 0), (9, 9), (0, 0), (9, 0), (9, 9)],
    )
  )
  for way in redrawn(outline) { expect not crosses_itself(way) and not is_flat(way) }
}

test "a route loses all of its spikes, wherever it starts" {
  spiky = shape([(0, 0), (9, 0), (12, 0), (12, 3), (12, 0), (9, 0), (9, 9), (5, 7), (9, 9)])
  for way in redrawn(spiky) {
    stops = Route.along(way).without_spikes().stops
    expect stops.map(stop => (stop.x, stop.y)).sorted() == [(0, 0), (9, 0), (9, 9)]
  }
}

test "the largest outlines are judged exactly" {
  far = 1_000_000_000
  for way in redrawn(shape([(-far, -far), (0, 0), (far, far), (far, -far), (-far, far)])) {
    expect crosses_itself(way)
  }

  for way in redrawn(shape([(-far, -far), (0, 0), (far, -far), (far, far), (0, 0), (-far, far)])) {
    expect not crosses_itself(way) and not is_flat(way)
  }
}

// Outlines on a grid of nine points touch and overlap themselves in every way.
fn grid_point(cell: Int) -> Point { Point { x: cell % 3 * 100_000, y: cell / 3 * 100_000 } }

// A slow model: an outline only touches itself if moving its corners slightly can pull it apart.
fn can_be_untangled(outline: [Point], tries: Int, edit rng: random.Rng) -> Bool {
  for _ in 0..tries {
    moved = outline.map(corner => Point {
      x: corner.x + rng.below(1_000),
      y: corner.y + rng.below(1_000),
    })

    if not meets_itself(moved) { return true }
  }

  false
}

fn meets_itself(outline: [Point]) -> Bool {
  for j in 2..outline.size {
    for i in (if j == outline.size - 1 { 1 } else { 0 })..j - 1 {
      (a, b, c, d) = (outline[i], outline[i + 1], outline[j], outline[(j + 1) % outline.size])
      if turn(a, b, c) * turn(a, b, d) <= 0 and turn(c, d, a) * turn(c, d, b) <= 0 { return true }
    }
  }

  false
}

fn turn(a: Point, b: Point, c: Point) -> Int {
  (a.x * (b.y - c.y) + b.x * (c.y - a.y) + c.x * (a.y - b.y)).sign()
}

test "five corners on the grid cross just when they can't be untangled" {
  set_time_limit(120s)

  // By symmetry, the first corner need only be at a corner, on a side or in the middle.
  first = grid_point(each(0, 1, 4))
  var rng = random.new(1)
  for number in 0..9.pow(4) {
    outline = [first] + List.filled_by(4, at => grid_point(number / 9.pow(at) % 9))
    crosses = crosses_itself(outline)

    // The search ends at its first success, so it can be long where there should be one.
    expect can_be_untangled(outline, if crosses { 500 } else { 100_000 }, edit rng) == not crosses
  }
}

// How many times the outline goes around each of many points that are on none of its edges.
fn windings_of(outline: [Point]) -> Set<Int> {
  Set.of(List.filled_by(21 * 21, at => {
    point = Point { x: at % 21 * 10_000 + 1_300, y: at / 21 * 10_000 + 300 }
    var windings = 0
    for i, start in outline {
      end = outline[(i + 1) % outline.size]
      rise = (end.y - point.y).sign() - (start.y - point.y).sign()
      if rise * turn(start, end, point) > 0 { windings += rise / 2 }
    }

    windings
  }))
}

test "a longer outline is accepted if it can be untangled, and never has a part inside out" {
  set_time_limit(120s)

  corner_count = each(6..=9)
  var rng = random.new(corner_count)
  for _ in 0..1_500 {
    outline = List.filled_by(corner_count, _ => grid_point(rng.below(9)))
    if crosses_itself(outline) {
      expect not can_be_untangled(outline, 2_000, edit rng)
    } else {
      expect windings_of(outline).size <= 2
    }
  }
}
