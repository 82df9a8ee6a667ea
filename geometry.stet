// Measures the gaps between outlines. All of the arithmetic is on integers and is exact, so a gap
// that equals a safe distance gets the same answer on every machine.

part nearness, proofs/bounds, proofs/edges, proofs/outlines

// Millimeters from an origin that the caller chooses. The limit of 1,000 km keeps the square of any
// distance within 64 bits.
pub type Coordinate = Int where -1_000_000_000 <= it <= 1_000_000_000

pub data Point { x: Coordinate, y: Coordinate }

pub data Edge { start: Point, end: Point }

// The smallest upright rectangle around an outline.
pub type Bounds { low: Point, high: Point }

spec fn Bounds.has(self, point: Point) -> Bool {
  @low.x <= point.x <= @high.x and @low.y <= point.y <= @high.y
}

pub spec fn Bounds.surrounds(self, outline: [Point]) -> Bool {
  every corner in outline { @has(corner) }
}

pub fn Bounds.around(outline: [Point]) -> Bounds {
  require outline.size > 0
  claim result.surrounds(outline)

  var low = outline[0], high = outline[0]
  for corner in outline {
    low = Point { x: min(low.x, corner.x), y: min(low.y, corner.y) }
    high = Point { x: max(high.x, corner.x), y: max(high.y, corner.y) }
  }

  Bounds { low, high }
}

// A quick estimate, which is never more than the gap between the two outlines.
pub fn Bounds.least_gap_mm(self, other: Bounds) -> Int {
  across = max(@low.x - other.high.x, other.low.x - @high.x)
  along = max(@low.y - other.high.y, other.low.y - @high.y)
  max(max(across, along), 0)
}

// The shortest distance between two outlines, rounded down. It's 0 if they touch or overlap, or if
// one is inside the other.
pub fn gap_mm(first: [Point], second: [Point]) -> Int {
  require first.size > 0, second.size > 0
  claim is_gap(first, second, result)

  if encloses(first, second[0]) or encloses(second, first[0]) { return 0 }

  var least = squared_distance(first[0], second[0])
  proof corners_are_on_edges(first, second)
  for i in 0..first.size {
    // Some two points are as near as `least`, rounded down, and none measured so far are nearer.
    invariant least >= 0 and have_edges_nearer(first, second, least + 1)
    invariant are_clear_before(first, i, second, 0, least)

    for j in 0..second.size {
      invariant are_clear_before(first, i, second, j, least)

      a = edge_from(first, i)
      b = edge_from(second, j)
      proof measures_are_reached(first, i, second, j)
      if a.crosses(b) { return 0 }
      least = min(least, min(a.squared_distance_to(b.start), b.squared_distance_to(a.start)))
    }
  }

  proof least_gives_the_gap(first, second, least, least.isqrt())
  least.isqrt()
}

pub fn edge_from(outline: [Point], corner: Int) -> Edge {
  claim if 0 <= corner < outline.size { result == edge_at(outline, corner) }

  Edge { start: outline[corner], end: outline[(corner + 1) % outline.size] }
}

// Counts how often the outline winds around the point. A point on an edge may go either way.
fn encloses(outline: [Point], point: Point) -> Bool {
  claim result == (windings(outline, outline.size, point) != 0)

  var turns = 0
  for i in 0..outline.size {
    edge = edge_from(outline, i)
    if edge.start.y <= point.y < edge.end.y and edge.side_of(point) > 0 { turns += 1 }
    if edge.end.y <= point.y < edge.start.y and edge.side_of(point) < 0 { turns -= 1 }
  }

  turns != 0
}

// The cross product, which is positive on the edge's left, negative on its right and 0 on its line.
pub fn Edge.side_of(self, point: Point) -> Int {
  (@end.x - @start.x) * (point.y - @start.y) - (@end.y - @start.y) * (point.x - @start.x)
}

// Edges that only touch don't cross.
pub fn Edge.crosses(self, other: Edge) -> Bool {
  claim result == edges_cross(self, other)

  @divides(other) and other.divides(self)
}

fn Edge.divides(self, other: Edge) -> Bool {
  @side_of(other.start).sign() * @side_of(other.end).sign() < 0
}

// The square of the distance to the nearest part of the edge, rounded down.
fn Edge.squared_distance_to(self, point: Point) -> Int {
  claim result == squared_gap(self, point), result >= 0

  squared_length = squared_distance(@start, @end)
  along = (@end.x - @start.x) * (point.x - @start.x) + (@end.y - @start.y) * (point.y - @start.y)
  if along <= 0 { return squared_distance(@start, point) }
  if along >= squared_length { return squared_distance(@end, point) }

  side = i128(@side_of(point))
  prove side == cross(self, point)
    and along == dot(self, point)
    and squared_length == squared_apart(@start, @end)
  prove squared_gap(self, point) == side * side / squared_length
  Int(side * side / squared_length)
}

pub fn squared_distance(a: Point, b: Point) -> Int {
  (a.x - b.x) * (a.x - b.x) + (a.y - b.y) * (a.y - b.y)
}
