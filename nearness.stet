// What the claims mean by the distance between two outlines. None of this is built.

part of geometry

// Any point along an edge, as a weighted mean of its two ends. It needn't be on a whole millimeter.
spec data Spot { start: Int, end: Int }

spec fn Spot.weight(self) -> Int { @start + @end }
spec fn Spot.is_valid(self) -> Bool { @start >= 0 and @end >= 0 and @weight() > 0 }

// A spot's coordinates, times its weight.
spec fn Spot.x_on(self, edge: Edge) -> Int { @start * edge.start.x + @end * edge.end.x }
spec fn Spot.y_on(self, edge: Edge) -> Int { @start * edge.start.y + @end * edge.end.y }

// The square of the length of (x / weight, y / weight) is less than `squared`.
spec fn is_shorter(x: Int, y: Int, weight: Int, squared: Int) -> Bool {
  x * x + y * y < squared * weight * weight
}

spec fn is_nearer_at(edge: Edge, spot: Spot, point: Point, squared: Int) -> Bool {
  weight = spot.weight()
  spot.is_valid()
    and is_shorter(
      spot.x_on(edge) - weight * point.x,
      spot.y_on(edge) - weight * point.y,
      weight,
      squared,
    )
}

// Any two spots can be written with the same weight, so asking for that leaves none out.
spec fn are_nearer_at(a: Edge, on_a: Spot, b: Edge, on_b: Spot, squared: Int) -> Bool {
  on_a.is_valid()
    and on_b.is_valid()
    and on_a.weight() == on_b.weight()
    and is_shorter(on_a.x_on(a) - on_b.x_on(b), on_a.y_on(a) - on_b.y_on(b), on_a.weight(), squared)
}

spec fn passes_nearer(edge: Edge, point: Point, squared: Int) -> Bool {
  opaque
  any spot: Spot { is_nearer_at(edge, spot, point, squared) }
}

spec fn edges_are_nearer(a: Edge, b: Edge, squared: Int) -> Bool {
  opaque
  any on_a: Spot {
    any on_b: Spot { are_nearer_at(a, on_a, b, on_b, squared) }
  }
}

// The edge from a corner to the next one.
spec fn edge_at(outline: [Point], at: Int) -> Edge {
  require 0 <= at < outline.size

  Edge { start: outline[at], end: outline[if at + 1 < outline.size { at + 1 } else { 0 }] }
}

// Positive if the point is on the edge's left, and negative if it's on its right.
spec fn cross(edge: Edge, point: Point) -> Int {
  (edge.end.x - edge.start.x) * (point.y - edge.start.y)
    - (edge.end.y - edge.start.y) * (point.x - edge.start.x)
}

// What the edge adds to the windings around the point, by passing up or down on its right.
spec fn winding(edge: Edge, point: Point) -> Int {
  if edge.start.y <= point.y < edge.end.y and cross(edge, point) > 0 { return 1 }
  if edge.end.y <= point.y < edge.start.y and cross(edge, point) < 0 { return -1 }
  0
}

spec fn windings(outline: [Point], edge_count: Int, point: Point) -> Int {
  if not 0 < edge_count <= outline.size { return 0 }
  windings(outline, edge_count - 1, point) + winding(edge_at(outline, edge_count - 1), point)
}

spec fn starts_inside(inner: [Point], outer: [Point]) -> Bool {
  inner.size > 0 and windings(outer, outer.size, inner[0]) != 0
}

spec fn have_edges_nearer(first: [Point], second: [Point], squared: Int) -> Bool {
  any i in 0..first.size {
    any j in 0..second.size {
      edges_are_nearer(edge_at(first, i), edge_at(second, j), squared)
    }
  }
}

// Some point of one outline is less than this far from some point of the other, or one outline
// starts inside the other.
pub spec fn are_nearer(first: [Point], second: [Point], mm: Int) -> Bool {
  opaque
  mm > 0
    and (starts_inside(first, second)
      or starts_inside(second, first)
      or have_edges_nearer(first, second, mm * mm))
}

// This is the distance between the outlines, rounded down.
pub spec fn is_gap(first: [Point], second: [Point], mm: Int) -> Bool {
  mm >= 0 and not are_nearer(first, second, mm) and are_nearer(first, second, mm + 1)
}
