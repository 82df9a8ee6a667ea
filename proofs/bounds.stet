// Why two outlines needn't be measured if their bounds are far apart.

part of geometry

pub proof fn least_gap_is_no_more(first: [Point], a: Bounds, second: [Point], b: Bounds, mm: Int) {
  require a.surrounds(first), b.surrounds(second)
  claim if are_nearer(first, second, mm) { a.least_gap_mm(b) < mm }

  // If either outline starts inside the other, their bounds overlap.
  if second.size > 0 { windings_need_bounds(first, a, second[0]) }
  if first.size > 0 { windings_need_bounds(second, b, first[0]) }
  if mm > 0 and a.least_gap_mm(b) >= mm {
    prove every i in 0..first.size {
      every j in 0..second.size {
        not edges_are_nearer(edge_at(first, i), edge_at(second, j), mm * mm)
      }
    } by {
      far_bounds_part_edges(edge_at(first, i), a, edge_at(second, j), b, mm)
    }
  }
}

proof fn far_bounds_part_edges(first: Edge, a: Bounds, second: Edge, b: Bounds, mm: Int) {
  require a.has(first.start), a.has(first.end), b.has(second.start), b.has(second.end)
  require 0 < mm <= a.least_gap_mm(b)
  claim not edges_are_nearer(first, second, mm * mm)

  prove every on_a: Spot {
    every on_b: Spot { not are_nearer_at(first, on_a, second, on_b, mm * mm) }
  } by {
    if on_a.is_valid() and on_b.is_valid() and on_a.weight() == on_b.weight() {
      weight = on_a.weight()
      means_are_apart(on_a, first.start.x, first.end.x, on_b, second.start.x, second.end.x, mm)
      means_are_apart(on_a, first.start.y, first.end.y, on_b, second.start.y, second.end.y, mm)
      long_side_is_long(
        on_a.x_on(first) - on_b.x_on(second),
        on_a.y_on(first) - on_b.y_on(second),
        weight,
        mm,
      )
    }
  }
}

proof fn means_are_apart(on_a: Spot, a0: Int, a1: Int, on_b: Spot, b0: Int, b1: Int, mm: Int) {
  require on_a.is_valid(), on_b.is_valid(), on_a.weight() == on_b.weight()

  spec apart = on_a.start * a0 + on_a.end * a1 - (on_b.start * b0 + on_b.end * b1)
  claim if min(a0, a1) - max(b0, b1) >= mm { apart >= mm * on_a.weight() }
  claim if min(b0, b1) - max(a0, a1) >= mm { -apart >= mm * on_a.weight() }
}

proof fn long_side_is_long(x: Int, y: Int, weight: Int, mm: Int) {
  require weight > 0, mm > 0
  require x >= mm * weight or -x >= mm * weight or y >= mm * weight or -y >= mm * weight
  claim not is_shorter(x, y, weight, mm * mm)
}

// An outline only winds around points that are within its bounds.
proof fn windings_need_bounds(outline: [Point], bounds: Bounds, point: Point) {
  require bounds.surrounds(outline)
  claim bounds.has(point) or windings(outline, outline.size, point) == 0

  if outline.size > 0 and not bounds.has(point) {
    windings_cancel(outline, bounds, outline.size, point)
  }
}

// Seen from the left of the bounds, each edge that passes up is undone by the next that passes
// down. From anywhere else outside them, no edge counts.
spec fn level(corner: Point, bounds: Bounds, point: Point) -> Int {
  if point.x < bounds.low.x and corner.y > point.y { 1 } else { 0 }
}

proof fn windings_cancel(outline: [Point], bounds: Bounds, count: Int, point: Point) {
  require bounds.surrounds(outline), not bounds.has(point), 0 < count <= outline.size
  claim windings(outline, count, point)
    == level(edge_at(outline, count - 1).end, bounds, point) - level(outline[0], bounds, point)

  winding_changes_level(edge_at(outline, count - 1), bounds, point)
  if count > 1 { windings_cancel(outline, bounds, count - 1, point) }
}

proof fn winding_changes_level(edge: Edge, bounds: Bounds, point: Point) {
  require bounds.has(edge.start), bounds.has(edge.end), not bounds.has(point)
  claim winding(edge, point) == level(edge.end, bounds, point) - level(edge.start, bounds, point)
}
