// Why the gap that's measured between two outlines is exact.

part of geometry

// What gap_mm finds out about two edges. Their ends are measured as the starts of the next edges.
spec fn are_clear(a: Edge, b: Edge, squared: Int) -> Bool {
  not edges_cross(a, b)
    and squared <= squared_gap(a, b.start)
    and squared <= squared_gap(b, a.start)
}

spec fn are_clear_before(first: [Point], i: Int, second: [Point], j: Int, squared: Int) -> Bool {
  every a in 0..first.size {
    every b in 0..second.size {
      if a < i or (a == i and b < j) { are_clear(edge_at(first, a), edge_at(second, b), squared) }
    }
  }
}

proof fn corners_are_on_edges(first: [Point], second: [Point]) {
  require first.size > 0, second.size > 0
  claim have_edges_nearer(first, second, squared_apart(first[0], second[0]) + 1)

  corner = Spot { start: 1, end: 0 }
  squared = squared_apart(first[0], second[0]) + 1
  prove are_nearer_at(edge_at(first, 0), corner, edge_at(second, 0), corner, squared)
  prove edges_are_nearer(edge_at(first, 0), edge_at(second, 0), squared)
}

proof fn measures_are_reached(first: [Point], i: Int, second: [Point], j: Int) {
  require 0 <= i < first.size, 0 <= j < second.size

  spec a = edge_at(first, i)
  spec b = edge_at(second, j)
  claim have_edges_nearer(first, second, squared_gap(a, b.start) + 1)
  claim have_edges_nearer(first, second, squared_gap(b, a.start) + 1)
  claim if edges_cross(a, b) { is_gap(first, second, 0) }

  // Each measure is from the start of one edge to a spot on the other.
  squared_gap_is_exact(a, b.start, squared_gap(a, b.start) + 1)
  an_end_is_on_its_edge(a, b, squared_gap(a, b.start) + 1)
  squared_gap_is_exact(b, a.start, squared_gap(b, a.start) + 1)
  an_end_is_on_its_edge(a, b, squared_gap(b, a.start) + 1)
  if edges_cross(a, b) { crossing_edges_touch(a, b, 1) }
}

proof fn least_gives_the_gap(first: [Point], second: [Point], least: Int, root: Int) {
  require not starts_inside(first, second), not starts_inside(second, first)
  require have_edges_nearer(first, second, least + 1)
  require are_clear_before(first, first.size, second, 0, least)
  require root >= 0, root * root <= least < (root + 1) * (root + 1)
  claim is_gap(first, second, root)

  nearer_than_more(first, second, least + 1, (root + 1) * (root + 1))
  prove every i in 0..first.size {
    every j in 0..second.size {
      not edges_are_nearer(edge_at(first, i), edge_at(second, j), root * root)
    }
  } by {
    (a, b) = (edge_at(first, i), edge_at(second, j))
    prove are_clear(edge_at(first, if i + 1 < first.size { i + 1 } else { 0 }), b, least)
    prove are_clear(a, edge_at(second, if j + 1 < second.size { j + 1 } else { 0 }), least)
    an_end_is_nearest(a, b, root * root)

    // None of the four ends is nearer than that to the other edge.
    squared_gap_is_exact(a, b.start, root * root)
    squared_gap_is_exact(a, b.end, root * root)
    squared_gap_is_exact(b, a.start, root * root)
    squared_gap_is_exact(b, a.end, root * root)
  }
}

pub proof fn nearer_is_less_than_gap(first: [Point], second: [Point], gap: Int, mm: Int) {
  require is_gap(first, second, gap)
  claim are_nearer(first, second, mm) == (gap < mm)

  if mm <= gap { nearer_is_monotonic(first, second, mm, gap) }
}

pub proof fn nearer_is_monotonic(first: [Point], second: [Point], mm: Int, more: Int) {
  require mm <= more
  claim if are_nearer(first, second, mm) { are_nearer(first, second, more) }

  if mm > 0 { nearer_than_more(first, second, mm * mm, more * more) }
}

proof fn nearer_than_more(first: [Point], second: [Point], squared: Int, more: Int) {
  require squared <= more
  claim if have_edges_nearer(first, second, squared) { have_edges_nearer(first, second, more) }

  prove every i in 0..first.size {
    every j in 0..second.size {
      if edges_are_nearer(edge_at(first, i), edge_at(second, j), squared) {
        edges_are_nearer(edge_at(first, i), edge_at(second, j), more)
      }
    }
  } by {
    edges_nearer_than_more(edge_at(first, i), edge_at(second, j), squared, more)
  }
}

proof fn edges_nearer_than_more(a: Edge, b: Edge, squared: Int, more: Int) {
  require squared <= more
  claim if edges_are_nearer(a, b, squared) { edges_are_nearer(a, b, more) }

  prove every on_a: Spot {
    every on_b: Spot {
      if are_nearer_at(a, on_a, b, on_b, squared) { are_nearer_at(a, on_a, b, on_b, more) }
    }
  }
}
