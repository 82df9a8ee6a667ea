// Why the distances that are measured to an edge are exact.

part of geometry

spec fn squared_apart(a: Point, b: Point) -> Int {
  (a.x - b.x) * (a.x - b.x) + (a.y - b.y) * (a.y - b.y)
}

spec fn dot(edge: Edge, point: Point) -> Int {
  (edge.end.x - edge.start.x) * (point.x - edge.start.x)
    + (edge.end.y - edge.start.y) * (point.y - edge.start.y)
}

spec fn squared_gap(edge: Edge, point: Point) -> Int {
  opaque
  length = squared_apart(edge.start, edge.end)
  if dot(edge, point) <= 0 { return squared_apart(edge.start, point) }
  if dot(edge, point) >= length { return squared_apart(edge.end, point) }
  cross(edge, point) * cross(edge, point) / length
}

proof fn squared_gap_is_exact(edge: Edge, point: Point, squared: Int) {
  claim passes_nearer(edge, point, squared) == (squared_gap(edge, point) < squared)

  length = squared_apart(edge.start, edge.end)
  if dot(edge, point) <= 0 {
    if squared_gap(edge, point) < squared {
      prove is_nearer_at(edge, Spot { start: 1, end: 0 }, point, squared)
    } else {
      prove every spot: Spot { not is_nearer_at(edge, spot, point, squared) } by {
        start_is_nearest(edge, spot, point, squared)
      }
    }
  } else if dot(edge, point) >= length {
    if squared_gap(edge, point) < squared {
      prove is_nearer_at(edge, Spot { start: 0, end: 1 }, point, squared)
    } else {
      prove every spot: Spot { not is_nearer_at(edge, spot, point, squared) } by {
        back = Edge { start: edge.end, end: edge.start }
        start_is_nearest(back, Spot { start: spot.end, end: spot.start }, point, squared)
      }
    }
  } else {
    if cross(edge, point) * cross(edge, point) < squared * length {
      foot_is_near(edge, point, squared)
    } else {
      prove every spot: Spot { not is_nearer_at(edge, spot, point, squared) } by {
        line_is_no_nearer(edge, spot, point, squared)
      }
    }
  }
}

proof fn start_is_nearest(edge: Edge, spot: Spot, point: Point, squared: Int) {
  require dot(edge, point) <= 0, squared <= squared_apart(edge.start, point)
  claim not is_nearer_at(edge, spot, point, squared)

  weight = spot.weight()
  x = spot.x_on(edge) - weight * point.x
  y = spot.y_on(edge) - weight * point.y
  prove x * x + y * y
    == squared_apart(edge.start, point) * weight * weight
      + spot.end * spot.end * squared_apart(edge.start, edge.end)
      - 2 * weight * spot.end * dot(edge, point)
  mul_monotonic(squared, squared_apart(edge.start, point), weight * weight)
}

proof fn foot_is_near(edge: Edge, point: Point, squared: Int) {
  spec length = squared_apart(edge.start, edge.end)

  require 0 < dot(edge, point) < length, cross(edge, point) * cross(edge, point) < squared * length

  claim passes_nearer(edge, point, squared)

  spot = Spot { start: length - dot(edge, point), end: dot(edge, point) }
  x = spot.x_on(edge) - length * point.x
  y = spot.y_on(edge) - length * point.y

  // The foot is square to the edge from the point.
  prove x == (edge.end.y - edge.start.y) * cross(edge, point)
  prove y == (edge.start.x - edge.end.x) * cross(edge, point)
  prove x * x + y * y == cross(edge, point) * cross(edge, point) * length
  mul_monotonic(cross(edge, point) * cross(edge, point) + 1, squared * length, length)
  prove is_nearer_at(edge, spot, point, squared)
}

proof fn line_is_no_nearer(edge: Edge, spot: Spot, point: Point, squared: Int) {
  spec length = squared_apart(edge.start, edge.end)

  require length > 0, squared * length <= cross(edge, point) * cross(edge, point)

  claim not is_nearer_at(edge, spot, point, squared)

  weight = spot.weight()
  x = spot.x_on(edge) - weight * point.x
  y = spot.y_on(edge) - weight * point.y
  along = spot.end * length - weight * dot(edge, point)
  prove (x * x + y * y) * length
    == along * along + cross(edge, point) * cross(edge, point) * weight * weight
  divide_out(
    x * x + y * y,
    cross(edge, point) * cross(edge, point),
    weight * weight,
    length,
    squared,
  )
}

proof fn divide_out(total: Int, part: Int, scale: Int, length: Int, bound: Int) {
  require length > 0, scale >= 0, total * length >= part * scale, bound * length <= part
  claim total >= bound * scale
}

spec fn are_opposite(a: Int, b: Int) -> Bool { a < 0 < b or b < 0 < a }

spec fn edges_cross(a: Edge, b: Edge) -> Bool {
  are_opposite(cross(a, b.start), cross(a, b.end))
    and are_opposite(cross(b, a.start), cross(b, a.end))
}

spec fn an_end_is_nearer(a: Edge, b: Edge, squared: Int) -> Bool {
  passes_nearer(a, b.start, squared)
    or passes_nearer(a, b.end, squared)
    or passes_nearer(b, a.start, squared)
    or passes_nearer(b, a.end, squared)
}

// These weights give the same place on both lines, though it may be beyond the edges. If they total
// 0, they're a way to move along parallel edges without changing the distance.
spec fn is_meeting(a: Edge, on_a: Spot, b: Edge, on_b: Spot) -> Bool {
  on_a.weight() == on_b.weight()
    and on_a.weight() >= 0
    and (on_a.start != 0 or on_a.end != 0 or on_b.start != 0 or on_b.end != 0)
    and on_a.x_on(a) == on_b.x_on(b)
    and on_a.y_on(a) == on_b.y_on(b)
}

spec data Meeting { on_a: Spot, on_b: Spot }

spec fn meeting_of(a: Edge, b: Edge) -> Meeting {
  opaque

  claim is_meeting(a, result.on_a, b, result.on_b)
  claim edges_cross(a, b)
    == (result.on_a.start > 0
      and result.on_a.end > 0
      and result.on_b.start > 0
      and result.on_b.end > 0)

  (a0, a1, b0, b1) = (cross(b, a.start), cross(b, a.end), cross(a, b.start), cross(a, b.end))
  prove a0 - a1 == b1 - b0
  prove a0 * a.end.x - a1 * a.start.x == b1 * b.start.x - b0 * b.end.x
  prove a0 * a.end.y - a1 * a.start.y == b1 * b.start.y - b0 * b.end.y
  if a0 > a1 {
    return Meeting { on_a: Spot { start: -a1, end: a0 }, on_b: Spot { start: b1, end: -b0 } }
  }

  if a0 < a1 {
    return Meeting { on_a: Spot { start: a1, end: -a0 }, on_b: Spot { start: -b1, end: b0 } }
  }

  (a_x, a_y, b_x, b_y) =
    (a.end.x - a.start.x, a.end.y - a.start.y, b.end.x - b.start.x, b.end.y - b.start.y)
  prove a_x * b_y == a_y * b_x
  (along_a, along_b) = if a_x != 0 { (b_x, a_x) } else if a_y != 0 { (b_y, a_y) } else { (1, 0) }
  Meeting {
    on_a: Spot { start: -along_a, end: along_a },
    on_b: Spot { start: -along_b, end: along_b },
  }
}

proof fn crossing_edges_touch(a: Edge, b: Edge, squared: Int) {
  require edges_cross(a, b), squared > 0
  claim edges_are_nearer(a, b, squared)

  meeting = meeting_of(a, b)
  prove are_nearer_at(a, meeting.on_a, b, meeting.on_b, squared)
}

proof fn an_end_is_on_its_edge(a: Edge, b: Edge, squared: Int) {
  claim if passes_nearer(a, b.start, squared) or passes_nearer(b, a.start, squared) {
    edges_are_nearer(a, b, squared)
  }

  prove every spot: Spot {
    if is_nearer_at(a, spot, b.start, squared) { edges_are_nearer(a, b, squared) }
  } by {
    prove are_nearer_at(a, spot, b, Spot { start: spot.weight(), end: 0 }, squared)
  }

  prove every spot: Spot {
    if is_nearer_at(b, spot, a.start, squared) { edges_are_nearer(a, b, squared) }
  } by {
    prove are_nearer_at(a, Spot { start: spot.weight(), end: 0 }, b, spot, squared)
  }
}

// Edges that don't cross are nearest at an end of one of them. Two spots get no farther apart as
// they both slide toward where the lines meet, and one of them reaches an end on the way.
proof fn an_end_is_nearest(a: Edge, b: Edge, squared: Int) {
  require not edges_cross(a, b)
  claim if edges_are_nearer(a, b, squared) { an_end_is_nearer(a, b, squared) }

  prove every on_a: Spot {
    every on_b: Spot {
      if are_nearer_at(a, on_a, b, on_b, squared) { an_end_is_nearer(a, b, squared) }
    }
  } by {
    slide_to_an_end(a, on_a, b, on_b, squared)
  }
}

proof fn slide_to_an_end(a: Edge, on_a: Spot, b: Edge, on_b: Spot, squared: Int) {
  require not edges_cross(a, b), are_nearer_at(a, on_a, b, on_b, squared)
  claim an_end_is_nearer(a, b, squared)

  goal = meeting_of(a, b)
  mix = farthest_mix(on_a, on_b, goal)
  sliding_keeps_near(a, on_a, b, on_b, goal, mix, squared)
  stopped_at_an_end(a, mix.of(on_a, goal.on_a), b, mix.of(on_b, goal.on_b), squared)
}

// So many parts of where a spot is, and so many of where it's going.
spec data Mix { here: Int, there: Int }

spec fn Mix.weigh(self, here: Int, there: Int) -> Int { @here * here + @there * there }

spec fn Mix.of(self, here: Spot, there: Spot) -> Spot {
  Spot { start: @weigh(here.start, there.start), end: @weigh(here.end, there.end) }
}

spec fn Mix.is_valid(self) -> Bool { (@here > 0 and @there >= 0) or (@here == 0 and @there == 1) }

// Goes back, if it has to, to where this weight reaches 0.
spec fn Mix.limited_by(self, here: Int, there: Int) -> Mix {
  if @weigh(here, there) < 0 { Mix { here: -there, there: here } } else { self }
}

proof fn limiting_keeps_weights(
  mix: Mix,
  here: Int,
  there: Int,
  other_here: Int,
  other_there: Int,
) {
  require mix.is_valid(), here >= 0, other_here >= 0

  spec limited = mix.limited_by(here, there)
  claim limited.is_valid()
  claim (limited == mix and mix.weigh(here, there) >= 0)
    or (limited.here > 0 and limited.weigh(here, there) == 0)
  claim if mix.weigh(other_here, other_there) >= 0 { limited.weigh(other_here, other_there) >= 0 }

  if mix.weigh(here, there) < 0 and mix.weigh(other_here, other_there) >= 0 {
    mul_nonnegative(mix.here, here)
    prove mix.there > 0
    prove mix.there * (here * other_there - there * other_here)
      == here * mix.weigh(other_here, other_there) - other_here * mix.weigh(here, there)
  }
}

spec fn farthest_mix(on_a: Spot, on_b: Spot, goal: Meeting) -> Mix {
  opaque

  require on_a.is_valid(), on_b.is_valid()
  require min(min(goal.on_a.start, goal.on_a.end), min(goal.on_b.start, goal.on_b.end)) <= 0
  claim result.is_valid()
  claim least_weight(result.of(on_a, goal.on_a), result.of(on_b, goal.on_b)) == 0

  all = Mix { here: 0, there: 1 }
  one = all.limited_by(on_a.start, goal.on_a.start)
  two = one.limited_by(on_a.end, goal.on_a.end)
  three = two.limited_by(on_b.start, goal.on_b.start)
  proof limiting_keeps_weights(all, on_a.start, goal.on_a.start, 0, 0)
  proof limiting_keeps_weights(one, on_a.end, goal.on_a.end, on_a.start, goal.on_a.start)
  proof limiting_keeps_weights(two, on_b.start, goal.on_b.start, on_a.start, goal.on_a.start)
  proof limiting_keeps_weights(two, on_b.start, goal.on_b.start, on_a.end, goal.on_a.end)
  proof limiting_keeps_weights(three, on_b.end, goal.on_b.end, on_a.start, goal.on_a.start)
  proof limiting_keeps_weights(three, on_b.end, goal.on_b.end, on_a.end, goal.on_a.end)
  proof limiting_keeps_weights(three, on_b.end, goal.on_b.end, on_b.start, goal.on_b.start)
  three.limited_by(on_b.end, goal.on_b.end)
}

spec fn least_weight(on_a: Spot, on_b: Spot) -> Int {
  min(min(on_a.start, on_a.end), min(on_b.start, on_b.end))
}

proof fn sliding_keeps_near(
  a: Edge,
  on_a: Spot,
  b: Edge,
  on_b: Spot,
  goal: Meeting,
  mix: Mix,
  squared: Int,
) {
  spec new_a = mix.of(on_a, goal.on_a)
  spec new_b = mix.of(on_b, goal.on_b)

  require are_nearer_at(a, on_a, b, on_b, squared), is_meeting(a, goal.on_a, b, goal.on_b)
  require mix.is_valid(), least_weight(new_a, new_b) >= 0

  claim are_nearer_at(a, new_a, b, new_b, squared)

  (x, y) = (on_a.x_on(a) - on_b.x_on(b), on_a.y_on(a) - on_b.y_on(b))
  prove new_a.weight() == mix.weigh(on_a.weight(), goal.on_a.weight())
  prove new_a.x_on(a) - new_b.x_on(b)
    == mix.here * x + mix.there * (goal.on_a.x_on(a) - goal.on_b.x_on(b))
  prove new_a.y_on(a) - new_b.y_on(b)
    == mix.here * y + mix.there * (goal.on_a.y_on(a) - goal.on_b.y_on(b))
  scaling_keeps_shorter(x, y, on_a.weight(), squared, mix.here, new_a.weight())
}

proof fn scaling_keeps_shorter(
  x: Int,
  y: Int,
  weight: Int,
  squared: Int,
  scale: Int,
  new_weight: Int,
) {
  require is_shorter(x, y, weight, squared), weight > 0, scale >= 0
  require new_weight > 0, new_weight >= scale * weight
  claim is_shorter(scale * x, scale * y, new_weight, squared)

  prove squared > 0
  prove scale * weight * scale * weight <= new_weight * new_weight
}

proof fn stopped_at_an_end(a: Edge, on_a: Spot, b: Edge, on_b: Spot, squared: Int) {
  require are_nearer_at(a, on_a, b, on_b, squared), least_weight(on_a, on_b) == 0
  claim an_end_is_nearer(a, b, squared)

  prove if on_b.end == 0 { is_nearer_at(a, on_a, b.start, squared) }
  prove if on_b.start == 0 { is_nearer_at(a, on_a, b.end, squared) }
  prove if on_a.end == 0 { is_nearer_at(b, on_b, a.start, squared) }
  prove if on_a.start == 0 { is_nearer_at(b, on_b, a.end, squared) }
}
