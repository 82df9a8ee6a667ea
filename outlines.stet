// Finds the mistakes in one outline.

import ./geometry { Edge, Point, edge_from, squared_distance }

// Whether the outline has no floor area, as when its corners are all on one line.
pub fn is_flat(outline: [Point]) -> Bool {
  claim if outline.is_empty() { result }

  var twice_area = i128(0)
  for i in 0..outline.size { twice_area += edge_from(outline, i).side_of(outline[0]) }
  twice_area == 0
}

// Whether the outline passes from one side of itself to the other, as it does when corners are
// listed out of order. It may touch itself, as it has to where it goes in around a courtyard.
pub fn crosses_itself(outline: [Point]) -> Bool {
  for i in 0..outline.size {
    for j in 0..i {
      if edge_from(outline, i).crosses(edge_from(outline, j)) { return true }
    }
  }

  // Passes that both have spikes where they meet only show their crossing once those are gone.
  route = Route.along(outline)
  route.changes_sides() or route.without_spikes().changes_sides()
}

// A closed walk that stops wherever it meets one of its corners, and never twice in a row. So two
// passes that leave a stop in the same direction have the same next stop.
type Route { stops: List<Point> }

fn Route.along(outline: [Point]) -> Route {
  var stops = List<Point>()
  for i in 0..outline.size {
    edge = edge_from(outline, i)
    var passed = outline.filter(corner => is_on(edge, corner) and corner != edge.end)
    passed.sort_by(corner => squared_distance(edge.start, corner))
    passed.dedup()
    stops.append(passed)
  }

  Route { stops }
}

fn is_on(edge: Edge, point: Point) -> Bool {
  edge.side_of(point) == 0
    and min(edge.start.x, edge.end.x) <= point.x <= max(edge.start.x, edge.end.x)
    and min(edge.start.y, edge.end.y) <= point.y <= max(edge.start.y, edge.end.y)
}

// Leaves out each stretch that's walked and then at once walked back.
fn Route.without_spikes(self) -> Route {
  var kept = List<Point>()
  for stop in @stops + @stops.first_items(1) {
    if kept.get(kept.size - 2) == stop { _ = kept.pop() } else { kept.push(stop) }
  }

  // The walk now ends where it began, which may itself be on a spike.
  var first = 0, last = max(kept.size - 1, 0)
  while first < last and kept[first + 1] == kept[last - 1] {
    first += 1
    last -= 1
  }

  Route { stops: kept[first..last] }
}

// Whether any pass meets another from one side, and leaves it on the other side.
fn Route.changes_sides(self) -> Bool {
  for _, visits in List.filled_by(@stops.size, at => at).group_by(at => @stops[at]) {
    for own in visits {
      for other in visits {
        if @is_crossed(own, other) { return true }
      }
    }
  }

  false
}

// Follows another pass from a stop where it joins this one, forward or back, until it leaves again.
fn Route.is_crossed(self, own: Int, other: Int) -> Bool {
  came_from = @side_at(own, @stop(other - 1))
  if came_from == 0 { return false }

  var at = own
  for steps in 1..=@stops.size {
    // A pass can go around the tip of a spike without crossing it.
    if @is_tip(at) { return false }

    next = @stop(other + steps)
    side = @side_at(at, next)
    if side != 0 { return side != came_from }
    at += if next == @stop(at + 1) { 1 } else { -1 }
  }

  false
}

// Which side of the bend at a stop a neighboring stop is on: 1 for the left, and -1 for the right.
// It's 0 if the neighbor is on the bend.
fn Route.side_at(self, at: Int, neighbor: Point) -> Int {
  (before, here, after) = (@stop(at - 1), @stop(at), @stop(at + 1))
  if neighbor == before or neighbor == after { return 0 }

  (arriving, leaving) = (Edge { start: before, end: here }, Edge { start: here, end: after })
  is_left = if arriving.side_of(after) > 0 {
    arriving.side_of(neighbor) > 0 and leaving.side_of(neighbor) > 0
  } else {
    arriving.side_of(neighbor) > 0 or leaving.side_of(neighbor) > 0
  }

  if is_left { 1 } else { -1 }
}

fn Route.is_tip(self, at: Int) -> Bool { @stop(at - 1) == @stop(at + 1) }

fn Route.stop(self, at: Int) -> Point { @stops[at.floor_mod(@stops.size)] }
