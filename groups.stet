// Gathers areas into the groups that would burn together.

import graph
import ./neighbors { Neighbors }

// No crossing leads into or out of these areas.
pub spec fn holds_fire(crossings: [Neighbors], areas: [Size]) -> Bool {
  every pair in crossings { areas.has(pair.first) == areas.has(pair.second) }
}

// A fire that reaches one of these areas can't be held until it has them all.
pub spec fn burns_as_one(crossings: [Neighbors], areas: [Size]) -> Bool {
  every burned: List<Size> {
    if holds_fire(crossings, burned) {
      every a in areas {
        every b in areas { burned.has(a) == burned.has(b) }
      }
    }
  }
}

pub spec fn are_apart(a: [Size], b: [Size]) -> Bool {
  every area in a { not b.has(area) }
}

pub spec fn is_ascending(areas: [Size]) -> Bool {
  every j in 0..areas.size {
    every i in 0..j { areas[i] < areas[j] }
  }
}

// Returns the groups in order of their first areas.
pub fn group_areas(area_count: Size, crossings: [Neighbors]) -> List<List<Size>> {
  proved require neighbors.are_among(crossings, area_count)
  claim every area in 0..area_count {
    any group in result { group.has(area) }
  }

  claim every j in 0..result.size {
    every i in 0..j { are_apart(result[i], result[j]) }
  }

  claim every group in result {
    holds_fire(crossings, group) and burns_as_one(crossings, group)
  }

  claim every group in result {
    group.size > 0 and is_ascending(group) and every area in group { area < area_count }
  }

  leaders = find_leaders(area_count, crossings)
  areas: List<Size> = List.filled_by(area_count, area => area)
  areas.group_by(area => leaders[area]).values()
}

// Gives each area a number that it shares with just the areas in its group.
fn find_leaders(area_count: Size, crossings: [Neighbors]) -> List<Size> {
  proved require neighbors.are_among(crossings, area_count)
  claim result.size == area_count
  claim every pair in crossings { result[pair.first] == result[pair.second] }
  claim every burned: List<Size> {
    if holds_fire(crossings, burned) {
      every area in 0..area_count { burned.has(area) == burned.has(result[area]) }
    }
  }

  var sets = graph.UnionFind.new()
  for at, pair in crossings {
    invariant every done in crossings[..at] {
      sets.smallest_in_set(done.first) == sets.smallest_in_set(done.second)
    }

    invariant every burned: List<Size> {
      if holds_fire(crossings, burned) {
        every area in 0..area_count { burned.has(area) == burned.has(sets.smallest_in_set(area)) }
      }
    }

    _ = sets.union(pair.first, pair.second)
  }

  sets.labels(area_count)
}
