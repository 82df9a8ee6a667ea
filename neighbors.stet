// Finds the areas that are near each other, and measures the gaps between them.

import ./geometry { Bounds }
import ./survey { Area, Hazard, Millimeters }

// Two areas that are close enough to matter, and the shortest distance between them.
pub data Neighbors { first: Size, second: Size, gap_mm: Millimeters }

// Lists each two areas that are nearer than their safe distance without sprinklers, plus the
// margin. It isn't given the walls, so no change to a wall can alter the list.
pub fn find_neighbors(areas: [Area], hazards: [Hazard], margin_mm: Millimeters) -> List<Neighbors> {
  proved require every area in areas { area.hazard < hazards.size and area.outline.size > 0 }
  claim are_among(result, areas.size), are_measured(result, areas)
  claim lists_all_before(result, areas, hazards, margin_mm, areas.size, 0)

  bounds = areas.map(area => Bounds.around(area.outline))
  safe_mm = areas.map(area => hazards[area.hazard].unsprinklered.gap_mm)
  var found = List<Neighbors>()
  for first in 0..areas.size {
    invariant are_measured(found, areas)

    for second in first + 1..areas.size {
      invariant lists_all_before(found, areas, hazards, margin_mm, first, second)

      reach_mm = max(safe_mm[first], safe_mm[second])
      spec a = areas[first].outline
      spec b = areas[second].outline
      proof geometry.least_gap_is_no_more(a, bounds[first], b, bounds[second], reach_mm + margin_mm)
      if bounds[first].least_gap_mm(bounds[second]) - margin_mm >= reach_mm { continue }

      gap_mm = geometry.gap_mm(areas[first].outline, areas[second].outline)
      proof geometry.nearer_is_less_than_gap(a, b, gap_mm, reach_mm + margin_mm)
      if gap_mm - margin_mm < reach_mm { found.push(Neighbors { first, second, gap_mm }) }
    }
  }

  found
}

// Each pair has the true gap between its outlines.
pub spec fn are_measured(pairs: [Neighbors], areas: [Area]) -> Bool {
  every pair in pairs {
    pair.first < pair.second < areas.size
      and geometry.is_gap(areas[pair.first].outline, areas[pair.second].outline, pair.gap_mm)
  }
}

// Of all the pairs of areas that come before (first, second), each one that's near is listed.
pub spec fn lists_all_before(
  pairs: [Neighbors],
  areas: [Area],
  hazards: [Hazard],
  margin_mm: Int,
  first: Int,
  second: Int,
) -> Bool {
  every a in 0..areas.size {
    every b in a + 1..areas.size {
      if (a < first or (a == first and b < second))
          and are_near(areas[a], areas[b], hazards, margin_mm) {
        any pair in pairs { pair.first == a and pair.second == b }
      }
    }
  }
}

pub spec fn are_near(a: Area, b: Area, hazards: [Hazard], margin_mm: Int) -> Bool {
  safe_mm = max(
    hazards.get(a.hazard)?.unsprinklered.gap_mm else 0,
    hazards.get(b.hazard)?.unsprinklered.gap_mm else 0,
  )
  geometry.are_nearer(a.outline, b.outline, safe_mm + margin_mm)
}

pub spec fn are_among(pairs: [Neighbors], area_count: Int) -> Bool {
  every pair in pairs { pair.first < area_count and pair.second < area_count }
}
