// Why deciding each pair of neighbors by its measured gap follows the survey itself.

part of spread

// The crossings among the neighbors are just the places where a fire can spread.
pub proof fn crossings_are_exact(site: Site, pairs: [Neighbors], sprinklers: Sprinklers) {
  require site.is_consistent(), are_measured(pairs, site.areas)
  require lists_all_before(pairs, site.areas, site.hazards, site.gap_margin_mm, site.areas.size, 0)
  claim every pair in crossings_among(site, pairs, sprinklers) {
    pair.first < pair.second < site.areas.size
      and can_spread(site, pair.first, pair.second, sprinklers)
  }

  claim every a in 0..site.areas.size {
    every b in a + 1..site.areas.size {
      if can_spread(site, a, b, sprinklers) {
        any pair in crossings_among(site, pairs, sprinklers) {
          pair.first == a and pair.second == b
        }
      }
    }
  }

  prove every pair in pairs {
    is_crossing(site, pair, sprinklers) == can_spread(site, pair.first, pair.second, sprinklers)
  } by {
    (a, b) = (site.areas[pair.first].outline, site.areas[pair.second].outline)
    geometry.nearer_is_less_than_gap(
      a,
      b,
      pair.gap_mm,
      safe_gap(site, pair.first, pair.second, sprinklers),
    )
  }

  prove every a in 0..site.areas.size {
    every b in a + 1..site.areas.size {
      if stand_too_close(site, a, b, sprinklers) {
        are_near(site.areas[a], site.areas[b], site.hazards, site.gap_margin_mm)
      }
    }
  } by {
    reach_mm = safe_gap(site, a, b, :failed) + site.gap_margin_mm
    geometry.nearer_is_monotonic(
      site.areas[a].outline,
      site.areas[b].outline,
      safe_gap(site, a, b, sprinklers),
      reach_mm,
    )
  }
}
