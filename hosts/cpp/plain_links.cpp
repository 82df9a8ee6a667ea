// Tests that surveys whose links have one supplier keep the answers that they had before supply could
// be shared. They have many ties, since no other test says which of two equal suppliers is named.
#include <random>

#include "testing.hpp"

using namespace fireloss;

static Site random_site(std::mt19937 &random) {
  const auto below = [&](std::int64_t limit) { return std::int64_t(random() % limit); };
  const std::int64_t area_count = 1 + below(8), department_count = 1 + below(12);
  Site site;
  site.hazards = {{"any", {12'000, 120}, {4'000, 60}}};
  site.gap_margin_mm = 5'000;
  for (Position at = 0; at < area_count; at++) {
    const std::int64_t x = below(20) * 5'000;
    site.areas.push_back({"shed", {{x, 0}, {x + 10'000, 0}, {x, 10'000}}, 0, true, below(100), {}, below(4) * 10});
    if (at > 0) site.walls.push_back({"wall", {below(at)}, {at}, below(3) * 60});
  }

  for (Position at = 0; at < department_count; at++) {
    site.departments.push_back({"step", {below(area_count)}, below(10)});
  }

  for (std::int64_t left = below(25); left > 0; left--) {
    site.links.push_back({below(department_count), below(department_count), std::nullopt});
    if (below(3) == 0) site.links.back().stock = Stock{below(3) * 10, below(area_count)};
  }

  return site;
}

static std::uint64_t digest = 0;

static void mix(std::initializer_list<std::int64_t> numbers) {
  for (const std::int64_t number : numbers) digest = (digest + number + 2) * 1'099'511'628'211;
}

static void mix(const std::vector<Scenario> &scenarios) {
  for (const Scenario &scenario : scenarios) {
    mix({scenario.areas[0], scenario.loss.total});
    for (const auto &[department, days, waits_for, amount] : scenario.loss.production) {
      mix({department, days, waits_for.value_or(-1), amount});
    }

    for (const Findings &found : {scenario.breached, scenario.holding}) {
      for (const GapFinding &gap : found.gaps) mix({gap.first, gap.second, gap.loss_if_changed});
      for (const WallFinding &wall : found.walls) mix({wall.wall, wall.loss_if_changed});
    }
  }
}

int main() {
  std::mt19937 random(1);
  for (int run = 0; run < 20'000; run++) {
    const Estimate found = estimate(random_site(random));
    mix(found.sprinklers_working);
    mix(found.sprinklers_failed);
  }

  // This is what the library gave before it had shared links.
  EXPECT(digest == 370559739443543953u);
}
