// Tests README.md's way of recording floors, and other walls that stand one behind another.
#include <algorithm>

#include "testing.hpp"

using namespace fireloss;

using Floors = std::vector<std::vector<Position>>;

// README.md says to name two areas only on the strongest slab between them.
static Estimate estimate_with_floors(Site site, const std::vector<Floors> &stacks) {
  const Floors &floors = stacks[0];
  const auto is_weaker = [](const Wall &a, const Wall &b) { return a.rating_minutes < b.rating_minutes; };
  for (std::size_t low = 0; low < floors.size(); low++) {
    for (std::size_t high = low + 2; high < floors.size(); high++) {
      Wall &slab = *std::max_element(site.walls.begin() + low, site.walls.begin() + high, is_weaker);
      for (const Position area : floors[low]) slab.one_side.push_back(area);
      for (const Position area : floors[high]) slab.other_side.push_back(area);
    }
  }

  return estimate(site);
}

// Floor n is area n, and wall n is the slab above it.
struct Stack {
  Site site;
  Floors floors;

  Estimate estimate() const { return estimate_with_floors(site, {floors}); }
};

static Stack stack_of(const std::vector<std::int64_t> &slab_minutes) {
  Stack stack;
  stack.site.hazards = {{"ordinary", {15'000, 120}, {8'000, 60}}};
  for (Position at = 0; at <= std::ssize(slab_minutes); at++) {
    const std::vector<Point> outline = {{0, 0}, {30'000, 0}, {30'000, 20'000}, {0, 20'000}};
    stack.site.areas.push_back({"floor", outline, 0, true, 900, {{"goods", 100}}, 10});
    stack.floors.push_back({at});
    if (at > 0) stack.site.walls.push_back({"slab", {at - 1}, {at}, slab_minutes[at - 1]});
  }

  return stack;
}

static Scenario fire_in(const std::vector<Scenario> &fires, Position area) {
  return *std::ranges::find_if(fires, [&](const Scenario &fire) { return std::ranges::count(fire.areas, area); });
}

// Each wall that's listed, and its price, in the order of the walls.
using Prices = std::vector<std::pair<Position, Money>>;

static Prices prices(const Findings &found) {
  Prices listed;
  for (const WallFinding &finding : found.walls) listed.push_back({finding.wall, finding.loss_if_changed});
  std::ranges::sort(listed);
  return listed;
}

static void mending_either_weak_slab_saves_a_floor() {
  const Scenario fire = stack_of({60, 30}).estimate().sprinklers_failed[0];
  EXPECT(fire.areas.size() == 3 && fire.loss.total == 3'000);
  EXPECT((prices(fire.breached) == Prices{{0, 2'000}, {1, 2'000}}));
  EXPECT(stack_of({60, 120}).estimate().sprinklers_failed[0].loss.total == 2'000);
}

static void a_fire_is_only_held_by_the_slabs_beside_it() {
  const auto fires = stack_of({240, 120}).estimate().sprinklers_failed;
  EXPECT(fires.size() == 3 && fires[0].loss.total == 1'000 && fires[2].loss.total == 1'000);
  EXPECT((prices(fire_in(fires, 0).holding) == Prices{{0, 2'000}}));
  EXPECT((prices(fire_in(fires, 1).holding) == Prices{{0, 2'000}, {1, 2'000}}));
  EXPECT((prices(fire_in(fires, 2).holding) == Prices{{1, 2'000}}));
}

static void smoke_does_not_pass_a_sealed_slab() {
  Stack stack = stack_of({240, 120});
  stack.site.walls[0].leak = Leak{25};
  const auto fires = stack.estimate().sprinklers_failed;
  EXPECT(fire_in(fires, 0).loss.total == 1'025 && fire_in(fires, 1).loss.total == 1'025);
  EXPECT(fire_in(fires, 2).loss.total == 1'000 && fire_in(fires, 0).loss.property.back().area == 1);
}

static void two_floors_burn_between_two_sound_slabs() {
  const Scenario fire = stack_of({240, 30, 240}).estimate().sprinklers_failed[0];
  EXPECT((fire.areas == std::vector<Position>{1, 2}) && fire.loss.total == 2'000);
  EXPECT((prices(fire.breached) == Prices{{1, 1'000}}));
  EXPECT((prices(fire.holding) == Prices{{0, 3'000}, {2, 3'000}}));
}

int main() {
  mending_either_weak_slab_saves_a_floor();
  a_fire_is_only_held_by_the_slabs_beside_it();
  smoke_does_not_pass_a_sealed_slab();
  two_floors_burn_between_two_sound_slabs();
}
