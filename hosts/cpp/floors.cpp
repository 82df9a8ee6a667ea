// Tests README.md's way of recording floors, and other walls that stand one behind another.
#include <algorithm>
#include <random>

#include "testing.hpp"

// test/hosts.sh copies `estimate_with_floors` out of README.md into this file.
#include "readme_floors.hpp"

using namespace fireloss;

// Wall n is the slab above floor n.
struct Stack {
  Site site;
  Floors floors;

  Estimate estimate() const { return estimate_with_floors(site, {floors}); }
};

static Stack stack_of(const std::vector<std::int64_t> &slab_minutes) {
  Stack stack;
  stack.site.hazards = {{"ordinary", {15'000, 120}, {8'000, 60}}};
  for (Position at = 0; at <= std::ssize(slab_minutes); at++) {
    const std::vector<Point> outline = {{0, 0}, {30'000, 0}, {30'000, 20'000}, {0, 20'000}};
    stack.site.areas.push_back({"floor", outline, 0, true, 900, {{"goods", 100}}, 10});
    stack.floors.push_back({at});
    if (at > 0) stack.site.walls.push_back({"slab", {at - 1}, {at}, slab_minutes[at - 1]});
  }

  return stack;
}

static Scenario fire_in(const std::vector<Scenario> &fires, Position area) {
  return *std::ranges::find_if(fires, [&](const Scenario &fire) { return std::ranges::count(fire.areas, area); });
}

// Each wall that's listed, and its price, in the order of the walls.
using Prices = std::vector<std::pair<Position, Money>>;

static Prices prices(const Findings &found) {
  Prices listed;
  for (const WallFinding &finding : found.walls) listed.push_back({finding.wall, finding.loss_if_changed});
  std::ranges::sort(listed);
  return listed;
}

static void mending_either_weak_slab_saves_a_floor() {
  const Scenario fire = stack_of({60, 30}).estimate().sprinklers_failed[0];
  EXPECT(fire.areas.size() == 3 && fire.loss.total == 3'000);
  EXPECT((prices(fire.breached) == Prices{{0, 2'000}, {1, 2'000}}));
  EXPECT(stack_of({60, 120}).estimate().sprinklers_failed[0].loss.total == 2'000);
}

static void a_fire_is_only_held_by_the_slabs_beside_it() {
  const auto fires = stack_of({240, 120}).estimate().sprinklers_failed;
  EXPECT(fires.size() == 3 && fires[0].loss.total == 1'000 && fires[2].loss.total == 1'000);
  EXPECT((prices(fire_in(fires, 0).holding) == Prices{{0, 2'000}}));
  EXPECT((prices(fire_in(fires, 1).holding) == Prices{{0, 2'000}, {1, 2'000}}));
  EXPECT((prices(fire_in(fires, 2).holding) == Prices{{1, 2'000}}));
}

static void smoke_does_not_pass_a_sealed_slab() {
  Stack stack = stack_of({240, 120});
  stack.site.walls[0].leak = Leak{25};
  const auto fires = stack.estimate().sprinklers_failed;
  EXPECT(fire_in(fires, 0).loss.total == 1'025 && fire_in(fires, 1).loss.total == 1'025);
  EXPECT(fire_in(fires, 2).loss.total == 1'000 && fire_in(fires, 0).loss.property.back().area == 1);
}

static void two_floors_burn_between_two_sound_slabs() {
  const Scenario fire = stack_of({240, 30, 240}).estimate().sprinklers_failed[0];
  EXPECT((fire.areas == std::vector<Position>{1, 2}) && fire.loss.total == 2'000);
  EXPECT((prices(fire.breached) == Prices{{1, 1'000}}));
  EXPECT((prices(fire.holding) == Prices{{0, 3'000}, {2, 3'000}}));
}

static void a_slab_only_needs_the_rating_of_the_floors_beside_it() {
  Stack stack = stack_of({120, 60});
  stack.site.hazards.push_back({"heavy", {20'000, 240}, {10'000, 120}});
  stack.site.areas[2].hazard = 1;
  const Scenario fire = stack.estimate().sprinklers_failed[0];
  EXPECT((fire.areas == std::vector<Position>{1, 2}) && fire.loss.total == 2'000);
  EXPECT((prices(fire.breached) == Prices{{1, 1'000}}) && fire.breached.walls[0].needed_minutes == 240);
  EXPECT((prices(fire.holding) == Prices{{0, 3'000}}) && fire.holding.walls[0].needed_minutes == 120);
}

enum DoubleWall { west, space, east };

// Two halls, and the space inside the double wall between them.
static Stack double_wall(std::int64_t west_minutes, std::int64_t east_minutes) {
  const auto strip = [](std::int64_t left, std::int64_t right) {
    return std::vector<Point>{{left, 0}, {right, 0}, {right, 20'000}, {left, 20'000}};
  };

  Stack row = stack_of({west_minutes, east_minutes});
  row.site.areas = {{"west hall", strip(0, 20'000), 0, true, 900, {{"goods", 100}}, 10},
                    {"space", strip(20'000, 20'300), 0, true, 0, {}, 10},
                    {"east hall", strip(20'300, 40'300), 0, true, 1'800, {{"goods", 200}}, 10}};
  return row;
}

static void either_half_of_a_double_wall_can_hold_a_fire() {
  const Estimate one_weak = double_wall(240, 30).estimate(), both_weak = double_wall(30, 30).estimate();
  for (const auto &fires : {one_weak.sprinklers_working, one_weak.sprinklers_failed}) {
    EXPECT((fires[0].areas == std::vector<Position>{space, east}) && fires[0].loss.total == 2'000);
    EXPECT(fires[1].areas == std::vector<Position>{west} && fires[1].loss.total == 1'000);
  }

  for (const auto &fires : {both_weak.sprinklers_working, both_weak.sprinklers_failed}) {
    EXPECT(fires.size() == 1 && fires[0].loss.total == 3'000);
    EXPECT((prices(fires[0].breached) == Prices{{0, 2'000}, {1, 2'000}}));
  }
}

static void smoke_only_passes_one_half_of_a_double_wall() {
  Stack row = double_wall(240, 240);
  for (Wall &half : row.site.walls) half.leak = Leak{25};
  const auto fires = row.estimate().sprinklers_failed;
  EXPECT(fire_in(fires, east).loss.total == 2'000 && fire_in(fires, west).loss.total == 1'000);
  EXPECT(fire_in(fires, space).loss.total == 75);
  for (const Position hall : {west, east}) {
    const std::vector<PropertyLoss> items = fire_in(fires, hall).loss.property;
    const PropertyLoss &smoked = items[hall == west ? 1 : 0];
    EXPECT(items.size() == 2 && smoked.area == space && smoked.building == 0 && smoked.contents == 0);
  }
}

// Up to 9 floors of up to 3 touching rooms. Half of the stacks lie on their sides, as rows of narrow
// units. Some floors are worth nothing, as the space inside a double wall is.
static Stack random_stack(std::mt19937 &random) {
  const auto below = [&](std::int64_t limit) { return std::int64_t(random() % limit); };
  const std::int64_t floor_count = 1 + below(9), step_mm = below(2) * 3'000;
  Stack stack;
  Site &site = stack.site;
  site.hazards = {{"light", {15'000, 120}, {8'000, 60}}, {"heavy", {20'000, 240}, {10'000, 120}}};
  site.gap_margin_mm = 5'000;
  for (Position at = 0; at < floor_count; at++) {
    const std::int64_t x = at * step_mm, hazard = below(2), worth = below(4) * 100;
    const bool has_sprinklers = below(4) > 0;
    stack.floors.emplace_back();
    for (std::int64_t y = below(3) * 2'000; y >= 0; y -= 2'000) {
      const std::vector<Point> outline = {{x, y}, {x + 3'000, y}, {x + 3'000, y + 2'000}, {x, y + 2'000}};
      stack.floors[at].push_back(std::ssize(site.areas));
      site.areas.push_back({"room", outline, hazard, has_sprinklers, worth * below(9), {{"goods", worth}}, 10});
    }

    if (at == 0) continue;
    Wall slab{"slab", stack.floors[at - 1], stack.floors[at], std::nullopt};
    if (below(5) > 0) slab.rating_minutes = 30 << below(4);
    if (below(2) > 0) slab.leak = Leak{1 + below(100)};
    site.walls.push_back(slab);
  }

  return stack;
}

// What a fire does in the building itself, where it has to pass each slab in turn.
struct Climb {
  const Stack &stack;
  bool sprinklers_work;

  std::int64_t needed_minutes(Position floor) const {
    const Area &room = stack.site.areas[stack.floors[floor][0]];
    const Hazard &hazard = stack.site.hazards[room.hazard];
    return (sprinklers_work && room.has_sprinklers ? hazard.sprinklered : hazard.unsprinklered).wall_minutes;
  }

  bool passes(Position slab) const {
    return stack.site.walls[slab].rating_minutes < std::max(needed_minutes(slab), needed_minutes(slab + 1));
  }

  // The lowest and the highest floor that burn.
  std::pair<Position, Position> reach(Position floor) const {
    Position low = floor, high = floor;
    while (low > 0 && passes(low - 1)) low--;
    while (high < std::ssize(stack.site.walls) && passes(high)) high++;
    return {low, high};
  }

  Money loss_from(Position floor) const {
    const auto [low, high] = reach(floor);
    Money total = 0;
    for (Position at = 0; at < std::ssize(stack.floors); at++) {
      for (const Position area : stack.floors[at]) {
        const Area &room = stack.site.areas[area];
        if (low <= at && at <= high) total += room.building_value + room.contents[0].value;
        if (at != low - 1 && at != high + 1) continue;

        const auto leak = stack.site.walls[std::min(at, high)].leak;
        if (leak) total += room.contents[0].value / 100 * leak->percent;
      }
    }

    return total;
  }
};

static Stack with_rating(Stack stack, Position slab, std::optional<std::int64_t> minutes) {
  stack.site.walls[slab].rating_minutes = minutes;
  return stack;
}

// Since each loss is the building's own, each price is also that of estimating again with one change.
static void any_stack_has_the_losses_and_prices_of_the_building(const Stack &stack, bool sprinklers_work) {
  const Estimate found = stack.estimate();
  for (Position floor = 0; floor < std::ssize(stack.floors); floor++) {
    const Climb climb{stack, sprinklers_work};
    const auto [low, high] = climb.reach(floor);
    Prices breached, holding;
    for (Position slab = 0; slab < std::ssize(stack.site.walls); slab++) {
      const Stack mended = with_rating(stack, slab, 240), failed = with_rating(stack, slab, std::nullopt);
      const Climb once_mended{mended, sprinklers_work}, once_failed{failed, sprinklers_work};
      if (low <= slab && slab < high) {
        breached.push_back({slab, std::max(once_mended.loss_from(low), once_mended.loss_from(high))});
      } else if (slab == low - 1 || slab == high) {
        holding.push_back({slab, once_failed.loss_from(floor)});
      }
    }

    const auto &fires = sprinklers_work ? found.sprinklers_working : found.sprinklers_failed;
    const Scenario fire = fire_in(fires, stack.floors[floor][0]);
    EXPECT(fire.areas.front() == stack.floors[low].front() && fire.areas.back() == stack.floors[high].back());
    EXPECT(fire.loss.total == climb.loss_from(floor));
    EXPECT(prices(fire.breached) == breached && prices(fire.holding) == holding);
    EXPECT(fire.holding.gaps.empty());
  }
}

static void a_shaft_lets_a_fire_skip_a_floor() {
  Stack stack = stack_of({240, 240});
  stack.site.walls.push_back({"shaft", {0}, {2}, std::nullopt});
  const Scenario fire = stack.estimate().sprinklers_failed[0];
  EXPECT((fire.areas == std::vector<Position>{0, 2} && prices(fire.breached) == Prices{{2, 1'000}}));
}

int main() {
  std::mt19937 random(1);
  for (int run = 0; run < 5'000; run++) {
    any_stack_has_the_losses_and_prices_of_the_building(random_stack(random), run % 2 == 0);
  }

  mending_either_weak_slab_saves_a_floor();
  a_fire_is_only_held_by_the_slabs_beside_it();
  smoke_does_not_pass_a_sealed_slab();
  two_floors_burn_between_two_sound_slabs();
  a_slab_only_needs_the_rating_of_the_floors_beside_it();
  either_half_of_a_double_wall_can_hold_a_fire();
  smoke_only_passes_one_half_of_a_double_wall();
  a_shaft_lets_a_fire_skip_a_floor();
}
