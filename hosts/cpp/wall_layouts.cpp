// Tests that a site takes about as long to estimate however its walls are laid out and recorded.
// Each time is compared with that of a site without walls, so the machine's speed doesn't matter.
#include <algorithm>
#include <cstdlib>
#include <ctime>
#include <iostream>

#include "fireloss.hpp"

using namespace fireloss;

constexpr std::int64_t side = 32, area_count = side * side, bay_mm = 10'000;

// Under 4 is usual, or 7 with leaks, and work that grows with the cube of the areas takes over 25.
constexpr double most_times_slower = 12;

static Site empty_site(std::int64_t safe_mm) {
  Site site;
  site.hazards = {{"any", {safe_mm, 120}, {safe_mm, 60}}};
  return site;
}

// Adds a sprinklered area, measured in bays. It's a department, which supplies the one before it.
static void add_area(Site &site, std::int64_t column, std::int64_t row, std::int64_t bays = 1) {
  const Position at = std::ssize(site.areas);
  const std::int64_t x = column * bay_mm, y = row * bay_mm, right = x + bays * bay_mm;
  const std::vector<Point> outline = {{x, y}, {right, y}, {right, y + bay_mm}, {x, y + bay_mm}};
  site.areas.push_back({"bay", outline, 0, true, 1'000, {}, 10});
  site.departments.push_back({"step", {at}, 1});
  if (at > 0) site.links.push_back({at, at - 1, std::nullopt});
}

// A row of sheds that are too far apart for a fire to spread.
static Site sheds(std::int64_t count) {
  Site site = empty_site(5'000);
  for (Position at = 0; at < count; at++) add_area(site, 2 * at, 0);
  return site;
}

// One wall parts a corridor from all the units along it.
static Site corridor() {
  Site site = sheds(area_count - 1);
  add_area(site, 0, 1, 2 * area_count);
  Wall wall{"corridor wall", {area_count - 1}, {}, 60};
  for (Position unit = 0; unit < area_count - 1; unit++) wall.other_side.push_back(unit);
  site.walls = {wall};
  return site;
}

// A square of touching bays. A fire could jump two of them, so a wall names those three deep.
static Site bays() {
  Site site = empty_site(25'000);
  for (Position at = 0; at < area_count; at++) add_area(site, at % side, at / side);
  return site;
}

static Site walls_along_grid_lines() {
  Site site = bays();
  for (const std::int64_t stride : {std::int64_t{1}, side}) {
    for (std::int64_t line = 1; line < side; line++) {
      Wall wall{"grid line", {}, {}, 60};
      for (Position at = 0; at < area_count; at++) {
        const std::int64_t beyond = at / stride % side - line;
        if (-3 <= beyond && beyond < 3) (beyond < 0 ? wall.one_side : wall.other_side).push_back(at);
      }

      site.walls.push_back(wall);
    }
  }

  return site;
}

static Site walls_around_bays() {
  Site site = bays();
  for (Position at = 0; at < area_count; at++) {
    Wall wall{"enclosure", {at}, {}, 60};
    for (Position other = 0; other < area_count; other++) {
      const auto across = std::abs(at % side - other % side), up = std::abs(at / side - other / side);
      if (other != at && std::max(across, up) <= 3) wall.other_side.push_back(other);
    }

    site.walls.push_back(wall);
  }

  return site;
}

// Each slab stands between all the floors below it and all those above.
static Site tower(std::int64_t floors) {
  Site site = empty_site(5'000);
  for (Position at = 0; at < floors; at++) add_area(site, 0, 0);
  for (Position above = 1; above < floors; above++) {
    Wall slab{"slab", {}, {}, 60};
    for (Position at = 0; at < floors; at++) (at < above ? slab.one_side : slab.other_side).push_back(at);
    site.walls.push_back(slab);
  }

  return site;
}

// Each floor has 25 rooms, and each two rooms that are near have a wall of their own.
static Site walls_between_rooms(std::int64_t floors) {
  Site site = empty_site(15'000);
  for (Position at = 0; at < floors * 25; at++) {
    add_area(site, at % 5, at / 5 % 5);
    for (Position other = 0; other < at; other++) {
      const auto across = std::abs(at % 5 - other % 5), up = std::abs(at / 5 % 5 - other / 5 % 5);
      if (std::max(across, up) <= 2) site.walls.push_back({"partition", {other}, {at}, 60});
    }
  }

  return site;
}

static double seconds_for(const Site &site) {
  const std::clock_t start = std::clock();
  estimate(site);
  return double(std::clock() - start) / CLOCKS_PER_SEC;
}

// Each layout's walls hold every fire while the sprinklers work, and none when they fail.
static bool check(const std::string &name, const Site &site) {
  const Estimate found = estimate(site);
  const bool is_right =
      found.sprinklers_working.size() == site.areas.size() && found.sprinklers_failed.size() == 1;

  // A busy machine can slow any one run, so the best of three counts.
  double times_slower = 1e9;
  for (int run = 0; run < 3 && times_slower > most_times_slower; run++) {
    times_slower = std::min(times_slower, seconds_for(site) / seconds_for(sheds(area_count)));
  }

  const bool is_quick = times_slower <= most_times_slower;
  std::cout << name << ": " << times_slower << " times as long as the sheds"
            << (is_right ? "" : ", WRONG") << (is_quick ? "\n" : ", TOO SLOW\n");
  return is_right && is_quick;
}

static bool check_with_and_without_leaks(const std::string &name, Site site) {
  const bool passes = check(name, site);
  for (Wall &wall : site.walls) wall.leak = Leak{25};
  return check(name + ", leaking", site) && passes;
}

int main() {
  bool passes = check_with_and_without_leaks("one long wall", corridor());
  passes &= check_with_and_without_leaks("a wall along each grid line", walls_along_grid_lines());
  passes &= check_with_and_without_leaks("a wall around each bay", walls_around_bays());
  passes &= check_with_and_without_leaks("a tower of 120 floors", tower(120));
  passes &= check_with_and_without_leaks("a wall between each two rooms", walls_between_rooms(10));
  return passes ? 0 : 1;
}
