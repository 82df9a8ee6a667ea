// Estimates sites far larger than a real factory, whose answers are known, and prints the times.
// An argument sets the number of areas along each side of the square grid.
#include <chrono>
#include <iostream>

#include "fireloss.hpp"

using namespace fireloss;

// Touching sprinklered bays, 10 m square. Each is a department, which the next one supplies.
static Site grid(std::int64_t side, std::int64_t safe_mm) {
  Site site;
  site.hazards = {{"any", {safe_mm, 120}, {safe_mm, 60}}};
  for (Position at = 0; at < side * side; at++) {
    const std::int64_t x = at % side * 10'000, y = at / side * 10'000;
    const std::vector<Point> outline = {
        {x, y}, {x + 10'000, y}, {x + 10'000, y + 10'000}, {x, y + 10'000}};
    site.areas.push_back({"bay", outline, 0, true, 1'000, {}, 10});
    site.departments.push_back({"step", {at}, 1});
    if (at > 0) site.links.push_back({at, at - 1, std::nullopt});
  }

  return site;
}

// Puts a wall between each two bays that touch, which only holds while the sprinklers work.
static void add_walls(Site &site, std::int64_t side) {
  for (Position at = 0; at < side * side; at++) {
    const bool has_left = at % side > 0, has_right = at % side < side - 1;
    const bool has_above = at / side < side - 1;
    if (has_right) site.walls.push_back({"wall", {at}, {at + 1}, 60});
    if (has_above) site.walls.push_back({"wall", {at}, {at + side}, 60});
    if (has_above && has_left) site.walls.push_back({"corner", {at}, {at + side - 1}, 60});
    if (has_above && has_right) site.walls.push_back({"corner", {at}, {at + side + 1}, 60});
  }
}

// In place of the chain, each bay meets 1% of an assembly line's need. Those after the first hundred
// each have a lead time of their own, and the shortest is 100 days.
static void share_supply(Site &site, std::int64_t rebuild_days) {
  Link link{.customer = std::ssize(site.departments)};
  for (Position at = 0; at < link.customer; at++) {
    site.areas[at].rebuild_days = rebuild_days;
    link.suppliers.push_back({at, 1, at < 100 ? 0 : at});
  }

  site.departments.push_back({"assembly", {}, 100});
  site.links = {link};
}

// The last bay is still the worst fire, and spoils 2 of the 100 in each of the three bays around it.
static Site with_leaks(Site site) {
  for (Area &area : site.areas) area.contents = {{"goods", 100}};
  for (Wall &wall : site.walls) wall.leak = Leak{2};
  return site;
}

static bool check(const char *name, const Site &site, Money working, Money failed) {
  const auto start = std::chrono::steady_clock::now();
  const Estimate found = estimate(site);
  const std::chrono::duration<double> taken = std::chrono::steady_clock::now() - start;
  const bool is_right = found.sprinklers_working[0].loss.total == working &&
                        found.sprinklers_failed[0].loss.total == failed;
  std::cout << site.areas.size() << " areas, " << name << ": " << taken.count() << " s"
            << (is_right ? "\n" : ", WRONG\n");
  return is_right;
}

int main(int argc, char **argv) {
  const std::int64_t side = argc > 1 ? std::stoll(argv[1]) : 20, count = side * side;
  const Money everything = count * 1'000 + count * 10, one_bay = 1'000 + count * 10;

  Site walled = grid(side, 5'000);
  add_walls(walled, side);
  bool is_right = check("open plan", grid(side, 25'000), everything, everything) &&
                  check("walled", walled, one_bay, everything);

  if (count > 100) {
    const Money with_smoke = one_bay + 100 + 3 * 2;
    is_right &= check("every wall leaking", with_leaks(walled), with_smoke, everything + count * 100);

    const std::int64_t days = 1'000'000'000'000;
    share_supply(walled, days);
    is_right &= check("one shared link", walled, 1'000 + days + 100, count * (1'000 + days) + 100 * days);
  }

  return is_right ? 0 : 1;
}
