// Estimates sites far larger than a real factory, whose answers are known, and prints the times.
// An argument sets the number of areas along each side of the square grid.
#include "buildings.hpp"
#include "timing.hpp"

// Puts a wall between each two bays that touch, which only holds while the sprinklers work.
static void add_walls(Site &site, std::int64_t side) {
  for (Position at = 0; at < side * side; at++) {
    const bool has_left = at % side > 0, has_right = at % side < side - 1;
    const bool has_above = at / side < side - 1;
    if (has_right) site.walls.push_back({"wall", {at}, {at + 1}, 60});
    if (has_above) site.walls.push_back({"wall", {at}, {at + side}, 60});
    if (has_above && has_left) site.walls.push_back({"corner", {at}, {at + side - 1}, 60});
    if (has_above && has_right) site.walls.push_back({"corner", {at}, {at + side + 1}, 60});
  }
}

// In place of the chain, each bay meets 1% of an assembly line's need. Those after the first hundred
// each have a lead time of their own, and the shortest is 100 days.
static void share_supply(Site &site, std::int64_t rebuild_days) {
  Link link{.customer = std::ssize(site.departments)};
  for (Position at = 0; at < link.customer; at++) {
    site.areas[at].rebuild_days = rebuild_days;
    link.suppliers.push_back({at, 1, at < 100 ? 0 : at});
  }

  site.departments.push_back({"assembly", {}, 100});
  site.links = {link};
}

static void check(const char *name, const Site &site, Money working, Money failed) {
  std::cout << site.areas.size() << " areas, " << name << ": " << seconds_for(site) << " s" << std::endl;
  EXPECT(has_worst_losses(site, working, failed));
}

int main(int argc, char **argv) {
  const Building bays{1, argc > 1 ? std::stoll(argv[1]) : 20, 10'000};
  const std::int64_t count = bays.room_count();
  const Money everything = count * 1'000 + count * 10, one_bay = 1'000 + count * 10;
  check("open plan", as_production_line(without_contents(bays.without_walls()), 25'000), everything, everything);

  Site walled = as_production_line(bays.without_walls(), 5'000);
  add_walls(walled, bays.side);
  check("walled", without_contents(walled), one_bay, everything);
  if (count <= 100) return 0;

  // The last bay is still the worst fire, and spoils 2 of the 100 in each of the three bays around it.
  check("every wall leaking", with_leaks(walled, 2), one_bay + 100 + 3 * 2, everything + count * 100);

  const std::int64_t days = 1'000'000'000'000;
  share_supply(walled, days);
  check("one shared link", without_contents(walled), 1'000 + days + 100, count * (1'000 + days) + 100 * days);
}
