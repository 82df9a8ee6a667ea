// Tests that a site takes about as long to estimate however its walls are laid out and recorded.
#include "buildings.hpp"
#include "timing.hpp"

// Against the sheds, under 4 is usual, or 7 with leaks. Work that grows with the cube of the areas
// takes over 25.
constexpr double most_times = 12;

constexpr Building bays{1, 32, 10'000}, open_ground{0, 0, 10'000};

// A row of sheds, each 10 m from the next.
static Site sheds(std::int64_t count) { return open_ground.with_sheds(open_ground.without_walls(), count); }

// One wall parts a corridor from all the units along it.
static Site corridor() {
  const Position last = bays.room_count() - 1;
  Site site = sheds(last);
  open_ground.add_room(site, 0, 1, 2 * bays.room_count());
  Wall wall{"corridor wall", {last}, {}, 60};
  for (Position unit = 0; unit < last; unit++) wall.other_side.push_back(unit);
  site.walls = {wall};
  return site;
}

// With a safe gap of 25 m, a fire could jump two bays, so each of these walls names those three deep.
static Site walls_along_grid_lines() {
  Site site = bays.without_walls();
  for (const std::int64_t stride : {std::int64_t{1}, bays.side}) {
    for (std::int64_t line = 1; line < bays.side; line++) {
      Wall wall{"grid line", {}, {}, 60};
      for (const Position at : bays.rooms(0, 1)) {
        const std::int64_t beyond = at / stride % bays.side - line;
        if (-3 <= beyond && beyond < 3) (beyond < 0 ? wall.one_side : wall.other_side).push_back(at);
      }

      site.walls.push_back(wall);
    }
  }

  return site;
}

static Site walls_around_bays() {
  Site site = bays.without_walls();
  for (const Position at : bays.rooms(0, 1)) {
    std::vector<Position> near = bays.rooms(0, 1);
    std::erase_if(near, [&](Position other) { return other == at || bays.rooms_apart(at, other) > 3; });
    site.walls.push_back({"enclosure", {at}, near, 60});
  }

  return site;
}

static Site works(const Site &layout, std::int64_t safe_mm) {
  return as_production_line(without_contents(layout), safe_mm);
}

// Each layout's walls hold every fire while the sprinklers work, and none when they fail.
static bool is_right_and_quick(const std::string &name, const Site &site) {
  const Estimate found = estimate(site);
  EXPECT(found.sprinklers_working.size() == site.areas.size() && found.sprinklers_failed.size() == 1);
  return takes_at_most(most_times, name, site, works(sheds(bays.room_count()), 5'000));
}

int main() {
  bool passes = true;
  const auto check = [&](const std::string &name, const Site &site) {
    passes &= is_right_and_quick(name, site);
    passes &= is_right_and_quick(name + ", leaking", with_leaks(site));
  };

  check("one long wall", works(corridor(), 5'000));
  check("a wall along each grid line", works(walls_along_grid_lines(), 25'000));
  check("a wall around each bay", works(walls_around_bays(), 25'000));
  check("a tower of 120 floors", works(Building{120, 1, 10'000}.with_whole_slabs(60), 5'000));
  check("a wall between each two rooms", works(Building{10, 5, 10'000}.with_a_wall_for_each_pair(0), 15'000));
  return passes ? 0 : 1;
}
