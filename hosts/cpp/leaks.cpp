// Tests that a leak in every wall makes a site take at most three times as long.
#include "buildings.hpp"
#include "timing.hpp"

static bool leaks_are_quick(const std::string &name, const Site &site) {
  return takes_at_most(3, name + ", leaking", with_leaks(site), site);
}

static bool the_hostel_is_right_and_quick() {
  const Site hostel = Building{10, 10, 10'000}.with_a_wall_for_each_pair(10);
  const Estimate sealed = estimate(hostel), leaking = estimate(with_leaks(hostel));
  EXPECT(hostel.walls.size() == 96'300);
  EXPECT(sealed.sprinklers_working[0].loss.total == 110'000);
  EXPECT(sealed.sprinklers_failed[0].loss.total == 1'100'000);
  EXPECT(leaking.sprinklers_working[0].loss.total == 132'500);
  EXPECT(leaking.sprinklers_failed[0].loss.total == 1'100'000);
  return leaks_are_quick("the hostel", hostel);
}

// One wall parts a row of sheds, which burns as one, from a row whose sheds are this far apart.
static Site one_long_wall(std::int64_t gap_mm) {
  const Building shed{1, 1, 10'000};
  const std::int64_t count = 1'000;
  Site site = shed.with_sheds(shed.without_walls(), count - 1);
  site.hazards[0].sprinklered.gap_mm = 15'000;
  Wall wall{"long wall", {}, {}, 240};
  for (Position at = 0; at < count; at++) {
    wall.one_side.push_back(at);
    wall.other_side.push_back(count + at);
    shed.add_room(site, at * (1 + gap_mm / shed.room_mm), 3);
  }

  site.walls = {wall};
  return site;
}

// Fires of each size, parted by walls of each size, with many failures or many repairs to price.
int main() {
  const Building it{6, 10, 10'000};
  bool passes = the_hostel_is_right_and_quick();
  passes &= leaks_are_quick("half of the floors open", it.with_a_wall_for_each_pair(3));
  passes &= leaks_are_quick("no floor open", it.with_a_wall_for_each_pair(0));
  passes &= leaks_are_quick("a row of sheds beside it", it.with_sheds(it.with_a_wall_for_each_pair(6), 600));
  passes &= leaks_are_quick("a wall around each room", it.with_a_wall_for_each_room(true));
  passes &= leaks_are_quick("a wall on one side of each room", it.with_a_wall_for_each_room(false));
  passes &= leaks_are_quick("slabs that name every room", Building{100, 2, 5'000}.with_whole_slabs(60));

  // README.md's exception: each of these fires and repairs has a thousand spoiled areas to price.
  for (const std::int64_t gap_mm : {10'000, 20'000}) {
    const Site site = one_long_wall(gap_mm);
    passes &= takes_at_most(6, "one long wall, leaking", with_leaks(site), site);
  }

  return passes ? 0 : 1;
}
