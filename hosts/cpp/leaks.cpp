// Tests that a leak in every wall makes a site take at most three times as long.
#include "buildings.hpp"

static Site with_leaks(Site site) {
  for (Wall &wall : site.walls) wall.leak = Leak{25};
  return site;
}

static bool leaks_are_quick(const std::string &name, const Site &site) {
  return takes_at_most(3, name + ", leaking", with_leaks(site), site);
}

static bool the_hostel_is_right_and_quick() {
  const Site hostel = Building{10, 10, 10'000}.with_a_wall_for_each_pair(10);
  const Estimate sealed = estimate(hostel), leaking = estimate(with_leaks(hostel));
  EXPECT(hostel.walls.size() == 96'300);
  EXPECT(sealed.sprinklers_working[0].loss.total == 110'000);
  EXPECT(sealed.sprinklers_failed[0].loss.total == 1'100'000);
  EXPECT(leaking.sprinklers_working[0].loss.total == 132'500);
  EXPECT(leaking.sprinklers_failed[0].loss.total == 1'100'000);
  return leaks_are_quick("the hostel", hostel);
}

int main() { return the_hostel_is_right_and_quick() ? 0 : 1; }
