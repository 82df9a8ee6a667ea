// Tests that the time for a building grows with about the square of its floors.
#include "buildings.hpp"

// With three times the floors, the square gives 9 times as long, and the cube 27.
static bool the_block_is_right_and_quick() {
  const Building block{30, 10, 5'000}, low{10, 10, 5'000};
  const Site open = block.without_walls(), parted = block.with_whole_slabs(240);
  const auto fires = estimate(open).sprinklers_failed;
  EXPECT(fires.size() == 1 && fires[0].loss.total == 3'300'000);

  const auto floors = estimate(parted).sprinklers_failed;
  EXPECT(floors.size() == 30 && floors[0].loss.total == 110'000 && floors[29].loss.total == 110'000);

  const bool is_quick = takes_at_most(20, "the block", open, low.without_walls());
  return takes_at_most(20, "the block with slabs", parted, low.with_whole_slabs(240)) && is_quick;
}

int main() { return the_block_is_right_and_quick() ? 0 : 1; }
