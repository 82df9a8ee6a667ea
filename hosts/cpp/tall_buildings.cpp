// Tests that the time for a building grows with about the square of its floors.
#include "buildings.hpp"
#include "timing.hpp"

// With three times the floors, the square gives 9 times as long, and the cube 27.
static bool the_block_is_right_and_quick() {
  const Building block{30, 10, 5'000}, low{10, 10, 5'000};
  const Site open = block.without_walls(), parted = block.with_whole_slabs(240);
  const auto fires = estimate(open).sprinklers_failed;
  EXPECT(fires.size() == 1 && fires[0].loss.total == 3'300'000);

  const auto floors = estimate(parted).sprinklers_failed;
  EXPECT(floors.size() == 30 && floors[0].loss.total == 110'000 && floors[29].loss.total == 110'000);

  const bool is_quick = takes_at_most(20, "the block", open, low.without_walls());
  return takes_at_most(20, "the block with slabs", parted, low.with_whole_slabs(240)) && is_quick;
}

// With four times the floors, the square gives 16 times as long, and the cube 64.
template <class Record>
static bool grows_with_the_square(const std::string &name, Building low, Record record) {
  const Building high{4 * low.floors, low.side, low.room_mm};
  return takes_at_most(36, name, record(high), record(low));
}

int main() {
  const Building rooms{12, 5, 5'000}, single_floors{200, 1, 5'000};
  bool passes = the_block_is_right_and_quick();
  for (const Building &low : {rooms, single_floors}) {
    const auto check = [&](const std::string &name, auto record) {
      passes &= grows_with_the_square(name + (low.side == 1 ? ", one room a floor" : ""), low, record);
    };

    check("no walls", [](Building it) { return it.without_walls(); });
    check("slabs and stand-ins", [](Building it) { return it.with_slabs(60); });
    check("a wall around each room", [](Building it) { return it.with_a_wall_for_each_room(true); });
    check("a wall on one side of each room", [](Building it) { return it.with_a_wall_for_each_room(false); });
    check("a row of sheds beside it", [](Building it) { return it.with_sheds(it.without_walls(), it.room_count()); });
  }

  passes &= grows_with_the_square("a wall for each two rooms", {8, 5, 10'000}, [](Building it) {
    return it.with_a_wall_for_each_pair(it.floors);
  });

  return passes ? 0 : 1;
}
