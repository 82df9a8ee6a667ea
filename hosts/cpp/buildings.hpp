// Buildings of many rooms, and the ways of recording their walls, for the tests of time.
#pragma once

#include <algorithm>

#include "testing.hpp"

using namespace fireloss;

// Each floor is a square grid of touching rooms, on the same plan.
struct Building {
  std::int64_t floors, side, room_mm;

  std::int64_t room_count() const { return floors * side * side; }
  std::int64_t floor_of(Position room) const { return room / (side * side); }

  std::int64_t rooms_apart(Position a, Position b) const {
    return std::max(std::abs(a % side - b % side), std::abs(a / side % side - b / side % side));
  }

  // The rooms from floor `low` up to, but not on, floor `high`.
  std::vector<Position> rooms(std::int64_t low, std::int64_t high) const {
    std::vector<Position> found;
    for (Position room = low * side * side; room < high * side * side; room++) found.push_back(room);
    return found;
  }

  Site without_walls() const {
    Site site;
    site.hazards = {{"ordinary", {15'000, 120}, {8'000, 60}}};
    for (const Position room : rooms(0, floors)) add_room(site, room % side, room / side % side);
    return site;
  }

  // Each slab names all the rooms below it, and all those above.
  Site with_whole_slabs(std::int64_t minutes) const {
    Site site = without_walls();
    for (std::int64_t at = 1; at < floors; at++) {
      site.walls.push_back({"slab", rooms(0, at), rooms(at, floors), minutes});
    }

    return site;
  }

  // Slabs and stand-ins, as README.md records them.
  Site with_slabs(std::int64_t minutes) const {
    Site site = without_walls();
    for (std::int64_t at = 1; at < floors; at++) {
      site.walls.push_back({"slab", rooms(at - 1, at), rooms(at, at + 1), minutes});
      if (at > 1) site.walls.push_back({"stand-in", rooms(0, at - 1), rooms(at, at + 1), INT64_MAX});
    }

    return site;
  }

  // Each room has a wall that names the rooms before it, or else all the others.
  Site with_a_wall_for_each_room(bool names_all) const {
    Site site = without_walls();
    for (Position room = 1; room < room_count(); room++) {
      std::vector<Position> others = rooms(0, floors);
      others.erase(others.begin() + room, names_all ? others.begin() + room + 1 : others.end());
      site.walls.push_back({"enclosure", others, {room}, 60});
    }

    return site;
  }

  // Each two rooms that are near have a wall of their own. On the lowest `open_floors` floors, it has
  // no rating if both rooms are on one floor.
  Site with_a_wall_for_each_pair(std::int64_t open_floors) const {
    Site site = without_walls();
    site.hazards[0].sprinklered.gap_mm = 15'000;
    for (const Position a : rooms(0, floors)) {
      for (Position b = 0; b < a; b++) {
        if (rooms_apart(a, b) * room_mm >= 15'000 + room_mm) continue;

        site.walls.push_back({"partition", {b}, {a}, 60});
        if (floor_of(a) == floor_of(b) && floor_of(a) < open_floors) site.walls.back().rating_minutes.reset();
      }
    }

    return site;
  }

  // Adds a row of sheds that a fire passes along, so that each gap's repair would save something.
  Site with_sheds(Site site, std::int64_t count) const {
    for (std::int64_t at = 0; at < count; at++) add_room(site, side + at * (1 + 10'000 / room_mm), 0);
    return site;
  }

  void add_room(Site &site, std::int64_t column, std::int64_t row, std::int64_t columns = 1) const {
    const std::int64_t x = column * room_mm, y = row * room_mm, right = x + columns * room_mm, top = y + room_mm;
    site.areas.push_back({"room", {{x, y}, {right, y}, {right, top}, {x, top}}, 0, true, 1'000, {{"goods", 100}}, 10});
  }
};

// Each area becomes a department, which supplies the one before it. The safe gap is the same with
// sprinklers as without.
inline Site as_production_line(Site site, std::int64_t safe_mm) {
  site.hazards[0].unsprinklered.gap_mm = site.hazards[0].sprinklered.gap_mm = safe_mm;
  for (Position at = 0; at < std::ssize(site.areas); at++) {
    site.departments.push_back({"step", {at}, 1});
    if (at > 0) site.links.push_back({at, at - 1, std::nullopt});
  }

  return site;
}

inline Site without_contents(Site site) {
  for (Area &area : site.areas) area.contents.clear();
  return site;
}

inline Site with_leaks(Site site, std::int64_t percent = 25) {
  for (Wall &wall : site.walls) wall.leak = Leak{percent};
  return site;
}
