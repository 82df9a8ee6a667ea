// Tests that code which was written for an earlier header still compiles, and means the same.
#include <algorithm>

#include "sites.hpp"

// Callers may treat figures as plain integers, and use the C names and the faults' numbers.
static void calling_code_keeps_its_meaning() {
  static_assert(fireloss_Fault_no_areas == 0 && fireloss_Fault_unknown_department == 10);
  static_assert(fireloss_Fault_figure_left_out == 14 && fireloss_Fault_share_out_of_range == 18);
  static_assert(fireloss_Fault_leak_out_of_range == 19 && fireloss_Fault_wrong_unit == 20);
  static_assert(fireloss_Fault_no_fire_reaches == 21);

  Site site = mill_and_store();
  std::int64_t &days = site.areas[0].rebuild_days;
  days = std::max(days, site.areas[1].rebuild_days);
  site.areas[0].contents[0].value += site.departments[0].daily_value;
  site.areas[0].building_value -= 2;
  site.areas[0].outline[0] = fireloss_Point{.x = 0, .y = 0};
  site.hazards[0].sprinklered = fireloss_Separation{8'000, 60};
  EXPECT(has_worst_losses(site, 880, 1'180));
}

static void an_item_is_still_built_from_four_values_and_taken_apart_into_them() {
  ProductionLoss item{1, 26, 0, 52};
  auto [department, days, waits_for, amount] = item;
  EXPECT(department == 1 && days == 26 && waits_for == 0 && amount == 52);

  const auto &[its_department, its_days, its_cause, its_amount] = item;
  EXPECT(&its_amount == &item.amount);
}

static void a_wall_is_still_built_from_four_values_and_taken_apart_into_them() {
  Wall wall{"party wall", {0}, {1, 2}, 60};
  auto [name, one_side, other_side, rating_minutes] = wall;
  EXPECT(name == "party wall" && one_side.size() == 1 && other_side.size() == 2 && rating_minutes == 60);

  const auto &[its_name, near, far, its_rating] = wall;
  EXPECT(&its_rating == &wall.rating_minutes && !wall.leak);
}

static void a_link_is_still_built_from_three_values_and_taken_apart_into_them() {
  Link link{0, 1, Stock{30, 2}};
  auto [supplier, customer, stock] = link;
  EXPECT(supplier == 0 && customer == 1 && stock->days == 30);

  auto &[its_supplier, its_customer, its_stock] = link;
  EXPECT(&its_stock == &link.stock && link.suppliers.empty());
}

static void a_field_is_still_reached_as_in_a_tuple() {
  static_assert(std::tuple_size_v<Wall> == 4 && std::tuple_size_v<const Link> == 3);
  static_assert(std::same_as<std::tuple_element_t<3, ProductionLoss>, Money>);
  static_assert(std::same_as<std::tuple_element_t<0, const Wall>, const std::string>);

  Wall wall{"party wall", {0}, {1}, 60};
  static_assert(std::same_as<decltype(get<0>(std::as_const(wall))), const std::string &>);
  static_assert(std::same_as<decltype(get<0>(std::move(wall))), std::string &&>);
  EXPECT(&get<2>(wall) == &wall.other_side && get<1>(std::pair{7, 8}) == 8);
}

int main() {
  calling_code_keeps_its_meaning();
  an_item_is_still_built_from_four_values_and_taken_apart_into_them();
  a_wall_is_still_built_from_four_values_and_taken_apart_into_them();
  a_link_is_still_built_from_three_values_and_taken_apart_into_them();
  a_field_is_still_reached_as_in_a_tuple();
}
