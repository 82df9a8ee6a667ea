// Tests what only a C++ caller can show: that values and failures cross the boundary intact.
#include <algorithm>
#include <future>

#include "testing.hpp"

using namespace fireloss;

// A sprinklered shed 10 m square.
static Area shed(std::string name, std::int64_t x, Money value, std::int64_t rebuild_days) {
  return {.name = name,
          .outline = {{x, 0}, {x + 10'000, 0}, {x + 10'000, 10'000}, {x, 10'000}},
          .hazard = 0,
          .has_sprinklers = true,
          .building_value = value,
          .contents = {{"machines", 20}, {"goods", 3}},
          .rebuild_days = rebuild_days};
}

// The wall and the 7 m gap are both enough with sprinklers, and neither is without.
static Site small_site() {
  return {.hazards = {{.name = "light", .unsprinklered = {10'000, 120}, .sprinklered = {5'000, 60}}},
          .areas = {shed("mill", 0, 1'000, 30), shed("store", 10'000, 2'000, 20),
                    shed("kiln", 27'000, 4'000, 10), shed("packing", 90'000, 500, 5)},
          .walls = {{"mill wall", {0}, {1}, 60}},
          .departments = {{"milling", {0}, 10}, {"packing", {3}, 2}},
          .links = {{.supplier = 0, .customer = 1, .stock = Stock{.days = 4, .area = 3}}}};
}

// README.md's example.
static Site mill_and_store() {
  Site site;
  site.hazards = {{"ordinary", {15'000, 120}, {8'000, 60}}};
  site.areas = {
      {"mill", {{0, 0}, {30'000, 0}, {30'000, 20'000}, {0, 20'000}}, 0, true, 500, {{"saws", 200}}, 90},
      {"store", {{40'000, 0}, {60'000, 0}, {60'000, 20'000}, {40'000, 20'000}}, 0, true, 300, {}, 60},
  };
  site.departments = {{.name = "milling", .areas = {0}, .daily_value = 2}};
  return site;
}

enum Works { press_a, press_b, assembly, firm };

// Twin presses, each in a shop of its own, and the assembly hall that these suppliers feed.
static Site works(std::vector<Supplier> suppliers) {
  Site site = small_site();
  site.areas = {shed("shop A", 0, 77, 540), shed("shop B", 50'000, 77, 540), shed("hall", 100'000, 77, 100)};
  site.walls = {};
  site.departments = {{"press A", {0}, 5}, {"press B", {1}, 5}, {"assembly", {2}, 90}, {"firm", {}, 0}};
  site.links = {{.customer = assembly, .suppliers = suppliers}};
  return site;
}

// Three bays in a row, with this leak between the first two.
static Site bakery(std::optional<Leak> leak) {
  const auto bay = [](std::int64_t x) {
    return std::vector<Point>{{x, 0}, {x + 30'000, 0}, {x + 30'000, 20'000}, {x, 20'000}};
  };

  return {.hazards = {{"ordinary", {15'000, 120}, {15'000, 120}}},
          .areas = {{"bake house", bay(0), 0, false, 500, {{"ovens", 200}}, 90},
                    {"store", bay(30'000), 0, false, 300, {{"flour", 1'000}}, 60},
                    {"dispatch", bay(60'000), 0, false, 100, {{"bread", 50}}, 30}},
          .walls = {{"oven wall", {0}, {1}, 240, leak}, {"store wall", {1}, {2}, 240}},
          .departments = {{"baking", {0}, 2}, {"packing", {1}, 3}},
          .links = {}};
}

static void every_field_of_a_scenario_arrives() {
  const Estimate found = estimate(small_site());
  EXPECT(found.sprinklers_working.size() == 4 && found.sprinklers_failed.size() == 2);
  EXPECT(found.sprinklers_working[0].loss.total == 4'023);

  const auto &worst = found.sprinklers_failed[0];
  const Loss &loss = worst.loss;
  EXPECT((worst.areas == std::vector<Position>{0, 1, 2}));
  EXPECT(loss.property.size() == 3 && loss.production.size() == 2);
  EXPECT(loss.property[1].area == 1 && loss.property[1].building == 2'000);
  EXPECT(loss.property[1].contents == 23);
  EXPECT(loss.production[0].days == 30 && !loss.production[0].waits_for);
  EXPECT(loss.production[1].department == 1 && loss.production[1].days == 26);
  EXPECT(loss.production[1].waits_for == 0 && loss.production[1].amount == 52);
  EXPECT(loss.production[1].periods.size() == 1 && loss.production[1].periods[0].days == 26);
  EXPECT(loss.production[1].periods[0].percent_lost == 100);
  EXPECT(loss.property_total == 7'069 && loss.production_total == 352 && loss.total == 7'421);
}

static void a_shared_link_goes_in_and_its_periods_arrive() {
  Site site = works({{press_a, 50, 0}, {press_b, 50, 0}, {.department = firm, .share = 30, .lead_days = 90}});
  site.links[0].stock = Stock{.days = 30, .area = 2};
  const Loss loss = estimate(site).sprinklers_failed[0].loss;
  EXPECT(loss.total == 13'600 && loss.production.size() == 2);

  const ProductionLoss &item = loss.production[1];
  EXPECT(item.department == assembly && item.days == 510 && item.waits_for == press_a);
  EXPECT(item.amount == 10'800 && item.periods.size() == 2);
  EXPECT(item.periods[0].days == 60 && item.periods[0].percent_lost == 50);
  EXPECT(item.periods[1].days == 450 && item.periods[1].percent_lost == 20);
}

static void a_mistake_in_a_shared_link_is_placed() {
  const auto is_refused_for = [](const char *words, std::vector<Supplier> suppliers) {
    return is_refused(works(suppliers), "link 0", {words});
  };

  const Supplier half_a{press_a, 50, 0}, half_b{press_b, 50, 0};
  EXPECT(is_refused_for("total less than 100", {half_a, {press_b, 49, 0}}));
  EXPECT(is_refused_for("from 1 to 100", {{press_a, 100, 0}, {press_b, 0, 0}}));
  EXPECT(is_refused_for("from 1 to 100", {half_a, {press_b, 101, 0}}));
  EXPECT(is_refused_for("leaves out a figure: the share", {{.department = press_a, .lead_days = 0}, half_b}));
  EXPECT(is_refused_for("leaves out a figure: the share", {half_a, {.department = press_b, .lead_days = 0}}));
  EXPECT(is_refused_for("leaves out a figure: the lead time", {half_a, {press_b, 50}}));
  EXPECT(is_refused_for("negative figure: the lead time", {half_a, {press_b, 50, -1}}));
  EXPECT(is_refused_for("total less than 100", {half_a, {press_b, 50, 1}}));
  EXPECT(is_refused_for("a supplier twice", {half_a, half_a}));
  EXPECT(is_refused_for("its customer", {half_a, half_b, {assembly, 50, 0}}));
  EXPECT(is_refused_for("isn't on the site", {half_a, half_b, {4, 50, 0}}));
  EXPECT(is_refused_for("leaves out a figure: the share", {{press_a}}));

  Site site = works({half_a, half_b});
  site.links[0].supplier = firm;
  EXPECT(is_refused(site, "link 0", {"leaves out", "isn't in its list"}));
}

static void a_leak_goes_in_and_its_item_arrives() {
  const Scenario fire = estimate(bakery(Leak{.percent = 25})).sprinklers_failed[1];
  EXPECT(fire.areas == std::vector<Position>{0} && fire.loss.total == 1'130);
  EXPECT(fire.loss.property.size() == 2);

  const auto [area, building, contents] = fire.loss.property[1];
  EXPECT(area == 1 && building == 0 && contents == 250);
  EXPECT(has_worst_losses(bakery(Leak{100}), 1'880, 1'880));
  EXPECT(has_worst_losses(bakery(std::nullopt), 1'480, 1'480));
}

static void a_mistake_in_a_leak_is_placed() {
  for (const std::int64_t percent : {0, 101, -1}) {
    EXPECT(is_refused(bakery(Leak{percent}), "wall 0", {"oven wall", "leak", "from 1 to 100"}));
    EXPECT(error_from<Refusal>(bakery(Leak{percent})).fault == fireloss_Fault_leak_out_of_range);
  }

  EXPECT(is_refused(bakery(Leak{}), "wall 0", {"oven wall", "leaves out", "the percent of its leak"}));
}

static void breached_gaps_and_walls_arrive() {
  const Findings found = estimate(small_site()).sprinklers_failed[0].breached;
  EXPECT(found.gaps.size() == 1 && found.walls.size() == 1);

  const GapFinding &gap = found.gaps[0];
  EXPECT(gap.first == 1 && gap.second == 2 && gap.gap_mm == 7'000 && gap.safe_mm == 10'000);
  EXPECT(gap.loss_if_changed == 4'023);

  const WallFinding &wall = found.walls[0];
  EXPECT(wall.wall == 0 && wall.needed_minutes == 120 && wall.loss_if_changed == 6'046);
}

static void holding_gaps_and_walls_arrive() {
  Site site = small_site();
  site.gap_margin_mm = 2'001;
  const Scenario store = estimate(site).sprinklers_working[1];
  EXPECT(store.areas == std::vector<Position>{1});
  EXPECT(store.holding.gaps.size() == 1 && store.holding.gaps[0].loss_if_changed == 6'046);
  EXPECT(store.holding.walls.size() == 1 && store.holding.walls[0].loss_if_changed == 3'398);
}

static void a_wall_without_a_rating_offers_no_protection() {
  Site site = small_site();
  site.walls[0].rating_minutes.reset();
  EXPECT((estimate(site).sprinklers_working[1].areas == std::vector<Position>{0, 1}));
}

static void an_area_without_sprinklers_gets_no_credit_for_them() {
  Site site = small_site();
  site.areas[2].has_sprinklers = false;
  EXPECT((estimate(site).sprinklers_working[0].areas == std::vector<Position>{1, 2}));
}

static void a_mistake_is_thrown_with_its_place() {
  Site site = small_site();
  site.areas[2].name = "Brennöfen";
  site.areas[2].outline.clear();
  const auto refusal = error_from<Refusal>(site);
  EXPECT(refusal.fault == fireloss_Fault_outline_is_flat);
  EXPECT(refusal.subject.kind == fireloss_Subject_area && refusal.subject.area == 2);
  EXPECT(std::string(refusal.what()) == "area 2 (Brennöfen) has an outline that encloses nothing");
  EXPECT(error_from<Refusal>(Site{}).fault == fireloss_Fault_no_areas);
}

static void a_bad_value_is_thrown_and_the_next_call_works() {
  std::vector<Site> sites(6, small_site());
  sites[0].areas[1].contents[0].value = -1;
  sites[1].areas[0].outline[0].x = 1'000'000'001;
  sites[2].areas[0].hazard = Area{}.hazard;
  sites[3].walls[0].rating_minutes = -60;
  sites[4].links[0].stock->days = -1;
  sites[5].areas[0].name = "Brenn\xf6" "fen";
  const char *messages[] = {
      "area 1 (store) has a negative figure: the value of contents item 0 (machines)",
      "area 0 (mill) has a coordinate more than 1,000 km from the origin: the x of corner 0",
      "area 0 (mill) refers to a hazard that isn't in the table: "
      "the position of its hazard is left out or negative",
      "wall 0 (mill wall) has a negative figure: its rating",
      "link 0 has a negative figure: its days of stock",
      "area 0 has a name that isn't UTF-8"};
  for (std::size_t at = 0; at < sites.size(); at++) {
    EXPECT(std::string(error_from<Refusal>(sites[at]).what()) == messages[at]);
    EXPECT(estimate(small_site()).sprinklers_failed[0].loss.total == 7'421);
  }
}

// A field that the caller leaves out has the value that its type starts with. If that were a real
// position, the survey would be read as saying something that the surveyor never did.
static void no_position_starts_as_a_real_one() {
  EXPECT(Area{}.hazard < 0);
  EXPECT(Link{}.supplier < 0 && Link{}.customer < 0);
  EXPECT(Stock{}.area < 0 && Supplier{}.department < 0);
}

static void stock_is_not_put_in_the_first_area_by_accident() {
  Site site = small_site();
  site.links[0].stock.emplace().days = 4;
  EXPECT(is_refused(site, "link 0"));
}

static void a_negative_figure_is_placed() {
  std::vector<Site> sites(3, mill_and_store());
  sites[0].areas[1].building_value = -300;
  sites[1].walls = {{"party wall", {0}, {1}, -60}};
  sites[2].gap_margin_mm = -1;
  EXPECT(is_refused(sites[0], "area 1", {"store", "negative", "building value"}));
  EXPECT(is_refused(sites[1], "wall 0", {"party wall", "negative", "rating"}));
  EXPECT(is_refused(sites[2], "the site", {"negative", "margin"}));
}

static void a_coordinate_past_the_limit_is_placed() {
  const auto with_store_moved = [](std::int64_t north_mm) {
    Site site = mill_and_store();
    for (Point &corner : site.areas[1].outline) corner.y += north_mm;
    return site;
  };

  EXPECT(has_worst_losses(with_store_moved(999'980'000), 880, 880));
  EXPECT(is_refused(with_store_moved(999'980'001), "area 1", {"store", "1,000 km"}));
  EXPECT(is_refused(with_store_moved(5'700'000'000), "area 1", {"store", "1,000 km"}));
}

static void a_name_that_is_not_utf8_is_placed() {
  Site site = mill_and_store();
  site.areas[1].name = "S\xe4ge";
  EXPECT(is_refused(site, "area 1"));
  EXPECT(std::string(error_from<Refusal>(site).what()) == "area 1 has a name that isn't UTF-8");

  site.areas[1].name = "Säge";
  EXPECT(has_worst_losses(site, 880, 1'180));
}

static void stock_needs_an_area_but_not_days() {
  Site site = mill_and_store();
  site.departments.push_back({"packing", {1}, 3});
  site.links = {{0, 1, Stock{.days = 30}}};
  EXPECT(is_refused(site, "link 0", {"stock", "left out"}));

  site.links[0].stock = Stock{.area = 1};
  EXPECT(has_worst_losses(site, 1'150, 1'450));
}

static void a_hazard_that_is_left_out_or_huge_is_placed() {
  Site site = mill_and_store();
  site.areas[1].hazard = Area{}.hazard;
  EXPECT(is_refused(site, "area 1", {"store", "hazard", "left out"}));

  site.areas[1].hazard = INT64_MAX;
  EXPECT(is_refused(site, "area 1", {"store", "hazard"}));
}

static void a_figure_that_is_left_out_is_refused() {
  std::vector<Site> sites(4, mill_and_store());
  const std::vector<Point> outline = sites[0].areas[0].outline;
  sites[0].areas[0] = {"mill", outline, 0, true, 500, {{"saws", 200}}};
  sites[1].areas[0].building_value = Area{}.building_value;
  sites[2].areas[0].contents = {{"saws"}};
  sites[3].departments = {{.name = "milling", .areas = {0}}};
  EXPECT(is_refused(sites[0], "area 0", {"mill", "leaves out", "days to rebuild"}));
  EXPECT(is_refused(sites[1], "area 0", {"mill", "leaves out", "building value"}));
  EXPECT(is_refused(sites[2], "area 0", {"mill", "leaves out", "value", "saws"}));
  EXPECT(is_refused(sites[3], "department 0", {"milling", "leaves out", "daily value"}));
}

// Read as 0, this y would take the mill's nearest corner away from the store, and spare the store.
static void a_coordinate_that_is_left_out_is_refused() {
  Site site = mill_and_store();
  site.areas[1].outline = {{40'000, 20'000}, {60'000, 20'000}, {60'000, 40'000}, {40'000, 40'000}};
  EXPECT(has_worst_losses(site, 880, 1'180));

  site.areas[0].outline[2] = {30'000, 0};
  EXPECT(has_worst_losses(site, 880, 880));

  site.areas[0].outline[2] = Point();
  site.areas[0].outline[2].x = 30'000;
  EXPECT(is_refused(site, "area 0", {"mill", "leaves out", "the y of corner 2"}));
}

static void a_figure_that_is_written_as_0_is_accepted() {
  Site site = mill_and_store();
  site.areas[0].rebuild_days = 0;
  EXPECT(has_worst_losses(site, 700, 1'000));

  site.areas[0].building_value = 0;
  site.areas[0].contents[0].value = 0;
  site.departments[0].daily_value = 0;
  EXPECT(has_worst_losses(site, 300, 300));
}

static Site mill_with_table(Separation unsprinklered, Separation sprinklered) {
  Site site = mill_and_store();
  site.hazards = {{"ordinary", unsprinklered, sprinklered}};
  return site;
}

static void a_table_in_meters_or_hours_is_refused() {
  const std::vector<std::string> gap = {"ordinary", "safe gap", "millimeters"};
  const std::vector<std::string> rating = {"ordinary", "wall rating", "minutes"};
  EXPECT(is_refused(mill_with_table({15, 120}, {8, 60}), "hazard 0", gap));
  EXPECT(is_refused(mill_with_table({15'000, 120}, {999, 60}), "hazard 0", gap));
  EXPECT(is_refused(mill_with_table({15'000, 2}, {8'000, 1}), "hazard 0", rating));
  EXPECT(is_refused(mill_with_table({15'000, 120}, {8'000, 9}), "hazard 0", rating));
  EXPECT(has_worst_losses(mill_with_table({1'000, 10}, {1'000, 10}), 880, 880));
}

static void a_hazard_is_checked_even_if_no_area_has_it() {
  Site site = mill_with_table({1'500, 120}, {1'000, 60});
  EXPECT(has_worst_losses(site, 880, 880));

  site = mill_and_store();
  site.hazards.push_back({"unused", {20, 240}, {10, 120}});
  EXPECT(is_refused(site, "hazard 1") && error_from<Refusal>(site).fault == fireloss_Fault_wrong_unit);
}

static void a_wall_or_the_margin_may_have_a_small_figure() {
  Site site = mill_and_store();
  site.walls = {{"screen", {0}, {1}, 2}};
  site.gap_margin_mm = 3;
  EXPECT(has_worst_losses(site, 880, 1'180));
}

static void a_department_whose_areas_are_forgotten_is_refused() {
  const std::vector<std::string> words = {"milling", "outside supplier", "daily value of 0"};
  Site site = mill_and_store();
  site.departments[0].areas = {};
  EXPECT(is_refused(site, "department 0", words));

  site.departments.push_back({"packing", {1}, 3});
  site.links = {{0, 1}};
  EXPECT(is_refused(site, "department 0", words));
}

static void an_outside_supplier_or_customer_needs_no_areas() {
  Site site = mill_and_store();
  site.departments.push_back({"sister plant", {}, 0});
  EXPECT(has_worst_losses(site, 880, 1'180));

  site.departments[1].daily_value = 3;
  site.links = {{0, 1}};
  EXPECT(has_worst_losses(site, 1'150, 1'450));
}

static void a_customer_needs_no_areas_even_if_no_fire_can_cost_it_anything() {
  Site supplies_itself = mill_and_store();
  supplies_itself.departments.push_back({"sales", {}, 3});
  supplies_itself.links = {{1, 1}};

  Site buys_outside = supplies_itself;
  buys_outside.departments.push_back({"firm", {}, 0});
  buys_outside.links = {{2, 1}};

  for (const Site &site : {supplies_itself, buys_outside}) {
    EXPECT(has_worst_losses(site, 880, 1'180));

    const Estimate found = estimate(site);
    for (const auto &fires : {found.sprinklers_working, found.sprinklers_failed}) {
      for (const Scenario &fire : fires) {
        for (const ProductionLoss &item : fire.loss.production) EXPECT(item.department != 1);
      }
    }
  }
}

// Callers may treat figures as plain integers, and use the C names and the faults' numbers.
static void calling_code_keeps_its_meaning() {
  static_assert(fireloss_Fault_no_areas == 0 && fireloss_Fault_unknown_department == 10);
  static_assert(fireloss_Fault_figure_left_out == 14 && fireloss_Fault_share_out_of_range == 18);
  static_assert(fireloss_Fault_leak_out_of_range == 19 && fireloss_Fault_wrong_unit == 20);
  static_assert(fireloss_Fault_no_fire_reaches == 21);

  Site site = mill_and_store();
  std::int64_t &days = site.areas[0].rebuild_days;
  days = std::max(days, site.areas[1].rebuild_days);
  site.areas[0].contents[0].value += site.departments[0].daily_value;
  site.areas[0].building_value -= 2;
  site.areas[0].outline[0] = fireloss_Point{.x = 0, .y = 0};
  site.hazards[0].sprinklered = fireloss_Separation{8'000, 60};
  EXPECT(has_worst_losses(site, 880, 1'180));
}

static void an_item_is_still_built_from_four_values_and_taken_apart_into_them() {
  ProductionLoss item{1, 26, 0, 52};
  auto [department, days, waits_for, amount] = item;
  EXPECT(department == 1 && days == 26 && waits_for == 0 && amount == 52);

  const auto &[its_department, its_days, its_cause, its_amount] = item;
  EXPECT(&its_amount == &item.amount);
}

static void a_wall_is_still_built_from_four_values_and_taken_apart_into_them() {
  Wall wall{"party wall", {0}, {1, 2}, 60};
  auto [name, one_side, other_side, rating_minutes] = wall;
  EXPECT(name == "party wall" && one_side.size() == 1 && other_side.size() == 2 && rating_minutes == 60);

  const auto &[its_name, near, far, its_rating] = wall;
  EXPECT(&its_rating == &wall.rating_minutes && !wall.leak);
}

static void what_may_be_left_out_gives_no_protection() {
  EXPECT(!Area{}.has_sprinklers && !Wall{}.rating_minutes && !Link{}.stock);
}

static void threads_can_estimate_one_site_at_once() {
  const Site site = small_site();
  std::vector<std::future<void>> threads;
  for (int thread = 0; thread < 4; thread++) {
    threads.push_back(std::async(std::launch::async, [&site] {
      for (int call = 0; call < 200; call++) {
        EXPECT(estimate(site).sprinklers_failed[0].loss.total == 7'421);
        EXPECT(error_from<Refusal>(Site{}).fault == fireloss_Fault_no_areas);
      }
    }));
  }

  for (auto &thread : threads) thread.get();
}

int main() {
  every_field_of_a_scenario_arrives();
  a_shared_link_goes_in_and_its_periods_arrive();
  a_mistake_in_a_shared_link_is_placed();
  a_leak_goes_in_and_its_item_arrives();
  a_mistake_in_a_leak_is_placed();
  breached_gaps_and_walls_arrive();
  holding_gaps_and_walls_arrive();
  a_wall_without_a_rating_offers_no_protection();
  an_area_without_sprinklers_gets_no_credit_for_them();
  a_mistake_is_thrown_with_its_place();
  a_bad_value_is_thrown_and_the_next_call_works();
  no_position_starts_as_a_real_one();
  stock_is_not_put_in_the_first_area_by_accident();
  a_negative_figure_is_placed();
  a_coordinate_past_the_limit_is_placed();
  a_name_that_is_not_utf8_is_placed();
  stock_needs_an_area_but_not_days();
  a_hazard_that_is_left_out_or_huge_is_placed();
  a_figure_that_is_left_out_is_refused();
  a_coordinate_that_is_left_out_is_refused();
  a_figure_that_is_written_as_0_is_accepted();
  a_table_in_meters_or_hours_is_refused();
  a_hazard_is_checked_even_if_no_area_has_it();
  a_wall_or_the_margin_may_have_a_small_figure();
  a_department_whose_areas_are_forgotten_is_refused();
  an_outside_supplier_or_customer_needs_no_areas();
  a_customer_needs_no_areas_even_if_no_fire_can_cost_it_anything();
  calling_code_keeps_its_meaning();
  an_item_is_still_built_from_four_values_and_taken_apart_into_them();
  a_wall_is_still_built_from_four_values_and_taken_apart_into_them();
  what_may_be_left_out_gives_no_protection();
  threads_can_estimate_one_site_at_once();
}
