// Tests the mistakes that a C++ caller is likely to make, and the surveys just short of each.
#include "sites.hpp"

// A field that the caller leaves out has the value that its type starts with. If that were a real
// position, the survey would be read as saying something that the surveyor never did.
static void no_position_starts_as_a_real_one() {
  EXPECT(Area{}.hazard < 0);
  EXPECT(Link{}.supplier < 0 && Link{}.customer < 0);
  EXPECT(Stock{}.area < 0 && Supplier{}.department < 0);
}

static void stock_is_not_put_in_the_first_area_by_accident() {
  Site site = small_site();
  site.links[0].stock.emplace().days = 4;
  EXPECT(is_refused(site, "link 0"));
}

static void stock_needs_an_area_but_not_days() {
  Site site = mill_and_store();
  site.departments.push_back({"packing", {1}, 3});
  site.links = {{0, 1, Stock{.days = 30}}};
  EXPECT(is_refused(site, "link 0", {"stock", "left out"}));

  site.links[0].stock = Stock{.area = 1};
  EXPECT(has_worst_losses(site, 1'150, 1'450));
}

static void a_hazard_that_is_left_out_or_huge_is_placed() {
  Site site = mill_and_store();
  site.areas[1].hazard = Area{}.hazard;
  EXPECT(is_refused(site, "area 1", {"store", "hazard", "left out"}));

  site.areas[1].hazard = INT64_MAX;
  EXPECT(is_refused(site, "area 1", {"store", "hazard"}));
}

static void a_figure_that_is_left_out_is_refused() {
  std::vector<Site> sites(4, mill_and_store());
  const std::vector<Point> outline = sites[0].areas[0].outline;
  sites[0].areas[0] = {"mill", outline, 0, true, 500, {{"saws", 200}}};
  sites[1].areas[0].building_value = Area{}.building_value;
  sites[2].areas[0].contents = {{"saws"}};
  sites[3].departments = {{.name = "milling", .areas = {0}}};
  EXPECT(is_refused(sites[0], "area 0", {"mill", "leaves out", "days to rebuild"}));
  EXPECT(is_refused(sites[1], "area 0", {"mill", "leaves out", "building value"}));
  EXPECT(is_refused(sites[2], "area 0", {"mill", "leaves out", "value", "saws"}));
  EXPECT(is_refused(sites[3], "department 0", {"milling", "leaves out", "daily value"}));
}

// Read as 0, this y would take the mill's nearest corner away from the store, and spare the store.
static void a_coordinate_that_is_left_out_is_refused() {
  Site site = mill_and_store();
  site.areas[1].outline = {{40'000, 20'000}, {60'000, 20'000}, {60'000, 40'000}, {40'000, 40'000}};
  EXPECT(has_worst_losses(site, 880, 1'180));

  site.areas[0].outline[2] = {30'000, 0};
  EXPECT(has_worst_losses(site, 880, 880));

  site.areas[0].outline[2] = Point();
  site.areas[0].outline[2].x = 30'000;
  EXPECT(is_refused(site, "area 0", {"mill", "leaves out", "the y of corner 2"}));
}

static void a_figure_that_is_written_as_0_is_accepted() {
  Site site = mill_and_store();
  site.areas[0].rebuild_days = 0;
  EXPECT(has_worst_losses(site, 700, 1'000));

  site.areas[0].building_value = 0;
  site.areas[0].contents[0].value = 0;
  site.departments[0].daily_value = 0;
  EXPECT(has_worst_losses(site, 300, 300));
}

static void a_negative_figure_is_placed() {
  std::vector<Site> sites(3, mill_and_store());
  sites[0].areas[1].building_value = -300;
  sites[1].walls = {{"party wall", {0}, {1}, -60}};
  sites[2].gap_margin_mm = -1;
  EXPECT(is_refused(sites[0], "area 1", {"store", "negative", "building value"}));
  EXPECT(is_refused(sites[1], "wall 0", {"party wall", "negative", "rating"}));
  EXPECT(is_refused(sites[2], "the site", {"negative", "margin"}));
}

static void a_coordinate_past_the_limit_is_placed() {
  const auto with_store_moved = [](std::int64_t north_mm) {
    Site site = mill_and_store();
    for (Point &corner : site.areas[1].outline) corner.y += north_mm;
    return site;
  };

  EXPECT(has_worst_losses(with_store_moved(999'980'000), 880, 880));
  EXPECT(is_refused(with_store_moved(999'980'001), "area 1", {"store", "1,000 km"}));
  EXPECT(is_refused(with_store_moved(5'700'000'000), "area 1", {"store", "1,000 km"}));
}

static void a_name_that_is_not_utf8_is_placed() {
  Site site = mill_and_store();
  site.areas[1].name = "S\xe4ge";
  EXPECT(is_refused(site, "area 1"));
  EXPECT(std::string(error_from<Refusal>(site).what()) == "area 1 has a name that isn't UTF-8");

  site.areas[1].name = "Säge";
  EXPECT(has_worst_losses(site, 880, 1'180));
}

static void a_mistake_in_a_leak_is_placed() {
  for (const std::int64_t percent : {0, 101, -1}) {
    EXPECT(is_refused(bakery(Leak{percent}), "wall 0", {"oven wall", "leak", "from 1 to 100"}));
    EXPECT(error_from<Refusal>(bakery(Leak{percent})).fault == fireloss_Fault_leak_out_of_range);
  }

  EXPECT(is_refused(bakery(Leak{}), "wall 0", {"oven wall", "leaves out", "the percent of its leak"}));
}

static Site mill_with_table(Separation unsprinklered, Separation sprinklered) {
  Site site = mill_and_store();
  site.hazards = {{"ordinary", unsprinklered, sprinklered}};
  return site;
}

static void a_table_in_meters_or_hours_is_refused() {
  const std::vector<std::string> gap = {"ordinary", "safe gap", "millimeters"};
  const std::vector<std::string> rating = {"ordinary", "wall rating", "minutes"};
  EXPECT(is_refused(mill_with_table({15, 120}, {8, 60}), "hazard 0", gap));
  EXPECT(is_refused(mill_with_table({15'000, 120}, {999, 60}), "hazard 0", gap));
  EXPECT(is_refused(mill_with_table({15'000, 2}, {8'000, 1}), "hazard 0", rating));
  EXPECT(is_refused(mill_with_table({15'000, 120}, {8'000, 9}), "hazard 0", rating));
  EXPECT(has_worst_losses(mill_with_table({1'000, 10}, {1'000, 10}), 880, 880));
}

static void a_hazard_is_checked_even_if_no_area_has_it() {
  Site site = mill_with_table({1'500, 120}, {1'000, 60});
  EXPECT(has_worst_losses(site, 880, 880));

  site = mill_and_store();
  site.hazards.push_back({"unused", {20, 240}, {10, 120}});
  EXPECT(is_refused(site, "hazard 1") && error_from<Refusal>(site).fault == fireloss_Fault_wrong_unit);
}

static void a_wall_or_the_margin_may_have_a_small_figure() {
  Site site = mill_and_store();
  site.walls = {{"screen", {0}, {1}, 2}};
  site.gap_margin_mm = 3;
  EXPECT(has_worst_losses(site, 880, 1'180));
}

static void a_department_whose_areas_are_forgotten_is_refused() {
  const std::vector<std::string> words = {"milling", "outside supplier", "daily value of 0"};
  Site site = mill_and_store();
  site.departments[0].areas = {};
  EXPECT(is_refused(site, "department 0", words));

  site.departments.push_back({"packing", {1}, 3});
  site.links = {{0, 1}};
  EXPECT(is_refused(site, "department 0", words));
}

static void an_outside_supplier_or_customer_needs_no_areas() {
  Site site = mill_and_store();
  site.departments.push_back({"sister plant", {}, 0});
  EXPECT(has_worst_losses(site, 880, 1'180));

  site.departments[1].daily_value = 3;
  site.links = {{0, 1}};
  EXPECT(has_worst_losses(site, 1'150, 1'450));
}

static void a_customer_needs_no_areas_even_if_no_fire_can_cost_it_anything() {
  Site supplies_itself = mill_and_store();
  supplies_itself.departments.push_back({"sales", {}, 3});
  supplies_itself.links = {{1, 1}};

  Site buys_outside = supplies_itself;
  buys_outside.departments.push_back({"firm", {}, 0});
  buys_outside.links = {{2, 1}};

  for (const Site &site : {supplies_itself, buys_outside}) {
    EXPECT(has_worst_losses(site, 880, 1'180));

    const Estimate found = estimate(site);
    for (const auto &fires : {found.sprinklers_working, found.sprinklers_failed}) {
      for (const Scenario &fire : fires) {
        for (const ProductionLoss &item : fire.loss.production) EXPECT(item.department != 1);
      }
    }
  }
}

static void a_mistake_in_a_shared_link_is_placed() {
  const auto is_refused_for = [](const char *words, std::vector<Supplier> suppliers) {
    return is_refused(works(suppliers), "link 0", {words});
  };

  const Supplier half_a{press_a, 50, 0}, half_b{press_b, 50, 0};
  EXPECT(is_refused_for("total less than 100", {half_a, {press_b, 49, 0}}));
  EXPECT(is_refused_for("from 1 to 100", {{press_a, 100, 0}, {press_b, 0, 0}}));
  EXPECT(is_refused_for("from 1 to 100", {half_a, {press_b, 101, 0}}));
  EXPECT(is_refused_for("leaves out a figure: the share", {{.department = press_a, .lead_days = 0}, half_b}));
  EXPECT(is_refused_for("leaves out a figure: the share", {half_a, {.department = press_b, .lead_days = 0}}));
  EXPECT(is_refused_for("leaves out a figure: the lead time", {half_a, {press_b, 50}}));
  EXPECT(is_refused_for("negative figure: the lead time", {half_a, {press_b, 50, -1}}));
  EXPECT(is_refused_for("total less than 100", {half_a, {press_b, 50, 1}}));
  EXPECT(is_refused_for("a supplier twice", {half_a, half_a}));
  EXPECT(is_refused_for("its customer", {half_a, half_b, {assembly, 50, 0}}));
  EXPECT(is_refused_for("isn't on the site", {half_a, half_b, {4, 50, 0}}));
  EXPECT(is_refused_for("leaves out a figure: the share", {{press_a}}));

  Site site = works({half_a, half_b});
  site.links[0].supplier = firm;
  EXPECT(is_refused(site, "link 0", {"leaves out", "isn't in its list"}));
}

int main() {
  no_position_starts_as_a_real_one();
  stock_is_not_put_in_the_first_area_by_accident();
  stock_needs_an_area_but_not_days();
  a_hazard_that_is_left_out_or_huge_is_placed();
  a_figure_that_is_left_out_is_refused();
  a_coordinate_that_is_left_out_is_refused();
  a_figure_that_is_written_as_0_is_accepted();
  a_negative_figure_is_placed();
  a_coordinate_past_the_limit_is_placed();
  a_name_that_is_not_utf8_is_placed();
  a_mistake_in_a_leak_is_placed();
  a_table_in_meters_or_hours_is_refused();
  a_hazard_is_checked_even_if_no_area_has_it();
  a_wall_or_the_margin_may_have_a_small_figure();
  a_department_whose_areas_are_forgotten_is_refused();
  an_outside_supplier_or_customer_needs_no_areas();
  a_customer_needs_no_areas_even_if_no_fire_can_cost_it_anything();
  a_mistake_in_a_shared_link_is_placed();
}
