// Tests what only a C++ caller can show: that values and failures cross the boundary intact.
#include <future>

#include "sites.hpp"

static void every_field_of_a_scenario_arrives() {
  const Estimate found = estimate(small_site());
  EXPECT(found.sprinklers_working.size() == 4 && found.sprinklers_failed.size() == 2);
  EXPECT(found.sprinklers_working[0].loss.total == 4'023);

  const auto &worst = found.sprinklers_failed[0];
  const Loss &loss = worst.loss;
  EXPECT((worst.areas == std::vector<Position>{0, 1, 2}));
  EXPECT(loss.property.size() == 3 && loss.production.size() == 2);
  EXPECT(loss.property[1].area == 1 && loss.property[1].building == 2'000);
  EXPECT(loss.property[1].contents == 23);
  EXPECT(loss.production[0].days == 30 && !loss.production[0].waits_for);
  EXPECT(loss.production[1].department == 1 && loss.production[1].days == 26);
  EXPECT(loss.production[1].waits_for == 0 && loss.production[1].amount == 52);
  EXPECT(loss.production[1].periods.size() == 1 && loss.production[1].periods[0].days == 26);
  EXPECT(loss.production[1].periods[0].percent_lost == 100);
  EXPECT(loss.property_total == 7'069 && loss.production_total == 352 && loss.total == 7'421);
}

static void a_shared_link_goes_in_and_its_periods_arrive() {
  Site site = works({{press_a, 50, 0}, {press_b, 50, 0}, {.department = firm, .share = 30, .lead_days = 90}});
  site.links[0].stock = Stock{.days = 30, .area = 2};
  const Loss loss = estimate(site).sprinklers_failed[0].loss;
  EXPECT(loss.total == 13'600 && loss.production.size() == 2);

  const ProductionLoss &item = loss.production[1];
  EXPECT(item.department == assembly && item.days == 510 && item.waits_for == press_a);
  EXPECT(item.amount == 10'800 && item.periods.size() == 2);
  EXPECT(item.periods[0].days == 60 && item.periods[0].percent_lost == 50);
  EXPECT(item.periods[1].days == 450 && item.periods[1].percent_lost == 20);
}

static void a_leak_goes_in_and_its_item_arrives() {
  const Scenario fire = estimate(bakery(Leak{.percent = 25})).sprinklers_failed[1];
  EXPECT(fire.areas == std::vector<Position>{0} && fire.loss.total == 1'130);
  EXPECT(fire.loss.property.size() == 2);

  const auto [area, building, contents] = fire.loss.property[1];
  EXPECT(area == 1 && building == 0 && contents == 250);
  EXPECT(has_worst_losses(bakery(Leak{100}), 1'880, 1'880));
  EXPECT(has_worst_losses(bakery(std::nullopt), 1'480, 1'480));
}

static void breached_gaps_and_walls_arrive() {
  const Findings found = estimate(small_site()).sprinklers_failed[0].breached;
  EXPECT(found.gaps.size() == 1 && found.walls.size() == 1);

  const GapFinding &gap = found.gaps[0];
  EXPECT(gap.first == 1 && gap.second == 2 && gap.gap_mm == 7'000 && gap.safe_mm == 10'000);
  EXPECT(gap.loss_if_changed == 4'023);

  const WallFinding &wall = found.walls[0];
  EXPECT(wall.wall == 0 && wall.needed_minutes == 120 && wall.loss_if_changed == 6'046);
}

static void holding_gaps_and_walls_arrive() {
  Site site = small_site();
  site.gap_margin_mm = 2'001;
  const Scenario store = estimate(site).sprinklers_working[1];
  EXPECT(store.areas == std::vector<Position>{1});
  EXPECT(store.holding.gaps.size() == 1 && store.holding.gaps[0].loss_if_changed == 6'046);
  EXPECT(store.holding.walls.size() == 1 && store.holding.walls[0].loss_if_changed == 3'398);
}

static void a_wall_without_a_rating_offers_no_protection() {
  Site site = small_site();
  site.walls[0].rating_minutes.reset();
  EXPECT((estimate(site).sprinklers_working[1].areas == std::vector<Position>{0, 1}));
}

static void an_area_without_sprinklers_gets_no_credit_for_them() {
  Site site = small_site();
  site.areas[2].has_sprinklers = false;
  EXPECT((estimate(site).sprinklers_working[0].areas == std::vector<Position>{1, 2}));
}

static void what_may_be_left_out_gives_no_protection() {
  EXPECT(!Area{}.has_sprinklers && !Wall{}.rating_minutes && !Link{}.stock);
}

static void a_mistake_is_thrown_with_its_place() {
  Site site = small_site();
  site.areas[2].name = "Brennöfen";
  site.areas[2].outline.clear();
  const auto refusal = error_from<Refusal>(site);
  EXPECT(refusal.fault == fireloss_Fault_outline_is_flat);
  EXPECT(refusal.subject.kind == fireloss_Subject_area && refusal.subject.area == 2);
  EXPECT(std::string(refusal.what()) == "area 2 (Brennöfen) has an outline that encloses nothing");
  EXPECT(error_from<Refusal>(Site{}).fault == fireloss_Fault_no_areas);
}

static void a_bad_value_is_thrown_and_the_next_call_works() {
  std::vector<Site> sites(6, small_site());
  sites[0].areas[1].contents[0].value = -1;
  sites[1].areas[0].outline[0].x = 1'000'000'001;
  sites[2].areas[0].hazard = Area{}.hazard;
  sites[3].walls[0].rating_minutes = -60;
  sites[4].links[0].stock->days = -1;
  sites[5].areas[0].name = "Brenn\xf6" "fen";
  const char *messages[] = {
      "area 1 (store) has a negative figure: the value of contents item 0 (machines)",
      "area 0 (mill) has a coordinate more than 1,000 km from the origin: the x of corner 0",
      "area 0 (mill) refers to a hazard that isn't in the table: "
      "the position of its hazard is left out or negative",
      "wall 0 (mill wall) has a negative figure: its rating",
      "link 0 has a negative figure: its days of stock",
      "area 0 has a name that isn't UTF-8"};
  for (std::size_t at = 0; at < sites.size(); at++) {
    EXPECT(std::string(error_from<Refusal>(sites[at]).what()) == messages[at]);
    EXPECT(estimate(small_site()).sprinklers_failed[0].loss.total == 7'421);
  }
}

static void threads_can_estimate_one_site_at_once() {
  const Site site = small_site();
  std::vector<std::future<void>> threads;
  for (int thread = 0; thread < 4; thread++) {
    threads.push_back(std::async(std::launch::async, [&site] {
      for (int call = 0; call < 200; call++) {
        EXPECT(estimate(site).sprinklers_failed[0].loss.total == 7'421);
        EXPECT(error_from<Refusal>(Site{}).fault == fireloss_Fault_no_areas);
      }
    }));
  }

  for (auto &thread : threads) thread.get();
}

int main() {
  every_field_of_a_scenario_arrives();
  a_shared_link_goes_in_and_its_periods_arrive();
  a_leak_goes_in_and_its_item_arrives();
  breached_gaps_and_walls_arrive();
  holding_gaps_and_walls_arrive();
  a_wall_without_a_rating_offers_no_protection();
  an_area_without_sprinklers_gets_no_credit_for_them();
  what_may_be_left_out_gives_no_protection();
  a_mistake_is_thrown_with_its_place();
  a_bad_value_is_thrown_and_the_next_call_works();
  threads_can_estimate_one_site_at_once();
}
