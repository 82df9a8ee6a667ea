// Surveys a small furniture factory, and prints a report of the worst fires.
//
//     timber store   12 m   machine shop | paint shop # assembly   16 m   warehouse
//
// The wall marked | has no known rating, and the one marked # is rated for four hours but leaks smoke.
#include <algorithm>
#include <iomanip>
#include <iostream>

#include "fireloss.hpp"

using namespace fireloss;

enum Hazards { ordinary, high };
enum Areas { timber_store, machine_shop, paint_shop, assembly, warehouse };
enum Departments { machining, finishing, assembling, dispatch, joinery };

// A building 40 m deep, between two distances in meters along the site.
static std::vector<Point> block(std::int64_t west, std::int64_t east) {
  return {{west * 1'000, 0}, {east * 1'000, 0}, {east * 1'000, 40'000}, {west * 1'000, 40'000}};
}

static Site survey() {
  Site site;
  site.hazards = {
      {.name = "ordinary", .unsprinklered = {15'000, 120}, .sprinklered = {8'000, 60}},
      {.name = "high", .unsprinklered = {20'000, 240}, .sprinklered = {10'000, 120}},
  };

  // Name, outline, hazard, sprinklers, building value, contents and days to rebuild.
  site.areas = {
      {"timber store", block(0, 30), high, true, 400'000, {{"timber", 600'000}}, 90},
      {"machine shop", block(42, 90), ordinary, true, 1'500'000, {{"routers", 2'200'000}}, 240},
      {"paint shop", block(90, 110), high, true, 700'000, {{"spray line", 900'000}}, 180},
      {"assembly", block(110, 170), ordinary, true, 1'800'000, {{"benches", 300'000}}, 150},
      {"warehouse", block(186, 250), ordinary, false, 1'200'000,
       {{"racking", 200'000}, {"furniture", 2'500'000}}, 120},
  };

  site.walls = {
      {"paint shop partition", {machine_shop}, {paint_shop}, std::nullopt},
      {"fire wall", {paint_shop}, {assembly}, 240, Leak{.percent = 20}},
  };

  site.departments = {
      {"machining", {machine_shop}, 6'000},
      {"finishing", {paint_shop}, 4'000},
      {"assembling", {assembly}, 5'000},
      {"dispatch", {warehouse}, 2'000},
      {"outside joinery", {}, 0},
  };

  // An outside firm could machine 40% of the parts, from 60 days after a fire.
  site.links = {
      {.customer = finishing, .suppliers = {{machining, 100, 0}, {joinery, 40, 60}}},
      {finishing, assembling, Stock{.days = 5, .area = assembly}},
      {assembling, dispatch, Stock{.days = 20, .area = warehouse}},
  };

  site.gap_margin_mm = 3'000;
  return site;
}

static void print_line(Money amount, const std::string &label) {
  std::cout << std::setw(12) << amount << "  " << label << "\n";
}

static std::string meters(std::int64_t mm) {
  return std::to_string(mm / 1'000) + "." + std::to_string(mm % 1'000 / 100) + " m";
}

static void print_shared_links(const Site &site) {
  for (const Link &link : site.links) {
    if (link.suppliers.empty()) continue;

    std::cout << "Shared supply of " << site.departments[link.customer].name << "\n";
    for (const Supplier &supplier : link.suppliers) {
      std::cout << std::setw(11) << supplier.share << "%  " << site.departments[supplier.department].name;
      if (supplier.lead_days > 0) std::cout << ", after " << supplier.lead_days << " days";
      std::cout << "\n";
    }

    std::cout << "\n";
  }
}

static void print_leaks(const Site &site) {
  std::cout << "Walls that leak smoke\n";
  for (const Wall &wall : site.walls) {
    if (wall.leak) std::cout << std::setw(11) << wall.leak->percent << "%  " << wall.name << "\n";
  }

  std::cout << "\n";
}

static void print_items(const Site &site, const Scenario &fire) {
  for (const PropertyLoss &item : fire.loss.property) {
    const std::string &name = site.areas[item.area].name;
    if (std::ranges::binary_search(fire.areas, item.area)) {
      print_line(item.building, name + ", building");
      print_line(item.contents, name + ", contents");
    } else {
      print_line(item.contents, name + ", not burned, contents spoiled by smoke");
    }
  }

  for (const ProductionLoss &item : fire.loss.production) {
    std::string label = site.departments[item.department].name;
    const bool is_stoppage = item.periods.back().percent_lost == 100;
    label += (is_stoppage ? ", stopped " : ", held back ") + std::to_string(item.days) + " days";
    if (item.waits_for) label += " by " + site.departments[*item.waits_for].name;
    print_line(item.amount, label);
    if (is_stoppage) continue;

    for (const Period &period : item.periods) {
      std::cout << std::setw(19) << period.days << " days with " << period.percent_lost << "% lost\n";
    }
  }
}

static void print_findings(const Site &site, const Findings &found, const char *heading) {
  std::cout << "  " << heading << "\n";
  for (const WallFinding &wall : found.walls) {
    const std::string minutes = std::to_string(wall.needed_minutes);
    print_line(wall.loss_if_changed, site.walls[wall.wall].name + ", needs " + minutes + " minutes");
  }

  for (const GapFinding &gap : found.gaps) {
    const std::string ends = site.areas[gap.first].name + " to " + site.areas[gap.second].name;
    print_line(gap.loss_if_changed, ends + ", " + meters(gap.gap_mm) + ", needs " + meters(gap.safe_mm));
  }
}

static void print_report(const Site &site, const std::vector<Scenario> &ranked, const char *title) {
  std::cout << title << "\n";
  for (const Scenario &scenario : ranked) {
    std::string names;
    for (Position area : scenario.areas) names += (names.empty() ? "" : ", ") + site.areas[area].name;
    print_line(scenario.loss.total, names);
  }

  std::cout << "  The worst fire's items\n";
  print_items(site, ranked[0]);
  print_findings(site, ranked[0].breached, "Its loss if one of these were made safe");
  print_findings(site, ranked[0].holding, "Its loss if one of these failed");
}

int main() {
  const Site site = survey();
  try {
    const Estimate found = estimate(site);
    print_shared_links(site);
    print_leaks(site);
    print_report(site, found.sprinklers_failed, "Sprinklers failed");
    print_report(site, found.sprinklers_working, "\nSprinklers working");
  } catch (const std::exception &error) {
    std::cerr << "No estimate: " << error.what() << "\n";
    return 1;
  }
}
