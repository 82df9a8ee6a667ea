#include <iostream>

#include "fireloss.hpp"

int main() {
  fireloss::Site site;

  // The gap in millimeters and the wall in minutes that stop a fire, without sprinklers and with.
  site.hazards = {{"ordinary", {15'000, 120}, {8'000, 60}}};

  // Name, outline, hazard, sprinklers, building value, contents and days to rebuild.
  site.areas = {
      {"mill", {{0, 0}, {30'000, 0}, {30'000, 20'000}, {0, 20'000}}, 0, true, 500, {{"saws", 200}}, 90},
      {"store", {{40'000, 0}, {60'000, 0}, {60'000, 20'000}, {40'000, 20'000}}, 0, true, 300, {}, 60},
  };
  site.departments = {{.name = "milling", .areas = {0}, .daily_value = 2}};

  const fireloss::Estimate found = fireloss::estimate(site);
  const fireloss::Scenario &worst = found.sprinklers_failed[0];
  std::cout << "With sprinklers working, the worst fire costs " << found.sprinklers_working[0].loss.total << ".\n";
  std::cout << "With sprinklers failed, it costs " << worst.loss.total << ":\n";
  for (const fireloss::PropertyLoss &item : worst.loss.property) {
    std::cout << "  " << item.building + item.contents << " for the " << site.areas[item.area].name << "\n";
  }

  for (const fireloss::ProductionLoss &item : worst.loss.production) {
    std::cout << "  " << item.amount << " for " << item.days << " days of "
              << site.departments[item.department].name << "\n";
  }

  for (const fireloss::GapFinding &gap : worst.breached.gaps) {
    std::cout << "If the gap of " << gap.gap_mm << " mm were " << gap.safe_mm << ", it would cost "
              << gap.loss_if_changed << ".\n";
  }
}
