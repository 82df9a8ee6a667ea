// Small sites for the tests to start from.
#pragma once

#include "testing.hpp"

using namespace fireloss;

// A sprinklered shed 10 m square.
inline Area shed(std::string name, std::int64_t x, Money value, std::int64_t rebuild_days) {
  return {.name = name,
          .outline = {{x, 0}, {x + 10'000, 0}, {x + 10'000, 10'000}, {x, 10'000}},
          .hazard = 0,
          .has_sprinklers = true,
          .building_value = value,
          .contents = {{"machines", 20}, {"goods", 3}},
          .rebuild_days = rebuild_days};
}

// The wall and the 7 m gap are both enough with sprinklers, and neither is without.
inline Site small_site() {
  return {.hazards = {{.name = "light", .unsprinklered = {10'000, 120}, .sprinklered = {5'000, 60}}},
          .areas = {shed("mill", 0, 1'000, 30), shed("store", 10'000, 2'000, 20),
                    shed("kiln", 27'000, 4'000, 10), shed("packing", 90'000, 500, 5)},
          .walls = {{"mill wall", {0}, {1}, 60}},
          .departments = {{"milling", {0}, 10}, {"packing", {3}, 2}},
          .links = {{.supplier = 0, .customer = 1, .stock = Stock{.days = 4, .area = 3}}}};
}

// The site in README.md's example.
inline Site mill_and_store() {
  Site site;
  site.hazards = {{"ordinary", {15'000, 120}, {8'000, 60}}};
  site.areas = {
      {"mill", {{0, 0}, {30'000, 0}, {30'000, 20'000}, {0, 20'000}}, 0, true, 500, {{"saws", 200}}, 90},
      {"store", {{40'000, 0}, {60'000, 0}, {60'000, 20'000}, {40'000, 20'000}}, 0, true, 300, {}, 60},
  };
  site.departments = {{.name = "milling", .areas = {0}, .daily_value = 2}};
  return site;
}

enum Works { press_a, press_b, assembly, firm };

// Twin presses, each in a shop of its own, and the assembly hall that these suppliers feed.
inline Site works(std::vector<Supplier> suppliers) {
  Site site = small_site();
  site.areas = {shed("shop A", 0, 77, 540), shed("shop B", 50'000, 77, 540), shed("hall", 100'000, 77, 100)};
  site.walls = {};
  site.departments = {{"press A", {0}, 5}, {"press B", {1}, 5}, {"assembly", {2}, 90}, {"firm", {}, 0}};
  site.links = {{.customer = assembly, .suppliers = suppliers}};
  return site;
}

// Three bays in a row, with this leak between the first two.
inline Site bakery(std::optional<Leak> leak) {
  const auto bay = [](std::int64_t x) {
    return std::vector<Point>{{x, 0}, {x + 30'000, 0}, {x + 30'000, 20'000}, {x, 20'000}};
  };

  return {.hazards = {{"ordinary", {15'000, 120}, {15'000, 120}}},
          .areas = {{"bake house", bay(0), 0, false, 500, {{"ovens", 200}}, 90},
                    {"store", bay(30'000), 0, false, 300, {{"flour", 1'000}}, 60},
                    {"dispatch", bay(60'000), 0, false, 100, {{"bread", 50}}, 30}},
          .walls = {{"oven wall", {0}, {1}, 240, leak}, {"store wall", {1}, {2}, 240}},
          .departments = {{"baking", {0}, 2}, {"packing", {1}, 3}},
          .links = {}};
}
