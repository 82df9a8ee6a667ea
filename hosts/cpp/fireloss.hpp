// The library as C++20 sees it: values that own their contents, and exceptions for failures.
// survey.stet says what each field of a Site means, and the generated fireloss.h covers an Estimate.
#pragma once

#include <concepts>
#include <cstddef>
#include <cstdint>
#include <memory>
#include <new>
#include <optional>
#include <span>
#include <stdexcept>
#include <string>
#include <tuple>
#include <utility>
#include <vector>

// The C structs would otherwise be hidden, and GCC would warn about each class that holds one.
#ifndef STET_HIDES_NOTHING
#define STET_HIDES_NOTHING
#endif
#include "fireloss.h"

namespace fireloss {

using Position = std::int64_t;  // In one of the Site's lists, counted from 0.
using Money = std::int64_t;
using Separation = fireloss_Separation;

// What a position is until it's given. The library refuses it, so that a field that was forgotten
// can't mean the first in its list.
inline constexpr Position not_given = -1;

namespace detail {

// What a figure is until it's given. No surveyor would write it, even as a coordinate. It's far from
// both 0 and the end of the range, so that most arithmetic leaves a figure that's still refused. Some
// doesn't, such as adding 10^15 or scaling it until it overflows: see "Limits" in README.md.
inline constexpr std::int64_t no_figure = -987'654'321'987'654;

}  // namespace detail

struct Point {
  std::int64_t x = detail::no_figure;
  std::int64_t y = detail::no_figure;
};

struct Hazard {
  std::string name;
  Separation unsprinklered{};
  Separation sprinklered{};
};

struct Contents {
  std::string name;
  Money value = detail::no_figure;
};

struct Area {
  std::string name;
  std::vector<Point> outline;
  Position hazard = not_given;
  bool has_sprinklers = false;
  Money building_value = detail::no_figure;
  std::vector<Contents> contents;
  std::int64_t rebuild_days = detail::no_figure;
};

// Smoke that gets through a wall, and the percent of the contents beyond it that it spoils.
struct Leak {
  std::int64_t percent = detail::no_figure;
};

struct Wall {
  std::string name;
  std::vector<Position> one_side;
  std::vector<Position> other_side;
  std::optional<std::int64_t> rating_minutes;
  std::optional<Leak> leak = {};
};

struct Department {
  std::string name;
  std::vector<Position> areas;
  Money daily_value = detail::no_figure;
};

struct Stock {
  std::int64_t days = 0;
  Position area = not_given;
};

struct Supplier {
  Position department = not_given;
  std::int64_t share = detail::no_figure;
  std::int64_t lead_days = detail::no_figure;
};

// Give either one `supplier`, who is regular and has a share of 100, or a list of `suppliers`.
struct Link {
  Position supplier = not_given;
  Position customer = not_given;
  std::optional<Stock> stock = {};
  std::vector<Supplier> suppliers = {};
};

struct Site {
  std::vector<Hazard> hazards;
  std::vector<Area> areas;
  std::vector<Wall> walls;
  std::vector<Department> departments;
  std::vector<Link> links;
  std::int64_t gap_margin_mm = 0;
};

using PropertyLoss = fireloss_PropertyLoss;
using Period = fireloss_Period;

struct ProductionLoss {
  Position department;
  std::int64_t days;
  std::optional<Position> waits_for;
  Money amount;
  std::vector<Period> periods = {};
};

struct Loss {
  std::vector<PropertyLoss> property;
  std::vector<ProductionLoss> production;
  Money property_total;
  Money production_total;
  Money total;
};

using GapFinding = fireloss_GapFinding;
using WallFinding = fireloss_WallFinding;

struct Findings {
  std::vector<GapFinding> gaps;
  std::vector<WallFinding> walls;
};

struct Scenario {
  std::vector<Position> areas;
  Loss loss;
  Findings breached;
  Findings holding;
};

struct Estimate {
  std::vector<Scenario> sprinklers_working;
  std::vector<Scenario> sprinklers_failed;
};

// A mistake in the survey. `what()` describes it, and names the part that has it.
struct Refusal : std::invalid_argument {
  fireloss_Fault fault;
  fireloss_Subject subject;

  explicit Refusal(const fireloss_Refusal &refusal)
      : std::invalid_argument(std::string(refusal.message.data, refusal.message.size)),
        fault(refusal.fault),
        subject(refusal.subject) {}
};

// A bug in the library stopped the call, and `what()` says where. No mistake in a survey does that.
struct Stopped : std::runtime_error {
  using std::runtime_error::runtime_error;
};

namespace detail {

// Presents a Site as the C structs, which point into it and into this object. A capacity of 0 tells
// the library that it only borrows them, so it never writes through the pointers.
class Lender {
 public:
  fireloss_Site lend(const Site &site) {
    return {.hazards = list<fireloss_HazardList>(site.hazards),
            .areas = list<fireloss_AreaList>(site.areas),
            .walls = list<fireloss_WallList>(site.walls),
            .departments = list<fireloss_DepartmentList>(site.departments),
            .links = list<fireloss_LinkList>(site.links),
            .gap_margin_mm = site.gap_margin_mm};
  }

 private:
  std::vector<std::shared_ptr<void>> kept_;

  template <class List, class Item>
  List list(const std::vector<Item> &items) {
    auto lent = std::make_shared<std::vector<decltype(lend(items[0]))>>();
    for (const Item &item : items) lent->push_back(lend(item));
    kept_.push_back(lent);
    return {lent->data(), lent->size(), 0};
  }

  static fireloss_IntOrNone figure(std::int64_t value) { return {value != no_figure, value}; }

  Position lend(Position position) { return position; }
  fireloss_Corner lend(Point point) { return {.x = figure(point.x), .y = figure(point.y)}; }

  fireloss_U8List lend(const std::string &name) {
    return {reinterpret_cast<std::uint8_t *>(const_cast<char *>(name.data())), name.size(), 0};
  }

  fireloss_Hazard lend(const Hazard &hazard) {
    return {.name = lend(hazard.name),
            .unsprinklered = hazard.unsprinklered,
            .sprinklered = hazard.sprinklered};
  }

  fireloss_Contents lend(const Contents &contents) {
    return {.name = lend(contents.name), .value = figure(contents.value)};
  }

  fireloss_Area lend(const Area &area) {
    return {.name = lend(area.name),
            .outline = list<fireloss_CornerList>(area.outline),
            .hazard = area.hazard,
            .has_sprinklers = area.has_sprinklers,
            .building_value = figure(area.building_value),
            .contents = list<fireloss_ContentsList>(area.contents),
            .rebuild_days = figure(area.rebuild_days)};
  }

  fireloss_Leak lend(const Leak &leak) { return {.percent = figure(leak.percent)}; }

  fireloss_Wall lend(const Wall &wall) {
    return {.name = lend(wall.name),
            .one_side = list<fireloss_IntList>(wall.one_side),
            .other_side = list<fireloss_IntList>(wall.other_side),
            .rating_minutes = {wall.rating_minutes.has_value(), wall.rating_minutes.value_or(0)},
            .leak = {wall.leak.has_value(), wall.leak ? lend(*wall.leak) : fireloss_Leak{}}};
  }

  fireloss_Department lend(const Department &department) {
    return {.name = lend(department.name),
            .areas = list<fireloss_IntList>(department.areas),
            .daily_value = figure(department.daily_value)};
  }

  fireloss_Stock lend(const Stock &stock) { return {.days = stock.days, .area = stock.area}; }

  fireloss_Supplier lend(const Supplier &supplier) {
    return {.department = supplier.department,
            .share = figure(supplier.share),
            .lead_days = figure(supplier.lead_days)};
  }

  fireloss_Link lend(const Link &link) {
    return {.supplier = {link.supplier != not_given, link.supplier},
            .customer = link.customer,
            .stock = {link.stock.has_value(), link.stock ? lend(*link.stock) : fireloss_Stock{}},
            .suppliers = list<fireloss_SupplierList>(link.suppliers)};
  }
};

// Copies the library's answer out of its heap.
struct Copier {
  template <class List>
  static auto list(const List &items) {
    std::vector<decltype(copy(items.data[0]))> copies;
    copies.reserve(items.size);
    for (const auto &item : std::span(items.data, items.size)) copies.push_back(copy(item));
    return copies;
  }

  static Position copy(Position position) { return position; }
  static PropertyLoss copy(const PropertyLoss &item) { return item; }
  static Period copy(const Period &period) { return period; }
  static GapFinding copy(const GapFinding &gap) { return gap; }
  static WallFinding copy(const WallFinding &wall) { return wall; }

  static ProductionLoss copy(const fireloss_ProductionLoss &item) {
    ProductionLoss copied{item.department, item.days, std::nullopt, item.amount, list(item.periods)};
    if (item.waits_for.is_some) copied.waits_for = item.waits_for.value;
    return copied;
  }

  static Loss copy(const fireloss_Loss &loss) {
    return {list(loss.property), list(loss.production), loss.property_total, loss.production_total,
            loss.total};
  }

  static Findings copy(const fireloss_Findings &found) {
    return {list(found.gaps), list(found.walls)};
  }

  static Scenario copy(const fireloss_Scenario &scenario) {
    return {list(scenario.areas), copy(scenario.loss), copy(scenario.breached),
            copy(scenario.holding)};
  }

  static Estimate copy(const fireloss_Estimate &estimate) {
    return {list(estimate.sprinklers_working), list(estimate.sprinklers_failed)};
  }
};

}  // namespace detail

// Works out every fire that the site could have. It keeps no state, so threads can call it at once.
// It throws Refusal, Stopped or std::bad_alloc.
inline Estimate estimate(const Site &site) {
  detail::Lender lender;
  const fireloss_Site lent = lender.lend(site);

  fireloss_Heap heap{};
  const std::unique_ptr<fireloss_Heap, void (*)(fireloss_Heap *)> frees_heap(
      &heap, [](fireloss_Heap *used) { fireloss_free_heap(used); });

  fireloss_EstimateOrRefusal answer;
  switch (fireloss_try_estimate_survey(&heap, &lent, &answer)) {
    case fireloss_RETURNED: break;
    case fireloss_OUT_OF_MEMORY: throw std::bad_alloc();
    default: throw Stopped(fireloss_stopped());
  }

  if (answer.kind == fireloss_EstimateOrRefusal_failed) throw Refusal(answer.failed);
  return detail::Copier::copy(answer.ok);
}

}  // namespace fireloss

// A caller may know a Point by a C name, as it may a Separation.
using fireloss_Point = fireloss::Point;

// The rest keeps old calling code working. Three structs have each gained a last field, which a
// structured binding leaves out, as in `auto [supplier, customer, stock] = link`.
namespace fireloss {
namespace detail {

template <class Struct>
inline constexpr std::nullptr_t bound_fields{};

template <>
inline constexpr std::tuple bound_fields<Wall>{&Wall::name, &Wall::one_side, &Wall::other_side,
                                               &Wall::rating_minutes};

template <>
inline constexpr std::tuple bound_fields<Link>{&Link::supplier, &Link::customer, &Link::stock};

template <>
inline constexpr std::tuple bound_fields<ProductionLoss>{
    &ProductionLoss::department, &ProductionLoss::days, &ProductionLoss::waits_for,
    &ProductionLoss::amount};

template <class Struct>
concept HasOwnBinding = !std::same_as<decltype(bound_fields<Struct>), const std::nullptr_t>;

}  // namespace detail

template <std::size_t at, class Self, detail::HasOwnBinding Struct = std::remove_cvref_t<Self>>
auto &&get(Self &&self) {
  return std::forward<Self>(self).*std::get<at>(detail::bound_fields<Struct>);
}

}  // namespace fireloss

template <fireloss::detail::HasOwnBinding Struct>
struct std::tuple_size<Struct> : std::tuple_size<decltype(fireloss::detail::bound_fields<Struct>)> {};

template <std::size_t at, fireloss::detail::HasOwnBinding Struct>
struct std::tuple_element<at, Struct> {
  using type = std::remove_reference_t<decltype(fireloss::get<at>(std::declval<Struct>()))>;
};
