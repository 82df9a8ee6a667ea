// Makes each kind of mistake in every field of a survey, and tests what comes back.
#include <algorithm>
#include <map>
#include <random>

#include "testing.hpp"

using namespace fireloss;

// It has two of each part, so that a refusal can't name the right one by luck.
static Site sound_site() {
  return {.hazards = {{"light", {10'000, 120}, {5'000, 60}}, {"heavy", {20'000, 240}, {9'000, 90}}},
          .areas = {{"mill", {{1'000, 1'000}, {30'000, 9'000}, {1'000, 20'000}}, 0, true, 500,
                     {{"saws", 200}, {"logs", 40}}, 90},
                    {"store", {{45'000, 9'000}, {60'000, 1'000}, {60'000, 20'000}}, 1, true, 300,
                     {{"racks", 10}, {"planks", 70}}, 60}},
          .walls = {{"north wall", {0}, {1}, 90, Leak{25}}, {"south wall", {1}, {0}, 120, Leak{10}}},
          .departments = {{"milling", {0}, 2}, {"packing", {1, 0}, 3}},
          .links = {{0, 1, Stock{30, 1}}, {1, 0, Stock{5, 0}},
                    {.customer = 1, .stock = Stock{9, 0}, .suppliers = {{0, 100, 0}}}},
          .gap_margin_mm = 7'000};
}

enum class Kind { figure, position, coordinate, share, leak, name, left_out };

struct Part {
  std::string subject, name;
};

struct Number {
  Part part;
  Kind kind;
  std::int64_t *value;
};

struct Name {
  Part part;
  std::string *value;
};

// Points to all the numbers and names in a site. Each struct is taken apart by a binding, so a
// field that's added to one doesn't compile until it's listed here.
struct Fields {
  std::vector<Number> numbers;
  std::vector<Name> names;

  explicit Fields(Site &site) {
    auto &[hazards, areas, walls, departments, links, gap_margin_mm] = site;
    add_parts("hazard", hazards);
    add_parts("area", areas);
    add_parts("wall", walls);
    add_parts("department", departments);
    add_parts("link", links);
    part_ = {"the site", ""};
    add(Kind::figure, {&gap_margin_mm});
  }

 private:
  Part part_;

  template <class Item>
  void add_parts(const std::string &noun, std::vector<Item> &items) {
    for (std::size_t at = 0; at < items.size(); at++) {
      part_ = {noun + " " + std::to_string(at), ""};
      if constexpr (requires { items[at].name; }) part_.name = items[at].name;
      add(items[at]);
    }
  }

  void add(Kind kind, std::initializer_list<std::int64_t *> values) {
    for (std::int64_t *value : values) numbers.push_back({part_, kind, value});
  }

  void add(std::string &name) { names.push_back({part_, &name}); }

  void add(std::vector<Position> &positions) {
    for (Position &position : positions) add(Kind::position, {&position});
  }

  void add(Hazard &hazard) {
    auto &[name, unsprinklered, sprinklered] = hazard;
    add(name);
    for (Separation *separation : {&unsprinklered, &sprinklered}) {
      auto &[gap_mm, wall_minutes] = *separation;
      add(Kind::figure, {&gap_mm, &wall_minutes});
    }
  }

  void add(Area &area) {
    auto &[name, outline, hazard, has_sprinklers, building_value, contents, rebuild_days] = area;
    add(name);
    for (auto &[x, y] : outline) add(Kind::coordinate, {&x, &y});
    add(Kind::position, {&hazard});
    add(Kind::figure, {&building_value, &rebuild_days});
    for (auto &[item, value] : contents) {
      add(item);
      add(Kind::figure, {&value});
    }
  }

  void add(Wall &wall) {
    // A Wall's binding is its own, and leaves out `leak`, so its size shows if it gains a field.
    auto &[name, one_side, other_side, rating_minutes] = wall;
    static_assert(sizeof wall ==
                  sizeof name + sizeof one_side + sizeof other_side + sizeof rating_minutes + sizeof wall.leak);

    auto &[percent] = wall.leak.value();
    add(name);
    add(one_side);
    add(other_side);
    add(Kind::figure, {&rating_minutes.value()});
    add(Kind::leak, {&percent});
  }

  void add(Department &department) {
    auto &[name, areas, daily_value] = department;
    add(name);
    add(areas);
    add(Kind::figure, {&daily_value});
  }

  void add(Link &link) {
    // A Link's binding is its own, and leaves out `suppliers`, so its size shows if it gains a field.
    auto &[supplier, customer, stock] = link;
    static_assert(sizeof link == sizeof supplier + sizeof customer + sizeof stock + sizeof link.suppliers);

    auto &[days, area] = stock.value();
    if (link.suppliers.empty()) add(Kind::position, {&supplier});
    add(Kind::position, {&customer, &area});
    add(Kind::figure, {&days});
    for (auto &[department, share, lead_days] : link.suppliers) {
      add(Kind::position, {&department});
      add(Kind::share, {&share});
      add(Kind::figure, {&lead_days});
    }
  }
};

constexpr std::int64_t limit_mm = 1'000'000'000, largest_size = std::int64_t{1} << 56;

static const std::vector<std::int64_t> odd_numbers = {
    INT64_MIN, -limit_mm - 1, -limit_mm,    -300,         -1,               0,        1,
    2,         limit_mm,      limit_mm + 1, largest_size, largest_size + 1, INT64_MAX};

// Latin-1, UTF-16, a character that's cut off, one that's too long, a surrogate, and one too high.
static const std::vector<std::string> bad_names = {
    "S\xe4ge", {"S\0\xe4\0", 4}, "S\xc3", "\xc0\xaf", "\xed\xa0\x80", "\xf4\x90\x80\x80"};

static bool is_mistake(Kind kind, std::int64_t number) {
  if (kind == Kind::coordinate) return number < -limit_mm || number > limit_mm;
  if (kind == Kind::share || kind == Kind::leak) return number < 1 || number > 100;
  return number < 0 || (kind == Kind::position && number >= 2);
}

// Expects a refusal that names the part, with a fault that no other kind of mistake has had.
static void expect_refusal(const Site &site, const Part &part, Kind kind) {
  static std::map<fireloss_Fault, Kind> kinds;
  EXPECT(is_refused(site, part.subject, {part.name}));
  EXPECT(kinds.emplace(error_from<Refusal>(site).fault, kind).first->second == kind);
}

static void a_bad_number_is_placed_wherever_it_is() {
  Site site = sound_site();
  for (const auto &[part, kind, value] : Fields(site).numbers) {
    const std::int64_t sound = *value;
    for (const std::int64_t number : odd_numbers) {
      *value = number;
      if (is_mistake(kind, number)) expect_refusal(site, part, kind);
    }

    *value = sound;
  }

  estimate(site);
}

static void a_bad_name_is_placed_wherever_it_is() {
  Site site = sound_site();
  for (const auto &[part, value] : Fields(site).names) {
    const std::string sound = *value;
    for (const std::string &name : bad_names) {
      *value = name;
      expect_refusal(site, {part.subject, ""}, Kind::name);

      // The other names are ASCII, so any byte that isn't would be from the bad one.
      const std::string message = error_from<Refusal>(site).what();
      for (const unsigned char byte : message) EXPECT(byte < 128);
    }

    *value = sound;
  }

  estimate(site);
}

// The same parts, with each number as it would be if the caller left it out. An item of a list and
// a rating have no such value, so they're kept.
static Site with_numbers_left_out(Site site) {
  for (Hazard &hazard : site.hazards) hazard = {.name = hazard.name};
  for (Area &area : site.areas) {
    area = {.name = area.name,
            .outline = std::vector<Point>(area.outline.size()),
            .contents = std::vector<Contents>(area.contents.size())};
  }

  for (Wall &wall : site.walls) wall.leak = Leak{};
  for (Department &department : site.departments) {
    department = {.name = department.name, .areas = department.areas};
  }

  for (Link &link : site.links) {
    link = {.stock = Stock{}, .suppliers = std::vector<Supplier>(link.suppliers.size())};
  }

  site.gap_margin_mm = Site{}.gap_margin_mm;
  return site;
}

static bool is_no_lower(const Site &site, const Site &other) {
  const Estimate a = estimate(site), b = estimate(other);
  return a.sprinklers_working[0].loss.total >= b.sprinklers_working[0].loss.total &&
         a.sprinklers_failed[0].loss.total >= b.sprinklers_failed[0].loss.total;
}

static void a_number_that_is_left_out_is_refused_or_harmless() {
  Site blank = with_numbers_left_out(sound_site());
  const std::vector<Number> blanks = Fields(blank).numbers;
  for (std::size_t at = 0; at < blanks.size(); at++) {
    Site site = sound_site();
    const auto [part, kind, value] = Fields(site).numbers[at];
    if (*value == *blanks[at].value) continue;

    *value = *blanks[at].value;
    const auto is_its_stock = [days = value](const Link &link) { return days == &link.stock->days; };
    if (value == &site.gap_margin_mm || std::ranges::any_of(site.links, is_its_stock)) {
      EXPECT(*value == 0 && is_no_lower(site, sound_site()));
    } else {
      expect_refusal(site, part, kind == Kind::position ? kind : Kind::left_out);
    }
  }
}

// A caller may add up a figure without starting it at 0, or change the unit of one that it forgot.
static void arithmetic_does_not_hide_a_figure_that_was_left_out() {
  std::vector<Site> sites(4, sound_site());
  const Money left_out = Area{}.building_value;
  sites[0].areas[1].building_value = left_out + 500;
  sites[1].areas[1].building_value = left_out + 100'000'000'000'000;
  sites[2].areas[1].building_value = left_out * 1'000;
  sites[3].areas[1].building_value = left_out / 1'000'000;
  for (const Site &site : sites) EXPECT(is_refused(site, "area 1", {"building value"}));
}

static void no_mix_of_odd_values_stops_a_call() {
  std::mt19937 random(1);
  const auto any_of = [&](const auto &items) { return items[random() % items.size()]; };
  for (int run = 0; run < 20'000; run++) {
    Site site = sound_site();
    const Fields fields(site);
    for (int change = 0; change <= run % 4; change++) {
      *any_of(fields.numbers).value = any_of(odd_numbers);
    }

    if (run % 25 == 0) *any_of(fields.names).value = any_of(bad_names);
    try {
      estimate(site);
    } catch (const Refusal &refusal) {
      EXPECT(std::string(refusal.what()).starts_with(text_of(refusal.subject) + " "));
    }
  }
}

int main() {
  a_bad_number_is_placed_wherever_it_is();
  a_bad_name_is_placed_wherever_it_is();
  a_number_that_is_left_out_is_refused_or_harmless();
  arithmetic_does_not_hide_a_figure_that_was_left_out();
  no_mix_of_odd_values_stops_a_call();
}
