# fireloss

An insurer's surveyor has to estimate the worst plausible fire at a factory. This library does the sums
for a survey program in C++20. You give it the buildings, walls, contents and production links, and the
insurer's safe distances. It works out which areas could burn together, and itemizes the property and
production that each fire would cost, with sprinklers working and with them failed. It ranks those fires,
and prices the gaps and walls that matter. Drawings and reports stay with your program.

## Build it, and make an estimate
The library is written in Stet, so you need `stet`, as well as compilers for C and C++20. Run these
commands in this folder to prove, test and build it:

```sh
stet release fireloss.stet --lib c -o out
(cd out && cc -O2 -c fireloss_rt.c fireloss_try.c && ar rs libfireloss.a fireloss_rt.o fireloss_try.o)
```

This program, [hosts/cpp/mill.cpp](hosts/cpp/mill.cpp), surveys a mill and a store that stand 10 m apart.

```cpp
#include <iostream>

#include "fireloss.hpp"

int main() {
  fireloss::Site site;

  // The gap in millimeters and the wall in minutes that stop a fire, without sprinklers and with.
  site.hazards = {{"ordinary", {15'000, 120}, {8'000, 60}}};

  // Name, outline, hazard, sprinklers, building value, contents and days to rebuild.
  site.areas = {
      {"mill", {{0, 0}, {30'000, 0}, {30'000, 20'000}, {0, 20'000}}, 0, true, 500, {{"saws", 200}}, 90},
      {"store", {{40'000, 0}, {60'000, 0}, {60'000, 20'000}, {40'000, 20'000}}, 0, true, 300, {}, 60},
  };
  site.departments = {{.name = "milling", .areas = {0}, .daily_value = 2}};

  const fireloss::Estimate found = fireloss::estimate(site);
  const fireloss::Scenario &worst = found.sprinklers_failed[0];
  std::cout << "With sprinklers working, the worst fire costs " << found.sprinklers_working[0].loss.total << ".\n";
  std::cout << "With sprinklers failed, it costs " << worst.loss.total << ":\n";
  for (const fireloss::PropertyLoss &item : worst.loss.property) {
    std::cout << "  " << item.building + item.contents << " for the " << site.areas[item.area].name << "\n";
  }

  for (const fireloss::ProductionLoss &item : worst.loss.production) {
    std::cout << "  " << item.amount << " for " << item.days << " days of "
              << site.departments[item.department].name << "\n";
  }

  for (const fireloss::GapFinding &gap : worst.breached.gaps) {
    std::cout << "If the gap of " << gap.gap_mm << " mm were " << gap.safe_mm << ", it would cost "
              << gap.loss_if_changed << ".\n";
  }
}
```

Build it and run it, as you would a program of your own:

```sh
c++ -std=c++20 -O2 -Iout -Ihosts/cpp hosts/cpp/mill.cpp out/libfireloss.a -pthread -o out/mill
out/mill
```

```text
With sprinklers working, the worst fire costs 880.
With sprinklers failed, it costs 1180:
  700 for the mill
  300 for the store
  180 for 90 days of milling
If the gap of 10000 mm were 15000, it would cost 880.
```

The gap is safe while the sprinklers work, so the mill burns alone. When they fail, the store burns too.
[demo.cpp](hosts/cpp/demo.cpp) is a larger example, which you can build in the same way. It surveys a
furniture factory, and prints [this report](hosts/cpp/demo.txt).

### What goes in
[fireloss.hpp](hosts/cpp/fireloss.hpp) has the structs. Parts refer to each other by their positions in
these lists, counted from 0. Amounts are whole numbers in one unit of your choice. Ratings are minutes.
Gaps and coordinates are millimeters, within 1,000 km of an origin of your choice.

| In a `Site` | What it says |
|-|-|
| `hazards` | The insurer's table: for each class, the safe gap and the wall rating that's needed, with and without sprinklers |
| `areas` | Buildings, or parts of them, that burn as a whole. Floors are areas whose outlines overlap |
| `walls` | The areas on each side of a wall or floor, its rating if that's known, and its leak if it lets smoke through |
| `departments` | The areas that each works in, and its own share of a day's gross profit. An outside firm has no areas |
| `links` | Which department needs goods from which suppliers, and the days of stock between them |
| `gap_margin_mm` | How little a safe gap must have to spare for it to be reported |

Give every figure, even one that's 0, as a yard's building value is. A sum has to start from a 0 that
you wrote. You may only leave out what can't lower a loss: `has_sprinklers`, a wall's rating, a link's
stock, a stock's days (0) and `gap_margin_mm` (0). An area may have no contents, a department no
areas, and a wall no leak.

### What comes out
An `Estimate` has two lists of scenarios, `sprinklers_working` and `sprinklers_failed`, each with the worst
first. A `Scenario` is one fire.

| In a `Scenario` | What it says |
|-|-|
| `areas` | The areas that burn together |
| `loss.property` | An item for each area that burns or that smoke reaches, with the `area`, and what's lost of its `building` and its `contents` |
| `loss.production` | An item for each department that loses any output, with the `department`, its `days`, the `amount`, the `periods` of lost output, and any supplier that it `waits_for` |
| `loss.total` | The sum of `loss.property_total` and `loss.production_total` |
| `breached` | The gaps and walls that the fire passes |
| `holding` | The walls and barely safe gaps that stop it |

`breached` and `holding` each have a list of `gaps` and a list of `walls`. These are the *findings*, and
each list begins with the one whose change would make the most difference.

| In a finding | What it says |
|-|-|
| A gap's `first` and `second` | The areas on its two sides |
| A gap's `gap_mm` and `safe_mm` | How wide it is, and how wide it has to be |
| A wall's `wall` | Its position in the site's `walls` |
| A wall's `needed_minutes` | The rating that it takes to stop this fire there |
| `loss_if_changed` | Its price. In `breached`, that's the worst loss that would be left among these areas if this one alone were made safe. In `holding`, it's the loss if this one failed |

A mistake in the survey throws a `fireloss::Refusal`, which says where it is (see [Refusals](#refusals)).
`fireloss::Stopped` means a bug in the library. The library keeps no state, so threads can call it at once.

## What's proved, and what's tested
The proofs begin once the C++ header has handed the survey over. The header notices which figures were
left out, and copies the survey in and the answer out. All of that is only tested.

These are proved of every estimate that the library returns:

- It uses the survey's values unchanged, and none of them is one that the header found to be left out.
- Each area burns in exactly one scenario, and its value is counted there once. No area has two items in
  any scenario, or loses more than it's worth. The items sum to the total.
- A loss has an item for each area that burns or that smoke reaches, and each department that loses
  output, even one that's worth 0, and for nothing else. Property items are in the order of their areas.
- An unburned area loses none of its building. If leaking walls have it on one side and a burned area on
  the other, it loses the highest of their percents of its contents, rounded up. Smoke costs no output.
- A scenario has just the areas that its fire can reach, by the outlines, the walls and the insurer's
  table. The distances behind that are exact, from any point of one outline to any point of another.
- Two areas that are too close burn together if a wall between them has no known rating. Two that
  touch and have no rated wall between them burn together whatever the table says.
- Raising a wall's rating, rating a wall that had none, or lowering or sealing a leak never raises the
  loss from a fire in any area, or the worst loss. That's for a wall that's already in the survey.
  Listing another wall, or naming more areas on one, can raise a loss.
- Marking a wall as leaking, or raising its percent, never lowers a fire's loss.
- Adding a supplier to a link, raising a share or shortening a lead time never raises a fire's loss.
- A fire never costs more with the sprinklers working than with them failed.
- On every day, each department has the highest output that the four rules under [Output](#output) allow.
- Each of a department's periods has some days and loses something, but less than the one before it. Its
  item's days are the sum of its periods', and its amount is their exact value, rounded up once.
- `waits_for` names a supplier just when a department's lost output outlasts its own damage. On the last
  short day, allowing for stock, that supplier has started and has lost output, and its link is short.
  Departments never wait for each other in a circle.
- The worst scenario is first, and equal ones are in the order of their first areas. The `breached`
  lists have the lowest `loss_if_changed` first, and the `holding` lists the highest.

It's also proved that a survey is refused just when it has one of the mistakes under
[Refusals](#refusals). For two kinds of mistake, finding them is only tested: a figure that's left out,
and an outline that crosses itself or encloses nothing. A figure that's found to be left out, a negative
amount, a percent or a coordinate that's out of range, or a name that isn't UTF-8 always gives a
`Refusal` and never `Stopped`. The refusal's subject is a part that has a bad value.

The proofs stop at these, which are only tested:

| What | Tested against |
|-|-|
| Whether an outline crosses itself or encloses nothing | Examples, and for crossings a slow model that pulls small outlines apart |
| That one outline is inside another. The proofs define that by counting windings around its first corner, as the code does | A model that measures slanted, hollow and nested shapes in another way |
| What the `breached` and `holding` lists hold, their prices, and their order where prices are equal | A model that changes each gap and wall in turn, on generated sites |
| Which supplier is named, if several fit | Examples, and for links with one supplier, the answers to 20,000 surveys from before supply could be shared |
| A refusal's fault and message, and its subject for any other mistake, such as a position past the end of its list | Examples, and each kind of bad value in every field of one site |
| That floors which are recorded as [Floors](#floors) says get the building's own losses and prices | That section's function, on generated stacks and rows, against a model in which a fire passes one slab at a time |
| The C++ header, and how long a call takes | The programs in hosts/cpp |

The losses on generated sites are also compared with a model that works out smoke, and every day by the
four rules, and where no supply is shared, with one that runs the factory and uses up real stock.

The proofs are about calls that return or refuse. Indexes and sums are checked at run time, and that
none of those checks fails is only tested, with surveys at the limits of their numbers among others.

To check all of this, run `stet prove --thorough` and then `stet test --thorough --scripts`. The scripts
are test/hosts.sh, which runs the C++ tests and this page's example, and test/times.sh, which times
large sites.

## The rules in detail
[NOTES.md](NOTES.md) has the rules that must always hold, and some finer points.

### Spread
A fire passes between two areas that are nearer than the safe gap of either, unless there's a wall
between them with the rating that both need. A wall only protects the areas that it names, so name all
that are near it, including those that just meet at a corner. If several walls name the same two areas,
the weakest decides. Draw a conveyor bridge or a tunnel as a thin area.

### Floors
Record floors, and other walls that stand one behind another, in this way. On each slab, name only the
floor just below it and the floor just above. Floors that are further apart still overlap, so part them
by a *stand-in*: an entry in `walls` that never fails and has no leak. A fire then has to pass each slab
in turn, and a slab's price is the loss that comes of changing its rating alone and estimating again.
Stand-ins aren't real walls. They're never breached, but they're listed as holding, so copy this
function, which adds them for any number of floors and takes them out of the findings.

```cpp
// A building's floors from the bottom up, or a row's units from one end, each with its areas.
using Floors = std::vector<std::vector<fireloss::Position>>;

fireloss::Estimate estimate_with_floors(fireloss::Site site, const std::vector<Floors> &buildings) {
  const fireloss::Position first_stand_in = std::ssize(site.walls);
  for (const Floors &floors : buildings) {
    std::vector<fireloss::Position> further_down;
    for (std::size_t at = 2; at < floors.size(); at++) {
      further_down.insert(further_down.end(), floors[at - 2].begin(), floors[at - 2].end());
      site.walls.push_back({"stand-in", further_down, floors[at], INT64_MAX});
    }
  }

  fireloss::Estimate found = fireloss::estimate(site);
  for (auto *fires : {&found.sprinklers_working, &found.sprinklers_failed}) {
    for (fireloss::Scenario &fire : *fires) {
      std::erase_if(fire.holding.walls, [&](const auto &held) { return held.wall >= first_stand_in; });
    }
  }

  return found;
}
```

```cpp
site.walls = {{"lower slab", {bottom}, {middle}, 60}, {"upper slab", {middle}, {top}, 30}};
const fireloss::Estimate found = estimate_with_floors(site, {{{bottom}, {middle}, {top}}});
```

If each floor is worth 1,000 and needs 120 minutes, all three burn, and either slab's repair is priced at
2,000. These limits are left:

- A stand-in says that a fire can't skip a floor. Where it can, by a shaft, an atrium or an overhang, list
  that way as another wall between those two areas, with its own rating or none.
- A slab only needs the rating of the two floors beside it, even if one beyond them is more demanding.
- Two walls need an area between them. Draw the space inside a double wall as a thin area that's worth 0,
  with the hazard and sprinklers of the more demanding side, and treat it as a floor. It may be listed as a
  fire of its own, which you can ignore.
- Smoke passes one wall, and never two. If both halves of a double wall leak, the far side's spoiled contents
  are missed, unless you give the stand-in between the two sides a leak.

### Smoke
A wall that lets smoke through its doors or ducts has a `leak`, with a whole `percent` from 1 to 100.
When a fire burns any area on one side, each unburned area on the other side loses that percent of all
its contents together, rounded up. That works both ways, whatever the wall's rating, the distance or the
sprinklers. If smoke reaches an area through several walls, the highest percent decides. Smoke stops no
department, takes no days off a stock, and goes no further.

```cpp
// Name, the areas on each side, rating and leak.
site.walls = {{"oven wall", {bake_house}, {store}, 240, fireloss::Leak{.percent = 25}}};
```

If the store holds 1,000, a fire in the bake house costs 250 more. Write `Leak` out, since C++ reads a
bare `{}` there as no leak.

### Shared supply
A link such as `{supplier, customer, stock}` has one regular supplier, who meets all of the customer's
need. Where several make the same goods, leave `supplier` out, and list them in `suppliers`. Each has a
`share`, the whole percent of the need that it can meet at full output, and `lead_days`, the days after
the fire until it starts to deliver. That's 0 for a regular supplier. The regular shares have to total at
least 100, and any more is spare capacity. Stock belongs to the whole link.

```cpp
// Department, share and lead time. Twin presses each feed half of the line, and a firm could help.
site.links = {{.customer = assembly,
               .stock = fireloss::Stock{.days = 30, .area = hall},
               .suppliers = {{press_a, 50, 0}, {press_b, 50, 0}, {firm, 30, 90}}}};
```

If a fire stops press A for 540 days, assembly loses 50% for 60 days, and then 20% for 450.

### Output
A department's output is a whole percent, for each day from the fire.

1. A department's output is 0 until its burned areas are rebuilt. After that it's the least that any
   link to it delivers, or 100 if there's none.
2. A link delivers the sum of share times output, over the suppliers that have started. That's
   rounded down to a whole percent, and is 100 at most.
3. Unburned stock takes its days off the start of the link's shortage. With 30 days of stock, a link
   delivers on each day what it otherwise would 30 days later.
4. Where links form a loop, the outputs are the highest that keep these rules.

The rules are cautious in two places. Stock lasts no longer in a slight shortage than in a full
stoppage. And a loop can feed a shortage back until everything in it stops: if a department gets 1% of
its need from a burned shop, and 99% from one of its own customers, both stop altogether.

If only a part of a department depends on a supplier, make that part a department. If a supplier stops
when its customer does, add a link the other way.

### Reading the items
A property item is for smoke if its area isn't among the scenario's `areas`. Its `building` is then 0,
and its `contents` is what's spoiled, which may be 0 too. Totals, rankings and the prices of gaps and
walls all include smoke. A wall that's tried as made safe, or as failed, leaks just as it did.

A department's item lists its `periods` in order of time, each with its `days` and its `percent_lost`.
A plain stoppage is one period at 100. The item's `days` are their sum, and its `amount` is the daily
value times the days' worth of output lost, rounded up once. It `waits_for` nobody if its own damage
lasts all its days, and otherwise for a supplier whose lost output causes its last short day.

### Refusals
A `Refusal`'s `subject` is the part that has the mistake, and `what()` is a message such as "area 1 (store)
has a negative figure: its building value". Its `fault` is the kind of mistake, and these are all of them:

| `fireloss_Fault_…` | The mistake |
|-|-|
| `figure_left_out` | A building value, a value of contents, a daily value, the days to rebuild, a share, a lead time, a leak's percent, or an x or a y that's left out. A link with a `supplier` as well as `suppliers` has left out the first one's share |
| `negative_figure` | A negative amount, number of days, gap, margin or rating |
| `unknown_hazard`, `unknown_area`, `unknown_department` | A position that's left out, negative or too large |
| `name_not_utf8` | A name that isn't UTF-8 |
| `no_separation` | A hazard's safe gap or rating that's 0 |
| `wrong_unit` | A hazard's safe gap that's from 1 to 999, or its rating that's from 1 to 9, since insurers print meters and hours |
| `sprinklers_need_more` | A hazard whose gap or rating is higher with sprinklers than without |
| `coordinate_too_far` | An x or a y that's more than 1,000 km from the origin |
| `outline_crosses_itself` | An outline that crosses itself. [NOTES.md](NOTES.md) says just what counts |
| `outline_is_flat` | An outline that encloses nothing |
| `empty_side` | A wall with no area on one of its sides |
| `area_on_both_sides` | A wall with the same area on both sides |
| `leak_out_of_range` | A leak's percent that isn't from 1 to 100 |
| `share_out_of_range` | A share that isn't from 1 to 100 |
| `too_little_supply` | A link whose regular shares total less than 100 |
| `supplier_listed_twice` | A link that lists a supplier twice |
| `supplies_itself` | A link whose customer is one of several suppliers |
| `no_fire_reaches` | A department that has a daily value above 0 and no areas, and is the customer of no link |
| `no_areas` | A site with no areas |
| `too_valuable` | A site whose property, plus all its production for the longest rebuild, wouldn't fit in a signed 64-bit number |

A hazard is checked even if no area has it. Give an outside supplier a daily value of 0. A department that's
any link's customer needs no areas, even if no fire can cost it anything.

## Limits
### Slips that aren't noticed
- A left-out figure may be accepted if you add 10^15 to it, scale it until it overflows, subtract it from
  something, or take the larger of it and 1.
- A wall that's taken apart by a structured binding and rebuilt loses its leak, since the binding only has
  its first four fields.
- A wrong unit is only noticed in a hazard, and only if the figure is too small. A gap in centimeters that
  still comes to 1,000 is accepted, and so is a slip in an outline, a wall's own rating or the margin.
- Forgotten areas aren't noticed in a department that's a link's customer, or that lists some of its areas.
- A zero byte in a name is accepted, but cuts a refusal's message short.

### Time and memory
Time and memory grow with about the square of a site's size, and not with the number of days. On a
grid of bays with a department in each, 100 areas took 0.004 s, 1,000 took 0.3 s, and 5,000 took up to
10 s and 3.2 GB. A block of 3,000 rooms on 30 floors took 1 to 2 s, with or without slabs. A leak in every
wall takes up to three times as long as none. These can take longer:

- A loop of shared links can multiply the time by up to 100, since its output may fall a percent at a time.
- Shared supply can be costly with no loop. 2,000 departments with five suppliers each and some stock took
  15 s and 4.5 GB.
- Outlines of many corners can be slow. A round tower of 100 floors and 1,000 corners took 28 s, or 0.2 s
  when begun at another corner.
- Each gap that's reported is priced, so keep `gap_margin_mm` to a few meters. With a margin that takes in
  the whole site, time grows with the cube.
- Time also grows with the cube if there are hundreds of walls that each name much of the site, and more
  so if they leak. 3,000 rooms on 120 floors took 8 s with each slab naming every room, and 2 s when
  recorded with stand-ins. A row of 2,000 units took 3 s with each wall naming every unit, and 10 s with
  them all leaking. So name only the areas that are near a wall, and don't give every stand-in a leak.
- Each area that smoke reaches has to be priced, in each fire and finding. Where one wall let each of 1,500
  fires spoil 1,500 areas, its leak took three to four times as long as none.
