# Reviews

## 2027-01-07, a second look (3907855)
Three more bugs, all of time, and no wrong amount. The code is the same as in the review below, so its
bugs stand too. All were seen from C++, with the library from `stet release --lib c`, built as README.md
says. Times varied by up to a half between runs.

### What was tried, and was right
- 30,000 sites of up to 40 slanted areas, each against itself reordered, mirrored, moved 999 km, and
  with corners, links and the areas on a wall repeated. 63,000 of their prices agreed with making the
  change and estimating again.
- 3,000,000 small outlines, a third of them with courtyards. None was judged differently when it was
  reversed, mirrored, begun at another corner or stretched to the limits. None that was accepted had
  a courtyard counted as floor by being drawn the wrong way around.
- The library inside its host: 80,000 calls and refusals, 20,000 short-lived threads, valgrind and the
  sanitizers, with no leak. Running out of memory at 98 different limits always gave `std::bad_alloc`,
  and the next call was right. It also worked in a fiber, before and after `main`, and with floating-point
  traps on, and it links into a shared library.
- Sites with up to 120,000 plain links, before and after supply could be shared. They have the same worst
  loss, and take at most 1.5 times as long and 2.5 times the memory.

### Bugs, worst first
Each input has one hazard, `{15'000, 120}` and `{8'000, 60}`. Each area is sprinklered, with a building
value of 1,000, contents of 100 and 10 days to rebuild. Each wall is rated 240. There are no leaks,
departments or margin, so none of README.md's exceptions on time applies.

**1. Walls that name many areas take time with the cube of the site, and swapping a wall's sides turns
seconds into minutes.**

- Input: a square grid of touching 10 m bays. Each bay has a wall around it, with that bay as
  `other_side` and the rest of the site as `one_side`.
- Right: a second or two, as when the same walls have their sides the other way around. The two sides
  mean the same, and README.md says that time grows with about the square, and 5,000 areas took 10 to 16 s.
- Seen:

  | Areas | The bay is `one_side` | The bay is `other_side` |
  |-|-|-|
  | 1,024 | 0.2 s | 13 s |
  | 1,600 | 0.9 s | 49 s |
  | 2,500 | 1.6 s | 304 s, and a second run was stopped at 400 s |

- Also seen, where no swap would help: a row of touching units, each 3 m wide and 6 m deep, in which each
  party wall names all the units to its left and all those to its right. 1,000 units take 6 s, and 2,000
  take 47 s. Naming just the six on each side gives the same worst loss in 0.07 s.

**2. A round tower takes minutes or a second, by which corner its outline starts at.**

- Input: each floor is one area, with the same outline. That's a circle of 25 m radius around the origin,
  in equal steps counterclockwise and rounded to millimeters, as a drawing program might export it.
  Each slab names all the floors below it and all those above.
- Right: a second or two, wherever the outline starts. It's the same building, with only 100 areas.
- Seen:

  | Floors | Corners | From `{-25'000, 0}` | From `{25'000, 0}` |
  |-|-|-|-|
  | 60 | 1,000 | 0.3 s | 17 s |
  | 100 | 1,000 | 0.5 s | 47 s |
  | 100 | 2,000 | 1.6 s | 193 s |

**3. Minor: listing contents item by item makes a large site 20 to 40 times slower.**

- Input: a square grid of touching 10 m bays with no walls. Each has its contents as many items of 5, as
  from a stock list, about a million in all.
- Right: about as long as with one item in each bay, since only an area's sum is ever used or returned.
- Seen: 2,500 bays of 400 items take 40 s, against 0.9 s. 4,900 bays of 200 take 84 s, against 3.9 s.

### For the owner to decide
Each of these follows README.md or NOTES.md, but could cost a user something.

- **README.md's advice on floors gives wrong prices for slabs.** Stack three areas that are worth 1,000
  each, with sprinklers failed, and name the bottom and the top on the stronger slab, as it says.
  - With the lower slab rated 60 and the upper 30, mending the upper is priced at 3,000, which saves
    nothing. Rate it 120 and follow the advice again, and the worst fire is 2,000. So a repair that's
    worth making looks useless.
  - With the lower rated 240 and the upper 120, the lower one's failure is priced at 3,000, though the
    upper would still hold the fire to 2,000. It's also listed as holding the top floor's fire, which
    never reaches it.
- **A department whose areas are forgotten is taken for an outside firm.** In README.md's example,
  `{.name = "milling", .daily_value = 2}` gives a worst loss of 1,000, not 1,180. Having no areas is allowed,
  but one with a daily value, no areas and no link can never lose anything, so it's surely a mistake.
- **A table of gaps in meters is accepted.** In the same example, `{15, 120}` and `{8, 60}` give 880 with
  sprinklers failed, not 1,180. Only a safe gap of 0 is refused, and one of 15 mm is as unlikely.
- **Shared supply can cost 25 times the time and 5 times the memory with no loop,** where README.md only warns
  of loops. Take 2,000 separate sheds, each a department with 365 days to rebuild. If each needs the one
  before it, they take 1.1 s and 0.9 GB. If each has the five before it at 20% each, and 1 to 3 days of
  stock, they take 27 s and 4.5 GB.
- **A figure that's left out and then indexed is accepted.** With the store's building value left out,
  `value * 10'350 / 10'000` overflows in the caller, and the fire cost 822,452,184,114,613. The header's
  comment says that scaling is still refused. It belongs with bug 3 of the review below.

## 2027-01-07, after "Smoke past a wall" (fcd288a)
Three bugs: two of time, and one wrong amount that takes a very large figure. All were seen from C++,
with the library from `stet build --lib c`. "The bakery" is the site in TICKET.md.

### What was tried, and was right
- 400,000 generated sites, called from four threads at once, against a new slow model. They had leaks,
  overlapping areas, several walls between two areas, shared and looped links, ties and very large
  values. Every scenario's areas, items and periods agreed, and so did every gap and wall that was
  listed, with its price and its order.
- 2,000,000 random small outlines, of which none that was accepted had a floor inside out, and 200,000
  sound ones that touch and retrace themselves, of which none was refused as crossing.
- Leaks that are left out or out of range, a site worth exactly the limit and 1 more, the largest days,
  gaps and coordinates, outlines of 10,000 corners, and a thread with a 32 KB stack.
- Sites of 1,600 areas with no leak, before and after the ticket. They take as long as they did.

### Bugs, worst first
**1. Leaks make a survey up to 75 times slower, and seconds become minutes.** This is the test layout
"a wall between each two rooms", with the partitions on each floor unrated, so that a floor burns as one.

- Input: one hazard, `{15'000, 120}` and `{15'000, 60}`. Each floor is a square grid of touching,
  sprinklered 10 m rooms, on the same plan. Each room has a building value of 1,000, contents of 100 and
  10 days to rebuild. Each two rooms that are at most two columns and two rows apart have a wall of their
  own. It has no rating if they're on one floor, and is rated 60 otherwise. There are no departments.
  Estimate it, then give every wall `Leak{25}` and estimate it again.
- Right: a few seconds. README.md says that a leak in every wall took up to three times as long as none.
- Seen:

  | Floors | Areas | Walls | No leak | Leaking |
  |-|-|-|-|-|
  | 10, of 5 by 5 | 250 | 17,925 | 0.18 s | 5.3 s |
  | 5, of 10 by 10 | 500 | 23,950 | 0.23 s | 12 s |
  | 2, of 22 by 22 | 968 | 21,148 | 0.49 s | 12 s |
  | 10, of 10 by 10 | 1,000 | 96,300 | 1.8 s | 137 s |

**2. In a tall building, time grows with the cube of its rooms or faster.**

- Input: one hazard, `{15'000, 120}` and `{8'000, 60}`. Each floor is a 10 by 10 grid of touching,
  sprinklered 5 m rooms, on the same plan, with the values above. There are no departments or leaks,
  and `gap_margin_mm` is 0.
- Right: seconds. README.md says that time grows with about the square of a site's size, and that 5,000
  areas took 10 to 16 s. Its only exceptions are loops of links, leaks and a wide margin. The same 3,000
  rooms on one floor of 60 by 50 take 2 s.
- Seen: with no walls, 10 floors take 1.5 s, 20 take 17 s, and 30 take 85 s. With 29 slabs, each naming
  all the rooms below it and all those above, 30 floors take 59 s if they're rated 60, and 66 s if 240.

**3. A large figure that's only added to is accepted, and comes out far too low.**

- Input: the bakery, with the store's contents made by `Contents c{"c"}; c.value += 1'000'000'000'000'000;`.
- Right: a refusal, with area 1 as the subject. NOTES.md says that a figure that's only added to is
  refused, and its rule 9 that leaving one out never lowers an estimate unnoticed. The amount is well
  within the limit on worth, and adding 900,000,000,000,000 is refused.
- Seen: it's accepted, and the store's fire costs 12,345,678,012,876, about 1% of what the store holds.
  Only a site valued in a very small unit would meet this.

### For the owner to decide
Each of these follows README.md, NOTES.md or the ticket, but could cost a user something.

- **A leak written as `{}` is silently no leak.** With `.leak = {}` on wall 0, the bake house's fire
  costs 880, while `Leak{}` is refused. The ticket refuses a leak whose percent is left out. README.md warns of it.
- **Stock that smoke has wholly spoiled still keeps its customer working.** Give wall 0 a leak of 100,
  and packing a link from baking with 90 days of stock in the store. The bake house's fire writes off
  all of the store's contents, yet packing loses no day: 1,880, against 2,150 with no stock.
- **Smoke from two sides costs no more than from one.** If two burning areas each leak 50% into the
  store, it loses 500 of its 1,000. This is the open question in NOTES.md, and the answer taken is the lowest.
- **README.md's advice on floors sends smoke through a sealed one.** It says to name two areas only on
  the strongest of the floors between them. Stack the bakery's bays, with the lower slab rated 240 and
  leaking 25%, and the upper rated 120 and sealed. A fire at the bottom then spoils 13 at the top, and
  one at the top spoils 50 at the bottom. A surveyor can avoid it by listing those two on a wall of
  their own, but isn't told so.
- **A name with a zero byte cuts a refusal's message short,** as a name copied from a padded buffer
  would. With wall 0 named `"a\0b"` and a leak of 0, `what()` is "wall 0 (a", which doesn't say what's wrong.
