// How the tests of time measure a call.
#pragma once

#include <algorithm>
#include <ctime>
#include <iostream>

#include "fireloss.hpp"

inline double seconds_for(const fireloss::Site &site) {
  const std::clock_t start = std::clock();
  estimate(site);
  return double(std::clock() - start) / CLOCKS_PER_SEC;
}

// Comparing two times leaves out the machine's speed. A busy one can slow any run, so each site's
// best time counts.
inline bool takes_at_most(double most_times, const std::string &name, const fireloss::Site &site,
                          const fireloss::Site &other) {
  double best = 1e9, other_best = 1e9, times = 1e9;
  for (int run = 0; run < 10 && times > most_times; run++) {
    best = std::min(best, seconds_for(site));
    other_best = std::min(other_best, seconds_for(other));
    times = best / other_best;
  }

  std::cout << name << ": " << times << " times as long" << (times <= most_times ? "" : ", TOO SLOW") << std::endl;
  return times <= most_times;
}
