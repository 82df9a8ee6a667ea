// What the C++ tests share.
#pragma once

#include <cstdlib>
#include <iostream>

#include "fireloss.hpp"

#define EXPECT(condition)                                                    \
  do {                                                                       \
    if (!(condition)) {                                                      \
      std::cerr << __FILE__ << ":" << __LINE__ << ": " << #condition << "\n"; \
      std::exit(1);                                                          \
    }                                                                        \
  } while (false)

inline bool has_worst_losses(const fireloss::Site &site, fireloss::Money working, fireloss::Money failed) {
  const fireloss::Estimate found = estimate(site);
  return found.sprinklers_working[0].loss.total == working && found.sprinklers_failed[0].loss.total == failed;
}

template <class Error>
Error error_from(const fireloss::Site &site) {
  try {
    estimate(site);
  } catch (const Error &error) {
    return error;
  }

  std::cerr << "the site should have been refused\n";
  std::exit(1);
}

inline std::string text_of(const fireloss_Subject &subject) {
  switch (subject.kind) {
    case fireloss_Subject_hazard: return "hazard " + std::to_string(subject.hazard);
    case fireloss_Subject_area: return "area " + std::to_string(subject.area);
    case fireloss_Subject_wall: return "wall " + std::to_string(subject.wall);
    case fireloss_Subject_department: return "department " + std::to_string(subject.department);
    case fireloss_Subject_link: return "link " + std::to_string(subject.link);
    default: return "the site";
  }
}

// Whether the refusal has that subject, and a message that begins with it and has all the words.
inline bool is_refused(const fireloss::Site &site, const std::string &subject,
                       const std::vector<std::string> &words = {}) {
  const auto refusal = error_from<fireloss::Refusal>(site);
  const std::string message = refusal.what();
  for (const std::string &word : words) {
    if (message.find(word) == std::string::npos) return false;
  }

  return text_of(refusal.subject) == subject && message.starts_with(subject + " ");
}
