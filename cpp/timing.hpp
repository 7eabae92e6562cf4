// What the timing programs share. Each limit is a multiple of some ordinary work in the same run,
// so that it holds on any machine.
#pragma once

#include <cmath>
#include <cstdint>
#include <cstdio>
#include <cstdlib>
#include <ctime>
#include <random>
#include <vector>

namespace timing {

using Resolutions = std::vector<int64_t>;

// In centimeters per pixel, from the whole country on one screen down to a street.
inline const Resolutions twelve_levels{102'400, 51'200, 25'600, 12'800, 6400, 3200,
                                       1600,    800,    400,    200,    100,  50};

inline std::mt19937_64 generator(1);
inline int64_t below(int64_t limit) { return generator() % limit; }

// This goes by the processor's time, so that other programs on the machine matter less.
inline double milliseconds() { return 1000.0 * std::clock() / CLOCKS_PER_SEC; }

inline constexpr double no_limit = INFINITY;

// Repeats some work, and prints and returns the milliseconds that it takes on average. It fails as
// soon as that average can no longer be under the limit.
template <class Work>
double timed(const char* what, size_t repeats, double limit, Work work) {
  const double start = milliseconds();
  for (size_t n = 0; n < repeats; n++) {
    work();
    if (limit != no_limit && milliseconds() - start >= limit * repeats) {
      std::fprintf(stderr, "too slow: \"%s\" is allowed %.3f ms\n", what, limit);
      std::exit(1);
    }
  }

  const double average = (milliseconds() - start) / repeats;
  std::printf("%-42s %10.3f ms", what, average);
  if (limit != no_limit) std::printf(", of %.3f allowed", limit);
  std::printf("\n");
  return average;
}

}  // namespace timing
