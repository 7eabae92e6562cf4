// Runs each call on a country's worth of names, checks the answers, and prints the times.
// Its arguments are `country` or `crowds`, and the number of places. The crowds are a pile of
// places on one point, and built-up areas.
#include <algorithm>
#include <cmath>

#include "check.hpp"
#include "labels.hpp"
#include "timing.hpp"

using namespace labels;
using namespace timing;

namespace {

const Zoom closest = twelve_levels.size() - 1;

// Half of the places are scattered, and the rest gather within 3 km of earlier ones.
std::vector<Feature> make_places(int64_t count, int64_t size) {
  std::vector<Feature> places;
  for (int64_t id = 0; id < count; id++) {
    Feature place = feature(id, below(size), below(size), 30 + below(90), 12 + below(6),
                            10'000'000 / (1 + below(count)));
    if (id % 2 == 1) {
      const Feature& center = places[below(1 + below(1 + below(id)))];
      place.x = center.x + below(600'000) - 300'000;
      place.y = center.y + below(600'000) - 300'000;
    }
    place.symbol_radius = 2;
    places.push_back(place);
  }
  return places;
}

Area screen_around(const Feature& place, Zoom zoom) {
  int64_t across = 960 * twelve_levels[zoom], up = 540 * twelve_levels[zoom];
  return {place.x - across, place.y - up, place.x + across, place.y + up};
}

void check_no_overlap(std::vector<ShownLabel> shown) {
  std::sort(shown.begin(), shown.end(), [](auto& a, auto& b) { return a.box.west < b.box.west; });
  for (auto a = shown.begin(); a != shown.end(); a++) {
    for (auto b = a + 1; b != shown.end() && b->box.west < a->box.east; b++) {
      CHECK(a->box.north <= b->box.south || b->box.north <= a->box.south);
    }
  }
}

// Makes small batches, takes them all back, newest first, and then redoes them.
template <class MakeBatch>
void run_undo(const char* what, Sheet& sheet, MakeBatch make_batch) {
  const int rounds = 1000;
  std::vector<Receipt> done, undone;
  double forward = timed(what, rounds, no_limit, [&] {
    done.push_back(sheet.apply_with_receipt(make_batch()).receipt);
  });

  size_t total = 0;
  for (const Receipt& one : done) total += one.before.labels.size() + one.after.labels.size();
  std::printf("  which has %zu bytes of labels\n", total * sizeof(Label) / rounds);
  CHECK(total < 20 * rounds);

  auto take_back_last = [&](std::vector<Receipt>& from, std::vector<Receipt>& to) {
    to.push_back(sheet.take_back(from.back()).receipt);
    from.pop_back();
  };
  // No label chooses in a take-back, so it's usually quicker than its batch. The rest is for noise.
  const double limit = 3 * forward;
  timed("  undo that", rounds, limit, [&] { take_back_last(done, undone); });
  timed("  redo it", rounds, limit, [&] { take_back_last(undone, done); });
}

void run_undos(Sheet& sheet, const std::vector<Feature>& places) {
  auto near_a_place = [&] {
    Feature place = places[below(places.size())];
    place.x += below(40'000) - 20'000;
    place.y += below(40'000) - 20'000;
    return place;
  };

  using Batch = std::vector<Edit>;
  run_undo("move three places, with a receipt", sheet, [&] {
    return Batch{put_feature(near_a_place()), put_feature(near_a_place()),
                 put_feature(near_a_place())};
  });

  Id next = places.size();
  run_undo("add a place, with a receipt", sheet, [&] {
    Feature place = near_a_place();
    place.id = next++;
    return Batch{put_feature(place)};
  });
  run_undo("add an obstacle, with a receipt", sheet, [&] {
    Feature at = near_a_place();
    Area area{at.x, at.y, at.x + 10'000, at.y + 10'000};
    return Batch{put_obstacle({next++, area, 2, 6 + below(4), closest})};
  });

  Id added = places.size();
  run_undo("remove a place, with a receipt", sheet, [&] { return Batch{remove_feature(added++)}; });
}

// Names prefer the east, so this turns most of the sheet.
void run_ruling_out(Sheet& sheet, double limit) {
  const uint8_t east = sides({labels_Side_north_east, labels_Side_east, labels_Side_south_east});
  std::vector<Edit> edits;
  for (Label& label : sheet.snapshot().labels) {
    label.feature.ruled_out = east;
    edits.push_back(put_feature(label.feature));
  }

  run_undo("rule out a place's east, with a receipt", sheet,
           [&] { return std::vector{edits[below(edits.size())]}; });
  timed("rule out every place's east", 1, limit, [&] { sheet.apply(edits); });
  timed("  restore that", 1, limit, [&] { sheet = Sheet(twelve_levels, sheet.snapshot()); });
  timed("  explain a label at level 0", 2000, no_limit, [&] {
    sheet.explain(below(edits.size()), 0);
  });
  for (const Label& label : sheet.snapshot().labels) {
    CHECK(!label.placement.is_some || (sides({label.placement.value.position.side}) & east) == 0);
  }
}

struct Country {
  Area area;
  std::vector<Feature> places;
  std::vector<Edit> everything;
  Sheet sheet;
  double yardstick;  // The time to place the sheet, which other large batches are held to.
};

Country place_country(int64_t count) {
  const int64_t size = 70'000 * std::sqrt(count);  // About two places to a square kilometer.
  std::vector<Feature> places = make_places(count, size);
  std::vector<Edit> everything;
  for (const Feature& place : places) everything.push_back(put_feature(place));
  for (int64_t id = 0; id < count / 10; id++) {
    int64_t x = below(size), y = below(size);
    Area area{x, y, x + below(20'000), y + below(20'000)};
    everything.push_back(put_obstacle({Id(id), area, 2, 6 + below(4), closest}));
  }

  Sheet sheet(twelve_levels);
  double yardstick = timed("place the whole sheet", 1, no_limit, [&] { sheet.apply(everything); });
  const Area area{-size, -size, 2 * size, 2 * size};
  return {area, std::move(places), std::move(everything), std::move(sheet), yardstick};
}

void run_country(Country& country) {
  Sheet& sheet = country.sheet;
  std::vector<Feature>& places = country.places;
  const int64_t count = places.size();
  timed("send it all again", 1, no_limit, [&] { CHECK(sheet.apply(country.everything).empty()); });

  const int rounds = 2000;
  size_t total = 0, most = 0;
  timed("move three places", rounds, no_limit, [&] {
    std::vector<Edit> edits;
    for (int n = 0; n < 3; n++) {
      Feature& place = places[below(count)];
      place.x += below(40'000) - 20'000;
      place.y += below(40'000) - 20'000;
      edits.push_back(put_feature(place));
    }
    size_t changed = sheet.apply(edits).size();
    total += changed;
    most = std::max(most, changed);
  });
  std::printf("  which changes %.1f labels, and %zu at most\n", double(total) / rounds, most);
  CHECK(total < 10 * rounds && most < 100);

  auto somewhere = [&](Zoom zoom) { return screen_around(places[below(count)], zoom); };
  timed("view a screen", rounds, no_limit, [&] {
    Zoom zoom = below(closest + 1);
    sheet.view(somewhere(zoom), zoom);
  });
  timed("list a screen's hidden labels at level 7", rounds, no_limit, [&] {
    sheet.hidden(somewhere(7), 7);
  });
  timed("explain a label at level 0", rounds, no_limit, [&] { sheet.explain(below(count), 0); });
  timed("take a snapshot and restore it", 1, no_limit, [&] {
    sheet = Sheet(twelve_levels, sheet.snapshot());
  });

  for (Zoom zoom = 0; zoom <= closest; zoom++) {
    std::vector<ShownLabel> shown = sheet.view(country.area, zoom);
    CHECK(!shown.empty());
    CHECK(shown.size() + sheet.hidden(country.area, zoom).size() == places.size());
    check_no_overlap(std::move(shown));
  }

  run_undos(sheet, places);
  // Turning most of a sheet takes up to five times as long as placing it, since each name also has
  // a hold and heirs to look after. This allows twice that.
  run_ruling_out(sheet, 10 * country.yardstick);
}

// A failed import can leave many places on one point, which no spatial index can tell apart.
void run_pile_in_one_batch(int64_t count, double limit) {
  std::vector<Edit> puts, removals;
  for (int64_t id = 0; id < count; id++) {
    puts.push_back(put_feature(feature(id, 0, 0, 40, 10, below(100))));
    removals.push_back(remove_feature(id));
  }
  std::shuffle(removals.begin(), removals.end(), generator);

  Sheet sheet(twelve_levels);
  timed("pile twice as many on one point", 1, no_limit, [&] {
    CHECK(sheet.apply(puts).size() == 4);
  });
  Outcome last;
  timed("remove the pile", 1, limit, [&] { last = sheet.apply_with_receipt(removals); });
  CHECK(last.changes.size() == 4);
  timed("  undo that", 1, limit, [&] { last = sheet.take_back(last.receipt); });
  CHECK(last.changes.size() == 4);
}

// On an overview, each name in a built-up area has thousands of buildings within its reach.
void run_built_up_area(int64_t count, const Resolutions& meters, Zoom last_zoom,
                       double limit) {
  const int64_t size = 70 * std::sqrt(count);
  auto building = [&](Id id) {
    int64_t x = below(size), y = below(size);
    return put_obstacle({id, {x, y, x + 10, y + 10}, 0, 0, last_zoom});
  };

  std::vector<Edit> puts, reconsiderations, moves, removals;
  for (int64_t id = 0; id < count; id++) {
    puts.push_back(put_feature(feature(id, below(size), below(size), 40, 10, below(100))));
    puts.push_back(building(id));
    reconsiderations.push_back(reconsider(id));
    moves.push_back(building(id));
    removals.push_back(remove_obstacle(id));
  }

  Sheet sheet(meters);
  timed("place names among buildings", 1, limit, [&] { sheet.apply(puts); });
  timed("  restore them", 1, limit, [&] { sheet = Sheet(meters, sheet.snapshot()); });
  timed("  reconsider them", 1, limit, [&] { sheet.apply(reconsiderations); });
  Outcome last;
  timed("  move the buildings", 1, limit, [&] { last = sheet.apply_with_receipt(moves); });
  timed("  undo that", 1, limit, [&] { last = sheet.take_back(last.receipt); });
  timed("  redo it", 1, limit, [&] { sheet.take_back(last.receipt); });
  timed("  remove the buildings", 1, limit, [&] { sheet.apply(removals); });
}

// Tries wide and narrow steps between levels, with the buildings shown down to each level in turn.
void run_built_up_areas(int64_t count, double limit) {
  const std::vector<Resolutions> series{{200, 1}, {200}, {200, 100, 1}, {200, 50, 25}};
  for (const auto& meters : series) {
    for (size_t last_zoom = 0; last_zoom < meters.size(); last_zoom++) {
      run_built_up_area(count, meters, last_zoom, limit);
    }
  }
}

}  // namespace

int main(int argc, char** argv) {
  CHECK(argc == 3);
  const std::string part = argv[1];
  const int64_t count = std::stoll(argv[2]);
  CHECK(part == "country" || part == "crowds");

  Country country = place_country(count);
  if (part == "country") {
    run_country(country);
    return 0;
  }

  // These sheets take less time than the country. When their time grew as the square of their size,
  // they took at least six times as long.
  const double limit = 3 * country.yardstick;
  run_pile_in_one_batch(2 * count, limit);
  run_built_up_areas(count / 4, limit);
}
