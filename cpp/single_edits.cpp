// Times edits that are made one at a time, where thousands of names are waiting for what's edited.
#include "check.hpp"
#include "labels.hpp"
#include "timing.hpp"

using namespace labels;
using namespace timing;

namespace {

using Edits = std::vector<Edit>;

Sheet sheet_of(const Resolutions& resolutions, const Edits& edits) {
  Sheet sheet(resolutions);
  sheet.apply(edits);
  return sheet;
}

// Makes each edit in a batch of its own, and returns the number of changes.
size_t run(const char* what, Sheet sheet, const Edits& edits, double limit) {
  size_t changes = 0;
  auto next = edits.begin();
  timed(what, edits.size(), limit, [&] { changes += sheet.apply({*next++}).size(); });
  return changes;
}

// Makes each edit, takes it back and redoes it. A local repair would be no use if that took as long
// as placing the whole sheet, so that's the limit.
void run_with_undo(const char* what, const Resolutions& resolutions, const Edits& puts,
                   const Edits& edits) {
  const double start = milliseconds();
  Sheet sheet = sheet_of(resolutions, puts);
  auto next = edits.begin();
  timed(what, edits.size(), milliseconds() - start, [&] {
    sheet.take_back(sheet.take_back(sheet.apply_with_receipt({*next++}).receipt).receipt);
  });
}

Feature varied(Feature place) {
  place.width = 20 + below(40);
  place.height = 8 + below(5);
  place.importance = below(100);
  place.symbol_radius = below(3);
  if (below(4) == 0) place.ruled_out = below(255);
  return place;
}

Feature on_grid(Feature place, int64_t step) {
  place.x = step * int64_t(place.id % 100 + 1);
  place.y = step * int64_t(place.id / 100 + 1);
  return place;
}

// Returns the milliseconds that one edit takes, which is the yardstick for the other sheets.
double run_ordinary_sheet() {
  Edits puts, moves;
  for (Id id = 0; id < 2500; id++) {
    puts.push_back(put_feature(on_grid(feature(id, 0, 0, 40, 10, 5), -70'000)));
    moves.push_back(put_feature(on_grid(feature(id, 0, 0, 40, 10, 5), 70'000)));
  }

  // There's no yardstick yet, so this limit of a second only stops a run that has gone badly wrong.
  const double start = milliseconds();
  run("move a place that's in the open", sheet_of(twelve_levels, puts), moves, 1000);
  return (milliseconds() - start) / moves.size();
}

const Id town_size = 25'600;

Feature town_name(Id id) { return feature(id, 70 * (id % 160), 70 * (id / 160), 40, 10, 5); }

Edit put_building(Id id, int64_t shift, Zoom last_zoom) {
  const int64_t x = town_name(id).x + shift, y = town_name(id).y;
  return put_obstacle({id, {x + 50, y + 30, x + 60, y + 40}, 0, 0, last_zoom});
}

// At level 0, each building is in the way of a quarter of the town's names.
void run_town(double limit) {
  Edits puts, moves, removals;
  for (Id id = 0; id < town_size; id++) {
    puts.push_back(put_feature(town_name(id)));
    puts.push_back(put_building(id, 0, 1));
  }
  for (Id n = 0; n < 2000; n++) {
    moves.push_back(put_building(7919 * n % town_size, 1, 1));
    removals.push_back(remove_obstacle(7919 * n % town_size));
  }

  CHECK(run("move a building", sheet_of({200, 1}, puts), moves, limit) == 0);
  CHECK(run("remove a building", sheet_of({200, 1}, puts), removals, limit) == 0);
}

// The names all differ, and the buildings are moved here and there, or pulled down row by row.
void run_varied_town(const Resolutions& resolutions) {
  const Zoom closest = resolutions.size() - 1;
  Edits puts, edits;
  for (Id id = 0; id < town_size; id++) {
    puts.push_back(put_feature(varied(town_name(id))));
    puts.push_back(put_building(id, 0, below(closest + 1)));
  }
  for (Id id = 0; id < 100; id++) {
    edits.push_back(put_building(below(town_size), below(100), closest));
    edits.push_back(remove_obstacle(id));
  }

  run_with_undo("edit a building, undo and redo", resolutions, puts, edits);
}

// A failed import leaves these on one point, so all wait for each that's shown.
void run_pile_one_by_one(double limit) {
  Edits puts, moves, removals;
  for (Id id = 0; id < 2500; id++) {
    const Feature place = feature(id, 0, 0, 40, 10, 5);
    puts.push_back(put_feature(place));
    moves.push_back(put_feature(on_grid(place, 70'000)));
    removals.push_back(remove_feature(id));
  }

  CHECK(run("move a place off a pile", sheet_of(twelve_levels, puts), moves, limit) == 12'385);
  CHECK(run("remove a place from a pile", sheet_of(twelve_levels, puts), removals, limit) == 4996);
}

// The names all differ. The greatest go first, since those are the ones that are shown.
void run_varied_pile(const Resolutions& resolutions) {
  Edits puts, edits;
  for (Id id = 0; id < 2000; id++) {
    Feature place = varied(feature(id, 0, 0, 40, 10, 5));
    place.importance = -int64_t(id / 10);
    place.symbol_radius = 2;
    puts.push_back(put_feature(place));
    edits.push_back(below(2) == 0 ? remove_feature(id) : put_feature(on_grid(place, 70'000)));
  }
  edits.resize(200);

  run_with_undo("edit a pile, undo and redo", resolutions, puts, edits);
}

}  // namespace

int main() {
  const double ordinary = run_ordinary_sheet();

  // Names that other buildings wall in are passed over in groups, so an edit costs about two
  // ordinary ones. Giving each a turn would cost hundreds, so the limit can leave room for noise.
  run_town(10 * ordinary);
  for (const Resolutions& resolutions : {Resolutions{200}, {200, 100, 1}, {1000, 1}}) {
    run_varied_town(resolutions);
  }

  // An edit has to glance at each name in the pile, which costs about ten ordinary edits. Letting
  // each name choose would cost over a hundred. The limit is between the two, well clear of both.
  run_pile_one_by_one(40 * ordinary);
  for (const Resolutions& resolutions : {twelve_levels, {200}, {200, 1}}) {
    run_varied_pile(resolutions);
  }
}
