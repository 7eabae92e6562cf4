// A small caller: it labels a valley, makes a cartographer's edits, and prints what each changes.
#include <iostream>

#include "labels.hpp"

namespace {

enum : labels::Id { keswick, portinscale, braithwaite, threlkeld, brigham, castlerigg };

struct Place {
  std::string name;
  int64_t easting, northing, population;
};

const std::vector<Place> places{
    {"Keswick", 326'600, 523'400, 4800},    {"Portinscale", 325'100, 523'600, 560},
    {"Braithwaite", 323'100, 523'700, 670}, {"Threlkeld", 332'100, 525'400, 420},
    {"Brigham", 326'900, 523'900, 150},     {"Castlerigg", 328'200, 522'500, 40}};

const char* const side_names[] = {"north-east", "south-east", "north-west", "south-west",
                                  "east",       "west",       "north",      "south"};

labels::Feature feature_for(labels::Id id) {
  const Place& place = places[id];
  int64_t width = 7 * place.name.size();  // A real renderer would ask its font.
  auto feature = labels::feature(id, place.easting, place.northing, width, 12, place.population);
  feature.symbol_radius = 2;
  return feature;
}

std::string describe(const labels_PlacementOrNone& placement) {
  if (!placement.is_some) return "hidden";
  const labels_Position& position = placement.value.position;
  std::string where = position.kind == labels_Position_side ? side_names[position.side] : "offset";
  return where + " from level " + std::to_string(placement.value.first_zoom);
}

void report(const char* title, const std::vector<labels::Change>& changes) {
  std::cout << title << "\n";
  for (const labels::Change& change : changes) {
    std::cout << "  " << places[change.id].name << ": " << describe(change.after) << "\n";
  }
}

}  // namespace

int main() {
  labels::Sheet sheet({200, 50, 25, 5});  // Meters in a pixel, at levels 0 to 3.

  std::vector<labels::Edit> edits;
  for (labels::Id id = 0; id < places.size(); id++) {
    edits.push_back(labels::put_feature(feature_for(id)));
  }
  report("Place the valley", sheet.apply(edits));

  const labels::Area valley{315'000, 515'000, 340'000, 530'000};
  std::cout << "View level 0\n";
  for (const labels::ShownLabel& label : sheet.view(valley, 0)) {
    std::cout << "  draw " << places[label.id].name << " at " << label.box.west << ", "
              << label.box.south << "\n";
  }
  for (labels::Id id : sheet.hidden(valley, 0)) {
    const labels::Blocker blocker = sheet.explain(id, 0).blockers.at(0);
    std::cout << "  " << places[id].name << " is hidden: " << places[blocker.id].name
              << " blocks its " << side_names[blocker.side] << " side\n";
  }

  const labels::Outcome fixed =
      sheet.apply_with_receipt({labels::pin(castlerigg, labels::on_side(labels_Side_south, 1))});
  report("Fix Castlerigg by hand", fixed.changes);

  const labels::Obstacle quarry{1, {332'200, 525'450, 332'500, 525'700}, 0, 2, 3};
  report("Open a quarry by Threlkeld", sheet.apply({labels::put_obstacle(quarry)}));

  const labels::Outcome undone = sheet.take_back(fixed.receipt);
  report("Undo the fix, and keep the quarry", undone.changes);
  report("Redo the fix", sheet.take_back(undone.receipt).changes);

  labels::Feature west_bank = feature_for(threlkeld);
  west_bank.ruled_out =
      labels::sides({labels_Side_north_east, labels_Side_east, labels_Side_south_east});
  report("Rule out the east for Threlkeld", sheet.apply({labels::put_feature(west_bank)}));
  report("Allow the east again", sheet.apply({labels::put_feature(feature_for(threlkeld))}));
}
