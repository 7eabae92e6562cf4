// Tests the library as a C++ renderer sees it.
#include <thread>

#include "check.hpp"
#include "labels.hpp"

using namespace labels;

namespace {

const std::vector<int64_t> resolutions{100, 10, 1};
const Area country{-100'000, -100'000, 100'000, 100'000};

// At level 0, the village's point is under the city's name.
const Feature city = feature(1, 0, 0, 40, 10, 9);
const Feature village = feature(2, 1000, 500, 40, 10, 1);

Sheet two_places() {
  Sheet sheet(resolutions);
  CHECK(sheet.apply({put_feature(village), put_feature(city)}).size() == 2);
  return sheet;
}

template <class Error, class Call>
std::string message_from(Call call) {
  try {
    call();
  } catch (const Error& error) {
    return error.what();
  }
  return "";
}

void views_and_explanations() {
  Sheet sheet = two_places();
  auto shown = sheet.view(country, 0);
  CHECK(shown.size() == 1 && shown[0].id == 1);
  CHECK(shown[0].box.west == 0 && shown[0].box.east == 4000 && shown[0].box.north == 1000);
  CHECK(sheet.hidden(country, 0) == std::vector<Id>{2} && sheet.hidden(country, 1).empty());

  auto blockers = sheet.explain(2, 0).blockers;
  CHECK(blockers.size() == 8 && blockers[0].kind == labels_BlockerKind_label && blockers[0].id == 1);
  CHECK(sheet.explain(2, 2).shown.value().first_zoom == 1);
}

void each_kind_of_edit() {
  Sheet sheet = two_places();
  CHECK(sheet.apply({}).empty() && sheet.apply({reconsider(1)}).empty());

  auto changes = sheet.apply({pin(2, at_offset(3, -1, 0))});
  CHECK(changes.size() == 2 && changes[0].after.value.position.side == labels_Side_south_east);
  CHECK(sheet.placement(2).value().position.offset.north == -1);

  sheet.apply({pin(2, on_side(labels_Side_west, 2))});
  CHECK(sheet.explain(2, 0).not_wanted_until == 2);

  sheet.apply({put_obstacle({7, country, 0, 0, 2})});
  CHECK(!sheet.placement(1) && sheet.placement(2));
  sheet.apply({unpin(2)});
  CHECK(sheet.view(country, 2).empty());

  changes = sheet.apply({remove_obstacle(7), remove_feature(1)});
  CHECK(changes.size() == 1 && changes[0].id == 2 && !changes[0].before.is_some);
}

void bad_input_leaves_the_sheet_as_it_was() {
  Sheet sheet = two_places();
  Placement north_east = on_side(labels_Side_north_east, 0);
  CHECK(message_from<Refused>([&] { sheet.apply({pin(1, north_east), pin(2, north_east)}); }) ==
        "labels 1 and 2 are fixed by hand, and collide");
  CHECK(message_from<Refused>([&] { sheet.view(country, 3); }) == "the sheet has no zoom level 3");
  CHECK(message_from<Refused>([] { Sheet none(std::vector<int64_t>{}); }) != "");

  using Invalid = std::invalid_argument;
  for (Edit bad : {put_feature(feature(3, 0, 0, 0, 10, 0)),
                   put_feature(feature(3, INT64_MIN, 0, 40, 10, 0)),
                   put_obstacle({1, {5, 0, 4, 0}, 0, 0, 0}), put_obstacle({1, country, 0, 2, 1}),
                   pin(1, on_side(8, 0)), pin(1, at_offset(0, 1'000'001, 0)),
                   pin(1, at_offset(0, 0, -1))}) {
    CHECK(message_from<Invalid>([&] { sheet.apply({remove_feature(2), bad}); }) ==
          "edit 1: a value is out of its range");
  }

  CHECK(message_from<Invalid>([&] { sheet.view(country, -1); }) != "");
  CHECK(message_from<Invalid>([&] { sheet.hidden({1, 0, 0, 0}, 0); }) != "");
  CHECK(message_from<Invalid>([] { Sheet flat({10, 5, 0}); }) != "");
  CHECK(sheet.view(country, 0).size() == 1 && sheet.view(country, 1).size() == 2);
}

void the_largest_numbers_are_exact() {
  const int64_t far = 1'000'000'000'000'000'000, most = 1'000'000;
  Feature corner = feature(UINT64_MAX, far, far, most, most, INT64_MAX);
  corner.symbol_radius = most;
  std::vector<Edit> edits{put_feature(corner)};
  for (Id id = 0; id < 30; id++) {
    edits.push_back(put_feature(feature(id, id % 2 ? far : -far, -far, most, most, INT64_MIN)));
    edits.push_back(put_obstacle({id, {-far, -far, far, far}, most, 0, 1}));
  }

  Sheet sheet({1'000'000'000'000, 2, 1});
  sheet.apply(edits);
  CHECK(sheet.placement(UINT64_MAX).value().first_zoom == 0);
  CHECK(sheet.view({-far, -far, far, far}, 2).at(0).box.east == -far + most);
}

void sheets_are_restored_and_moved() {
  Sheet sheet = two_places();
  sheet.apply({put_obstacle({7, country, 0, 0, 0})});
  Snapshot saved = sheet.snapshot();
  CHECK(saved.labels.size() == 2 && saved.obstacles.size() == 1);

  Sheet restored(resolutions, saved);
  sheet = std::move(restored);
  CHECK(sheet.view(country, 0).empty() && sheet.view(country, 1).size() == 2);
  CHECK(message_from<std::logic_error>([&] { restored.apply({}); }) != "");

  saved.labels[0].feature.width = -1;
  CHECK(message_from<std::invalid_argument>([&] { Sheet damaged(resolutions, saved); }) != "");
}

void receipts_are_taken_back_and_redone() {
  Sheet sheet = two_places();
  Outcome done = sheet.apply_with_receipt({remove_feature(1), put_obstacle({7, country, 0, 0, 0})});
  CHECK(done.changes.size() == 1 && done.changes[0].id == 1);
  CHECK(done.receipt.before.labels.size() == 1 && done.receipt.before.obstacles.empty());
  CHECK(done.receipt.after.labels.empty() && done.receipt.after.obstacles.at(0).id == 7);

  sheet = Sheet(resolutions, sheet.snapshot());
  Outcome undone = sheet.take_back(done.receipt);
  CHECK(undone.changes.size() == 1 && sheet.view(country, 0).at(0).id == 1);
  CHECK(sheet.take_back(undone.receipt).changes.size() == 1 && sheet.view(country, 0).empty());
  CHECK(sheet.take_back({}).changes.empty());
}

void a_bad_receipt_leaves_the_sheet_as_it_was() {
  Sheet sheet = two_places();
  Receipt receipt = sheet.apply_with_receipt({remove_feature(1)}).receipt;
  auto refusal_of = [&](const Receipt& bad) {
    return message_from<Refused>([&] { sheet.take_back(bad); });
  };

  CHECK(refusal_of({receipt.after, receipt.before}) ==
        "feature 1 isn't as the receipt's batch left it");
  CHECK(refusal_of({{{receipt.before.labels[0]}, {}}, {}}) ==
        "going back would make labels 1 and 2 collide");
  CHECK(refusal_of({{{}, {{7, country, 0, 0, 0}}}, {}}) ==
        "going back would leave label 2 on obstacle 7");

  using Invalid = std::invalid_argument;
  std::vector<Receipt> bad(5, receipt);
  bad[0].before.labels[0].feature.width = 0;
  bad[1].before.labels[0].placement.value = on_side(8, 0);
  bad[2].after.labels[0].placement.value.first_zoom = -1;
  bad[3].before.obstacles.push_back({7, {5, 0, 4, 0}, 0, 0, 0});
  bad[4].after.obstacles.push_back({7, country, 0, 2, 1});
  for (const Receipt& one : bad) {
    CHECK(message_from<Invalid>([&] { sheet.take_back(one); }) == "a value is out of its range");
  }

  CHECK(message_from<Invalid>([&] { sheet.apply_with_receipt({pin(2, on_side(8, 0))}); }) ==
        "edit 0: a value is out of its range");
  CHECK(sheet.take_back(receipt).changes.size() == 2);
}

void sides_are_ruled_out() {
  for (labels_Side left = 0; left < 8; left++) {
    Feature limited = city;
    limited.ruled_out = ~sides({left});
    Sheet sheet(resolutions);
    Receipt receipt = sheet.apply_with_receipt({put_feature(limited)}).receipt;
    CHECK(sheet.placement(1).value().position.side == left);
    CHECK(receipt.after.labels.at(0).feature.ruled_out == limited.ruled_out);

    sheet = Sheet(resolutions, sheet.snapshot());
    sheet.apply({put_obstacle({7, country, 0, 0, 0})});
    auto blockers = sheet.explain(1, 0).blockers;
    CHECK(blockers.size() == 1 && blockers[0].side == left);

    limited.ruled_out |= sides({left});
    CHECK(message_from<Refused>([&] { sheet.apply({put_feature(limited)}); }) ==
          "feature 1 rules out all eight sides");
    CHECK(sheet.placement(1).value().position.side == left);
  }

  CHECK(message_from<std::invalid_argument>([] { sides({8}); }) != "");
}

void threads_share_a_sheet_to_read() {
  const Sheet sheet = two_places();
  std::vector<std::thread> renderers;
  for (int n = 0; n < 4; n++) {
    renderers.emplace_back([&] {
      for (int frame = 0; frame < 5000; frame++) {
        CHECK(sheet.view(country, 1).size() == 2 && sheet.explain(2, 0).blockers.size() == 8);
      }
    });
  }
  for (std::thread& renderer : renderers) renderer.join();
}

bool is_memory_full = false;
const labels_Allocator failing_allocator{
    [](size_t size) { return is_memory_full ? nullptr : std::malloc(size); },
    [](size_t size) { return is_memory_full ? nullptr : std::calloc(1, size); },
    [](void* block, size_t size) { return is_memory_full ? nullptr : std::realloc(block, size); },
    std::free};

void running_out_of_memory_only_loses_a_sheet_in_an_edit() {
  Sheet sheet = two_places();
  is_memory_full = true;
  CHECK(message_from<std::bad_alloc>([&] { sheet.view(country, 1); }) != "");
  CHECK(sheet.placement(1));
  CHECK(message_from<std::bad_alloc>([&] { sheet.apply({remove_feature(1)}); }) != "");
  is_memory_full = false;
  CHECK(message_from<std::logic_error>([&] { sheet.placement(1); }) != "");
}

}  // namespace

int main() {
  labels_use_allocator(&failing_allocator);

  views_and_explanations();
  each_kind_of_edit();
  bad_input_leaves_the_sheet_as_it_was();
  the_largest_numbers_are_exact();
  sheets_are_restored_and_moved();
  receipts_are_taken_back_and_redone();
  a_bad_receipt_leaves_the_sheet_as_it_was();
  sides_are_ruled_out();
  threads_share_a_sheet_to_read();
  running_out_of_memory_only_loses_a_sheet_in_an_edit();
}
