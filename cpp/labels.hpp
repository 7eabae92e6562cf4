// The label placement library, for C++17. labels.h describes each type and call. This header adds
// ownership, vectors and exceptions.
#pragma once

#include <memory>
#include <new>
#include <optional>
#include <stdexcept>
#include <string>
#include <utility>
#include <vector>

// Without this, gcc warns about each class of the caller's that has one of these types as a field.
#ifndef STET_HIDES_NOTHING
#define STET_HIDES_NOTHING
#endif
#include "labels.h"

namespace labels {

using Id = uint64_t;
using Zoom = int64_t;
using Area = labels_Area;
using Blocker = labels_Blocker;
using Change = labels_Change;
using Edit = labels_Edit;
using Feature = labels_Feature;
using Label = labels_Label;
using Obstacle = labels_Obstacle;
using Placement = labels_Placement;
using ShownLabel = labels_ShownLabel;

inline Placement on_side(labels_Side side, Zoom first_zoom) {
  Placement placement{{labels_Position_side, {}}, first_zoom};
  placement.position.side = side;
  return placement;
}

inline Placement at_offset(int64_t east, int64_t north, Zoom first_zoom) {
  Placement placement{{labels_Position_offset, {}}, first_zoom};
  placement.position.offset = {east, north};
  return placement;
}

// Returns a set of sides, for a feature's `ruled_out`.
inline uint8_t sides(const std::vector<labels_Side>& members) {
  uint8_t set = 0;
  for (labels_Side side : members) {
    if (side > labels_Side_south) throw std::invalid_argument("a value is out of its range");
    set |= 1 << side;
  }
  return set;
}

// Returns an automatic feature that has no symbol, is wanted from level 0 and rules out no side.
inline Feature feature(Id id, int64_t x, int64_t y, int64_t width, int64_t height,
                       int64_t importance) {
  Feature made{};
  made.id = id;
  made.x = x;
  made.y = y;
  made.width = width;
  made.height = height;
  made.importance = importance;
  return made;
}

// The library refused a call, which changed nothing.
struct Refused : std::runtime_error {
  Refused(const std::string& message, labels_Problem why) : runtime_error(message), problem(why) {}
  labels_Problem problem;
};

namespace detail {

template <class Value>
Edit make_edit(uint8_t kind, Value Edit::*member, const Value& value) {
  Edit edit{};
  edit.kind = kind;
  edit.*member = value;
  return edit;
}

// A call that stops would abort the process, so this turns that into an exception.
template <class Call>
void attempt(Call call) {
  labels_TryStatus status = labels_TRY(nullptr, call());
  if (status == labels_RETURNED) return;
  if (status == labels_OUT_OF_MEMORY) throw std::bad_alloc();

  std::string reason = labels_stopped();
  if (reason.rfind("Where", 0) == 0) throw std::invalid_argument("a value is out of its range");
  throw std::runtime_error("the label library stopped: " + reason);
}

// Frees a list that the library made, even if there's no memory for the copy.
template <class List>
auto into_vector(List list, void (*drop)(List*)) {
  std::unique_ptr<List, decltype(drop)> owner(&list, drop);
  return std::vector(list.data, list.data + list.size);
}

template <class Call>
auto result_of(Call call) {
  decltype(call()) result{};
  attempt([&] { result = call(); });
  if (result.kind == 0) return result.ok;  // `ok` is the first case of every result.

  labels_Text text{};
  attempt([&] { text = labels_describe(&result.failed); });
  std::vector<char> message = into_vector(text, labels_drop_Text);
  throw Refused({message.begin(), message.end()}, result.failed);
}

}  // namespace detail

inline Edit put_feature(const Feature& feature) {
  return detail::make_edit(labels_Edit_put_feature, &Edit::put_feature, feature);
}

inline Edit remove_feature(Id id) {
  return detail::make_edit(labels_Edit_remove_feature, &Edit::remove_feature, id);
}

inline Edit pin(Id id, const Placement& placement) {
  return detail::make_edit(labels_Edit_pin, &Edit::pin, {id, placement});
}

inline Edit unpin(Id id) { return detail::make_edit(labels_Edit_unpin, &Edit::unpin, id); }

inline Edit reconsider(Id id) {
  return detail::make_edit(labels_Edit_reconsider, &Edit::reconsider, id);
}

inline Edit put_obstacle(const Obstacle& obstacle) {
  return detail::make_edit(labels_Edit_put_obstacle, &Edit::put_obstacle, obstacle);
}

inline Edit remove_obstacle(Id id) {
  return detail::make_edit(labels_Edit_remove_obstacle, &Edit::remove_obstacle, id);
}

// A label's state at one zoom level. Just one of these has anything in it.
struct Visibility {
  std::optional<Placement> shown;
  std::optional<Zoom> not_wanted_until;
  std::vector<Blocker> blockers;
};

struct Snapshot {
  std::vector<Label> labels;
  std::vector<Obstacle> obstacles;
};

// All that ended up different. What was added is only in `after`, and what went only in `before`.
struct Receipt {
  Snapshot before, after;
};

struct Outcome {
  std::vector<Change> changes;
  Receipt receipt;
};

namespace detail {

// The library only reads a list whose capacity is 0.
inline labels_Snapshot lend(const Snapshot& saved) {
  return {{const_cast<Label*>(saved.labels.data()), saved.labels.size(), 0},
          {const_cast<Obstacle*>(saved.obstacles.data()), saved.obstacles.size(), 0}};
}

inline Snapshot copy_of(const labels_Snapshot& made) {
  return {{made.labels.data, made.labels.data + made.labels.size},
          {made.obstacles.data, made.obstacles.data + made.obstacles.size}};
}

inline Outcome into_outcome(labels_Outcome made) {
  std::unique_ptr<labels_Outcome, void (*)(labels_Outcome*)> owner(&made, labels_drop_Outcome);
  return {{made.changes.data, made.changes.data + made.changes.size},
          {copy_of(made.receipt.before), copy_of(made.receipt.after)}};
}

inline void check_ranges(const std::vector<Edit>& edits) {
  for (size_t at = 0; at < edits.size(); at++) {
    try {
      attempt([&] { labels_check_ranges(&edits[at]); });
    } catch (const std::invalid_argument& error) {
      throw std::invalid_argument("edit " + std::to_string(at) + ": " + error.what());
    }
  }
}

}  // namespace detail

// Several threads may read a sheet at once, but none may use it while another is changing it. That
// includes a `take_back` that's refused.
class Sheet {
 public:
  explicit Sheet(const std::vector<int64_t>& resolutions) {
    labels_IntSlice levels{resolutions.data(), resolutions.size()};
    handle_ = detail::result_of([&] { return labels_Sheet_new(levels); });
  }

  Sheet(const std::vector<int64_t>& resolutions, const Snapshot& saved) {
    labels_Snapshot lent = detail::lend(saved);
    labels_IntSlice levels{resolutions.data(), resolutions.size()};
    handle_ = detail::result_of([&] { return labels_Sheet_restore(levels, &lent); });
  }

  Sheet(Sheet&& other) noexcept : handle_(std::exchange(other.handle_, std::nullopt)) {}

  Sheet& operator=(Sheet other) noexcept {
    std::swap(handle_, other.handle_);
    return *this;
  }

  ~Sheet() {
    if (handle_) labels_drop_Sheet(&*handle_);
  }

  // If the edits are refused or have a number that's out of range, the sheet is as it was. If
  // memory runs out during the repair, the sheet is lost, and later calls throw.
  std::vector<Change> apply(const std::vector<Edit>& edits) {
    detail::check_ranges(edits);
    return change<std::vector<Change>>([&](labels_Sheet* sheet) {
      auto call = [&] { return labels_Sheet_apply(sheet, {edits.data(), edits.size()}); };
      return detail::into_vector(detail::result_of(call), labels_drop_ChangeList);
    });
  }

  // Does just what `apply` does, and also returns a receipt.
  Outcome apply_with_receipt(const std::vector<Edit>& edits) {
    detail::check_ranges(edits);
    return change<Outcome>([&](labels_Sheet* sheet) {
      labels_EditSlice batch{edits.data(), edits.size()};
      auto call = [&] { return labels_Sheet_apply_with_receipt(sheet, batch); };
      return detail::into_outcome(detail::result_of(call));
    });
  }

  // Taking back the receipt that this returns is a redo. It throws in the same ways as `apply`.
  Outcome take_back(const Receipt& receipt) {
    labels_Receipt lent{detail::lend(receipt.before), detail::lend(receipt.after)};
    detail::attempt([&] { labels_check_receipt_ranges(&lent); });
    return change<Outcome>([&](labels_Sheet* sheet) {
      auto call = [&] { return labels_Sheet_take_back(sheet, &lent); };
      return detail::into_outcome(detail::result_of(call));
    });
  }

  std::optional<Placement> placement(Id id) const {
    auto call = [&, sheet = handle()] { return labels_Sheet_placement(sheet, id); };
    labels_PlacementOrNone found = detail::result_of(call);
    return found.is_some ? std::optional(found.value) : std::nullopt;
  }

  std::vector<ShownLabel> view(const Area& area, Zoom zoom) const {
    auto call = [&, sheet = handle()] { return labels_Sheet_view(sheet, &area, zoom); };
    return detail::into_vector(detail::result_of(call), labels_drop_ShownLabelList);
  }

  std::vector<Id> hidden(const Area& area, Zoom zoom) const {
    auto call = [&, sheet = handle()] { return labels_Sheet_hidden(sheet, &area, zoom); };
    return detail::into_vector(detail::result_of(call), labels_drop_U64List);
  }

  Visibility explain(Id id, Zoom zoom) const {
    auto call = [&, sheet = handle()] { return labels_Sheet_explain(sheet, id, zoom); };
    labels_Visibility state = detail::result_of(call);
    if (state.kind == labels_Visibility_shown) return {state.shown, {}, {}};
    if (state.kind == labels_Visibility_not_wanted_until) return {{}, state.not_wanted_until, {}};
    return {{}, {}, detail::into_vector(state.blocked, labels_drop_BlockerList)};
  }

  Snapshot snapshot() const {
    labels_Snapshot made{};
    detail::attempt([&, sheet = handle()] { made = labels_Sheet_snapshot(sheet); });
    std::unique_ptr<labels_Snapshot, void (*)(labels_Snapshot*)> owner(&made, labels_drop_Snapshot);
    return detail::copy_of(made);
  }

 private:
  const labels_Sheet* handle() const {
    if (!handle_) throw std::logic_error("this sheet was moved or lost");
    return &*handle_;
  }

  template <class Result, class Call>
  Result change(Call call) {
    auto* sheet = const_cast<labels_Sheet*>(handle());
    try {
      return call(sheet);
    } catch (const Refused&) {
      throw;
    } catch (...) {
      handle_.reset();  // It may be half edited, so it isn't even safe to free.
      throw;
    }
  }

  std::optional<labels_Sheet> handle_;
};

}  // namespace labels
