// The library as a C++17 class, which frees its own memory and reports problems by exceptions.
#pragma once

#include <cstdint>
#include <new>
#include <stdexcept>
#include <string>
#include <vector>

// Otherwise g++ warns about every class that has one of the C header's hidden types inside it.
#ifndef STET_HIDES_NOTHING
#define STET_HIDES_NOTHING
#endif
#include "scorecut.h"

namespace scorecut {

// One line of music, or a piece of one or of the page's border. scorecut.h describes each field,
// under scorecut_Picture and scorecut_Strip.
struct Strip {
  std::int64_t left, top, width, height, row_size;
  std::vector<std::uint8_t> pixels;
  std::int64_t staff_count;
  bool is_torn_above, is_torn_below;
  bool is_border = false, touches_border = false;
};

// Cuts one page after another. Only one thread may use a Cutter at a time.
//
// A bad argument throws std::invalid_argument, and changes nothing. If memory runs out or the
// library meets a bug, that call and all later ones throw std::runtime_error.
class Cutter {
 public:
  // The reach is how many pixels a border can come in from any edge, up to a quarter of the width.
  // A music strip with more rows than the height limit is divided, if it can be. 0 is no limit.
  explicit Cutter(std::int64_t width, std::int64_t reach = 0, std::int64_t height_limit = 0) {
    scorecut_CutterOrProblem made;
    call([&] { made = scorecut_Cutter_with_height_limit(width, reach, height_limit); });
    if (made.kind != scorecut_CutterOrProblem_ok) {
      throw std::invalid_argument(
          made.failed == scorecut_Problem_reach_out_of_range
              ? "the reach has to be from 0 to " + std::to_string(width / 4) + " pixels"
          : made.failed == scorecut_Problem_negative_height_limit
              ? "the height limit can't be negative"
              : "a page can't be " + std::to_string(width) + " pixels wide");
    }

    cutter_ = made.ok;
    row_size_ = static_cast<std::size_t>(scorecut_Cutter_row_size(&cutter_));
  }

  Cutter(const Cutter &) = delete;
  Cutter &operator=(const Cutter &) = delete;
  ~Cutter() { scorecut_free_heap(&heap_); }

  std::size_t row_size() const { return row_size_; }

  // Takes the page's next row, and returns the strips that it completes.
  [[nodiscard]] std::vector<Strip> push_row(const std::uint8_t *row, std::size_t size) {
    scorecut_StripListOrProblem pushed;
    call([&] { pushed = scorecut_Cutter_push_row(&cutter_, scorecut_Bytes{row, size}); });
    if (pushed.kind != scorecut_StripListOrProblem_ok) {
      throw std::invalid_argument("a row has to have " + std::to_string(row_size_) + " bytes");
    }

    return adopt(pushed.ok);
  }

  // Returns the page's remaining strips. The next row starts a new page.
  [[nodiscard]] std::vector<Strip> end_page() {
    scorecut_StripList list;
    call([&] { list = scorecut_Cutter_end_page(&cutter_); });
    return adopt(list);
  }

 private:
  // A call that stops jumps straight out of `action`, so that can't hold anything with a destructor.
  template <typename Action>
  void call(Action action) {
    if (has_lost_strips_) throw std::runtime_error("scorecut stopped: no memory to copy a strip");
    if (scorecut_TRY(&heap_, action()) != scorecut_RETURNED) {
      throw std::runtime_error(std::string("scorecut stopped: ") + scorecut_stopped());
    }
  }

  // Copies the strips, and frees the library's list of them.
  std::vector<Strip> adopt(scorecut_StripList &list) {
    std::vector<Strip> strips;
    try {
      for (std::size_t i = 0; i < list.size; ++i) {
        const scorecut_Strip &strip = list.data[i];
        const scorecut_Picture &picture = strip.picture;
        strips.push_back({picture.left, picture.top, picture.width, picture.height, picture.row_size,
                          {picture.pixels.data, picture.pixels.data + picture.pixels.size},
                          strip.staff_count, strip.is_torn_above, strip.is_torn_below,
                          strip.is_border, strip.touches_border});
      }
    } catch (const std::bad_alloc &) {
      // The call below throws, and the list is freed with the heap.
      has_lost_strips_ = true;
    }

    call([&] { scorecut_drop_StripList(&list); });
    return strips;
  }

  scorecut_Heap heap_{};
  scorecut_Cutter cutter_{};
  std::size_t row_size_ = 0;
  bool has_lost_strips_ = false;
};

}  // namespace scorecut
