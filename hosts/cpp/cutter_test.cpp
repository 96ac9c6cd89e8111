// Tests the built library through its C++ class.

#include <cstdlib>
#include <iostream>
#include <random>

#include "scorecut.hpp"

#define CHECK(condition)                                                    \
  do {                                                                      \
    if (!(condition)) {                                                     \
      std::cerr << __FILE__ << ':' << __LINE__ << ": " #condition << '\n';  \
      std::exit(1);                                                         \
    }                                                                       \
  } while (false)

namespace {

using scorecut::Cutter;
using scorecut::Strip;

struct Page {
  int width, height;
  std::vector<std::vector<std::uint8_t>> rows;

  Page(int width, int height)
      : width(width), height(height), rows(height, std::vector<std::uint8_t>((width + 7) / 8)) {}

  void fill(int left, int top, int columns, int row_count) {
    for (int y = top; y < top + row_count; ++y) {
      for (int x = left; x < left + columns; ++x) rows.at(y).at(x / 8) |= 0x80 >> x % 8;
    }
  }

  void scatter(int percent, int top, int bottom) {
    std::mt19937 random(1);
    for (int y = top; y < bottom; ++y) {
      for (int x = 0; x < width; ++x) {
        if (static_cast<int>(random() % 100) < percent) fill(x, y, 1, 1);
      }
    }
  }
};

// Cuts a page, and checks that the strips add up to it, with no pixel in two of them.
std::vector<Strip> cut(const Page &page) {
  Cutter cutter(page.width);
  std::vector<Strip> strips;
  for (const auto &row : page.rows) {
    for (auto &strip : cutter.push_row(row.data(), row.size())) strips.push_back(std::move(strip));
  }
  for (auto &strip : cutter.end_page()) strips.push_back(std::move(strip));

  Page rebuilt(page.width, page.height);
  for (const Strip &strip : strips) {
    CHECK(strip.row_size == (strip.width + 7) / 8 && strip.left + strip.width <= page.width);
    CHECK(static_cast<std::int64_t>(strip.pixels.size()) == strip.row_size * strip.height);
    for (std::size_t i = 0; i < strip.pixels.size(); ++i) {
      auto &byte = rebuilt.rows.at(strip.top + i / strip.row_size).at(strip.left / 8 + i % strip.row_size);
      CHECK((byte & strip.pixels[i]) == 0);
      byte |= strip.pixels[i];
    }
  }

  CHECK(rebuilt.rows == page.rows);
  return strips;
}

template <typename Action>
bool is_refused(Action action) {
  try {
    action();
    return false;
  } catch (const std::invalid_argument &) {
    return true;
  }
}

void bad_arguments_are_refused() {
  CHECK(is_refused([] { Cutter cutter(0); }));
  CHECK(is_refused([] { Cutter cutter(INT64_MAX); }));

  Cutter cutter(8);
  const std::uint8_t row[] = {0xff, 0xff};
  CHECK(is_refused([&] { (void)cutter.push_row(row, 2); }));
  CHECK(cutter.push_row(row, 1).empty());
  CHECK(cutter.end_page().at(0).height == 1);
}

void a_page_of_noise_is_one_strip() {
  for (int percent : {1, 10, 25, 40, 50, 90, 100}) {
    Page page(2481, 3508);
    page.scatter(percent, 0, page.height);
    auto strips = cut(page);
    CHECK(strips.size() == 1 && strips[0].staff_count == 0);
  }
}

}  // namespace

int main() {
  bad_arguments_are_refused();
  a_page_of_noise_is_one_strip();
}
