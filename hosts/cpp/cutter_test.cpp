// Tests the built library through its C++ class.

#include <sys/resource.h>

#include <chrono>
#include <cstdlib>
#include <iostream>
#include <new>
#include <random>

#include "scorecut.hpp"

#define CHECK(condition)                                                    \
  do {                                                                      \
    if (!(condition)) {                                                     \
      std::cerr << __FILE__ << ':' << __LINE__ << ": " #condition << '\n';  \
      std::exit(1);                                                         \
    }                                                                       \
  } while (false)

// If this isn't negative, that many of the host's allocations succeed and the next one fails.
static int allocations_left = -1;

[[gnu::noinline]] void *operator new(std::size_t size) {
  bool is_failing = allocations_left >= 0 && allocations_left-- == 0;
  if (void *memory = is_failing ? nullptr : std::malloc(size)) return memory;
  throw std::bad_alloc();
}

[[gnu::noinline]] void operator delete(void *memory) noexcept { std::free(memory); }
[[gnu::noinline]] void operator delete(void *memory, std::size_t) noexcept { std::free(memory); }

namespace {

using scorecut::Cutter;
using scorecut::Strip;

struct Page {
  int width, height;
  std::vector<std::vector<std::uint8_t>> rows;

  Page(int width, int height)
      : width(width), height(height), rows(height, std::vector<std::uint8_t>((width + 7) / 8)) {}

  void fill(int left, int top, int columns, int row_count) {
    for (int y = top; y < top + row_count; ++y) {
      for (int x = left; x < left + columns; ++x) rows.at(y).at(x / 8) |= 0x80 >> x % 8;
    }
  }

  void staff(int top, int space) {
    for (int line = 0; line < 5; ++line) fill(width / 12, top + line * space, width * 5 / 6, space / 8);
  }

  void scatter(int percent, int left, int top, int bottom) {
    std::mt19937 random(1);
    for (int y = top; y < bottom; ++y) {
      for (int x = left; x < width; ++x) {
        if (static_cast<int>(random() % 100) < percent) fill(x, y, 1, 1);
      }
    }
  }
};

// Cuts a page, and checks that the strips add up to it, with no pixel in two of them.
std::vector<Strip> cut(const Page &page, int reach = 0, int height_limit = 0) {
  Cutter cutter(page.width, reach, height_limit);
  std::vector<Strip> strips;
  for (const auto &row : page.rows) {
    for (auto &strip : cutter.push_row(row.data(), row.size())) strips.push_back(std::move(strip));
  }
  for (auto &strip : cutter.end_page()) strips.push_back(std::move(strip));

  Page rebuilt(page.width, page.height);
  for (const Strip &strip : strips) {
    CHECK(strip.row_size == (strip.width + 7) / 8 && strip.left + strip.width <= page.width);
    CHECK(static_cast<std::int64_t>(strip.pixels.size()) == strip.row_size * strip.height);
    for (std::size_t i = 0; i < strip.pixels.size(); ++i) {
      auto &byte = rebuilt.rows.at(strip.top + i / strip.row_size).at(strip.left / 8 + i % strip.row_size);
      CHECK((byte & strip.pixels[i]) == 0);
      byte |= strip.pixels[i];
    }
  }

  CHECK(rebuilt.rows == page.rows);
  return strips;
}

template <typename Action>
bool is_refused(Action action) {
  try {
    action();
    return false;
  } catch (const std::invalid_argument &) {
    return true;
  }
}

void bad_arguments_are_refused() {
  CHECK(is_refused([] { Cutter cutter(0); }));
  CHECK(is_refused([] { Cutter cutter(INT64_MAX); }));
  CHECK(is_refused([] { Cutter cutter(2480, 621); }));
  CHECK(is_refused([] { Cutter cutter(2480, -1); }));
  CHECK(!is_refused([] { Cutter cutter(2480, 620); }));
  CHECK(is_refused([] { Cutter cutter(2480, 0, -1); }));
  CHECK(!is_refused([] { Cutter cutter(2480, 620, INT64_MAX); }));

  Cutter cutter(8);
  const std::uint8_t row[] = {0xff, 0xff};
  CHECK(is_refused([&] { (void)cutter.push_row(row, 2); }));
  CHECK(cutter.push_row(row, 1).empty());
  CHECK(cutter.end_page().at(0).height == 1);
}

void running_out_of_memory_throws() {
  try {
    Cutter cutter(std::int64_t{1} << 55);
    CHECK(false);
  } catch (const std::runtime_error &) {
  }
}

// It fails each of the host's allocations in turn. A page can't go on once a strip has been lost.
void running_out_of_the_hosts_memory_loses_the_cutter() {
  Page page(600, 500);
  for (int top : {50, 200, 350}) page.staff(top, 10);

  for (int failing = 0;; ++failing) {
    Cutter cutter(page.width);
    std::size_t strips = 0;
    bool is_lost = false;
    allocations_left = failing;
    for (int y = 0; y <= page.height; ++y) {
      try {
        strips += y < page.height ? cutter.push_row(page.rows[y].data(), cutter.row_size()).size()
                                  : cutter.end_page().size();
        CHECK(!is_lost);
      } catch (const std::exception &problem) {
        CHECK(dynamic_cast<const std::runtime_error *>(&problem));
        is_lost = true;
      }
    }

    allocations_left = -1;
    if (!is_lost) {
      CHECK(strips == 3 && failing >= 3);
      return;
    }
  }
}

long peak_memory() {
  rusage usage;
  CHECK(getrusage(RUSAGE_SELF, &usage) == 0);
  return usage.ru_maxrss;
}

// It scans a hundred A4 pages end to end, and then another fifty one by one. That's 160 MB of rows.
void a_long_scan_takes_no_more_memory_than_a_short_one() {
  Page page(2481, 3508);
  for (int system = 0; system < 10; ++system) page.staff(150 + 340 * system, 20);

  Cutter cutter(page.width);
  std::size_t strips = 0;
  long early_peak = 0;
  for (int count = 1; count <= 150; ++count) {
    for (const auto &row : page.rows) strips += cutter.push_row(row.data(), row.size()).size();
    if (count >= 100) strips += cutter.end_page().size();
    if (count == 5) early_peak = peak_memory();
  }

  CHECK(strips == 1500);
  CHECK(peak_memory() < 2 * early_peak);
}

// It scans a hundred A4 pages end to end, with a shadow near the staves.
void a_long_bordered_scan_takes_no_more_memory_than_a_short_one() {
  Page page(2480, 3508);
  page.fill(0, 0, 170, page.height);
  for (int top = 400; top < 3000; top += 520) {
    page.staff(top, 20);
    page.staff(top + 260, 20);
    page.fill(page.width / 12, top, 3, 342);
  }

  Cutter cutter(page.width, 300);
  int music = 0, borders = 0;
  auto tally = [&](const std::vector<Strip> &strips) {
    for (const Strip &strip : strips) {
      ++(strip.is_border ? borders : music);
      CHECK(strip.staff_count == (strip.is_border ? 0 : 2));
      CHECK(!strip.is_torn_above && !strip.is_torn_below && !strip.touches_border);
    }
  };

  long early_peak = 0;
  for (int count = 1; count <= 100; ++count) {
    int earlier_borders = borders;
    for (const auto &row : page.rows) tally(cutter.push_row(row.data(), row.size()));
    CHECK(music == 5 * count - 1 && borders > earlier_borders);
    if (count == 10) early_peak = peak_memory();
  }

  tally(cutter.end_page());
  CHECK(music == 500);
  CHECK(peak_memory() < early_peak + early_peak / 4);
}

void a_page_of_noise_is_one_strip() {
  for (int percent : {1, 10, 25, 40, 50, 90, 100}) {
    Page page(2481, 3508);
    page.scatter(percent, 0, 0, page.height);
    auto strips = cut(page);
    CHECK(strips.size() == 1 && strips[0].staff_count == 0);
  }
}

void fine_patterns_are_not_staves() {
  // Ruled, slanted, and then dotted as in a printed photograph.
  for (auto [slant, dash] : {std::pair{0, 6}, {1, 6}, {8, 6}, {0, 3}, {1, 3}}) {
    Page page(2481, 3508);
    for (int y = 0; y < page.height; ++y) {
      for (int x = 0; x < page.width; ++x) {
        if ((y + x * slant / 8) % 6 < 2 && x % 6 < dash) page.fill(x, y, 1, 1);
      }
    }

    auto strips = cut(page);
    CHECK(strips.size() == 1 && strips[0].staff_count == 0);
  }
}

// This is A3 paper at 600 dots per inch.
Page large_page() {
  Page page(7016, 9921);
  for (int system = 0; system < 8; ++system) {
    int top = 400 + 1150 * system;
    page.staff(top, 42);
    page.staff(top + 480, 42);
    page.fill(page.width / 12, top, 6, 480 + 4 * 42);
  }

  return page;
}

// With a black border and no reach, every cut takes the slow search.
void a_large_page_is_cut(bool has_border) {
  Page page = large_page();
  if (has_border) page.fill(0, 0, 60, page.height);

  auto strips = cut(page);
  CHECK(strips.size() == 8);
  for (std::size_t i = 0; i < strips.size(); ++i) {
    CHECK(strips[i].staff_count == 2);
    CHECK(strips[i].is_torn_above == (has_border && i > 0));
    CHECK(strips[i].is_torn_below == (has_border && i < 7));
  }
}

void a_large_pages_frame_is_set_aside() {
  Page page = large_page();
  for (int left : {0, page.width - 500}) page.fill(left, 0, 500, page.height);
  for (int top : {0, page.height - 300}) page.fill(0, top, page.width, 300);

  int music = 0;
  for (const Strip &strip : cut(page, page.width / 4)) {
    if (strip.is_border) continue;
    ++music;
    CHECK(strip.staff_count == 2 && !strip.is_torn_above && !strip.is_torn_below && !strip.touches_border);
  }

  CHECK(music == 8);
}

void a_large_pages_title_and_footer_are_divided_off() {
  Page page = large_page();
  for (int top : {100, 9700}) page.fill(3000, top, 1000, 80);

  auto strips = cut(page, 0, 1);
  CHECK(strips.size() == 10);
  for (std::size_t i = 0; i < strips.size(); ++i) CHECK(strips[i].staff_count == (i == 0 || i == 9 ? 0 : 2));
}

// It's all one strip, with as many blank bands as there can be, and each is as tall as the next.
void a_very_long_strip_is_divided_at_every_band() {
  Page page(8, 41 * 50000);
  for (int top = 0; top < page.height; top += 41) page.fill(0, top, 1, 1);

  auto strips = cut(page, 0, 42);
  CHECK(strips.size() == 49999 && strips.back().height == 42);
}

// The densest noise is black with pinholes, and so is border as far as the reach.
void noise_is_cut_with_the_largest_reach() {
  for (int percent : {10, 40, 50, 90, 100}) {
    Page page(2481, 3508);
    page.scatter(percent, 0, 0, page.height);
    int music = 0;
    for (const Strip &strip : cut(page, page.width / 4)) music += !strip.is_border;
    CHECK(music == 1);
  }
}

void a_cut_gets_through_a_page_of_noise() {
  Page page(2481, 3508);
  page.staff(100, 20);
  page.staff(3300, 20);

  // It stays clear of their left ends, where so much ink would count as joining them.
  page.scatter(45, 800, 180, 3300);
  auto strips = cut(page);
  CHECK(strips.size() == 2 && strips[0].is_torn_below && strips[1].is_torn_above);
}

// Runs a test, and prints how long it took.
template <typename Test>
void run(const char *name, Test test) {
  auto start = std::chrono::steady_clock::now();
  test();
  std::chrono::duration<double> time = std::chrono::steady_clock::now() - start;
  std::cout << name << ": " << time.count() << " s" << std::endl;
}

}  // namespace

int main() {
  // These have to be first, since they compare the process's peaks.
  run("long bordered scan", a_long_bordered_scan_takes_no_more_memory_than_a_short_one);
  run("long scan", a_long_scan_takes_no_more_memory_than_a_short_one);
  run("bad arguments", bad_arguments_are_refused);
  run("out of memory", running_out_of_memory_throws);
  run("out of the host's memory", running_out_of_the_hosts_memory_loses_the_cutter);
  run("noise", a_page_of_noise_is_one_strip);
  run("patterns", fine_patterns_are_not_staves);
  run("large page", [] { a_large_page_is_cut(false); });
  run("large page with a border", [] { a_large_page_is_cut(true); });
  run("large page with a frame and a reach", a_large_pages_frame_is_set_aside);
  run("large page with a height limit", a_large_pages_title_and_footer_are_divided_off);
  run("very long strip with a height limit", a_very_long_strip_is_divided_at_every_band);
  run("noise with a reach", noise_is_cut_with_the_largest_reach);
  run("noise between staves", a_cut_gets_through_a_page_of_noise);
}
