// A small caller. It reads a page in binary PBM format from standard input, a row at a time as a
// scanner would deliver it, and saves each strip as soon as it's complete.

#include <cctype>
#include <charconv>
#include <fstream>
#include <iostream>
#include <limits>
#include <optional>

#include "scorecut.hpp"

namespace {

struct Options {
  std::optional<std::int64_t> reach, height_limit;
};

void skip_comment(std::istream &in) { in.ignore(std::numeric_limits<std::streamsize>::max(), '\n'); }

// Reads a number of the header, and the one space or comment after it.
std::int64_t read_number(std::istream &in) {
  while ((in >> std::ws).peek() == '#') skip_comment(in);

  std::int64_t number = -1;
  in >> number;
  int next = in.get();
  if (next == '#') skip_comment(in);
  if (!in || number < 0 || !(next == '#' || std::isspace(next))) {
    throw std::runtime_error("the PBM header is damaged");
  }

  return number;
}

void save(const scorecut::Strip &strip, const std::string &name) {
  std::ofstream file(name, std::ios::binary);
  file << "P4\n" << strip.width << ' ' << strip.height << '\n';
  file.write(reinterpret_cast<const char *>(strip.pixels.data()),
             static_cast<std::streamsize>(strip.pixels.size()));
  file.close();
  if (!file) throw std::runtime_error("couldn't write " + name);

  std::cout << name << " left=" << strip.left << " top=" << strip.top
            << (strip.is_border ? " border" : " staves=" + std::to_string(strip.staff_count))
            << (strip.is_torn_above ? " torn-above" : "") << (strip.is_torn_below ? " torn-below" : "")
            << (strip.touches_border ? " touches-border" : "") << std::endl;
  if (!std::cout) throw std::runtime_error("couldn't list " + name);
}

void cut_page(std::istream &in, const std::string &prefix, const Options &options) {
  if (in.get() != 'P' || in.get() != '4') throw std::runtime_error("the input isn't a binary PBM");
  std::int64_t width = read_number(in);
  std::int64_t height = read_number(in);

  int music = 0, borders = 0;
  auto save_all = [&](const std::vector<scorecut::Strip> &strips) {
    for (const auto &strip : strips) {
      std::string number = strip.is_border ? "border-" + std::to_string(++borders) : std::to_string(++music);
      save(strip, prefix + "-" + number + ".pbm");
    }
  };

  scorecut::Cutter cutter(width, options.reach.value_or(0), options.height_limit.value_or(0));
  std::vector<std::uint8_t> row(cutter.row_size());
  for (std::int64_t y = 0; y < height; ++y) {
    if (!in.read(reinterpret_cast<char *>(row.data()), static_cast<std::streamsize>(row.size()))) {
      throw std::runtime_error("the page is cut short at row " + std::to_string(y));
    }

    save_all(cutter.push_row(row.data(), row.size()));
  }

  save_all(cutter.end_page());
  if (!(in >> std::ws).eof()) throw std::runtime_error("there's more input after the page");
}

std::optional<std::int64_t> parse_number(const std::string &text) {
  std::int64_t number = 0;
  const char *start = text.data(), *end = start + text.size();
  auto [stop, error] = std::from_chars(start, end, number);
  if (error != std::errc() || stop != end) return std::nullopt;
  return number;
}

// Returns the options that come before the prefix, or nothing if the arguments aren't as the usage says.
std::optional<Options> parse_options(const std::vector<std::string> &arguments) {
  Options options;
  for (std::size_t at = 0; at < arguments.size(); at += 2) {
    auto *option = arguments[at] == "--border"   ? &options.reach
                   : arguments[at] == "--height" ? &options.height_limit
                                                 : nullptr;
    if (at + 1 == arguments.size() && !option) return options;
    if (at + 1 == arguments.size() || !option || option->has_value()) break;

    *option = parse_number(arguments[at + 1]);
    if (!option->has_value()) break;
  }

  return std::nullopt;
}

}  // namespace

int main(int argc, char **argv) {
  std::optional<Options> options = parse_options({argv + 1, argv + argc});
  if (!options) {
    std::cerr << "usage: cut_page [--border N] [--height N] PREFIX < PAGE.pbm\n";
    return 2;
  }

  try {
    cut_page(std::cin, argv[argc - 1], *options);
  } catch (const std::exception &problem) {
    std::cerr << "cut_page: " << problem.what() << '\n';
    return 1;
  }
}
