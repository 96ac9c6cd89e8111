# scorecut
Cuts scanned sheet music into whole lines of music as its rows of pixels arrive. It's a library for a C++ program, which keeps the scanner.

It finds five-line staves at tilts of up to about 4°, groups those that are joined at the left into systems, and traces a winding cut between systems. Each system comes out as a strip, with its place on the page. A strip is flagged as *torn* where a cut had to pass through ink. There's nothing to set but the page's width.

## Build it and try it
```sh
stet release scorecut.stet --lib c -o out
cc -O2 -c out/scorecut_rt.c -o out/scorecut_rt.o
c++ -std=c++17 -O2 -I out hosts/cpp/cut_page.cpp out/scorecut_rt.o out/libscorecut.a -pthread -o out/cut_page

stet build examples/write_sample.stet -o out/write_sample
out/write_sample | out/cut_page out/line
```
`write_sample` draws a made-up page, and any binary PBM file will do in its place. `cut_page` saves each strip as it's completed:
```text
out/line-1.pbm left=32 top=3 staves=3
out/line-2.pbm left=0 top=1221 staves=2
out/line-3.pbm left=40 top=1878 staves=1
out/line-4.pbm left=160 top=2227 staves=1 torn-below
out/line-5.pbm left=152 top=2595 staves=1 torn-above
```

## Call it
Add `-I hosts/cpp`, and link as above.
```cpp
#include "scorecut.hpp"

void show(const scorecut::Strip &strip);

void cut(std::int64_t width, const std::vector<std::vector<std::uint8_t>> &rows) {
  scorecut::Cutter cutter(width);
  for (const auto &row : rows) {
    for (const auto &strip : cutter.push_row(row.data(), row.size())) show(strip);
  }
  for (const auto &strip : cutter.end_page()) show(strip);
}
```
- A row has eight pixels in each byte, with the leftmost in the highest bit, and 1 for black.
- A strip's `pixels` are in the same format, with `row_size` bytes to a row. It's cropped to its ink, and belongs at `left` and `top` on the page. Since cuts wind, two strips' rectangles may overlap, but their ink never does.
- `staff_count` is 0 if no staff was found on the page, and `is_torn_above` and `is_torn_below` are the flags.
- A strip comes out just after the next system's first staff has been scanned, and the last one at `end_page`. The cutter is then ready for another page of the same width.
- A bad width or row size throws `std::invalid_argument`. If the library runs out of memory or meets a bug, it throws `std::runtime_error`, and that cutter is lost.

The sample page, which is A4 at 300 dpi, takes about 0.13 s, and a hundred of them end to end take under 20 MB. A3 at 600 dpi takes 0.2 s, or 3 s if every cut has to pass through ink.

## What's proved
These hold for every page and width, whenever the calls return. src/rules.stet states the first two.
- Every black pixel is in exactly one strip, at the place where it was scanned, and the strips' pictures have no other ink.
- Whenever the ink of two strips touches, by a side or a corner, the earlier one is flagged below and the later one above. No flag is set otherwise.
- A row is refused just if it has the wrong size, and then nothing changes.
- The search for a left-hand line misses none in the area that it's given, if the line moves at most a pixel sideways in each row and at least three quarters of it is there. Choosing that area, and acting on the answer, are only tested.

## What's only tested
- Finding staves, and so that joined staves stay together, no staff is cut and each system gets its own strip.
- That a cut goes around ink wherever the gap has a way, and leaves loose markings with the nearer system.
- The order and timing of the strips, their cropping, their staff counts, and the C++ class.
- That calls return. Indexes and arithmetic are checked as the library runs, and so is the rule that a cut is only made once the row below it has arrived.

All the test pages are drawn by a program, with tilt, curl, dust and wear, at 5 to 42 pixels between a staff's lines. None is a real scan, so try it on some of the collection first. NOTES.md lists the thresholds that might need tuning.

## Where things are
| Path | What it has |
|-|-|
| scorecut.stet | The exported calls |
| src/sheet.stet, band.stet, strip.stet | The proved code that holds, splits and crops ink |
| src/finder.stet, staff.stet | Finding and tracing staves |
| src/layout.stet, left_line.stet | Grouping staves into systems |
| src/route.stet | The winding cut |
| hosts/cpp/ | The C++ class, the small caller and their tests, which test/hosts.sh runs |
| examples/, tests/ | The engraver of made-up pages, and the tests of whole pages |
