# scorecut
Cuts scanned sheet music into whole lines of music as its rows of pixels arrive. It's a library for a C++ program, which keeps the scanner.

It finds five-line staves at tilts of up to about 4°, groups those that are joined at the left into systems, and traces a winding cut between systems. Each system comes out as a strip, with its place on the page. A strip is flagged as *torn* where a cut had to pass through ink. There's nothing to set but the page's width.

## Build it and try it
```sh
stet release scorecut.stet --lib c -o out
cc -O2 -c out/scorecut_rt.c -o out/scorecut_rt.o
c++ -std=c++17 -O2 -I out hosts/cpp/cut_page.cpp out/scorecut_rt.o out/libscorecut.a -pthread -o out/cut_page

stet build examples/write_sample.stet -o out/write_sample
out/write_sample | out/cut_page out/line
```
`write_sample` draws a made-up page, and any binary PBM file will do in its place. `cut_page` saves each strip as it's completed:
```text
out/line-1.pbm left=32 top=3 staves=3
out/line-2.pbm left=0 top=1221 staves=2
out/line-3.pbm left=40 top=1878 staves=1
out/line-4.pbm left=160 top=2227 staves=1 torn-below
out/line-5.pbm left=152 top=2595 staves=1 torn-above
```

## Call it
Add `-I hosts/cpp`, and link as above.
```cpp
#include "scorecut.hpp"

void show(const scorecut::Strip &strip);

void cut(std::int64_t width, const std::vector<std::vector<std::uint8_t>> &rows) {
  scorecut::Cutter cutter(width);
  for (const auto &row : rows) {
    for (const auto &strip : cutter.push_row(row.data(), row.size())) show(strip);
  }
  for (const auto &strip : cutter.end_page()) show(strip);
}
```
- A row has eight pixels in each byte, with the leftmost in the highest bit, and 1 for black.
- A strip's `pixels` are in the same format, with `row_size` bytes to a row. It's cropped to its ink, and belongs at `left` and `top` on the page. Since cuts wind, two strips' rectangles may overlap, but their ink never does.
- `staff_count` is 0 if no staff was found on the page, and `is_torn_above` and `is_torn_below` are the flags.
- A strip comes out just after the next system's first staff has been scanned, and the last one at `end_page`. The cutter is then ready for another page of the same width.
- A bad width or row size throws `std::invalid_argument`. If memory runs out or the library meets a bug, it throws `std::runtime_error`, and that cutter is lost.

The sample page, which is A4 at 300 dpi, takes about 0.13 s, and a hundred of them end to end take under 20 MB. A3 at 600 dpi takes 0.2 s, or 3 s if every cut has to pass through ink.

## Limits
A *space* is the distance from one line of a staff to the next.
- A title goes with the first system, and a footer with the last.
- An ossia, or another small staff that no line joins to its system, gets a strip of its own.
- If damage has cut staves off from their line altogether, by more than 2.5 spaces, the line only joins two of them, and only if it begins and ends within 1.5 spaces of where they do. Three or more are parted, and flagged as torn.
- If more than a quarter of a left-hand line is missing across a gap, its staves are parted with no flag.
- High notes under an indented line join it to the next if they fill three quarters of the gap below its left end. With notes up to 4 ledger lines, that was a third of made-up pages with a gap of 5 spaces, an eighth with 6, and none with 7.
- A stamp or a note in the margin that reaches from one staff's level to the next one's is cut, and flagged as torn.
- A staff often isn't found if it's struck out, creased along its length, or ruled unevenly by more than a sixth of a space. It then shares a neighbor's strip, with no flag, and isn't counted.
- Staves that stand side by side share a strip, so facing pages have to be split first.

## What's proved
These hold for every page and width. src/rules.stet and proved.stet state the ones about a whole page.

**Ink and flags**
- Every black pixel is in exactly one strip, at the place where it was scanned, and the strips' pictures have no other ink. Each picture has just the bytes that its width and height call for.
- Whenever the ink of two strips touches, by a side or a corner, the earlier one is flagged below and the later one above. No flag is set otherwise.
- A row is refused just if it has the wrong size, and then nothing changes.

**Staves.** These are about the staves that have been found, as their outlines describe them (src/outline.stet). Finding them in time, and measuring their rows, tilt and left ends, are only tested.
- No cut passes through a staff that's been found. Unless an earlier cut had already taken some of it, no two strips share its ink. The same goes for staves once they've been put in one system.
- No cut is made through a gap that a left-hand line crosses, from any staff of the system above or from the first staff below. That's any line from 2.5 spaces outside to 1 space inside one of their left ends, allowing for tilt, that moves at most a pixel sideways in each row and is at least three quarters black across the gap. It's judged once the whole gap has been scanned, on the ink that no earlier strip has taken. A line that's farther from the left ends is only tested.

A cutter that never cut at all would keep these too, so it's the tests that show that systems are parted.

**Calls return**
- `push_row` and `end_page` always come to an end. That says nothing about how soon.
- No index, sum, division or contract in the library can fail, short of a count that goes up one at a time passing 64 bits. A call can still stop if memory runs out, or at two checks that are made as it runs: that a page has at most 2^50 rows, and that each measurement of a staff is a number within 2^48 pixels.

The proofs trust Stet's standard library, including one assumed fact about its sort.

## What's only tested
- Finding and measuring staves, and so that staves which a reader sees as joined are the ones that the proofs keep together. Random pages try lines, braces and brackets, staves of unequal length, curl, ruled paper, incipits, and tears, blots and missing pieces at the left ends.
- That a staff which isn't found, such as a drum's one line, stays with the system that a line joins it to.
- That each system gets its own strip, and that a line is only found where there is one.
- That a cut goes around ink wherever the gap has a way, and leaves loose markings with the nearer system.
- That strips come out in order and in time, and that a long scan holds few rows and takes no more memory than a short one.
- How tightly strips are cropped, their staff counts, and the C++ class.

All the test pages are drawn by a program, with tilt, curl, dust and wear, at 5 to 42 pixels between a staff's lines. None is a real scan, so try it on some of the collection first. NOTES.md lists the thresholds that might need tuning.

## Where things are
| Path | What it has |
|-|-|
| scorecut.stet | The exported calls |
| proved.stet, src/rules.stet | The promises about a whole page |
| src/sheet.stet, band.stet, strip.stet | The proved code that holds, splits and crops ink |
| src/finder.stet, staff.stet | Finding and tracing staves |
| src/layout.stet, outline.stet, left_line.stet, trail.stet | Grouping staves into systems |
| src/route.stet, grid.stet | The winding cut |
| hosts/cpp/ | The C++ class, the small caller and their tests, which test/hosts.sh runs |
| examples/, tests/ | The engraver of made-up pages, and the tests of whole pages |
