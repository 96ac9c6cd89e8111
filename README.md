# scorecut
scorecut cuts a scanned page of sheet music into its lines of music, so that a small screen can show them one at a time. It's a library for a C++ program. Your program keeps the scanner and passes in each row of black and white pixels, and the library hands back the lines as it finishes them.

A *staff* is the five lines that notes are written on. A *system* is one line of music. It's either a single staff, or several that are played together and are joined at the left by an upright line, a brace or a bracket. The library finds the staves, even if the page is tilted by up to about 4°, and groups them into systems.

It then cuts through the space between each system and the next. The cut winds around notes, words and pencil marks, so that they stay with their own system. Each system comes out as a *strip*, which is a picture together with its place on the page. No ink is lost. If a cut has to pass through ink, the strips on both sides are flagged as *torn*.

## Cut a page
Run these commands in this folder to build the library.
```sh
stet release scorecut.stet --lib c -o out
cc -O2 -c out/scorecut_rt.c -o out/scorecut_rt.o
```

Save this program as out/example.cpp. It makes up a page with three staves, of which the first two are joined, and cuts it.
```cpp
#include <iostream>

#include "scorecut.hpp"

// This stands in for the scanner.
bool is_black(int x, int y) {
  for (int top : {100, 300, 500}) {
    if (80 <= x && x < 720 && top <= y && y < top + 82 && (y - top) % 20 < 2) return true;
  }

  return 80 <= x && x < 83 && 100 <= y && y < 382;
}

void show(const std::vector<scorecut::Strip> &strips) {
  for (const auto &strip : strips) {
    std::cout << "top=" << strip.top << " height=" << strip.height
              << " staves=" << strip.staff_count << '\n';
  }
}

int main() {
  const int width = 800, height = 700;
  scorecut::Cutter cutter(width);
  for (int y = 0; y < height; ++y) {
    // A row has eight pixels in each byte, with the leftmost in the highest bit, and 1 for black.
    std::vector<std::uint8_t> row(cutter.row_size());
    for (int x = 0; x < width; ++x) {
      if (is_black(x, y)) row[x / 8] |= 0x80 >> (x % 8);
    }

    show(cutter.push_row(row.data(), row.size()));
  }

  show(cutter.end_page());
}
```

Then build it and run it.
```sh
c++ -std=c++17 -O2 -I out -I hosts/cpp out/example.cpp out/scorecut_rt.o out/libscorecut.a -pthread -o out/example
out/example
```

It prints a line for each of the two systems.
```text
top=100 height=282 staves=2
top=500 height=82 staves=1
```

The cutter only needs to know the page's width. A strip usually comes out just after the next system's first staff has been scanned, and the last one comes out at `end_page`. The cutter is then ready for another page of the same width.

A strip's `pixels` are in the same format as the rows, with `row_size` bytes to a row. The picture is cropped to its ink. It's `width` by `height` pixels, and belongs at `left` and `top` on the page. Since cuts wind, two strips' rectangles may overlap, but their ink never does. `staff_count` is 0 if no staff was found in the strip, and `is_torn_above` and `is_torn_below` say where it's torn.

### Two options
A scanner often leaves a black *border* along the page's edges. To set that aside, give the cutter a *reach*, which is how many pixels a border can come in from an edge, as in `scorecut::Cutter cutter(width, reach)`. The border then comes out in strips of its own, which have `is_border` set. The others are *music strips*, and one whose ink touches the border has `touches_border` set.

A strip may be too tall for the screen, as when it has the page's title. Give the cutter a *height limit* in rows, as in `scorecut::Cutter cutter(width, reach, height_limit)`, and it divides each taller strip into *pieces* where it can. The reach may be 0. In C, that call is `scorecut_Cutter_with_height_limit`.

A bad width, reach, height limit or row size throws `std::invalid_argument`. If memory runs out or the library meets a bug, it throws `std::runtime_error`, and that cutter is lost.

### Cut a file
The small program `cut_page` reads a page in binary PBM format, and saves each strip as it's completed. These commands try it on a made-up page, and any binary PBM file will do in its place.
```sh
c++ -std=c++17 -O2 -I out hosts/cpp/cut_page.cpp out/scorecut_rt.o out/libscorecut.a -pthread -o out/cut_page
stet build examples/write_sample.stet -o out/write_sample
out/write_sample | out/cut_page out/line
```
```text
out/line-1.pbm left=32 top=3 staves=3
out/line-2.pbm left=0 top=1221 staves=2
out/line-3.pbm left=40 top=1878 staves=1
out/line-4.pbm left=160 top=2227 staves=1 torn-below
out/line-5.pbm left=152 top=2595 staves=1 torn-above
```
With `cut_page --border N PREFIX`, the reach is N pixels. A music strip's line then ends in ` touches-border` if that applies, and border strips are numbered separately, as in `PREFIX-border-1.pbm left=0 top=0 border`. With `--height N`, on either side of `--border N`, the height limit is N rows, and pieces are numbered and listed like other music strips.

## What's proved
The compiler proves the promises below. They hold for every page, width, reach and height limit, and a piece counts as a music strip. src/rules.stet and proved.stet state the ones about a whole page.

A *space* is the distance from one line of a staff to the next. A *left-hand line* is whatever joins a system's staves at the left, and a *gap* is the room between a staff and the next one below.

**Ink and flags**
- Every black pixel is in exactly one strip, music or border, at the place where it was scanned, and the strips' pictures have no other ink. Each picture has just the bytes that its width and height call for.
- Whenever the ink of two music strips touches, by a side or a corner, the earlier one is flagged as torn below and the later one above. Neither flag is set otherwise.
- A music strip is flagged as touching border just if its ink touches a border strip's.
- A border strip has no staves, no flags, and no ink from beyond the reach. That holds on each of a cutter's pages.
- A width, a reach or a height limit is refused just if it's out of range. A row is refused just if it has the wrong size, and then nothing changes.

**Staves.** These are only about staves that have been found, and where they were measured to be (src/outline.stet). Finding them in time, and measuring their rows, tilt and left ends, are only tested.
- Once a staff has been found, no cut passes through it. So no two music strips share its ink, unless a cut took some before it was found. The same goes for staves once they've been put in one system.
- No cut is made through a gap that a left-hand line crosses near a staff's left end. That's any staff of the system above, or the first staff below.
  - *Near* is from 2.5 spaces outside to 1 space inside, allowing for tilt. A line that's farther away, as on ruled paper, is only tested.
  - The line has to be at least three quarters black across the gap, and move at most a pixel sideways in each row.
  - It's judged once the whole gap has been scanned, leaving out border and any ink that an earlier strip took.
- Nor is a cut made if the border could be hiding all or part of such a line, beside a staff that's next to the gap.
  - Here *near* is from three quarters of a space outside to 1 space inside.
  - If the border comes within a quarter of a space of the ends of the staff's three inner lines, *near* goes out to the page's edge.

**Pieces.** These are about each strip as it's cut off (src/pieces.stet).
- Its pieces together have just the ink that it had, and the same ink is left for later strips whatever the limit.
- Its pieces come from top to bottom, with at least 40 rows between the ink of any two.
- No two of them share a staff that's been found, or staves of one system.
- If it fits the limit, or there's none, it comes out in one piece. That's proved of the code that divides a strip. That this code is handed the caller's limit is only tested.

A cutter that never cut at all, never found a border or never divided a strip would keep all these too. So would one that took music within the reach for border. It's the tests that show that systems are parted, just the borders set aside, and tall strips divided.

**Calls return**
- `push_row` and `end_page` always come to an end. That says nothing about how soon.
- No index, sum, division or contract in the library can fail, short of a count that goes up one at a time passing 64 bits. A call can still stop if memory runs out, or at two checks that are made as it runs: that a page has at most 2^50 rows, and that each measurement of a staff is a number within 2^48 pixels.

The proofs trust Stet's standard library, including one assumed fact about its sort.

## What's only tested
The rest is tested on made-up pages. [Rules and limits](#rules-and-limits) explains the terms that are new here.
- Finding and measuring staves, and so that staves which a reader sees as joined are the ones that the proofs keep together. Random pages try lines, braces and brackets, staves of unequal length, curl, dither, ruled paper, thick lines, marks and crops above the line, incipits, and tears, blots and missing parts at the left ends.
- Which ink is border, and that the music is then as on a clean page. The tests try frames, and shadows that lean, taper, wave and stop, with fringe, pinholes and marks that run into them.
- That a border which is a space clear joins nothing, and that a hidden line keeps its staves when it passes short ones, is on ruled paper, or leads to a staff that isn't found.
- That a staff which isn't found, such as a drum's one line, stays with the system that a line joins it to, with a height limit or without.
- That a tall strip is divided at the right bands, and that all else comes out just as with no limit, and at the same row. Random pages are compared with a slow model of the rule.
- That a streak or a crease joins nothing, and that a line under a mark isn't taken for one. Random pages try streaks that break, lean, waver and touch notes, with crops and frames, and lines of up to ten staves.
- That each system gets its own strip, that a row of chord diagrams doesn't, and that a line is only found where there is one.
- That a cut goes around ink wherever the gap has a way, and leaves loose markings with the nearer system.
- That specks move no other ink, and aren't torn. Random pages are cut with them and without.
- That strips come out in order and in time, and that a long scan holds few rows and takes no more memory than a short one.
- How tightly strips are cropped, their staff counts, and the C++ class.

All the test pages are drawn by a program, with tilt, curl, dust and wear, at 5 to 42 pixels between a staff's lines. None is a real scan, so try it on some of the collection first. NOTES.md lists more of the thresholds that might need tuning.

## Where things are
| Path | What it has |
|-|-|
| scorecut.stet | The exported calls |
| proved.stet, src/rules.stet, promises.stet | The promises about a whole page |
| src/border.stet | The proved code that sets the border aside |
| src/border_finder.stet, rim.stet | Deciding which ink is border |
| src/music.stet | Cutting what's left into systems |
| src/speck.stet, print.stet | Telling dust and dither from print, and keeping a copy without them |
| src/finder.stet, staff.stet, outline.stet | Finding, tracing and measuring staves |
| src/layout.stet | Grouping staves into systems, and deciding when to cut |
| src/scan.stet, gap.stet | What's been scanned so far, and the gaps between staves |
| src/left_line.stet, hidden_line.stet | Left-hand lines at the staves' left ends, and under the border |
| src/streak.stet | Telling any other left-hand line from a streak |
| src/trail.stet, tracker.stet | Following an upright line, a short way or to its end |
| src/parting.stet, route.stet, grid.stet | Preparing the winding cut, and finding it |
| src/pieces.stet, division.stet, extent.stet | Dividing a tall strip, choosing where, and the rows that have to stay whole |
| src/sheet.stet, band.stet, strip.stet | The proved code that holds, splits and crops ink |
| hosts/cpp/ | The C++ class, the small caller and their tests, which test/hosts.sh runs |
| examples/ | The engraver of made-up pages |
| tests/, tests/helpers/ | The tests of whole pages, by subject, and the helpers that they share |

## Rules and limits
You can skip the rest of this page until a scan comes out wrong. Each part gives a rule, and then the pages on which it falls short.

### Finding staves
**The rule.** A staff is five evenly spaced lines, or six as in tablature. NOTES.md gives the sizes.

**The rule's limits**
- A staff often isn't found if it's struck out, creased along its length, or ruled unevenly by more than a sixth of a space. It then shares a neighbor's strip, with no flag, and isn't counted.
- Nor is a staff found if it has a long line two spaces above it and another two spaces below, since that makes seven.
- With under 7 pixels to a space, a staff may be missed if its lines have broken into dashes.
- If no staff on a page is found, as in a part that has only one-line staves, its music is one strip with no staves, unless a height limit divides it.
- A line of music that's nearly all one multi-bar rest may not be found either.
- Five evenly spaced one-line staves or rules may be taken for a staff, and put two systems in one strip.
- A picture in line shading may be sliced into strips that each count a staff.

### Joining staves
**The rule.** A line, bracket or brace joins staves if it's from 2.5 spaces outside to 1 space inside either one's left end, and at least three quarters of it is there. On *ruled paper*, the staves begin well before the music does, so a straight line may also join them up to a third of the way along.

**The rule's limits**
- If more than a quarter of a left-hand line is missing across a gap, its staves are parted with no flag.
- Beyond a staff's first third, bar lines alone don't join staves, and a brace that's farther from their ends than the rule allows may not, if it has no line. They're cut, and the strips are flagged.
- If damage has cut staves off from their line altogether, by more than 2.5 spaces, the line only joins two of them, and only if it begins and ends within 1.5 spaces of where they do. Three or more are parted, and flagged as torn.
- On ruled paper, a left-hand line that's much over a space thick joins nothing, and is torn.
- An ossia, or another small staff that no line joins to its system, gets a strip of its own.
- An upright pencil stroke in the staves' first third, or a stamp within 2.5 spaces of their left ends, can join two lines of music. So can a long stem under an indented line.
- High notes under an indented line join it to the next if they fill three quarters of the gap below its left end. With notes up to 4 ledger lines, that was a third of made-up pages with a gap of 5 spaces, an eighth with 6, and none with 7.
- Staves that stand side by side share a strip, as a coda does, and count as one staff. So facing pages have to be split first, or they share their strips, or alternate if their staves aren't level.

### Streaks and creases
**The rule.** A *streak* is an upright line from the scanner, or from a crease in the paper. It runs on past the staves, above and below, and a left-hand line doesn't. A streak joins nothing, though it has small breaks or touches notes. The cut goes through a break in the gap if there is one, and otherwise tears the streak and sets the flags.
- A line that runs on unbroken above a staff, for about 4 spaces or off the page, is a streak from there down.
- If it has a break there, or the page is cropped close, it could be a left-hand line under a mark. So it's followed to its lower end, and is a streak only if it runs on past its last staff too. That takes about 4 spaces or the page's edge if it's unbroken there. Across a break it takes 10 spaces, or 5 that reach the edge or the border.

**The rule's limits**
- A streak that doesn't run on at both ends can join **all the staves that it crosses, however many,** with no flag. That's one that begins within about 3 spaces of its first staff. It's also one with a break there that doesn't run on below, as when the page is cropped close under its last staff.
- A break of over 2 spaces ends a streak, and so does a long stretch with over a quarter missing. Each part is then judged alone.
- A streak within 2.5 spaces outside or 1 space inside the staves' left ends joins them all, as a line there does.
- While a line is being followed to its lower end, the strips wait and their rows are held. So a streak with a break or a note just above the first staff can hold a page's strips until `end_page`. A hundred pages end to end, with one such streak through them all, took about 70 s and 650 MB.
- On ruled paper, a real line that seems to run on is taken for a streak, and its system is parted, with flags. That takes one of these:
  - A mark that touches the top of the line, or of a bracket beside it, and carries that on for 4 spaces or off the page.
  - A mark or a close crop above the line, together with a mark below it that runs on as a streak would.
  - A streak that comes within about a space of the line, or ends within 2 spaces above it. If there's a mark above the line, a bracket or a clef can bridge a little more.
- A streak that runs into such a line farther down can carry it on to the staves below, and join them.

### Markings
**The rule.** A cut goes around ink wherever the gap has a way, and leaves each loose marking with the nearer system.

**The rule's limits**
- A title goes with the first system, and a footer with the last, unless a height limit divides them off.
- A slur or a hairpin can go to the next system, or the one before, if that one's own ink comes very close to it.
- A stamp or a note in the margin that reaches from one staff's level to the next one's is cut, and flagged as torn.

### Chord diagrams
**The rule.** A stretch of staff lines that's under 10 spaces long from break to break, and that four or more upright lines cross, is a chord diagram. It doesn't count toward a staff's length, so a row of diagrams is a marking like any other, and goes with the nearer system.

**The rule's limits**
- Diagrams that touch each other, or one that's 10 spaces long, may be taken for a staff.
- A staff isn't found if nearly all of it is in such stretches.

### Dust and dither
**The rule.** A *speck* is a blob of ink that fits in 3 by 3 pixels, and touches no other ink by a side or a corner. Staves and cuts are found as if the specks weren't there. So dust doesn't decide which strip a larger mark goes to, and lightly dithered paper gives the same systems as white. Each speck is kept, whole, in the strip on its side of the cut.

**The rule's limits**
- Its size is in pixels, whatever the resolution. Specks that touch each other can make a larger mark, which does steer the cut. At a low resolution, a staccato dot may be a speck.
- A speck that lies in a line of ink, like a dash of a worn staff line, counts as part of that line. That can change a measurement by a pixel, and so tip a mark that's just midway between two systems.
- Specks count toward a left-hand line, so they can join two systems if other ink nearly does.
- A very faint staff can be missed if much of what's left of it is specks. With a quarter of the ink gone from lines a pixel thick, that was about one made-up page in a hundred.

### Borders
The reach is how many pixels a border can come in from any of the four edges, from 0 to a quarter of the width. With 0, which is the default, nothing is border.

**The rule.** From each pixel of an edge, the black is followed straight in, past pinholes of up to 8 by 8, as far as the reach.
- The *solid part* is as deep as that black stays for 100 pixels along the edge. It also takes in the crests of waves, which rise from there by up to a pixel in every two. It leaves out marks, which stick out by more than 8 pixels, either abruptly or in a bump as narrow as a note head.
- The *fringe* is each blob of the remaining ink that lies wholly within 8 pixels of the solid part, and within the reach. A blob that's more than 32 pixels tall is a line and not fringe, and so is a loose one that's more than 32 wide.

**The strips**
- Border ink comes out about every 256 rows, in a strip that has all the border of those rows, and no staves or flags. Each kind of strip comes out from top to bottom, with the two kinds mixed.
- Music is cut and cropped as if the border were white. *Torn* is only about two music strips, and `touches_border` says that a strip's ink touches border ink, by a side or a corner.
- Where a left-hand line could run under the border, the border counts as that line. So a shadow that reaches the staves' left ends joins them, and one that's a space clear of them doesn't.
- A music strip comes out up to the reach plus 182 rows later than it would with no reach.

**The rule's limits**
- Its sizes are in pixels, whatever the resolution.
- Black that's beyond the reach, or that runs for less than 100 pixels along the edge, is music, and can tear or join strips as any ink does. So can the crest of a sharp wave: one of 12 pixels either way has to be at least 120 long.
- A border is missed if a white line lies between it and the edge, even one that's a pixel wide, as when a driver pads its rows. A dead white column inside a frame does the same to the black beyond it.
- A shadow that's more speckled than solid can stay in the music, and join systems, even with a reach.
- Ink that lies along a border or an edge, touching it for 100 pixels, is border. That may be a bracket, or a staff's outer line, and then the staff isn't found and shares its neighbor's strip. `touches_border` isn't set unless some other ink touches the border.
- A round blot that's 60 pixels or more across can lose more than 8 pixels too.
- A mark that's wholly within 8 pixels of the solid part is fringe, so it sets no flag.
- Only border within three quarters of a space of the staves' left ends is taken to hide a line. A system that's joined only by a line, brace or bracket that's farther out is parted, with no flag, if the border hides over a quarter of that.
- With fewer than about 12 pixels to a space, a speck of fringe can reach the staves from a border that's a space clear, and join them.

### Tall strips
The height limit is a number of rows, and lasts from page to page. With 0, which is the default, nothing is divided, and a negative one is refused.

**The rule.** A music strip that's taller than the limit is divided in two at a *blank band*: 40 or more rows in succession in which that strip has no ink. It takes the tallest band that it can, or the uppermost of equals, and then treats each piece in the same way.
- It can't take a band that would cut a staff or part a system, as where a left-hand line is broken or hidden by the border. So one piece has all the strip's staves, and the others have none.
- Each piece is a music strip like any other, cropped to its ink, with its own position and flags.
- A strip's pieces come out together, from top to bottom, when the whole strip would have. Border strips are never divided.

**The rule's limits**
- A strip or piece that can't be divided comes out as it is, too tall.
- A speck of dust ends a blank band, so a very dusty page may stay too tall.
- A blank band is 40 rows at any resolution, which is about two spaces at 300 dpi and one at 600. So at either, a height limit can part lyrics or dynamics from their staff, as a piece of their own.
- A staff that isn't found is only kept from being divided if a left-hand line joins it to one that is, and it begins level with that one. Otherwise it's treated like a title, and if it's bare and its spaces are over 40 rows, its lines can be parted.
- A long rule that begins at a border which hides the system's left ends is taken for a one-line staff, and stays with the system.

### Time and memory
The sample page, which is A4 at 300 dpi, takes about 0.13 s, and a hundred of them end to end take under 20 MB. A3 at 600 dpi takes 0.2 s, or 3 s if every cut has to pass through ink. A reach adds about 10 ms to a bordered A4 page, or 20 ms with a deep frame. A height limit adds a few milliseconds to a page, and dither up to 0.1 s at A4.

A very tall gap with ink right across it can take far more time and memory than these figures. A3 at 600 dpi, with a staff at the top, one at the bottom and a streak between them, took 10 to 15 s and about 650 MB.
