# Reviews

## 2027-01-09, at 7265e3b
I built the release, and drew pages with an engraver of my own. None was a real scan.
- 600 random scores, at 7 to 44 pixels to a space and tilts of up to 3.5°, with cue staves, indents and dust. Each gave the right systems: plain, with a height limit, and with a border.
- Things that resemble staves: pages of text, halftones, line shading, ruled lines, one-line staves and up to six ledger lines. Also noise, black pages and crowded staves. No page took more than a few seconds.
- Marks near the left-hand line on ruled paper, and the limits that README.md and NOTES.md name.
- `cut_page` on a file that's cut short, two pages in one file, its own output, a huge width and a missing folder. The C++ class on four threads, dropped in mid-page, and with bad arguments.

### Bugs
Pages are 2480 by 3508, with no reach or height limit. A "staff at 400" is five bare lines, 2 thick and 20 apart, in columns 200 to 2279, the first in row 400.

**1. On ruled paper, a rehearsal box or a first-ending bracket above the left-hand line parts the system.**
- Input: staves at 400, 660, 920, 1180, 1440 and 1700. They're joined in pairs by lines in columns 400 to 402, in rows 400 to 741, 920 to 1261 and 1440 to 1781. Above the second line is a hollow box, 64 by 64 with sides 3 thick, whose top left corner is column 400, row 844. It's 12 rows clear of the staff.
- Right: three strips of two staves, with no flags, as without the box. SPEC.md says that staves joined by a left-hand line are never separated. NOTES.md excepts only a streak that runs on above the staff, and this line stops at the staff's top.
- Seen: four strips. The second system is cut through its line, into rows 844 to 1089 (torn below) and 1090 to 1261 (torn above).
- The same happens with music on the staves, with the box up to 10 columns left or 15 right, and with a bracket in its place (columns 404 to 405 in rows 844 to 903, and rows 844 to 845 on to column 803). A system of three staves falls into three strips.
- With no mark at all, the first system is parted if the page is cropped so that its staff is at row 0 or 3. At row 10 it's whole.

**2. Five evenly spaced one-line staves, as in a percussion section, put two systems in one strip.**
- Input: a staff at 200, with single lines of the same length and thickness at rows 420, 560, 700, 840 and 980. A line in columns 200 to 202 joins them, from row 200 to 981. The same system is drawn again 980 rows lower, so rows 982 to 1179 are blank.
- Right: two strips, rows 200 to 981 and 1180 to 1961, since nothing joins them (rule 5 in NOTES.md). With four single lines in each system, there are two.
- Seen: one strip, rows 200 to 1961, with no flag. It's the same with notes, with six single lines, or with the lines 120 apart. With 260 rows between the systems, they're parted.
- Five ruled lines above a part do similar harm. With rules at rows 100, 180, 260, 340 and 420, and ten staves from 540 on, 260 apart, the rules and the first staff are one strip that counts one staff.

**3. On ruled paper, a thick left-hand line joins nothing.**
- Input: staves at 400 and 660, and a solid line in columns 400 to 415, rows 400 to 741. That's 0.8 of a space, as from a broad pen, or a bracket that has run into its line.
- Right: one strip of two staves, as when the line is 15 wide. It's straight, whole and bare of notes, which is all that NOTES.md asks.
- Seen: two strips, rows 400 to 567 and 568 to 741, both torn.

**4. A picture in line shading is sliced into strips that each claim a staff.**
- Input: in columns 300 to 2099 and rows 300 to 1699, a pixel is black if the fractional part of y / 7.3 is under 0.28 + 0.12 sin(x / 170) cos(y / 230). That's about 190 level lines that swell and thin, as in an engraved title. Below are five staves from 1900 on, 260 apart.
- Right: five strips, with the picture in the first. NOTES.md says that seven or more lines are shading.
- Seen: 14 strips. The picture is in nine of them, the first of which has rows 300 to 506, and each has `staves=1` and no flag. With 7.7 in place of 7.3 there are 10 strips, and with 6.5 there are 6. Whole numbers from 6 to 10 were right.

### Known limits, for the owner to decide
README.md or NOTES.md gives each of these. I saw each one, and each could hurt a reader.

A system is parted:
- **With no flag,** if over a quarter of its left-hand line is missing across a gap (50 rows of 178), or if the border hides a line that's 3 spaces outside the staves.
- With flags, if only bar lines join it, or if three staves all begin 5 spaces from their line.

Music is parted from what belongs to it, with no flag:
- A height limit makes lyrics or dynamics a strip of their own. NOTES.md asks about 600 dpi, but it happens at 300 too: lyrics 43 rows under a staff came off with a limit of 120.
- An ossia becomes a line of music of its own.
- A staff's top line goes to the border strip if the top border touches it, and that staff then shares the next one's strip. `touches_border` isn't set, since no ink that's left touches the border.

Several lines of music share a strip, which may be too tall to read:
- A shadow that reaches the staves' left ends made all ten one strip. At 10 pixels to a space, one speck of fringe joined two.
- A staff that's struck out isn't found. If every staff has its middle line a quarter of a space out, the page is one strip with no staves. So is a part that has only one-line staves.
- An upright pencil stroke, a stamp within 2.5 spaces of the staves, or a long stem under an indented line joins two lines.
- One black pixel in every 35 rows keeps a title from being divided off.
- Facing pages share their strips, or alternate if their staves aren't level.

## 2027-01-09, at e0121ba
A second review of the same code, which looks where the first didn't. All the pages were drawn again, and none was a real scan.
- 1,000 random scores with a scanner's faults: blur, uneven light, shear, curl, waves, oblong pixels and tilts of up to 4.2°, at 6 to 84 pixels to a space. They had crowded beams, long runs on ledger lines and short lines, and some had a border and a height limit. 990 were right, and the other ten are under the limits below. No system was parted.
- Whether dynamics and lyrics stay with their staff as dust is added. Dithered paper, noise, chord diagrams, bar codes, long rests, tablature, and text in seven real typefaces.
- Wedges of border from a skewed sheet, streaks, pages that end in mid-staff, and widths from 1 up.
- 300 pages of random heights through one C++ cutter, with a reach and a height limit. Each came out as from a new cutter, and memory stayed at 19 MB.

### Bugs
They're numbered on from the first review's. Pages and staves are as there, and "ten staves" are at 400 and then every 260 rows.

**5. Dust hands a staff's dynamics or lyrics to the next line of music, with no flag.**
- Input: staves at 400 and 660, and a mark in columns 1000 to 1039 and rows 532 to 561. That's 50 rows under the first staff and 98 above the second. There are three single black pixels in column 1020, at rows 586, 610 and 635.
- Right: the mark is in the first strip, as it is without those three pixels (rows 400 to 561). SPEC.md keeps stray markings with their staves, as does rule 5 in NOTES.md. Of dust, the notes say only that it can enlarge a strip or end a blank band.
- Seen: rows 400 to 481 and 532 to 741, with no flags. So a player sees the mark over the wrong line.
- Random dust does it too. I put five such marks 40 rows under each of the first nine of ten staves, and scattered single pixels. With 4,000 to a page (0.05% of it), 9 pages of 10 had a mark in the wrong strip. With 2,000, 4 did, and with 1,000, none. Syllables of lyrics went the same way.

**6. On lightly dithered paper, no staff is found.**
- Input: ten staves, and a black pixel wherever the column and the row are both multiples of 8. That's the palest gray of an 8 by 8 ordered dither, as from tinted paper, and it blackens 1.6% of the page.
- Right: ten strips of one staff, as when the same dots are 1 or 4 columns to the right. The staves are whole and plain to see, and meet all that NOTES.md asks. Random noise of 4% gives ten strips too.
- Seen: one strip, rows 0 to 3504, with `staves=0` and no flag. It's the same with the dots moved down by 1 to 7 rows, with only every 32nd row dotted, or at 600 dpi.

**7. Two guitar chord diagrams side by side become a line of music.**
- Input: staves at 400 and 800. Above the second are two grids, whose top left corners are in row 660, at columns 800 and 940. Each has six level lines and six upright ones, 2 thick and 20 apart, so it's 102 pixels square.
- Right: two strips, with the diagrams in the second, as when the second grid is at column 1000 (rows 660 to 881). They're markings 38 rows above that staff and 178 below the other (rule 5 in NOTES.md).
- Seen: three strips, with no flags. The middle one has rows 660 to 761 and `staves=1`, so the song's line is shown without its chords. Any other diagrams in that row go there too.
- It's the same with finger dots and chord names. Grids of five level lines did it when bare, but not with dots.

**8. A line that's all one multi-bar rest isn't found.**
- Input: staves at 400, 660 and 920. Each has a block for a clef in columns 215 to 270, from 20 rows above its first row to 100 below that row, and a bar line in columns 2276 to 2279. The second has a rest's thick bar in columns 290 to 2255 and rows 693 to 708, a space clear of both.
- Right: three strips, as when the bar is in columns 300 to 2245. The staff is whole and evenly ruled, and such lines are ordinary in a part.
- Seen: two strips, with no flags. The first has rows 380 to 760, with two lines of music, and `staves=1`.

### More limits, for the owner to decide
These follow from the rules in README.md and NOTES.md, but could hurt a reader.
- **A border is missed if a white line lies between it and the edge,** even one pixel wide, as when a driver pads its rows. With a shadow in columns 1 to 60 and a reach of 300, the shadow stayed in the music, and the strips were torn. A dead white column inside a frame does the same to the black beyond it.
- A streak in the first third of the staves' length makes all ten one strip, with no flag, if it begins at the first staff or a space above it.
- A staff isn't found if it has a long line two spaces above it and another two spaces below, since that makes seven.
- Of the ten random scores that went wrong, six lost a slur or a hairpin to a neighbor whose own ink came very close. Two lost staves whose lines had broken into dashes, at under 7 pixels to a space. In two, a speckled shadow joined systems. One of those had a reach, which left most of the shadow in the music.
- A3 at 600 dpi took 15 s and over 600 MB, with one staff at the top, one at the bottom and a streak down the page. README.md gives 3 s for a page on which every cut passes through ink.
