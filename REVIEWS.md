# Reviews

## 2027-01-09, at 7265e3b
I built the release, and drew pages with an engraver of my own. None was a real scan.
- 600 random scores, at 7 to 44 pixels to a space and tilts of up to 3.5°, with cue staves, indents and dust. Each gave the right systems: plain, with a height limit, and with a border.
- Things that resemble staves: pages of text, halftones, line shading, ruled lines, one-line staves and up to six ledger lines. Also noise, black pages and crowded staves. No page took more than a few seconds.
- Marks near the left-hand line on ruled paper, and the limits that README.md and NOTES.md name.
- `cut_page` on a file that's cut short, two pages in one file, its own output, a huge width and a missing folder. The C++ class on four threads, dropped in mid-page, and with bad arguments.

### Bugs
Pages are 2480 by 3508, with no reach or height limit. A "staff at 400" is five bare lines, 2 thick and 20 apart, in columns 200 to 2279, the first in row 400.

**1. On ruled paper, a rehearsal box or a first-ending bracket above the left-hand line parts the system.**
- Input: staves at 400, 660, 920, 1180, 1440 and 1700. They're joined in pairs by lines in columns 400 to 402, in rows 400 to 741, 920 to 1261 and 1440 to 1781. Above the second line is a hollow box, 64 by 64 with sides 3 thick, whose top left corner is column 400, row 844. It's 12 rows clear of the staff.
- Right: three strips of two staves, with no flags, as without the box. SPEC.md says that staves joined by a left-hand line are never separated. NOTES.md excepts only a streak that runs on above the staff, and this line stops at the staff's top.
- Seen: four strips. The second system is cut through its line, into rows 844 to 1089 (torn below) and 1090 to 1261 (torn above).
- The same happens with music on the staves, with the box up to 10 columns left or 15 right, and with a bracket in its place (columns 404 to 405 in rows 844 to 903, and rows 844 to 845 on to column 803). A system of three staves falls into three strips.
- With no mark at all, the first system is parted if the page is cropped so that its staff is at row 0 or 3. At row 10 it's whole.

**2. Five evenly spaced one-line staves, as in a percussion section, put two systems in one strip.**
- Input: a staff at 200, with single lines of the same length and thickness at rows 420, 560, 700, 840 and 980. A line in columns 200 to 202 joins them, from row 200 to 981. The same system is drawn again 980 rows lower, so rows 982 to 1179 are blank.
- Right: two strips, rows 200 to 981 and 1180 to 1961, since nothing joins them (rule 5 in NOTES.md). With four single lines in each system, there are two.
- Seen: one strip, rows 200 to 1961, with no flag. It's the same with notes, with six single lines, or with the lines 120 apart. With 260 rows between the systems, they're parted.
- Five ruled lines above a part do similar harm. With rules at rows 100, 180, 260, 340 and 420, and ten staves from 540 on, 260 apart, the rules and the first staff are one strip that counts one staff.

**3. On ruled paper, a thick left-hand line joins nothing.**
- Input: staves at 400 and 660, and a solid line in columns 400 to 415, rows 400 to 741. That's 0.8 of a space, as from a broad pen, or a bracket that has run into its line.
- Right: one strip of two staves, as when the line is 15 wide. It's straight, whole and bare of notes, which is all that NOTES.md asks.
- Seen: two strips, rows 400 to 567 and 568 to 741, both torn.

**4. A picture in line shading is sliced into strips that each claim a staff.**
- Input: in columns 300 to 2099 and rows 300 to 1699, a pixel is black if the fractional part of y / 7.3 is under 0.28 + 0.12 sin(x / 170) cos(y / 230). That's about 190 level lines that swell and thin, as in an engraved title. Below are five staves from 1900 on, 260 apart.
- Right: five strips, with the picture in the first. NOTES.md says that seven or more lines are shading.
- Seen: 14 strips. The picture is in nine of them, the first of which has rows 300 to 506, and each has `staves=1` and no flag. With 7.7 in place of 7.3 there are 10 strips, and with 6.5 there are 6. Whole numbers from 6 to 10 were right.

### Known limits, for the owner to decide
README.md or NOTES.md gives each of these. I saw each one, and each could hurt a reader.

A system is parted:
- **With no flag,** if over a quarter of its left-hand line is missing across a gap (50 rows of 178), or if the border hides a line that's 3 spaces outside the staves.
- With flags, if only bar lines join it, or if three staves all begin 5 spaces from their line.

Music is parted from what belongs to it, with no flag:
- A height limit makes lyrics or dynamics a strip of their own. NOTES.md asks about 600 dpi, but it happens at 300 too: lyrics 43 rows under a staff came off with a limit of 120.
- An ossia becomes a line of music of its own.
- A staff's top line goes to the border strip if the top border touches it, and that staff then shares the next one's strip. `touches_border` isn't set, since no ink that's left touches the border.

Several lines of music share a strip, which may be too tall to read:
- A shadow that reaches the staves' left ends made all ten one strip. At 10 pixels to a space, one speck of fringe joined two.
- A staff that's struck out isn't found. If every staff has its middle line a quarter of a space out, the page is one strip with no staves. So is a part that has only one-line staves.
- An upright pencil stroke, a stamp within 2.5 spaces of the staves, or a long stem under an indented line joins two lines.
- One black pixel in every 35 rows keeps a title from being divided off.
- Facing pages share their strips, or alternate if their staves aren't level.
