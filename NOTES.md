# Notes

## Rules that must always hold
1. Every black pixel of the page, dust and dither included, is in exactly one strip, music or border, at the place where it was scanned, and no strip has ink that the page didn't.
2. Staves that are joined by a line at their left are never separated, whatever is written above them and even if a border touches or hides that line, and no staff is ever cut. That outranks the height limit. README.md gives this rule's limits, under "Finding staves", "Joining staves", "Streaks and creases", "Borders" and "Tall strips".
3. If the ink of two music strips touches, both are flagged as torn, and no others are. A music strip is flagged as touching border just if its ink touches border ink. A border strip has no staves and no flags.
4. A cut only passes through ink if the gap between the systems has no way around it. A break in a left-hand line isn't a way.
5. Each system gets a strip of its own, with the markings that lie close to it, even if the page is slightly tilted. Only a height limit parts them from it.
6. Each kind of strip comes out from top to bottom while the page is still being scanned. But strips may wait for the end of a line that may be a streak, since a late strip does less harm than half a system. A reach delays a music strip by at most the reach plus 200 rows.
7. No border strip has ink from beyond the reach, and no border carries over to the next page.
8. A height limit changes only the music strips that are taller than it, and divides them only at blank bands: 40 or more rows in succession in which that strip has no ink. A strip's pieces have just the ink that it had, and come out together, from top to bottom, when the whole strip would have.
9. Loose specks never move a larger mark to another line of music. README.md says what a speck is, and gives this rule's limits, under "Dust and dither".
10. A streak that runs down the whole page, clear of the staves' left ends, doesn't join lines of music, even if it has small breaks. Where a page can't settle that, the staves stay together. README.md says what a streak is, and gives this rule's limits, under "Streaks and creases".

## Other rules
README.md explains the terms.

**Finding staves**
- A staff is at least 10 spaces long, with at least 4.5 pixels to a space. Its lines are at most 0.45 spaces thick, and have ink along three quarters of their length on average. It carries on across a break of up to 3 spaces. Leaving out breaks and chord diagrams, it has to have 7.5 spaces left.
- Seven or more lines are shading, and not a staff.

**Joining staves**
- Any ink that fills the margin at the staves' left ends as a line would joins them too, since two lines of music in one strip do less harm than half a system.
- If a staff's left end is in doubt, each possible one counts: under a blot, after a break in its first 15 spaces (as with an incipit), and at a loose stretch of its five lines up to 15 spaces farther left.
- A line that's farther in, as on ruled paper, has to begin at a staff's top, cross that staff and the next, and be whole and bare of notes for seven eighths of the gap. A bar line can do that too.
- A note on such a line is anything over three quarters of a space wide. If most of the line is over half a space thick, as from a broad pen, it's anything over a space and a sixth, or a space and 2 pixels if that's more.
- Such a line has a break at a staff's top or bottom if there's any within a quarter of a space of it. In the next space and a half, it takes a break of over a sixth of a space, and at least 3 rows.
- A line that ends within a space and a half of a staff's bottom never runs on below. Nor does one that ends at a staff that wasn't found, such as a drum's one line.
- A streak is followed if it leans by up to a pixel in 6 rows.

**Cuts and strips**
- A gap runs the whole width of the page, as if each staff did, and beyond its ends a staff runs parallel to the longest one next to the gap.
- A cut that has to pass through ink crosses as little as it can. But it spares whatever a left-hand line leads to, such as a drum's one-line staff, which isn't counted as a staff. If that line is at least 3 spaces long, a break of up to a space in it counts as ink too.
- Rows are held until their strip comes out, so a long stretch with no staves, or one very long system, is all held. Its border strips still come out as it goes.
- A speck is a dash of a worn line if two thirds of the 15 columns around it have ink at its level. So is one in an upright line that's as full, with a break of just a pixel at each end. Dashes count when staves and lines are traced, but don't steer a cut.
- Dust can make a strip's rectangle larger.
- A page that's blank apart from its border has no music strip.

**Borders**
- Border ink counts as line from three quarters of a space outside a left end of a staff that's next to the gap, or of one that the border reaches.
- If the border reaches the left end of a staff that's next to the gap, that end may be anywhere under it. Any line from there out to the page's edge then joins the staves, so a thin border that carries on through the gap does, even if it's clear of the other staff.
- If something in a gap runs into border that may hide a line, the cut treats that border as a line that stops short, and goes around it.

**Tall strips**
- A strip isn't divided between staves that stand side by side, even if tilt leaves a blank band there.
- When a strip is divided, any line counts as a staff that wasn't found if it begins level with the system's left end, runs parallel to it, and has ink along three quarters of its first 10 spaces.
- Since cuts wind, a strip's last piece may begin lower on the page than the next strip does.
