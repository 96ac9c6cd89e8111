# Notes

## Open questions
- **Should scanner borders be trimmed before the rows are pushed?** A black border, or a frame around the page, runs through every gap. It's ink like any other, so every cut passes through it and every strip is flagged. If it's within 2.5 spaces of the staves' left ends, it counts as joining them, and the page is one strip.
- **Does a title deserve a strip of its own?** The spec speaks only of systems, so a title goes with the first system and a footer with the last.
- **Should an ossia, or another small staff that no line joins to its system, stay with it?** For now it gets a strip of its own.
- **Should a line join three or more staves that damage has cut off from it altogether?** If nothing of their five lines shows beside it, and it's more than 2.5 spaces from what's left of them, it only joins two staves, and only if it begins and ends within 1.5 spaces of where they do. A longer one can't yet be told from the shadow of the paper's edge when the first cut is due, so it's cut, and the strips are flagged. The alternative is to join them, and so to put more unjoined lines in one strip on pages that have such a shadow.
- **How worn may a left-hand line be?** If more than a quarter of it is missing across a gap, as with a break of 2.2 spaces in 8, the staves are parted, and with no flag, since the cut goes through the break. Allowing more wear would join more of the lines in the next question.
- **Is it all right for high notes under an indented line to join it to the next?** They do if they fill three quarters of the gap below its left end. With notes up to 4 ledger lines, that was a third of made-up pages with a gap of 5 spaces, an eighth with 6, and none with 7. The alternative is to ask more of a line there, which risks parting a staff that begins in the middle of a system.
- **Should a stamp or a note in the margin be kept whole?** One that reaches from one staff's level to the next one's is cut and flagged, though a cut could go around it. Kept whole, it would make one strip much taller.
- **Does the collection have staves that are struck out, creased or unevenly ruled?** A staff often isn't found if a stroke or a crease runs along its whole length, if it's hatched out, or if its lines are out of place by more than a sixth of a space. It then shares a neighbor's strip, with no flag, and isn't counted.
- **Are facing pages ever scanned together?** Staves that stand side by side share a strip, so they have to be split first.

## Rules that must always hold
1. Every black pixel of the page is in exactly one strip, at the place where it was scanned, and no strip has ink that the page didn't.
2. Staves that are joined by a line at their left are never separated, and no staff is ever cut.
3. If a cut passes through ink, the strips on both sides of it are flagged, and no others are.
4. A cut only passes through ink if the gap between the systems has no way around it. A break in a left-hand line isn't a way.
5. Each system gets a strip of its own, with the markings that lie close to it, even if the page is slightly tilted.
6. Strips come out from top to bottom while the page is still being scanned.

## Other rules
A *space* is the distance from one line of a staff to the next.
- A staff is at least 10 spaces long, with at least 4.5 pixels to a space. Its lines are at most 0.45 spaces thick, and have ink along three quarters of their length on average. It carries on across a break of up to 3 spaces.
- Six lines count as a staff, as in tablature, and seven or more are shading.
- A line, bracket or brace joins staves if it's from 2.5 spaces outside to 1 space inside either one's left end, and at least three quarters of it is there. Any other ink that fills so much of that margin joins them too, since two lines of music in one strip do less harm than half a system.
- If a staff's left end is in doubt, each possible one counts: under a blot, after a break in its first 15 spaces (as with an incipit), and at a loose piece of its five lines up to 15 spaces farther left.
- A straight line also joins staves if it's farther in, up to a third of the way along, as on ruled paper. It has to begin at a staff's top, cross that staff and the next, and be whole and bare of notes for seven eighths of the gap. A bar line or an upright pencil stroke can do that too, but not a streak that runs on above the staff for 4 spaces.
- Farther to the right, bar lines alone don't join staves, and a brace that's outside the margin and has no line may not. They're cut, and the strips are flagged.
- Staves that stand side by side, as a coda does, share a strip and count as one staff.
- A gap runs the whole width of the page, as if each staff did, and beyond its ends a staff runs parallel to the longest one next to the gap. So a mark that reaches from one staff's level to the next one's is cut, even in the margin.
- A cut that has to pass through ink crosses as little as it can. But it spares whatever a left-hand line leads to, such as a drum's one-line staff, which isn't counted as a staff. If that line is at least 3 spaces long, a break of up to a space in it counts as ink too.
- Rows are held until their strip comes out, so a long stretch with no staves, or one very long system, is all held.
- Dust is ink, so it's kept, and it can make a strip's rectangle larger.
- A page with ink but no staves is one strip, and a blank page has none.
