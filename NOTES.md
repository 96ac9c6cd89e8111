# Notes

## Open questions
- **What about a brace or bracket that a border hides in whole or in part, when the border is a space clear of the staves?** A border that far out has to join nothing, and yet a hidden line has to join its staves. A page with such a brace can look just like one without, so the first rule wins: only border within three quarters of a space counts as hiding a line. It matters only for a system that has no line at its staves' own left ends. Random shadows across the margin parted about 3% of made-up pages whose staves had only braces.

## Rules that must always hold
1. Every black pixel of the page is in exactly one strip, music or border, at the place where it was scanned, and no strip has ink that the page didn't.
2. Staves that are joined by a line at their left are never separated, even if a border touches or hides that line, and no staff is ever cut.
3. If the ink of two music strips touches, both are flagged as torn, and no others are. A music strip is flagged as touching border just if its ink touches border ink. A border strip has no staves and no flags.
4. A cut only passes through ink if the gap between the systems has no way around it. A break in a left-hand line isn't a way.
5. Each system gets a strip of its own, with the markings that lie close to it, even if the page is slightly tilted.
6. Each kind of strip comes out from top to bottom while the page is still being scanned. A reach delays a music strip by at most the reach plus 200 rows.
7. No border strip has ink from beyond the reach, and no border carries over to the next page. With a reach of 0 there's no border.

## Other rules
A *space* is the distance from one line of a staff to the next.
- A staff is at least 10 spaces long, with at least 4.5 pixels to a space. Its lines are at most 0.45 spaces thick, and have ink along three quarters of their length on average. It carries on across a break of up to 3 spaces.
- Six lines count as a staff, as in tablature, and seven or more are shading.
- A line, bracket or brace joins staves if it's from 2.5 spaces outside to 1 space inside either one's left end, and at least three quarters of it is there. Any other ink that fills so much of that margin joins them too, since two lines of music in one strip do less harm than half a system.
- If a staff's left end is in doubt, each possible one counts: under a blot, after a break in its first 15 spaces (as with an incipit), and at a loose piece of its five lines up to 15 spaces farther left.
- A straight line also joins staves if it's farther in, up to a third of the way along, as on ruled paper. It has to begin at a staff's top, cross that staff and the next, and be whole and bare of notes for seven eighths of the gap. A bar line or an upright pencil stroke can do that too, but not a streak that runs on above the staff for 4 spaces.
- Farther to the right, bar lines alone don't join staves, and a brace that's outside the margin and has no line may not. They're cut, and the strips are flagged.
- Staves that stand side by side, as a coda does, share a strip and count as one staff.
- A gap runs the whole width of the page, as if each staff did, and beyond its ends a staff runs parallel to the longest one next to the gap. So a mark that reaches from one staff's level to the next one's is cut, even in the margin.
- A cut that has to pass through ink crosses as little as it can. But it spares whatever a left-hand line leads to, such as a drum's one-line staff, which isn't counted as a staff. If that line is at least 3 spaces long, a break of up to a space in it counts as ink too.
- Rows are held until their strip comes out, so a long stretch with no staves, or one very long system, is all held. Its border strips still come out as it goes.
- Dust is ink, so it's kept, and it can make a strip's rectangle larger.
- A page with ink but no staves is one music strip, and one that's blank apart from its border has none.
- Music is cut as if the border were white paper, except where the border may hide a left-hand line. Border ink counts as line from three quarters of a space outside a left end of a staff that's next to the gap, or of one that the border reaches.
- If the border reaches the left end of a staff that's next to the gap, that end may be anywhere under it. Any line from there out to the page's edge then joins the staves, so a thin border that carries on through the gap does, even if it's clear of the other staff.
- If something in a gap runs into border that may hide a line, the cut treats that border as a line that stops short, and goes around it.
