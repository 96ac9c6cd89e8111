# Notes

## Open questions
- **What is the "space between systems" where ink fills it?** A black scanner border, or a frame around the page, runs through every gap. It's ink like any other, so every cut passes through it and every strip is flagged. Should borders be trimmed before the rows are pushed?
- **Does a title deserve a strip of its own?** The spec speaks only of systems, so a title goes with the first system and a footer with the last.

## Rules that must always hold
1. Every black pixel of the page is in exactly one strip, at the place where it was scanned, and no strip has ink that the page didn't.
2. Staves that are joined by a line at their left are never separated, and no staff is ever cut.
3. If a cut passes through ink, the strips on both sides of it are flagged, and no others are.
4. A cut only passes through ink if there's no way around it.
5. Each system gets a strip of its own, with the markings that lie close to it, even if the page is slightly tilted.
6. Strips come out from top to bottom while the page is still being scanned.
