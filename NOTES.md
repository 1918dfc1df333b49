# Notes

## Open questions about the spec
- **What is a piece's "firing temperature"?** The spec gives one, but also two firings that must suit its clay and glaze. So a piece has a bisque range, the most heat that its clay can take, and a glaze range. With no glaze range it's fired only once.
- **Does a due date outrank a long wait?** The spec gives priority to waiting, so the due date only breaks ties. Work that will be late is marked, for the technician to move by hand.
- **How many kilns, shelves and posts are there?** One kiln, with rectangular shelves. Shelves and posts never run out. Posts aren't stacked, so list a stacked pair as one more size.
- **What does "prints" mean?** Sheets are plain text, saved as files or written to standard output. The program doesn't talk to a printer.

## Rules that must always hold
1. The shelves and posts of a planned firing never add up to more than the kiln's height.
2. Every piece in a planned firing has its clearance: above it, from its neighbors and from the posts. None hangs over its shelf's edge.
3. A piece enters only a firing that suits its clay and glaze.
4. A piece's glaze firing always follows its bisque firing, with time between for glazing.
5. When the program fills a firing, newer work never takes room from work that has waited longer.
6. No piece is lost. It stays in the plan until it's deleted, a refused change changes nothing, and a crash leaves a whole plan on the disk.

## Other rules
