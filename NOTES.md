# Notes

## Open questions about the spec
- **What is a piece's "firing temperature"?** The spec gives one, but also two firings that must suit its clay and glaze. So a piece has a bisque range, the most heat that its clay can take, and a glaze range. With no glaze range it's fired only once.
- **Does a due date outrank a long wait?** The spec gives priority to waiting, so the due date only breaks ties. Work that will be late is marked, for the technician to move by hand.
- **How many kilns, shelves and posts are there?** One kiln, with rectangular shelves. Shelves and posts never run out. Posts aren't stacked, so list a stacked pair as one more size.
- **What does "prints" mean?** Sheets are plain text, saved as files or written to standard output. The program doesn't talk to a printer.

## Rules that must always hold
1. The shelves and posts of a planned firing never add up to more than the kiln's height.
2. Every piece in a planned firing has its clearance: above it, from its neighbors and from the posts. None hangs over its shelf's edge.
3. A piece enters only a firing that suits its clay and glaze.
4. A piece's glaze firing always follows its bisque firing, with time between for glazing.
5. When the program fills a firing, newer work never takes room from work that has waited longer.
6. No piece is lost. It stays in the plan until it's deleted, a refused change changes nothing, and a crash leaves a whole plan on the disk.

## Other rules
- Lengths are centimeters, to one decimal place, up to 1,000 cm. Temperatures are whole °C up to 2,000, and the two waits are 1 to 365 days.
- The kiln's height runs from the underside of the bottom shelf to the lid.
- Posts stand in a strip down each side of a shelf. The top shelf has none, so it takes pieces that are too wide or too tall for any other.
- A footprint is a rectangle, turned with its long side across unless it only fits lengthwise.
- A glaze firing is at least the firing days plus the glazing days after the bisque. Two firings are at least the firing days apart.
- A piece can't be in a firing that's dated before it was handed in.
- A shelf that's left empty is taken out. A piece that's taken out of its bisque firing leaves its glaze firing too.
- A firing can be marked as fired once its date has come, and a glaze firing only after its pieces' bisque firings. Nothing then moves in or out of it unless it's reopened, though a piece can still be deleted. It no longer has to fit the kiln's settings.
- The number of a deleted piece or firing isn't used again.
- A piece's wait counts from the day it was handed in, for both of its firings.
- Filling a firing leaves the pieces that are in it on their shelves. It passes over a piece that it finds no room for and goes on, so newer work can take the room that's left. Moving a piece by hand ignores the queue.
- A piece is pointed out as tall if it's over one and a half times its shelf's middle height, and costs the shelf at least 5 cm.
- A piece is ready when its last firing is unloaded. It's marked late if that's after its due date, or would be even if its remaining firings came as soon as they could.
- Undo goes back up to 100 changes, within one run.
- Only one planner can have a folder open. A plan.json that's damaged or breaks a rule is refused, and left as it is.
- If a save fails, a warning stays up and the save is tried again. If it still fails at the end, the plan is written to standard output.
- Students' names that differ only in case are one student.
- A glaze firing's sheet warns of each bisque firing that it depends on and that isn't marked as fired. A fired firing has no sheet.
