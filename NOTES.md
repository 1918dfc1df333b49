# Notes

## Rules that must always hold
1. The shelves and posts of an unfired firing never add up to more than the kiln's height.
2. Every piece in an unfired firing has its clearance: above it, from its neighbors and from the posts. None hangs over its shelf's edge.
3. A piece enters only a firing that suits its clay and glaze.
4. A piece's glaze firing always follows its bisque firing, with time between for glazing.
5. Filling a firing is fair to older work, which means work that's earlier in the waiting list.
   - Newer work never gets room that an older piece, left waiting, could have had. Take out the newer pieces that the fill added, and the older one still has no place in that firing. So a fill passes over a piece that it finds no room for and goes on, and newer work takes only the room that older work can't use.
   - A newer piece is never loaded while an older one that may enter, and is no larger, is left waiting. The older piece gets the spot, and the newer one tries again.
   - The pieces that were in the firing stay on their shelves, however new they are. Those that are added go together by height.
6. No piece is lost. It stays in the plan until it's deleted, a refused change changes nothing, and a crash leaves a whole plan on the disk.
7. Marking a firing as fired fixes its day of unloading, so changing the kiln's settings never changes when fired work came out. "Out on", ready, late, the time for glazing and when the kiln is free all count from that day. A reopened firing follows the days to fire and the open days again. In a plan that was saved without days of unloading, fired firings keep the days to fire that it was saved with.
8. Making a piece smaller never costs it, or any other piece, its spot. An edit that leaves a piece no larger is never refused for room, and every piece stays on its shelf.
9. `n` only adds. Every piece stays in its firings, every firing keeps its date and heat, and no new firing is empty or starts on a closed day. Afterward each piece has all its firings, or the preview says why not.
10. Within the days that it plans, `n` never leaves the kiln idle on the last day that would get a ready piece out on time.
11. No unfired firing comes out on a closed day. It comes out on the next open one, and everything counts from that day.
12. Putting a firing off with `>` changes only dates, so every piece keeps its firings and its shelves. No firing moves earlier or onto a closed day, and earlier firings and fired ones never move.
    - The firing goes to the first open day that's after its date, isn't before today, and doesn't make it overlap a fired firing.
    - Later unfired firings stay in their order. One has to move if it would start before the unfired one ahead of it is unloaded, or would leave one of its pieces too little time for glazing. It goes to the first open day on which neither is so, and it overlaps no fired firing. One that needn't move keeps its date, even a closed one.
13. A piece is marked late if the kiln, as it's planned, has no way to finish it in time. It's ready when its last firing is unloaded, and late if that's after its due date. The outline, the students' list, `n` and `>` all count late work this way.
    - For each firing that it lacks, it takes the soonest that its dates allow, from today on: an unfired firing that suits it and has a place for it, or a new one that would start on an open day and overlap no other.
    - A piece that can't fire or is too big counts as if a new firing could take it.
14. Nobody is given a ready date that a missed firing has ruled out. A firing is missed if it still isn't marked as fired after its day to be unloaded. It then counts as still to come, no sooner than the day to which `>` would put it, and the students' list says "not yet fired". A piece has no ready date if its last firing is missed, or if that day for its bisque leaves too little time for glazing. To judge whether it's late, its glaze firing then counts from the first open day that leaves that time.
15. "Undone." always means that a real change was taken back. A key that leaves the kiln, the firings, the pieces and their shelves as they were isn't a change, and takes no step of undo. Undo goes back up to 100 changes, within one run.

In these rules and the others, a piece *has a place* in a firing if it fits on one of its shelves, on a new top one or on a new bottom one. It's *no larger* than another if its height, its long side and its short side are each no greater.

## Other rules

### Pieces
- A piece has a bisque range, the most heat that its clay can take, and a glaze range. With no glaze range it's fired only once.
- A piece's form refuses a clay limit below the low end of its glaze range, or of its bisque range unless it came bisque fired. A saved plan that has such a piece opens, and the piece's rows say "can't fire".
- A piece can't be in a firing that's dated before it was handed in. Its wait counts from that day, for both of its firings.
- A long wait outranks a due date, which only breaks ties. Work that will be late is marked, for the technician to move by hand, and moving a piece by hand ignores the waiting list.
- A piece that came bisque fired is entered with the day of that firing, which can't be after today. Its time for glazing counts from that day plus the present days to fire.
- The number of a piece or firing isn't used again, even if it's deleted or its addition is undone.

### The kiln and its shelves
- There's one kiln, with rectangular shelves. Shelves and posts never run out. Posts aren't stacked, so list a stacked pair as one more size.
- Lengths are centimeters, to one decimal place, up to 1,000 cm. Temperatures are whole °C up to 2,000, and the two waits are 1 to 365 days.
- The kiln's height runs from the underside of the bottom shelf to the lid.
- Posts stand in a strip down each side of a shelf. The top shelf has none, so it takes pieces that are too wide or too tall for any other.
- A footprint is a rectangle, turned with its long side across unless it only fits between the posts lengthwise. It's turned the same way on the top shelf.
- A piece that's made smaller reserves the footprint that it had, and one that gets a newer piece's spot reserves that piece's. That lasts at most until it leaves the shelf. A shelf is packed by its pieces' true sizes if they fit that way, and otherwise by the reserved footprints, whose rows and turns the pieces then take. Sheets always give true sizes.
- A shelf that's left empty is taken out. A piece that's taken out of its bisque firing leaves its glaze firing too.
- `m` starts on the place that takes the least height in the first firing, dated today or later, that has room, or else on the first line that isn't past. Earlier firings say "past", and are suggested only if there are no others. They can still be chosen or filled, to record a load afterward.
- A piece is pointed out as tall if it's over one and a half times its shelf's middle height, and costs the shelf at least 5 cm.

### Firings and their dates
- A day is open if it's one of the kiln's "Open days" and isn't in "Closed". There's at least one open weekday, and "Closed" covers at most 366 days, counting each once. New and old plans start open every day. A change to either that would break a rule is refused.
- `b` and `g` offer an open day. A closed one can be chosen, and that firing's row says "closed" until it's fired.
- The days to glaze are open days, counting the day that the bisque is unloaded but not the glaze firing's. "Too soon" says how many days later the glaze firing would have to be, open or not.
- No firing starts before an earlier one is unloaded, unless both are fired.
- A firing can be marked as fired once its date has come, and a glaze firing only after its pieces' bisque firings. Nothing then moves in or out of it unless it's reopened, though a piece can still be deleted. It no longer has to fit the kiln's settings.
- `>` doesn't ask, the selection stays on the firing, and each press is one change. Its message gives the new date, how many other firings moved, and how many pieces are late that weren't before, within 80 columns. It's refused if a firing would have to start after the year 9999.

### Planning with `n`
- `n` plans the days from "From", which is today or later, to "Until", which is at most 366 days after that. `+90` counts from today in both. It's refused while a missed firing holds pieces, and names the earliest.
- `n` takes those days in order. It fills an unfired firing that's dated that day, as `f` would. Otherwise, if the day is open and a firing would overlap no other, it may add one:
  1. A piece is ready if it waits for a firing, and its dates allow one that day. The ready pieces of both waiting lists are taken together, in their usual order.
  2. Each proposes a firing of the kind that it waits for, filled as `f` would. Of the temperatures that suit the piece, those that suit the most ready pieces of that list are kept. The firing takes the middle of the coolest unbroken run, rounded down.
  3. A proposal is early if it takes every ready piece that may enter, and still has a place for a piece that lacks such a firing and suits its heat, but isn't ready.
  4. The first proposal that isn't early is added. If all are, it's the first that holds a piece that's overdue, is due within 7 days of that day, or would be late if it had to wait until the next day or after, or else none. That's late as in rule 13, with the firings planned so far, so it includes a piece that will be late anyway.

  Pieces that can't fire, or don't fit the empty kiln, count for nothing in these four steps. But if only a piece's glaze is too hot for its clay, a bisque firing still loads it, as `f` would.
- `n`'s preview gives each firing that's new or gains pieces, with the numbers of those pieces. Above them it says how many firings are new, when the last one listed comes out, and how many unfinished pieces will be late. Below, it lists those pieces, and each piece that still lacks a firing, with the first reason that applies: "can't fire", "too big" or "no firing by" the last day.
- Enter accepts the whole preview as one change, unless the day has changed since it was made. Esc changes nothing, and uses up no number.

### Sheets and saving
- A glaze firing's sheet warns of each bisque firing that it depends on and that isn't marked as fired. A fired firing has no sheet.
- In the students' list, a firing that a piece lacks says "can't fire" or "too big" if `n`'s preview would, and otherwise "waiting for a place".
- Students' names that differ only in case are one student.
- Only one planner can have a folder open. A plan.json that's damaged or breaks a rule is refused, and left as it is.
- A plan.json that something else changed while the planner was open isn't saved over. Saves fail until it's moved aside.
