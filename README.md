# Kiln Shelf Planner

A full-screen terminal program for a ceramics technician with more pots than kiln. It shows an outline of firings, shelves and pieces, picks the posts for each shelf, fits footprints in rows, and marks with ▲ the tall pieces that waste headroom. It prints loading sheets, and a list that tells students which firings have their work.

## Running it

    stet build
    tmp/main                # keeps the plan in the folder kiln-plan
    tmp/main spring-term    # or in a folder that you name

The plan is saved after every change. If a save fails, it's tried again, and the screen says NOT SAVED until one succeeds. **Closing the terminal under NOT SAVED loses the unsaved changes.** Mend the cause first, or quit with `q`, which prints the plan so that you can keep it.

For a first try:

1. Press `k`, check the kiln's measurements and the days that you're open, and press Enter.
2. Press `a`, and type `Mug` Tab `Ana` Tab `12` Tab `9` Tab `8` Enter. Sizes are in cm.
3. Press `b` and Enter to plan a bisque firing, and `f` to fill it. Or press `n` and Enter for a preview of all the firings that your work needs, and Enter again to accept it.
4. Press `p` to see its loading sheet, and Enter to save that in the plan's folder.

| Key | What it does |
|-|-|
| ↑ ↓ ← → | Select a row, fold it or unfold it |
| `a` `b` `g` | Add a piece, a bisque firing or a glaze firing |
| `n` | Plan all the waiting work between two dates, around the open days, after a preview |
| `e` `x` | Edit or delete the selected piece or firing. On a firing, `x` and then `l` deletes every unfired one with a later date too, as one change |
| `>` | Put the firing off to the next open day that it can have. Later unfired firings make way, and every load stays as it is |
| `f` | Fill the firing, starting with the work that has waited longest |
| `m` | Move a piece, from a list that says what each place would cost, or why it's refused |
| `+` `-` | Move a piece or a shelf up or down. Past the last shelf, a piece gets a new one |
| `w` | Take a piece out, to wait again |
| `d` | Mark a firing as fired, or reopen it |
| `p` `s` | Show the loading sheet, or look up a student's work. Enter saves a text file to print |
| `k` `u` `q` | Edit the kiln and the open days, undo, quit |

The program doesn't talk to a printer. The same sheets can be written to standard output, to pipe to a printer, even while the planner is open:

    tmp/main --sheet 1
    tmp/main --students

A piece is marked late if it can't be out by its due date, even with the soonest firings that it could have. Three limits are worth knowing:

- Each piece is judged alone, so **pieces that compete for one place may all look on time.** Plan them with `n` to see which will be late.
- `n` stops waiting for a fuller load when a piece couldn't wait another day, but **loads that were held back can still compete for the last day.** Its preview then lists the work that's late.
- Work in a missed firing is judged as if that firing went first, and no other unfired one were in its way. `>` keeps the firings in their order, so it may show that more is late.

NOTES.md has the rules that must always hold, and the smaller ones.

## How sure it is

### Proved

Every change, and every plan that's read from the disk, is checked at run time. It's proved that a plan passes that check only if:

- The shelves and posts of an unfired firing fit in the kiln's height.
- Each piece of an unfired firing has exactly one spot, on the shelf that it's booked on, with its clearance from the shelf or lid above, from its neighbors and from the posts.
- A piece is only in firings whose temperature suits its clay and its glaze.
- A piece's glaze firing is after its bisque. An unfired glaze firing also leaves the full days to glaze, which are open days, counted from the day that the bisque is unloaded.
- No two firings overlap, unless both are marked as fired. An unfired one has the kiln until it's cool and the studio is open.

These are proved of the changes, apart from undo, which goes back to an earlier plan:

- No change loses a piece or alters its details, except the one piece that it's asked to edit or delete. A deleted number is never freed for reuse.
- While a firing is marked as fired, it keeps its heat, its date and its day of unloading. No piece moves into it, out of it or within it, though one can be deleted.
- Filling a firing or swapping its shelves takes no piece out of any firing. Moving, taking out or deleting a piece takes out no other, and deleting a firing takes out only the pieces that it held.
- A fill never gives newer work room in that firing that an older piece, left waiting, could have had. Rule 5 in NOTES.md has the exact words.
- A fill never adds a newer piece and leaves waiting an older one that may enter the firing and is no larger.
- `l` deletes just the firing and the unfired ones with later dates, and is refused only if that firing has been fired.
- Deleting a piece is always accepted. So is taking one out, deleting a firing or filling one, unless that firing has been fired.
- A move or a swap of shelves is accepted if no fired firing is involved, the firing's heat and date are right for the piece, and the new load fits.
- Once its form has been read, an edit to a piece, the kiln or an unfired firing is made as asked, unless the plan would then break a rule.
- Editing a piece leaves every piece on its shelf. If the piece is no larger than it was, the edit is refused only if its heats or dates are wrong, and never for room.

These are proved of putting a firing off with `>`:

- Only dates change, so every piece keeps its firings and its shelves.
- No firing moves earlier or onto a closed day. Earlier firings and fired ones don't move, and unfired ones stay in their order.
- The firing goes to the first open day that's after its date, isn't before today, and doesn't make it overlap a fired firing.
- A later firing moves only if an unfired one ahead of it wouldn't be unloaded, or one of its pieces would lack time for glazing. It then goes to the first open day that it can.
- It's never refused for an overlap, for glazing or for room, but only for a fired firing or for running out of dates.

It's only tested that the dates don't run out before the end of the year 9999, and that the message and its two counts are right.

These are proved of the plan that `n` makes:

- Every piece keeps its details and stays in the firings that it was in, and every firing keeps its date and heat.
- Each new firing holds a piece, and starts on an open day from "From" to "Until".
- The list of pieces that still lack a firing has just those. "Can't fire" and "too big" are true where they're given, and the others on the list could be fired.

The rest of `n` is only tested: which firings it adds, that it adds any, that it doesn't wait until work is late, when it's refused, and the preview's text.

It's also proved that:

- The day of unloading that's worked out for an unfired firing is an open one.
- `n`'s form never accepts a "From" before today, or an "Until" that's before it or over 366 days after it.
- The post picked for a height is the shortest that clears it.
- A waiting list has each waiting piece once, in order of the day it was handed in, then its due date, then its number.
- If a footprint would fit an empty shelf either way round, it does the way that it's turned.
- A piece whose last firing isn't marked as fired has no ready date in the past, and is late once its due date has passed.
- A piece has no ready date if its bisque was missed, and the day to which `>` would put that leaves too little time before its unfired glaze firing.
- In judging lateness, the search for a new firing's day finds the first open one on which it would overlap no other.
- A piece whose last firing is marked as fired is late just if it came out after its due date, whatever the kiln's settings.
- A piece's form never accepts a bisque date that's after today, or a piece that needs a firing whose whole range is too hot for its clay.

### Where the proofs stop

- The rest of warning ahead that a piece will be late is only tested: the day that the search starts from, whether a planned firing has a place, and the days for a missed firing's work. So is which ready date is given.
- "Fits" and "room" mean in this program's simple rows. A person may pack a shelf more tightly.
- The rows can still refuse a piece where they'd take a larger one. That can happen when you move it with `m`, `+` or `-`, even back to a shelf that it has just left, when an edit makes it smaller one way and larger another, and in a fill that finds no room for a newer piece that's no smaller. For example, a shelf with 22x22 and 52x21 takes another 22x22 but not a 22x20. To get round it, move the piece in at the larger size, and then correct it.
- Making the kiln's shelves larger can be refused for room too, because a long piece may then be turned the other way.
- The time for glazing is between the dates in the plan, and `d` keeps the planned date. So if a firing slips, put it off with `>` or edit its date before you mark it as fired.
- The claims share four choices with the code, so those are only tested: which dates the kiln's two fields make open, which way a footprint is turned when both would fit, the order in which rows are packed, and which pieces count as waiting. So is the shelf that a piece lands on when it's moved within its own firing.
- Filling, by `f` or `n`, isn't proved to load as much as it could, to put like heights together, or to leave the pieces that were already there on the same shelves.
- The proofs are about changes that finish, and don't rule out a panic.
- They don't cover the keys, how a form reads what you type, what counts as a change to undo, which plan undo goes back to, the screen, the sheets or the saved file. The compiler does check that a file is only ever replaced whole.

### Only tested

- src/steps.tests takes drawn steps of every kind, in drawn kilns with drawn open days. Each result and each refusal has to match a plain model's, and the outline has to show every piece. A saved plan has to read back the same.
- src/filling.tests checks how much a fill loads, and tries both rules on filling.
- src/end_of_term.tests plans drawn terms with `n`, and compares them with a plain planner that shares only the filling. It checks that the kiln is never idle on a ready piece's last day, and that 200 pieces get all their firings, in at most 17 on average. src/proposals.tests, src/planning.tests and src/open_days.tests have examples.
- src/delays.tests puts drawn firings off again and again, and compares the dates and the count of late pieces with the plain model's. It and src/putting_off.tests have examples, with the message, the selection and the rows that offer `>`.
- src/lateness.tests checks a drawn waiting piece's late mark against booking it by hand on the first days that are accepted. It compares ready dates and late marks with the plain model's where firings were missed, and has examples.
- src/preview.tests checks that a preview has each new place, each late piece and each piece that lacks a firing.
- src/shrinking.tests makes drawn pieces smaller. It has examples of the room that this frees, and of reopening a firing after a piece in it was made smaller.
- src/destinations.tests checks the list of moves against the moves and against the quick test for a place, the shelf that a refusal names, and on drawn days where the list starts and which lines say "past".
- src/sheets.tests and src/students.tests check every line that's printed for drawn plans, with the marks for tall and late pieces, and for those that can never be fired.
- src/keys.tests presses drawn keys, and checks that no piece is lost, that a refusal changes nothing, that undo goes back, that it has a step just for a key that changed something, and that no number is given out twice. The forms and the screen's text have examples.
- The plans in src/old_plans/ were saved by earlier versions. Tests open them, and check their shelves, their days of unloading, their open days and the mark "can't fire". The first version can't open a plan that this one has saved, and the second would drop its open days.
- src/machine.tests tries a kill, a power cut and a failing disk during a save, and a plan.json that's replaced while the planner is open.
- test/large.py fills firings from 2,000 pieces, and plans a year of them with `n`, in the built program, and checks the printed sheets against the kiln. It then puts that year off with `>`, and times the keys in a term whose firings are all full.
