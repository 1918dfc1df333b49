# Kiln Shelf Planner

A full-screen terminal program for a ceramics technician with more pots than kiln. It shows an outline of firings, shelves and pieces, picks the posts for each shelf, fits footprints in rows, and marks with ▲ the tall pieces that waste headroom. It prints loading sheets, and a list that tells students which firings have their work.

## Running it

    stet build
    tmp/main                # keeps the plan in the folder kiln-plan
    tmp/main spring-term    # or in a folder that you name

The plan is saved after every change. For a first try:

1. Press `k`, check the kiln's measurements, and press Enter.
2. Press `a`, and type `Mug` Tab `Ana` Tab `12` Tab `9` Tab `8` Enter. Sizes are in cm.
3. Press `b` and Enter to plan a bisque firing, and `f` to fill it.
4. Press `p` to see its loading sheet, and Enter to save that in the plan's folder.

| Key | What it does |
|-|-|
| ↑ ↓ ← → | Select a row, fold it or unfold it |
| `a` `b` `g` | Add a piece, a bisque firing or a glaze firing |
| `e` `x` | Edit or delete the selected piece or firing |
| `f` | Fill the firing, starting with the work that has waited longest |
| `m` | Move a piece, from a list that says what each place would cost, or why it's refused |
| `+` `-` | Move a piece or a shelf up or down. Past the last shelf, a piece gets a new one |
| `w` | Take a piece out, to wait again |
| `d` | Mark a firing as fired, or reopen it |
| `p` `s` | Show the loading sheet, or look up a student's work. Enter saves a text file to print |
| `k` `u` `q` | Edit the kiln, undo, quit |

The same sheets can be written to standard output, to pipe to a printer, even while the planner is open:

    tmp/main --sheet 1
    tmp/main --students

NOTES.md has the rules that must always hold, and the smaller ones.

## How sure it is

Every change, and every plan that's read from the disk, is checked and then either accepted or refused. It's proved that in any plan that's accepted:

- The shelves and posts of a planned firing fit in the kiln's height.
- Each piece of a planned firing has a spot on a shelf, with its clearance from the shelf or lid above, from its neighbors and from the posts.
- A piece is only in firings whose temperature suits its clay and its glaze.
- A piece's glaze firing is after its bisque. Until it's fired, it's later by at least the days to fire and to glaze.

It's also proved that the post picked for a height is the shortest that clears it, and that the waiting lists are in order of the day that pieces were handed in.

The rest is only tested: that a change which fits isn't refused, that filling never gives newer work room that an older piece could have had, that no change loses a piece or alters a fired load, that firings don't overlap, the marks for tall and late pieces, reading the forms, what the screen and the sheets say, and saving through a full disk or a power cut. src/filling.tests fills hundreds of drawn firings, and tries to move in each piece that's left waiting, with the newer ones taken out. test/large.py fills firings from 2,000 pieces in the built program, and checks the printed sheets against the kiln.
