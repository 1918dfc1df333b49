# Kiln Shelf Planner

At the end of term, a ceramics technician has more pots than kiln. This full-screen terminal program helps her decide which piece goes on which shelf of which firing. She enters each piece's size, temperatures and due date. The program fills the firings, starting with the work that has waited longest, picks the posts for each shelf, and points out tall pieces that waste room and work that will be late. It then gives her a loading sheet for each firing, and a list that tells students where their work is.

## From a few pieces to a loading sheet

Build the program and start it. It keeps its plan in the folder that you name, or in kiln-plan if you name none, and saves after every change.

    stet build
    tmp/main first-try

This example uses the kiln that a new plan starts with. For your own, press `k` first, and enter its measurements and the days that you're open. The example was run on Fri 8 Jan 2027, so your dates will differ.

1. Add three pieces. `a` opens a form for the name, the student, and the width, depth and height in cm. The temperatures and dates are filled in already, and so is the last piece's student, which Ctrl-U clears.
   - Press `a`, and type `Mug` Tab `Ana` Tab `12` Tab `9` Tab `9.5` Enter.
   - Press `a`, and type `Vase` Tab Tab `12` Tab `12` Tab `26` Enter.
   - Press `a`, and type `Bowl` Tab Ctrl-U `Ben` Tab `16` Tab `16` Tab `7` Enter.
2. Press `n` and Enter for a preview of the firings that this work needs, and Enter again to accept it.

The outline now has a bisque firing and a glaze firing. The first takes 29 of the kiln's 68 cm, and ▲ says that its shelf could be 16.5 cm lower without the vase.

    ▾ Firing 1: Bisque 1005°C, Fri 8 Jan     ▲1 29/68
      ▾ Shelf 1, on top                      3 pieces
         #2 Vase, Ana             ▲ wastes 16.5 26 cm
         #1 Mug, Ana                           9.5 cm
         #3 Bowl, Ben                            7 cm
    ▾ Firing 2: Glaze 1240°C, Tue 12 Jan     ▲1 29/68

Press `p` and Enter to save the loading sheet as first-try/firing-1.txt, then `s` and Enter to save the students' list as first-try/students.txt, and `q` to quit. The program doesn't talk to a printer, but it can also write either text to standard output, even while the planner is open. This is the loading sheet:

    $ tmp/main first-try --sheet 1
    FIRING 1: Bisque 1005°C on Fri 8 Jan 2027
    3 pieces on 1 shelf, taking 29 of 68 cm. Printed Fri 8 Jan 2027.

    Load from the bottom up. Sizes are cm: across x deep x high. Left and Back
    are from the shelf's edges to the piece. Posts go at the shelf's two sides.

    SHELF 1, on top
         Row  Piece    Student  Size          Left  Back
    [ ]    1  #3 Bowl  Ben      16 x 16 x 7      0     0
    [ ]    1  #2 Vase  Ana      12 x 12 x 26    17     0  tall
    [ ]    1  #1 Mug   Ana      12 x 9 x 9.5    30     0

And this is the students' list:

    $ tmp/main first-try --students
    WHERE IS MY WORK? As planned on Fri 8 Jan 2027

    Ana
      #1 Mug: due Fri 29 Jan, ready Thu 14 Jan
          Bisque: firing 1, planned for Fri 8 Jan, out on Sun 10 Jan
          Glaze:  firing 2, planned for Tue 12 Jan, out on Thu 14 Jan
      #2 Vase: due Fri 29 Jan, ready Thu 14 Jan
          Bisque: firing 1, planned for Fri 8 Jan, out on Sun 10 Jan
          Glaze:  firing 2, planned for Tue 12 Jan, out on Thu 14 Jan

    Ben
      #3 Bowl: due Fri 29 Jan, ready Thu 14 Jan
          Bisque: firing 1, planned for Fri 8 Jan, out on Sun 10 Jan
          Glaze:  firing 2, planned for Tue 12 Jan, out on Thu 14 Jan

## The keys

You can also plan by hand, by adding a firing with `b` or `g` and filling it with `f`. The foot of the screen lists the keys for the selected row.

| Key | What it does |
|-|-|
| ↑ ↓ ← → | Select a row, fold it or unfold it |
| `a` `b` `g` | Add a piece, a bisque firing or a glaze firing |
| `n` | Plan all the waiting work between two dates, around the open days, after a preview |
| `e` `x` | Edit or delete the selected piece or firing. On a firing, `x` and then `l` deletes every unfired one with a later date too, as one change |
| `>` | Put the firing off to the next open day that it can have. Later unfired firings make way, and every load stays as it is |
| `f` | Fill the firing, starting with the work that has waited longest |
| `m` | Move a piece, from a list that says what each place would cost, or why it's refused |
| `+` `-` | Move a piece or a shelf up or down. Past the last shelf, a piece gets a new one |
| `w` | Take a piece out, to wait again |
| `d` | Mark a firing as fired, or reopen it |
| `p` `s` | Show the loading sheet, or look up a student's work. Enter saves a text file to print |
| `k` `u` `q` | Edit the kiln and the open days, undo, quit |

NOTES.md has the exact rules.

## Limits that you'll meet

**Saving**

- **Closing the terminal under NOT SAVED loses the unsaved changes.** If a save fails, it's tried again, and the screen says NOT SAVED until one succeeds. Mend the cause, or quit with `q`, which prints the plan so that you can keep it.
- The first version of this program can't open a plan that this one has saved, and the second would drop its open days.

**Dates and late work**

- A piece is marked late if it can't be out by its due date, even with the soonest firings that it could have. Each piece is judged alone, so **pieces that compete for one place may all look on time.** Plan them with `n` to see which will be late.
- `n` stops waiting for a fuller load when a piece couldn't wait another day, but **loads that were held back can still compete for the last day.** Its preview then lists the work that's late.
- Work in a missed firing is judged as if that firing went first, and no other unfired one were in its way. `>` keeps the firings in their order, so it may give a later ready date than the list did, and show that more is late.
- `d` keeps a firing's planned date, and the time for glazing is counted between the dates in the plan. So if a firing slips, put it off with `>` or edit its date before you mark it as fired.
- `g` may offer a day that's too soon for the waiting work to be glazed. `f` then leaves that work out, and `m` on a piece says how many days too soon the firing is.

**Room on the shelves**

- "Fits" and "room" mean in this program's simple rows. A person may pack a shelf more tightly.
- The rows can refuse a piece where they'd take a larger one. For example, a shelf with 22x22 and 52x21 takes another 22x22 but not a 22x20. That can happen when you move a piece with `m`, `+` or `-`, even back to a shelf that it has just left, when an edit makes it smaller one way and larger another, and in a fill that finds no room for a newer piece that's no smaller. To get round it, move the piece in at the larger size, and then correct it.
- Making the kiln's shelves larger can be refused for room too, because a long piece may then be turned the other way.
- The figure beside ▲ supposes that every tall piece leaves that shelf. Moving just one of them may save less, or nothing.

**Typing**

- Typing adds to what a form has filled in, and Ctrl-U clears it. So Ben, typed after one of Ana's pieces, would be saved as AnaBen.
- The students' search minds accents, so Jose doesn't find José.

## What is proved

`stet prove` proves the following for every plan, and not just for those that were tried.

**A plan is safe to fire.** Every change, and every plan that's read from the disk, is checked as the program runs. It's proved that a plan passes that check only if all of this holds:

- The shelves and posts of an unfired firing fit in the kiln's height. Each of its pieces has exactly one spot, on the shelf that it was put on, with its clearance from what's above it, from its neighbors and from the posts.
- A piece is only in firings whose temperature suits its clay and its glaze.
- A piece's glaze firing is after its bisque. An unfired one also leaves the full open days to glaze, counted from the day that the bisque is unloaded.
- No two firings overlap, unless both are marked as fired. An unfired one has the kiln until it's cool and the studio is open.

**No work is lost.** This paragraph leaves out undo, which goes back to an earlier plan. No change loses a piece or alters its details, except the one piece that you edit or delete, and a deleted number is never freed for reuse. A fired firing keeps its heat, its date and its day of unloading, and no piece moves into it, out of it or within it, though one can be deleted. Editing a piece leaves every piece on its shelf. A fill or a swap of shelves takes no piece out of any firing. Moving, taking out or deleting a piece takes out no other, and deleting a firing takes out only the pieces that it held. `l` deletes just the firing and the unfired ones with later dates.

**A change isn't refused without cause.** Deleting a piece is always accepted. So is taking one out, deleting firings or filling one, unless the firing has been fired. A move or a swap is accepted if no fired firing is involved, the heat and date are right, and the new load fits. Once its form has been read, an edit to a piece, the kiln or an unfired firing is made as asked, unless the plan would then break a rule. An edit that leaves a piece no larger is never refused for room.

**Filling is fair.** A waiting list has each waiting piece once, in order of the day it was handed in, then its due date, then its number. A fill never gives newer work room that an older piece, left waiting, could have had. Nor does it add a newer piece and leave waiting an older one that may enter and is no larger. Rule 5 in NOTES.md has the exact words.

**`>` changes only dates.** The firing goes to the first open day that's after its date, isn't before today, and doesn't make it overlap a fired firing. A later unfired one moves only if the kiln wouldn't be unloaded or its pieces would lack time for glazing, and then to the first open day that it can. Unfired firings stay in their order, and earlier and fired ones don't move. `>` is refused only for a fired firing, or for running out of dates.

**`n` only adds.** Every piece keeps its details and its firings, and every firing keeps its date and heat. Each new firing holds a piece, and starts on an open day from "From" to "Until". The form never accepts a "From" before today, or an "Until" that's before it or over 366 days after it. The list of pieces that still lack a firing has just those. "Can't fire" and "too big" are true where that list gives them, and its other pieces could be fired.

**Some false hopes are ruled out.** A piece whose last firing isn't marked as fired has no ready date in the past, and is late once its due date has passed. One whose last firing is marked as fired is late just if it came out after its due date, whatever the kiln's settings. A piece has no ready date if its bisque was missed, and the day to which `>` would put that leaves too little time before its unfired glaze firing.

**A few smaller things are proved too.** The search for a new firing's day finds the first open one on which it would overlap no other. The post picked for a height is the shortest that clears it. A footprint that would fit an empty shelf either way round does fit the way that it's turned. A piece's form never accepts a bisque date after today, or a piece that needs a firing whose whole range is too hot for its clay.

## What is only tested

`stet test --scripts` tries the rest on examples and on plans that are drawn at random, and compares much of it with a slow, plain planner.

- Which firings `n` adds is only tested. So is that it adds any, that it doesn't wait until work is late, when it's refused, and the preview's text.
- Which ready date is given is only tested, and so is the rest of warning ahead that a piece will be late: the day that the search starts from, whether an unfired firing has a place, and the days for a missed firing's work.
- It's only tested that a fill loads enough, puts like heights together and leaves the pieces that were there on their shelves. So is the shelf that a piece lands on when it's moved within its own firing.
- The message for `>` and its two counts are only tested, as is that its dates don't run out before the end of the year 9999.
- The proofs share four choices with the code, so those are only tested: which dates the kiln's two fields make open, which way a footprint is turned when both would fit, the order in which rows are packed, and which pieces count as waiting.
- The keys, how a form reads what you type, undo, the screen, the sheets and the saved file are only tested. The compiler does check that a file is only ever replaced whole. The tests try a kill, a power cut and a failing disk during a save, and open plans that earlier versions saved.
- The proofs are about changes that finish, and don't rule out a panic. The tests press random keys, and run 2,000 pieces through the built program.
