# Reviews

## 8 Jan 2027, of 875f552

Two bugs, both about dates that the kiln isn't free to keep. I saw no lost data, panic or unsafe load, and no wrong date from `>`.

In every case below, today is Fri 8 Jan 2027, and the kiln is the one that a new plan starts with, open Mon to Fri. Pieces have the form's usual temperatures and were handed in on 1 Jan. Sizes are in cm.

### What I tried, in the built program

- The ticket's cases 1, 4 and 6. Then 2,114 presses of `>` in 600 drawn plans with missed and fired firings and closed days, which all matched a model that I wrote from the rules.
- In those plans, `f` and `n` left loaded pieces on their shelves. Drawn keys, on screens from 10x3 to 120x40, caused no panic, and the sheets kept their clearances.
- Midnight under an open preview, `>` at the end of 9999, 105 changes and undos, resizing, pasting, odd numbers, names in several scripts, and time zones.
- A plan.json that's empty, cut short, doubled, from a newer version, linked to another folder or replaced while open, and a second planner through a link. Each was refused or warned of.
- Up to 2,000 pieces of mixed sizes, heats and dates. The slowest `f` took 1.6 s, and the slowest `n` 9 s, for 1,000 pieces in a large kiln.

### Bugs

**1. Work that can't be on time isn't marked late, and `n`'s preview counts too few late pieces.**

- Input: an empty bisque firing today, marked as fired, so it's out on Mon 11. A mug, 12x9x9.5 with no glaze, is waiting, and is due on Mon 11.
  - Right: the mug is late. Its firing can't start before Mon 11 or be out before Wed 13. NOTES.md marks a piece late if it would be "even if its remaining firings came as soon as they could".
  - Seen: the students' list has no LATE. Yet `n` plans the mug for Mon 11, and calls it late.
- Input: no firings, and four pieces of 45x45x60 with no glaze, all due on Tue 12. Press `n`, with Until 2027-01-12.
  - Right: 3 will be late. Only one fits in a firing, and the preview's two firings have the kiln until Wed 13.
  - Seen: "1 unfinished piece will be late", which is #2. #3 and #4, which are behind it, are only listed as "no firing by Tue 12 Jan", and have no LATE in the students' list afterward. With Until +90 it says 3.
  - With 200 mixed pieces due on 22 Jan, it said 42 for Until 22 Jan, and 138 for +90. So a shorter period makes the term look better than it is.

**2. The students' list gives a ready date that can no longer be kept.**

- Input: the ticket's case 4, with a glaze. Bisque firing 1, on Mon 4, was missed, and holds a mug that's due on Fri 15. Firing 2, on Thu 7, is marked as fired, and is out on Mon 11. The mug is also in glaze firing 3, on Wed 13.
- Right: no ready date, and LATE. The bisque can't start before Mon 11, so the mug can't be ready before Mon 18. NOTES.md says that a missed firing counts as still to come, and that the list "gives no ready date that can no longer be kept".
- Seen: "#1 Mug: due Fri 15 Jan, ready Fri 15 Jan", with no LATE there or in the outline. Yet `e` refuses today for firing 1, and `>` gives "ready Mon 18 Jan (LATE)".

### For the owner to decide

- **Should a larger kiln ever be refused for room?** With shelves of 52x45, put 46x10x5 and 44x30x5 on one top shelf. Correcting the shelf's depth to 46 is refused: "shelf 1 would run out of room". It follows the rule in NOTES.md on turning footprints, but the load that's there would still fit.

These gaps are already known and accepted. I tried each, and they could still hurt:

- **A smaller piece can be refused a larger one's spot.** On a shelf with 22x22 and 52x21, `m` offers another 22x22, but says that a 22x20 "would run out of room". Here the smaller one costs 9 cm of height on a new shelf.
- **`d` keeps the planned date.** A bisque dated Mon 4 that's really fired today is listed as "out on Wed 6 Jan" once it's marked. Its glaze firing can stay on today's date, and that sheet has no warning. Pressing `>` before `d` avoids it.
- **Closing the terminal under NOT SAVED loses the unsaved changes.** No copy is left in the folder.

## 8 Jan 2027, a second review, of 57ef342

One small bug, in undo. I saw no lost data or panic. The code hasn't changed since the review above, so its two bugs are still open. The cases below have the same day, kiln and usual pieces as its cases.

### What I tried, in the built program

- `n` for 366 days in 500 drawn plans, with other shelves, posts, open days, holidays and firings planned by hand. Every piece that fits the kiln got its firings, its ready date and LATE matched my own sums, and a second `n` changed nothing.
- 300 runs of 120 drawn actions, in kilns with no posts, posts wider than the shelf or year-long waits, with dates in the years 0 and 9999 and stray bytes in names. Typing them all at once gave the same plan as a key at a time, and each plan opened again.
- Up to 2,000 pots, test tiles and beads together: the slowest `f` took 1.9 s, and `n` 4.4 s. With five years of history, 10,400 pieces and 500 fired firings, `n` took 3.4 s. There, 100 presses of `>` and 100 of `u` took 6 s and 385 MB.
- Ctrl-Z and `fg` in a form, the mouse under a form, and closing the terminal. Renaming the folder while it's open, and getting the plan back from what `q` prints.
- A plan.json with a number used twice, an unknown field, a missing firing or an escape code in a name, and wrong arguments. Each was refused.

### Bugs

**1. After an `f` that adds nothing, `u` can say "Undone." and undo nothing.**

- Input: a bisque firing has a mug alone on shelf 1, and a jug on shelf 2. Delete the mug with `x` `y`. Press `f` on the firing, which says "Added 0 pieces", and then `u`.
- Right: the mug is back, since deleting it was the last change.
- Seen: "Undone.", with the outline as it was, and the mug still deleted. A second `u` brings it back. Someone who trusts the message and quits can no longer undo it.

### For the owner to decide

- **Should `n` leave the kiln idle when waiting makes work late?** It follows step 4 in NOTES.md, but those 7 days allow for neither a holiday nor a second firing. The preview does say that the piece will be late, but not that it needn't be.
  - 13 to 22 Jan is closed. A mug came bisque fired on 1 Dec, and is due on Mon 18. A bowl came today, bisque fired yesterday, and is due on 19 Feb. `n` waits for the bowl until Mon 11, and then fires the mug alone, so it's out on Mon 25. Fired today with `g` and `f`, it's out on Mon 11.
  - A raw mug with a glaze is due on Thu 28 Jan, and a bowl will be handed in on 15 Feb. `n` plans nothing until Thu 21, and the mug is out on Fri 29, a day late.
- **Should ▲ give what moving that one piece would save?** Put three plates 2.5 high, a mug 9.5 high and a vase 26 high on a shelf that has another above it. The mug says "It costs this shelf 7.5 cm", but taking it out saves nothing. The vase says 25, and saves 17.5. The figures suppose that every tall piece leaves, and neither the screen nor NOTES.md says so.
- **Should `g` offer a day on which the work can be glazed?** With a mug in today's bisque, `g` offers Mon 11, when that's unloaded. `f` then says "Added 0 pieces, with 1 still waiting", and gives no reason.
- **Should students be told that a piece is too big?** A slab of 90x10x1 can never be fired. The outline and `n` say "too big", but the students' list says "waiting for a place".
- **Should `s` ignore accents?** A search for Jose says "No work was found." when the work is José's.
- **Should typing replace what a form has filled in?** A new piece starts with the last one's student, so `Bowl` Tab `Ben` after one of Ana's is saved as AnaBen's.
