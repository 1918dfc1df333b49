import ./changes
import ./samples { first_bisque, first_glaze, january, loaded_with, mug, plan_with }
import ./work { Piece }

test "each student is told the firings that have their work" {
  tile = Piece { ..mug(), name: "Tile", student: "Émile", glaze: none, due: january(12) }
  var plan = changes.fill(loaded_with([Piece { ..mug(), student: "Zed" }, tile]), first_glaze)
  plan = changes.set_fired(plan, first_bisque, true, january(11))
  plan =
    changes.put_piece(plan, PieceId(3), Piece { ..mug(), student: "zed", bisqued_on: january(2) })
  expect sheet(plan.records, january(12)).text == """
    WHERE IS MY WORK? As planned on Tue 12 Jan 2027

    Émile
      #2 Tile: due Tue 12 Jan, ready Wed 13 Jan (LATE)
          Bisque: firing 1, fired on Mon 11 Jan, out on Wed 13 Jan

    Zed
      #1 Mug: due Fri 29 Jan, ready Sun 17 Jan
          Bisque: firing 1, fired on Mon 11 Jan, out on Wed 13 Jan
          Glaze:  firing 2, planned for Fri 15 Jan, out on Sun 17 Jan
      #3 Mug: due Fri 29 Jan
          Bisque: fired on Sat 2 Jan
          Glaze:  waiting for a place

    """
}

test "a search ignores case" {
  records = plan_with([mug(), Piece { ..mug(), student: "Émile" }]).records
  expect lines(records, "éM", january(8)).first() == "Émile"
  expect lines(records, "Ben", january(8)).is_empty()
}
