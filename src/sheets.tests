import ./changes
import ./rows { PieceId }
import ./samples { first_bisque, first_glaze, january, loaded_with, mug }
import ./work { Piece }

test "a loading sheet gives each shelf's posts, and each piece's place" {
  vase = Piece { ..mug(), name: "Vase", student: "Zoë", height: 280 }
  dish = Piece { ..mug(), name: "Dish", width: 200, depth: 400, height: 35 }
  plan =
    changes.move_piece(loaded_with([mug(), vase, dish, mug()]), PieceId(4), first_bisque, :new_top)
  sheet = loading_sheet(plan, first_bisque, january(8)) else panic("it's planned")
  expect sheet.file_name == "firing-1.txt"
  expect sheet.text == """
    FIRING 1: Bisque 1000°C on Mon 11 Jan 2027
    4 pieces on 2 shelves, taking 42.5 of 68 cm. Printed Fri 8 Jan 2027.

    Load from the bottom up. Sizes are cm: across x deep x high. Left and Back
    are from the shelf's edges to the piece. Posts go at the shelf's two sides.

    SHELF 1, with 30 cm posts
         Row  Piece    Student  Size           Left  Back
    [ ]    1  #3 Dish  Ana      40 x 20 x 3.5   3.5     0
    [ ]    2  #1 Mug   Ana      12 x 9 x 8      3.5    21
    [ ]    2  #2 Vase  Zoë      12 x 9 x 28    16.5    21  tall

    SHELF 2, on top
         Row  Piece   Student  Size        Left  Back
    [ ]    1  #4 Mug  Ana      12 x 9 x 8     0     0

    """
}

test "a firing that's over, or unknown, has no sheet" {
  plan = changes.set_fired(loaded_with([mug()]), first_bisque, true, january(11))
  expect loading_sheet(plan, each(first_bisque, FiringId(9)), january(11)) is none
}

test "a glaze sheet warns until its pieces' bisque has been fired" {
  planned = changes.fill(loaded_with([mug()]), first_glaze)
  fired = changes.set_fired(planned, first_bisque, true, january(11))
  warning = "CHECK FIRST: some of this work is in bisque firing 1, not yet fired."
  expect loading_sheet(planned, first_glaze, january(15)) is some(before)
    and before.text.contains(warning)
  expect loading_sheet(fired, first_glaze, january(15)) is some(after)
    and not after.text.contains("CHECK")
}
