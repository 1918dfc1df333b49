// Reads the panel beside the outline. Today is Friday the 8th.
import ./driver { Driver, clear_field, down }
import ./kiln { Kiln }
import ./plan { Plan }

// Adds two mugs and a vase, and fills a bisque firing for today, which is left selected.
fn with_mugs_and_vase(size: (Int, Int) = (80, 24)) -> Driver {
  var driver = Driver(Plan.empty(Kiln.standard()), size)
  driver.press("aMug\tAna\t12\t9\t9.5\raMug\t\t12\t9\t9.5\raVase\t\t12\t12\t26\rb\rf")
  driver
}

test "the side panel gives a firing's date and spare height, and draws a shelf from above" {
  var driver = with_mugs_and_vase()
  expect driver.side_panel().starts_with("Fri 8 Jan 2027 3 pieces, 39 cm spare")
  driver.press(down)
  expect driver.side_panel().starts_with("Shelf 1 from above")
}

test "the side panel describes a tall piece, and draws its shelf too on a larger screen" {
  size = each((80, 24), (120, 40))
  var driver = with_mugs_and_vase(size)
  driver.press(down + down)
  expect driver.side_panel().starts_with(
    "Vase, Ana 12 × 12, 26 cm high Bisque 950-1060°C Glaze 1220-1260°C Due Fri 29 Jan "
      + "▲ It costs this shelf 16.5 cm of headroom."
  )
  expect driver.side_panel().contains("Shelf 1 from above") == (size == (120, 40))
}

test "there's no side panel on a screen of 79 columns" {
  driver = with_mugs_and_vase((79, 24))
  expect driver.side_panel() == "" and not driver.screen().contains("spare")
}

test "m says what each place would add or save, for a vase on a shelf of its own" {
  var driver = with_mugs_and_vase()
  driver.press("{down}{down}+m")
  expect driver.screen().contains("new top fits, with no more height")
  expect driver.screen().contains("shelf 1 fits, and saves 14 cm")
  expect driver.screen().contains("new bottom fits, 1 cm higher")
}

test "an unglazed jug that's handed in too near its due date is late before it's in" {
  var driver = Driver(Plan.empty(Kiln.standard()))
  driver.press("aJug\tAna\t10\t10\t20\t\t\t{clear_field}")
  driver.press("\t{clear_field}2027-01-12\t{clear_field}2027-01-11\r")
  expect driver.selection() == "#1 Jug, Ana late not in"
  expect driver.side_panel().ends_with("No glaze Due Tue 12 Jan: late")
}
