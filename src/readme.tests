// Runs README.md's example, on the day that it gives.
import ./driver { Driver, clear_field }
import ./kiln { Kiln }
import ./plan { Plan }
import ./samples { first_bisque, january }
import ./sheets
import ./students

const readme: [u8] = embed "../README.md"

// README.md indents what it shows.
fn expect_shown(lines: [Str]) {
  expect readme.contains(lines.map(line => Text("    {line}".trim_end())).join("\n"))
}

test "README.md's example gives the outline, the loading sheet and the list that it shows" {
  var driver = Driver(Plan.empty(Kiln.standard()))
  driver.press("aMug\tAna\t12\t9\t9.5\r")
  driver.press("aVase\t\t12\t12\t26\r")
  driver.press("aBowl\t{clear_field}Ben\t16\t16\t7\r")
  driver.press("n\r\r")
  expect_shown(driver.frame.text().lines()[2..8].map(line => line.split_text("│")[1]))

  sheet = sheets.loading_sheet(driver.app.plan, first_bisque, january(8)) else panic("it's unfired")
  expect_shown(sheet.text.lines())
  expect_shown(students.sheet(driver.app.plan, january(8)).text.lines())
}
