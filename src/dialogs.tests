import ./changes
import ./driver { Driver, clear_field, down, escape }
import ./kiln { Kiln }
import ./plan { Plan }
import ./records { Entry, FiringId, Records }
import ./rows { PieceId }
import ./samples { in_first_bisque, january, mug, no_firings, opened, weekdays_only }
import ./work { Piece }

test "a piece and a firing are entered from the keyboard" {
  var driver = Driver(Plan.empty(Kiln.standard()))
  driver.press("aMug\tAna\t12\t9\t8\r")
  expect driver.app.plan.records.pieces[PieceId(1)].piece
    == Piece { ..mug(), handed_in: january(8) }
  expect driver.selection() == "#1 Mug, Ana 0 days"
  driver.press("g{down}{clear_field}+7\r")
  expect driver.selection().contains("Firing 1: Glaze 1240°C, Fri 15 Jan")
}

test "Enter goes to the first field that isn't right" {
  var driver = Driver(Plan.empty(Kiln.standard()))
  driver.press("aMug\rAna\rwide\r")
  expect driver.session.focused_name() == "width"
    and driver.screen().contains("Width: 0.1 to 1000 cm")
  driver.press(escape)
  expect driver.app.dialog is none and driver.app.plan.records.pieces.is_empty()
}

test "an edit that breaks a rule stays in its form, with the reason" {
  var driver = Driver(in_first_bisque([mug()]))
  driver.press("k{clear_field}10\r")
  expect driver.screen().contains("Refused: firing 1: the shelves would be 1 cm too high.")
  expect driver.app.plan.records.kiln.height == 680
  driver.press("0\r")
  expect driver.app.dialog is none and driver.app.plan.records.kiln.height == 1000
}

test "closing a day that's needed for glazing stays in the kiln's form, with the reason" {
  var driver = Driver(changes.fill(in_first_bisque([mug()]), samples.first_glaze))
  driver.press("k{"\t".repeat(11)}2027-01-14\r")
  expect driver.screen().contains("Closed 2027-01-14")
    and driver.screen().contains("Refused: piece #1: its glaze firing is 1 day too soon")
  driver.press("{clear_field}2027-01-17\r")
  expect driver.app.dialog is none and driver.app.plan.records.kiln.calendar.closed.has(january(17))
}

test "a piece whose clay can't take its glaze stays in its form, which says what clashes" {
  var driver = Driver(Plan.empty(Kiln.standard()))
  driver.press("aPot\tAna\t12\t9\t8\t\t{clear_field}1100\r")
  expect driver.app.plan.records.pieces.is_empty()
  expect driver.screen().contains("Clay limit: 1100°C is too low for its glaze, 1220-1260°C")
  driver.press("{clear_field}1220\r")
  expect driver.app.dialog is none and driver.selection() == "#1 Pot, Ana 0 days"
}

const terracotta_plan: [u8] = embed "old_plans/terracotta.json"

test "a saved piece that can't fire is marked in each of its rows, until it's corrected" {
  var driver = Driver(opened(terracotta_plan))
  expect driver.screen().contains("#1 Pot, Ana can't fire 8 cm")
    and driver.screen().contains("#1 Pot, Ana can't fire 0 days")
  driver.press("{down}{down}e\r")
  expect driver.app.notice.is_refusal and driver.session.focused_name() == "clay_limit"
  driver.press("\t{clear_field}1040-1100\r")
  expect driver.app.dialog is none and not driver.screen().contains("can't fire")
}

test "a saved slab that's too big and can't fire has both marks, and students are given one" {
  saved = terracotta_plan
    .replace(`,"bisque":{"firing":1,"shelf":0}`, "")
    .replace(`"width":120,"depth":90,"height":80`, `"width":900,"depth":100,"height":10`)
    .replace("Pot", "Slab")
  var driver = Driver(opened(saved))
  expect driver.screen().contains("#1 Slab, Ana too big can't fire 0 days")
  driver.press("s")
  expect driver.screen().contains("Bisque: can't fire") and not driver.screen().contains("too big")
}

test "m asks for a firing to be planned first, if there's none" {
  var driver = Driver(Plan.empty(Kiln.standard()))
  driver.press("aMug\tAna\t12\t9\t9.5\rm")
  expect driver.app.dialog is none and driver.screen().lines().has("Plan a bisque firing first.")
}

// Adds a mug, and has n plan its two firings. The bisque firing is left selected.
fn with_mug_planned() -> Driver {
  var driver = Driver(Plan.empty(Kiln.standard()))
  driver.press("aMug\tAna\t12\t9\t9.5\rn\r\r")
  expect driver.screen().lines().has("Planned the work for 2 firings.")
  driver
}

test "x says what would become of the pieces of a bisque firing, and of a glaze firing" {
  var driver = with_mug_planned()
  driver.press("x")
  expect driver.box().contains("Its pieces go back to waiting, and leave their glaze firings.")
  driver.press("n{down.repeat(3)}x")
  expect driver.box().contains("Glaze") and driver.box().contains("Its pieces go back to waiting.")
}

test "w on a piece in its bisque firing says that it has left its glaze firing too" {
  var driver = with_mug_planned()
  driver.press("{down}{down}w")
  expect driver.screen().lines().has("Piece #1 is waiting again, and has left glaze firing 2 too.")
  expect driver.app.plan.loads.values() == [[], []]
}

test "deleting asks first, and can be undone" {
  plan = in_first_bisque([mug()])
  var driver = Driver(plan)
  driver.press("{down}{down}xn")
  expect driver.app.plan.records == plan.records
  driver.press("xy")
  expect driver.app.plan.records.pieces.is_empty()
  driver.press("u")
  expect driver.app.plan.records == plan.records and driver.selection() == "#1 Mug, Ana 8 cm"
  driver.press("u")
  expect driver.screen().contains("nothing to undo")
}

test "l deletes a firing and every later unfired one, in one change" {
  var plan = changes.fill(in_first_bisque([mug()]), samples.first_glaze)
  plan = changes.put_firing(plan, FiringId(4), samples.bisque_on(5))
  plan = changes.put_firing(plan, FiringId(5), samples.bisque_on(20))
  plan = changes.set_fired(plan, samples.second_bisque, true, january(18))
  var driver = Driver(plan)
  driver.press("{down}x")
  expect driver.screen().contains("l and every later unfired one")
  driver.press("l")
  expect driver.app.plan.records.firings.keys() == [samples.second_bisque, FiringId(4)]
  expect driver.app.plan.records.pieces[PieceId(1)] == Entry { piece: mug() }
  driver.press("u")
  expect driver.app.plan.records == plan.records
}

test "l isn't offered for a piece" {
  plan = in_first_bisque([mug()])
  var driver = Driver(plan)
  driver.press("{down}{down}xl")
  expect driver.app.plan.records == plan.records and not driver.screen().contains("later")
}

test "undoing an addition doesn't free a number that may be on a sheet" {
  var driver = Driver(Plan.empty(Kiln.standard()))
  driver.press("aMug\tAna\t12\t9\t8\rb\rfp\ruuu")
  driver.press("aVase\tBen\t10\t\t30\rg\r")
  expect driver.screen().contains("#2 Vase, Ben") and driver.screen().contains("Firing 2: Glaze")
}

test "a plan that has used its last number says so" {
  last = 1_000_000_000
  var driver =
    Driver(Plan.of(Records { kiln: Kiln.standard(), last_piece: last, last_firing: last }))
  driver.press(each("a", "b", "g"))
  expect driver.app.dialog is none and driver.screen().contains("no numbers left")
}

test "a student is looked up by part of a name, and a long list scrolls" {
  var driver =
    Driver(samples.three_empty_firings(List.filled(9, mug()) + [Piece { ..mug(), student: "Ben" }]))
  driver.press("s")
  expect driver.screen().contains("#1 Mug: due") and not driver.screen().contains("#10 Mug: due")
  driver.press(down.repeat(20))
  expect driver.screen().contains("#10 Mug: due") and not driver.screen().contains("#1 Mug: due")
  driver.press("an")
  expect driver.screen().contains("#1 Mug: due")
  driver.press("z")
  expect driver.screen().contains("No work was found.")
}

test "n shows a preview, which Esc drops and Enter accepts as one change" {
  plan = no_firings(weekdays_only, [mug()])
  var driver = Driver(plan)
  expect driver.screen().contains("n plan all s students k kiln u undo q quit")
  driver.press("n\r")
  expect driver.screen().contains("2 new firings. The last one listed comes out on Fri 15 Jan.")
  driver.press(escape)
  expect driver.app.plan.records == plan.records and driver.app.revision == 0

  driver.press("n\r\r")
  expect driver.selection().contains("Firing 1: Bisque 1005°C, Fri 8 Jan")
    and driver.screen().contains("Firing 2: Glaze 1240°C, Wed 13 Jan")
  driver.press("n\r")
  expect driver.screen().contains("There's nothing to add.")
  driver.press("\ru")
  expect driver.app.plan.records == Records { ..plan.records, last_firing: 2 }
}

test "n doesn't plan from yesterday" {
  var driver = Driver(no_firings(weekdays_only, [mug()]))
  driver.press("n{clear_field}-1\r")
  expect driver.app.dialog is some(:form(_)) and driver.screen().contains("From: Today or later")
}

test "a preview that was left open overnight isn't accepted" {
  var driver = Driver(no_firings(weekdays_only, [mug()]))
  driver.press("n\r")
  driver.app.today = january(9)
  driver.press("\r")
  expect driver.app.revision == 0 and driver.screen().contains("The day has changed.")
}

test "n names a missed firing that holds pieces" {
  plan = changes.put_firing(no_firings(weekdays_only, [mug()]), FiringId(1), samples.bisque_on(4))
  var driver = Driver(changes.fill(plan, FiringId(1)))
  driver.press("n")
  expect driver.app.dialog is none and driver.screen().contains("Refused: firing 1 was missed.")
  driver.press("dn\r\r")
  expect driver.selection().contains("Firing 2: Glaze 1240°C, Fri 8 Jan")
}

test "a long preview scrolls" {
  var driver = Driver(no_firings(weekdays_only, List.filled(12, samples.big_piece())))
  driver.press("n\t{clear_field}+30\r")
  last = "#12 Mug, Ana: no firing by Sun 7 Feb"
  expect not driver.screen().contains(last)
  driver.press(down.repeat(60))
  expect driver.screen().contains(last)
}
