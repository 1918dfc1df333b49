// The standard kiln takes two days to fire and cool, and then allows two for glazing.
import ./records { Booking, FiringId }
import ./samples { bisque_on, glaze_on, january, mug }
import ./work { Piece }

fn problem_with(bisque: Firing?, glaze: Firing?, piece: Piece = mug()) -> Problem? {
  var records = Records { kiln: Kiln.standard() }, entry = Entry { piece }
  if bisque is some(firing) {
    records.firings[FiringId(1)] = firing
    entry.bisque = Booking { firing: FiringId(1), shelf: 0 }
  }

  if glaze is some(firing) {
    records.firings[FiringId(2)] = firing
    entry.glaze = Booking { firing: FiringId(2), shelf: 0 }
  }

  problem(records, entry)
}

fn fired(firing: Firing) -> Firing { firing.marked(true, Kiln.standard()) }

test "a glaze firing waits for the bisque to cool, and for glazing" {
  expect problem_with(bisque_on(11), glaze_on(15)) is none
  expect problem_with(bisque_on(11), glaze_on(14)) == :no_time_to_glaze(1)
  expect problem_with(bisque_on(11), glaze_on(11)) == :no_time_to_glaze(4)
  expect problem_with(bisque_on(20), glaze_on(11)) == :no_time_to_glaze(13)
  expect problem_with(none, glaze_on(15)) == :no_bisque
}

test "a piece that came bisqued needs time to cool and be glazed, and no second bisque" {
  piece = Piece { ..mug(), bisqued_on: january(5) }
  expect problem_with(none, glaze_on(9), piece) is none
  expect problem_with(none, glaze_on(8), piece) == :no_time_to_glaze(1)
  expect problem_with(bisque_on(11), none, piece) == :already_bisqued
  expect problem_with(none, none, Piece { ..piece, glaze: none }) == :nothing_to_fire
}

test "firings are fired in order" {
  expect problem_with(bisque_on(11), fired(glaze_on(15))) == :bisque_not_fired
  expect problem_with(fired(bisque_on(11)), fired(glaze_on(12))) is none
  expect problem_with(fired(bisque_on(11)), fired(glaze_on(11))) == :no_time_to_glaze(1)
}

test "a firing has to be of the right kind and heat, and after the piece came" {
  expect problem_with(glaze_on(11), none) == :wrong_kind(:bisque)
  expect problem_with(Firing { ..bisque_on(11), temperature: 1240 }, none) is some(:unsuited(_))
  expect problem_with(bisque_on(3), none) == :not_handed_in(january(4))
  expect problem_with(bisque_on(4), none) is none
}

test "the last date that there is doesn't overflow" {
  date = time.Date.of(9999, 12, 31) else panic("that's a date")
  expect problem_with(Firing { ..bisque_on(1), date }, Firing { ..glaze_on(1), date })
    == :no_time_to_glaze(4)
}

test "the kiln is busy until it has cooled" {
  kiln = Kiln.standard()
  expect overlap(kiln, bisque_on(11), glaze_on(each(10, 11, 12)))
  expect not overlap(kiln, bisque_on(11), glaze_on(each(9, 13)))
  expect overlap(kiln, fired(bisque_on(11)), glaze_on(12))
  expect not overlap(kiln, fired(bisque_on(11)), fired(glaze_on(12)))
}
