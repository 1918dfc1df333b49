import random
import ./drawn
import ./driver { Driver, escape }
import ./queue
import ./samples { days_after, first_bisque, first_glaze, in_first_bisque, january, mug, new_year }
import ./work { Piece }

fn lines(all: [Destination]) -> List<Text> { all.map(each => "{each.title}: {each.outcome}") }

test "each place says what the move would cost, and the cheapest in the first firing is suggested" {
  plan = changes.put_piece(in_first_bisque([mug()]), PieceId(2), Piece { ..mug(), height: 300 })
  all = list(plan, PieceId(2), :bisque, january(8))
  expect lines(all) == [
    "Firing 1, Mon 11 Jan, new top: fits, 33.5 cm higher",
    "Firing 1, Mon 11 Jan, shelf 1: fits, 22 cm higher",
    "Firing 1, Mon 11 Jan, new bottom: no post is tall enough for shelf 1",
    "Firing 3, Mon 18 Jan, new top: fits, 33 cm higher",
  ]
  expect suggestion(all) == 1
}

test "a firing that the piece can't be in says why" {
  plan = changes.fill(in_first_bisque([mug()]), first_glaze)
  expect lines(list(plan, PieceId(1), :bisque, january(8))).last()
    == "Firing 3, Mon 18 Jan: its glaze firing is 7 days too soon after its bisque"
}

type Side = Int where 100 <= it <= 500
type Height = Int where 10 <= it <= 400

test "a move succeeds just when its place is said to fit" (shapes: List<(Side, Height)>) {
  pieces =
    shapes.first_items(8).map(((width, height)) => Piece { ..mug(), width, depth: 200, height })
  plan = changes.fill(samples.three_empty_firings(pieces), first_bisque)
  for id, _ in plan.records.pieces {
    for each in list(plan, id, :bisque, january(8)) {
      is_moved = {
        _ = changes.move_piece(plan, id, each.firing, each.slot)
        true
      } catch _ {
        false
      }

      expect is_moved == (each.outcome is :fits(_))
    }
  }
}

test "the quick test for a place agrees with the list, for any waiting piece" (seed: u64) {
  var rng = random.new(seed)
  plan = drawn.plan(edit rng)
  for firing, shelves in plan.loads {
    for id in queue.waiting(plan.records, plan.records.firings[firing].kind) {
      places = slots_of(plan, id, firing, "", false)
      expect stack.has_place_in_load(plan.records.kiln, shelves, plan.records.pieces[id].pot(id))
        == places.any(place => place.outcome is :fits(_))
    }
  }
}

// Only the shelf that gains the piece can be in the way, or an old top shelf that gains posts.
fn could_be_in_the_way(shelf: Size, slot: Slot, shelf_count: Size) -> Bool {
  match slot {
    :on(chosen) => shelf == chosen
    :new_top => shelf_count - 1 <= shelf <= shelf_count
    :new_bottom => shelf == 0
  }
}

test "a refusal numbers the shelves as the outline does, and the list gives the same reason" (
  seed: u64,
) {
  set_time_limit(120s)
  var rng = random.new(seed)
  plan = drawn.plan(edit rng)
  for id, _ in plan.records.pieces {
    for each in list(plan, id, :bisque, january(8)) + list(plan, id, :glaze, january(8)) {
      :refused(reason) = each.outcome else continue
      _ = changes.move_piece(plan, id, each.firing, each.slot) catch refusal {
        :misfit(firing, misfit) = refusal else continue
        expect firing == each.firing and reason == "{misfit}"
        if misfit is :crowded(shelf) | :no_post(shelf) {
          expect could_be_in_the_way(shelf, each.slot, plan.loads[firing].size)
        }
      }
    }
  }
}

fn expected_start(places: [Destination], past: [FiringId]) -> Size {
  to_come = places.filter(place => not past.has(place.firing))
  choices = if to_come.is_empty() { places } else { to_come[..] }
  var best = choices[0]
  for place in choices {
    :fits(added) = place.outcome else continue
    match best.outcome {
      :fits(least) => if place.firing == best.firing and added < least { best = place }
      :refused(_) => best = place
    }
  }

  places.find(best) else panic("it's one of them")
}

test "on any day, m marks the past firings, and starts on one only if there's no other" (
  seed: u64,
) {
  set_time_limit(120s)
  var rng = random.new(seed), driver = Driver(drawn.plan(edit rng), (78, 24))
  firings = copy driver.app.plan.records.firings
  for _ in 0..20 {
    today = days_after(new_year, rng.between(-7, 13))
    (driver.app.today, driver.app.selected) = (today, rng.below(driver.app.rows.size))
    driver.press("")
    driver.press("m")
    some(:move(move)) = copy driver.app.dialog else continue
    past = firings.keys().filter(id => firings[id].date < today)
    expect move.selected == expected_start(move.places, past)
    expect driver.selection().contains("Firing {move.places[move.selected].firing},")
    for line in driver.screen().lines() {
      id = firings.keys().first_where(id => line.contains("Firing {id},")) else continue
      expect line.contains(" past ") == past.has(id)
    }

    driver.press(escape)
  }
}
