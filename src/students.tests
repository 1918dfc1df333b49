import random
import ./calendar { always_open }
import ./changes
import ./drawn
import ./model { Finish, Model, written }
import ./samples {
  days_after, first_bisque, first_glaze, in_first_bisque, january, mug, new_year, no_firings,
  older_taller_mug, opened, three_empty_firings, weekdays_only, with_firing_days,
}
import ./storage
import ./work { Piece }

test "each student is told the firings that have their work" {
  tile = Piece { ..mug(), name: "Tile", student: "Émile", glaze: none, due: january(12) }
  var plan = changes.fill(in_first_bisque([Piece { ..mug(), student: "Zed" }, tile]), first_glaze)
  plan = changes.set_fired(plan, first_bisque, true, january(11))
  plan =
    changes.put_piece(plan, PieceId(3), Piece { ..mug(), student: "zed", bisqued_on: january(2) })
  expect sheet(plan, january(12)).text == """
    WHERE IS MY WORK? As planned on Tue 12 Jan 2027

    Émile
      #2 Tile: due Tue 12 Jan, ready Wed 13 Jan (LATE)
          Bisque: firing 1, fired on Mon 11 Jan, out on Wed 13 Jan

    Zed
      #1 Mug: due Fri 29 Jan, ready Sun 17 Jan
          Bisque: firing 1, fired on Mon 11 Jan, out on Wed 13 Jan
          Glaze:  firing 2, planned for Fri 15 Jan, out on Sun 17 Jan
      #3 Mug: due Fri 29 Jan
          Bisque: fired on Sat 2 Jan
          Glaze:  waiting for a place

    """
}

test "work isn't called ready when its firings never happened" {
  plan = changes.fill(in_first_bisque([mug()]), first_glaze)
  expect lines(plan, "", january(30)) == [
    "Ana",
    "  #1 Mug: due Fri 29 Jan (LATE)",
    "      Bisque: firing 1, planned for Mon 11 Jan, not yet fired",
    "      Glaze:  firing 2, planned for Fri 15 Jan, not yet fired",
    "",
  ]
}

test "work isn't called ready when a missed bisque leaves no time to glaze" {
  plan = changes.fill(in_first_bisque([Piece { ..mug(), due: january(19) }]), first_glaze)
  expect lines(plan, "", january(13))[1] == "  #1 Mug: due Tue 19 Jan, ready Sun 17 Jan"
  expect lines(plan, "", january(14))[1] == "  #1 Mug: due Tue 19 Jan (LATE)"
}

const fired_mug_plan: [u8] = embed "old_plans/fired_mug.json"

test "work that came out on time stays so when the days to fire go up, unless it's reopened" {
  var plan = opened(fired_mug_plan)
  is_marked_here = each(false, true)
  if is_marked_here {
    for id in [first_glaze, first_bisque] { plan = changes.set_fired(plan, id, false, january(8)) }
    for id in [first_bisque, first_glaze] { plan = changes.set_fired(plan, id, true, january(8)) }
  }

  plan = with_firing_days(plan, 3)
  is_restarted = each(false, true)
  if is_restarted { plan = opened(storage.encode(plan)) }
  expect lines(plan, "", january(8))[1..4] == [
    "  #1 Mug: due Mon 4 Jan, ready Mon 4 Jan",
    "      Bisque: firing 1, fired on Sun 27 Dec, out on Tue 29 Dec",
    "      Glaze:  firing 2, fired on Sat 2 Jan, out on Mon 4 Jan",
  ]

  for is_fired in [false, true] {
    plan = changes.set_fired(plan, first_glaze, is_fired, january(8))
  }

  expect lines(plan, "", january(8))[1] == "  #1 Mug: due Mon 4 Jan, ready Tue 5 Jan (LATE)"
}

const weekend_plan: [u8] = embed "old_plans/weekend.json"

test "a plan from before there were open days is open every day, and has the same list" {
  plan = opened(weekend_plan)
  expect plan.records.kiln.calendar == always_open
  expect lines(plan, "", january(8)) == [
    "Ana",
    "  #1 Mug: due Fri 29 Jan, ready Mon 11 Jan",
    "      Bisque: firing 1, fired on Fri 1 Jan, out on Sun 3 Jan",
    "      Glaze:  firing 2, planned for Sat 9 Jan, out on Mon 11 Jan",
    "",
    "Ben",
    "  #2 Bowl: due Fri 29 Jan",
    "      Bisque: firing 3, planned for Thu 14 Jan, out on Sat 16 Jan",
    "      Glaze:  waiting for a place",
    "  #3 Jug: due Fri 29 Jan",
    "      Bisque: fired on Thu 7 Jan",
    "      Glaze:  waiting for a place",
    "",
  ]
}

test "work that can never be fired says why, and isn't late for that" {
  (usual, slab) = (
    older_taller_mug(due: 29),
    Piece { ..older_taller_mug(due: 29), name: "Slab", width: 900, depth: 100, height: 10 },
  )
  plan = no_firings(weekdays_only, [
    slab,
    usual,
    Piece { ..usual, clay_limit: 1100 },
    Piece { ..slab, clay_limit: 1100 },
  ])
  expect sheet(plan, january(8)).text.ends_with("""
    Ana
      #1 Slab: due Fri 29 Jan
          Bisque: too big
          Glaze:  too big
      #2 Mug: due Fri 29 Jan
          Bisque: waiting for a place
          Glaze:  waiting for a place
      #3 Mug: due Fri 29 Jan
          Bisque: can't fire
          Glaze:  can't fire
      #4 Slab: due Fri 29 Jan
          Bisque: can't fire
          Glaze:  can't fire

    """)
}

test "a piece that can't fire is still listed in the firing that it does have" {
  expect lines(in_first_bisque([Piece { ..mug(), clay_limit: 1100 }]), "", january(8))[2..4] == [
    "      Bisque: firing 1, planned for Mon 11 Jan, out on Wed 13 Jan",
    "      Glaze:  can't fire",
  ]
}

test "a search ignores case" {
  plan = three_empty_firings([mug(), Piece { ..mug(), student: "Émile" }])
  expect lines(plan, "éM", january(8)).first() == "Émile"
  expect lines(plan, "Ben", january(8)).is_empty()
}

// The drawn names in the list's order, each with its other spellings.
const class_list: List<List<Text>> = [
  ["Ana", "ANA"],
  ["Anabel"],
  ["ben Li"],
  ["Émile", "émile"],
  ["Zoë"],
]

fn expected_place(model: Model, id: PieceId, kind: Kind, today: Date) -> Text {
  number = model.firing_with(id, kind) else return model.obstacle(id) else "waiting for a place"
  firing = model.firings[number]
  dates = "{written(firing.date)}, out on {written(model.out_on(firing))}"
  if firing.is_fired {
    "firing {number}, fired on {dates}"
  } else if model.is_missed(firing, today) {
    "firing {number}, planned for {written(firing.date)}, not yet fired"
  } else {
    "firing {number}, planned for {dates}"
  }
}

fn expected_piece(model: Model, id: PieceId, today: Date) -> List<Text> {
  piece = model.pieces[id]
  bisque = if piece.bisqued_on is some(date) {
    "fired on {written(date)}"
  } else {
    expected_place(model, id, :bisque, today)
  }

  var places: List<Text> = ["      Bisque: {bisque}"]
  if piece.glaze is not none {
    places.push("      Glaze:  {expected_place(model, id, :glaze, today)}")
  }

  Finish { out, has_ready_date } = model.finish(id, today)
  var title = "  #{id} {piece.name}: due {written(piece.due)}"
  if has_ready_date { title.add(", ready {written(out)}") }
  if out > piece.due { title.add(" (LATE)") }
  [title] + places
}

fn expected_lines(model: Model, students: [List<Text>], today: Date) -> List<Text> {
  var all = List<Text>()
  for spellings in students {
    ids = model.pieces.keys().filter(id => spellings.has(model.pieces[id].student))
    first = ids.first() else continue
    all.push(model.pieces[first].student)
    all.append(ids.flat_map(id => expected_piece(model, id, today)))
    all.push("")
  }

  all
}

test "every line of any list says what's in the plan, and a search finds just its students" (
  seed: u64,
) {
  var rng = random.new(seed)
  for _ in 0..5 {
    plan = drawn.plan(edit rng)
    (model, today) = (Model.of(plan), days_after(new_year, rng.between(-15, 20)))
    heading: List<Text> = ["WHERE IS MY WORK? As planned on {written(today)} {today.year}", ""]
    expect sheet(plan, today).text
      == (heading + expected_lines(model, class_list, today)).join("\n")
    expect lines(plan, "aNa", today) == expected_lines(model, class_list[..2], today)
    expect lines(plan, "BE", today) == expected_lines(model, class_list[1..3], today)
  }
}
