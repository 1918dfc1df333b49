// The kiln, its furniture, and the studio's habits in using it.
import ./calendar { Calendar, always_open }
import ./measures { Clearance, Days, Length }

pub data Kiln {
  // From the underside of the bottom shelf to the lid.
  height: Length,
  shelf_width: Length,
  shelf_depth: Length,
  shelf_thickness: Length,
  // The heights that posts come in, in any order.
  posts: List<Length>,
  post_width: Length,
  // The clearance above a piece.
  headroom: Clearance,
  // The clearance beside a piece.
  gap: Clearance,
  // From the start of a firing until it's cool enough to unload.
  firing_days: Days,
  // The open days from unloading a bisque firing until its pieces can be fired again.
  glazing_days: Days,
  calendar: Calendar = always_open,
}

// A common studio kiln, for a new plan to start with.
pub fn Kiln.standard() -> Kiln {
  Kiln {
    height: 680,
    shelf_width: 520,
    shelf_depth: 460,
    shelf_thickness: 15,
    posts: [50, 75, 100, 125, 150, 200, 250, 300],
    post_width: 25,
    headroom: 15,
    gap: 10,
    firing_days: 2,
    glazing_days: 2,
  }
}

// Returns the day that a firing comes out, if it starts on this one. Both are days' numbers.
pub fn Kiln.unloading_day(self, start: Int) -> Int { @calendar.first_open(start + @firing_days) }

// Returns the first day for the glaze firing of work whose bisque was unloaded on this one.
pub fn Kiln.glazed_by(self, unloaded: Int) -> Int {
  @calendar.after_open_days(unloaded, @glazing_days)
}

// Returns the shortest post that clears a piece of this height, or none if they're all too short.
pub fn Kiln.post_for(self, piece_height: Clearance) -> Length? {
  claim (result is none) == @posts.all(post => post < piece_height + @headroom)
  claim if result is some(chosen) {
    @posts.has(chosen)
      and chosen >= piece_height + @headroom
      and @posts.all(post => post < piece_height + @headroom or chosen <= post)
  }

  @posts.filter(post => post >= piece_height + @headroom).min()
}

test "a post is the shortest that leaves the headroom" {
  kiln = Kiln { ..Kiln.standard(), posts: [200, 50, 100] }
  expect kiln.post_for(35) == 50 and kiln.post_for(36) == 100
  expect kiln.post_for(185) == 200 and kiln.post_for(186) is none
  expect Kiln { ..kiln, posts: [] }.post_for(1) is none
}
