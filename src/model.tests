// A slow, plain planner that's written from NOTES.md. Keep it apart from the code that it checks.
import time { Date }
import ./calendar { Weekday }
import ./kiln { Kiln }
import ./plan { Plan }
import ./records { FiringId }
import ./rows { Footprint, PieceId }
import ./samples { days_after, january }
import ./shelving { Slot }
import ./work { Firing, Kind, Piece }

pub data Model {
  kiln: Kiln,
  pieces: Map<PieceId, Piece> = Map(),
  firings: Map<FiringId, Firing> = Map(),
  shelves: Map<FiringId, List<Set<PieceId>>> = Map(),
  reserved: Map<(PieceId, Kind), Footprint> = Map(),
}

pub fn Model.of(plan: Plan) -> Model {
  var model = Model { kiln: plan.records.kiln, firings: plan.records.firings }
  for id, entry in plan.records.pieces {
    model.pieces[id] = entry.piece
    for kind in Kind.all {
      if entry.booking(kind)?.reserved is some(room) { model.reserved[(id, kind)] = room }
    }
  }

  for id, _ in plan.records.firings {
    model.shelves[id] = plan.records.groups(id).map(pots => Set.of(pots.map(pot => pot.id)))
  }

  model
}

pub fn Model.firing_with(self, piece: PieceId, kind: Kind) -> FiringId? {
  @firings.keys()
    .first_where(id => @firings[id].kind == kind and @shelves[id].any(shelf => shelf.has(piece)))
}

pub fn Model.is_open(self, date: Date) -> Bool {
  @kiln.calendar.weekdays.has(Weekday.all[date.weekday() - 1])
    and not @kiln.calendar.closed.has(date)
}

pub fn Model.open_from(self, date: Date) -> Date {
  if @is_open(date) { date } else { @open_from(days_after(date, 1)) }
}

// The day that an unfired firing comes out, if it starts on this one.
pub fn Model.out_after(self, start: Date) -> Date {
  @open_from(days_after(start, @kiln.firing_days))
}

// Only a firing that's marked as fired has days of its own.
pub fn Model.out_on(self, firing: Firing) -> Date {
  if firing.days_taken is some(days) {
    days_after(firing.date, days)
  } else {
    @out_after(firing.date)
  }
}

pub fn Model.leaves_time_to_glaze(self, bisque_out: Date, glaze: Date) -> Bool {
  bisque_out.through(days_after(glaze, -1)).count(date => @is_open(date)) >= @kiln.glazing_days
}

pub fn Model.move_piece(edit self, piece: PieceId, to: FiringId, slot: Slot) {
  @lift(piece, @firings[to].kind)
  match slot {
    :on(shelf) => @shelves[to][shelf].add(piece)
    :new_top => @shelves[to].push(Set.of([piece]))
    :new_bottom => @shelves[to].insert(0, Set.of([piece]))
  }

  @remove_empty_shelves()
}

pub fn Model.take_out(edit self, piece: PieceId, kind: Kind) {
  if @firing_with(piece, kind) is none { return }
  @lift(piece, kind)
  @lift(piece, :glaze)
  @remove_empty_shelves()
}

pub fn Model.delete_firing(edit self, id: FiringId) {
  for piece in @shelves[id].flat_map(shelf => shelf.keys()) { @take_out(piece, @firings[id].kind) }
  _ = (@firings.swap_remove(id), @shelves.swap_remove(id))
}

// Tries one day after another for this firing, and then for each later unfired one.
pub fn Model.put_off(edit self, first: FiringId, today: Date) {
  from = @firings[first].date
  var unsettled = @firings.keys()
    .filter(id => not @firings[id].is_fired and @firings[id].date >= from)
    .sorted_by(id => @firings[id].date)
  var ahead = from
  while not unsettled.is_empty() {
    id = unsettled.remove(0)
    present = @firings[id].date
    loop {
      date = @firings[id].date
      is_allowed = date > ahead and date >= today and (date == present or @is_open(date))
      if is_allowed and @can_stay(id, unsettled) { break }
      @firings[id].date = days_after(date, 1)
    }

    ahead = @firings[id].date
  }
}

// The firing's date suits its pieces, and it overlaps only firings that can still make way.
fn Model.can_stay(self, id: FiringId, unsettled: [FiringId]) -> Bool {
  firing = @firings[id]
  @shelves[id].all(shelf => shelf.all(piece => @may_hold(firing, piece)))
    and @firings.all((other_id, other) => {
      is_apart = @out_on(other) <= firing.date or @out_on(firing) <= other.date
      other_id == id or unsettled.has(other_id) or is_apart
    })
}

fn Model.lift(edit self, piece: PieceId, kind: Kind) {
  from = @firing_with(piece, kind) else return
  for edit shelf in @shelves[from] { shelf.retain(other => other != piece) }
  _ = @reserved.swap_remove((piece, kind))
}

fn Model.remove_empty_shelves(edit self) {
  for _, edit shelves in @shelves { shelves.retain(shelf => not shelf.is_empty()) }
}

pub fn Model.keeps_the_rules(self) -> Bool {
  @firings.all((id, firing) => {
    is_alone = @firings.all((other_id, other) => {
      is_in_the_way = firing.date <= other.date < @out_on(firing)
      other_id == id or (firing.is_fired and other.is_fired) or not is_in_the_way
    })

    is_alone
      and @shelves[id].all(shelf => shelf.all(piece => @may_hold(firing, piece)))
      and (firing.is_fired or @fits(@shelves[id], firing.kind))
  })
}

fn Model.may_hold(self, firing: Firing, id: PieceId) -> Bool {
  piece = @pieces[id]
  heat = if firing.kind is :bisque { piece.bisque } else { piece.glaze else return false }
  if not heat.low <= firing.temperature <= min(heat.high, piece.clay_limit) { return false }
  if firing.date < piece.handed_in { return false }
  if firing.kind is :bisque { return piece.bisqued_on is none }

  bisque = @firing_with(id, :bisque).map(first => @firings[first])
  start = bisque?.date else piece.bisqued_on else return false
  if firing.is_fired { return firing.date > start and bisque?.is_fired != false }
  out = if bisque is some(first) { @out_on(first) } else { @out_after(start) }
  @leaves_time_to_glaze(out, firing.date)
}

pub fn suits(piece: Piece, kind: Kind, temperature: Int) -> Bool {
  heat = if kind is :bisque { piece.bisque } else { piece.glaze else return false }
  heat.low <= temperature <= heat.high and temperature <= piece.clay_limit
}

pub fn Model.lacks(self, id: PieceId, kind: Kind) -> Bool {
  piece = @pieces[id]
  is_needed = if kind is :bisque { piece.bisqued_on is none } else { piece.glaze is not none }
  is_needed and @firing_with(id, kind) is none
}

pub fn Model.has_place(self, firing: FiringId, id: PieceId) -> Bool {
  shelves = @shelves[firing]
  alone = Set.of([id])
  var tries: List<List<Set<PieceId>>> = [shelves + [alone], [alone] + shelves]
  for at, shelf in shelves {
    var joined = copy shelves
    joined[at] = shelf.union(alone)
    tries.push(joined)
  }

  tries.any(each => @fits(each, @firings[firing].kind))
}

// A new firing could start on this day.
pub fn Model.is_free(self, date: Date) -> Bool {
  @is_open(date) and not @firings.any((_, other) => {
    other.date <= date < @out_on(other) or date <= other.date < @out_after(date)
  })
}

pub fn Model.is_missed(self, firing: Firing, today: Date) -> Bool {
  not firing.is_fired and @out_on(firing) < today
}

// `has_ready_date` says that the piece is in its last firing, and that this can keep its date.
pub data Finish { out: Date, has_ready_date: Bool }

// The day that the piece's last firing came out, or the soonest that it can. It waits for a firing
// that it lacks until at least `not_before`.
pub fn Model.finish(self, id: PieceId, today: Date, not_before: Date? = none) -> Finish {
  piece = @pieces[id]
  bisque = if piece.bisqued_on is some(date) {
    Finish { out: @out_after(date), has_ready_date: true }
  } else {
    @finish_of(id, :bisque, piece.handed_in, today, not_before)
  }

  if piece.glaze is none { return bisque }
  var glazed = bisque.out
  while not @leaves_time_to_glaze(bisque.out, glazed) { glazed = days_after(glazed, 1) }
  @finish_of(id, :glaze, max(piece.handed_in, glazed), today, not_before)
}

// `ready` is the first day that the piece's dates allow this kind of firing.
fn Model.finish_of(
  self,
  id: PieceId,
  kind: Kind,
  ready: Date,
  today: Date,
  not_before: Date?,
) -> Finish {
  var start = max(ready, today)
  if @firing_with(id, kind) is some(number) {
    firing = @firings[number]
    if firing.is_fired or (firing.date >= ready and not @is_missed(firing, today)) {
      return Finish { out: @out_on(firing), has_ready_date: true }
    }

    start = @open_from(start)
    if @is_missed(firing, today) {
      var delayed = copy self
      delayed.put_off(number, today)
      start = max(start, delayed.firings[number].date)
    }
  } else {
    start = max(start, not_before else today)
    while not @could_fire_on(id, kind, start) { start = days_after(start, 1) }
  }

  Finish { out: @out_after(start), has_ready_date: false }
}

fn Model.could_fire_on(self, id: PieceId, kind: Kind, date: Date) -> Bool {
  @is_free(date) or @firings.any((number, firing) => {
    (firing.date, firing.kind, firing.is_fired) == (date, kind, false)
      and suits(@pieces[id], kind, firing.temperature)
      and @has_place(number, id)
  })
}

// Each firing that the piece needs has a temperature that its clay can take.
pub fn Model.can_fire(self, id: PieceId) -> Bool {
  piece = @pieces[id]
  (piece.bisqued_on is not none or piece.bisque.low <= piece.clay_limit)
    and (piece.glaze?.low else 0) <= piece.clay_limit
}

pub fn Model.fits_alone(self, id: PieceId) -> Bool {
  piece = @pieces[id]
  @kiln.shelf_thickness + piece.height + @kiln.headroom <= @kiln.height
    and fit_in_rows(@kiln, [sides(piece)], has_posts: false)
}

// Why the piece can never be finished, in the words that its student and n's preview are given.
pub fn Model.obstacle(self, id: PieceId) -> Text? {
  if not @can_fire(id) { return "can't fire" }
  if @fits_alone(id) { none } else { "too big" }
}

pub fn Model.fits(self, shelves: [Set<PieceId>], kind: Kind) -> Bool {
  var height = 0
  for at, shelf in shelves {
    pieces = shelf.map(id => @pieces[id])
    has_posts = at + 1 < shelves.size
    var room: Int = (pieces.map(piece => piece.height).max() else 0) + @kiln.headroom
    if has_posts {
      room = @kiln.posts.sorted().first_where(post => post >= room) else return false
    }

    actual = pieces.map(piece => sides(piece))
    reserved = shelf.map(id => @reserved_sides(id, kind))
    if not [actual, reserved].any(all => fit_in_rows(@kiln, all, has_posts)) { return false }
    height += @kiln.shelf_thickness + room
  }

  height <= @kiln.height
}

// Returns its short side and its long one.
fn sides(piece: Piece) -> (Int, Int) {
  (min(piece.width, piece.depth), max(piece.width, piece.depth))
}

pub fn is_no_larger(piece: Piece, other: Piece) -> Bool {
  piece.height <= other.height
    and sides(piece).0 <= sides(other).0
    and sides(piece).1 <= sides(other).1
}

fn Model.reserved_sides(self, id: PieceId, kind: Kind) -> (Int, Int) {
  (short, long) = sides(@pieces[id])
  room = @reserved.get((id, kind)) else return (short, long)
  if short > room.short or long > room.long { (short, long) } else { (room.short, room.long) }
}

fn fit_in_rows(kiln: Kiln, all_sides: [(Int, Int)], has_posts: Bool) -> Bool {
  between_posts = kiln.shelf_width - 2 * kiln.post_width - 2 * kiln.gap
  width = if has_posts { between_posts } else { kiln.shelf_width }
  footprints = all_sides.map(((short, long)) => {
    is_lengthwise = long > between_posts and long <= kiln.shelf_depth
    if is_lengthwise { (long, short) } else { (short, long) }
  })

  var depth_left = Int(kiln.shelf_depth), width_left = 0
  for (deep, across) in footprints.sorted().reversed() {
    if across > width_left {
      if across > width or deep > depth_left { return false }
      (depth_left, width_left) = (depth_left - deep - kiln.gap, width)
    }

    width_left -= across + kiln.gap
  }

  true
}

// Writes a date as "Mon 11 Jan".
pub fn written(date: Date) -> Text {
  weekdays = ["Mon", "Tue", "Wed", "Thu", "Fri", "Sat", "Sun"]
  months = ["Jan", "Feb", "Mar", "Apr", "May", "Jun", "Jul", "Aug", "Sep", "Oct", "Nov", "Dec"]
  "{weekdays[time.days_between(january(11), date).floor_mod(7)]} {date.day} {months[date.month - 1]}"
}
