// Draws a loaded kiln from the front and a shelf from above, to scale.
import extra/tui { Color, Frame, Style }
import ./headroom
import ./kiln { Kiln }
import ./rows { PieceId }
import ./stack { Shelf }

const wall_color = Color.numbered(240)
const furniture_color = Color.numbered(250)

// Neighbors get different shades, so that they don't run together.
const clay_colors = [Color.numbered(173), Color.numbered(137), Color.numbered(131)]

// A cell holds two pixels, one above the other, which makes them about square. The picture has a
// border of one pixel, and inside it `pixels` stands for `millimeters`.
type Picture { columns: Size, rows: Size, colors: List<Color?>, pixels: Int, millimeters: Int }

// Returns the largest picture of this many millimeters that the frame has room for, if any.
fn Picture.fitting(frame: Frame, width: Int, height: Int) -> Picture? {
  (across, down) = (frame.columns - 2, 2 * frame.rows - 2)
  if across < 1 or down < 1 { return none }
  (pixels, millimeters) = if across * height < down * width {
    (across, width)
  } else {
    (down, height)
  }

  (columns, rows) = (width * pixels / millimeters + 2, height * pixels / millimeters + 2)
  var colors = List<Color?>()
  for y in 0..rows {
    for x in 0..columns {
      colors.push(
        if x == 0 or y == 0 or x == columns - 1 or y == rows - 1 { wall_color } else { none }
      )
    }
  }

  Picture { columns, rows, colors, pixels, millimeters }
}

fn Picture.pixel(self, millimeters: Int) -> Int { 1 + millimeters * @pixels / @millimeters }

// Anything is at least one pixel, where the border leaves room for it.
fn Picture.fill(edit self, x: Int, y: Int, width: Int, height: Int, color: Color) {
  (left, top) = (min(@pixel(x), @columns - 2), min(@pixel(y), @rows - 2))
  for row in top..max(@pixel(y + height), top + 1) {
    for column in left..max(@pixel(x + width), left + 1) {
      @colors[row * @columns + column] = color
    }
  }
}

fn Picture.paint(self, edit frame: Frame) {
  for row in 0..@rows.ceil_div(2) {
    for column in 0..@columns {
      upper = @colors[2 * row * @columns + column]
      lower = if 2 * row + 1 < @rows { @colors[(2 * row + 1) * @columns + column] } else { none }
      match (upper, lower) {
        (some(color), some(background)) => frame.put(
          column,
          row,
          if color == background { "█" } else { "▀" },
          Style { color, background },
        )
        (some(color), none) => frame.put(column, row, "▀", Style { color })
        (none, some(color)) => frame.put(column, row, "▄", Style { color })
        (none, none) => {}
      }
    }
  }
}

// Returns the color of each of the shelf's pots.
fn pot_colors(kiln: Kiln, shelf: Shelf, selected: PieceId?) -> List<Color> {
  tall = headroom.tall_pieces(kiln, shelf)
  var colors = List<Color>()
  for at, spot in shelf.spots {
    clay = clay_colors[at % clay_colors.size]
    colors.push(
      if spot.pot.id == selected { :cyan } else if tall.has(spot.pot.id) { :yellow } else { clay }
    )
  }

  colors
}

pub fn draw_kiln(edit frame: Frame, kiln: Kiln, shelves: [Shelf], selected: PieceId?) {
  var picture = Picture.fitting(frame, kiln.shelf_width, kiln.height) else return
  var underside: Int = kiln.height
  for shelf in shelves {
    surface = underside - kiln.shelf_thickness
    colors = pot_colors(kiln, shelf, selected)

    // The selected pot is drawn again, in case the front row hides it.
    for is_front in [false, true] {
      for at, spot in shelf.spots {
        if is_front and spot.pot.id != selected { continue }
        picture.fill(spot.x, surface - spot.pot.height, spot.across, spot.pot.height, colors[at])
      }
    }

    picture.fill(0, surface, kiln.shelf_width, kiln.shelf_thickness, furniture_color)
    post = shelf.post else break
    for x in [0, kiln.shelf_width - kiln.post_width] {
      picture.fill(x, surface - post, kiln.post_width, post, furniture_color)
    }

    underside = surface - post
  }

  picture.paint(edit frame)
}

// The back of the shelf is at the top. A pot that's wide enough shows its number.
pub fn draw_shelf(edit frame: Frame, kiln: Kiln, shelf: Shelf, selected: PieceId?) {
  var picture = Picture.fitting(frame, kiln.shelf_width, kiln.shelf_depth) else return
  colors = pot_colors(kiln, shelf, selected)
  for at, spot in shelf.spots {
    picture.fill(spot.x, spot.y, spot.across, spot.deep, colors[at])
  }

  if shelf.post is not none {
    depth = min(kiln.post_width, kiln.shelf_depth)
    for x in [0, kiln.shelf_width - kiln.post_width] {
      for y in [0, kiln.shelf_depth - depth] {
        picture.fill(x, y, kiln.post_width, depth, furniture_color)
      }
    }
  }

  picture.paint(edit frame)
  for at, spot in shelf.spots {
    number = "{spot.pot.id}"
    left = picture.pixel(spot.x)
    spare = picture.pixel(spot.x + spot.across) - left - number.size
    row = picture.pixel(spot.y + spot.deep / 2) / 2
    if spare >= 0 {
      frame.put(left + spare / 2, row, number, Style { color: :black, background: colors[at] })
    }
  }
}
