// The loading sheet that goes to the kiln, as plain text.
import time { Date }
import unicode
import ./headroom
import ./measures { cm, long_date }
import ./outline
import ./plan { Plan }
import ./records { FiringId, Records }
import ./stack { Shelf }

pub data Sheet { file_name: Text, text: Text }

// Returns none unless this is a firing that's still to be fired.
pub fn loading_sheet(plan: Plan, id: FiringId, today: Date) -> Sheet? {
  shelves = try plan.loads.get(id)
  (kiln, firing) = (plan.records.kiln, plan.records.firings[id])
  pieces = shelves.sum(shelf => shelf.spots.size).with_noun("piece", "pieces")
  height = "{cm(stack.height(kiln, shelves))} of {cm(kiln.height)} cm"
  var text = """
    FIRING {id}: {firing.heat_label()} on {long_date(firing.date)}
    {pieces} on {shelves.size.with_noun("shelf", "shelves")}, taking {height}. Printed {long_date(today)}.

    Load from the bottom up. Sizes are cm: across x deep x high. Left and Back
    are from the shelf's edges to the piece. Posts go at the shelf's two sides.

    """
  for bisque in unfired_bisques(plan.records, id) {
    text.add("\nCHECK FIRST: some of this work is in bisque firing {bisque}, not yet fired.\n")
  }

  for at, shelf in shelves {
    text.add("\nSHELF {at + 1}, {outline.posts_label(shelf)}\n")
    text.add(shelf_table(plan.records, shelf))
  }

  Sheet { file_name: "firing-{id}.txt", text }
}

// A bisque firing can slip without the plan being told, and then its pieces are still raw.
fn unfired_bisques(records: Records, glaze: FiringId) -> List<FiringId> {
  records.firings_by_date().filter(id => {
    not records.firings[id].is_fired
      and records.pieces.any(
        (_, entry) => entry.glaze?.firing == glaze and entry.bisque?.firing == id
      )
  })
}

fn shelf_table(records: Records, shelf: Shelf) -> Text {
  tall = headroom.tall_pieces(records.kiln, shelf)
  var lines: List<List<Text>> = [["", "Row", "Piece", "Student", "Size", "Left", "Back", ""]]
  for row, spots in shelf.spots.chunks_by(spot => spot.y) {
    for spot in spots {
      piece = records.pieces[spot.pot.id].piece
      size = "{cm(spot.across)} x {cm(spot.deep)} x {cm(spot.pot.height)}"
      note = if tall.has(spot.pot.id) { "tall" } else { "" }
      lines.push([
        "[ ]",
        "{row + 1}",
        "#{spot.pot.id} {piece.name}",
        piece.student,
        size,
        cm(spot.x),
        cm(spot.y),
        note,
      ])
    }
  }

  unicode.format_table(lines, [:left, :right, :left, :left, :left, :right, :right, :left])
}
