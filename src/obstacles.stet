// Why some pieces can never have all of their firings.
import ./kiln { Kiln }
import ./records { Entry }
import ./rows { PieceId, Pot }
import ./stack
import ./work

pub type Obstacle = cannot_fire | too_big

pub Obstacle is Shown {
  fn text(self) -> Text {
    match self {
      :cannot_fire => "can't fire"
      :too_big => "too big"
    }
  }
}

// Returns the first that applies.
pub fn first(kiln: Kiln, id: PieceId, entry: Entry) -> Obstacle? {
  if cannot_fire(entry) { return :cannot_fire }
  if is_too_big(kiln, entry.pot(id)) { :too_big } else { none }
}

// Returns whether a firing that the piece needs would be too hot for its clay.
pub fn cannot_fire(entry: Entry) -> Bool { work.clash(entry.piece) is not none }

// Returns whether the pot doesn't fit even the empty kiln.
pub fn is_too_big(kiln: Kiln, pot: Pot) -> Bool {
  claim result != stack.fits(kiln, [[pot]])

  _ = stack.build(kiln, [[pot]]) catch _ { return true }
  false
}
