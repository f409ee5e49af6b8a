// The furniture that you've penciled onto the ceiling.
import json { Json }
import ./evidence { allows }
import ./footprints { Footprint, is_forced }
import ./furniture { Piece, Placed }

pub type Sketch { pub readonly pieces: List<Placed> = [] }
pub Sketch is Json

pub fn Sketch.new() -> Sketch { Sketch {} }

pub fn Sketch.outline_of(self, piece: Piece) -> Placed? {
  @pieces.first_where(it => it.piece == piece)
}

// Drawing a piece rubs out its old outline, and any other that's in the way.
pub fn Sketch.draw(edit self, placed: Placed) {
  @pieces.retain(other => other.piece != placed.piece and not other.overlaps(placed))
  @pieces.push(placed)
}

pub fn Sketch.rub_out(edit self, piece: Piece) { @pieces.retain(other => other.piece != piece) }

pub type Bearing = explains(Piece) | contradicts(Piece)

// What the sketch would mean for this print, if it were right.
pub fn Sketch.bearing_on(self, print: Footprint) -> Bearing? {
  if @pieces.first_where(it => not allows(print, it)) is some(placed) {
    return :contradicts(placed.piece)
  }

  placed = try @pieces.first_where(it => print.slips.any(slip => is_forced(slip, print.step, [it])))
  :explains(placed.piece)
}
