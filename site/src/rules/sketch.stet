// The furniture that you've penciled onto the ceiling.
import json { Json }
import ./evidence { allows }
import ./footprints { Footprint, is_forced }
import ./furniture { Piece, Placed }

pub type Sketch { pub readonly pieces: List<Placed> = [] }
pub Sketch is Json

pub fn Sketch.new() -> Sketch { Sketch {} }

pub fn Sketch.of(take layout: List<Placed>) -> Sketch { Sketch { pieces: layout } }

pub fn Sketch.outline_of(self, piece: Piece) -> Placed? {
  @pieces.first_where(it => it.piece == piece)
}

// Working on one piece never costs you another.
spec fn keeps_the_rest(before: [Placed], after: [Placed], piece: Piece) -> Bool {
  every other: Placed {
    if other.piece != piece { after.has(other) == before.has(other) }
  }
}

// Drawing a piece rubs out its old outline. If another piece is in the way, this returns that one
// and draws nothing.
pub fn Sketch.draw(edit self, placed: Placed) -> Piece? {
  claim keeps_the_rest(old @pieces, @pieces, placed.piece)
  claim if result is none { @outline_of(placed.piece) == placed } else { identical(self, old self) }
  claim (result is none)
    == every other in old @pieces { other.piece == placed.piece or not other.overlaps(placed) }

  for other in @pieces {
    if other.piece != placed.piece and other.overlaps(placed) { return other.piece }
  }

  @rub_out(placed.piece)
  @pieces.push(placed)
  none
}

pub fn Sketch.rub_out(edit self, piece: Piece) {
  claim keeps_the_rest(old @pieces, @pieces, piece) and @outline_of(piece) is none

  @pieces.retain(other => other.piece != piece)
}

pub type Bearing = explains(Piece) | contradicts(Piece)

// What the sketch would mean for this print, if it were right.
pub fn Sketch.bearing_on(self, print: Footprint) -> Bearing? {
  if @pieces.first_where(it => not allows(print, it)) is some(placed) {
    return :contradicts(placed.piece)
  }

  placed = try @pieces.first_where(it => print.slips.any(slip => is_forced(slip, print.step, [it])))
  :explains(placed.piece)
}
