// What you can know about a lesson from your bed. It doesn't say who danced, or where the furniture
// stands, so code that has only this can't cheat.
import ./floor { Tile }
import ./footprints { Footprint, dodged_tile }
import ./furniture { Piece, Placed }
import ./habits { Resident, Slip, Tread }

// A thump of the broom makes the class start again.
pub type Round = before_broom | after_broom

// A solo has only part 0, and a duet has part 1 too. Each part's steps are numbered from 1.
pub data Clue { round: Round, part: Int, number: Int, print: Footprint }

pub data Shoes { tread: Tread, is_borrowed: Bool = false }

// Shoes are borrowed as a disguise, so they never have the wearer's own tread.
pub fn Shoes.could_be_on(self, resident: Resident) -> Bool {
  (resident.tread == @tread) != @is_borrowed
}

// There's a pair of `shoes` for each part.
pub data Evidence { pieces: List<Piece>, shoes: List<Shoes>, clues: List<Clue> }

pub fn Evidence.is_duet(self) -> Bool { @shoes.size > 1 }

// The tiles that were trodden on, or passed without a swerve.
pub fn Evidence.bare_tiles(self) -> List<Tile> {
  floor.tiles().filter(spot => @clues.any(clue => shows_bare(clue.print, spot)))
}

fn shows_bare(print: Footprint, spot: Tile) -> Bool {
  print.step.tile == spot
    or Slip.all.any(slip => dodged_tile(print.step, slip) == spot and not print.slips.has(slip))
}

// Whether a print could have been made with this piece standing where it does.
pub fn allows(print: Footprint, placed: Placed) -> Bool {
  not placed.covers(print.step.tile)
    and (print.slips.has(:swerve_right) or not placed.covers(print.step.beside(:left)))
    and (print.slips.has(:swerve_left) or not placed.covers(print.step.beside(:right)))
}

// Every way to arrange the furniture that no footprint contradicts.
pub fn Evidence.layouts(self) -> List<List<Placed>> {
  anywhere = @pieces.flat_map(piece => furniture.placements(piece))
  allowed = anywhere.filter(placed => @clues.all(clue => allows(clue.print, placed)))
  furniture.layouts(@pieces, allowed)
}
