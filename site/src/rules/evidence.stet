// What you can know about a lesson from your bed. It doesn't say who danced, or where the furniture
// stands, so code that has only this can't cheat.
import ./floor { Step, Tile }
import ./footprints { Footprint, dodged_tile, is_print_of }
import ./furniture { Piece, Placed, is_covered, is_layout_of }
import ./habits { Resident, Slip, Tread }

// A thump of the broom makes the class start again.
pub type Round = before_broom | after_broom

// A solo has only part 0, and a duet has part 1 too. Each part's steps are numbered from 1.
pub data Clue { round: Round, part: Int, number: Int, print: Footprint }

pub data Shoes { tread: Tread, is_borrowed: Bool = false }

// Shoes are borrowed as a disguise, so they never have the wearer's own tread.
pub fn Shoes.could_be_on(self, resident: Resident) -> Bool {
  (resident.tread == @tread) != @is_borrowed
}

// There's a pair of `shoes` for each part.
pub data Evidence { pieces: List<Piece>, shoes: List<Shoes>, clues: List<Clue> }

// Whether these different neighbors, among this furniture, would have left just this evidence.
pub spec fn accounts_for(seen: Evidence, cast: [Resident], layout: [Placed]) -> Bool {
  is_layout_of(layout, seen.pieces)
    and cast.size == seen.shoes.size
    and (every clue in seen.clues { 0 <= clue.part < cast.size })
    and (every part in 0..cast.size {
      every other in 0..part { cast[other] != cast[part] }
    })
    and (every part in 0..cast.size { dances(seen, part, cast[part], layout) })
}

// Whether this neighbor could have danced this part, with some partner and some layout.
pub spec fn could_be(seen: Evidence, part: Int, resident: Resident) -> Bool {
  any cast: List<Resident> {
    cast.get(part) == resident and any layout: List<Placed> { accounts_for(seen, cast, layout) }
  }
}

pub spec fn dances(seen: Evidence, part: Int, resident: Resident, layout: [Placed]) -> Bool {
  0 <= part < seen.shoes.size
    and seen.shoes[part].could_be_on(resident)
    and every clue in seen.clues {
      if clue.part == part {
        is_print_of(clue.print, resident, layout) and not is_covered(layout, clue.print.step.tile)
      }
    }
}

pub spec fn has_first_steps(seen: Evidence) -> Bool {
  every part in 0..seen.shoes.size {
    any clue in seen.clues { clue.part == part and clue.number == 1 }
  }
}

pub fn Evidence.is_duet(self) -> Bool { @shoes.size > 1 }

pub fn Evidence.is_thumped(self) -> Bool { @clues.any(clue => clue.round == :after_broom) }

// A step leaves one print in each round.
pub fn Evidence.prints_of(self, step: Step) -> List<Clue> {
  @clues.filter(clue => clue.print.step == step)
}

// The tiles that were trodden on, or passed without a swerve.
pub fn Evidence.bare_tiles(self) -> List<Tile> {
  floor.tiles().filter(spot => @clues.any(clue => shows_bare(clue.print, spot)))
}

pub fn Evidence.witness_to_bare(self, spot: Tile) -> Clue? {
  @clues.first_where(clue => shows_bare(clue.print, spot))
}

pub fn shows_bare(print: Footprint, spot: Tile) -> Bool {
  print.step.tile == spot
    or Slip.all.any(slip => dodged_tile(print.step, slip) == spot and not print.slips.has(slip))
}

// Whether a print could have been made with this piece standing where it does.
pub fn allows(print: Footprint, placed: Placed) -> Bool {
  not placed.covers(print.step.tile)
    and (print.slips.has(:swerve_right) or not placed.covers(print.step.beside(:left)))
    and (print.slips.has(:swerve_left) or not placed.covers(print.step.beside(:right)))
}

fn Evidence.has_room_for(self, placed: Placed) -> Bool {
  @clues.all(clue => allows(clue.print, placed))
}

fn Evidence.placements(self) -> List<Placed> {
  claim every placed: Placed {
    if @pieces.has(placed.piece) and placed.is_in_room() and @has_room_for(placed) {
      result.has(placed)
    }
  }

  claim every placed in result { placed.is_in_room() and @has_room_for(placed) }

  anywhere = @pieces.flat_map(piece => furniture.placements(piece))
  anywhere.filter(placed => @has_room_for(placed))
}

// Every way to arrange the furniture that no footprint contradicts.
pub fn Evidence.layouts(self) -> List<List<Placed>> { furniture.layouts(@pieces, @placements()) }

// `Evidence.layouts` leaves out no layout that could account for the evidence.
pub proof fn is_considered(seen: Evidence, cast: [Resident], layout: [Placed]) {
  require accounts_for(seen, cast, layout)
  claim any found in seen.layouts() { found == layout }

  furniture.holds_its_pieces(layout, seen.pieces)
  prove every clue in seen.clues {
    every placed in layout { allows(clue.print, placed) }
  } by {
    prove dances(seen, clue.part, cast[clue.part], layout)
  }

  furniture.is_found(layout, seen.pieces, seen.placements())
}

// And no footprint contradicts a layout that it gives.
pub proof fn is_possible(seen: Evidence, layout: [Placed]) {
  require any found in seen.layouts() { found == layout }
  claim is_layout_of(layout, seen.pieces)
  claim every clue in seen.clues {
    every placed in layout { allows(clue.print, placed) }
  }

  furniture.is_genuine(layout, seen.pieces, seen.placements())
}

// Furniture that keeps off the bare tiles contradicts no footprint, and so is among the layouts.
pub proof fn is_allowed(seen: Evidence, layout: [Placed]) {
  require is_layout_of(layout, seen.pieces)
  require every spot in seen.bare_tiles() { not is_covered(layout, spot) }
  claim any found in seen.layouts() { found == layout }

  furniture.holds_its_pieces(layout, seen.pieces)
  prove every spot: Tile {
    every clue in seen.clues {
      if shows_bare(clue.print, spot) { not is_covered(layout, spot) }
    }
  }

  prove every clue in seen.clues {
    every placed in layout { allows(clue.print, placed) }
  } by {
    // The tile at each hand is either swerved from or bare.
    prove clue.print.slips.has(:swerve_right)
      or shows_bare(clue.print, clue.print.step.beside(:left))
    prove clue.print.slips.has(:swerve_left)
      or shows_bare(clue.print, clue.print.step.beside(:right))
  }

  furniture.is_found(layout, seen.pieces, seen.placements())
}

// And furniture that accounts for the evidence does keep off them.
pub proof fn is_really_bare(seen: Evidence, cast: [Resident], layout: [Placed]) {
  require accounts_for(seen, cast, layout)
  claim every spot in seen.bare_tiles() { not is_covered(layout, spot) }

  prove every clue in seen.clues {
    every spot: Tile {
      if shows_bare(clue.print, spot) { not is_covered(layout, spot) }
    }
  } by {
    prove dances(seen, clue.part, cast[clue.part], layout)
  }
}
