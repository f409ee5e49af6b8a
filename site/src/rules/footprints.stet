// How a neighbor's steps become footprints. The stairs and the dance floor both use this.
import ./floor { Side, Step, Tile }
import ./furniture { Placed, is_covered }
import ./habits { Cues, Resident, Slip }

pub data Room { furniture: List<Placed>, creaks: List<Tile>, cat: Tile }

// `step` is what a faultless dancer would have printed, and `slips` is how this one differs.
pub data Footprint { step: Step, cues: Cues, slips: List<Slip> }

// A cat or a wall counts just when it's on the next tile to the left or right, and a creak just
// when it's underfoot.
spec fn are_cues_of(cues: Cues, step: Step, room: Room) -> Bool {
  cues.turn == step.turn and cues.is_creaky == room.creaks.has(step.tile) and every side: Side {
    (cues.cat == side) == (step.beside(side) == room.cat)
      and (cues.wall == side) == not step.beside(side).is_in_room()
  }
}

pub fn Room.cues(self, step: Step) -> Cues {
  claim if step.tile.is_in_room() { are_cues_of(result, step, self) }

  Cues {
    turn: step.turn,
    cat: Side.all.first_where(side => step.beside(side) == @cat),
    wall: Side.all.first_where(side => not step.beside(side).is_in_room()),
    is_creaky: @creaks.has(step.tile),
  }
}

// The tile that a swerve moves away from. Other slips have none.
pub fn dodged_tile(step: Step, slip: Slip) -> Tile? {
  match slip {
    :swerve_left => step.beside(:right)
    :swerve_right => step.beside(:left)
    else => none
  }
}

// Everybody swerves away from furniture that's at their left or right hand.
pub fn is_forced(slip: Slip, step: Step, layout: [Placed]) -> Bool {
  claim result
    == ((slip == :swerve_left and is_covered(layout, step.beside(:right)))
      or (slip == :swerve_right and is_covered(layout, step.beside(:left))))

  dodged_tile(step, slip) is some(spot) and is_covered(layout, spot)
}

// A print shows all of its maker's habits, and nothing else but swerves from furniture.
pub spec fn is_print_of(print: Footprint, resident: Resident, layout: [Placed]) -> Bool {
  every slip: Slip {
    print.slips.has(slip)
      == (resident.makes(slip, print.cues) or is_forced(slip, print.step, layout))
  }
}

// Whether this neighbor would leave this print, with the room's cat, creaks and furniture.
pub spec fn is_made_in(print: Footprint, resident: Resident, room: Room) -> Bool {
  are_cues_of(print.cues, print.step, room) and is_print_of(print, resident, room.furniture)
}

pub fn Room.footprint(self, resident: Resident, step: Step) -> Footprint {
  claim result.step == step and is_print_of(result, resident, @furniture)
  claim if step.tile.is_in_room() { is_made_in(result, resident, self) }

  cues = @cues(step)
  slips = Slip.all.filter(slip => resident.makes(slip, cues) or is_forced(slip, step, @furniture))
  Footprint { step, cues, slips }
}

// Nobody can swerve both ways at once, so no lesson may call for that.
pub fn Footprint.is_torn(self) -> Bool { @slips.has(:swerve_left) and @slips.has(:swerve_right) }
