// The walk that every neighbor takes down the stairs each morning.
import ./floor { compass, phrase, tile }
import ./footprints { Footprint, Room, is_made_in }
import ./furniture { place }
import ./habits { Habit, Resident }

pub const stairwell = Room {
  furniture: [place(:trunk, tile(8, 3), is_turned: true)],
  creaks: [tile(6, 1), tile(4, 4)],
  cat: tile(5, 0),
}

const route = phrase(tile(0, 0), compass("EESEEEEESSSWWWWWWS"))

pub fn walk(resident: Resident) -> List<Footprint> {
  claim result.map(print => print.step) == route
  claim every print in result { is_made_in(print, resident, stairwell) }

  route.map(step => stairwell.footprint(resident, step))
}

pub fn habit_shown(resident: Resident, print: Footprint) -> Habit? {
  // The notebook never gets a habit that isn't theirs, or that the print doesn't show.
  claim if result is some(habit) {
    resident.habits().has(habit) and habit.slip(print.cues) is some(slip) and print.slips.has(slip)
  }

  resident.habit_behind(try print.slips.first(), print.cues)
}
