// Small lessons whose answers have been worked out by hand.
import ./floor { Tile, compass, phrase, tile }
import ./footprints { Room }
import ./furniture { place }
import ./habits { Resident }
import ./lessons { Lesson, Part }

// The cat (c) sits on the piano (P), and the pupil swerves at steps 2 and 3. Step 5 creaks.
//   . . P P . . . . .
//   . . c P . . . . .
//   . 1 2 3 4 5 6 7 .
pub fn past_the_piano(pupil: Resident, haunts: [Tile] = []) -> Lesson {
  Lesson {
    room: Room { furniture: [place(:piano, tile(2, 0))], creaks: [tile(5, 2)], cat: tile(2, 1) },
    parts: [Part { pupil, steps: phrase(tile(1, 2), compass("EEEEEE")) }],
    haunts: haunts.list(),
  }
}
