// Lessons for the tests to try.
import ./casebook { Night }
import ./floor { Tile, compass, phrase, tile }
import ./footprints { Room }
import ./furniture { place }
import ./habits { Resident }
import ./lessons { Lesson, Part }

// This is small enough that its answers have been worked out by hand.
// The cat (c) sits on the piano (P), and the pupil swerves at steps 2 and 3. Step 5 creaks.
//   . . P P . . . . .
//   . . c P . . . . .
//   . 1 2 3 4 5 6 7 .
pub fn past_the_piano(pupil: Resident, haunts: [Tile] = []) -> Lesson {
  Lesson {
    room: Room { furniture: [place(:piano, tile(2, 0))], creaks: [tile(5, 2)], cat: tile(2, 1) },
    parts: [Part { pupil, steps: phrase(tile(1, 2), compass("EEEEEE")) }],
    haunts: haunts.list(),
  }
}

// The week, the first 33 encores, and some later nights whose arguments those don't have.
pub const sample_nights: List<Night> =
  List.filled_by(40, index => index + 1) + [138, 169, 493, 1965, 3353, 5378]
