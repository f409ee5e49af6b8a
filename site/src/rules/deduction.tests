import ./floor { compass, phrase, tile }
import ./footprints { Room }
import ./furniture { place }
import ./lessons { Lesson, Part }
import ./samples { past_the_piano }

fn suspects(seen: Evidence, part: Int = 0) -> List<Resident> {
  findings(seen).filter(it => it.part == part and it.objection is none).map(it => it.suspect)
}

fn against(suspect: Resident, seen: Evidence) -> Text {
  found = objection(seen, seen.layouts(), 0, suspect) else return "nothing"
  match found {
    :wrong_shoes => "shoes"
    :missing(clue, slip) => "no {slip.name} at {clue.number}"
    :foreign(clue, slip) => "{slip.name} at {clue.number}"
    :no_room(needed) => "no room at {needed.map(it => "{it.clue.number}").join(" ")}"
    :no_partner(_) => "no partner"
  }
}

test "a swerve from a cat on a piano could be either, until the cat moves" {
  (dentist, admiral) = (past_the_piano(:dentist), past_the_piano(:admiral))
  expect dentist.evidence(none) == admiral.evidence(none)
  expect suspects(dentist.evidence(none)) == [:dentist, :admiral]
  expect suspects(dentist.evidence(tile(6, 3))) == [:dentist]
  expect suspects(admiral.evidence(tile(6, 3))) == [:admiral]
}

test "each objection names the footprint that it rests on" {
  seen = past_the_piano(:dentist).evidence(tile(6, 3))
  expect against(:judge, seen) == "shoes"
  expect against(:bishop, seen) == "double_tap at 5"
  expect against(:admiral, seen) == "no room at 6"
  expect against(:dentist, past_the_piano(:admiral).evidence(tile(6, 3))) == "no swerve_left at 6"
}

test "borrowed shoes clear their owners, and nobody else" {
  var lesson = past_the_piano(:headmistress)
  lesson.parts[0].borrowed = :studded
  expect against(:admiral, lesson.evidence(none)) == "shoes"
  expect suspects(lesson.evidence(none)) == [:headmistress]
  lesson.parts[0].borrowed = :ringed
  expect suspects(lesson.evidence(none)) == [:headmistress, :dentist, :admiral]
}

test "one piano can't explain two swerves that are far apart" {
  // The piano would fit under the cat beside step 7, but then it isn't beside step 2.
  var lesson = past_the_piano(:dentist)
  lesson.room.cat = tile(7, 3)
  expect against(:admiral, lesson.evidence(none)) == "no room at 2 7"
}

test "in a duet, one pupil's swerve can pin down the piano for the other" {
  room = Room { furniture: [place(:piano, tile(6, 0))], creaks: [tile(1, 4)], cat: tile(2, 3) }
  lead = Part { pupil: :dentist, steps: phrase(tile(1, 4), compass("E")) }
  partner = Part { pupil: :judge, steps: phrase(tile(7, 2), compass("ES")) }
  solo = Lesson { room, parts: [lead], haunts: [] }.evidence(none)
  duet = Lesson { room, parts: [lead, partner], haunts: [] }.evidence(none)
  expect suspects(solo) == [:dentist, :admiral]
  expect against(:admiral, duet) == "no partner"
  expect suspects(duet) == [:dentist] and suspects(duet, part: 1) == [:judge]
}

test "a tile is known to be bare if it's trodden on, or passed without a swerve" {
  bare = past_the_piano(:dentist).evidence(none).bare_tiles()
  expect bare.filter(it => it.row == 1).map(it => it.column) == [1, 4, 5, 6, 7]
  expect bare.size == 5 + 7 + 7
}
