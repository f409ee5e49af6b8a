// The seven lessons of the week. Any later night is composed from its number.
import ./cases { Case }
import ./composer
import ./floor { compass, phrase, tile }
import ./footprints { Room }
import ./furniture { place }
import ./habits { Resident }
import ./lessons { Lesson, Part }

pub const nights_in_week = 7

pub type Night = Int where it >= 1

pub fn case_for(night: Night) -> Case {
  lesson = week.get(night - 1) else return composer.compose(night)
  Case.check(lesson) else panic("a lesson in the casebook isn't fair")
}

pub fn pupils_on(night: Night) -> List<Resident> {
  require night <= nights_in_week

  week[night - 1].pupils()
}

const week: List<Lesson> = [monday, tuesday, wednesday, thursday, friday, saturday, sunday]

// The room is bare, so every slip is a habit.
const monday = Lesson {
  room: Room { furniture: [], creaks: [tile(2, 2), tile(5, 1)], cat: tile(6, 2) },
  parts: [Part { pupil: :judge, steps: phrase(tile(0, 5), compass("EENNNNEEEEESSS")) }],
  haunts: [tile(8, 4), tile(1, 3), tile(4, 0)],
}

// The piano imitates the librarian, but can't reach step 13.
const tuesday = Lesson {
  room: Room {
    furniture: [place(:piano, tile(4, 1))],
    creaks: [tile(3, 1), tile(5, 3)],
    cat: tile(4, 1),
  },
  parts: [Part { pupil: :auditor, steps: phrase(tile(8, 0), compass("SSSWWWWWNNNWWS")) }],
  haunts: [tile(2, 2), tile(6, 4), tile(7, 2)],
}

// The cat is on the piano, so it takes the broom to tell the dentist from the admiral.
const wednesday = Lesson {
  room: Room {
    furniture: [place(:piano, tile(4, 0))],
    creaks: [tile(2, 0), tile(0, 1)],
    cat: tile(4, 1),
  },
  parts: [Part { pupil: :dentist, steps: phrase(tile(0, 2), compass("NNEEESSEEEESSS")) }],
  haunts: [tile(6, 5), tile(8, 3), tile(1, 1)],
}

// The judge would need the one sofa in two places.
const thursday = Lesson {
  room: Room {
    furniture: [place(:piano, tile(7, 0)), place(:sofa, tile(5, 4))],
    creaks: [tile(4, 3), tile(0, 3)],
    cat: tile(2, 4),
  },
  parts: [
    Part { pupil: :undertaker, steps: phrase(tile(1, 3), compass("EEEEENNWW")) },
    Part { pupil: :librarian, steps: phrase(tile(5, 5), compass("WWWWWNNNN")) },
  ],
  haunts: [tile(3, 4), tile(5, 2), tile(1, 1)],
}

// This looks like Wednesday again, and the broom gives the other answer.
const friday = Lesson {
  room: Room {
    furniture: [place(:piano, tile(4, 0)), place(:sofa, tile(6, 3), is_turned: true)],
    creaks: [tile(8, 4), tile(2, 0)],
    cat: tile(6, 3),
  },
  parts: [
    Part {
      pupil: :admiral,
      steps: phrase(tile(1, 2), compass("NNEESSEEEEESSS")),
      borrowed: :ribbed,
    },
  ],
  haunts: [tile(7, 3), tile(8, 1), tile(0, 1)],
}

// The judge comes back, so that nobody can be named just for being left over.
const saturday = Lesson {
  room: Room {
    furniture: [place(:piano, tile(3, 4)), place(:sofa, tile(0, 0))],
    creaks: [tile(5, 1), tile(3, 2)],
    cat: tile(4, 4),
  },
  parts: [
    Part { pupil: :headmistress, steps: phrase(tile(5, 4), compass("NNWWWWWSS")) },
    Part { pupil: :judge, steps: phrase(tile(6, 5), compass("NNNNWWWWW")), borrowed: :studded },
  ],
  haunts: [tile(1, 0), tile(5, 0), tile(7, 4)],
}

// It takes three swerves at once to clear the judge and the undertaker, and then the broom.
const sunday = Lesson {
  room: Room {
    furniture: [
      place(:piano, tile(5, 1)),
      place(:sofa, tile(2, 0)),
      place(:trunk, tile(0, 2), is_turned: true),
    ],
    creaks: [tile(2, 4), tile(1, 3)],
    cat: tile(2, 2),
  },
  parts: [
    Part { pupil: :bishop, steps: phrase(tile(1, 0), compass("SSSSEEEEE")), borrowed: :ringed },
    Part { pupil: :dentist, steps: phrase(tile(6, 0), compass("EESSSWWWW")), borrowed: :ringed },
  ],
  haunts: [tile(4, 2), tile(7, 4), tile(7, 1)],
}
