import ./floor { compass, phrase, tile }
import ./furniture { place }
import ./lessons { Part }
import ./samples { past_the_piano }

const good_haunts: List<Tile> = [tile(1, 3), tile(6, 3)]

test "a lesson is refused if even one haunt would leave it unsolved" {
  expect Case.check(past_the_piano(:dentist, haunts: good_haunts)) is not none
  expect Case.check(past_the_piano(:dentist, haunts: good_haunts + [tile(4, 5)])) is none
  expect Case.check(past_the_piano(:dentist)) is none
}

test "a lesson is refused if it treads on the cat or the furniture" {
  expect not past_the_piano(:dentist, haunts: [tile(4, 2)]).is_danceable()
  var lesson = past_the_piano(:dentist, haunts: good_haunts)
  lesson.room.furniture.push(place(:trunk, tile(7, 2)))
  expect not lesson.is_danceable() and Case.check(lesson) is none
}

test "a lesson is refused if a thump could leave the cat where it is" {
  expect Case.check(past_the_piano(:headmistress, haunts: good_haunts)) is not none
  expect Case.check(past_the_piano(:headmistress, haunts: good_haunts + [tile(2, 1)])) is none
}

test "a lesson is refused if a pupil takes no steps" {
  var lesson = past_the_piano(:dentist, haunts: good_haunts)
  lesson.parts[0].steps = []
  expect not lesson.is_danceable()
}

test "a lesson is refused if it has two of a piece, or a turn that isn't taken" {
  var lesson = past_the_piano(:admiral, haunts: good_haunts)
  expect Case.check(lesson) is not none
  if each(true, false) {
    lesson.room.furniture.push(place(:piano, tile(7, 4)))
  } else {
    lesson.parts[0].steps[3].turn = :left
  }

  expect Case.check(lesson) is none
}

// The dentist (A) shies from the cat (c), and the bishop (B) hops on a creak. The admiral would
// need the trunk under the cat, and the undertaker would need it at x, so they can't both have
// danced.
//   . B B .
//   . . x .
//   . . . .
//   . A A .
//   . . c .
test "a duet is refused if a pair that the prints rule out would be only not proved" {
  lesson = Lesson {
    room: Room {
      furniture: [place(:trunk, tile(7, 0))],
      creaks: [tile(1, 3), tile(2, 0)],
      cat: tile(2, 4),
    },
    parts: [
      Part { pupil: :dentist, steps: phrase(tile(1, 3), compass("E")) },
      Part { pupil: :bishop, steps: phrase(tile(1, 0), compass("E")), borrowed: :ringed },
    ],
    haunts: [tile(1, 1)],
  }

  expect lesson.is_danceable() and is_settled(lesson, tile(1, 1))
  expect verdict(lesson.evidence(none), [:admiral, :undertaker]) == :unproved
  expect Case.check(lesson) is none

  // With a sofa as well, they could have.
  var furnished = lesson
  furnished.room.furniture.push(place(:sofa, tile(6, 5)))
  expect Case.check(furnished) is not none
}

test "the cat runs to the haunt that's farthest from the broom" {
  lesson = past_the_piano(:dentist, haunts: good_haunts)
  expect lesson.refuge(tile(0, 0)) == tile(6, 3) and lesson.refuge(tile(4, 3)) == tile(1, 3)
}

// Only the thump is saved, so breaking a tie another way would move the cat in a saved game.
test "of two haunts that are equally far, the cat takes the first" {
  expect past_the_piano(:dentist, haunts: [tile(1, 3), tile(7, 3)]).refuge(tile(4, 0)) == tile(1, 3)
  expect past_the_piano(:dentist, haunts: [tile(7, 3), tile(1, 3)]).refuge(tile(4, 0)) == tile(7, 3)
}

test "an accusation is proved only once everybody else is cleared" {
  case = Case.check(past_the_piano(:dentist, haunts: good_haunts)) else panic("it's fair")
  (before, after) = (case.evidence(none), case.evidence(tile(0, 0)))
  expect verdict(before, [:dentist]) == :unproved and verdict(before, [:admiral]) == :unproved
  expect verdict(before, [:judge]) is :refuted(Finding { suspect: :judge, .. })
  expect verdict(after, [:dentist]) == :proved
  expect verdict(after, [:admiral]) is :refuted(Finding { suspect: :admiral, .. })
}
