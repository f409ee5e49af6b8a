import ./floor { compass, phrase, tile }
import ./furniture { place }

// This walk has the wall on its left (steps 1 and 2), turns right (3) and left (4), has the cat on
// its right (5), treads on a creak (6), and has a trunk on its left (7).
fn slips_of(resident: Resident) -> Text {
  room = Room { furniture: [place(:trunk, tile(5, 0))], creaks: [tile(4, 1)], cat: tile(3, 2) }
  prints = phrase(tile(0, 0), compass("ESEEEE")).map(step => room.footprint(resident, step))
  prints.map(print => print.slips.map(slip => "{slip.name}").join("+")).join(",")
}

test "each neighbor has their own two habits, and all of them swerve from furniture" {
  expect slips_of(:judge) == "swerve_left,swerve_left,drag,drag,,,swerve_right"
  expect slips_of(:undertaker) == ",,drag,drag,swerve_right,,swerve_right"
  expect slips_of(:headmistress) == "swerve_left,swerve_left,,,,double_tap,swerve_right"
  expect slips_of(:dentist) == ",,,,swerve_left,double_tap,swerve_right"
  expect slips_of(:admiral) == ",,,swerve_right,,double_tap,swerve_right"
  expect slips_of(:bishop) == ",,drag,drag,,swerve_left,swerve_right"
  expect slips_of(:librarian) == ",,,,tiptoe,swerve_left,swerve_right"
  expect slips_of(:auditor) == ",,,swerve_right,tiptoe,,swerve_right"
}

test "a cat or a piano that's ahead or behind bothers nobody" (resident: Resident) {
  room = Room { furniture: [place(:piano, tile(5, 2))], creaks: [], cat: tile(3, 2) }
  expect room.footprint(resident, Step { tile: tile(4, 2), heading: :east }).slips.is_empty()
}
