// The game's promises, proved for every Case. None of this runs.
import ./cases { Case, verdict }
import ./deduction { findings }
import ./evidence { accounts_for }
import ./floor { Tile }
import ./furniture { Placed }
import ./habits { Resident }

// Wherever the broom lands, no other neighbors could have left those prints, however the furniture
// might be arranged.
pub proof fn only_the_pupils_fit(case: Case, broom: Tile, cast: [Resident], layout: [Placed]) {
  require accounts_for(case.evidence(broom), cast, layout)
  claim cast == case.lesson.pupils()

  deduction.is_sound(case.evidence(broom), cast, layout)
}

// Wherever the broom lands, naming the real pupils wins.
pub proof fn the_truth_wins(case: Case, broom: Tile) {
  claim verdict(case.evidence(broom), case.lesson.pupils()) == :proved
}

// With or without the broom, nobody is convicted of a part that they didn't dance.
pub proof fn the_innocent_are_safe(case: Case, broom: Tile?, accused: [Resident]) {
  require accused.size == case.lesson.parts.size
  require verdict(case.evidence(broom), accused) == :proved
  claim accused == case.lesson.pupils()

  deduction.is_sound(case.evidence(broom), case.lesson.pupils(), case.lesson.room.furniture)
}

// With or without the broom, a real pupil is never given an alibi.
pub proof fn the_guilty_are_never_cleared(case: Case, broom: Tile?) {
  claim verdict(case.evidence(broom), case.lesson.pupils()) is not :refuted(_)

  deduction.is_sound(case.evidence(broom), case.lesson.pupils(), case.lesson.room.furniture)
}
