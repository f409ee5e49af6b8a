// The game's promises, proved for every Case. None of this runs.
import ./cases { Case, parts_in_doubt, verdict }
import ./deduction { findings, has_two_left, is_left }
import ./evidence { Evidence, accounts_for, could_be }
import ./floor { Tile }
import ./furniture { Placed }
import ./habits { Resident }

// Wherever the broom lands, no other neighbors could have left those prints, however the furniture
// might be arranged.
pub proof fn only_the_pupils_fit(case: Case, broom: Tile, cast: [Resident], layout: [Placed]) {
  require accounts_for(case.evidence(broom), cast, layout)
  claim cast == case.lesson.pupils()

  deduction.is_sound(case.evidence(broom), cast, layout)
}

// Wherever the broom lands, naming the real pupils wins.
pub proof fn the_truth_wins(case: Case, broom: Tile) {
  claim verdict(case.evidence(broom), case.lesson.pupils()) == :proved
}

// With or without the broom, nobody is convicted of a part that they didn't dance.
pub proof fn the_innocent_are_safe(case: Case, broom: Tile?, accused: [Resident]) {
  require accused.size == case.lesson.parts.size
  require verdict(case.evidence(broom), accused) == :proved
  claim accused == case.lesson.pupils()

  deduction.is_sound(case.evidence(broom), case.lesson.pupils(), case.lesson.room.furniture)
}

// With or without the broom, a real pupil is never given an alibi.
pub proof fn the_guilty_are_never_cleared(case: Case, broom: Tile?) {
  claim verdict(case.evidence(broom), case.lesson.pupils()) is not :refuted(_)

  deduction.is_sound(case.evidence(broom), case.lesson.pupils(), case.lesson.room.furniture)
}

// An apology only ever goes to somebody who was accused of a part that they didn't dance.
pub proof fn only_the_innocent_are_wronged(case: Case, broom: Tile?, accused: [Resident]) {
  require accused.size == case.lesson.parts.size
  claim if verdict(case.evidence(broom), accused) is :refuted(finding) {
    finding.suspect == accused[finding.part]
      and finding.suspect != case.lesson.parts[finding.part].pupil
  }

  deduction.is_sound(case.evidence(broom), case.lesson.pupils(), case.lesson.room.furniture)
}

// After a thump, every accusation but the true one is called false.
pub proof fn a_falsehood_loses(case: Case, broom: Tile, accused: [Resident]) {
  require accused.size == case.lesson.parts.size and accused != case.lesson.pupils()
  claim verdict(case.evidence(broom), accused) is :refuted(_)

  // One of them didn't dance that part, and the case is settled, so they've been cleared.
  prove any part in 0..accused.size { accused[part] != case.lesson.parts[part].pupil }
  prove cases.is_settled(case.lesson, case.lesson.refuge(broom))
}

// Before a thump, an accusation is called false unless some layout would bear it out.
pub proof fn a_contradiction_loses(case: Case, accused: [Resident]) {
  require accused.size == case.lesson.parts.size and accused.get(1) != accused.get(0)
  require verdict(case.evidence(none), accused) is not :refuted(_)
  claim any layout: List<Placed> { accounts_for(case.evidence(none), accused, layout) }

  deduction.is_complete(case.evidence(none), accused)
}

// While two casts fit the prints, accusing either is "not proved", whichever of them really danced.
pub proof fn a_guess_is_not_proved(
  seen: Evidence,
  accused: [Resident],
  layout: [Placed],
  others: [Resident],
  other_layout: [Placed],
) {
  require accounts_for(seen, accused, layout) and accounts_for(seen, others, other_layout)
  require accused != others
  claim verdict(seen, accused) == :unproved

  // The accused aren't cleared, so it isn't false. Nor are the others, so it isn't proved.
  deduction.is_sound(seen, accused, layout)
  deduction.is_sound(seen, others, other_layout)
}

// A part is said to be in doubt if two different neighbors could have left its prints.
pub proof fn every_doubt_is_named(
  seen: Evidence,
  part: Int,
  cast: [Resident],
  layout: [Placed],
  others: [Resident],
  other_layout: [Placed],
) {
  require accounts_for(seen, cast, layout) and accounts_for(seen, others, other_layout)
  require 0 <= part < cast.size and cast[part] != others[part]
  require findings(seen) returns _
  claim parts_in_doubt(seen).has(part)

  // Deduction considers both of them, and clears neither.
  deduction.is_sound(seen, cast, layout)
  deduction.is_sound(seen, others, other_layout)
  deduction.has_finding(seen, part, cast[part])
  deduction.has_finding(seen, part, others[part])
  prove is_left(findings(seen), part, cast[part]) and is_left(findings(seen), part, others[part])
}

// You're never sent back to study a part that only its real pupil could have danced.
pub proof fn every_named_doubt_is_real(case: Case, broom: Tile?, part: Int) {
  require parts_in_doubt(case.evidence(broom)).has(part)
  claim any rival: Resident {
    rival != case.lesson.parts[part].pupil and could_be(case.evidence(broom), part, rival)
  }

  spec seen = case.evidence(broom)
  prove every finding in findings(seen) {
    if finding.objection is none { could_be(seen, finding.part, finding.suspect) }
  } by {
    if finding.objection is none { deduction.has_a_cast(seen, finding) }
  }
}

// "Not proved" always has a part to name.
pub proof fn the_unproved_is_in_doubt(seen: Evidence, accused: [Resident]) {
  require accused.size == seen.shoes.size and verdict(seen, accused) == :unproved
  claim not parts_in_doubt(seen).is_empty()

  // The accused are left in their parts, and so is somebody else in one of them.
  prove every finding in findings(seen) {
    if finding.objection is none and finding.suspect != accused[finding.part] {
      has_two_left(findings(seen), finding.part)
    }
  } by {
    deduction.has_finding(seen, finding.part, accused[finding.part])
    prove is_left(findings(seen), finding.part, accused[finding.part])
  }
}
