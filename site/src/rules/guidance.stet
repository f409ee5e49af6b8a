// What the hints promise, proved for every Case and every notebook. None of this runs.
import ./cases { Case, verdict }
import ./deduction { findings, has_two_left, is_left, other_part }
import ./evidence { Evidence, accounts_for, could_be }
import ./fitting { fitting_layout }
import ./floor { Tile }
import ./furniture { Placed }
import ./habits { Resident }
import ./hints { choose, crosses_off, is_amiss, is_followed }
import ./progress { Sighting, Strike }
import ./sketch { Sketch }

// No hint casts doubt on somebody who could have left the prints, whether or not they did.
pub proof fn nobody_who_fits_is_cleared(
  seen: Evidence,
  strikes: [Strike],
  noted: [Sighting],
  part: Int,
  cast: [Resident],
  layout: [Placed],
) {
  require accounts_for(seen, cast, layout) and 0 <= part < cast.size
  claim if choose(seen, strikes, noted, part) returns hint {
    not crosses_off(hint, cast[part]) and hint != :study(cast[part])
  }

  deduction.is_sound(seen, cast, layout)
}

// Whoever is said to still fit could have left the prints.
pub proof fn whoever_is_put_back_fits(
  case: Case,
  broom: Tile?,
  strikes: [Strike],
  noted: [Sighting],
  part: Int,
  resident: Resident,
) {
  require choose(case.evidence(broom), strikes, noted, part) == :put_back(resident)
  claim could_be(case.evidence(broom), part, resident)

  spec seen = case.evidence(broom)
  prove every finding in findings(seen) {
    if finding.objection is none { could_be(seen, finding.part, finding.suspect) }
  } by {
    if finding.objection is none { deduction.has_a_cast(seen, finding) }
  }
}

// A hint's button mends a mistake in the notebook, and makes none.
pub proof fn following_helps(
  seen: Evidence,
  before: [Strike],
  noted: [Sighting],
  part: Int,
  after: [Strike],
) {
  require choose(seen, before, noted, part) is :put_back(_) | :shoes(_) | :think_about(_, _)
  require is_followed(choose(seen, before, noted, part), part, before, after)
  claim any finding in findings(seen) { is_amiss(finding, before) and not is_amiss(finding, after) }
  claim every finding in findings(seen) {
    is_amiss(finding, before) or not is_amiss(finding, after)
  }
}

// You're sent only to a page that's there, and it has a hint of its own.
pub proof fn turning_helps(seen: Evidence, strikes: [Strike], noted: [Sighting], part: Int) {
  require 0 <= part < seen.shoes.size <= 2 and choose(seen, strikes, noted, part) == :turn_page
  claim seen.is_duet()
  claim if choose(seen, strikes, noted, other_part(part)) returns hint {
    hint is not :turn_page | :broom | :accuse
  }
}

// You're never told to reach for a broom that you've used.
pub proof fn one_thump_is_enough(
  case: Case,
  broom: Tile,
  strikes: [Strike],
  noted: [Sighting],
  part: Int,
) {
  claim if choose(case.evidence(broom), strikes, noted, part) returns hint { hint != :broom }

  // The thump settles the case, so that only its pupil is left in each part.
  spec seen = case.evidence(broom)
  prove every other in 0..seen.shoes.size { not has_two_left(findings(seen), other) }
  if cases.parts_in_doubt(seen) returns doubts {
    prove if doubts.first() is some(doubt) { doubts.has(doubt) }
  }
}

// When you're told to accuse, you've left just the pupils, and naming them closes the case.
pub proof fn the_accusation_wins(
  case: Case,
  broom: Tile?,
  strikes: [Strike],
  noted: [Sighting],
  page: Int,
) {
  require choose(case.evidence(broom), strikes, noted, page) == :accuse
  claim every part, pupil in case.lesson.pupils() {
    every resident: Resident {
      strikes.has(Strike { part, resident }) == (resident != pupil)
    }
  }

  claim verdict(case.evidence(broom), case.lesson.pupils()) == :proved

  spec seen = case.evidence(broom)
  deduction.is_sound(seen, case.lesson.pupils(), case.lesson.room.furniture)

  // The pupil is left in each part, and anybody else who was would put it in doubt.
  prove every finding in findings(seen) {
    if finding.objection is none { finding.suspect == case.lesson.pupils()[finding.part] }
  } by {
    spec pupil = case.lesson.pupils()[finding.part]
    deduction.has_finding(seen, finding.part, pupil)
    prove is_left(findings(seen), finding.part, pupil)
    prove not cases.parts_in_doubt(seen).has(finding.part)
    prove not has_two_left(findings(seen), finding.part)
  }
}

// There's always furniture to pencil in, and somebody could have left every print among it.
pub proof fn the_penciled_furniture_fits(case: Case, broom: Tile?) {
  claim if fitting_layout(case.evidence(broom)) returns found {
    found is some(drawn)
      and any cast: List<Resident> { accounts_for(case.evidence(broom), cast, drawn) }
  }

  fitting.finds_a_fit(case.evidence(broom), case.lesson.pupils(), case.lesson.room.furniture)
}

// So no print in either dance gets a red cross.
pub proof fn no_print_is_crossed(seen: Evidence, sketch: Sketch) {
  require fitting_layout(seen) == sketch.pieces
  claim every clue in seen.clues { sketch.bearing_on(clue.print) is not some(:contradicts(_)) }

  evidence.is_possible(seen, sketch.pieces)
}
