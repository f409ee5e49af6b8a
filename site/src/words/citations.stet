// What the solution, "Show me" and the hints promise to point out, proved for every Case. None of
// this runs.
import ../rules/cases { Case, verdict }
import ../rules/deduction { Finding, findings }
import ../rules/evidence { Clue, Evidence, accounts_for }
import ../rules/floor { Tile }
import ../rules/furniture { Placed, is_covered }
import ../rules/grounds { is_cleared }
import ../rules/habits { Resident }
import ../rules/hints { choose }
import ../rules/progress { Sighting, Strike }
import ./lines { Line, against, argues, is_telling, solution }
import ./hinting { nudges }

spec fn opens_on_a_print(line: Line, seen: Evidence) -> Bool {
  any clue in line.cited { seen.clues.has(clue) and clue.round == line.round() }
}

// With or without the broom, every line of a solution cites a print in the dance that it opens on.
pub proof fn every_line_has_a_ring(case: Case, broom: Tile?, part: Int) {
  require 0 <= part < case.lesson.parts.size
  claim every line in solution(case.evidence(broom), part, case.lesson.parts[part].pupil) {
    opens_on_a_print(line, case.evidence(broom))
  }

  deduction.is_grounded(case.evidence(broom), case.lesson.pupils(), case.lesson.room.furniture)
}

// So does the answer to every false accusation.
pub proof fn every_rebuff_has_a_ring(case: Case, broom: Tile?, accused: [Resident]) {
  require accused.size == case.lesson.parts.size

  spec seen = case.evidence(broom)
  claim if verdict(seen, accused) is :refuted(finding) {
    finding.objection is some(objection)
      and if against(seen, finding.part, finding.suspect, objection) returns line {
        opens_on_a_print(line, seen)
      }
  }

  deduction.is_grounded(seen, case.lesson.pupils(), case.lesson.room.furniture)
}

// The pupil's line cites the prints where a habit is due, and those are just the ones that show
// one.
pub proof fn a_habit_shows_where_it_is_due(case: Case, broom: Tile?, clue: Clue) {
  require case.evidence(broom).clues.has(clue)

  spec pupil = case.lesson.parts[clue.part].pupil
  claim is_telling(clue, pupil)
    == any slip in clue.print.slips { pupil.makes(slip, clue.print.cues) }
}

// Whether this cast and furniture would do, for a reader who looks only at the shoes and at what a
// line circles and shades.
spec fn gets_past(line: Line, seen: Evidence, cast: [Resident], layout: [Placed]) -> Bool {
  accounts_for(Evidence { ..seen, clues: line.cited }, cast, layout)
    and every spot in line.bare { not is_covered(layout, spot) }
}

// In a case that's closed, everybody else has a line whose marks alone rule them out of a part,
// whoever their partner might be and however the furniture might be arranged.
pub proof fn the_solution_is_enough(
  case: Case,
  broom: Tile?,
  part: Int,
  cast: [Resident],
  layout: [Placed],
) {
  require 0 <= part < case.lesson.parts.size and cast.size == case.lesson.parts.size
  require cast[part] != case.lesson.parts[part].pupil
  require verdict(case.evidence(broom), case.lesson.pupils()) == :proved
  require solution(case.evidence(broom), part, case.lesson.parts[part].pupil) returns _

  spec seen = case.evidence(broom)
  claim any line in solution(seen, part, case.lesson.parts[part].pupil) {
    line.about.has(cast[part]) and not gets_past(line, seen, cast, layout)
  }

  deduction.has_finding(seen, part, cast[part])
  has_a_line(seen, part, case.lesson.parts[part].pupil, cast, layout)
}

// What "Show me" marks is enough to rule out a false accusation.
pub proof fn a_rebuff_is_enough(case: Case, broom: Tile?, accused: [Resident], layout: [Placed]) {
  require accused.size == case.lesson.parts.size

  spec seen = case.evidence(broom)
  claim if verdict(seen, accused) is :refuted(finding)
      and finding.objection is some(objection)
      and against(seen, finding.part, finding.suspect, objection) returns line {
    not gets_past(line, seen, accused, layout)
  }

  arguments_are_enough(seen, accused, layout)
}

// What a hint circles and shades is enough to rule out the neighbor whom it says to think about.
pub proof fn a_hint_is_enough(
  seen: Evidence,
  strikes: [Strike],
  noted: [Sighting],
  part: Int,
  cast: [Resident],
  layout: [Placed],
) {
  require choose(seen, strikes, noted, part) is :think_about(suspect, _)
    and cast.get(part) == suspect
  claim if nudges(choose(seen, strikes, noted, part), seen, part) returns steps {
    every step in steps[1..] {
      step.line is some(line) and not gets_past(line, seen, cast, layout)
    }
  }

  arguments_are_enough(seen, cast, layout)
}

// A line can't get there by shading a tile that really has furniture on it.
pub proof fn shading_is_honest(case: Case, broom: Tile?) {
  claim every spot in case.evidence(broom).bare_tiles() {
    not is_covered(case.lesson.room.furniture, spot)
  }

  evidence.is_really_bare(case.evidence(broom), case.lesson.pupils(), case.lesson.room.furniture)
}

proof fn has_a_line(
  seen: Evidence,
  part: Int,
  pupil: Resident,
  cast: [Resident],
  layout: [Placed],
) {
  require 0 <= part < cast.size and solution(seen, part, pupil) returns _
  require findings(seen) returns _ and is_cleared(findings(seen), part, cast[part])
  claim any line in solution(seen, part, pupil) {
    line.about.has(cast[part]) and not gets_past(line, seen, cast, layout)
  }

  arguments_are_enough(seen, cast, layout)
}

proof fn arguments_are_enough(seen: Evidence, cast: [Resident], layout: [Placed]) {
  require findings(seen) returns _
  claim every finding in findings(seen) {
    every line: Line { stops(line, finding, seen, cast, layout) }
  }

  prove every finding in findings(seen) {
    every line: Line { stops(line, finding, seen, cast, layout) }
  } by {
    if finding.objection is some(objection)
        and argues(line, objection, seen, finding.part, finding.suspect)
        and gets_past(line, seen, cast, layout) {
      deduction.is_enough(
        seen,
        finding,
        Evidence { ..seen, clues: line.cited },
        line.bare,
        cast,
        layout,
      )
    }
  }
}

// Whether this line, if it argues this finding, keeps the suspect out of that part.
spec fn stops(
  line: Line,
  finding: Finding,
  seen: Evidence,
  cast: [Resident],
  layout: [Placed],
) -> Bool {
  if finding.objection is some(objection)
      and cast.get(finding.part) == finding.suspect
      and argues(line, objection, seen, finding.part, finding.suspect) {
    not gets_past(line, seen, cast, layout)
  }
}
