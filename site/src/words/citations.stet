// What the solution and "Show me" promise to point out, proved for every Case. None of this runs.
import ../rules/cases { Case, verdict }
import ../rules/deduction
import ../rules/evidence { Clue, Evidence }
import ../rules/floor { Tile }
import ../rules/habits { Resident }
import ./exhibits { Exhibit, against, is_telling, solution }

spec fn opens_on_a_print(line: Exhibit, seen: Evidence) -> Bool {
  any clue in line.cited { seen.clues.has(clue) and clue.round == line.round() }
}

// With or without the broom, every line of a solution cites a print in the dance that it opens on.
pub proof fn every_line_has_a_ring(case: Case, broom: Tile?, part: Int) {
  require 0 <= part < case.lesson.parts.size
  claim every line in solution(case.evidence(broom), part, case.lesson.parts[part].pupil) {
    opens_on_a_print(line, case.evidence(broom))
  }

  deduction.is_grounded(case.evidence(broom), case.lesson.pupils(), case.lesson.room.furniture)
}

// So does the answer to every false accusation.
pub proof fn every_rebuff_has_a_ring(case: Case, broom: Tile?, accused: [Resident]) {
  require accused.size == case.lesson.parts.size

  spec seen = case.evidence(broom)
  claim if verdict(seen, accused) is :refuted(finding) {
    finding.objection is some(objection)
      and if against(seen, finding.part, finding.suspect, objection) returns line {
        opens_on_a_print(line, seen)
      }
  }

  deduction.is_grounded(seen, case.lesson.pupils(), case.lesson.room.furniture)
}

// The pupil's line cites the prints where a habit is due, and those are just the ones that show
// one.
pub proof fn a_habit_shows_where_it_is_due(case: Case, broom: Tile?, clue: Clue) {
  require case.evidence(broom).clues.has(clue)

  spec pupil = case.lesson.parts[clue.part].pupil
  claim is_telling(clue, pupil)
    == any slip in clue.print.slips { pupil.makes(slip, clue.print.cues) }
}
