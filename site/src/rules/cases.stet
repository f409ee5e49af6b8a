// A case is a lesson that's fair to set, and that can judge an accusation.
import ./deduction { Finding, findings, has_clashing_pair, has_two_left, pairs_fit }
import ./evidence { Evidence, accounts_for, has_first_steps }
import ./floor { Tile, has_true_turns }
import ./footprints { Room }
import ./furniture { Piece }
import ./habits { Resident }
import ./lessons { Lesson, holds_dance, is_in_order }

pub type Case { pub readonly lesson: Lesson }
  claim @lesson.is_danceable() and not @lesson.haunts.is_empty()
  claim every haunt in @lesson.haunts { is_settled(@lesson, haunt) }
  claim has_only_fitting_pairs(@lesson.evidence(none))
  // Deduction knows no more than you do: there's one of each piece, and a turn is one that you can
  // see.
  claim every piece: Piece { @lesson.pieces().count(it => it == piece) <= 1 }
  claim every part in @lesson.parts { has_true_turns(part.steps) }
  // A thump startles the cat to a new spot.
  claim not @lesson.haunts.has(@lesson.room.cat)

spec fn has_only_fitting_pairs(seen: Evidence) -> Bool {
  pairs_fit(findings(seen), seen, seen.layouts())
}

// This is none unless the lesson can be solved wherever the cat runs, and judged before it does.
pub fn Case.check(take lesson: Lesson) -> Case? {
  if not lesson.is_danceable() or lesson.haunts.is_empty() { return none }
  if not lesson.haunts.all(haunt => is_settled(lesson, haunt)) { return none }
  if has_clashing_pair(lesson.evidence(none)) { return none }
  Case { lesson }
}

// Whether the evidence can be drawn, and clears everybody but the real pupils.
pub fn is_settled(lesson: Lesson, refuge: Tile?) -> Bool {
  seen = lesson.evidence(refuge)
  not seen.clues.any(clue => clue.print.is_torn())
    and findings(seen)
      .all(it => (it.objection is none) == (it.suspect == lesson.parts[it.part].pupil))
}

// `broom` is where the broom has landed, if it has.
pub fn Case.evidence(self, broom: Tile?) -> Evidence {
  claim accounts_for(result, @lesson.pupils(), @lesson.room.furniture)
  claim is_in_order(result.clues) and has_first_steps(result)
  claim every clue in result.clues { clue.print.step.tile.is_in_room() }

  // The first dance is the same with or without a thump, and the second has the cat at its refuge.
  claim holds_dance(result.clues, :before_broom, @lesson.parts, @lesson.room)
  claim if broom is none { not result.is_thumped() }
  claim if broom is some(spot) {
    holds_dance(result.clues, :after_broom, @lesson.parts, Room {
      ..@lesson.room,
      cat: @lesson.refuge(spot),
    })
  }

  // You're told that shoes are borrowed just when their tread isn't the wearer's own.
  claim every part, shoes in result.shoes {
    shoes.is_borrowed == (shoes.tread != @lesson.parts[part].pupil.tread)
  }

  // A danceable lesson keeps its steps in the room, and so its prints.
  proof lessons.stays_in_room(@lesson)
  @lesson.evidence(broom.map(spot => @lesson.refuge(spot)))
}

pub type Verdict = proved | refuted(Finding) | unproved

// A verdict rests on the evidence alone, so a lucky guess is only `:unproved`.
pub fn verdict(seen: Evidence, accused: [Resident]) -> Verdict {
  require accused.size == seen.shoes.size

  found = findings(seen)
  for finding in found {
    is_accused = finding.suspect == accused[finding.part]
    if is_accused and finding.objection is not none { return :refuted(finding) }
  }

  if found.any(it => it.suspect != accused[it.part] and it.objection is none) { return :unproved }
  :proved
}

// The parts that more than one neighbor still fits. This isn't told who was accused, so it can't
// tell a right guess from a wrong one.
pub fn parts_in_doubt(seen: Evidence) -> List<Int> {
  claim every part: Int {
    result.has(part) == (0 <= part < seen.shoes.size and has_two_left(findings(seen), part))
  }

  claim every index in 1..result.size { result[index - 1] < result[index] }

  found = findings(seen)
  var doubts = List<Int>()
  for part in 0..seen.shoes.size {
    if has_two_left(found, part) { doubts.push(part) }
  }

  doubts
}
