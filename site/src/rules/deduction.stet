// Reasoning from the evidence alone, as a player would. A neighbor is cleared by the shoes, by one
// print, by swerves that no furniture can explain, or for want of a partner, in that order.
import ./evidence { Clue, Evidence, accounts_for, could_be, dances }
import ./floor { Tile }
import ./footprints { dodged_tile }
import ./furniture { Placed, is_covered }
import ./habits { Resident, Slip }

part specs/deduction, proofs/deduction

// Why a neighbor can't have danced a part.
pub type Objection =
  | wrong_shoes
  // Their habit would have shown here, and it doesn't.
  | missing(clue: Clue, slip: Slip)
  // This slip isn't one of their habits, and furniture doesn't cause it.
  | foreign(clue: Clue, slip: Slip)
  // The furniture can't be arranged to explain all of these.
  | no_room(dodges: List<Dodge>)
  // It can, but then nobody else fits the other part of the duet. There are no dodges if nobody
  // else would fit it anyway.
  | no_partner(dodges: List<Dodge>)

// A swerve that isn't one of the suspect's habits, so that there'd have to be furniture on `tile`.
pub data Dodge { clue: Clue, tile: Tile }

pub data Finding { part: Int, suspect: Resident, objection: Objection? }

// What the evidence says about every neighbor, for every part.
pub fn findings(seen: Evidence) -> List<Finding> { findings_among(seen, seen.layouts()) }

fn findings_among(seen: Evidence, layouts: [List<Placed>]) -> List<Finding> {
  claim every finding in result {
    0 <= finding.part < seen.shoes.size
      and finding.objection == objection(seen, layouts, finding.part, finding.suspect)
  }

  claim every part in 0..seen.shoes.size {
    every suspect: Resident { result.any(it => it.part == part and it.suspect == suspect) }
  }

  claim every finding in result {
    if finding.objection is none {
      any layout in layouts { suits(seen, finding.part, finding.suspect, layout) }
    }
  }

  claim every finding in result {
    if finding.objection is none and seen.is_duet() {
      is_partnered(seen, layouts, finding.part, finding.suspect)
    }
  }

  var found = List<Finding>()
  for part in 0..seen.shoes.size {
    for suspect in Resident.all {
      found.push(Finding { part, suspect, objection: objection(seen, layouts, part, suspect) })
    }
  }

  found
}

// The first reason why this suspect can't have danced the part, if there's any.
// `layouts` has to be `seen.layouts()`, which is worth working out only once.
fn objection(seen: Evidence, layouts: [List<Placed>], part: Int, suspect: Resident) -> Objection? {
  claim if result is some(found) { is_borne_out(found, seen, part, suspect) }
  claim if result is some(:no_room(cited)) { not any_explains(layouts, cited) }
  claim if result is some(:no_partner(cited)) { strands(cited, seen, layouts, part, suspect) }
  claim if result is some(:no_partner(_)) { seen.is_duet() }
  claim if result is none {
    any layout in layouts { suits(seen, part, suspect, layout) }
  }

  claim if result is none and seen.is_duet() { is_partnered(seen, layouts, part, suspect) }

  if plain_objection(seen, part, suspect) is some(found) { return found }

  needed = dodges(seen, part, suspect)
  fitting = layouts.filter(layout => explains(layout, needed))
  if fitting.is_empty() { return :no_room(fewest(needed, layouts)) }

  if not seen.is_duet() or has_partner(seen, fitting, part, suspect) { return none }
  :no_partner(if has_partner(seen, layouts, part, suspect) { needed } else { [] })
}

// An objection that holds wherever the furniture is.
pub fn plain_objection(seen: Evidence, part: Int, suspect: Resident) -> Objection? {
  claim if result is some(found) {
    is_borne_out(found, seen, part, suspect) and found is not :no_room(_)
  }

  claim every layout: List<Placed> {
    if dances(seen, part, suspect, layout) { result is none }
  }

  claim if result is none { is_plausible(seen, part, suspect) }

  if not seen.shoes[part].could_be_on(suspect) { return :wrong_shoes }
  for clue in seen.clues {
    if clue.part == part and mismatch(clue, suspect) is some(found) { return found }
  }

  none
}

// A habit of the suspect's that this print lacks, or a slip in it that they'd have no cause for.
fn mismatch(clue: Clue, suspect: Resident) -> Objection? {
  claim (result is none) == is_in_character(clue, suspect)
  claim if result is some(found) { is_mismatch(found, clue, suspect) }

  print = clue.print
  for slip in Slip.all {
    if suspect.makes(slip, print.cues) {
      if not print.slips.has(slip) { return :missing(clue, slip) }
    } else if print.slips.has(slip) and dodged_tile(print.step, slip) is none {
      return :foreign(clue, slip)
    }
  }

  none
}

// The swerves that would need furniture, if this suspect had danced the part.
pub fn dodges(seen: Evidence, part: Int, suspect: Resident) -> List<Dodge> {
  claim every dodge in result { is_dodge(dodge, seen, part, suspect) }
  claim every layout: List<Placed> {
    if dances(seen, part, suspect, layout) { explains(layout, result) }
  }

  claim every layout: List<Placed> {
    if explains(layout, result) { covers_swerves(seen, part, suspect, layout) }
  }

  var found = List<Dodge>()
  for clue in seen.clues {
    for slip in clue.print.slips {
      if clue.part != part or suspect.makes(slip, clue.print.cues) { continue }
      if dodged_tile(clue.print.step, slip) is some(tile) { found.push(Dodge { clue, tile }) }
    }
  }

  found
}

pub fn explains(layout: [Placed], needed: [Dodge]) -> Bool {
  needed.all(dodge => is_covered(layout, dodge.tile))
}

fn any_explains(layouts: [List<Placed>], needed: [Dodge]) -> Bool {
  layouts.any(layout => explains(layout, needed))
}

// Leaves out each dodge that the argument can do without, so that it's short enough to follow.
fn fewest(needed: [Dodge], layouts: [List<Placed>]) -> List<Dodge> {
  claim every dodge in result { needed.has(dodge) }
  claim if not any_explains(layouts, needed) { not any_explains(layouts, result) }

  var kept = needed.list()
  for dodge in reverse needed {
    others = kept.filter(it => it != dodge)
    if not any_explains(layouts, others) { kept = others }
  }

  kept
}

// Whether somebody else could dance the other part, among any of these layouts.
fn has_partner(seen: Evidence, layouts: [List<Placed>], part: Int, suspect: Resident) -> Bool {
  Resident.all.any(
    other => other != suspect and could_dance(seen, layouts, other_part(part), other)
  )
}

fn could_dance(seen: Evidence, layouts: [List<Placed>], part: Int, suspect: Resident) -> Bool {
  plain_objection(seen, part, suspect) is none
    and any_explains(layouts, dodges(seen, part, suspect))
}

pub fn other_part(part: Int) -> Int {
  if part == 0 { 1 } else { 0 }
}

pub fn is_left(found: [Finding], part: Int, suspect: Resident) -> Bool {
  found.any(it => it.part == part and it.suspect == suspect and it.objection is none)
}

pub fn has_two_left(found: [Finding], part: Int) -> Bool {
  Resident.all.any(
    one => is_left(found, part, one)
      and Resident.all.any(other => other != one and is_left(found, part, other))
  )
}

// Findings go part by part, so they'd miss two suspects who each fit, but who need the same
// furniture in different places.
pub fn has_clashing_pair(seen: Evidence) -> Bool {
  claim result or pairs_fit(findings(seen), seen, seen.layouts())

  if not seen.is_duet() { return false }
  layouts = seen.layouts()
  any_clash(findings_among(seen, layouts), seen, layouts)
}

fn any_clash(found: [Finding], seen: Evidence, layouts: [List<Placed>]) -> Bool {
  claim result or pairs_fit(found, seen, layouts)

  for lead in found {
    for partner in found {
      if not are_left_together(lead, partner) { continue }
      if not fit_together(seen, layouts, lead.suspect, partner.suspect) { return true }
    }
  }

  false
}

fn are_left_together(lead: Finding, partner: Finding) -> Bool {
  lead.part == 0
    and partner.part == 1
    and lead.suspect != partner.suspect
    and lead.objection is none
    and partner.objection is none
}

fn fit_together(
  seen: Evidence,
  layouts: [List<Placed>],
  lead: Resident,
  partner: Resident,
) -> Bool {
  claim if result { share_a_layout(seen, layouts, lead, partner) }

  (first, second) = (dodges(seen, 0, lead), dodges(seen, 1, partner))
  layouts.any(layout => explains(layout, first) and explains(layout, second))
}
