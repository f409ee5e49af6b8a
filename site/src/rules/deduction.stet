// Reasoning from the evidence alone, as a player would.
import ./evidence { Clue, Evidence, accounts_for, could_be, dances }
import ./floor { Tile }
import ./footprints { dodged_tile }
import ./furniture { Placed, is_covered }
import ./habits { Resident, Slip }

part proofs/deduction

// A swerve that isn't one of the suspect's habits, so that there'd have to be furniture on `tile`.
pub data Dodge { clue: Clue, tile: Tile }

// Why a neighbor can't have danced a part.
pub type Objection =
  | wrong_shoes
  // Their habit would have shown here, and it doesn't.
  | missing(clue: Clue, slip: Slip)
  // This slip isn't one of their habits, and furniture doesn't cause it.
  | foreign(clue: Clue, slip: Slip)
  // The furniture can't be arranged to explain all of these.
  | no_room(dodges: List<Dodge>)
  // It can, but then nobody else fits the other part of the duet. There are no dodges if nobody
  // else would fit it anyway.
  | no_partner(dodges: List<Dodge>)

// Whether the footprints that an objection cites are in the evidence, and show what it says.
pub spec fn is_borne_out(found: Objection, seen: Evidence, part: Int, suspect: Resident) -> Bool {
  match found {
    :wrong_shoes => seen.shoes.get(part) is some(shoes) and not shoes.could_be_on(suspect)
    :missing(clue, _) | :foreign(clue, _) =>
      seen.clues.has(clue) and clue.part == part and is_mismatch(found, clue, suspect)
    :no_room(needed) | :no_partner(needed) => every dodge in needed {
      is_dodge(dodge, seen, part, suspect)
    }
  }
}

spec fn is_mismatch(found: Objection, clue: Clue, suspect: Resident) -> Bool {
  print = clue.print
  match found {
    :missing(cited, slip) =>
      cited == clue and suspect.makes(slip, print.cues) and not print.slips.has(slip)
    :foreign(cited, slip) => cited == clue
      and print.slips.has(slip)
      and not suspect.makes(slip, print.cues)
      and slip is :drag | :double_tap | :tiptoe
    else => false
  }
}

spec fn is_dodge(dodge: Dodge, seen: Evidence, part: Int, suspect: Resident) -> Bool {
  print = dodge.clue.print
  seen.clues.has(dodge.clue) and dodge.clue.part == part and any slip in print.slips {
    dodged_tile(print.step, slip) == dodge.tile and not suspect.makes(slip, print.cues)
  }
}

// Whether the shoes and the prints would do for this suspect, leaving aside swerves that aren't
// theirs.
spec fn is_plausible(seen: Evidence, part: Int, suspect: Resident) -> Bool {
  seen.shoes.get(part) is some(shoes) and shoes.could_be_on(suspect) and every clue in seen.clues {
    if clue.part == part { is_in_character(clue, suspect) }
  }
}

// Whether there's furniture behind every swerve that isn't the suspect's own.
spec fn covers_swerves(seen: Evidence, part: Int, suspect: Resident, layout: [Placed]) -> Bool {
  every clue in seen.clues {
    every slip in clue.print.slips {
      if clue.part == part
          and not suspect.makes(slip, clue.print.cues)
          and dodged_tile(clue.print.step, slip) is some(tile) {
        is_covered(layout, tile)
      }
    }
  }
}

pub spec fn suits(seen: Evidence, part: Int, suspect: Resident, layout: [Placed]) -> Bool {
  is_plausible(seen, part, suspect) and covers_swerves(seen, part, suspect, layout)
}

// `layouts` has to be `seen.layouts()`, which is worth working out only once.
fn objection(seen: Evidence, layouts: [List<Placed>], part: Int, suspect: Resident) -> Objection? {
  claim if result is some(found) { is_borne_out(found, seen, part, suspect) }
  claim if result is some(:no_room(cited)) { not any_explains(layouts, cited) }
  claim if result is some(:no_partner(cited)) { strands(cited, seen, layouts, part, suspect) }
  claim if result is some(:no_partner(_)) { seen.is_duet() }
  claim if result is none {
    any layout in layouts { suits(seen, part, suspect, layout) }
  }

  claim if result is none and seen.is_duet() { is_partnered(seen, layouts, part, suspect) }

  if plain_objection(seen, part, suspect) is some(found) { return found }

  needed = dodges(seen, part, suspect)
  fitting = layouts.filter(layout => explains(layout, needed))
  if fitting.is_empty() { return :no_room(fewest(needed, layouts)) }

  if not seen.is_duet() or has_partner(seen, fitting, part, suspect) { return none }
  :no_partner(if has_partner(seen, layouts, part, suspect) { needed } else { [] })
}

// Whether furniture that explains these swerves leaves nobody else to dance the other part.
spec fn strands(
  needed: [Dodge],
  seen: Evidence,
  layouts: [List<Placed>],
  part: Int,
  suspect: Resident,
) -> Bool {
  every layout in layouts {
    every other: Resident {
      if other != suspect and explains(layout, needed) {
        not dances(seen, other_part(part), other, layout)
      }
    }
  }
}

fn has_partner(seen: Evidence, layouts: [List<Placed>], part: Int, suspect: Resident) -> Bool {
  Resident.all.any(
    other => other != suspect and could_dance(seen, layouts, other_part(part), other)
  )
}

pub fn other_part(part: Int) -> Int {
  if part == 0 { 1 } else { 0 }
}

fn could_dance(seen: Evidence, layouts: [List<Placed>], part: Int, suspect: Resident) -> Bool {
  plain_objection(seen, part, suspect) is none
    and any_explains(layouts, dodges(seen, part, suspect))
}

// An objection that holds wherever the furniture is.
pub fn plain_objection(seen: Evidence, part: Int, suspect: Resident) -> Objection? {
  claim if result is some(found) {
    is_borne_out(found, seen, part, suspect) and found is not :no_room(_)
  }

  claim every layout: List<Placed> {
    if dances(seen, part, suspect, layout) { result is none }
  }

  claim if result is none { is_plausible(seen, part, suspect) }

  if not seen.shoes[part].could_be_on(suspect) { return :wrong_shoes }
  for clue in seen.clues {
    if clue.part == part and mismatch(clue, suspect) is some(found) { return found }
  }

  none
}

// Whether a print has all of a suspect's habits, and otherwise only swerves.
spec fn is_in_character(clue: Clue, suspect: Resident) -> Bool {
  print = clue.print
  every slip: Slip {
    if suspect.makes(slip, print.cues) {
      print.slips.has(slip)
    } else {
      not print.slips.has(slip) or slip is :swerve_left | :swerve_right
    }
  }
}

fn mismatch(clue: Clue, suspect: Resident) -> Objection? {
  claim (result is none) == is_in_character(clue, suspect)
  claim if result is some(found) { is_mismatch(found, clue, suspect) }

  print = clue.print
  for slip in Slip.all {
    if suspect.makes(slip, print.cues) {
      if not print.slips.has(slip) { return :missing(clue, slip) }
    } else if print.slips.has(slip) and dodged_tile(print.step, slip) is none {
      return :foreign(clue, slip)
    }
  }

  none
}

pub fn dodges(seen: Evidence, part: Int, suspect: Resident) -> List<Dodge> {
  claim every dodge in result { is_dodge(dodge, seen, part, suspect) }
  claim every layout: List<Placed> {
    if dances(seen, part, suspect, layout) { explains(layout, result) }
  }

  claim every layout: List<Placed> {
    if explains(layout, result) { covers_swerves(seen, part, suspect, layout) }
  }

  var found = List<Dodge>()
  for clue in seen.clues {
    for slip in clue.print.slips {
      if clue.part != part or suspect.makes(slip, clue.print.cues) { continue }
      if dodged_tile(clue.print.step, slip) is some(tile) { found.push(Dodge { clue, tile }) }
    }
  }

  found
}

pub fn explains(layout: [Placed], needed: [Dodge]) -> Bool {
  needed.all(dodge => is_covered(layout, dodge.tile))
}

fn any_explains(layouts: [List<Placed>], needed: [Dodge]) -> Bool {
  layouts.any(layout => explains(layout, needed))
}

// Leaves out each dodge that the argument can do without, so that it's short enough to follow.
fn fewest(needed: [Dodge], layouts: [List<Placed>]) -> List<Dodge> {
  claim every dodge in result { needed.has(dodge) }
  claim if not any_explains(layouts, needed) { not any_explains(layouts, result) }

  var kept = needed.list()
  for dodge in reverse needed {
    others = kept.filter(it => it != dodge)
    if not any_explains(layouts, others) { kept = others }
  }

  kept
}

pub data Finding { part: Int, suspect: Resident, objection: Objection? }

// What the evidence says about every neighbor, for every part.
pub fn findings(seen: Evidence) -> List<Finding> { findings_among(seen, seen.layouts()) }

fn findings_among(seen: Evidence, layouts: [List<Placed>]) -> List<Finding> {
  claim every finding in result {
    0 <= finding.part < seen.shoes.size
      and finding.objection == objection(seen, layouts, finding.part, finding.suspect)
  }

  claim every part in 0..seen.shoes.size {
    every suspect: Resident { result.any(it => it.part == part and it.suspect == suspect) }
  }

  claim every finding in result {
    if finding.objection is none {
      any layout in layouts { suits(seen, finding.part, finding.suspect, layout) }
    }
  }

  claim every finding in result {
    if finding.objection is none and seen.is_duet() {
      is_partnered(seen, layouts, finding.part, finding.suspect)
    }
  }

  var found = List<Finding>()
  for part in 0..seen.shoes.size {
    for suspect in Resident.all {
      found.push(Finding { part, suspect, objection: objection(seen, layouts, part, suspect) })
    }
  }

  found
}

pub fn is_left(found: [Finding], part: Int, suspect: Resident) -> Bool {
  found.any(it => it.part == part and it.suspect == suspect and it.objection is none)
}

pub fn has_two_left(found: [Finding], part: Int) -> Bool {
  Resident.all.any(
    one => is_left(found, part, one)
      and Resident.all.any(other => other != one and is_left(found, part, other))
  )
}

spec fn share_a_layout(
  seen: Evidence,
  layouts: [List<Placed>],
  lead: Resident,
  partner: Resident,
) -> Bool {
  opaque
  any layout in layouts {
    covers_swerves(seen, 0, lead, layout) and covers_swerves(seen, 1, partner, layout)
  }
}

// Whether any two neighbors who are left, one in each part, could have danced together.
pub spec fn pairs_fit(found: [Finding], seen: Evidence, layouts: [List<Placed>]) -> Bool {
  every lead in found {
    every partner in found {
      if are_left_together(lead, partner) {
        share_a_layout(seen, layouts, lead.suspect, partner.suspect)
      }
    }
  }
}

fn are_left_together(lead: Finding, partner: Finding) -> Bool {
  lead.part == 0
    and partner.part == 1
    and lead.suspect != partner.suspect
    and lead.objection is none
    and partner.objection is none
}

// Findings go part by part, so they'd miss two suspects who each fit, but who need the same
// furniture in different places.
pub fn has_clashing_pair(seen: Evidence) -> Bool {
  claim result or pairs_fit(findings(seen), seen, seen.layouts())

  if not seen.is_duet() { return false }
  layouts = seen.layouts()
  any_clash(findings_among(seen, layouts), seen, layouts)
}

fn any_clash(found: [Finding], seen: Evidence, layouts: [List<Placed>]) -> Bool {
  claim result or pairs_fit(found, seen, layouts)

  for lead in found {
    for partner in found {
      if not are_left_together(lead, partner) { continue }
      if not fit_together(seen, layouts, lead.suspect, partner.suspect) { return true }
    }
  }

  false
}

fn fit_together(
  seen: Evidence,
  layouts: [List<Placed>],
  lead: Resident,
  partner: Resident,
) -> Bool {
  claim if result { share_a_layout(seen, layouts, lead, partner) }

  (first, second) = (dodges(seen, 0, lead), dodges(seen, 1, partner))
  layouts.any(layout => explains(layout, first) and explains(layout, second))
}

// Whether an objection is borne out, and has some print to point to.
pub spec fn has_grounds(found: Objection, seen: Evidence, part: Int, suspect: Resident) -> Bool {
  0 <= part < seen.shoes.size and is_borne_out(found, seen, part, suspect) and match found {
    :no_room(needed) => not needed.is_empty()
    :no_partner(_) => seen.is_duet()
    else => true
  }
}

pub spec fn all_have_grounds(found: [Finding], seen: Evidence) -> Bool {
  every finding in found {
    if finding.objection is some(reason) {
      has_grounds(reason, seen, finding.part, finding.suspect)
    }
  }
}

// Whether deduction has nothing against any of these neighbors in their parts.
pub spec fn is_uncleared(found: [Finding], cast: [Resident]) -> Bool {
  every finding in found {
    if cast.get(finding.part) == finding.suspect { finding.objection is none }
  }
}

// Whether these prints and bare tiles include all that an objection rests on.
pub spec fn rests_on(
  found: Objection,
  seen: Evidence,
  part: Int,
  cited: [Clue],
  bare: [Tile],
) -> Bool {
  match found {
    :wrong_shoes => true
    :missing(clue, _) | :foreign(clue, _) => cited.has(clue)
    :no_room(needed) => (every dodge in needed { cited.has(dodge.clue) })
      and (bare == seen.bare_tiles() or any dodge in needed { not dodge.tile.is_in_room() })
    :no_partner(needed) => (every dodge in needed { cited.has(dodge.clue) })
      and (every clue in seen.clues { clue.part == part or cited.has(clue) })
      and bare == seen.bare_tiles()
  }
}

pub spec fn is_cleared(found: [Finding], part: Int, suspect: Resident) -> Bool {
  any finding in found {
    finding.part == part and finding.suspect == suspect and finding.objection is not none
  }
}
