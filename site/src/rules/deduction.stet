// Reasoning from the evidence alone, as a player would.
import ./evidence { Clue, Evidence, accounts_for, dances }
import ./floor { Tile }
import ./footprints { dodged_tile }
import ./furniture { Placed, is_covered }
import ./habits { Resident, Slip }

// A swerve that isn't one of the suspect's habits, so that there'd have to be furniture on `tile`.
pub data Dodge { clue: Clue, tile: Tile }

// Why a neighbor can't have danced a part.
pub type Objection =
  | wrong_shoes
  // Their habit would have shown here, and it doesn't.
  | missing(clue: Clue, slip: Slip)
  // This slip isn't one of their habits, and furniture doesn't cause it.
  | foreign(clue: Clue, slip: Slip)
  // The furniture can't be arranged to explain all of these.
  | no_room(dodges: List<Dodge>)
  // It can, but then nobody else fits the other part of the duet.
  | no_partner(dodges: List<Dodge>)

// Whether the footprints that an objection cites are in the evidence, and show what it says.
pub spec fn is_borne_out(found: Objection, seen: Evidence, part: Int, suspect: Resident) -> Bool {
  match found {
    :wrong_shoes => seen.shoes.get(part) is some(shoes) and not shoes.could_be_on(suspect)
    :missing(clue, _) | :foreign(clue, _) =>
      seen.clues.has(clue) and clue.part == part and is_mismatch(found, clue, suspect)
    :no_room(needed) | :no_partner(needed) => every dodge in needed {
      is_dodge(dodge, seen, part, suspect)
    }
  }
}

spec fn is_mismatch(found: Objection, clue: Clue, suspect: Resident) -> Bool {
  print = clue.print
  match found {
    :missing(cited, slip) =>
      cited == clue and suspect.makes(slip, print.cues) and not print.slips.has(slip)
    :foreign(cited, slip) => cited == clue
      and print.slips.has(slip)
      and not suspect.makes(slip, print.cues)
      and slip is :drag | :double_tap | :tiptoe
    else => false
  }
}

spec fn is_dodge(dodge: Dodge, seen: Evidence, part: Int, suspect: Resident) -> Bool {
  print = dodge.clue.print
  seen.clues.has(dodge.clue) and dodge.clue.part == part and any slip in print.slips {
    dodged_tile(print.step, slip) == dodge.tile and not suspect.makes(slip, print.cues)
  }
}

// `layouts` has to be `seen.layouts()`, which is worth working out only once.
fn objection(seen: Evidence, layouts: [List<Placed>], part: Int, suspect: Resident) -> Objection? {
  claim if result is some(found) { is_borne_out(found, seen, part, suspect) }
  claim if result is some(:no_room(cited)) { not any_explains(layouts, cited) }
  claim if result is some(:no_partner(_)) { seen.is_duet() }

  if plain_objection(seen, part, suspect) is some(found) { return found }

  needed = dodges(seen, part, suspect)
  fitting = layouts.filter(layout => explains(layout, needed))
  if fitting.is_empty() { return :no_room(fewest(needed, layouts)) }

  if seen.is_duet() and not has_partner(seen, fitting, part, suspect) { return :no_partner(needed) }
  none
}

fn has_partner(seen: Evidence, layouts: [List<Placed>], part: Int, suspect: Resident) -> Bool {
  Resident.all.any(
    other => other != suspect and could_dance(seen, layouts, other_part(part), other)
  )
}

pub fn other_part(part: Int) -> Int {
  if part == 0 { 1 } else { 0 }
}

fn could_dance(seen: Evidence, layouts: [List<Placed>], part: Int, suspect: Resident) -> Bool {
  plain_objection(seen, part, suspect) is none
    and any_explains(layouts, dodges(seen, part, suspect))
}

// An objection that holds wherever the furniture is.
fn plain_objection(seen: Evidence, part: Int, suspect: Resident) -> Objection? {
  claim if result is some(found) {
    is_borne_out(found, seen, part, suspect) and found is not :no_room(_)
  }

  claim every layout: List<Placed> {
    if dances(seen, part, suspect, layout) { result is none }
  }

  if not seen.shoes[part].could_be_on(suspect) { return :wrong_shoes }
  for clue in seen.clues {
    if clue.part == part and mismatch(clue, suspect) is some(found) { return found }
  }

  none
}

fn mismatch(clue: Clue, suspect: Resident) -> Objection? {
  claim if result is some(found) { is_mismatch(found, clue, suspect) }

  print = clue.print
  for slip in Slip.all {
    if suspect.makes(slip, print.cues) {
      if not print.slips.has(slip) { return :missing(clue, slip) }
    } else if print.slips.has(slip) and dodged_tile(print.step, slip) is none {
      return :foreign(clue, slip)
    }
  }

  none
}

fn dodges(seen: Evidence, part: Int, suspect: Resident) -> List<Dodge> {
  claim every dodge in result { is_dodge(dodge, seen, part, suspect) }
  claim every layout: List<Placed> {
    if dances(seen, part, suspect, layout) { explains(layout, result) }
  }

  var found = List<Dodge>()
  for clue in seen.clues {
    for slip in clue.print.slips {
      if clue.part != part or suspect.makes(slip, clue.print.cues) { continue }
      if dodged_tile(clue.print.step, slip) is some(tile) { found.push(Dodge { clue, tile }) }
    }
  }

  found
}

fn explains(layout: [Placed], needed: [Dodge]) -> Bool {
  needed.all(dodge => is_covered(layout, dodge.tile))
}

fn any_explains(layouts: [List<Placed>], needed: [Dodge]) -> Bool {
  layouts.any(layout => explains(layout, needed))
}

// Leaves out each dodge that the argument can do without, so that it's short enough to follow.
fn fewest(needed: [Dodge], layouts: [List<Placed>]) -> List<Dodge> {
  claim every dodge in result { needed.has(dodge) }
  claim if not any_explains(layouts, needed) { not any_explains(layouts, result) }

  var kept = needed.list()
  for dodge in reverse needed {
    others = kept.filter(it => it != dodge)
    if not any_explains(layouts, others) { kept = others }
  }

  kept
}

pub data Finding { part: Int, suspect: Resident, objection: Objection? }

// What the evidence says about every neighbor, for every part.
pub fn findings(seen: Evidence) -> List<Finding> { findings_among(seen, seen.layouts()) }

fn findings_among(seen: Evidence, layouts: [List<Placed>]) -> List<Finding> {
  claim every finding in result {
    0 <= finding.part < seen.shoes.size
      and finding.objection == objection(seen, layouts, finding.part, finding.suspect)
  }

  claim every part in 0..seen.shoes.size {
    every suspect: Resident { result.any(it => it.part == part and it.suspect == suspect) }
  }

  var found = List<Finding>()
  for part in 0..seen.shoes.size {
    for suspect in Resident.all {
      found.push(Finding { part, suspect, objection: objection(seen, layouts, part, suspect) })
    }
  }

  found
}

// Findings go part by part, so they'd miss two suspects who each fit, but who need the same
// furniture in different places.
pub fn has_clashing_pair(seen: Evidence) -> Bool {
  if not seen.is_duet() { return false }
  layouts = seen.layouts()
  leads = Resident.all.filter(it => objection(seen, layouts, 0, it) is none)
  partners = Resident.all.filter(it => objection(seen, layouts, 1, it) is none)
  leads.any(
    lead => partners.any(
      partner => lead != partner and not fit_together(seen, layouts, lead, partner)
    )
  )
}

fn fit_together(
  seen: Evidence,
  layouts: [List<Placed>],
  lead: Resident,
  partner: Resident,
) -> Bool {
  (first, second) = (dodges(seen, 0, lead), dodges(seen, 1, partner))
  layouts.any(layout => explains(layout, first) and explains(layout, second))
}

// Whether an objection is borne out, and has some print to point to.
pub spec fn has_grounds(found: Objection, seen: Evidence, part: Int, suspect: Resident) -> Bool {
  0 <= part < seen.shoes.size and is_borne_out(found, seen, part, suspect) and match found {
    :no_room(needed) => not needed.is_empty()
    :no_partner(_) => seen.is_duet()
    else => true
  }
}

pub spec fn all_have_grounds(found: [Finding], seen: Evidence) -> Bool {
  every finding in found {
    if finding.objection is some(reason) {
      has_grounds(reason, seen, finding.part, finding.suspect)
    }
  }
}

pub proof fn is_grounded(seen: Evidence, cast: [Resident], layout: [Placed]) {
  require accounts_for(seen, cast, layout)
  claim if findings(seen) returns found { all_have_grounds(found, seen) }

  evidence.is_considered(seen, cast, layout)
}

// Nobody is cleared who could have left the prints.
pub proof fn is_sound(seen: Evidence, cast: [Resident], layout: [Placed]) {
  require accounts_for(seen, cast, layout)
  claim if findings(seen) returns found {
    every finding in found {
      if finding.suspect == cast[finding.part] { finding.objection is none }
    }
  }

  evidence.is_considered(seen, cast, layout)
  if findings(seen) returns found {
    prove every finding in found {
      if finding.suspect == cast[finding.part] { finding.objection is none }
    } by {
      has_no_objection(seen, seen.layouts(), cast, layout, finding.part)
    }
  }
}

proof fn has_no_objection(
  seen: Evidence,
  layouts: [List<Placed>],
  cast: [Resident],
  layout: [Placed],
  part: Int,
) {
  require accounts_for(seen, cast, layout) and 0 <= part < cast.size
  require any found in layouts { found == layout }
  claim objection(seen, layouts, part, cast[part]) is none
}
