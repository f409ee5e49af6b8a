// Reasoning from the evidence alone, as a player would.
import ./evidence { Clue, Evidence }
import ./floor { Tile }
import ./footprints { dodged_tile }
import ./furniture { Placed, is_covered }
import ./habits { Resident, Slip }

// A swerve that isn't one of the suspect's habits, so that there'd have to be furniture on `tile`.
pub data Dodge { clue: Clue, tile: Tile }

// Why a neighbor can't have danced a part.
pub type Objection =
  | wrong_shoes
  // Their habit would have shown here, and it doesn't.
  | missing(clue: Clue, slip: Slip)
  // This slip isn't one of their habits, and furniture doesn't cause it.
  | foreign(clue: Clue, slip: Slip)
  // The furniture can't be arranged to explain all of these.
  | no_room(dodges: List<Dodge>)
  // It can, but then nobody else fits the other part of the duet.
  | no_partner(dodges: List<Dodge>)

// `layouts` has to be `seen.layouts()`, which is worth working out only once.
fn objection(seen: Evidence, layouts: [List<Placed>], part: Int, suspect: Resident) -> Objection? {
  if plain_objection(seen, part, suspect) is some(found) { return found }

  needed = dodges(seen, part, suspect)
  fitting = layouts.filter(layout => explains(layout, needed))
  if fitting.is_empty() { return :no_room(fewest(needed, layouts)) }

  for other in 0..seen.shoes.size {
    if other == part { continue }
    if not Resident.all.any(it => it != suspect and could_dance(seen, fitting, other, it)) {
      return :no_partner(needed)
    }
  }

  none
}

fn could_dance(seen: Evidence, layouts: [List<Placed>], part: Int, suspect: Resident) -> Bool {
  if plain_objection(seen, part, suspect) is not none { return false }
  needed = dodges(seen, part, suspect)
  layouts.any(layout => explains(layout, needed))
}

// An objection that holds wherever the furniture is.
fn plain_objection(seen: Evidence, part: Int, suspect: Resident) -> Objection? {
  if not seen.shoes[part].could_be_on(suspect) { return :wrong_shoes }
  for clue in seen.clues {
    if clue.part == part and mismatch(clue, suspect) is some(found) { return found }
  }

  none
}

fn mismatch(clue: Clue, suspect: Resident) -> Objection? {
  print = clue.print
  for slip in Slip.all {
    if suspect.makes(slip, print.cues) {
      if not print.slips.has(slip) { return :missing(clue, slip) }
    } else if print.slips.has(slip) and dodged_tile(print.step, slip) is none {
      return :foreign(clue, slip)
    }
  }

  none
}

fn dodges(seen: Evidence, part: Int, suspect: Resident) -> List<Dodge> {
  var found = List<Dodge>()
  for clue in seen.clues {
    for slip in clue.print.slips {
      if clue.part != part or suspect.makes(slip, clue.print.cues) { continue }
      if dodged_tile(clue.print.step, slip) is some(tile) { found.push(Dodge { clue, tile }) }
    }
  }

  found
}

fn explains(layout: [Placed], needed: [Dodge]) -> Bool {
  needed.all(dodge => is_covered(layout, dodge.tile))
}

// Leaves out each dodge that the argument can do without, so that it's short enough to follow.
fn fewest(needed: [Dodge], layouts: [List<Placed>]) -> List<Dodge> {
  var kept = needed.list()
  for dodge in reverse needed {
    others = kept.filter(it => it != dodge)
    if not layouts.any(layout => explains(layout, others)) { kept = others }
  }

  kept
}

pub data Finding { part: Int, suspect: Resident, objection: Objection? }

// What the evidence says about every neighbor, for every part.
pub fn findings(seen: Evidence) -> List<Finding> {
  layouts = seen.layouts()
  var found = List<Finding>()
  for part in 0..seen.shoes.size {
    for suspect in Resident.all {
      found.push(Finding { part, suspect, objection: objection(seen, layouts, part, suspect) })
    }
  }

  found
}
