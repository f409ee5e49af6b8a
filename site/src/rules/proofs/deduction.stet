// That deduction clears all the neighbors who can't have danced, and no others.
part of deduction

import ../grounds { all_have_grounds, rests_on }

// Every objection has a print to point to.
pub proof fn is_grounded(seen: Evidence, cast: [Resident], layout: [Placed]) {
  require accounts_for(seen, cast, layout)
  claim if findings(seen) returns found { all_have_grounds(found, seen) }

  evidence.is_considered(seen, cast, layout)
}

// Nobody is cleared who could have left the prints.
pub proof fn is_sound(seen: Evidence, cast: [Resident], layout: [Placed]) {
  require accounts_for(seen, cast, layout)
  claim if findings(seen) returns found {
    every finding in found {
      if finding.suspect == cast[finding.part] { finding.objection is none }
    }
  }

  evidence.is_considered(seen, cast, layout)
  if findings(seen) returns found {
    prove every finding in found {
      if finding.suspect == cast[finding.part] { finding.objection is none }
    } by {
      has_no_objection(seen, seen.layouts(), cast, layout, finding.part)
    }
  }
}

proof fn has_no_objection(
  seen: Evidence,
  layouts: [List<Placed>],
  cast: [Resident],
  layout: [Placed],
  part: Int,
) {
  require accounts_for(seen, cast, layout) and 0 <= part < cast.size
  require any found in layouts { found == layout }
  claim objection(seen, layouts, part, cast[part]) is none

  // They fit their own part, and in a duet, their real partner fits the other.
  prove dances(seen, part, cast[part], layout)

  spec other = other_part(part)
  prove if seen.is_duet() {
    cast[other] != cast[part] and dances(seen, other, cast[other], layout)
  }
}

// Whether deduction has nothing against any of these neighbors in their parts.
spec fn is_uncleared(found: [Finding], cast: [Resident]) -> Bool {
  every finding in found {
    if cast.get(finding.part) == finding.suspect { finding.objection is none }
  }
}

// Everybody is cleared who can be: a cast that's left could have made the prints.
pub proof fn is_complete(seen: Evidence, cast: [Resident]) {
  require cast.size == seen.shoes.size
    and (cast.size == 1 or (cast.size == 2 and cast[0] != cast[1]))
  require every clue in seen.clues { 0 <= clue.part < cast.size }
  require findings(seen) returns _ and is_uncleared(findings(seen), cast)
  require pairs_fit(findings(seen), seen, seen.layouts())
  claim any layout: List<Placed> { accounts_for(seen, cast, layout) }

  spec layouts = seen.layouts()
  spec last = cast.size - 1

  // Some layout suits each of them, and in a duet, one suits both.
  prove any layout in layouts { suits(seen, 0, cast[0], layout) }
  prove any layout in layouts { suits(seen, last, cast[last], layout) }
  prove if last == 1 { share_a_layout(seen, layouts, cast[0], cast[1]) }

  // No print contradicts such a layout, so it forces no swerve that isn't there.
  prove every layout in layouts {
    if suits(seen, 0, cast[0], layout) and suits(seen, last, cast[last], layout) {
      accounts_for(seen, cast, layout)
    }
  } by {
    evidence.is_possible(seen, layout)
  }
}

// Each neighbor who's left is in some cast that could have made the prints.
pub proof fn has_a_cast(seen: Evidence, finding: Finding) {
  require seen.shoes.size <= 2 and every clue in seen.clues { 0 <= clue.part < seen.shoes.size }
  require findings(seen) returns _ and findings(seen).has(finding) and finding.objection is none
  claim could_be(seen, finding.part, finding.suspect)

  if seen.is_duet() {
    // There's no objection only if some layout suits both them and a partner.
    has_a_duet(seen, finding.part, finding.suspect)
  } else {
    prove every layout in seen.layouts() {
      if suits(seen, 0, finding.suspect, layout) { accounts_for(seen, [finding.suspect], layout) }
    } by {
      // No print contradicts the layout that suits them.
      evidence.is_possible(seen, layout)
    }
  }
}

proof fn has_a_duet(seen: Evidence, part: Int, suspect: Resident) {
  require seen.shoes.size == 2 and every clue in seen.clues { 0 <= clue.part < 2 }
  require 0 <= part < 2
  require seen.layouts() returns _ and is_partnered(seen, seen.layouts(), part, suspect)
  claim could_be(seen, part, suspect)

  prove every layout in seen.layouts() {
    every other: Resident {
      if suits_both(seen, part, suspect, other, layout) { could_be(seen, part, suspect) }
    }
  } by {
    if suits_both(seen, part, suspect, other, layout) {
      if part == 0 {
        is_suited(seen, [suspect, other], layout)
      } else {
        is_suited(seen, [other, suspect], layout)
      }
    }
  }
}

// No print contradicts one of the layouts, so it forces no swerve that isn't there.
pub proof fn is_suited(seen: Evidence, cast: [Resident], layout: [Placed]) {
  require cast.size == seen.shoes.size
    and (cast.size == 1 or (cast.size == 2 and cast[0] != cast[1]))
  require every clue in seen.clues { 0 <= clue.part < cast.size }
  require any found in seen.layouts() { found == layout }
  require suits(seen, 0, cast[0], layout)
    and suits(seen, cast.size - 1, cast[cast.size - 1], layout)
  claim accounts_for(seen, cast, layout)

  evidence.is_possible(seen, layout)
}

// What an objection rests on is enough to rule its suspect out, without the rest of the evidence.
pub proof fn is_enough(
  seen: Evidence,
  finding: Finding,
  shown: Evidence,
  bare: [Tile],
  cast: [Resident],
  layout: [Placed],
) {
  require findings(seen) returns _ and findings(seen).has(finding)
  require finding.objection is some(found)
    and rests_on(found, seen, finding.part, shown.clues, bare)
  require shown.pieces == seen.pieces and shown.shoes == seen.shoes
  require accounts_for(shown, cast, layout) and every spot in bare { not is_covered(layout, spot) }
  claim cast.get(finding.part) != finding.suspect

  spec part = finding.part
  prove finding.objection == objection(seen, seen.layouts(), part, finding.suspect)
  prove dances(shown, part, cast[part], layout)

  // Furniture stays out of the wall, and deduction has tried any that keeps off the bare tiles.
  furniture.holds_its_pieces(layout, seen.pieces)
  if bare == seen.bare_tiles() { evidence.is_allowed(seen, layout) }

  // A partner who fits what's shown of the other part fits all of it.
  spec other = other_part(part)
  prove if finding.objection is some(:no_partner(_)) {
    cast[other] != cast[part]
      and dances(shown, other, cast[other], layout)
      and dances(seen, other, cast[other], layout)
  }

  // The suspect fits the cited swerves only if there's furniture behind them.
  prove if cast[part] == finding.suspect and finding.objection is some(:no_room(needed)) {
    explains(layout, needed)
  }

  prove if cast[part] == finding.suspect and finding.objection is some(:no_partner(needed)) {
    explains(layout, needed)
  }
}

// Nobody is overlooked.
pub proof fn has_finding(seen: Evidence, part: Int, suspect: Resident) {
  require 0 <= part < seen.shoes.size
  claim if findings(seen) returns found {
    any finding in found { finding.part == part and finding.suspect == suspect }
  }
}
