// That deduction clears all the neighbors who can't have danced, and no others.
part of deduction

// Every objection has a print to point to.
pub proof fn is_grounded(seen: Evidence, cast: [Resident], layout: [Placed]) {
  require accounts_for(seen, cast, layout)
  claim if findings(seen) returns found { all_have_grounds(found, seen) }

  evidence.is_considered(seen, cast, layout)
}

// Nobody is cleared who could have left the prints.
pub proof fn is_sound(seen: Evidence, cast: [Resident], layout: [Placed]) {
  require accounts_for(seen, cast, layout)
  claim if findings(seen) returns found {
    every finding in found {
      if finding.suspect == cast[finding.part] { finding.objection is none }
    }
  }

  evidence.is_considered(seen, cast, layout)
  if findings(seen) returns found {
    prove every finding in found {
      if finding.suspect == cast[finding.part] { finding.objection is none }
    } by {
      has_no_objection(seen, seen.layouts(), cast, layout, finding.part)
    }
  }
}

proof fn has_no_objection(
  seen: Evidence,
  layouts: [List<Placed>],
  cast: [Resident],
  layout: [Placed],
  part: Int,
) {
  require accounts_for(seen, cast, layout) and 0 <= part < cast.size
  require any found in layouts { found == layout }
  claim objection(seen, layouts, part, cast[part]) is none

  // They fit their own part, and in a duet, their real partner fits the other.
  prove dances(seen, part, cast[part], layout)

  spec other = other_part(part)
  prove if seen.is_duet() {
    cast[other] != cast[part] and dances(seen, other, cast[other], layout)
  }
}

// Everybody is cleared who can be: a cast that's left could have made the prints.
pub proof fn is_complete(seen: Evidence, cast: [Resident]) {
  require cast.size == seen.shoes.size
    and (cast.size == 1 or (cast.size == 2 and cast[0] != cast[1]))
  require every clue in seen.clues { 0 <= clue.part < cast.size }
  require findings(seen) returns _ and is_uncleared(findings(seen), cast)
  require pairs_fit(findings(seen), seen, seen.layouts())
  claim any layout: List<Placed> { accounts_for(seen, cast, layout) }

  spec layouts = seen.layouts()
  spec last = cast.size - 1

  // Some layout suits each of them, and in a duet, one suits both.
  prove any layout in layouts { suits(seen, 0, cast[0], layout) }
  prove any layout in layouts { suits(seen, last, cast[last], layout) }
  prove if last == 1 { share_a_layout(seen, layouts, cast[0], cast[1]) }

  // No print contradicts such a layout, so it forces no swerve that isn't there.
  prove every layout in layouts {
    if suits(seen, 0, cast[0], layout) and suits(seen, last, cast[last], layout) {
      accounts_for(seen, cast, layout)
    }
  } by {
    evidence.is_possible(seen, layout)
  }
}
