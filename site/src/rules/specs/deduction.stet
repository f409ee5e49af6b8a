// The words that deduction's claims use. None of this runs.
part of deduction

// Whether the footprints that an objection cites are in the evidence, and show what it says.
pub spec fn is_borne_out(found: Objection, seen: Evidence, part: Int, suspect: Resident) -> Bool {
  match found {
    :wrong_shoes => seen.shoes.get(part) is some(shoes) and not shoes.could_be_on(suspect)
    :missing(clue, _) | :foreign(clue, _) =>
      seen.clues.has(clue) and clue.part == part and is_mismatch(found, clue, suspect)
    :no_room(needed) | :no_partner(needed) => every dodge in needed {
      is_dodge(dodge, seen, part, suspect)
    }
  }
}

spec fn is_mismatch(found: Objection, clue: Clue, suspect: Resident) -> Bool {
  print = clue.print
  match found {
    :missing(cited, slip) =>
      cited == clue and suspect.makes(slip, print.cues) and not print.slips.has(slip)
    :foreign(cited, slip) => cited == clue
      and print.slips.has(slip)
      and not suspect.makes(slip, print.cues)
      and slip is :drag | :double_tap | :tiptoe
    else => false
  }
}

spec fn is_dodge(dodge: Dodge, seen: Evidence, part: Int, suspect: Resident) -> Bool {
  print = dodge.clue.print
  seen.clues.has(dodge.clue) and dodge.clue.part == part and any slip in print.slips {
    dodged_tile(print.step, slip) == dodge.tile and not suspect.makes(slip, print.cues)
  }
}

// Whether a print has all of a suspect's habits, and otherwise only swerves.
spec fn is_in_character(clue: Clue, suspect: Resident) -> Bool {
  print = clue.print
  every slip: Slip {
    if suspect.makes(slip, print.cues) {
      print.slips.has(slip)
    } else {
      not print.slips.has(slip) or slip is :swerve_left | :swerve_right
    }
  }
}

// Whether the shoes and the prints would do for this suspect, leaving aside swerves that aren't
// theirs.
spec fn is_plausible(seen: Evidence, part: Int, suspect: Resident) -> Bool {
  seen.shoes.get(part) is some(shoes) and shoes.could_be_on(suspect) and every clue in seen.clues {
    if clue.part == part { is_in_character(clue, suspect) }
  }
}

// Whether there's furniture behind every swerve that isn't the suspect's own.
spec fn covers_swerves(seen: Evidence, part: Int, suspect: Resident, layout: [Placed]) -> Bool {
  every clue in seen.clues {
    every slip in clue.print.slips {
      if clue.part == part
          and not suspect.makes(slip, clue.print.cues)
          and dodged_tile(clue.print.step, slip) is some(tile) {
        is_covered(layout, tile)
      }
    }
  }
}

pub spec fn suits(seen: Evidence, part: Int, suspect: Resident, layout: [Placed]) -> Bool {
  is_plausible(seen, part, suspect) and covers_swerves(seen, part, suspect, layout)
}

spec fn suits_both(
  seen: Evidence,
  part: Int,
  suspect: Resident,
  other: Resident,
  layout: [Placed],
) -> Bool {
  other != suspect
    and suits(seen, part, suspect, layout)
    and suits(seen, other_part(part), other, layout)
}

spec fn is_partnered(
  seen: Evidence,
  layouts: [List<Placed>],
  part: Int,
  suspect: Resident,
) -> Bool {
  any layout in layouts {
    any other: Resident { suits_both(seen, part, suspect, other, layout) }
  }
}

// Whether furniture that explains these swerves leaves nobody else to dance the other part.
spec fn strands(
  needed: [Dodge],
  seen: Evidence,
  layouts: [List<Placed>],
  part: Int,
  suspect: Resident,
) -> Bool {
  every layout in layouts {
    every other: Resident {
      if other != suspect and explains(layout, needed) {
        not dances(seen, other_part(part), other, layout)
      }
    }
  }
}

// Whether any two neighbors who are left, one in each part, could have danced together.
pub spec fn pairs_fit(found: [Finding], seen: Evidence, layouts: [List<Placed>]) -> Bool {
  every lead in found {
    every partner in found {
      if are_left_together(lead, partner) {
        share_a_layout(seen, layouts, lead.suspect, partner.suspect)
      }
    }
  }
}

spec fn share_a_layout(
  seen: Evidence,
  layouts: [List<Placed>],
  lead: Resident,
  partner: Resident,
) -> Bool {
  opaque
  any layout in layouts {
    covers_swerves(seen, 0, lead, layout) and covers_swerves(seen, 1, partner, layout)
  }
}
