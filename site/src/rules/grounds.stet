// What deduction's findings rest on, in the words that the claims about lines and hints use. None
// of this runs.
import ./deduction { Finding, Objection, is_borne_out }
import ./evidence { Clue, Evidence }
import ./floor { Tile }
import ./habits { Resident }

pub spec fn is_cleared(found: [Finding], part: Int, suspect: Resident) -> Bool {
  any finding in found {
    finding.part == part and finding.suspect == suspect and finding.objection is not none
  }
}

// Whether an objection is borne out, and has some print to point to.
pub spec fn has_grounds(found: Objection, seen: Evidence, part: Int, suspect: Resident) -> Bool {
  0 <= part < seen.shoes.size and is_borne_out(found, seen, part, suspect) and match found {
    :no_room(needed) => not needed.is_empty()
    :no_partner(_) => seen.is_duet()
    else => true
  }
}

pub spec fn all_have_grounds(found: [Finding], seen: Evidence) -> Bool {
  every finding in found {
    if finding.objection is some(reason) {
      has_grounds(reason, seen, finding.part, finding.suspect)
    }
  }
}

// Whether these prints and bare tiles include all that an objection rests on.
pub spec fn rests_on(
  found: Objection,
  seen: Evidence,
  part: Int,
  cited: [Clue],
  bare: [Tile],
) -> Bool {
  match found {
    :wrong_shoes => true
    :missing(clue, _) | :foreign(clue, _) => cited.has(clue)
    :no_room(needed) => (every dodge in needed { cited.has(dodge.clue) })
      and (bare == seen.bare_tiles() or any dodge in needed { not dodge.tile.is_in_room() })
    :no_partner(needed) => (every dodge in needed { cited.has(dodge.clue) })
      and (every clue in seen.clues { clue.part == part or cited.has(clue) })
      and bare == seen.bare_tiles()
  }
}
