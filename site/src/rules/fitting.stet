// The search for the furniture that "Pencil it in for me" draws. Like deduction, it goes by the
// evidence alone.
import ./deduction { Dodge, dodges, explains, plain_objection, suits }
import ./evidence { Evidence, accounts_for }
import ./furniture { Placed }
import ./habits { Resident }

// A layout among which somebody could have left every print, which needn't be the real one.
pub fn fitting_layout(seen: Evidence) -> List<Placed>? {
  possible = needs_of_each_cast(seen)
  fitting = seen.layouts().filter(layout => possible.any(needed => explains(layout, needed)))

  // One that suited only some of those who fit would seem to clear the rest. They're counted from
  // the first dance, so that a thump changes the choice only by ruling it out.
  first_dance = Evidence { ..seen, clues: seen.clues.filter(it => it.round == :before_broom) }
  rivals = needs_of_each_cast(first_dance)
  fitting.max_by(layout => rivals.count(needed => explains(layout, needed)))
}

fn needs_of_each_cast(seen: Evidence) -> List<List<Dodge>> {
  casts(seen).filter_map(cast => needs(seen, cast))
}

// Every way to fill the parts with different neighbors.
fn casts(seen: Evidence) -> List<List<Resident>> {
  if seen.is_duet() { duets() } else { Resident.all.map(pupil => [pupil]) }
}

fn duets() -> List<List<Resident>> {
  claim every cast in result { cast.size == 2 and cast[0] != cast[1] }
  claim every lead in Resident.all {
    every partner in Resident.all {
      lead == partner or any cast in result { cast[0] == lead and cast[1] == partner }
    }
  }

  var found = List<List<Resident>>()
  for lead in Resident.all {
    for partner in Resident.all {
      if partner != lead { found.push([lead, partner]) }
    }
  }

  found
}

// The swerves that a cast needs furniture for. This is none if no furniture could help them.
fn needs(seen: Evidence, cast: [Resident]) -> List<Dodge>? {
  claim every layout: List<Placed> {
    if accounts_for(seen, cast, layout) { result is some(needed) and explains(layout, needed) }
  }

  claim every layout: List<Placed> {
    if result is some(needed) and explains(layout, needed) {
      every part, suspect in cast { suits(seen, part, suspect, layout) }
    }
  }

  var needed = List<Dodge>()
  for part, suspect in cast {
    if plain_objection(seen, part, suspect) is not none { return none }
    needed += dodges(seen, part, suspect)
  }

  needed
}

// If anybody could have left the prints, a layout is found, and somebody could have among that.
pub proof fn finds_a_fit(seen: Evidence, cast: [Resident], layout: [Placed]) {
  require accounts_for(seen, cast, layout) and 1 <= cast.size <= 2
  claim if fitting_layout(seen) returns found {
    found is some(drawn) and any dancers: List<Resident> { accounts_for(seen, dancers, drawn) }
  }

  evidence.is_considered(seen, cast, layout)
  is_listed(seen, cast, layout)
  if fitting_layout(seen) returns found and found is some(drawn) {
    prove every dancers in casts(seen) {
      if needs(seen, dancers) is some(needed) and explains(drawn, needed) {
        accounts_for(seen, dancers, drawn)
      }
    } by {
      if needs(seen, dancers) is some(needed) and explains(drawn, needed) {
        deduction.is_suited(seen, dancers, drawn)
      }
    }
  }
}

// No cast that could have danced is overlooked.
proof fn is_listed(seen: Evidence, cast: [Resident], layout: [Placed]) {
  require accounts_for(seen, cast, layout) and 1 <= cast.size <= 2
  claim if casts(seen) returns listed {
    any found in listed { found == cast }
  }

  prove Resident.all.has(cast[0]) and Resident.all.has(cast[cast.size - 1])
}
