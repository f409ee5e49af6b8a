// Which hint to give. It's chosen from the evidence and your notebook, so it can't know who danced.
import ./casebook { Night }
import ./cases { Case, parts_in_doubt }
import ./deduction { Finding, Objection, findings }
import ./evidence { Evidence }
import ./habits { Resident }
import ./progress { Notes, Progress, Sighting, Strike, Topic }

pub type Hint =
  | put_back(resident: Resident)
  | shoes(cleared: List<Resident>)
  | think_about(suspect: Resident, objection: Objection)
  // This stands in for `think_about` until you know both of the suspect's habits.
  | study(suspect: Resident)
  | turn_page
  | broom
  | accuse

// `part` is the page that the notebook is open at.
pub fn choose(seen: Evidence, strikes: [Strike], sightings: [Sighting], part: Int) -> Hint {
  amiss = findings(seen).filter(finding => is_amiss(finding, strikes))
  first = amiss.min_by(finding => rank(finding.part == part, finding.objection))
    else return if parts_in_doubt(seen).is_empty() { :accuse } else { :broom }

  if first.part != part { return :turn_page }
  match first.objection {
    none => :put_back(first.suspect)
    some(:wrong_shoes) => {
      shod = amiss.filter(it => it.part == part and it.objection == :wrong_shoes)
      :shoes(shod.map(it => it.suspect))
    }
    some(objection) if is_studied(first.suspect, sightings) =>
      :think_about(first.suspect, objection)
    some(_) => :study(first.suspect)
  }
}

// Whether you've crossed off somebody who fits, or left somebody who doesn't.
fn is_amiss(finding: Finding, strikes: [Strike]) -> Bool {
  is_struck = strikes.has(Strike { part: finding.part, resident: finding.suspect })
  is_struck == (finding.objection is none)
}

// The lowest goes first. Want of a partner makes no sense until the rest of both pages is right.
table rank(is_on_open_page: Bool, objection: Objection?) -> Int {
  true  | some(:no_partner(_)) => 6
  false | some(:no_partner(_)) => 7
  false | _                    => 5
  true  | none                 => 1
  true  | some(:wrong_shoes)   => 2
  true  | some(:missing(_, _)) or some(:foreign(_, _)) => 3
  true  | some(:no_room(_))    => 4
}

fn is_studied(resident: Resident, sightings: [Sighting]) -> Bool {
  resident.habits().all(habit => sightings.has(Sighting { resident, habit }))
}

// This is none for a hint that's free.
fn Hint.topic(self, part: Int) -> Topic? {
  match self {
    :shoes(_) => :shoes(part)
    :put_back(resident) | :think_about(resident, _) | :study(resident) => :neighbor(part, resident)
    :turn_page | :broom | :accuse => none
  }
}

// Chooses a hint, and counts it.
pub fn ask(edit progress: Progress, night: Night, case: Case, part: Int) -> Hint {
  notes = progress.notes(night)
  hint = choose(case.evidence(notes.broom), notes.strikes, progress.sightings, part)
  if hint.topic(part) is some(topic) { progress.page_for(night).count_hint(topic) }
  hint
}

// Puts back or crosses off those whom a hint names. It doesn't toggle them, since another tab may
// have got there first.
pub fn follow(edit notes: Notes, part: Int, hint: Hint) {
  match hint {
    :put_back(resident) => notes.strikes.retain(it => it != Strike { part, resident })
    :shoes(cleared) => for resident in cleared { notes.cross_off(Strike { part, resident }) }
    :think_about(resident, _) => notes.cross_off(Strike { part, resident })
    :study(_) | :turn_page | :broom | :accuse => {}
  }
}
