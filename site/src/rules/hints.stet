// Which hint to give. It's chosen from the evidence and your notebook, so it can't know who danced.
import ./casebook { Night }
import ./cases { Case, parts_in_doubt }
import ./deduction { Finding, Objection, findings, is_left }
import ./evidence { Evidence }
import ./fitting { fitting_layout }
import ./grounds { is_cleared }
import ./habits { Resident }
import ./progress { Notes, Progress, Sighting, Strike, Topic, is_counted, keeps_all_but }
import ./sketch { Sketch }

pub type Hint =
  | put_back(resident: Resident)
  | shoes(cleared: List<Resident>)
  | think_about(suspect: Resident, objection: Objection)
  // This stands in for `think_about` until you know both of the suspect's habits.
  | study(suspect: Resident)
  | turn_page
  | broom
  | accuse

// Whether a hint is right about the findings and about your notebook.
pub spec fn is_apt(hint: Hint, found: [Finding], strikes: [Strike], part: Int) -> Bool {
  match hint {
    :put_back(resident) => is_left(found, part, resident) and strikes.has(Strike { part, resident })
    :shoes(cleared) => not cleared.is_empty() and every resident: Resident {
      cleared.has(resident)
        == (found.has(Finding { part, suspect: resident, objection: :wrong_shoes })
          and not strikes.has(Strike { part, resident }))
    }
    :think_about(suspect, objection) => found.has(Finding { part, suspect, objection })
      and not strikes.has(Strike { part, resident: suspect })
    :study(suspect) =>
      is_cleared(found, part, suspect) and not strikes.has(Strike { part, resident: suspect })
    :turn_page => any finding in found { finding.part != part and is_amiss(finding, strikes) }
    :broom | :accuse => every finding in found {
      strikes.has(Strike { part: finding.part, resident: finding.suspect })
        == (finding.objection is not none)
    }
  }
}

spec fn has_both_habits(sightings: [Sighting], resident: Resident) -> Bool {
  sightings.has(Sighting { resident, habit: resident.first_habit })
    and sightings.has(Sighting { resident, habit: resident.second_habit })
}

// `part` is the page that the notebook is open at.
pub fn choose(seen: Evidence, strikes: [Strike], sightings: [Sighting], part: Int) -> Hint {
  claim is_apt(result, findings(seen), strikes, part)
  claim if result is :broom | :accuse { (result == :accuse) == parts_in_doubt(seen).is_empty() }

  // A neighbor's line is held back just until you've noted both of their habits.
  claim if result is :think_about(suspect, _) { has_both_habits(sightings, suspect) }
  claim if result is :study(suspect) { not has_both_habits(sightings, suspect) }

  amiss = findings(seen).filter(finding => is_amiss(finding, strikes))
  first = amiss.min_by(finding => rank(finding.part == part, finding.objection))
    else return if parts_in_doubt(seen).is_empty() { :accuse } else { :broom }

  if first.part != part { return :turn_page }
  match first.objection {
    none => :put_back(first.suspect)
    some(:wrong_shoes) => {
      shod = amiss.filter(it => it.part == part and it.objection == :wrong_shoes)
      :shoes(shod.map(it => it.suspect))
    }
    some(objection) if is_studied(first.suspect, sightings) =>
      :think_about(first.suspect, objection)
    some(_) => :study(first.suspect)
  }
}

// Whether you've crossed off somebody who fits, or left somebody who doesn't.
pub fn is_amiss(finding: Finding, strikes: [Strike]) -> Bool {
  is_struck = strikes.has(Strike { part: finding.part, resident: finding.suspect })
  is_struck == (finding.objection is none)
}

// The lowest goes first. Want of a partner makes no sense until the rest of both pages is right.
table rank(is_on_open_page: Bool, objection: Objection?) -> Int {
  true  | some(:no_partner(_)) => 6
  false | some(:no_partner(_)) => 7
  false | _                    => 5
  true  | none                 => 1
  true  | some(:wrong_shoes)   => 2
  true  | some(:missing(_, _)) or some(:foreign(_, _)) => 3
  true  | some(:no_room(_))    => 4
}

fn is_studied(resident: Resident, sightings: [Sighting]) -> Bool {
  resident.habits().all(habit => sightings.has(Sighting { resident, habit }))
}

// This is none for a hint that's free.
fn Hint.topic(self, part: Int) -> Topic? {
  match self {
    :shoes(_) => :shoes(part)
    :put_back(resident) | :think_about(resident, _) | :study(resident) => :neighbor(part, resident)
    :turn_page | :broom | :accuse => none
  }
}

spec fn charge_for(hint: Hint, part: Int) -> Topic? {
  if hint is :turn_page | :broom | :accuse { return none }
  if hint is :put_back(resident) | :think_about(resident, _) | :study(resident) {
    return :neighbor(part, resident)
  }

  :shoes(part)
}

// Chooses a hint, and counts it.
pub fn ask(edit progress: Progress, night: Night, case: Case, part: Int) -> Hint {
  spec before = (old progress).notes(night)
  claim result == choose(case.evidence(before.broom), before.strikes, progress.sightings, part)

  // Nothing changes but tonight's count.
  claim keeps_all_but(night, old progress, progress)
  claim identical(progress.notes(night), before.but(:hinted(progress.notes(night).hinted)))

  // And that goes up by one, the first time that a hint is about these shoes or this neighbor.
  claim if charge_for(result, part) is some(topic) {
    is_counted(topic, before, progress.notes(night))
  } else {
    progress.notes(night).hinted == before.hinted
  }

  notes = progress.notes(night)
  hint = choose(case.evidence(notes.broom), notes.strikes, progress.sightings, part)
  if hint.topic(part) is some(topic) { progress.notes_for(night).count_hint(topic) }
  hint
}

pub spec fn crosses_off(hint: Hint, resident: Resident) -> Bool {
  match hint {
    :shoes(cleared) => cleared.has(resident)
    :think_about(suspect, _) => suspect == resident
    else => false
  }
}

// Whether the crosses are as they were, but for those whom the hint names on this page.
pub spec fn is_followed(hint: Hint, part: Int, before: [Strike], after: [Strike]) -> Bool {
  every strike: Strike {
    after.has(strike)
      == if strike.part == part and hint == :put_back(strike.resident) {
        false
      } else {
        before.has(strike) or (strike.part == part and crosses_off(hint, strike.resident))
      }
  }
}

// Puts back or crosses off those whom a hint names. It doesn't toggle them, since another tab may
// have got there first.
pub fn follow(edit notes: Notes, part: Int, hint: Hint) {
  claim is_followed(hint, part, old notes.strikes, notes.strikes)
  claim identical(notes, (old notes).but(:strikes(notes.strikes)))

  match hint {
    :put_back(resident) => notes.strikes.retain(it => it != Strike { part, resident })
    :shoes(cleared) => for resident in cleared { notes.cross_off(Strike { part, resident }) }
    :think_about(resident, _) => notes.cross_off(Strike { part, resident })
    :study(_) | :turn_page | :broom | :accuse => {}
  }
}

// Draws the furniture in place of tonight's sketch. Like any hint, it goes by the evidence alone.
pub fn pencil_in_all(edit progress: Progress, night: Night, case: Case) {
  // What's drawn doesn't depend on the old sketch, so a second press draws the same.
  spec before = (old progress).notes(night)
  claim progress.notes(night).sketch.pieces == fitting_layout(case.evidence(before.broom))

  // Nothing changes but tonight's sketch.
  claim keeps_all_but(night, old progress, progress)
  claim identical(progress.notes(night), before.but(:sketch(progress.notes(night).sketch)))

  seen = case.evidence(progress.notes(night).broom)
  layout = fitting_layout(seen) else panic("the real furniture fits the prints")
  progress.notes_for(night).sketch = Sketch.of(layout)
}
