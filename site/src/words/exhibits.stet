// Turns deduction's findings into sentences, and into footprints to circle.
import ../rules/deduction { Dodge, Objection, other_part }
import ../rules/evidence { Clue, Evidence, Round }
import ../rules/floor { Tile }
import ../rules/habits { Resident, Slip }
import ./cast
import ./prints { habit_name, listed, part_letter, slip_name, step_label }

// `gaps` are the tiles where the suspect would need there to be furniture.
pub data Exhibit { about: List<Resident>, text: Text, cited: List<Clue>, gaps: List<Tile> = [] }

// The round in which to look for the cited prints.
pub fn Exhibit.round(self) -> Round {
  if @cited.any(clue => clue.round == :after_broom) { :after_broom } else { :before_broom }
}

// The whole argument for one part: what points to the pupil, and what clears everybody else.
pub fn solution(seen: Evidence, part: Int, pupil: Resident) -> List<Exhibit> {
  var argument: List<Exhibit> = [signature(seen, part, pupil)]
  var wrongly_shod = List<Resident>()
  for finding in deduction.findings(seen).filter(it => it.part == part) {
    match finding.objection {
      some(:wrong_shoes) => wrongly_shod.push(finding.suspect)
      some(objection) => argument.push(against(seen, part, finding.suspect, objection))
      none => {}
    }
  }

  argument + [shoes(seen, part, wrongly_shod)]
}

fn signature(seen: Evidence, part: Int, pupil: Resident) -> Exhibit {
  own = seen.clues.filter(clue => clue.part == part)
  var phrases = List<Text>(), cited = List<Clue>()
  for habit in pupil.habits() {
    shown = once_each(own.filter(clue => habit.slip(clue.print.cues) is not none))
    if shown.is_empty() { continue }
    phrases.push("{habit_name(habit)} ({steps(seen, shown)})")
    cited += shown
  }

  if cited.is_empty() {
    text =
      "Nothing in this dance would set off {cast.name(pupil)}’s habits, and nobody else is left."
    return Exhibit { about: [pupil], text, cited: once_each(own) }
  }

  text = "{cast.name(pupil)} {listed(phrases)}, just as on the stairs."
  Exhibit { about: [pupil], text, cited: once_each(cited) }
}

pub fn against(seen: Evidence, part: Int, suspect: Resident, objection: Objection) -> Exhibit {
  match objection {
    :wrong_shoes => shoes(seen, part, [suspect])
    :missing(clue, slip) => missing_habit(seen, suspect, clue, slip)
    :foreign(clue, slip) => foreign_slip(seen, suspect, clue, slip)
    :no_room([dodge]) => lone_swerve(seen, suspect, dodge)
    :no_room(dodges) => scattered_swerves(seen, suspect, dodges)
    :no_partner(dodges) => stranded_partner(seen, part, suspect, dodges)
  }
}

fn shoes(seen: Evidence, part: Int, suspects: [Resident]) -> Exhibit {
  pair = seen.shoes[part]
  whose = if seen.is_duet() { "Pupil {part_letter(part)}’s" } else { "The pupil’s" }
  names = listed(suspects.map(it => "{cast.name(it)}"))
  text = if pair.is_borrowed {
    "{whose} {pair.tread.name} soles are borrowed. That clears {names}, who own some."
  } else {
    "{whose} own soles are {pair.tread.name}. That clears {names}."
  }

  Exhibit {
    about: suspects.list(),
    text,
    cited: seen.clues.filter(it => it.part == part).first_items(1).list(),
  }
}

fn missing_habit(seen: Evidence, suspect: Resident, clue: Clue, slip: Slip) -> Exhibit {
  habit = suspect.habit_behind(slip, clue.print.cues) else panic("only a habit can be missing")
  text =
    "{cast.name(suspect)} always {habit_name(habit)}. At {steps(seen, [clue])}, the pupil didn’t."
  Exhibit { about: [suspect], text, cited: [clue] }
}

fn foreign_slip(seen: Evidence, suspect: Resident, clue: Clue, slip: Slip) -> Exhibit {
  text = "There’s {slip_name(slip)} at {steps(seen, [clue])}, and {cast.name(suspect)} has no such habit."
  Exhibit { about: [suspect], text, cited: [clue] }
}

fn lone_swerve(seen: Evidence, suspect: Resident, dodge: Dodge) -> Exhibit {
  witness = seen.witness_to_bare(dodge.tile) else return needing_furniture(
    seen,
    suspect,
    [dodge],
    "But it can’t be arranged to reach that tile and keep off the bare ones.",
  )

  if witness.print.step == dodge.clue.print.step {
    return needing_furniture(
      seen,
      suspect,
      [dodge],
      "But with the cat elsewhere, the same step has no such swerve.",
    )
  }

  var exhibit = needing_furniture(
    seen,
    suspect,
    [dodge],
    "But {steps(seen, [witness])} shows that the tile is bare.",
  )
  exhibit.cited.push(witness)
  exhibit
}

fn scattered_swerves(seen: Evidence, suspect: Resident, dodges: [Dodge]) -> Exhibit {
  places = if dodges.size == 2 { "both places" } else { "all those places" }
  needing_furniture(
    seen,
    suspect,
    dodges,
    "However it’s arranged, it won’t reach {places} at once.",
  )
}

fn stranded_partner(seen: Evidence, part: Int, suspect: Resident, dodges: [Dodge]) -> Exhibit {
  partner = "pupil {part_letter(other_part(part))}"
  if dodges.is_empty() {
    text = "Only {cast.name(suspect)} fits {partner}’s prints, and nobody can dance both parts."
    cited = seen.clues.filter(it => it.part != part and not it.print.slips.is_empty())
    return Exhibit { about: [suspect], text, cited: once_each(cited) }
  }

  needing_furniture(seen, suspect, dodges, "Put it there, and nobody else fits {partner}’s prints.")
}

fn needing_furniture(seen: Evidence, suspect: Resident, dodges: [Dodge], snag: Str) -> Exhibit {
  cited = once_each(dodges.map(dodge => dodge.clue))
  text = "Only furniture would make {cast.name(suspect)} swerve at {steps(seen, cited)}. {snag}"
  Exhibit {
    about: [suspect],
    text,
    cited,
    gaps: floor.tiles().filter(spot => dodges.any(it => it.tile == spot)),
  }
}

// A step that's danced in both rounds is cited only for the first.
fn once_each(clues: [Clue]) -> List<Clue> {
  var kept = List<Clue>()
  for clue in clues {
    if not kept.any(it => it.print.step == clue.print.step) { kept.push(clue) }
  }

  kept
}

fn steps(seen: Evidence, clues: [Clue]) -> Text {
  labels = clues.map(
    clue => step_label(seen, clue)
      + if clue.round == :after_broom { " after the thump" } else { "" }
  )
  "{if clues.size == 1 { "step" } else { "steps" }} {listed(labels)}"
}
