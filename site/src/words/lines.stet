// Turns deduction's findings into sentences, and into footprints to circle.
import ../rules/deduction { Dodge, Objection, is_borne_out, other_part }
import ../rules/evidence { Clue, Evidence, Round, has_first_steps, shows_bare }
import ../rules/floor { Tile }
import ../rules/footprints { dodged_tile }
import ../rules/grounds { all_have_grounds, has_grounds, rests_on }
import ../rules/habits { Resident, Slip }
import ./cast
import ./prints { habit_name, listed, part_letter, slip_name, step_label }

// A line of a solution. The answer to a false accusation is one too, and a hint may end with one.
//
// A cited print is circled only in its own round, so a step that counts in both is cited twice.
// `gaps` are the tiles where the suspect would need there to be furniture, and `bare` are those
// that are shaded to show that there's none.
pub data Line {
  about: List<Resident>,
  text: Text,
  cited: List<Clue>,
  gaps: List<Tile> = [],
  bare: List<Tile> = [],
}

// The round that a line opens on. It's the later one if any step is first cited there.
pub fn Line.round(self) -> Round {
  claim @cited.is_empty() or @cited.any(clue => clue.round == result)

  for index, clue in @cited {
    is_repeat = @cited[..index].any(it => it.print.step == clue.print.step)
    if clue.round == :after_broom and not is_repeat { return :after_broom }
  }

  :before_broom
}

// The whole argument for one part: what points to the pupil, and what clears everybody else.
pub fn solution(seen: Evidence, part: Int, pupil: Resident) -> List<Line> {
  claim result.first() is some(line) and is_signature(line, seen, part, pupil)
  claim every line in result {
    every clue in line.cited { seen.clues.has(clue) }
  }

  claim every line in result { shades_only_bare_tiles(line, seen) }

  claim if 0 <= part < seen.shoes.size
      and has_first_steps(seen)
      and all_have_grounds(deduction.findings(seen), seen) {
    every line in result { not line.cited.is_empty() }
  }

  // Everybody whom deduction clears has a line that makes its case.
  claim every finding in deduction.findings(seen) {
    if finding.part == part and finding.objection is some(objection) {
      any line in result { argues(line, objection, seen, part, finding.suspect) }
    }
  }

  var argument: List<Line> = [signature(seen, part, pupil)]
  var wrongly_shod = List<Resident>()
  findings = deduction.findings(seen).filter(it => it.part == part)

  // The pupil's line has at least a first step to cite, and the others have their grounds.
  spec is_grounded = 0 <= part < seen.shoes.size
    and has_first_steps(seen)
    and all_have_grounds(deduction.findings(seen), seen)
  prove if is_grounded {
    not argument[0].cited.is_empty() and all_have_grounds(findings, seen)
  }

  for done, finding in findings {
    invariant if is_grounded {
      every line in argument { not line.cited.is_empty() }
    }

    invariant every earlier in findings[..done] {
      match earlier.objection {
        some(:wrong_shoes) => wrongly_shod.has(earlier.suspect)
        some(objection) => any line in argument {
          argues(line, objection, seen, part, earlier.suspect)
        }
        none => true
      }
    }

    match finding.objection {
      some(:wrong_shoes) => wrongly_shod.push(finding.suspect)
      some(objection) => argument.push(against(seen, part, finding.suspect, objection))
      none => {}
    }
  }

  argument + [shoes(seen, part, wrongly_shod)]
}

spec fn shades_only_bare_tiles(line: Line, seen: Evidence) -> Bool {
  line.bare.is_empty() or line.bare == seen.bare_tiles()
}

// Whether one of this neighbor's habits is due at this print.
pub spec fn is_telling(clue: Clue, resident: Resident) -> Bool {
  any slip: Slip { resident.makes(slip, clue.print.cues) }
}

// The pupil's line cites just the prints of their part that tell on them, or all of them if none
// does.
pub spec fn is_signature(line: Line, seen: Evidence, part: Int, pupil: Resident) -> Bool {
  has_any = any clue in seen.clues { clue.part == part and is_telling(clue, pupil) }
  line.about == [pupil] and every clue: Clue {
    line.cited.has(clue)
      == (seen.clues.has(clue) and clue.part == part and (is_telling(clue, pupil) or not has_any))
  }
}

fn signature(seen: Evidence, part: Int, pupil: Resident) -> Line {
  claim is_signature(result, seen, part, pupil) and result.bare.is_empty()
  claim if 0 <= part < seen.shoes.size and has_first_steps(seen) { not result.cited.is_empty() }

  own = seen.clues.filter(clue => clue.part == part)
  var phrases = List<Text>(), cited = List<Clue>()
  for done, habit in pupil.habits() {
    invariant every clue: Clue {
      cited.has(clue)
        == (own.has(clue)
          and ((done > 0 and pupil.first_habit.slip(clue.print.cues) is not none)
            or (done > 1 and pupil.second_habit.slip(clue.print.cues) is not none)))
    }

    shown = own.filter(clue => habit.slip(clue.print.cues) is not none)
    if shown.is_empty() { continue }
    phrases.push("{habit_name(habit)} ({steps(seen, shown)})")
    cited += shown
  }

  if cited.is_empty() {
    text =
      "Nothing in this dance would set off {cast.name(pupil)}’s habits, and nobody else is left."
    return Line { about: [pupil], text, cited: own }
  }

  text = "{cast.name(pupil)} {listed(phrases)}, just as on the stairs."
  Line { about: [pupil], text, cited: Set.of(cited).keys() }
}

// Whether a print shows something that this objection says.
spec fn supports(clue: Clue, objection: Objection, part: Int, suspect: Resident) -> Bool {
  print = clue.print
  match objection {
    :wrong_shoes => clue.part == part
    :missing(first, _) => print.step == first.print.step and any slip: Slip {
      suspect.makes(slip, print.cues) and not print.slips.has(slip)
    }
    :foreign(first, slip) => print.step == first.print.step and print.slips.has(slip)
    :no_room(dodges) => any dodge in dodges {
      needs_furniture_on(dodge.tile, clue, suspect) or shows_bare(print, dodge.tile)
    }
    :no_partner(dodges) => clue.part != part
      or any dodge in dodges { needs_furniture_on(dodge.tile, clue, suspect) }
  }
}

spec fn needs_furniture_on(spot: Tile, clue: Clue, suspect: Resident) -> Bool {
  any slip in clue.print.slips {
    dodged_tile(clue.print.step, slip) == spot and not suspect.makes(slip, clue.print.cues)
  }
}

pub spec fn argues(
  line: Line,
  objection: Objection,
  seen: Evidence,
  part: Int,
  suspect: Resident,
) -> Bool {
  line.about.has(suspect)
    and (every clue in line.cited { supports(clue, objection, part, suspect) })
    and if is_borne_out(objection, seen, part, suspect) {
      rests_on(objection, seen, part, line.cited, line.bare)
    }
}

pub fn against(seen: Evidence, part: Int, suspect: Resident, objection: Objection) -> Line {
  claim result.about == [suspect]
  claim shades_only_bare_tiles(result, seen)
  claim every clue in result.cited {
    seen.clues.has(clue) and supports(clue, objection, part, suspect)
  }

  claim if is_borne_out(objection, seen, part, suspect) {
    rests_on(objection, seen, part, result.cited, result.bare)
  }

  claim if has_first_steps(seen) and has_grounds(objection, seen, part, suspect) {
    not result.cited.is_empty()
  }

  match objection {
    :wrong_shoes => shoes(seen, part, [suspect])
    :missing(clue, slip) => missing_habit(seen, suspect, clue, slip)
    :foreign(clue, slip) => foreign_slip(seen, suspect, clue, slip)
    :no_room([dodge]) => lone_swerve(seen, suspect, dodge)
    :no_room(dodges) => scattered_swerves(seen, suspect, dodges)
    :no_partner(dodges) => stranded_partner(seen, part, suspect, dodges)
  }
}

pub fn shoes(seen: Evidence, part: Int, suspects: [Resident]) -> Line {
  claim result.about == suspects and result.bare.is_empty()
  claim every clue: Clue {
    result.cited.has(clue) == (seen.clues.has(clue) and clue.part == part and clue.number == 1)
  }

  claim if has_first_steps(seen) { not result.cited.is_empty() }

  pair = seen.shoes[part]
  whose = if seen.is_duet() { "Pupil {part_letter(part)}’s" } else { "The pupil’s" }
  names = listed(suspects.map(it => "{cast.name(it)}"))
  text = if pair.is_borrowed {
    own = if suspects.size == 1 { "owns" } else { "own" }
    "{whose} {pair.tread.name} soles are borrowed. That clears {names}, who {own} some."
  } else {
    "{whose} own soles are {pair.tread.name}. That clears {names}."
  }

  Line {
    about: suspects.list(),
    text,
    cited: seen.clues.filter(it => it.part == part and it.number == 1),
  }
}

fn missing_habit(seen: Evidence, suspect: Resident, clue: Clue, slip: Slip) -> Line {
  habit = suspect.habit_behind(slip, clue.print.cues) else panic("only a habit can be missing")
  cited = seen.prints_of(clue.print.step)
    .filter(it => habit.slip(it.print.cues) is some(due) and not it.print.slips.has(due))
  text =
    "{cast.name(suspect)} always {habit_name(habit)}. At {steps(seen, cited)}, the pupil didn’t."
  Line { about: [suspect], text, cited }
}

fn foreign_slip(seen: Evidence, suspect: Resident, clue: Clue, slip: Slip) -> Line {
  cited = seen.prints_of(clue.print.step).filter(it => it.print.slips.has(slip))
  text =
    "There’s {slip_name(slip)} at {steps(seen, cited)}, and {cast.name(suspect)} has no such habit."
  Line { about: [suspect], text, cited }
}

fn lone_swerve(seen: Evidence, suspect: Resident, dodge: Dodge) -> Line {
  if not dodge.tile.is_in_room() {
    return needing_furniture(seen, suspect, [dodge], "But it would have to be inside the wall.")
  }

  witness = seen.witness_to_bare(dodge.tile) else return needing_furniture(
    seen,
    suspect,
    [dodge],
    "But it can’t be arranged to reach that tile and keep off the bare ones.",
  )

  witnesses = seen.prints_of(witness.print.step).filter(it => shows_bare(it.print, dodge.tile))
  snag = if witness.print.step == dodge.clue.print.step {
    "But with the cat elsewhere, the same step has no such swerve."
  } else {
    "But {steps(seen, witnesses)} shows that the tile is bare."
  }

  var line = needing_furniture(seen, suspect, [dodge], snag)
  line.cited += witnesses
  line
}

fn scattered_swerves(seen: Evidence, suspect: Resident, dodges: [Dodge]) -> Line {
  places = if dodges.size == 2 { "both places" } else { "all those places" }
  needing_furniture(
    seen,
    suspect,
    dodges,
    "However it’s arranged, it won’t reach {places} and keep off the bare tiles.",
  )
}

// A good step can rule a partner out as well as a slip can, so this cites all of the other part.
fn stranded_partner(seen: Evidence, part: Int, suspect: Resident, dodges: [Dodge]) -> Line {
  partner = "pupil {part_letter(other_part(part))}"
  line = if dodges.is_empty() {
    text = "Only {cast.name(suspect)} fits {partner}’s prints, and nobody can dance both parts."
    Line { about: [suspect], text, cited: [] }
  } else {
    snag = "Put it there, and nobody else fits {partner}’s prints."
    needing_furniture(seen, suspect, dodges, snag)
  }

  theirs = seen.clues.filter(it => it.part != part)
  Line { ..line, cited: line.cited + theirs, bare: seen.bare_tiles() }
}

fn needing_furniture(seen: Evidence, suspect: Resident, dodges: [Dodge], snag: Str) -> Line {
  cited = seen.clues.filter(clue => dodges.any(dodge => shows_dodge(clue, dodge, suspect)))
  text = "Only furniture would make {cast.name(suspect)} swerve at {steps(seen, cited)}. {snag}"
  gaps = floor.tiles().filter(spot => dodges.any(it => it.tile == spot))
  bare = if dodges.all(it => it.tile.is_in_room()) { seen.bare_tiles() } else { [] }
  Line { about: [suspect], text, cited, gaps, bare }
}

// Whether this print has the dodge's swerve, with no habit of the suspect's to account for it.
fn shows_dodge(clue: Clue, dodge: Dodge, suspect: Resident) -> Bool {
  print = clue.print
  print.step == dodge.clue.print.step
    and print.slips.any(
      slip => dodged_tile(print.step, slip) == dodge.tile and not suspect.makes(slip, print.cues)
    )
}

// Says which dance the steps are in, unless they're the same in every dance that there's been.
fn steps(seen: Evidence, clues: [Clue]) -> Text {
  (before, after) = (steps_in(seen, clues, :before_broom), steps_in(seen, clues, :after_broom))
  match (before, after) {
    (some(first), _) if before == after or not seen.is_thumped() => first
    (some(first), some(second)) => "{first} before the thump, and {second} after it"
    (some(first), none) => "{first} before the thump"
    (none, some(second)) => "{second} after the thump"
    (none, none) => panic("there's no step to name")
  }
}

fn steps_in(seen: Evidence, clues: [Clue], round: Round) -> Text? {
  labels = clues.filter(clue => clue.round == round).map(clue => step_label(seen, clue))
  if labels.is_empty() { return none }
  "{if labels.size == 1 { "step" } else { "steps" }} {listed(labels)}"
}
