// Checks a line of an argument as a player would. It finds the prints that the sentence names, and
// looks at whether they show what it says, and whether they're the ones that are circled.
import ../rules/evidence { Clue, Evidence, Round, Shoes }
import ../rules/floor { Side }
import ../rules/footprints { Footprint }
import ../rules/furniture
import ../rules/habits { Habit, Resident, Slip, Tread, swerve }
import ./cast
import ./lines { Line }
import ./prints { habit_name, slip_name, step_label }

// What a sentence can say about a step.
type Point = kept(Habit) | lacked(Habit) | foreign(Slip) | dodge | bare

fn shows(print: Footprint, point: Point, line: Line) -> Bool {
  suspect = line.about[0]

  // A line has to show where the furniture would be, by marking the tile or by naming the wall.
  names_wall = line.text.contains("the wall")
  sides = Side.all.filter(
    it => line.gaps.has(print.step.beside(it)) or (names_wall and print.cues.wall == it)
  )
  dodges = sides.map(it => swerve(it.other()))
  match point {
    :kept(habit) => habit.slip(print.cues) is some(slip) and print.slips.has(slip)
    :lacked(habit) => habit.slip(print.cues) is some(slip) and not print.slips.has(slip)
    :foreign(slip) => print.slips.has(slip) and not suspect.makes(slip, print.cues)
    :dodge => dodges.any(slip => print.slips.has(slip) and not suspect.makes(slip, print.cues))
    :bare => line.gaps.has(print.step.tile) or dodges.any(slip => not print.slips.has(slip))
  }
}

fn between(text: Str, opening: Str, closing: Str) -> Text? {
  "{(try text.cut_text(opening).1).cut_text(closing).0}"
}

// Reads "step 2" or "steps 2, 4 and 5", and nothing else.
fn listed_in(seen: Evidence, rounds: [Round], phrase: Str) -> List<Clue> {
  (noun, some(rest)) = phrase.cut(' ') else panic("no step is named")
  labels = rest.replace(" and ", ",").split(',').list().map(it => "{it.trim()}")
  expect noun == if labels.size == 1 { "step" } else { "steps" }
  named = seen.clues.filter(it => rounds.has(it.round) and labels.has(step_label(seen, it)))
  expect named.filter(it => it.round == rounds[0]).map(it => step_label(seen, it)) == labels
  named
}

// A phrase that names neither dance reads as true of both.
fn named_by(seen: Evidence, phrase: Str) -> List<Clue> {
  if phrase.cut_text(" before the thump, and ") is (before, some(rest)) {
    after = rest.strip_suffix(" after it") else panic("the second dance isn't named")
    expect before != after
    listed_in(seen, [:before_broom], before) + listed_in(seen, [:after_broom], after)
  } else if phrase.strip_suffix(" before the thump") is some(before) {
    expect seen.clues.any(it => it.round == :after_broom)
    listed_in(seen, [:before_broom], before)
  } else if phrase.strip_suffix(" after the thump") is some(after) {
    listed_in(seen, [:after_broom], after)
  } else {
    listed_in(seen, Round.all, phrase)
  }
}

// Each point that the sentence makes, with the words that say where.
fn points(text: Str) -> List<(Point, Text)> {
  var sought: List<(Point, Text?)> = [
    (:dodge, between(text, " swerve at ", ".")),
    (:bare, between(text, "But step", " shows that the tile is bare").map(it => "step{it}")),
  ]
  for habit in Habit.all {
    sought.push((:kept(habit), between(text, "{habit_name(habit)} (", ")")))
    sought.push((:lacked(habit), between(text, "{habit_name(habit)}. At ", ", the pupil didn’t")))
  }

  for slip in Slip.all {
    phrase = between(text, "There’s {slip_name(slip)} at ", ", and ")
    sought.push((:foreign(slip), phrase))
  }

  sought.filter_map(((point, phrase)) => (point, try phrase))
}

// The prints that a line speaks of without giving their numbers.
fn implied_by(seen: Evidence, part: Int, line: Line, named: [Clue]) -> List<Clue> {
  own = seen.clues.filter(it => it.part == part)
  if line.text.contains("the same step has no such swerve") {
    others = own.filter(it => it.number == named[0].number and not named.has(it))
    expect others.size == 1 and shows(others[0].print, :bare, line)
    others
  } else if line.text.contains("Nothing in this dance would set off") {
    expect not own.any(it => Slip.all.any(slip => line.about[0].makes(slip, it.print.cues)))
    own
  } else if line.text.contains("soles are") {
    own.filter(it => it.number == 1)
  } else if between(line.text, "fits pupil ", "’s prints") is some(letter) {
    seen.clues.filter(it => step_label(seen, it).starts_with(letter))
  } else {
    []
  }
}

// The tiles that a sentence speaks of are there to see.
fn expect_tiles_marked(line: Line) {
  text = line.text
  if text.contains("that tile") or text.contains("the tile") { expect line.gaps.size == 1 }
  if text.contains("both places") { expect line.gaps.size == 2 }
  if text.contains("all those places") { expect line.gaps.size > 2 }
  if text.contains("bare") { expect not line.bare.is_empty() }
}

// Tries to do what a sentence says that the furniture can't, on just the terms that it gives.
fn expect_out_of_reach(seen: Evidence, line: Line) {
  trodden = seen.clues.map(it => it.print.step.tile)
  barred = if line.text.contains("keep off the bare") { line.bare } else { trodden }
  anywhere = seen.pieces.flat_map(piece => furniture.placements(piece))
  free = anywhere.filter(it => not barred.any(spot => it.covers(spot)))
  layouts = furniture.layouts(seen.pieces, free)
  expect layouts.first_where(it => line.gaps.all(spot => furniture.is_covered(it, spot))) is none
}

// A line about shoes describes the right pair, and names just the neighbors whom it clears.
fn expect_true_of_shoes(pair: Shoes, line: Line) {
  text = line.text
  expect Tread.all.filter(it => text.contains(it.name)) == [pair.tread]
  expect text.contains("borrowed") == pair.is_borrowed
  expect Resident.all.filter(it => text.contains(cast.name(it))) == line.about
  expect line.about.all(it => (it.tread == pair.tread) == pair.is_borrowed)
  if between(text, ", who ", " ") is some(verb) {
    expect verb.ends_with("s") == (line.about.size == 1)
  }
}

// `circled` has the prints of either dance that have a ring while that dance is showing.
pub fn expect_borne_out(seen: Evidence, part: Int, line: Line, circled: [Clue]) {
  expect_tiles_marked(line)
  if line.text.contains("soles are") { expect_true_of_shoes(seen.shoes[part], line) }
  if line.text.contains(" reach ") { expect_out_of_reach(seen, line) }

  var meant = List<Clue>()
  for (point, phrase) in points(line.text) {
    named = named_by(seen, phrase)

    // The pupil's habit is cited wherever it shows. Any other point needs only its own steps.
    rivals = seen.clues.filter(clue => if point is :kept(_) {
      clue.part == part
    } else {
      named.any(it => it.print.step == clue.print.step)
    })

    expect named == rivals.filter(it => shows(it.print, point, line))
    meant += named
  }

  meant += implied_by(seen, part, line, meant)
  expect circled == seen.clues.filter(it => meant.has(it))
}
