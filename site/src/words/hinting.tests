import ../rules/casebook { case_for }
import ../rules/habits { Resident }
import ../rules/hints { all_but, every_habit }
import ../rules/progress { Progress }
import ../rules/samples { sample_nights }
import ./reading { expect_borne_out }

fn texts(hint: Hint, night: Int) -> List<Text> {
  nudges(hint, case_for(night).evidence(none), 0).map(it => it.text)
}

expect texts(:put_back(:dentist), 3)
  == ["You’ve crossed off somebody who still fits.", "Dr. Pym still fits."]

expect texts(:shoes([:headmistress]), 5) == [
  "Look at the soles.",
  "The pupil’s ribbed soles are borrowed. That clears Miss Crake, who owns some.",
]

test "a slip that's neither a habit nor the furniture is told in three steps" {
  hint =
    hints.choose(case_for(1).evidence(none), all_but([:judge, :headmistress]), every_habit(), 0)
  expect texts(hint, 1) == [
    "Think about Miss Crake.",
    "Look at the circled prints.",
    "There’s a dragged heel at step 4, and Miss Crake has no such habit.",
  ]
}

// Crosses off everybody who's cleared, and reads each hint on the way.
fn expect_hints_borne_out(seen: Evidence) {
  var notes = Progress().notes(1), part = 0
  for _ in 0..30 {
    hint = hints.choose(seen, notes.strikes, every_habit(), part)
    if hint is :broom | :accuse { return }
    if hint == :turn_page {
      part = 1 - part
      continue
    }

    steps = nudges(hint, seen, part)
    last = steps[steps.size - 1]
    line = last.line else panic("the last step has no rings")
    expect steps[0].line is none and steps.filter(it => it.button is not none) == [last]
    expect last.text == line.text and line.cited.any(it => it.round == line.round())
    expect_borne_out(seen, part, line, seen.clues.filter(it => line.cited.has(it)))
    if hint is :think_about(_, _) {
      expect steps[1].line?.cited == line.cited and steps[1].line?.bare == line.bare
    }

    // The button crosses off just those whom the sentence names.
    before = notes.strikes.size
    hints.follow(edit notes, part, hint)
    expect notes.strikes[before..].map(it => it.resident)
      == Resident.all.filter(it => last.text.contains(cast.name(it)))
  }

  panic("the hints go round in circles")
}

test "every hint's sentence is borne out by its rings" {
  set_time_limit(120s)
  lesson = case_for(each(sample_nights)).lesson
  expect_hints_borne_out(lesson.evidence(none))
  for haunt in lesson.haunts { expect_hints_borne_out(lesson.evidence(haunt)) }
}
