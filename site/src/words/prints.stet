// Footprints and habits, in words.
import ../rules/evidence { Clue, Evidence }
import ../rules/footprints { Footprint }
import ../rules/habits { Cues, Habit, Slip }

// Joins items as a sentence would, as in "a, b and c".
pub fn listed(items: [Text]) -> Text {
  if items.size < 2 { return items.join("") }
  "{items[..items.size - 1].join(", ")} and {items[items.size - 1]}"
}

pub table slip_name(slip: Slip) -> Str {
  :drag         => "a dragged heel"
  :double_tap   => "a double tap"
  :tiptoe       => "a tiptoe"
  :swerve_left  => "a swerve to the left"
  :swerve_right => "a swerve to the right"
}

pub table habit_name(habit: Habit) -> Str {
  :drags_after_turns => "drags a heel after turning"
  :swings_wide       => "swings wide after a left turn"
  :hugs_walls        => "veers toward a wall"
  :shies_from_cats   => "shies away from the cat"
  :leans_to_cats     => "veers toward the cat"
  :tiptoes_past_cats => "tiptoes past the cat"
  :tests_creaks      => "taps twice on a creak"
  :dodges_creaks     => "hops left on a creak"
}

pub fn part_letter(part: Int) -> Str {
  if part == 0 { "A" } else { "B" }
}

pub fn step_label(seen: Evidence, clue: Clue) -> Text {
  if seen.is_duet() { "{part_letter(clue.part)}{clue.number}" } else { "{clue.number}" }
}

// Says all that the drawing of a print shows, as in "a dragged heel, just after a left turn".
pub fn describe(print: Footprint) -> Text {
  slips = print.slips.map(slip => "{slip_name(slip)}")
  what = if slips.is_empty() { "a good step" } else { listed(slips) }
  ([what] + circumstances(print.cues)).join(", ")
}

fn circumstances(cues: Cues) -> List<Text> {
  var phrases = List<Text>()
  if cues.turn is some(side) { phrases.push("just after a {side.name} turn") }
  if cues.is_creaky { phrases.push("on a creak") }
  if cues.cat is some(side) { phrases.push("with the cat on the {side.name}") }
  if cues.wall is some(side) { phrases.push("with the wall on the {side.name}") }
  phrases
}
