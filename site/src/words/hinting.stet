// A hint in words, a step at a time.
import ../rules/deduction { other_part }
import ../rules/evidence { Evidence }
import ../rules/hints { Hint }
import ./cast
import ./lines { Line }
import ./prints { part_letter }

// `line` has its rings on the ceiling, and `button` labels one that does what the step says.
pub data Nudge { text: Text, line: Line? = none, button: Text? = none }

// There's a nudge for each press of Hint.
pub fn nudges(hint: Hint, seen: Evidence, part: Int) -> List<Nudge> {
  match hint {
    :put_back(resident) => [
      Nudge { text: "You’ve crossed off somebody who still fits." },
      Nudge { text: "{cast.name(resident)} still fits.", button: "Put {cast.name(resident)} back" },
    ]
    :shoes(cleared) => [
      Nudge { text: "Look at the soles." },
      conclusion(lines.shoes(seen, part, cleared)),
    ]
    :think_about(suspect, objection) => {
      line = lines.against(seen, part, suspect, objection)
      lead = if objection is :no_room(_) { "Pencil in the furniture, and think" } else { "Think" }

      // The tiles that would need furniture wait for the sentence that speaks of them.
      [
        Nudge { text: "{lead} about {cast.name(suspect)}." },
        Nudge { text: "Look at the circled prints.", line: Line { ..line, gaps: [] } },
        conclusion(line),
      ]
    }
    :study(suspect) => {
      name = cast.name(suspect)
      [Nudge { text: "Study {name} on the stairs first.", button: "Watch {name}" }]
    }
    :turn_page => [Nudge { text: "Turn to pupil {part_letter(other_part(part))}." }]
    :broom => [Nudge { text: "These prints can tell you no more. Reach for the broom." }]
    :accuse => [Nudge { text: "You have all that you need. Make your accusation." }]
  }
}

fn conclusion(line: Line) -> Nudge {
  whom = if line.about is [only] { cast.name(only) } else { "them" }
  Nudge { text: line.text, line, button: "Cross {whom} off" }
}
