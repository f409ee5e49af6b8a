// The nighttime screen.
import ../rules/cases { Verdict }
import ../rules/deduction { Objection }
import ../rules/habits { Resident }
import ../sound
import ../state/game
import ../words/lines
import ./bedroom { Bedroom }
import ./prompter
import ./rebuff
import ./solution { Solution }
import ./suspects { Suspects, lineup }
import ./vigil { vigil }

type Setback =
  | refuted(part: Int, suspect: Resident, objection: Objection)
  | unproved(accused: List<Resident>)

pub view Night(bed: vigil, lineup: lineup) {
  var setback: Setback? = none

  // A hint lasts only as long as this view, so it goes when you leave the ceiling.
  live prompter = prompter.prompter(bed, lineup.part)

  fn hear(verdict: Verdict) {
    @prompter.dismiss()
    match verdict {
      :proved => {
        sound.fanfare()
        lineup.open_at(0)
        bed.present(lineup.solution[0])
        Window.focus("solution")
      }
      :unproved => @setback = :unproved(lineup.accused)
      :refuted(finding) => {
        objection = finding.objection else panic("a refusal has a reason")
        lineup.open_at(finding.part)
        @setback = :refuted(finding.part, finding.suspect, objection)
      }
    }
  }

  fn retreat() {
    if @setback is some(:refuted(part, suspect, objection)) {
      bed.present(lines.against(game.seen, part, suspect, objection))
    }

    @setback = none
  }

  <div class="spread">
    <Bedroom bed={bed} prompter={@prompter}/>
    if game.notes.is_solved {
      <Solution bed={bed} lineup={lineup}/>
    } else {
      <Suspects lineup={lineup} on.verdict={hear(value)}/>
    }
  </div>
  match @setback {
    some(:refuted(part, suspect, objection)) => <rebuff.Refuted
      suspect={suspect}
      line={lines.against(game.seen, part, suspect, objection)}
      on.close={retreat()}
    />
    some(:unproved(accused)) => <rebuff.Unproved
      accused={accused}
      doubts={cases.parts_in_doubt(game.seen)}
      on.close={retreat()}
    />
    none => {}
  }
}
