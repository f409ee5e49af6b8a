// The nighttime screen.
import ../rules/cases { Verdict }
import ../rules/deduction { Objection }
import ../rules/habits { Resident }
import ../sound
import ../state/game
import ../words/exhibits
import ./bedroom { Bedroom }
import ./prompter { prompter }
import ./rebuff
import ./solution { Solution }
import ./suspects { Suspects, lineup }
import ./vigil { vigil }

type Setback =
  | refuted(part: Int, suspect: Resident, objection: Objection)
  | unproved(accused: List<Resident>)

pub view Night(bed: vigil, line: lineup) {
  var setback: Setback? = none

  // A hint lasts only as long as this view, so it goes when you leave the ceiling.
  live hint = prompter(bed, line.part)

  fn hear(verdict: Verdict) {
    @hint.dismiss()
    match verdict {
      :proved => {
        sound.fanfare()
        line.open_at(0)
        bed.present(exhibits.solution(game.seen, 0, line.accused[0])[0])
        Window.focus("solution")
      }
      :unproved => @setback = :unproved(line.accused)
      :refuted(finding) => {
        objection = finding.objection else panic("a refusal has a reason")
        line.open_at(finding.part)
        @setback = :refuted(finding.part, finding.suspect, objection)
      }
    }
  }

  fn retreat() {
    if @setback is some(:refuted(part, suspect, objection)) {
      bed.present(exhibits.against(game.seen, part, suspect, objection))
    }

    @setback = none
  }

  <div class="spread">
    <Bedroom bed={bed} hint={@hint}/>
    if game.notes.is_solved {
      <Solution bed={bed} line={line}/>
    } else {
      <Suspects line={line} on.verdict={hear(value)}/>
    }
  </div>
  match @setback {
    some(:refuted(part, suspect, objection)) => <rebuff.Refuted
      suspect={suspect}
      exhibit={exhibits.against(game.seen, part, suspect, objection)}
      on.close={retreat()}
    />
    some(:unproved(accused)) => <rebuff.Unproved
      accused={accused}
      doubts={cases.parts_in_doubt(game.seen)}
      on.close={retreat()}
    />
    none => {}
  }
}
