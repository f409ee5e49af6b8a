// The notebook by night, where you cross neighbors off and accuse one.
import icons { Icon }
import widgets/tabs
import ../art/ink { Sole }
import ../notebook { Entry }
import ../rules/cases { Verdict }
import ../rules/habits { Resident }
import ../rules/progress { Strike }
import ../state/game
import ../words/cast
import ../words/lines
import ../words/prints { listed, part_letter }

// Whom you've picked for each part, and which part the notebook is open at.
pub helper lineup() {
  pub var part = 0
  pub var picks: List<Resident?> = List.filled(game.seen.shoes.size, none)
  pub live is_complete = @picks.all(it => it is not none)
  pub live accused = @picks.filter_map(it => it)

  // Once the case is closed, the open page has its pupil's lines.
  pub live pupil = game.case.lesson.parts[@part].pupil
  pub live solution = lines.solution(game.seen, @part, @pupil)

  // You never point at somebody whom you've crossed off for that part.
  tested claim every strike in game.notes.strikes {
    @picks.get(strike.part) != some(some(strike.resident))
  }

  pub fn open_at(wanted: Int) { @part = wanted }

  // Nobody dances both parts, so this takes them out of the other.
  pub fn pick(resident: Resident) {
    was_picked = @picks[@part] == resident
    for edit other in @picks {
      if other == resident { other = none }
    }

    if not was_picked { @picks[@part] = resident }
  }

  // This follows the saved game, since the crossing off may be done in another tab.
  task withdraw_finger {
    restart on game.notes.strikes

    for index in 0..@picks.size {
      resident = @picks[index] else continue
      if game.notes.strikes.has(Strike { part: index, resident }) { @picks[index] = none }
    }
  }
}

pub view Suspects(lineup: lineup, on.verdict: Verdict) {
  <aside class="notebook" aria-label="Notebook">
    <Parts lineup={lineup} title="Who was it?">
      <ul class="entries">
        for resident in Resident.all { <Suspect lineup={lineup} resident={resident}/> }
      </ul>
    </Parts>
    <footer>
      if lineup.is_complete {
        <button class="primary" on.click={on.verdict(game.accuse(lineup.accused))}>
          "Accuse {listed(lineup.accused.map(it => "{cast.name(it)}"))}"
        </button>
      } else if lineup.picks[lineup.part] is not none {
        <button on.click={lineup.open_at(1 - lineup.part)}>
          "Now name pupil {part_letter(1 - lineup.part)}"
        </button>
      } else {
        <button disabled>"Point at a suspect"</button>
      }
    </footer>
  </aside>
}

// The notebook's heading. A duet has a tab for each pupil, and `children` is that pupil's page.
pub view Parts(lineup: lineup, title: Str, children: view(), on.turn) {
  fn turn_to(part: Int) {
    if part == lineup.part { return }
    lineup.open_at(part)
    on.turn()
  }

  if game.seen.is_duet() {
    <header>
      <tabs.Tabs
        id="parts"
        class="parts"
        aria-label="Pupils"
        items={[0, 1]}
        selected={lineup.part}
        on.select={turn_to(value)}
      >
        view label(part) {
          <span class="part">
            "Pupil {part_letter(part)} "<small><Footwear part={part}/></small>
          </span>
        }
      </tabs.Tabs>
    </header>
    <tabs.Panel id="parts">children()</tabs.Panel>
  } else {
    <header><h2>{title}</h2><p><Footwear part={0}/></p></header>
    children()
  }
}

view Footwear(part: Int) {
  shoes = game.seen.shoes.get(part) else return

  <span class="footwear">
    <span aria-hidden="true"><Sole tread={shoes.tread}/></span>
    " {if shoes.is_borrowed { "borrowed" } else { "own" }} {shoes.tread.name} soles"
  </span>
}

view Suspect(lineup: lineup, resident: Resident) {
  live is_picked = lineup.picks[lineup.part] == resident
  live strike = Strike { part: lineup.part, resident }
  live is_struck = game.notes.strikes.has(@strike)

  <Entry resident={resident} is_chosen={@is_picked} is_struck={@is_struck}>
    <button
      class="icon small"
      aria-label="Cross off {cast.name(resident)}"
      data-tip="Cross off"
      aria-pressed={@is_struck}
      on.click={game.toggle(@strike)}
    >
      <Icon name={icons.x}/>
    </button>
    <button
      class="small point"
      aria-label="Point at {cast.name(resident)}"
      aria-pressed={@is_picked}
      disabled={@is_struck}
      on.click={lineup.pick(resident)}
    >
      "Point"
    </button>
  </Entry>
}
