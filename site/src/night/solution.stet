// The notebook once a case is closed: a confession, and the footprints that prove it.
import icons { Icon }
import ../art/faces { Portrait }
import ../art/figures { Figure }
import ../art/star { Star }
import ../rules/casebook { nights_in_week }
import ../state/game
import ../state/scene
import ../words/cast
import ./suspects { Parts, lineup }
import ./vigil { vigil }

pub view Solution(bed: vigil, lineup: lineup) {
  <aside id="solution" class="notebook" aria-label="The solution" tabindex="-1">
    <Parts lineup={lineup} title="Case closed" on.turn={bed.choose_own_line()}>
      <div class="confession" key={lineup.pupil}>
        <div class="pupil"><Figure resident={lineup.pupil} mood={:beaming}/></div>
        <blockquote class="speech">
          <cite>{cast.name(lineup.pupil)}</cite><p>{cast.confession(lineup.pupil)}</p>
        </blockquote>
        <strong class="stamp">"Caught"</strong>
        if game.notes.has_star() { <Star class="earned"/> }
      </div>
      <p class="instruction">"Choose a line of the proof to circle its footprints."</p>
      <ol class="entries">
        for index, line in lineup.solution key index {
          <li>
            <button
              class="plain line"
              aria-pressed={bed.spotlight.line == line}
              on.click={bed.present(line)}
            >
              <span class="faces" class.crowd={line.about.size > 1}>
                for resident in line.about {
                  <Portrait
                    resident={resident}
                    mood={if resident == lineup.pupil { :beaming } else { :prim }}
                  />
                }
              </span>
              {line.text}
            </button>
          </li>
        }
      </ol>
    </Parts>
    <footer>
      if game.night == nights_in_week {
        <p class="knock">"That’s everybody. Somebody is knocking, in perfect time."</p>
        <button class="primary" on.click={if is_meant(event) { answer_door() }}>
          <Icon name={icons.door_open}/>"Answer the door"
        </button>
      } else {
        <button class="primary" on.click={if is_meant(event) { wake_up() }}>
          <Icon name={icons.sun}/>"Sleep until morning"
        </button>
      }
    </footer>
  </aside>
}

// These buttons appear where Accuse was, and a double click on that mustn't skip the solution.
pub fn is_meant(event: PointerEvent) -> Bool { event.click_count < 2 }

// A key counts as no clicks.
expect is_meant(PointerEvent { click_count: each(0, 1) })
expect not is_meant(PointerEvent { click_count: each(2, 3) })

pub fn answer_door() { scene.open_door() }

pub fn wake_up() {
  scene.begin_day()
  game.go_to(game.night + 1)
}
