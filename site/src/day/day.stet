// The daytime screen.
import icons { Icon }
import ../notebook { Entry }
import ../rules/habits { Resident }
import ../state/game
import ../state/scene
import ../words/cast
import ./stairwell { Stairwell }

pub view Day() {
  <div class="spread">
    <Stairwell key={scene.on_stairs} resident={scene.on_stairs}/>
    <aside class="notebook" aria-label="Notebook">
      <header>
        <h2>"The neighbors"</h2>
        <p>"{game.sightings.size} of {Resident.all.sum(it => it.habits().size)} habits noted"</p>
      </header>
      <ul class="entries">
        for resident in Resident.all {
          <Entry resident={resident} is_chosen={resident == scene.on_stairs}>
            <button
              class="small"
              aria-label="Watch {cast.name(resident)}"
              aria-pressed={resident == scene.on_stairs}
              on.click={scene.watch(resident)}
            >
              "Watch"
            </button>
          </Entry>
        }
      </ul>
      <footer>
        <button class="primary" on.click={scene.go_to(:night)}>
          <Icon name={icons.moon}/>"Go to bed"
        </button>
      </footer>
    </aside>
  </div>
}
