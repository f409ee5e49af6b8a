// One neighbor's entry in your notebook, with the habits that you've seen so far.
import ./art/faces { Portrait }
import ./art/ink { Sole }
import ./rules/habits { Resident }
import ./rules/progress { Sighting }
import ./state/game
import ./state/scene
import ./words/cast
import ./words/prints { habit_name }

// `children` are the entry's buttons.
pub view Entry(resident: Resident, is_chosen: Bool, is_struck: Bool = false, children: view()) {
  <li class="entry" class.chosen={is_chosen} class.struck={is_struck} data-resident={resident.name}>
    <Portrait resident={resident}/>
    <div class="particulars">
      <h3>
        <Sole tread={resident.tread}/>
        <span class="name">{cast.name(resident)}</span>
        <small>" {resident.name}"</small>
      </h3>
      <Habits resident={resident}/>
    </div>
    <div class="buttons">children()</div>
  </li>
}

view Habits(resident: Resident) {
  live known = resident.habits().filter(habit => game.sightings.has(Sighting { resident, habit }))
  live unknown = resident.habits().size - @known.size

  <ul class="habits">
    for habit in @known { <li>{habit_name(habit)}</li> }
    if @unknown > 0 {
      <li class="unknown">
        if scene.time == :day {
          "{@unknown.with_noun("habit", "habits")} to find"
        } else {
          <button
            class="link"
            aria-label="Study {cast.name(resident)} on the stairs"
            on.click={scene.watch(resident)}
          >
            "Study on the stairs"
          </button>
        }
      </li>
    }
  </ul>
}
