// The finale, in which everybody performs on your landing in their pajamas.
import widgets/dialog
import ../art/figures { Figure, Flannels }
import ../rules/habits { Resident }
import ../rules/progress { Totals }
import ../sound
import ../state/game
import ../state/scene
import ../words/cast
import ./scenery { Scenery }

pub view Landing() {
  var soloist: Resident? = none

  task accompany { await sound.play_rag() }

  <main class="finale" tabindex="-1" autofocus>
    <Flannels/>
    <h2>"One Night Only, on Your Landing"</h2>
    <div class="sheet show">
      <Scenery/>
      <div class="chorus">
        for resident in Resident.all {
          <button
            class="plain dancer"
            class.solo={resident == @soloist}
            aria-label="Give {cast.name(resident)} a solo"
            on.click={@soloist = resident}
          >
            <Figure resident={resident} mood={:beaming} is_in_pajamas={true}/>
          </button>
        }
      </div>
    </div>
    <div class="curtain-call">
      <blockquote class="speech" aria-live="polite">
        if @soloist is some(resident) {
          <cite>{cast.name(resident)}</cite><p>{cast.flourish(resident)}</p>
        } else {
          <cite>"Madame Zizi"</cite>
          <p>
            "Nobody ever listened to us so closely, darling. This one is for you. Pick a soloist!"
          </p>
        }
      </blockquote>
      <div class="controls">
        <p class="caption">{reckoning(game.apologies)}{help_had(game.hints_taken)}</p>
        <button class="primary" on.click={scene.visit(game.frontier)}>
          "Encore! Another case"
        </button>
        <button on.click={await start_over()}>"Start the week again"</button>
      </div>
    </div>
  </main>
}

fn reckoning(owed: Totals) -> Text {
  week = if owed.week == 0 {
    "You named all eight, and never wronged a soul all week."
  } else {
    "You named all eight, and owe {owed.week.with_noun("apology", "apologies")} for the week."
  }

  if owed.encores == 0 { return week }
  "{week} For the encores, you owe {owed.encores.with_noun("apology", "apologies")}."
}

fn help_had(taken: Totals) -> Text {
  var text = ""
  if taken.week > 0 {
    text += " You took {taken.week.with_noun("hint", "hints")} in the week."
  }

  if taken.encores > 0 {
    text += " For the encores, you took {taken.encores.with_noun("hint", "hints")}."
  }

  text
}

fn start_over() {
  detail = "This erases your notebook and every solved case."
  if await dialog.confirm(
    "Start the week again?",
    detail: detail,
    accept: "Erase",
    is_destructive: true,
  ) {
    game.start_over()
    scene.visit(1)
  }
}
