// The hint that's showing, and how far into it you are. Only the count is saved.
import icons { Icon }
import ../rules/hints { Hint }
import ../state/game
import ../state/scene
import ../words/lines { Line }
import ../words/hinting { Nudge }
import ../words/prints { part_letter }
import ./sight { bring_into_sight }
import ./vigil { vigil }

// `drawings` is how often this step has penciled in the furniture.
data Showing { hint: Hint, nudges: List<Nudge>, step: Int, drawings: Int = 0 }

// `part` is the page that the notebook is open at.
pub helper prompter(bed: vigil, part: Int) {
  var showing: Showing? = none
  pub live nudge: Nudge? = @showing.map(it => it.nudges[it.step])
  pub live line: Line? = @nudge?.line
  pub live can_pencil = @showing?.hint is some(:think_about(_, :no_room(_)))
  pub live drawings = @showing?.drawings else 0
  pub live title = if game.seen.is_duet() { "Hint for pupil {part_letter(part)}" } else { "Hint" }

  // This asks afresh each time, since the habits may have been noted in another tab.
  pub fn advance() {
    hint = game.ask_for_hint(part)
    nudges = hinting.nudges(hint, game.seen, part)
    next = if @showing is some(showing) and showing.hint == hint { showing.step + 1 } else { 0 }
    @showing = Showing { hint, nudges, step: min(next, nudges.size - 1) }
    bed.spotlight.clear()
    if @line is some(line) { bed.dance.show(line.round()) }
    bring_into_sight("hint")
  }

  pub fn follow() {
    hint = @showing?.hint else return
    if hint is :study(suspect) {
      scene.watch(suspect)
    } else {
      game.follow_hint(part, hint)
      close()
    }
  }

  pub fn pencil_in_all() {
    game.pencil_in_all()
    bed.put_everything_away()
    if edit @showing is some(showing) { showing.drawings += 1 }
    bring_into_sight("hint")
  }

  // The card's buttons go with it, so they hand the focus back.
  pub fn close() {
    dismiss()
    Window.focus("ask")
  }

  pub fn dismiss() { @showing = none }

  // This follows the saved game, since any tab may change it.
  task expire {
    restart on part, game.notes.strikes, game.broom, game.notes.is_solved

    dismiss()
  }
}

pub view HintButton(prompter: prompter) {
  <button id="ask" on.click={prompter.advance()}><Icon name={icons.lightbulb}/>"Hint"</button>
}

// The status is there even while it's empty, or a screen reader could miss the first step.
pub view HintCard(prompter: prompter) {
  <div id="hint" class={if prompter.nudge is none { "sr-only" } else { "open" }}>
    <p role="status">
      if prompter.nudge is some(nudge) {
        <strong class="topic">"{prompter.title} "</strong>
        <span class="nudge">{nudge.text}</span>
        if prompter.line is some(line) and not line.bare.is_empty() {
          <small>" (Bare tiles are shaded.)"</small>
        }
      }
    </p>
    if prompter.nudge is some(nudge) {
      <div class="buttons">
        if prompter.can_pencil {
          <button class="small pencil" on.click={prompter.pencil_in_all()}>
            "Pencil it in for me"
          </button>
        }
        if nudge.button is some(label) {
          <button class="small" on.click={prompter.follow()}>{label}</button>
        }
        <button class="icon small" aria-label="Dismiss the hint" on.click={prompter.close()}>
          <Icon name={icons.x}/>
        </button>
      </div>
    }
  </div>

  // The key makes each drawing a new sentence, so that it's announced again.
  <p id="drawn" class="sr-only" role="status">
    if prompter.drawings > 0 {
      <span key={prompter.drawings}>"The furniture has been drawn."</span>
    }
  </p>
}
