// The ceiling, what you think of it, and the controls beside your bed.
import icons { Icon }
import ../art/sleeper { Sleeper }
import ../state/game
import ../words/prints { describe, step_label }
import ./ceiling { Ceiling }
import ./vigil { vigil }

pub view Bedroom(bed: vigil) {
  <section class="stage" aria-label="Your bedroom">
    <Ceiling bed={bed}/>
    <div class="controls">
      <Replay bed={bed}/>
    </div>
    <div class="controls">
      <Sleeper/>
      <p class="caption" role="status"><Thought bed={bed}/></p>
    </div>
  </section>
}

view Replay(bed: vigil) {
  <button class="play" on.click={bed.replay.toggle()}>
    if bed.replay.is_playing {
      <Icon name={icons.pause}/>"Pause"
    } else {
      <Icon name={icons.play}/>
      if bed.replay.beat == bed.length { "Replay" } else { "Play" }
    }
  </button>
  <input
    type="range"
    aria-label="Beat"
    min="0"
    max={bed.length}
    value={bed.replay.beat}
    on.input={bed.replay.seek(value)}
  />
}

view Thought(bed: vigil) {
  if bed.examined_clue is some(clue) {
    "Step {step_label(game.seen, clue)}: {describe(clue.print)}."
  } else {
    "Choose any footprint for a closer look. Then see who makes the same slips on the stairs."
  }
}
