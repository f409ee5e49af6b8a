// The ceiling, what you think of it, and the controls beside your bed.
import browser
import icons { Icon }
import ../art/sleeper { Sleeper }
import ../help { Legend }
import ../rules/footprints { Footprint }
import ../rules/furniture { Piece }
import ../state/game
import ../words/prints { describe, step_label }
import ../words/story
import ./ceiling { Ceiling }
import ./dance { dance }
import ./prompter { HintButton, HintCard, prompter }
import ./vigil { vigil }

// Escape is heard in two places. This hears it wherever the focus is, even on the stairs, but acts
// only if you're holding a tool. `Bedroom` hears it only while the focus is inside, and there it
// puts away a line or a closer look even if your hand is empty.
pub view EscapeKey(bed: vigil) {
  fn escape() {
    if bed.hand.tool != :eyes and Window.find("dialog[open]", "id").is_empty() {
      bed.put_everything_away()
    }
  }

  // A tooltip would keep Escape from any handler in the markup, so this hears it first.
  task listen {
    window.on_keydown(event => if event.key == "Escape" { escape() }, capture: true)
  }
}

pub view Bedroom(bed: vigil, prompter: prompter) {
  <section
    id="bedroom"
    class="stage"
    aria-label="Your bedroom"
    on.keydown.escape={bed.put_everything_away()}
  >
    <div
      class="overhead"
      class.hinting={prompter.nudge is not none}
      class.presenting={bed.spotlight.is_presenting}
    >
      <Ceiling bed={bed} line={prompter.line else bed.spotlight.line}/>
      <div class="controls tools">
        <Replay dance={bed.dance}/>
        if not game.notes.is_solved { <Pencils bed={bed}/> }
        <Broom bed={bed}/>
        if not game.notes.is_solved { <HintButton prompter={prompter}/> }
        <HintCard prompter={prompter}/>
      </div>
      <div class="controls thought">
        <Sleeper/>
        <p id="caption" class="caption" role="status"><Thought bed={bed}/></p>
        if bed.hand.tool is :pencil(piece) { <Drafting bed={bed} piece={piece}/> }
      </div>
    </div>
    <Legend/>
  </section>
}

view Replay(dance: dance) {
  <button class="play" on.click={dance.replay.toggle()}>
    if dance.replay.is_playing {
      <Icon name={icons.pause}/>"Pause"
    } else {
      <Icon name={icons.play}/>
      if dance.replay.beat == dance.length { "Replay" } else { "Play" }
    }
  </button>
  <input
    type="range"
    aria-label="Beat"
    min="0"
    max={dance.length}
    value={dance.replay.beat}
    on.input={dance.replay.seek(value)}
  />
}

view Pencils(bed: vigil) {
  for piece in game.seen.pieces {
    <button
      class="piece"
      aria-label="Pencil in the {piece.name}"
      aria-pressed={bed.hand.tool == :pencil(piece)}
      on.click={bed.pick_up(:pencil(piece))}
    >
      <Icon name={icons.pencil}/>{piece.name}
    </button>
  }
}

view Broom(bed: vigil) {
  if game.notes.can_thump() {
    <button aria-pressed={bed.hand.tool == :broom} on.click={bed.pick_up(:broom)}>
      <Icon name={icons.brush_cleaning}/>"Broom"
    </button>
  } else if game.broom is not none {
    <div class="rounds" role="group" aria-label="Before or after the thump">
      <button
        aria-pressed={bed.dance.round == :before_broom}
        on.click={bed.dance.show(:before_broom)}
      >
        "Before"
      </button>
      <button
        aria-pressed={bed.dance.round == :after_broom}
        on.click={bed.dance.show(:after_broom)}
      >
        "After the thump"
      </button>
    </div>
  }
}

view Drafting(bed: vigil, piece: Piece) {
  if piece.length != piece.depth {
    <button class="small" on.click={bed.hand.turn(piece)}>
      <Icon name={icons.rotate_cw}/>"Turn"
    </button>
  }
  <button
    class="small"
    disabled={game.sketch.outline_of(piece) is none}
    on.click={game.rub_out(piece)}
  >
    <Icon name={icons.eraser}/>"Rub out"
  </button>
  <button class="small" on.click={bed.put_everything_away()}>"Done"</button>
}

view Thought(bed: vigil) {
  if bed.hand.tool is :pencil(piece) and bed.hand.obstacle is some(other) {
    "Your {other.name} is in the way. Choose another tile for the {piece.name}, or move the {other.name}."
  } else if bed.hand.tool is :pencil(piece) {
    "Where is the {piece.name}? It covers {piece.length} tiles by {piece.depth}. Swerves that it explains get a tick, and prints that deny it get a cross."
  } else if bed.hand.tool == :broom {
    "You get one thump, so choose a tile. The cat will bolt to the paw mark that’s farthest from it, and the dance will begin again."
  } else if bed.spotlight.line is some(line) {
    {line.text}
    if not line.bare.is_empty() { " (Bare tiles are shaded.)" }
  } else if bed.examined_clue is some(clue) {
    "Step {step_label(game.seen, clue)}: {describe(clue.print)}.{sketch_remark(clue.print)}"
  } else if game.notes.is_solved {
    "All is quiet upstairs. Your notebook has the proof."
  } else if bed.dance.round == :after_broom {
    "THUMP. The cat bolts. “Ignore the peasant!” cries Madame Zizi. “From the top!” The furniture hasn’t moved, so any change is the cat’s doing."
  } else {
    {story.chapter(game.night).advice}
  }
}

fn sketch_remark(print: Footprint) -> Text {
  match game.sketch.bearing_on(print) {
    some(:explains(piece)) => " Your {piece.name} would explain the swerve."
    some(:contradicts(piece)) => " So the {piece.name} can’t be where you’ve drawn it."
    none => ""
  }
}
