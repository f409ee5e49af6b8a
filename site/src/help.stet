// The key to the misprints, and the rules of the house.
import icons { Icon }
import widgets/dialog
import ./art/ink
import ./rules/floor { Step, tile }
import ./rules/footprints { Footprint }
import ./rules/habits { Cues, Slip }

pub view Legend() {
  <ul class="legend" aria-label="How to read a footprint">
    <Sample name="Good step" slips={[]}/>
    <Sample name="Swerve" slips={[:swerve_left]}/>
    <Sample name="Dragged heel" slips={[:drag]}/>
    <Sample name="Double tap" slips={[:double_tap]}/>
    <Sample name="Tiptoe" slips={[:tiptoe]}/>
  </ul>
}

view Sample(name: Str, slips: List<Slip>) {
  step = Step { tile: tile(0, 0), heading: :east }

  <li>
    <svg viewBox="-15 5 125 85" aria-hidden="true">
      <ink.BluePrint step={step} number={2} label=""/>
      <ink.PinkPrint print={Footprint { step, cues: Cues {}, slips }} number={2} tread={:ribbed}/>
    </svg>
    {name}
  </li>
}

pub view Help() {
  var is_open = false

  <button class="icon" aria-label="How to play" data-tip="How to play" on.click={@is_open = true}>
    <Icon name={icons.circle_question_mark}/>
  </button>
  if @is_open {
    <dialog.Dialog class="help" aria-label="The rules of the house" on.close={@is_open = false}>
      <h2 tabindex="-1" autofocus>"The rules of the house"</h2>
      <p>
        "The teacher prints in blue, and her pupil in pink. Study the neighbors on the stairs, cross off those who don’t fit the ceiling, and point at the one who’s left."
      </p>
      <Legend/>
      <Rules/>
      <footer><button class="primary" on.click={@is_open = false}>"Very well"</button></footer>
    </dialog.Dialog>
  }
}

view Rules() {
  <ul class="rules">
    <li>
      <strong>"Habits never fail. "</strong>
      "Each neighbor has two, on the stairs and upstairs alike. So a good step can clear somebody."
    </li>
    <li>
      <strong>"Only left and right count. "</strong>
      "A cat, a wall or a piano matters when it’s on the very next tile to a dancer’s side, and never when it’s ahead or behind."
    </li>
    <li>
      <strong>"Every pupil swerves away from furniture, "</strong>
      "and nobody treads on it. There’s one of each piece that you have a pencil for. The cat can sit on top."
    </li>
    <li>
      <strong>"You get one thump a lesson. "</strong>
      "The cat moves, and the pupils dance again. Some cases need the broom, and it doesn’t matter how badly you aim."
    </li>
    <li><strong>"Borrowed shoes "</strong>"never have the wearer’s own tread."</li>
    <li>
      <strong>"A duet "</strong>
      "takes two different neighbors. Anybody may come back for another lesson."
    </li>
    <li>
      <strong>"If you’re stuck, press Hint, "</strong>
      "and again for each further step. A hint about the soles or a neighbor counts from its first step, even if it only sends you to the stairs, but another about the same thing on that page doesn’t. Being told to turn the page, thump or accuse is free."
    </li>
    <li>
      <strong>"“Pencil it in for me” "</strong>
      "comes with a hint about the furniture, and costs nothing more. It replaces your sketch with one that fits every print so far, though the real room may differ."
    </li>
    <li>
      <strong>"You earn a star "</strong>
      "for closing a case with no counted hint and no apology."
    </li>
  </ul>
}
