// By day, you study one neighbor at a time on the stairs.
import icons { Icon }
import ../art/faces { Head }
import ../art/figures { Figure }
import ../art/furnishings { Furnishing }
import ../art/grid
import ../art/ink
import ../art/pencil { Ring }
import ../art/tile_button { TileButton }
import ../help { Legend }
import ../rules/footprints { Footprint }
import ../rules/habits { Resident }
import ../rules/progress { Sighting }
import ../rules/stairs
import ../sound
import ../state/game
import ../state/playback
import ../words/alibis { alibi }
import ../words/cast
import ../words/prints { describe, habit_name }

pub view Stairwell(resident: Resident) {
  live walk = stairs.walk(resident)
  live descent =
    playback.playhead(@walk.size, 150ms, true, on.beat: sound.pupil_step(@walk[value - 1]))
  var studied: Int? = none
  live is_found_out =
    @studied is some(index) and stairs.habit_shown(resident, @walk[index]) is not none

  fn study(index: Int) {
    @descent.finish()
    @studied = index
    habit = stairs.habit_shown(resident, @walk[index]) else return
    game.note(Sighting { resident, habit })
  }

  <section id="stairwell" class="stage" aria-label="The stairs">
    <div class="scene">
      <div class="encounter">
        <div class="neighbor">
          <Figure resident={resident} mood={if @is_found_out { :outraged } else { :prim }}/>
        </div>
        <blockquote class="speech">
          <cite>{cast.name(resident)}</cite><p>{alibi(resident, game.night)}</p>
        </blockquote>
      </div>
      <div class="sheet">
        <svg viewBox={grid.view_box} aria-hidden="true">
          <Flights/>
          <Tracks
            resident={resident}
            walked={@walk[..@descent.beat].list()}
            is_walking={@descent.is_playing}
          />
          if @studied is some(index) { <Ring key={index} spot={@walk[index].step.tile}/> }
        </svg>
        for index, print in @walk key index {
          <TileButton
            spot={print.step.tile}
            label="Step {index + 1}: {describe(print)}"
            on.click={study(index)}
          />
        }
      </div>
    </div>
    <div class="controls">
      <button on.click={@descent.play_from(0)}><Icon name={icons.rotate_ccw}/>"Watch again"</button>
      <p class="caption" role="status">
        if @studied is some(index) {
          "Step {index + 1}: {describe(@walk[index])}. {remark(resident, @walk[index])}"
        } else {
          "The stairs have just been mopped. Your own careful prints are blue, and {cast.name(resident)}’s are pink. Choose a misprint to note the habit behind it."
        }
      </p>
    </div>
    <Legend/>
  </section>
}

fn remark(resident: Resident, print: Footprint) -> Text {
  if print.slips.is_empty() { return "Nothing to note there." }
  habit = stairs.habit_shown(resident, print)
    else return "That’s only the trunk. Everybody swerves away from furniture."
  "Noted: {cast.name(resident)} always {habit_name(habit)}."
}

view Tracks(resident: Resident, walked: List<Footprint>, is_walking: Bool) {
  <ink.Trail steps={walked.map(print => print.step)}/>
  for index, print in walked key index {
    <ink.BluePrint step={print.step} number={index + 1} label="{index + 1}"/>
  }
  for index, print in walked key index {
    <ink.PinkPrint print={print} number={index + 1} tread={resident.tread}/>
  }
  if is_walking and walked.last() is some(print) {
    <g
      class="walker"
      style.translate="{print.step.tile.column * grid.size}px {print.step.tile.row * grid.size}px"
    >
      <g transform="translate(50 55)"><Head resident={resident} mood={:prim}/></g>
    </g>
  }
}

// Two flights run around an open well, from the top left down to the front door.
view Flights() {
  <rect class="landing" width="900" height="600"/>
  for stair in 1..=6 {
    <path class="stair" transform="translate({stair * grid.size})" d="M0 0h100v200h-100z"/>
    <path class="shadow" transform="translate({stair * grid.size})" d="M0 0h16v200h-16z"/>
    if stair > 1 {
      <path class="stair" transform="translate({stair * grid.size} 400)" d="M0 0h100v200h-100z"/>
      <path class="shadow" transform="translate({stair * grid.size} 400)" d="M84 0h16v200h-16z"/>
    }
  }
  <rect class="doormat" x="96" y="506" width="98" height="94" rx="5"/>
  <path class="well" d="M-10 206H664q30 0 30 30V364q0 30-30 30H-10"/>
  <path class="balusters" d="M-10 206H664q30 0 30 30V364q0 30-30 30H-10"/>
  for spot in stairs.stairwell.creaks key spot { <ink.Creak spot={spot}/> }
  for placed in stairs.stairwell.furniture key placed.piece { <Furnishing placed={placed}/> }
  <ink.Cat spot={stairs.stairwell.cat}/>
}
