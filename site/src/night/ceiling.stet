// The drawing of the ceiling.
import ../art/furnishings { Furnishing }
import ../art/grid
import ../art/ink
import ../art/pencil
import ../rules/evidence { Clue }
import ../rules/floor { Tile }
import ../state/game
import ../words/lines { Line }
import ../words/prints { step_label }
import ./aim { aim }
import ./dance { dance }
import ./hand { hand }
import ./tiles { Tiles }
import ./vigil { vigil }

// `line` is the one whose rings are drawn, which may be a hint's.
pub view Ceiling(bed: vigil, line: Line?) {
  // Nothing is heard of the pointer or the focus on the stairs, so the aim goes with this view.
  live aim = aim.aim()

  <div id="ceiling" class="ceiling sheet" class.shaken={bed.is_shaking}>
    <svg viewBox={grid.view_box} aria-hidden="true">
      <Plaster shaded={line?.bare else []}/>
      <Furniture hand={bed.hand} aim={@aim}/>
      for spot in game.case.lesson.room.creaks key spot { <ink.Creak spot={spot}/> }
      if bed.dance.thump is some(spot) { <ink.Thump spot={spot}/> }
      <Prints dance={bed.dance}/>
      <ink.Cat spot={bed.dance.cat}/>
      <Annotations bed={bed} line={line}/>
      if bed.hand.tool == :broom { <Aiming aim={@aim}/> }
    </svg>
    <Tiles bed={bed} aim={@aim}/>
  </div>
}

view Furniture(hand: hand, aim: aim) {
  for placed in game.revealed key placed.piece { <Furnishing placed={placed}/> }
  for placed in game.sketch.pieces key placed.piece {
    <Furnishing placed={placed} is_penciled={true}/>
  }
  if hand.tool is :pencil(piece) and aim.spot is some(spot) {
    <g class="preview"><Furnishing placed={hand.outline_at(piece, spot)} is_penciled={true}/></g>
  }
}

view Annotations(bed: vigil, line: Line?) {
  // A ring follows the dance that's showing, and waits for its print.
  live circled = bed.dance.repeated.filter(clue => line?.cited.has(clue) else false)

  for clue in bed.dance.clues key clue.print.step.tile {
    bearing = game.sketch.bearing_on(clue.print) else continue
    <pencil.Check spot={clue.print.step.tile} is_good={bearing is :explains(_)}/>
  }
  if bed.examined_clue is some(clue) {
    <g class.glance={line is not none}>
      <pencil.Ring key={clue.print.step.tile} spot={clue.print.step.tile}/>
    </g>
  }
  for clue in @circled key clue.print.step.tile { <pencil.Ring spot={clue.print.step.tile}/> }
  for spot in line?.gaps else [] key spot { <pencil.Gap spot={spot}/> }
}

view Plaster(shaded: List<Tile>) {
  for spot in floor.tiles() key spot {
    <rect
      class="panel"
      class.bare={shaded.has(spot)}
      transform={grid.at(spot)}
      x="-49"
      y="-49"
      width="98"
      height="98"
      rx="7"
    />
  }
}

view Prints(dance: dance) {
  live taught = dance.clues.first_items(dance.replay.beat).list()

  for part in 0..game.seen.shoes.size {
    <ink.Trail steps={@taught.filter(it => it.part == part).map(it => it.print.step)}/>
  }
  for clue in @taught key clue.print.step.tile {
    <ink.BluePrint step={clue.print.step} number={clue.number} label={step_label(game.seen, clue)}/>
  }
  for clue in dance.repeated key clue.print.step.tile {
    <ink.PinkPrint
      print={clue.print}
      number={clue.number}
      tread={game.seen.shoes[clue.part].tread}
    />
  }
}

// Shows the cat's haunts, and which of them this thump would send it to.
view Aiming(aim: aim) {
  live refuge = aim.spot.map(spot => game.case.lesson.refuge(spot))

  for spot in game.case.lesson.haunts key spot {
    <ink.Paw spot={spot} is_chosen={spot == @refuge}/>
  }
  if aim.spot is some(spot) {
    <g class="broom" transform="{grid.at(spot)} rotate(-24)">
      <path class="handle" d="M-5 50h10V215q-5 6-10 0z"/>
      <path class="bristles" d="M-29-14Q0-22 29-14L13 44H-13zM-15-16L-7 30M0-17V30M15-16L7 30"/>
      <path class="binding" d="M-15 38h30l-4 16h-22z"/>
    </g>
  }
}
