// The drawing of the ceiling.
import ../art/grid
import ../art/ink
import ../rules/evidence { Evidence }
import ../rules/floor { Tile }
import ../words/prints { step_label }

pub view Ceiling(seen: Evidence, creaks: List<Tile>, cat: Tile) {
  <div class="ceiling sheet">
    <svg viewBox={grid.view_box} aria-hidden="true">
      <Plaster/>
      for spot in creaks key spot { <ink.Creak spot={spot}/> }
      <Dance seen={seen}/>
      <ink.Cat spot={cat}/>
    </svg>
  </div>
}

view Plaster() {
  for spot in floor.tiles() key spot {
    <rect class="panel" transform={grid.at(spot)} x="-49" y="-49" width="98" height="98" rx="7"/>
  }
}

view Dance(seen: Evidence) {
  for part in 0..seen.shoes.size {
    <ink.Trail steps={seen.clues.filter(it => it.part == part).map(it => it.print.step)}/>
  }
  for index, clue in seen.clues key index {
    <ink.BluePrint step={clue.print.step} number={clue.number} label={step_label(seen, clue)}/>
  }
  for index, clue in seen.clues key index {
    <ink.PinkPrint print={clue.print} number={clue.number} tread={seen.shoes[clue.part].tread}/>
  }
}
