// The marks that you make on a print.
import ../rules/floor { Tile }
import ./grid

pub view Ring(spot: Tile) {
  <path
    class="ring"
    transform={grid.at(spot)}
    pathLength="1"
    d="M14-46C-46-53-53-50-51-2S-44 51 2 50S52 40 50-4S40-52-14-51"
  />
}

// A tick or a cross, in the corner of a tile.
pub view Check(spot: Tile, is_good: Bool) {
  <g class={if is_good { "tick" } else { "cross" }} transform={grid.at(spot)}>
    <circle cx="34" cy="-34" r="13"/>
    <path d={if is_good { "M27-34l5 6l9-12" } else { "M29-39l10 10M39-39l-10 10" }}/>
  </g>
}

// A tile that would have to hold furniture.
pub view Gap(spot: Tile) {
  <g class="gap" transform={grid.at(spot)}>
    <rect x="-42" y="-42" width="84" height="84" rx="8"/>
    <text x="24" y="35">"?"</text>
  </g>
}
