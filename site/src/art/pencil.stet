// The marks that you make on a print.
import ../rules/floor { Tile }
import ./grid

pub view Ring(spot: Tile) {
  <path
    class="ring"
    transform={grid.at(spot)}
    pathLength="1"
    d="M22-46C-30-62-56-24-51 10S-10 58 20 49S60-4 44-30S-6-54-22-44"
  />
}
