import ../rules/floor { Tile }

// A see-through button that lies over one tile of a drawing.
pub view TileButton(spot: Tile, label: Str, ...button) {
  <button
    type="button"
    class="tile"
    aria-label={label}
    style.left="{100.0 * F64(spot.column) / F64(floor.columns)}%"
    style.top="{100.0 * F64(spot.row) / F64(floor.rows)}%"
    style.width="{100.0 / F64(floor.columns)}%"
    style.height="{100.0 / F64(floor.rows)}%"
    ...
  ></button>
}
