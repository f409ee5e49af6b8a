// Where tiles are in a drawing.
import ../rules/floor { Tile }

pub const size = 100
pub const view_box = "0 0 {floor.columns * size} {floor.rows * size}"

pub fn middle(spot: Tile) -> Text {
  "{spot.column * size + size / 2} {spot.row * size + size / 2}"
}

pub fn at(spot: Tile) -> Text { "translate({middle(spot)})" }
