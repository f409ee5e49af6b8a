// The furniture upstairs, and the ways that it can be arranged.
import json { Json }
import ./floor { Tile, tile }

pub table Piece | length: Int | depth: Int {
  piano         | 2           | 2
  sofa          | 3           | 1
  trunk         | 2           | 1
}

// `corner` is the top left tile. A piece's length runs across the room, unless it's turned.
pub data Placed { piece: Piece, corner: Tile, is_turned: Bool = false }
pub Placed is Json

pub fn Placed.width(self) -> Int {
  if @is_turned { @piece.depth } else { @piece.length }
}

pub fn Placed.height(self) -> Int {
  if @is_turned { @piece.length } else { @piece.depth }
}

pub fn Placed.covers(self, spot: Tile) -> Bool {
  @corner.column <= spot.column < @corner.column + @width()
    and @corner.row <= spot.row < @corner.row + @height()
}

pub fn Placed.is_in_room(self) -> Bool {
  0 <= @corner.column <= floor.columns - @width() and 0 <= @corner.row <= floor.rows - @height()
}

pub fn Placed.overlaps(self, other: Placed) -> Bool {
  @corner.column < other.corner.column + other.width()
    and other.corner.column < @corner.column + @width()
    and @corner.row < other.corner.row + other.height()
    and other.corner.row < @corner.row + @height()
}

// Puts a piece's corner on `spot`, or as near to that as the walls allow.
pub fn place(piece: Piece, spot: Tile, is_turned: Bool = false) -> Placed {
  claim result.is_in_room() and result.piece == piece
  claim if spot.is_in_room() { result.covers(spot) }

  wanted = Placed { piece, corner: spot, is_turned }
  column = spot.column.clamp(0, floor.columns - wanted.width())
  row = spot.row.clamp(0, floor.rows - wanted.height())
  Placed { ..wanted, corner: tile(column, row) }
}

pub fn is_covered(layout: [Placed], spot: Tile) -> Bool { layout.any(it => it.covers(spot)) }

// Whether `layout` has just these pieces, in order, inside the room and clear of each other.
pub fn is_layout_of(layout: [Placed], pieces: [Piece]) -> Bool {
  first = layout.first() else return pieces.is_empty()
  not pieces.is_empty()
    and first.piece == pieces[0]
    and first.is_in_room()
    and not layout[1..].any(other => first.overlaps(other))
    and is_layout_of(layout[1..], pieces[1..])
}

// Everywhere that a piece could stand in an empty room.
pub fn placements(piece: Piece) -> List<Placed> {
  across = floor.tiles().map(corner => Placed { piece, corner, is_turned: false })
  turned = floor.tiles().map(corner => Placed { piece, corner, is_turned: true })
  (across + turned).filter(it => it.is_in_room())
}

// Every layout of these pieces that uses only the `allowed` placements.
pub fn layouts(pieces: [Piece], allowed: [Placed]) -> List<List<Placed>> {
  if pieces.is_empty() { return [[]] }
  choices = allowed.filter(it => it.piece == pieces[0])
  layouts(pieces[1..], allowed).flat_map(rest => with_one_of(choices, rest))
}

fn with_one_of(choices: [Placed], rest: [Placed]) -> List<List<Placed>> {
  choices.filter(first => not rest.any(other => first.overlaps(other))).map(first => [first] + rest)
}
