// The furniture upstairs, and the ways that it can be arranged.
import json { Json }
import ./floor { Tile, tile }

pub table Piece | length: Int | depth: Int {
  piano         | 2           | 2
  sofa          | 3           | 1
  trunk         | 2           | 1
}

// `corner` is the top left tile. A piece's length runs across the room, unless it's turned.
pub data Placed { piece: Piece, corner: Tile, is_turned: Bool = false }
pub Placed is Json

pub fn Placed.width(self) -> Int {
  if @is_turned { @piece.depth } else { @piece.length }
}

pub fn Placed.height(self) -> Int {
  if @is_turned { @piece.length } else { @piece.depth }
}

pub fn Placed.covers(self, spot: Tile) -> Bool {
  @corner.column <= spot.column < @corner.column + @width()
    and @corner.row <= spot.row < @corner.row + @height()
}

pub fn Placed.is_in_room(self) -> Bool {
  0 <= @corner.column <= floor.columns - @width() and 0 <= @corner.row <= floor.rows - @height()
}

pub fn Placed.overlaps(self, other: Placed) -> Bool {
  claim result == any spot: Tile { @covers(spot) and other.covers(spot) }

  spec corner = tile(max(@corner.column, other.corner.column), max(@corner.row, other.corner.row))
  prove if @covers(corner) and other.covers(corner) {
    any spot: Tile { @covers(spot) and other.covers(spot) }
  }

  @corner.column < other.corner.column + other.width()
    and other.corner.column < @corner.column + @width()
    and @corner.row < other.corner.row + other.height()
    and other.corner.row < @corner.row + @height()
}

pub fn Placed.is_clear_of(self, others: [Placed]) -> Bool { not others.any(it => @overlaps(it)) }

// Puts a piece's corner on `spot`, or as near to that as the walls allow.
pub fn place(piece: Piece, spot: Tile, is_turned: Bool = false) -> Placed {
  claim result.is_in_room() and result.piece == piece
  claim if spot.is_in_room() { result.covers(spot) }

  wanted = Placed { piece, corner: spot, is_turned }
  column = spot.column.clamp(0, floor.columns - wanted.width())
  row = spot.row.clamp(0, floor.rows - wanted.height())
  Placed { ..wanted, corner: tile(column, row) }
}

pub fn is_covered(layout: [Placed], spot: Tile) -> Bool { layout.any(it => it.covers(spot)) }

// Whether `layout` has just these pieces, in order, inside the room and clear of each other.
pub fn is_layout_of(layout: [Placed], pieces: [Piece]) -> Bool {
  first = layout.first() else return pieces.is_empty()
  not pieces.is_empty()
    and first.piece == pieces[0]
    and first.is_in_room()
    and first.is_clear_of(layout[1..])
    and is_layout_of(layout[1..], pieces[1..])
}

// Everywhere that a piece could stand in an empty room.
pub fn placements(piece: Piece) -> List<Placed> {
  claim every placed: Placed {
    result.has(placed) == (placed.piece == piece and placed.is_in_room())
  }

  across = floor.tiles().map(corner => Placed { piece, corner, is_turned: false })
  turned = floor.tiles().map(corner => Placed { piece, corner, is_turned: true })
  (across + turned).filter(it => it.is_in_room())
}

// Every layout of these pieces that uses only the `allowed` placements.
pub fn layouts(pieces: [Piece], allowed: [Placed]) -> List<List<Placed>> {
  if pieces.is_empty() { return [[]] }
  with_one_more(layouts(pieces[1..], allowed), pieces[0], allowed)
}

fn with_one_more(smaller: [List<Placed>], piece: Piece, allowed: [Placed]) -> List<List<Placed>> {
  claim every rest in smaller {
    every first in allowed {
      if first.piece == piece and first.is_clear_of(rest) {
        any layout in result { layout == [first] + rest }
      }
    }
  }

  claim every layout in result {
    layout.size > 0
      and allowed.has(layout[0])
      and layout[0].piece == piece
      and layout[0].is_clear_of(layout[1..])
      and any rest in smaller { rest == layout[1..] }
  }

  var found = List<List<Placed>>()
  for rest in smaller {
    for first in allowed {
      if first.piece == piece and first.is_clear_of(rest) { found.push([first] + rest) }
    }
  }

  found
}

// The search misses nothing.
pub proof fn is_found(layout: [Placed], pieces: [Piece], allowed: [Placed]) {
  require is_layout_of(layout, pieces)
  require every placed in layout { allowed.has(placed) }
  claim any found in layouts(pieces, allowed) { found == layout }

  if not layout.is_empty() { is_found(layout[1..], pieces[1..], allowed) }
}

// And it finds nothing else.
pub proof fn is_genuine(layout: [Placed], pieces: [Piece], allowed: [Placed]) {
  require any found in layouts(pieces, allowed) { found == layout }
  require every placed in allowed { placed.is_in_room() }
  claim is_layout_of(layout, pieces) and every placed in layout { allowed.has(placed) }

  if not pieces.is_empty() { is_genuine(layout[1..], pieces[1..], allowed) }
}

pub proof fn holds_its_pieces(layout: [Placed], pieces: [Piece]) {
  require is_layout_of(layout, pieces)
  claim every placed in layout { placed.is_in_room() and pieces.has(placed.piece) }

  if not layout.is_empty() { holds_its_pieces(layout[1..], pieces[1..]) }
}
