// The grid of tiles that the dance floor, your ceiling and the stairwell all share.
import json { Json }

pub const columns = 9
pub const rows = 6

// The walls are a ring of tiles just outside the room, and there's nothing beyond them.
pub type Column = Int where -1 <= it <= columns
pub type Row = Int where -1 <= it <= rows

pub data Tile { column: Column, row: Row }
pub Tile is Json

pub fn tile(column: Column, row: Row) -> Tile { Tile { column, row } }

// Every tile in the room, in reading order.
pub fn tiles() -> List<Tile> {
  claim every spot: Tile {
    if spot.is_in_room() { result.get(spot.row * columns + spot.column) == spot }
  }

  List.filled_by(columns * rows, index => tile(index % columns, index / columns))
}

pub fn Tile.is_in_room(self) -> Bool { 0 <= @column < columns and 0 <= @row < rows }

pub fn Tile.next(self, heading: Heading) -> Tile {
  tile((@column + heading.across).clamp(-1, columns), (@row + heading.down).clamp(-1, rows))
}

pub fn Tile.squared_distance(self, other: Tile) -> Int {
  claim result == (@column - other.column).pow(2) + (@row - other.row).pow(2)

  (across, down) = (@column - other.column, @row - other.row)
  across * across + down * down
}

// A dancer's own left or right.
pub type Side = left | right

pub fn Side.other(self) -> Side {
  if self == :left { :right } else { :left }
}

pub table Heading | letter: Char | across: Int | down: Int | degrees: Int {
  north           | 'N'          | 0           | -1        | 0
  east            | 'E'          | 1           | 0         | 90
  south           | 'S'          | 0           | 1         | 180
  west            | 'W'          | -1          | 0         | 270
}

pub table turned(heading: Heading, side: Side) -> Heading {
  :north | :left  => :west
  :north | :right => :east
  :east  | :left  => :north
  :east  | :right => :south
  :south | :left  => :east
  :south | :right => :west
  :west  | :left  => :south
  :west  | :right => :north
}

// `turn` is set on the first step in a new direction.
pub data Step { tile: Tile, heading: Heading, turn: Side? = none }

pub fn Step.beside(self, side: Side) -> Tile {
  claim if @tile.is_in_room() {
    (result.column - @tile.column, result.row - @tile.row) == toward_hand(@heading, side)
  }

  @tile.next(turned(@heading, side))
}

// How far across and down the ceiling it is to the tile at a dancer's hand.
spec fn toward_hand(heading: Heading, side: Side) -> (Int, Int) {
  match (heading, side) {
    (:north, :left) | (:south, :right) => (-1, 0)
    (:north, :right) | (:south, :left) => (1, 0)
    (:east, :left) | (:west, :right) => (0, -1)
    (:east, :right) | (:west, :left) => (0, 1)
  }
}

// A step is marked as a turn just when it heads toward a hand of the step before it.
pub spec fn has_true_turns(steps: [Step]) -> Bool {
  every index, step in steps {
    every side: Side {
      (step.turn == side)
        == (index > 0
          and (step.heading.across, step.heading.down)
            == toward_hand(steps[index - 1].heading, side))
    }
  }
}

// A phrase begins on `start`, facing the way that it's about to go, and has a further step for each
// move.
pub fn phrase(start: Tile, moves: [Heading]) -> List<Step> {
  claim result.size == moves.size + 1 and has_true_turns(result)

  var last = Step { tile: start, heading: moves.first() else :north }
  var steps: List<Step> = [last]
  for heading in moves {
    invariant has_true_turns(steps) and steps.last() == last

    turn = Side.all.first_where(side => turned(last.heading, side) == heading)
    last = Step { tile: last.tile.next(heading), heading, turn }
    steps.push(last)
  }

  steps
}

pub fn is_phrase(steps: [Step]) -> Bool {
  claim if result { not steps.is_empty() and has_true_turns(steps) }

  first = steps.first() else return false
  steps == phrase(first.tile, steps[1..].map(step => step.heading))
}

// Reads moves that are written in the source as compass letters, such as "EENW".
pub fn compass(letters: Str) -> List<Heading> {
  var moves = List<Heading>()
  for letter in letters.chars {
    moves.push(
      Heading.all.first_where(it => it.letter == letter) else panic("not a compass letter")
    )
  }

  moves
}
