test "a phrase marks the first step in each new direction as a turn" {
  expect phrase(tile(1, 1), compass("ESEE")) == [
    Step { tile: tile(1, 1), heading: :east },
    Step { tile: tile(2, 1), heading: :east },
    Step { tile: tile(2, 2), heading: :south, turn: :right },
    Step { tile: tile(3, 2), heading: :east, turn: :left },
    Step { tile: tile(4, 2), heading: :east },
  ]
}

test "left and right are the dancer's own" {
  lefts = Heading.all.map(heading => Step { tile: tile(4, 4), heading }.beside(:left))
  rights = Heading.all.map(heading => Step { tile: tile(4, 4), heading }.beside(:right))
  expect lefts == [tile(3, 4), tile(4, 3), tile(5, 4), tile(4, 5)]
  expect rights == [tile(5, 4), tile(4, 5), tile(3, 4), tile(4, 3)]
}

test "the room has 54 different tiles, and ends at its walls" {
  expect Set.of(tiles()).size == 54 and tiles().all(it => it.is_in_room())
  expect not [tile(-1, 0), tile(0, -1), tile(9, 0), tile(0, 6)].any(it => it.is_in_room())
}
