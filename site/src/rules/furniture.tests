fn covered(placed: Placed) -> List<Tile> { floor.tiles().filter(it => placed.covers(it)) }

test "a piece covers its own tiles, and is nudged back from the wall" {
  expect covered(place(:piano, tile(8, 5))) == [tile(7, 4), tile(8, 4), tile(7, 5), tile(8, 5)]
  expect covered(place(:sofa, tile(1, 1))) == [tile(1, 1), tile(2, 1), tile(3, 1)]
  expect covered(place(:trunk, tile(8, 0), is_turned: true)) == [tile(8, 0), tile(8, 1)]
}

test "two pieces overlap just when they share a tile" {
  sofa = place(:sofa, tile(3, 2))
  for other in Piece.all.flat_map(piece => placements(piece)) {
    expect sofa.overlaps(other) == covered(sofa).any(it => other.covers(it))
  }
}

// A sofa lies in 7 × 6 places, and stands in 9 × 4.
expect placements(:sofa).size == 78

test "layouts use each piece once, and never stack them" {
  piano = place(:piano, tile(0, 0))
  (clashing, clear) = (place(:trunk, tile(1, 1)), place(:trunk, tile(2, 1)))
  expect layouts([:piano, :trunk], [clashing, piano, clear]) == [[piano, clear]]
  expect is_layout_of([piano, clear], [:piano, :trunk])
  expect not is_layout_of([piano, clashing], [:piano, :trunk])
  expect not is_layout_of([piano], [:piano, :trunk])
  expect layouts([], [piano]).size == 1 and layouts([:sofa], [piano]).is_empty()
}
