import ./floor { tile }
import ./furniture { place }
import ./samples { past_the_piano }

test "a piece is drawn only once, and never on top of another" {
  var sketch = Sketch()
  expect sketch.draw(place(:piano, tile(0, 0))) is none
  expect sketch.draw(place(:sofa, tile(4, 4))) is none
  expect sketch.draw(place(:piano, tile(7, 0))) is none
  expect sketch.draw(place(:trunk, tile(6, 4))) == :sofa
  expect sketch.pieces == [place(:sofa, tile(4, 4)), place(:piano, tile(7, 0))]
  sketch.rub_out(:sofa)
  expect sketch.draw(place(:trunk, tile(6, 4))) is none
  sketch.rub_out(:piano)
  expect sketch.pieces == [place(:trunk, tile(6, 4))]
}

test "a piano that's one tile out explains one swerve, and contradicts a straight step" {
  var sketch = Sketch()
  expect sketch.draw(place(:piano, tile(3, 0))) is none
  bearings = past_the_piano(:admiral).evidence(none).clues.map(it => sketch.bearing_on(it.print))
  expect bearings[1] is none and bearings[4] is none
  expect bearings[2] == :explains(:piano) and bearings[3] == :contradicts(:piano)
}
