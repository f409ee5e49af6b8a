// Makes up cases. This only proposes lessons, and `Case.check` decides which are fair.
import random { Rng }
import ./cases { Case, is_settled }
import ./deduction { findings }
import ./floor { Heading, Side, Step, Tile }
import ./footprints { Room }
import ./furniture { Piece, Placed }
import ./habits { Resident, Tread }
import ./lessons { Lesson, Part, trodden }

const solo_steps = 15
const duet_steps = 10
const haunt_count = 3

// The last `borrowers` of the pupils wear borrowed shoes.
data Recipe { pupils: List<Resident>, borrowers: Int = 0, pieces: List<Piece> }

// The same seed always gives the same case.
pub fn compose(seed: Int) -> Case {
  var rng = random.new(seed)
  loop {
    recipe = any_recipe(edit rng)
    if attempt(edit rng, recipe) is some(case) and turns_on_furniture(case) { return case }
  }
}

fn any_recipe(edit rng: Rng) -> Recipe {
  pupils = rng.sample(Resident.all, rng.between(1, 2))
  borrowers = rng.between(0, pupils.size)
  Recipe { pupils, borrowers, pieces: Piece.all.first_items(rng.between(2, 3)).list() }
}

// A case is dull unless it takes the furniture to clear somebody.
fn turns_on_furniture(case: Case) -> Bool {
  findings(case.evidence(none)).any(it => it.objection is some(:no_room(_)))
}

fn attempt(edit rng: Rng, recipe: Recipe) -> Case? {
  parts = try choreograph(edit rng, recipe)
  sidelines = beside(parts)
  layout = try furnish(edit rng, recipe.pieces, parts)
  creaks = rng.sample(trodden(parts), 2)
  room = Room { furniture: layout, creaks, cat: try rng.choice(sidelines) }

  var lesson = Lesson { room, parts, haunts: [] }
  lesson.haunts = try choose_haunts(edit rng, lesson)
  if not lesson.has_reachable_haunts() { return none }
  Case.check(lesson)
}

fn choreograph(edit rng: Rng, recipe: Recipe) -> List<Part>? {
  length = if recipe.pupils.size == 1 { solo_steps } else { duet_steps }
  var parts = List<Part>()
  for index, pupil in recipe.pupils {
    steps = try wander(edit rng, length, trodden(parts))
    borrows = index >= recipe.pupils.size - recipe.borrowers
    borrowed = if borrows { rng.choice(Tread.all.filter(it => it != pupil.tread)) } else { none }
    parts.push(Part { pupil, steps, borrowed })
  }

  parts
}

// Makes a phrase of short straight runs, and gives up if it meets a wall or a used tile.
fn wander(edit rng: Rng, length: Int, taken: [Tile]) -> List<Step>? {
  start = try rng.choice(floor.tiles().filter(it => not taken.has(it)))
  var heading = try rng.choice(Heading.all)
  var here = start, used = taken + [start], moves = List<Heading>()
  while moves.size < length - 1 {
    for _ in 0..min(rng.between(2, 5), length - 1 - moves.size) {
      here = here.next(heading)
      if not here.is_in_room() or used.has(here) { return none }
      used.push(here)
      moves.push(heading)
    }

    heading = floor.turned(heading, try rng.choice(Side.all))
  }

  floor.phrase(start, moves)
}

// The free tiles that a dancer passes on one hand or the other.
fn beside(parts: [Part]) -> List<Tile> {
  steps = parts.flat_map(part => part.steps)
  passed = steps.map(step => step.beside(:left)) + steps.map(step => step.beside(:right))
  used = trodden(parts)
  floor.tiles().filter(spot => passed.has(spot) and not used.has(spot))
}

// Each piece stands where it makes somebody swerve.
fn furnish(edit rng: Rng, pieces: [Piece], parts: [Part]) -> List<Placed>? {
  (used, sidelines) = (trodden(parts), beside(parts))
  var layout = List<Placed>()
  for piece in pieces {
    var options = furniture.placements(piece)
    options.retain(it => it.is_clear_of(layout) and not used.any(spot => it.covers(spot)))
    options.retain(it => sidelines.any(spot => it.covers(spot)))
    layout.push(try rng.choice(options))
  }

  layout
}

fn choose_haunts(edit rng: Rng, lesson: Lesson) -> List<Tile>? {
  var candidates = beside(lesson.parts).filter(it => it != lesson.room.cat)
  rng.shuffle(edit candidates)
  var haunts = List<Tile>()
  for spot in candidates {
    is_apart = haunts.all(other => other.squared_distance(spot) > 4)
    if is_apart and is_settled(lesson, spot) { haunts.push(spot) }
    if haunts.size == haunt_count { return haunts }
  }

  none
}
