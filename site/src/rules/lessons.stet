// What really happens upstairs, and the evidence that it leaves.
import ./evidence { Clue, Evidence, Round, Shoes }
import ./floor { Step, Tile }
import ./footprints { Room, is_print_of }
import ./furniture { Piece, Placed, is_covered, is_layout_of }
import ./habits { Resident, Tread }

pub data Part { pupil: Resident, steps: List<Step>, borrowed: Tread? = none }

fn Part.shoes(self) -> Shoes {
  Shoes { tread: @borrowed else @pupil.tread, is_borrowed: @borrowed is not none }
}

// `haunts` are the places that the cat may run to.
pub data Lesson { room: Room, parts: List<Part>, haunts: List<Tile> }

pub fn Lesson.pupils(self) -> List<Resident> { @parts.map(part => part.pupil) }

pub fn Lesson.pieces(self) -> List<Piece> { @room.furniture.map(placed => placed.piece) }

pub fn trodden(parts: [Part]) -> List<Tile> {
  parts.flat_map(part => part.steps.map(step => step.tile))
}

// Whether this could really happen, and would leave at most one print on each tile.
pub fn Lesson.is_danceable(self) -> Bool {
  used = trodden(@parts) + [@room.cat] + @haunts
  is_layout_of(@room.furniture, @pieces())
    and (@parts.size == 1 or (@parts.size == 2 and @parts[0].pupil != @parts[1].pupil))
    and @parts.all(part => part.borrowed != part.pupil.tread)
    and @parts.all(part => part.steps.all(step => not is_covered(@room.furniture, step.tile)))
    and used.all(spot => spot.is_in_room())
    and Set.of(used).size == used.size
}

// The cat runs to the haunt that's farthest from the thump.
pub fn Lesson.refuge(self, broom: Tile) -> Tile {
  claim @haunts.is_empty() or @haunts.has(result)
  claim every haunt in @haunts {
    haunt.squared_distance(broom) <= result.squared_distance(broom)
  }

  @haunts.max_by(haunt => haunt.squared_distance(broom)) else @room.cat
}

// Whether a well-aimed broom can send the cat to whichever haunt you like.
pub fn Lesson.has_reachable_haunts(self) -> Bool {
  @haunts.all(haunt => floor.tiles().any(broom => @refuge(broom) == haunt))
}

// `refuge` is where the cat has run to, if the broom has been used.
pub fn Lesson.evidence(self, refuge: Tile?) -> Evidence {
  claim every clue in result.clues { is_left_by(clue, @parts, @room.furniture) }
  claim result.pieces == @pieces() and result.shoes.size == @parts.size
  claim every part in 0..@parts.size { result.shoes[part] == @parts[part].shoes() }

  var clues = dance(@parts, @room, :before_broom)
  if refuge is some(cat) { clues += dance(@parts, Room { ..@room, cat }, :after_broom) }

  Evidence { pieces: @pieces(), shoes: @parts.map(part => part.shoes()), clues }
}

spec fn is_left_by(clue: Clue, parts: [Part], layout: [Placed]) -> Bool {
  0 <= clue.part < parts.size
    and parts[clue.part].steps.has(clue.print.step)
    and is_print_of(clue.print, parts[clue.part].pupil, layout)
}

fn dance(parts: [Part], room: Room, round: Round) -> List<Clue> {
  claim every clue in result { is_left_by(clue, parts, room.furniture) }

  var clues = List<Clue>()
  for part, dancer in parts {
    for index, step in dancer.steps {
      print = room.footprint(dancer.pupil, step)
      clues.push(Clue { round, part, number: index + 1, print })
    }
  }

  clues
}
