// What really happens upstairs, and the evidence that it leaves.
import ./evidence { Clue, Evidence, Round, Shoes }
import ./floor { Step, Tile, is_phrase }
import ./footprints { Room, is_made_in, is_print_of }
import ./furniture { Piece, Placed, is_covered, is_layout_of }
import ./habits { Resident, Tread }

pub data Part { pupil: Resident, steps: List<Step>, borrowed: Tread? = none }

fn Part.shoes(self) -> Shoes {
  Shoes { tread: @borrowed else @pupil.tread, is_borrowed: @borrowed is not none }
}

// `haunts` are the places that the cat may run to.
pub data Lesson { room: Room, parts: List<Part>, haunts: List<Tile> }

pub fn Lesson.pupils(self) -> List<Resident> { @parts.map(part => part.pupil) }

pub fn Lesson.pieces(self) -> List<Piece> { @room.furniture.map(placed => placed.piece) }

pub fn trodden(parts: [Part]) -> List<Tile> {
  parts.flat_map(part => part.steps.map(step => step.tile))
}

// Whether this could really happen, and would leave at most one print on each tile.
pub fn Lesson.is_danceable(self) -> Bool {
  used = trodden(@parts) + [@room.cat] + @haunts
  is_layout_of(@room.furniture, @pieces())
    and (@parts.size == 1 or (@parts.size == 2 and @parts[0].pupil != @parts[1].pupil))
    and Piece.all.all(piece => @pieces().count(it => it == piece) <= 1)
    and @parts.all(part => is_phrase(part.steps) and part.borrowed != part.pupil.tread)
    and @parts.all(part => part.steps.all(step => not is_covered(@room.furniture, step.tile)))
    and used.all(spot => spot.is_in_room())
    and Set.of(used).size == used.size
}

pub proof fn stays_in_room(lesson: Lesson) {
  require lesson.is_danceable()
  claim every part in lesson.parts {
    every step in part.steps { step.tile.is_in_room() }
  }

  prove every spot in trodden(lesson.parts) { spot.is_in_room() }
}

// The cat runs to the haunt that's farthest from the thump.
pub fn Lesson.refuge(self, broom: Tile) -> Tile {
  claim @haunts.is_empty() or @haunts.has(result)
  claim every haunt in @haunts {
    haunt.squared_distance(broom) <= result.squared_distance(broom)
  }

  @haunts.max_by(haunt => haunt.squared_distance(broom)) else @room.cat
}

// Whether a well-aimed broom can send the cat to whichever haunt you like.
pub fn Lesson.has_reachable_haunts(self) -> Bool {
  @haunts.all(haunt => floor.tiles().any(broom => @refuge(broom) == haunt))
}

// `refuge` is where the cat has run to, if the broom has been used.
pub fn Lesson.evidence(self, refuge: Tile?) -> Evidence {
  claim every clue in result.clues { is_left_by(clue, @parts, @room.furniture) }
  claim result.pieces == @pieces() and result.shoes.size == @parts.size
  claim every part in 0..@parts.size { result.shoes[part] == @parts[part].shoes() }
  claim holds_dance(result.clues, :before_broom, @parts, @room)
  claim match refuge {
    some(cat) => holds_dance(result.clues, :after_broom, @parts, Room { ..@room, cat })
    none => every clue in result.clues { clue.round == :before_broom }
  }

  claim is_in_order(result.clues)

  var clues = dance(@parts, @room, :before_broom)
  if refuge is some(cat) { clues += dance(@parts, Room { ..@room, cat }, :after_broom) }

  Evidence { pieces: @pieces(), shoes: @parts.map(part => part.shoes()), clues }
}

spec fn is_left_by(clue: Clue, parts: [Part], layout: [Placed]) -> Bool {
  0 <= clue.part < parts.size
    and parts[clue.part].steps.has(clue.print.step)
    and is_print_of(clue.print, parts[clue.part].pupil, layout)
}

// Whether this round's clues are a print for every step that's danced in this room, and no others.
pub spec fn holds_dance(clues: [Clue], round: Round, parts: [Part], room: Room) -> Bool {
  (every clue in clues {
    if clue.round == round { is_danced_in(clue, parts, room) }
  })
    and every part in 0..parts.size {
      every index in 0..parts[part].steps.size {
        any clue in clues {
          clue.round == round and clue.part == part and clue.number == index + 1
        }
      }
    }
}

// Every step of a lesson that's danceable is in the room.
spec fn is_danced_in(clue: Clue, parts: [Part], room: Room) -> Bool {
  0 <= clue.part < parts.size
    and parts[clue.part].steps.get(clue.number - 1) == clue.print.step
    and if clue.print.step.tile.is_in_room() {
      is_made_in(clue.print, parts[clue.part].pupil, room)
    }
}

// Clues go by round, part and number, so no step has two prints in a round.
pub spec fn is_in_order(clues: [Clue]) -> Bool {
  every later in 0..clues.size {
    every earlier in 0..later { precedes(clues[earlier], clues[later]) }
  }
}

spec fn precedes(one: Clue, other: Clue) -> Bool {
  if one.round != other.round { return one.round == :before_broom }
  one.part < other.part or (one.part == other.part and one.number < other.number)
}

fn dance(parts: [Part], room: Room, round: Round) -> List<Clue> {
  claim every clue in result {
    is_left_by(clue, parts, room.furniture) and clue.round == round
  }

  claim holds_dance(result, round, parts, room)
  claim is_in_order(result)

  var clues = List<Clue>()
  for part, dancer in parts {
    for index, step in dancer.steps {
      print = room.footprint(dancer.pupil, step)
      clues.push(Clue { round, part, number: index + 1, print })
    }
  }

  clues
}
