import ./floor { Side }
import ./furniture { is_covered }

test "the stairs show both of every neighbor's habits" {
  for resident in Resident.all {
    shown = walk(resident).filter_map(print => habit_shown(resident, print))
    expect shown.has(resident.first_habit) and shown.has(resident.second_habit)
  }
}

test "no step on the stairs has two things that could explain a slip" {
  for step in route {
    cues = stairwell.cues(step)
    is_by_trunk = Side.all.any(side => is_covered(stairwell.furniture, step.beside(side)))
    sides = [cues.turn, cues.cat, cues.wall].count(side => side is not none)
    expect sides + [cues.is_creaky, is_by_trunk].count(it => it) <= 1
  }
}

test "no two neighbors take the stairs alike" {
  for one in Resident.all {
    expect Resident.all.count(other => walk(other) == walk(one)) == 1
  }
}
