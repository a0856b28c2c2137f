// Groups close buildings that run nearly the same way, and gives each group one angle.

import ../format/frame { Angle, angle_count, snapped }
import ../format/tile { turn_between }
import ../geometry/plane { Bounds, dot }
import ./bearings { Bearing, bearing_of, sway }
import ./survey { Survey }

pub data Terraces {
  // One for each building of the map, if it's close to another and has a direction. The members of
  // a terrace all have its angle.
  bearings: List<Bearing?>,

  // The buildings that share a grid, in the order that they're to be fitted.
  on_grids: List<Size>,
}

pub fn find_terraces(survey: Survey) -> Terraces {
  var bearings = List.filled_by(survey.plots.size, index => {
    if survey.is_crowded(index) { bearing_of(survey, index) } else { none }
  })

  var is_taken = List.filled(survey.plots.size, false), on_grids = List<Size>()
  for first in 0..survey.plots.size {
    terrace = terrace_from(first, survey, bearings, edit is_taken) else continue
    for index in terrace.members {
      if edit bearings[index] is some(bearing) {
        bearing.angle = terrace.angle
        bearing.shares_a_grid = terrace.is_worth_squaring
      }
    }

    if terrace.is_worth_squaring { on_grids.extend(terrace.members) }
  }

  Terraces { bearings, on_grids }
}

// Close buildings that run nearly the same way, in the order that they're to be fitted.
data Terrace { members: List<Size>, angle: Angle, is_worth_squaring: Bool }

// The house between two angles takes about three times the bits of a free one on a shared grid. So
// a curved street is only cut into terraces if they have this many members.
const fewest_on_a_curve = 8

// Returns none if the first is already in a terrace, or none of its neighbors runs its way.
fn terrace_from(
  first: Size,
  survey: Survey,
  bearings: [Bearing?],
  edit is_taken: [Bool],
) -> Terrace? {
  start = try bearings[first]?.angle
  if is_taken[first] { return none }
  is_taken[first] = true
  tolerance = F64(survey.tolerance)

  var members: List<Size> = [first], done = 0, total_turn = 0.0
  while done < members.size {
    for neighbor in survey.neighbors[members[done]] {
      if not neighbor.is_close or is_taken[neighbor.index] { continue }
      turn = F64(turn_between(start, bearings[neighbor.index]?.angle else continue))
      box = survey.plots[neighbor.index].walls.bounds
      if sway(box, turn - total_turn / F64(members.size)) <= tolerance {
        is_taken[neighbor.index] = true
        members.push(neighbor.index)
        total_turn += turn
      }
    }

    done += 1
  }

  if members.size == 1 { return none }

  // The angle is a mean, since a small error in it adds up along a row. A crooked house only counts
  // if they all are.
  is_crooked = members.all(index => bearings[index]?.squareness == :crooked)
  turns = members.filter_map(index => {
    bearing = try bearings[index]
    if bearing.squareness is :crooked and not is_crooked { return none }
    (index, F64(turn_between(start, bearing.angle)))
  })

  mean = turns.sum(it => it.1) / F64(turns.size)
  total_sway = turns.first_items(fewest_on_a_curve)
    .sum(((index, turn)) => sway(survey.plots[index].walls.bounds, turn - mean))
  is_straight = total_sway <= tolerance / 4.0 * F64(turns.size)
  Terrace {
    members: from_the_middle(members, survey),
    angle: (start + snapped(mean)).floor_mod(angle_count),
    is_worth_squaring: is_straight or members.size >= fewest_on_a_curve,
  }
}

// A grid is seldom at just the street's angle, so a wall that runs the length of a block strays
// from its grid line. Starting in the middle lets it run twice as far. Each house then comes after
// one that it's joined to, if it can, and so takes the same line.
fn from_the_middle(members: [Size], survey: Survey) -> List<Size> {
  if members.all(index => survey.is_in_a_single_row(index)) { return copy members }
  centers = members.map(index => survey.plots[index].walls.bounds.center())
  middle = Bounds.around(centers).center()
  nearest = centers.find_min_by(it => dot(middle, it, it)) else panic("a terrace has members")
  var ordered = List<Size>(), left = Set.of(members), done = 0
  for first in [members[nearest]] + members {
    if left.swap_remove(first) { ordered.push(first) }
    while done < ordered.size {
      for neighbor in survey.neighbors[ordered[done]] {
        if neighbor.is_joined and left.swap_remove(neighbor.index) { ordered.push(neighbor.index) }
      }

      done += 1
    }
  }

  ordered
}
