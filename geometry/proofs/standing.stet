// Why tests of a few spans of each wall say how two buildings stand.

part of standing

import ../doors { distances_add_up }
import ../exact { Fraction, Position, along, are_within, come_within, is_near, position_of, turn }
import ../party_walls {
  have_party_wall, is_by, is_near_party_wall, is_on_party_wall, is_roofed, overlap, reaches_under,
  stand_as_drawn,
}
import ./closed {
  are_closed, clear_path_has_one_side, clear_way_has_one_side, roof_stays_in_its_box,
  same_spot_is_alike,
}
import ./dividing { divided_walls_keep_out }
import ./meeting { near_segments_have_near_boxes }
import ./pairs { order_is_ignored }
import ./sides { changes_at_the_strip, on_wall_and_path, way_stops_short }

spec fn pass_each_other(a: [Segment], b: [Segment], distance: Int) -> Bool {
  any this in a {
    any other in b { come_within(this, other, distance) }
  }
}

proof fn passing_makes_a_party_wall(a: [Segment], b: [Segment], seam: Int) {
  require seam >= 0

  claim pass_each_other(a, b, seam) == have_party_wall(a, b, seam)

  prove every spot: Position {
    if is_on_party_wall(spot, a, b, seam) { pass_each_other(a, b, seam) }
  } by {
    prove every this in a {
      every other in b {
        come_within(this, other, seam)
          or not ((is_near(spot, this, 0) and is_near(spot, other, seam))
            or (is_near(spot, other, 0) and is_near(spot, this, seam)))
      }
    } by {
      if is_near(spot, other, seam) { on_wall_and_path(this, other, seam, spot) }
      if is_near(spot, this, seam) { on_wall_and_path(other, this, seam, spot) }
      order_is_ignored(this, other, seam)
    }
  }
}

proof fn far_wall_passes_nothing(this: Segment, b: WallSet, distance: Reach) {
  claim every other in b.walls {
    this.bounds().meets(b.bounds.grown(distance)) or not come_within(this, other, distance)
  } by {
    near_segments_have_near_boxes(this, other, distance)
  }
}

// Whether each point of the wall is within the seam of the others, or else out in the open.
spec fn keeps_out(this: Segment, others: [Segment], seam: Int) -> Bool {
  opaque
  every at: Fraction {
    is_by(along(this, at), others, seam) or not is_roofed(along(this, at), others)
  }
}

proof fn far_wall_keeps_out(this: Segment, b: WallSet, seam: Int) {
  require are_closed(b.walls), not this.bounds().meets(b.bounds)

  claim keeps_out(this, b.walls, seam)

  prove every at: Fraction { not is_roofed(along(this, at), b.walls) } by {
    roof_stays_in_its_box(b.walls, b.bounds, along(this, at))
  }
}

proof fn near_walls_decide(a: [Segment], b: WallSet, seam: Int) {
  require are_closed(b.walls)
  require every this in a {
    not this.bounds().meets(b.bounds) or keeps_out(this, b.walls, seam)
  }

  claim not reaches_under(a, b.walls, seam)

  prove every this in a { keeps_out(this, b.walls, seam) } by {
    if not this.bounds().meets(b.bounds) { far_wall_keeps_out(this, b, seam) }
  }

  prove every spot: Position {
    every this in a {
      every at: Fraction {
        if are_within(spot, along(this, at), 0) {
          is_by(spot, b.walls, seam) or not is_roofed(spot, b.walls)
        }
      }
    }
  } by {
    same_spot_is_alike(b.walls, spot, along(this, at), seam)
  }
}

proof fn either_way_keeps_out(this: Segment, others: [Segment], seam: Int) {
  spec backward = Segment { from: this.to, to: this.from }
  claim if keeps_out(backward, others, seam) { keeps_out(this, others, seam) }

  prove every at: Fraction {
    along(this, at) == along(backward, Fraction { part: at.whole - at.part, whole: at.whole })
  }
}

spec fn is_met_only_at_the_end(this: Segment, other: Segment) -> Bool {
  turn(other, this.to) == 0 or not come_within(this, other, 0)
}

proof fn only_the_end_may_be_roofed(this: Segment, others: [Segment], seam: Int) {
  require are_closed(others), every other in others { is_met_only_at_the_end(this, other) }
  require is_by(position_of(this.to), others, seam), not is_roofed(position_of(this.from), others)

  claim keeps_out(this, others, seam)

  prove every at: Fraction {
    is_by(along(this, at), others, seam) or not is_roofed(along(this, at), others)
  } by {
    spot = along(this, at)
    if at.part == at.whole {
      same_spot_is_alike(others, spot, position_of(this.to), seam)
    } else {
      prove every other in others { changes_at_the_strip(other, this.from, spot) } by {
        way_stops_short(other, this, at)
      }

      clear_way_has_one_side(others, this.from, spot)
    }
  }
}

// If no walls come near each other, each wall's first corner says where all of it lies.
proof fn corners_decide(a: [Segment], b: WallSet, seam: Int) {
  require seam >= 0, are_closed(b.walls), not pass_each_other(a, b.walls, seam)

  claim if every this in a {
    not this.bounds().meets(b.bounds) or not is_roofed(position_of(this.from), b.walls)
  } {
    not reaches_under(a, b.walls, seam)
  }

  claim every this in a {
    if is_roofed(position_of(this.from), b.walls) { reaches_under(a, b.walls, seam) }
  } by {
    start = along(this, Fraction { part: 0, whole: 1 })
    prove start == position_of(this.from) and is_by(start, a, 0) and not is_by(start, b.walls, seam)
  }

  prove every this in a {
    is_roofed(position_of(this.from), b.walls) or keeps_out(this, b.walls, seam)
  } by {
    prove every at: Fraction {
      is_roofed(along(this, at), b.walls) == is_roofed(position_of(this.from), b.walls)
    } by {
      clear_path_has_one_side(b.walls, this, seam, along(this, at))
    }
  }

  if every this in a {
    not this.bounds().meets(b.bounds) or not is_roofed(position_of(this.from), b.walls)
  } {
    near_walls_decide(a, b, seam)
  }
}

// A spot is as far from the walls as a line that it was rounded to, less 1.
proof fn rounding_takes_one(spot: Position, line: Segment, walls: [Segment], seam: Int) {
  require seam >= 0, is_near(spot, line, 1)
  require every this in walls { not come_within(line, this, seam + 1) }

  claim not is_by(spot, walls, seam) and is_near(spot, line, seam + 1)

  prove every s: Fraction {
    if are_within(spot, along(line, s), 1) {
      not is_by(spot, walls, seam) and is_near(spot, line, seam + 1)
    }
  } by {
    prove are_within(along(line, s), spot, 1) and are_within(spot, spot, seam)
    distances_add_up(spot, spot, seam, along(line, s), 1)
  }
}

// Whether every point of the span is within `distance` of the walls.
spec fn is_span_by(span: Span, wall: Segment, others: [Segment], distance: Int) -> Bool {
  every at: Fraction { not span.has(at) or is_by(along(wall, at), others, distance) }
}

// Whether a stretch is a part of the party wall, once its ends are rounded.
spec fn follows_party_wall(stretch: Segment, a: [Segment], b: [Segment], seam: Int) -> Bool {
  opaque
  every at: Fraction { is_near_party_wall(along(stretch, at), a, b, seam, 1) }
}

proof fn near_span_is_party_wall(
  span: Span,
  wall: Segment,
  stretch: Segment,
  a: [Segment],
  b: [Segment],
  seam: Int,
) {
  require a.has(wall), is_span_by(span, wall, b, seam), span.is_followed_by(wall, stretch)

  claim follows_party_wall(stretch, a, b, seam) and follows_party_wall(stretch, b, a, seam)

  prove every at: Fraction {
    if span.has(at) {
      is_on_party_wall(along(wall, at), a, b, seam)
        and is_on_party_wall(along(wall, at), b, a, seam)
    }
  }
}

// Whether each point of the wall that's within the seam of the others is in reach of a stretch.
spec fn is_answered(
  this: Segment,
  others: [Segment],
  seam: Int,
  stretches: [Segment],
  reach: Int,
) -> Bool {
  opaque
  every at: Fraction {
    not is_by(along(this, at), others, seam) or is_by(along(this, at), stretches, reach)
  }
}

proof fn far_walls_are_answered(
  a: [Segment],
  b: WallSet,
  seam: Distance,
  stretches: [Segment],
  reach: Int,
) {
  claim every this in a {
    this.bounds().meets(b.bounds.grown(seam)) or is_answered(this, b.walls, seam, stretches, reach)
  } by {
    far_wall_passes_nothing(this, b, seam)
  }
}

proof fn stretches_are_enough(
  drawn_a: [Segment],
  drawn_b: [Segment],
  a: [Segment],
  b: [Segment],
  seam: Int,
  tolerance: Int,
  stretches: [Segment],
) {
  spec reach = tolerance + seam - 1

  require reach >= 0,
    stretches.size > 0,
    not overlap(a, b, seam),
    have_party_wall(drawn_a, drawn_b, seam)
  require every stretch in stretches { follows_party_wall(stretch, a, b, seam) }
  require every this in drawn_a { is_answered(this, drawn_b, seam, stretches, reach) }
  require every this in drawn_b { is_answered(this, drawn_a, seam, stretches, reach) }

  claim stand_as_drawn(drawn_a, drawn_b, a, b, seam, tolerance)

  prove every spot: Position {
    if is_on_party_wall(spot, drawn_a, drawn_b, seam) {
      is_near_party_wall(spot, a, b, seam, tolerance + seam)
    }
  } by {
    answered_spot_is_in_reach(spot, drawn_a, drawn_b, seam, stretches, reach)
    answered_spot_is_in_reach(spot, drawn_b, drawn_a, seam, stretches, reach)
    prove every stretch in stretches {
      if is_near(spot, stretch, reach) { is_near_party_wall(spot, a, b, seam, reach + 1) }
    } by {
      stretch_leads_to_party_wall(spot, stretch, a, b, seam, reach)
    }
  }
}

proof fn answered_spot_is_in_reach(
  spot: Position,
  a: [Segment],
  b: [Segment],
  seam: Int,
  stretches: [Segment],
  reach: Int,
) {
  require every this in a { is_answered(this, b, seam, stretches, reach) }

  claim if is_by(spot, a, 0) and is_by(spot, b, seam) { is_by(spot, stretches, reach) }

  prove every this in a {
    every at: Fraction {
      if are_within(spot, along(this, at), 0) {
        not is_by(spot, b, seam) or is_by(spot, stretches, reach)
      }
    }
  } by {
    same_spot_is_alike(stretches, spot, along(this, at), reach)
  }
}

proof fn stretch_leads_to_party_wall(
  spot: Position,
  stretch: Segment,
  a: [Segment],
  b: [Segment],
  seam: Int,
  reach: Int,
) {
  require reach >= 0, follows_party_wall(stretch, a, b, seam), is_near(spot, stretch, reach)

  claim is_near_party_wall(spot, a, b, seam, reach + 1)

  prove every at: Fraction {
    if are_within(spot, along(stretch, at), reach) {
      is_near_party_wall(spot, a, b, seam, reach + 1)
    }
  } by {
    prove every other: Position {
      if are_within(along(stretch, at), other, 1) { are_within(spot, other, reach + 1) }
    } by {
      distances_add_up(spot, along(stretch, at), reach, other, 1)
    }
  }
}
