// The dangers on a chart, and whether a track or a route runs into one.
import ./geometry { Outline, Point, Segment }
import ./navigation { Stretch }

pub type Danger = shore | rocks | wreck | uncharted
pub data Hazard { danger: Danger, name: Text, outline: Outline }

// Where a track first touches a hazard, and how many minutes into the passage that is.
pub data Strike { hazard: Hazard, position: Point, minute: F64 }

// Where a plotted route first touches a hazard, and the index of the leg that it's on.
pub data Crossing { hazard: Hazard, position: Point, leg: Int }

// The path doesn't start inside a hazard, and no point of it is on the outline of one.
pub spec fn is_clear(path: Segment, hazards: [Hazard]) -> Bool {
  every hazard in hazards {
    geometry.never_crosses(path, hazard.outline) and not hazard.outline.encloses(path.from)
  }
}

pub spec fn stays_outside(path: Segment, hazards: [Hazard]) -> Bool {
  every hazard in hazards {
    every point: Point {
      if geometry.lies_on(point, path) { not hazard.outline.encloses(point) }
    }
  }
}

pub proof fn clear_path_stays_outside(path: Segment, hazards: [Hazard]) {
  about stays_outside
  claim if is_clear(path, hazards) { stays_outside(path, hazards) }

  if is_clear(path, hazards) {
    prove every hazard in hazards {
      every point: Point {
        if geometry.lies_on(point, path) { not hazard.outline.encloses(point) }
      }
    } by {
      geometry.only_the_outline_leads_in_or_out(hazard.outline, path)
    }
  }
}

pub fn first_strike(track: [Stretch], hazards: [Hazard]) -> Strike? {
  claim (result is none) == every stretch in track { is_clear(stretch.path, hazards) }

  var elapsed = 0.0
  for stretch in track {
    if first_contact(stretch.path, hazards) is some((index, share)) {
      return Strike {
        hazard: hazards[index],
        position: Point.nearest(stretch.path.line().at(share)),
        minute: elapsed + share * F64(stretch.minutes),
      }
    }

    elapsed += F64(stretch.minutes)
  }

  none
}

pub fn first_crossing(route: [Segment], hazards: [Hazard]) -> Crossing? {
  claim (result is none) == every path in route { is_clear(path, hazards) }

  for leg, path in route {
    if first_contact(path, hazards) is some((index, share)) {
      return Crossing {
        hazard: hazards[index],
        position: Point.nearest(path.line().at(share)),
        leg,
      }
    }
  }

  none
}

// The index of the first hazard along the path, and the share of the way that it lies at.
fn first_contact(path: Segment, hazards: [Hazard]) -> (Int, F64)? {
  claim (result is none) == is_clear(path, hazards)

  var first: (Int, F64)? = none
  for index, hazard in hazards {
    share = hazard.outline.first_contact(path) else continue
    if first is some((_, earlier)) and earlier <= share { continue }
    first = (index, share)
  }

  first
}

// Whether the path stays at least `room` away from every hazard.
pub fn has_sea_room(path: Segment, hazards: [Hazard], room: F64) -> Bool {
  first_contact(path, hazards) is none
    and hazards.all(hazard => distance_off(path, hazard.outline) >= room)
}

// Two segments that don't meet are closest at an end of one of them.
fn distance_off(path: Segment, outline: Outline) -> F64 {
  line = path.line()
  var least = F64.infinity()
  for index in 0..outline.corners.size {
    edge = outline.edge(index).line()
    least = min(least, line.distance_to(edge.from))
    least = min(least, min(edge.distance_to(line.from), edge.distance_to(line.to)))
  }

  least
}
