// The dangers on a chart, and whether a track or a route runs into one.
import ./geometry { Outline, Point, Segment, Share }
import ./navigation { Stretch }
import ./vector { Vector }

pub type Danger = shore | rocks | wreck | uncharted
pub data Hazard { danger: Danger, name: Text, outline: Outline }

// Where a track first touches a hazard, and how many minutes into the passage that is.
pub data Strike { hazard: Hazard, position: Point, minute: F64 }

// Where a plotted route first touches a hazard, and the index of the leg that it's on.
pub data Crossing { hazard: Hazard, position: Point, leg: Int }

// The path doesn't start inside a hazard, and no point of it is on the outline of one.
pub spec fn is_clear(path: Segment, hazards: [Hazard]) -> Bool {
  every hazard in hazards {
    geometry.never_crosses(path, hazard.outline) and not hazard.outline.encloses(path.from)
  }
}

pub spec fn stays_outside(path: Segment, hazards: [Hazard]) -> Bool {
  every hazard in hazards {
    every point: Point {
      if geometry.lies_on(point, path) { not hazard.outline.encloses(point) }
    }
  }
}

pub proof fn clear_path_stays_outside(path: Segment, hazards: [Hazard]) {
  about stays_outside
  claim if is_clear(path, hazards) { stays_outside(path, hazards) }

  if is_clear(path, hazards) {
    prove every hazard in hazards {
      every point: Point {
        if geometry.lies_on(point, path) { not hazard.outline.encloses(point) }
      }
    } by {
      geometry.only_the_outline_leads_in_or_out(hazard.outline, path)
    }
  }
}

// The path touches this charted hazard at this share of the way, and none any sooner.
pub spec fn is_first_contact(
  path: Segment,
  hazards: [Hazard],
  named: Hazard,
  share: Share,
) -> Bool {
  hazards.has(named)
    and geometry.touches_at(path, named.outline, share)
    and every hazard in hazards { geometry.is_clear_until(path, hazard.outline, share) }
}

pub spec fn is_placed_at(position: Point, path: Segment, share: Share) -> Bool {
  (from, to, part) = (path.from, path.to, F64(share.along) / F64(share.whole))
  x = F64(from.x) + (F64(to.x) - F64(from.x)) * part
  y = F64(from.y) + (F64(to.y) - F64(from.y)) * part
  geometry.is_rounded_from(position, Vector { x, y })
}

// The strike has the hazard, the place and the minute at which the track first touches anything.
pub spec fn is_first_strike(strike: Strike, track: [Stretch], hazards: [Hazard]) -> Bool {
  any leg: Int, share: Share { is_strike_at(strike, track, hazards, leg, share) }
}

pub spec fn is_strike_at(
  strike: Strike,
  track: [Stretch],
  hazards: [Hazard],
  leg: Int,
  share: Share,
) -> Bool {
  0 <= leg < track.size
    and (every earlier in 0..leg { is_clear(track[earlier].path, hazards) })
    and is_first_contact(track[leg].path, hazards, strike.hazard, share)
    and is_placed_at(strike.position, track[leg].path, share)
    and any elapsed: Int {
      elapsed == track[..leg].sum(it => it.minutes)
        and is_timed_at(strike.minute, elapsed, track[leg], share)
    }
}

pub spec fn is_timed_at(minute: F64, elapsed: Int, stretch: Stretch, share: Share) -> Bool {
  identical(minute, F64(elapsed) + F64(share.along) / F64(share.whole) * F64(stretch.minutes))
}

// The crossing has the hazard, the leg and the place at which the route first touches anything.
pub spec fn is_first_crossing(crossing: Crossing, route: [Segment], hazards: [Hazard]) -> Bool {
  0 <= crossing.leg < route.size
    and (every earlier in 0..crossing.leg { is_clear(route[earlier], hazards) })
    and any share: Share {
      is_first_contact(route[crossing.leg], hazards, crossing.hazard, share)
        and is_placed_at(crossing.position, route[crossing.leg], share)
    }
}

pub fn first_strike(track: [Stretch], hazards: [Hazard]) -> Strike? {
  claim (result is none) == every stretch in track { is_clear(stretch.path, hazards) }
  claim if result is some(strike) { is_first_strike(strike, track, hazards) }

  var elapsed = 0
  for leg, stretch in track {
    invariant elapsed == track[..leg].sum(it => it.minutes)
    invariant every earlier in 0..leg { is_clear(track[earlier].path, hazards) }

    if first_contact(stretch.path, hazards) is some((index, share)) {
      return Strike {
        hazard: hazards[index],
        position: place_along(stretch.path, share),
        minute: F64(elapsed) + share.fraction() * F64(stretch.minutes),
      }
    }

    elapsed += stretch.minutes
  }

  none
}

pub fn first_crossing(route: [Segment], hazards: [Hazard]) -> Crossing? {
  claim (result is none) == every path in route { is_clear(path, hazards) }
  claim if result is some(crossing) { is_first_crossing(crossing, route, hazards) }

  for leg, path in route {
    if first_contact(path, hazards) is some((index, share)) {
      return Crossing { hazard: hazards[index], position: place_along(path, share), leg }
    }
  }

  none
}

fn place_along(path: Segment, share: Share) -> Point {
  claim is_placed_at(result, path, share)

  Point.nearest(path.line().at(share.fraction()))
}

// The index of the first hazard along the path, and the share of the way that it lies at.
fn first_contact(path: Segment, hazards: [Hazard]) -> (Int, Share)? {
  claim (result is none) == is_clear(path, hazards)
  claim if result is some((index, share)) {
    0 <= index < hazards.size and is_first_contact(path, hazards, hazards[index], share)
  }

  var first: (Int, Share)? = none
  for index, hazard in hazards {
    invariant (first is none) == is_clear(path, hazards[..index])
    invariant if first is some((touched, nearest)) {
      0 <= touched < index and geometry.touches_at(path, hazards[touched].outline, nearest)
    }

    invariant if first is some((_, nearest)) {
      every earlier in 0..index {
        geometry.is_clear_until(path, hazards[earlier].outline, nearest)
      }
    }

    share = hazard.outline.first_contact(path) else continue
    if first is some((_, nearest)) and not share.is_before(nearest) { continue }
    first = (index, share)
  }

  first
}

// Whether the path stays at least `room` away from every hazard.
pub fn has_sea_room(path: Segment, hazards: [Hazard], room: F64) -> Bool {
  first_contact(path, hazards) is none
    and hazards.all(hazard => distance_off(path, hazard.outline) >= room)
}

// Two segments that don't meet are closest at an end of one of them.
fn distance_off(path: Segment, outline: Outline) -> F64 {
  line = path.line()
  var least = F64.infinity()
  for index in 0..outline.corners.size {
    edge = outline.edge(index).line()
    least = min(least, line.distance_to(edge.from))
    least = min(least, min(edge.distance_to(line.from), edge.distance_to(line.to)))
  }

  least
}
