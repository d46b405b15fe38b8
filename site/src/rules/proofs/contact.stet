// Why the share at which a path is said to meet an edge is the first at which it does.
part of geometry

pub proof fn missing_until_later_is_missing_until_sooner(
  path: Segment,
  edge: Segment,
  sooner: Share,
  later: Share,
) {
  about misses_until(path, edge, sooner), misses_until(path, edge, later)
  claim if misses_until(path, edge, later) and sooner.is_before(later) {
    misses_until(path, edge, sooner)
  }
}

proof fn cut_is_only_meeting(path: Segment, edge: Segment, share: Share) {
  spec (near, far) = (side(edge, path.from), side(edge, path.to))

  require not is_to_one_side(path, edge)
  require (share.along == near and share.whole == near - far)
    or (share.along == -near and share.whole == far - near)

  claim reaches(path, edge, share) and misses_until(path, edge, share)

  on_edge = -side(path, edge.from)

  // The cuts of the path and of the edge are as far east.
  prove blend(path.from.x, path.to.x, near, near - far)
    == blend(edge.from.x, edge.to.x, on_edge, near - far)

  // They're as far south too, so they're the same point.
  prove blend(path.from.y, path.to.y, near, near - far)
    == blend(edge.from.y, edge.to.y, on_edge, near - far)
  prove coincide(path, edge, share.along, if near > far { on_edge } else { -on_edge }, share.whole)

  prove every along: Int, along_edge: Int, whole: Int {
    if coincide(path, edge, along, along_edge, whole) { share.along * whole <= along * share.whole }
  } by {
    common_point_is_on_neither_side(edge, path, along_edge, along, whole)
  }
}

proof fn nearer_end_is_first_meeting(path: Segment, edge: Segment, share: Share) {
  require not are_apart(path, edge) and side(edge, path.from) == side(edge, path.to)
  require not spans(edge, path.from) and share.whole == extent(path)
  require share.along == min(progress(path, edge.from), progress(path, edge.to))
  claim reaches(path, edge, share) and misses_until(path, edge, share)

  prove path.from.x != path.to.x or edge.from.x == edge.to.x
  prove if path.from.x != path.to.x {
    not (min(edge.from.x, edge.to.x) <= path.from.x <= max(edge.from.x, edge.to.x))
  }

  if share.along == progress(path, edge.from) {
    point_is_on_segment(path, edge.from)

    // They meet at the nearer end of the edge.
    prove coincide(path, edge, share.along, 0, share.whole)
  } else {
    point_is_on_segment(path, edge.to)
    prove coincide(path, edge, share.along, share.whole, share.whole)
  }

  prove every along: Int, on_edge: Int, whole: Int {
    if coincide(path, edge, along, on_edge, whole) { share.along * whole <= along * share.whole }
  } by {
    if path.from.x != path.to.x {
      range_is_entered_by_nearer_end(
        path.from.x, path.to.x, edge.from.x, edge.to.x, along, on_edge, whole,
      )
    } else {
      range_is_entered_by_nearer_end(
        path.from.y, path.to.y, edge.from.y, edge.to.y, along, on_edge, whole,
      )
    }
  }
}

proof fn range_is_entered_by_nearer_end(
  from: Int,
  to: Int,
  a: Int,
  b: Int,
  along: Int,
  within: Int,
  whole: Int,
) {
  require 0 <= along and 0 <= within <= whole and not (min(a, b) <= from <= max(a, b))
  require blend(from, to, along, whole) == blend(a, b, within, whole)
  claim min((a - from).abs(), (b - from).abs()) * whole <= along * (to - from).abs()
}
