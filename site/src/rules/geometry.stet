// Exact geometry, for deciding whether a track touches a hazard. It uses whole numbers, so that
// no rounding can let a boat slip between two edges of an outline.
import json { Json }
import ./vector { Line, Vector }

part proofs/contact
part proofs/inside

// A thousand miles each way is further than any answer can send the boat.
pub type Coordinate = Int where -1_000_000 <= it <= 1_000_000

// A point has the same units and axes as a Vector.
pub data Point { x: Coordinate, y: Coordinate }
pub Point is Json

pub data Segment { from: Point, to: Point }

pub fn Point.nearest(position: Vector) -> Point {
  claim is_rounded_from(result, position)

  Point { x: coordinate(position.x), y: coordinate(position.y) }
}

// Each way, the point is within half a unit. The rest allows for rounding in the subtraction.
pub spec fn is_rounded_from(point: Point, position: Vector) -> Bool {
  (F64(point.x) - position.x).abs() <= 0.500001 and (F64(point.y) - position.y).abs() <= 0.500001
}

fn coordinate(value: F64) -> Coordinate {
  claim (F64(result) - value).abs() <= 0.500001

  value.round().to_int(-1_000_000, 1_000_000) else panic("a point is far off the chart")
}

pub fn Point.vector(self) -> Vector { Vector { x: F64(@x), y: F64(@y) } }
pub fn Point.moved(self, run: Vector) -> Point { Point.nearest(@vector() + run) }
pub fn Point.run_to(self, other: Point) -> Vector { other.vector() - @vector() }
pub fn Point.distance_to(self, other: Point) -> F64 { @run_to(other).length() }
pub fn Segment.line(self) -> Line { Line { from: @from.vector(), to: @to.vector() } }

// Whether the point `along_a / whole` of the way along `a` is the point `along_b / whole` of the
// way along `b`.
pub spec fn coincide(a: Segment, b: Segment, along_a: Int, along_b: Int, whole: Int) -> Bool {
  whole > 0
    and 0 <= along_a <= whole
    and 0 <= along_b <= whole
    and blend(a.from.x, a.to.x, along_a, whole) == blend(b.from.x, b.to.x, along_b, whole)
    and blend(a.from.y, a.to.y, along_a, whole) == blend(b.from.y, b.to.y, along_b, whole)
}

spec fn blend(from: Int, to: Int, along: Int, whole: Int) -> Int {
  from * (whole - along) + to * along
}

pub spec fn have_no_common_point(a: Segment, b: Segment) -> Bool {
  every along_a: Int, along_b: Int, whole: Int { not coincide(a, b, along_a, along_b, whole) }
}

pub spec fn lies_on(point: Point, path: Segment) -> Bool {
  any along: Int, whole: Int {
    coincide(path, Segment { from: point, to: point }, along, 0, whole)
  }
}

// Touching counts as meeting, even if it's only at an end.
pub fn Segment.meets(self, other: Segment) -> Bool {
  claim result == not have_no_common_point(self, other)

  proof apart_segments_have_no_common_point(self, other)
  proof other_segments_have_a_common_point(self, other)
  not are_apart(self, other)
}

fn are_apart(a: Segment, b: Segment) -> Bool {
  ranges_are_apart(a.from.x, a.to.x, b.from.x, b.to.x)
    or ranges_are_apart(a.from.y, a.to.y, b.from.y, b.to.y)
    or is_to_one_side(a, b)
    or is_to_one_side(b, a)
}

fn ranges_are_apart(a: Coordinate, b: Coordinate, c: Coordinate, d: Coordinate) -> Bool {
  max(a, b) < min(c, d) or max(c, d) < min(a, b)
}

// Whether all of `segment` lies on one side of `line`, however far that's extended.
fn is_to_one_side(line: Segment, segment: Segment) -> Bool {
  (first, second) = (side(line, segment.from), side(line, segment.to))
  (first > 0 and second > 0) or (first < 0 and second < 0)
}

// This is positive to starboard of the line, negative to port, and zero on it.
pub fn side(line: Segment, point: Point) -> Int {
  (line.to.x - line.from.x) * (point.y - line.from.y)
    - (line.to.y - line.from.y) * (point.x - line.from.x)
}

proof fn apart_segments_have_no_common_point(a: Segment, b: Segment) {
  claim if are_apart(a, b) { have_no_common_point(a, b) }

  prove every along_a: Int, along_b: Int, whole: Int {
    if coincide(a, b, along_a, along_b, whole) { not are_apart(a, b) }
  } by {
    common_point_joins(a, b, along_a, along_b, whole)
  }
}

proof fn common_point_joins(a: Segment, b: Segment, along_a: Int, along_b: Int, whole: Int) {
  require coincide(a, b, along_a, along_b, whole)
  claim not are_apart(a, b)

  // The common point is within the range of both segments, each way.
  blend_is_between(a.from.x, a.to.x, along_a, whole)
  blend_is_between(a.from.y, a.to.y, along_a, whole)
  blend_is_between(b.from.x, b.to.x, along_b, whole)
  blend_is_between(b.from.y, b.to.y, along_b, whole)

  // It's on both lines, so neither segment lies wholly to one side of the other.
  common_point_is_on_neither_side(a, b, along_a, along_b, whole)
  common_point_is_on_neither_side(b, a, along_b, along_a, whole)
}

proof fn blend_is_between(from: Int, to: Int, along: Int, whole: Int) {
  require 0 <= along <= whole
  claim min(from, to) * whole <= blend(from, to, along, whole) <= max(from, to) * whole
}

// The side of a point of `b` is a blend of the sides of its ends, and on `a` that comes to zero.
proof fn common_point_is_on_neither_side(
  a: Segment,
  b: Segment,
  along_a: Int,
  along_b: Int,
  whole: Int,
) {
  require coincide(a, b, along_a, along_b, whole)
  claim blend(side(a, b.from), side(a, b.to), along_b, whole) == 0
  claim not is_to_one_side(a, b)
}

proof fn other_segments_have_a_common_point(a: Segment, b: Segment) {
  claim are_apart(a, b) or not have_no_common_point(a, b)

  if not are_apart(a, b) {
    if side(b, a.from) != side(b, a.to) {
      slanted_segments_cross(a, b)
    } else {
      // They lie along one line, so an end of one is on the other.
      if spans(a, b.from) {
        point_is_on_segment(a, b.from)
        prove coincide(a, b, progress(a, b.from), 0, extent(a))
      } else if spans(a, b.to) {
        point_is_on_segment(a, b.to)
        prove coincide(a, b, progress(a, b.to), extent(a), extent(a))
      } else {
        point_is_on_segment(b, a.from)
        prove coincide(a, b, 0, progress(b, a.from), extent(b))
      }
    }
  }
}

// Each is cut in proportion to how far its ends lie to either side of the other.
proof fn slanted_segments_cross(a: Segment, b: Segment) {
  require side(b, a.from) != side(b, a.to) and not is_to_one_side(a, b) and not is_to_one_side(b, a)
  claim not have_no_common_point(a, b)

  (along_a, along_b, whole) = (side(b, a.from), -side(a, b.from), side(b, a.from) - side(b, a.to))

  // Both cuts are as far east.
  prove blend(a.from.x, a.to.x, along_a, whole) == blend(b.from.x, b.to.x, along_b, whole)

  // They're as far south too, so they're the same point.
  prove blend(a.from.y, a.to.y, along_a, whole) == blend(b.from.y, b.to.y, along_b, whole)

  // The signs only depend on which side is which.
  prove coincide(a, b, along_a, along_b, whole) or coincide(a, b, -along_a, -along_b, -whole)
}

// A point on a segment's line is placed along it by x, or by y if it runs north and south.
fn spans(segment: Segment, point: Point) -> Bool {
  (from, to) = (segment.from, segment.to)
  min(from.x, to.x) <= point.x <= max(from.x, to.x)
    and (from.x != to.x or min(from.y, to.y) <= point.y <= max(from.y, to.y))
}

fn progress(segment: Segment, point: Point) -> Int {
  from = segment.from
  if from.x != segment.to.x { (point.x - from.x).abs() } else { (point.y - from.y).abs() }
}

fn extent(segment: Segment) -> Int { max(1, progress(segment, segment.to)) }

proof fn point_is_on_segment(segment: Segment, point: Point) {
  require side(segment, point) == 0 and spans(segment, point)

  spec along = progress(segment, point)
  spec whole = extent(segment)
  claim 0 <= along <= whole
  claim blend(segment.from.x, segment.to.x, along, whole) == point.x * whole
  claim blend(segment.from.y, segment.to.y, along, whole) == point.y * whole
}

// A closed shape, whose last corner is joined to its first.
pub data Outline { corners: List<Point> }

pub fn Outline.edge(self, index: Size) -> Segment {
  require index < @corners.size
  claim result.from == @corners[index] and result.to == @corners[(index + 1) % @corners.size]

  next = if index + 1 == @corners.size { 0 } else { index + 1 }
  Segment { from: @corners[index], to: @corners[next] }
}

// A point is inside if a line due east from it crosses the outline an odd number of times.
pub fn Outline.encloses(self, point: Point) -> Bool {
  claim result == has_odd_edges_east(self, point, @corners.size)

  var is_inside = false
  for index in 0..@corners.size {
    edge = @edge(index)
    is_level = (edge.from.y > point.y) != (edge.to.y > point.y)
    if is_level and (side(edge, point) > 0) == (edge.to.y > edge.from.y) {
      is_inside = not is_inside
    }
  }

  is_inside
}

// These three say what "inside" means, without a word about how `encloses` works it out.
pub proof fn far_water_is_outside(outline: Outline, point: Point) {
  require is_beyond(point, outline)
  claim not outline.encloses(point)

  far_point_has_even_edges_east(outline, point)
}

pub proof fn only_the_outline_leads_in_or_out(outline: Outline, path: Segment) {
  require never_crosses(path, outline)
  claim every point: Point {
    if lies_on(point, path) { outline.encloses(point) == outline.encloses(path.from) }
  }

  prove every point: Point, along: Int, whole: Int {
    if coincide(path, Segment { from: point, to: point }, along, 0, whole) {
      outline.encloses(point) == outline.encloses(path.from)
    }
  } by {
    part_of_path_stays_on_its_side(outline, path, point, along, whole)
  }
}

pub proof fn crossing_an_edge_leads_in_or_out(outline: Outline, path: Segment, crossed: Size) {
  require crossed < outline.corners.size and cuts_only(path, outline, crossed)
  claim outline.encloses(path.to) != outline.encloses(path.from)

  count_changes_by_cuts(outline, path, crossed, outline.corners.size)
}

// The point is further west, east, north or south than every corner.
pub spec fn is_beyond(point: Point, outline: Outline) -> Bool {
  (every corner in outline.corners { point.x < corner.x })
    or (every corner in outline.corners { point.x > corner.x })
    or (every corner in outline.corners { point.y < corner.y })
    or (every corner in outline.corners { point.y > corner.y })
}

// The path goes right through the edge with this index, and touches no other.
pub spec fn cuts_only(path: Segment, outline: Outline, crossed: Int) -> Bool {
  every index in 0..outline.corners.size {
    edge = outline.edge(index)
    if index == crossed {
      straddles(path, edge) and straddles(edge, path)
    } else {
      have_no_common_point(path, edge)
    }
  }
}

// The segment has an end on each side of the line.
spec fn straddles(segment: Segment, line: Segment) -> Bool {
  (first, second) = (side(line, segment.from), side(line, segment.to))
  (first > 0 and second < 0) or (first < 0 and second > 0)
}

pub spec fn never_crosses(segment: Segment, outline: Outline) -> Bool {
  every index in 0..outline.corners.size { have_no_common_point(segment, outline.edge(index)) }
}

// An exact share of the way along a segment, so that no rounding decides what's touched first.
pub data Share { along: Int, whole: Int } where 0 <= along <= whole and whole > 0

pub fn Share.fraction(self) -> F64 { F64(@along) / F64(@whole) }

pub fn Share.is_before(self, other: Share) -> Bool {
  i128(@along) * i128(other.whole) < i128(other.along) * i128(@whole)
}

// The point that's this share of the way along the path is on the edge.
pub spec fn reaches(path: Segment, edge: Segment, share: Share) -> Bool {
  any on_edge: Int { coincide(path, edge, share.along, on_edge, share.whole) }
}

pub spec fn misses_until(path: Segment, edge: Segment, share: Share) -> Bool {
  every along: Int, on_edge: Int, whole: Int {
    if coincide(path, edge, along, on_edge, whole) { share.along * whole <= along * share.whole }
  }
}

fn Segment.first_meeting(self, edge: Segment) -> Share? {
  claim (result is none) == have_no_common_point(self, edge)
  claim if result is some(share) {
    reaches(self, edge, share) and misses_until(self, edge, share)
  }

  if not @meets(edge) { return none }
  if side(edge, @from) != side(edge, @to) {
    cut_of(self, edge)
  } else {
    start_of_overlap(self, edge)
  }
}

// The path is cut in proportion to how far its ends lie to either side of the edge.
fn cut_of(path: Segment, edge: Segment) -> Share {
  proved require not are_apart(path, edge) and side(edge, path.from) != side(edge, path.to)
  claim reaches(path, edge, result) and misses_until(path, edge, result)

  (near, far) = (side(edge, path.from), side(edge, path.to))
  share = if near > far {
    Share { along: near, whole: near - far }
  } else {
    Share { along: -near, whole: far - near }
  }

  proof cut_is_only_meeting(path, edge, share)
  share
}

// Along one line, the path starts on the edge, or else comes to its nearer end.
fn start_of_overlap(path: Segment, edge: Segment) -> Share {
  proved require not are_apart(path, edge) and side(edge, path.from) == side(edge, path.to)
  claim reaches(path, edge, result) and misses_until(path, edge, result)

  if spans(edge, path.from) {
    proof point_is_on_segment(edge, path.from)
    return Share { along: 0, whole: extent(edge) }
  }

  share = Share {
    along: min(progress(path, edge.from), progress(path, edge.to)),
    whole: extent(path),
  }

  proof nearer_end_is_first_meeting(path, edge, share)
  share
}

// At this share of the way, the path is on the outline, or else it's starting out inside it.
pub spec fn touches_at(path: Segment, outline: Outline, share: Share) -> Bool {
  (share.along == 0 and outline.encloses(path.from))
    or any index in 0..outline.corners.size { reaches(path, outline.edge(index), share) }
}

pub spec fn is_clear_until(path: Segment, outline: Outline, share: Share) -> Bool {
  (share.along == 0 or not outline.encloses(path.from))
    and every index in 0..outline.corners.size { misses_until(path, outline.edge(index), share) }
}

// The share of the way along a segment at which it first touches the shape, if it does.
pub fn Outline.first_contact(self, segment: Segment) -> Share? {
  claim (result is none) == (never_crosses(segment, self) and not @encloses(segment.from))
  claim if result is some(share) {
    touches_at(segment, self, share) and is_clear_until(segment, self, share)
  }

  if @encloses(segment.from) { return Share { along: 0, whole: 1 } }
  var first: Share? = none
  for index in 0..@corners.size {
    invariant (first is none)
      == every earlier in 0..index { have_no_common_point(segment, @edge(earlier)) }
    invariant if first is some(nearest) {
      every earlier in 0..index { misses_until(segment, @edge(earlier), nearest) }
    }

    share = segment.first_meeting(@edge(index)) else continue
    if first is some(nearest) and not share.is_before(nearest) { continue }
    first = share
  }

  first
}
