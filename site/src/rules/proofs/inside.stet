// Why counting the edges to the east of a point tells whether it's inside an outline.
part of geometry

// Whether a line due east from the point crosses the edge.
spec fn is_east_of(edge: Segment, point: Point) -> Bool {
  is_level_with(edge, point) and (side(edge, point) > 0) == (edge.to.y > edge.from.y)
}

spec fn is_level_with(edge: Segment, point: Point) -> Bool {
  (edge.from.y > point.y) != (edge.to.y > point.y)
}

// This is about the first `count` edges.
spec fn has_odd_edges_east(outline: Outline, point: Point, count: Int) -> Bool {
  require 0 <= count <= outline.corners.size

  count > 0
    and has_odd_edges_east(outline, point, count - 1) != is_east_of(outline.edge(count - 1), point)
}

proof fn far_point_has_even_edges_east(outline: Outline, point: Point) {
  require is_beyond(point, outline)
  claim not has_odd_edges_east(outline, point, outline.corners.size)

  if every corner in outline.corners { point.x < corner.x } {
    every_level_edge_is_east(outline, point, outline.corners.size)
  } else {
    no_edge_is_east(outline, point, outline.corners.size)
  }
}

// So the count is odd while the outline is across the point's latitude from where it began.
proof fn every_level_edge_is_east(outline: Outline, point: Point, count: Int) {
  require 0 <= count <= outline.corners.size
  require every corner in outline.corners { point.x < corner.x }
  claim if count > 0 {
    has_odd_edges_east(outline, point, count)
      == ((outline.corners[0].y > point.y) != (outline.edge(count - 1).to.y > point.y))
  }

  if count > 0 { every_level_edge_is_east(outline, point, count - 1) }
}

proof fn no_edge_is_east(outline: Outline, point: Point, count: Int) {
  require 0 <= count <= outline.corners.size
  require is_beyond(point, outline) and not every corner in outline.corners { point.x < corner.x }
  claim not has_odd_edges_east(outline, point, count)

  if count > 0 { no_edge_is_east(outline, point, count - 1) }
}

proof fn part_of_path_stays_on_its_side(
  outline: Outline,
  path: Segment,
  point: Point,
  along: Int,
  whole: Int,
) {
  require never_crosses(path, outline)
  require coincide(path, Segment { from: point, to: point }, along, 0, whole)
  claim outline.encloses(point) == outline.encloses(path.from)

  so_far = Segment { from: path.from, to: point }
  prove every index in 0..outline.corners.size {
    have_no_common_point(so_far, outline.edge(index))
  } by {
    part_of_path_misses(outline.edge(index), path, point, along, whole)
  }

  count_changes_by_cuts(outline, so_far, -1, outline.corners.size)
}

proof fn part_of_path_misses(edge: Segment, path: Segment, point: Point, along: Int, whole: Int) {
  spec so_far = Segment { from: path.from, to: point }

  require have_no_common_point(path, edge)
  require coincide(path, Segment { from: point, to: point }, along, 0, whole)

  claim have_no_common_point(so_far, edge)

  other_segments_have_a_common_point(path, edge)

  // A share of the part is a smaller share of the whole path.
  prove every on_part: Int, on_edge: Int, parts: Int {
    if coincide(so_far, edge, on_part, on_edge, parts) { not are_apart(path, edge) }
  } by {
    blend_of_part(path.from.x, path.to.x, point.x, along, whole, on_part, parts)
    blend_of_part(path.from.y, path.to.y, point.y, along, whole, on_part, parts)
    blend_scales(edge.from.x, edge.to.x, on_edge, parts, whole)
    blend_scales(edge.from.y, edge.to.y, on_edge, parts, whole)
    prove 0 <= on_part * along <= parts * whole
    common_point_joins(path, edge, on_part * along, on_edge * whole, parts * whole)
  }
}

proof fn blend_of_part(
  from: Int,
  to: Int,
  stop: Int,
  along: Int,
  whole: Int,
  on_part: Int,
  parts: Int,
) {
  require blend(from, to, along, whole) == stop * whole
  claim blend(from, to, on_part * along, parts * whole) == blend(from, stop, on_part, parts) * whole
}

proof fn blend_scales(from: Int, to: Int, along: Int, whole: Int, scale: Int) {
  claim blend(from, to, along * scale, whole * scale) == blend(from, to, along, whole) * scale
}

// A path's shadow is all that lies due east of it. It's bounded by the path, and by the lines due
// east from its two ends.
spec fn is_in_shadow(corner: Point, path: Segment) -> Bool {
  (corner.y > path.from.y) != (corner.y > path.to.y)
    and (side(path, corner) < 0) == (path.to.y > path.from.y)
}

// An outline ends where it began, so it leaves the shadow as often as it enters. For a path that
// cuts no edge, `crossed` is -1.
proof fn count_changes_by_cuts(outline: Outline, path: Segment, crossed: Int, count: Int) {
  require 0 <= count <= outline.corners.size and cuts_only(path, outline, crossed)
  claim if count > 0 {
    ends_differ =
      has_odd_edges_east(outline, path.from, count) != has_odd_edges_east(outline, path.to, count)
    (ends_differ != (0 <= crossed < count))
      == (is_in_shadow(outline.corners[0], path) != is_in_shadow(outline.edge(count - 1).to, path))
  }

  if count > 0 {
    count_changes_by_cuts(outline, path, crossed, count - 1)
    if count - 1 == crossed {
      cut_edge_crosses_one_more_bound(path, outline.edge(count - 1))
    } else {
      apart_edge_enters_shadow_by_an_end(path, outline.edge(count - 1))
    }
  }
}

// The edge enters or leaves the shadow just if it crosses the line from one end, and not the other.
spec fn is_balanced(path: Segment, edge: Segment) -> Bool {
  (is_east_of(edge, path.from) != is_east_of(edge, path.to))
    == (is_in_shadow(edge.from, path) != is_in_shadow(edge.to, path))
}

proof fn cut_edge_crosses_one_more_bound(path: Segment, edge: Segment) {
  require straddles(path, edge) and straddles(edge, path)
  claim not is_balanced(path, edge)

  lines_cross_at_one_latitude(path, edge, edge.from.y)
  lines_cross_at_one_latitude(path, edge, edge.to.y)
}

proof fn apart_edge_enters_shadow_by_an_end(path: Segment, edge: Segment) {
  require have_no_common_point(path, edge)
  claim is_balanced(path, edge)

  other_segments_have_a_common_point(path, edge)
  if not is_to_one_side(path, edge) and not is_to_one_side(edge, path) {
    if side(edge, path.from) != side(edge, path.to) {
      slanted_segments_cross(path, edge)
    } else {
      // They lie along one line, so neither has an end that's level with the other.
      level_point_is_spanned(edge, path.from)
    }
  }
}

proof fn level_point_is_spanned(segment: Segment, point: Point) {
  spec (from, to) = (segment.from, segment.to)

  require side(segment, point) == 0

  claim if from.y != to.y and min(from.y, to.y) <= point.y <= max(from.y, to.y) {
    spans(segment, point)
  }
}

// Each side of this is how far south of `y` the two lines cross, to the same scale.
proof fn lines_cross_at_one_latitude(a: Segment, b: Segment, y: Int) {
  claim side(b, a.from) * (a.to.y - y) - side(b, a.to) * (a.from.y - y)
    == side(a, b.to) * (b.from.y - y) - side(a, b.from) * (b.to.y - y)
}
