import ../rules/bearing { Bearing }
import ../rules/vector { polar }
import ./instruments { ParallelRules }

fn line(x1: F64, y1: F64, x2: F64, y2: F64) -> Mark {
  :line(Line { from: Vector { x: x1, y: y1 }, to: Vector { x: x2, y: y2 } })
}

fn arc(x: F64, radius: F64) -> Mark { :arc(Arc { center: Vector { x }, radius }) }

fn cuts(a: Mark, b: Mark) -> List<(F64, F64)> {
  crossings(a, b).map(it => (it.x.round_to(6), it.y.round_to(6)))
}

test "lines cross only where both are drawn" {
  expect cuts(line(0.0, 0.0, 8.0, 8.0), line(0.0, 4.0, 4.0, 0.0)) == [(2.0, 2.0)]
  expect cuts(line(0.0, 0.0, 8.0, 8.0), line(0.0, 4.0, 1.0, 3.0)) == []
  expect cuts(line(0.0, 0.0, 8.0, 8.0), line(0.0, 0.0, 8.0, 8.0)) == []
}

test "an arc cuts a line twice, once or not at all" {
  expect cuts(arc(0.0, 5.0), line(-9.0, 3.0, 9.0, 3.0)) == [(-4.0, 3.0), (4.0, 3.0)]
  expect cuts(line(0.0, 3.0, 9.0, 3.0), arc(0.0, 5.0)) == [(4.0, 3.0)]
  expect cuts(arc(0.0, 2.0), line(-9.0, 3.0, 9.0, 3.0)) == []
}

test "two arcs cross, unless they're apart or share a center" {
  expect cuts(arc(0.0, 15.0), arc(14.0, 13.0)) == [(9.0, -12.0), (9.0, 12.0)]
  expect cuts(arc(0.0, 5.0), arc(20.0, 5.0)) == [] and cuts(arc(0.0, 5.0), arc(0.0, 5.0)) == []
}

test "a line doesn't cross itself when the rules are slid along it, and it's ruled again" {
  var rules = ParallelRules { ring: Vector { x: 4231.0, y: 3000.0 }, degrees: 20.0 }
  first = rules.edge()
  rules.slide(rules.stroke_to(rules.ring + polar(20.0, 2500.0) + Vector { x: 13.0 }).to)
  expect cuts(:line(first), :line(rules.edge())) == []
}

type Easting = Int where 0 <= it <= 12_000
type Northing = Int where 0 <= it <= 9_000
type Reach = Int where 100 <= it < 15_000

// The whole line, and a stroke of the pencil each way from the ring.
fn lines_along(rules: ParallelRules, reach: Reach) -> List<Mark> {
  strokes = [reach, -reach].map(it => rules.stroke_to(rules.ring + polar(rules.degrees, F64(it))))
  ([rules.edge()] + strokes).map(it => Mark.line(it))
}

test "lines along one edge never cross, and lines at an angle cross only where they meet" (
  ring: (Easting, Northing),
  degrees: Bearing,
  reach: Reach,
  slid: Reach,
  turn: Bearing,
) {
  rules = ParallelRules { ring: Vector { x: F64(ring.0), y: F64(ring.1) }, degrees: F64(degrees) }
  further = rules.ring + polar(rules.degrees, F64(slid))
  same_edge = [0.0, 180.0].flat_map(it => {
    lines_along(ParallelRules { ring: further, degrees: rules.degrees + it }, reach)
  })

  for drawn in lines_along(rules, reach) {
    expect same_edge.all(other => crossings(drawn, other).is_empty())
  }

  // Even one degree makes a crossing.
  turned = ParallelRules { ring: further, degrees: F64(degrees + 1 + turn % 179) }
  expect crossings(:line(rules.edge()), :line(turned.edge())) is [point]
    and point.distance_to(further) < 0.001
}
