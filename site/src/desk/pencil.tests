import ../rules/vector { polar }
import ./instruments { ParallelRules }

fn line(x1: F64, y1: F64, x2: F64, y2: F64) -> Mark {
  :line(Line { from: Vector { x: x1, y: y1 }, to: Vector { x: x2, y: y2 } })
}

fn arc(x: F64, radius: F64) -> Mark { :arc(Arc { center: Vector { x }, radius }) }

fn cuts(a: Mark, b: Mark) -> List<(F64, F64)> {
  crossings(a, b).map(it => (it.x.round_to(6), it.y.round_to(6)))
}

test "lines cross only where both are drawn" {
  expect cuts(line(0.0, 0.0, 8.0, 8.0), line(0.0, 4.0, 4.0, 0.0)) == [(2.0, 2.0)]
  expect cuts(line(0.0, 0.0, 8.0, 8.0), line(0.0, 4.0, 1.0, 3.0)) == []
  expect cuts(line(0.0, 0.0, 8.0, 8.0), line(0.0, 0.0, 8.0, 8.0)) == []
}

test "an arc cuts a line twice, once or not at all" {
  expect cuts(arc(0.0, 5.0), line(-9.0, 3.0, 9.0, 3.0)) == [(-4.0, 3.0), (4.0, 3.0)]
  expect cuts(line(0.0, 3.0, 9.0, 3.0), arc(0.0, 5.0)) == [(4.0, 3.0)]
  expect cuts(arc(0.0, 2.0), line(-9.0, 3.0, 9.0, 3.0)) == []
}

test "two arcs cross, unless they're apart or share a center" {
  expect cuts(arc(0.0, 15.0), arc(14.0, 13.0)) == [(9.0, -12.0), (9.0, 12.0)]
  expect cuts(arc(0.0, 5.0), arc(20.0, 5.0)) == [] and cuts(arc(0.0, 5.0), arc(0.0, 5.0)) == []
}

test "a line doesn't cross itself when the rules are slid along it, and it's ruled again" {
  var rules = ParallelRules { ring: Vector { x: 4231.0, y: 3000.0 }, degrees: 20.0 }
  first = rules.edge()
  rules.slide(rules.stroke_to(rules.ring + polar(20.0, 2500.0) + Vector { x: 13.0 }).to)
  expect cuts(:line(first), :line(rules.edge())) == []
}
