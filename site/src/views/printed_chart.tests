// What's drawn is read back into corners here, without the code that wrote it.
import test_tabs { BrowserTab, css, open_tab }
import ../chart/sheet
import ../helpers { numbers, turn_to_chart }
import ../rules/geometry { Outline }
import ../rules/setter { Paper }
import ../rules/vector { Vector }

// This takes only closed shapes with straight sides, as in "M0 0 L9 0 L0 9 Z".
fn outlines_in(path: Str) -> List<Outline> {
  path.split('M').list()[1..].map(shape => {
    sides = shape.trim().strip_suffix("Z") else panic("a shape isn't closed")
    Outline {
      corners: sides.split('L').list().map(it => corner_in(it) else panic("that's no corner")),
    }
  })
}

fn corner_in(text: Str) -> Point? {
  (x, y) = text.trim().cut(' ')
  Point { x: try x.to_int(), y: try y?.to_int() }
}

fn drawn(tab: BrowserTab, selector: Str) -> List<Outline> {
  outlines_in(tab.attribute(css(selector), "d") else panic("it has no path"))
}

// Charts 94 and 2401 each had a first coast that was thrown away.
test "chart after chart, the outlines that are drawn are just the ones that are checked"
    with test_tabs {
  set_time_limit(120s)
  tab = open_tab("/?chart=42")
  for number in List.filled_by(20, i => i + 1) + [94, 2401, 5017, 9999] {
    turn_to_chart(tab, number)
    hazards = Paper(number).printed.hazards
    expect drawn(tab, ".foreshore")
      == hazards.filter(it => it.danger == :shore).map(it => it.outline)

    // Any new kind of danger has to be drawn too.
    offshore = hazards.filter(it => it.danger is not :shore | :uncharted)
    expect tab.texts(css(".hazard")) == offshore.map(it => it.name)
    for index, charted in offshore {
      expect drawn(tab, ":not(.hazard){" + .hazard".repeat(index + 1)} > .danger-line")
        == [charted.outline]
    }
  }
}

test "the hazards are drawn in the boat's own units, within the edges that are checked"
    with test_tabs {
  tab = open_tab("/")
  expect tab.count(css("svg.chart > .printed > .foreshore")) == 1
  for part in [".printed", ".foreshore", ".hazard", ".danger-line", ".overlay"] {
    expect tab.count(css(part)) > 0 and tab.count(css("{part}[transform]")) == 0
  }

  expect numbers(tab, css(".deep"), "width") + numbers(tab, css(".deep"), "height")
    == [12_000.0, 9000.0]
}

test "any outlines read back from their path" (outlines: List<Outline>) {
  shapes = outlines.filter(it => not it.corners.is_empty())
  expect outlines_in(svg.shapes(shapes)) == shapes
}

// The patch is 0.03 of a mile across, which is two pixels, and it's all that makes this passage.
test "a drying patch that's too small to see is ringed" with test_tabs {
  tab = open_tab("/?chart=906&exercise=passage&level=mate")
  expect tab.count(css(".patch-ring[cx='5897'][cy='7198']")) == 1
}

// The nearest parallel lines that a shape fits between have two of its corners on one of them. 150
// is ten pixels on a laptop, and the height of the smallest name.
fn is_too_thin_to_see(outline: Outline) -> Bool {
  corners = outline.corners
  corners.all(it => it == corners[0]) or corners.any(a => corners.any(b => {
    a != b and corners.all(it => 0.0 <= a.run_to(b).cross(a.run_to(it)) / a.distance_to(b) < 150.0)
  }))
}

// A contour has the higher ground on its left, so one round a pond runs clockwise.
fn is_pond(outline: Outline) -> Bool {
  edges = List.filled_by(outline.corners.size, i => outline.edge(i))
  edges.sum(it => it.from.x * it.to.y - it.from.y * it.to.x) > 0
}

fn rings_on(tab: BrowserTab) -> List<(Point, F64)> {
  List.filled_by(tab.count(css(".patch-ring")), i => {
    ring = css(":nth-child({i + 1} of .patch-ring)")
    figures = ["cx", "cy", "r"].map(name => numbers(tab, ring, name)[0])
    (Point.nearest(Vector { x: figures[0], y: figures[1] }), figures[2])
  })
}

// Whether one ring goes round all of the patch that's nearest to this position.
fn is_ringed(tab: BrowserTab, latitude: F64, longitude: F64) -> Bool {
  place = sheet.point_at(latitude, longitude) else panic("it's off the chart")
  patch = drawn(tab, ".foreshore")
      .min_by(it => it.corners.map(corner => corner.distance_to(place)).min() else 0.0)
    else panic("the chart has no shore")
  rings_on(tab).any(((center, radius)) => patch.corners.all(it => it.distance_to(center) < radius))
}

test "a sliver under the rose is ringed" with test_tabs {
  tab = open_tab("/?chart=88&exercise=passage&level=mate")
  expect is_ringed(tab, 21.5, 35.3)
    and tab.count(css(".rose ~ .patch-ring")) == tab.count(css(".patch-ring"))
}

test "a patch is ringed by its width, however long it is" with test_tabs {
  tab = open_tab("/?chart=381")
  expect is_ringed(tab, 22.0, 26.0) and not is_ringed(tab, 20.1, 30.9)
  expect is_ringed(tab, 23.1, 31.2) and is_ringed(tab, 22.7, 26.5)
}

// Chart 13 has a patch across its edge, 80 has one in a pond, and 438 one across a danger line. 126
// has one that's only just wide enough to see, 5881 has the longest sliver on any chart, and a
// patch on 9231 touches the coast.
test "every drying patch that's too thin to see is ringed, and nothing else is" with test_tabs {
  set_time_limit(120s)
  tab = open_tab("/")
  for number in [3, 7, 12, 13, 80, 88, 102, 126, 203, 381, 438, 906, 1011, 2885, 3807, 5881, 9231] {
    turn_to_chart(tab, number)
    unseen = Paper(number).printed.hazards.map(it => it.outline).filter(outline => {
      is_too_thin_to_see(outline)
        and outline.corners.any(it => sheet.holds(it.vector()))
        and not is_pond(outline)
    })

    rings = rings_on(tab)
    expect rings.size == unseen.size and rings.all(((_, radius)) => radius >= 130.0)
    for outline in unseen {
      // The ring's line is 26 wide, and mustn't cover any of the patch.
      expect rings.any(
        ((center, radius)) => outline.corners.all(it => it.distance_to(center) < radius - 13.0)
      )
    }

    // In SVG, whatever comes later is drawn on top.
    expect tab.count(css(".patch-ring ~ :not(.patch-ring, .border)")) == 0
  }
}
