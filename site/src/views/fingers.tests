// Pinching the chart.
import test_tabs { BrowserTab, css }
import ../helpers { at, carry_dividers, part_of, position_of, steer }
import ../rules/vector { Vector }
import ./pixels { land, middle_of, open_by_touch, paper_size, pixel_at, slide }

with test_tabs

// Where everything is that a drag could move or draw.
fn things_on(tab: BrowserTab) -> (List<Text?>, Int) {
  placed = [".rules", ".dividers", ".lead", ".pin, .waypoint"]
  (placed.map(it => tab.attribute(css(it), "transform")), tab.count(css(".mark")))
}

fn within_frame(pixel: Vector) -> Vector {
  Vector { x: pixel.x.clamp(0.0, 360.0), y: pixel.y.clamp(0.0, 340.0) }
}

// Spreads two fingers that are down, and then pans with each that's left as they lift. Returns
// where that leaves the paper in its frame, and then shows the whole chart again.
fn spread(tab: BrowserTab, first: Vector, second: Vector, lifted_first: Int) -> List<Vector> {
  ends = [-0.08, 1.3].map(it => within_frame(first.toward(second, it)))
  for index, end in ends { slide(tab, index + 1, end) }
  tab.finger_up(finger: lifted_first)
  slide(tab, 3 - lifted_first, ends[2 - lifted_first] + at(12, 9))
  tab.finger_up(finger: 3 - lifted_first)
  corners = [pixel_at(tab, at(0, 0)), pixel_at(tab, at(12_000, 9000))]
  tab.click("Show all")
  corners
}

test "a pinch that starts on a waypoint or the pencil zooms, and changes nothing" {
  set_time_limit(120s)
  tab = open_by_touch("/?chart=1&exercise=passage&level=crew")
  (plotted, whole) = (position_of(tab, css(".waypoint")), paper_size(tab))
  first = pixel_at(tab, each(plotted, part_of(tab, ".pencil", 500.0)))
  land(tab, 1, first)
  slide(tab, 1, first + at(-10, 0))
  land(tab, 2, first + at(0, 60))
  slide(tab, 1, first + at(-10, -30))
  slide(tab, 2, first + at(0, 90))
  for finger in [1, 2] { tab.finger_up(finger: finger) }
  expect paper_size(tab) > 1.8 * whole
  expect position_of(tab, css(".waypoint")) == plotted and tab.count(css(".mark")) == 0

  tab.click("Show all")
  land(tab, 1, pixel_at(tab, plotted))
  slide(tab, 1, pixel_at(tab, plotted + at(-600, 0)))
  tab.finger_up()
  expect position_of(tab, css(".waypoint")).distance_to(plotted + at(-600, 0)) < 30.0
  expect paper_size(tab) == whole
}

// A debrief has no handles, so it shows what the same fingers do on bare paper.
test "whichever finger is on whichever handle, a pinch does just what it would on bare paper" {
  set_time_limit(300s)
  (tab, bare) = (open_by_touch("/?exercise=passage"), open_by_touch("/?exercise=heading"))
  bare.set_reduced_motion(true)
  steer(bare, "124", "76")
  carry_dividers(tab, at(3000, 5000))
  (ring, waypoint) = (position_of(tab, css(".rules")), position_of(tab, css(".waypoint")))
  (end, other_end) = (part_of(tab, ".rules", 1750.0), part_of(tab, ".rules", -1750.0))
  (pencil, pin) = (part_of(tab, ".pencil", 500.0), at(6000, 300))
  (needle, lead) = (at(3000, 5000), at(3000, 6000))

  // The frame is taller than the paper.
  (paper, above_paper) = (at(7500, 8000), at(6000, -1200))
  for turn, places in [
    (ring, paper), (end, waypoint), (other_end, above_paper), (pencil, paper), (needle, ring),
    (lead, paper), (waypoint, needle), (paper, waypoint), (paper, pencil), (above_paper, ring),
    (pin, paper), (paper, pin),
  ] {
    if places.0 == pin { tab.click("Fix") }
    (first, second) = (pixel_at(tab, places.0), pixel_at(tab, places.1))
    (before, slid) = (things_on(tab), first + at(-15, 0))
    land(tab, 1, first)
    slide(tab, 1, slid)
    land(tab, 2, second)
    expect things_on(tab) == before
    pinched = spread(tab, slid, second, 1 + turn % 2)
    expect things_on(tab) == before
    expect pinched[1].x - pinched[0].x
      > 1.1 * (pixel_at(tab, at(12_000, 0)) - pixel_at(tab, at(0, 0))).x

    land(bare, 1, slid)
    land(bare, 2, second)
    for index, corner in spread(bare, slid, second, 1 + turn % 2) {
      expect corner.distance_to(pinched[index]) < 1.0
    }
  }

  // No finger is still taken to be down.
  land(tab, 1, pixel_at(tab, pin))
  slide(tab, 1, pixel_at(tab, paper))
  expect tab.value("Latitude minutes") != ""
}

test "a second finger on a zoom button is outside the frame, and leaves a drag going" {
  tab = open_by_touch("/?chart=1&exercise=passage&level=crew")
  first = middle_of(tab, ".waypoint")
  land(tab, 1, first)
  slide(tab, 1, first + at(-30, 0))
  tab.finger_down("Zoom in", 10.0, 10.0, finger: 2)
  slide(tab, 1, first + at(-50, 0))
  for finger in [1, 2] { tab.finger_up(finger: finger) }
  expect middle_of(tab, ".waypoint").distance_to(first + at(-50, 0)) < 0.5
}
