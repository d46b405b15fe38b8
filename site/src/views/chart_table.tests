import test_tabs { BoundingBox, BrowserTab, css, open_blank_tab, open_tab }
import ../helpers {
  aim_rules, at, carry_dividers, drag, goal_on, numbers, open_dividers, part_of, point_at,
  position_of, slide_rules, steer,
}
import ../rules/geometry { Point }
import ../rules/vector { polar }

with test_tabs

fn bearings(tab: BrowserTab) -> List<Text> { tab.texts(css(".bearing-readout")) }

test "the rules read the bearing that they lie on, and keep it as they slide" {
  tab = open_tab("/")
  slide_rules(tab, at(4955, 6030))
  expect bearings(tab) == ["040°", "220°"]
  aim_rules(tab, at(2000, 2000))
  expect bearings(tab) == ["323°", "143°"]
  slide_rules(tab, position_of(tab, css(".start")))
  expect position_of(tab, css(".rules")) == position_of(tab, css(".start"))
  expect bearings(tab) == ["323°", "143°"]
}

test "the keys turn the rules through north, slide them and open the dividers" {
  tab = open_tab("/")
  for _ in 0..4 { tab.press_in("Turn the rules", "shift+left") }
  expect bearings(tab) == ["000°", "180°"]
  tab.press("left")
  expect bearings(tab) == ["359°", "179°"]
  ring = position_of(tab, css(".rules"))
  tab.press_in("Slide the rules", "up")
  expect position_of(tab, css(".rules")) == ring + at(0, -50)
  tab.press_in("Open the dividers", "shift+up")
  expect tab.texts(css(".span-readout")) == ["1.50 M"]
}

test "the dividers measure a span, carry it, and swing it as an arc" {
  tab = open_tab("/")
  open_dividers(tab, at(1500, 6000))
  expect tab.texts(css(".span-readout")) == ["2.50 M"]
  carry_dividers(tab, position_of(tab, css(".start")))
  tab.click("Swing an arc")
  expect position_of(tab, css("circle.mark")) == position_of(tab, css(".start"))
  expect numbers(tab, css("circle.mark"), "r") == [2500.0]
}

test "the pencil draws from the ring as far as it's dragged" {
  tab = open_tab("/")
  for _ in 0..5 { tab.press_in("Turn the rules", "shift+right") }
  ring = position_of(tab, css(".rules"))
  drag(tab, part_of(tab, ".pencil", 500.0), at(1000, 1000))
  ends = numbers(tab, css(".mark"), "d")
  expect (ends[0], ends[1], ends[3]) == (ring.x, ring.y, ring.y) and ends[2].is_near(1000.0, 20.0)
}

test "a line that's ruled twice is one mark, and rubbing out can be undone" {
  tab = open_tab("/")
  expect tab.is_disabled("Undo") and tab.is_disabled("Rub out all")
  pencil = part_of(tab, ".pencil", 500.0)
  drag(tab, pencil, pencil)
  expect tab.count(css(".mark")) == 1
  tab.click("Rule a line")
  tab.press("a")
  expect tab.count(css(".mark")) == 2
  tab.click("Rub out all")
  expect tab.count(css(".mark")) == 0
  tab.click("Undo")
  tab.press("ctrl+z")
  expect tab.count(css(".mark")) == 1
  tab.click("Redo")
  expect tab.count(css(".mark")) == 2
}

test "Escape puts back what's being dragged, and drops a half-drawn line" {
  tab = open_tab("/")
  ring = position_of(tab, css(".rules"))
  for held in [ring, part_of(tab, ".pencil", 500.0)] {
    point_at(tab, held)
    tab.pointer_down()
    point_at(tab, at(6000, 6000))
    tab.press("escape")
    point_at(tab, at(5000, 6000))
    tab.pointer_up()
  }

  expect position_of(tab, css(".rules")) == ring and tab.count(css(".mark")) == 0
}

test "an interrupted touch is put back, and the next finger is a first one" {
  (tab, paper) = (open_tab("/"), css("svg.chart"))
  ring = position_of(tab, css(".rules"))
  for _ in 0..2 {
    tab.finger_down(paper, ring.x, ring.y)
    tab.finger_move(paper, 9000.0, 5000.0)
    expect position_of(tab, css(".rules")).distance_to(at(9000, 5000)) < 30.0
    tab.cancel_touch()
    expect position_of(tab, css(".rules")) == ring
  }
}

test "a finger doesn't take over a mouse's drag, or end it" {
  tab = open_tab("/")
  point_at(tab, position_of(tab, css(".rules")))
  tab.pointer_down()
  tab.finger_down(css("svg.chart"), 0.0, 4000.0)
  tab.finger_move(css("svg.chart"), 2000.0, 2000.0)
  tab.finger_up()
  point_at(tab, at(9000, 5000))
  tab.pointer_up()
  expect position_of(tab, css(".rules")).distance_to(at(9000, 5000)) < 30.0
  expect position_of(tab, css(".dividers")) == at(0, 4000)
}

test "the instruments follow the pointer when the chart is zoomed, and don't pan it" {
  tab = open_tab("/")
  slide_rules(tab, at(5955, 4530))
  whole = tab.bounding_box(css("svg.chart"))
  tab.click("Zoom in")
  test_tabs.wait(1s)
  zoomed = tab.bounding_box(css("svg.chart"))
  drag(tab, at(6000, 4500), at(5000, 5000))
  expect position_of(tab, css(".rules")).distance_to(at(5000, 5000)) < 30.0
  expect zoomed.width > 1.9 * whole.width and tab.bounding_box(css("svg.chart")) == zoomed
}

test "each exercise keeps its own pencil work" {
  tab = open_tab("/")
  tab.click("Rule a line")
  tab.click("Fix")
  expect tab.count(css(".mark")) == 0 and tab.is_disabled("Undo")
  tab.click("Heading")
  expect tab.count(css(".mark")) == 1
}

test "the dividers lie on the chart, whichever latitude scale they stand on" {
  tab = open_tab("/")
  expect position_of(tab, css(".span-readout")) == at(420, 4500)
  carry_dividers(tab, at(12_100, 6000))
  expect position_of(tab, css(".span-readout")).x == 11_580.0
}

test "the buoy that's ringed is the one that the problem names" {
  tab = open_tab("/")
  expect tab.has_text(css(".notebook"), "bound for Bosun buoy")
  expect goal_on(tab) == position_of(tab, css(".place", text: "Bosun buoy"))
}

test "nothing settles on the position that a fix has to find" {
  tab = open_tab("/?exercise=fix")
  slide_rules(tab, at(4894, 1539))
  expect 30.0 < position_of(tab, css(".rules")).distance_to(at(4894, 1539)) < 80.0
}

test "Escape puts the pin back, with the figures that had been typed" {
  tab = open_tab("/?exercise=fix")
  tab.type("Latitude minutes", "20")
  point_at(tab, part_of(tab, ".pin", 350.0))
  tab.pointer_down()
  point_at(tab, at(6000, 6000))
  expect tab.value("Latitude minutes").starts_with("17.6")
  tab.press("escape")
  tab.pointer_up()
  expect tab.value("Latitude minutes") == "20" and tab.value("Longitude minutes") == ""
}

fn hold_first_waypoint(tab: BrowserTab) {
  point_at(tab, position_of(tab, css(".waypoint", text: "1")))
  tab.pointer_down()
  point_at(tab, at(6000, 6000))
}

test "Escape puts a waypoint back, and leaves a figure that was typed while it was held" {
  tab = open_tab("/?exercise=passage")
  plotted = position_of(tab, css(".waypoint"))
  hold_first_waypoint(tab)
  tab.press_in("Heading by compass, leg 2", "7")
  tab.press("escape")
  tab.pointer_up()
  expect position_of(tab, css(".waypoint")) == plotted
  expect tab.value("Heading by compass, leg 2") == "7"
}

test "a drag doesn't pass to the next waypoint when its own is removed" {
  tab = open_tab("/?exercise=passage")
  tab.click("Add a waypoint")
  second = position_of(tab, css(".waypoint", text: "2"))
  hold_first_waypoint(tab)
  tab.press_in("Remove waypoint 1", "enter")
  point_at(tab, at(7000, 7000))
  tab.pointer_up()
  expect position_of(tab, css(".waypoint")) == second
}

test "once a waypoint is added or removed, a drag that began before moves none of them" {
  tab = open_tab("/?exercise=passage")
  for button in [
    "Add a waypoint", "Add a waypoint", "Remove waypoint 2", "Remove waypoint 1", "Undo", "Redo",
  ] {
    hold_first_waypoint(tab)
    tab.press_in(button, "enter")
    route = numbers(tab, css(".route"), "d")
    point_at(tab, at(7000, 7000))
    expect numbers(tab, css(".route"), "d") == route
    tab.press("escape")
    tab.pointer_up()
    expect numbers(tab, css(".route"), "d") == route
  }
}

fn zoom_buttons(tab: BrowserTab) -> List<BoundingBox> {
  ["Zoom in", "Zoom out", "Show all"].map(label => tab.bounding_box(label))
}

test "at 1280 by 800, the zoom buttons don't cover the scales" {
  tab = open_tab("/")
  tab.resize(1280, 800)
  expect not zoom_buttons(tab).any(it => it.overlaps(tab.bounding_box(css(".border"))))
}

test "in any window, the zoom buttons can be pressed, and cover neither the chart nor a control" {
  set_time_limit(180s)
  (across, down) = each((360, 640), (860, 1000), (861, 600), (1024, 768), (1280, 800), (1920, 1080))
  tab = open_tab("/")
  tab.set_reduced_motion(true)
  tab.resize(across, down)
  for is_debrief in [false, true] {
    if is_debrief { steer(tab, "124", "76") }
    others = tab.bounding_boxes(css("svg.chart, .toolbar > *, .notebook"))
    expect not zoom_buttons(tab).any(button => others.any(it => it.overlaps(button)))
    tab.click("Zoom in")
  }
}

fn is_in_view(tab: BrowserTab, target: Str) -> Bool {
  (frame, box) = (tab.bounding_box(css(".chart-frame")), tab.bounding_box(target))
  frame.x <= box.x <= frame.x + frame.width - box.width
    and frame.y <= box.y <= frame.y + frame.height - box.height
}

fn paper_size(tab: BrowserTab) -> F64 { tab.bounding_box(css("svg.chart")).width.round() }

test "Tab and the arrow keys keep the dividers in view on a zoomed chart" {
  set_time_limit(120s)
  (tab, dividers) = (open_tab("/"), "Carry the dividers")
  for _ in 0..2 { tab.click("Zoom in") }
  zoomed = paper_size(tab)
  expect not is_in_view(tab, dividers)
  tab.press("shift+tab")
  expect tab.is_focused(dividers) and is_in_view(tab, dividers) and paper_size(tab) == zoomed
  for _ in 0..100 { tab.press("right") }
  expect position_of(tab, css(".dividers")) == at(5000, 4000)
  expect is_in_view(tab, dividers) and paper_size(tab) == zoomed
}

// Far in, the rules and the dividers are larger than the frame, so this looks for their rings.
fn expect_focus_shown(tab: BrowserTab, window: BoundingBox) {
  part = css(".handle:focus :is(.ring, .knob, .pencil, .pin > path), .waypoint :focus > rect")
  expect is_in_view(tab, part) and tab.bounding_box(part).overlaps(window)
}

test "in any window, each handle is in view once the keyboard has focused or moved it" {
  set_time_limit(240s)
  (exercise, across, down, zooms) =
    each(("passage", 1280, 800, 3), ("fix", 1900, 700, 2), ("fix", 390, 700, 3))
  tab = open_tab("/?exercise={exercise}")
  tab.resize(across, down)
  window = BoundingBox { x: 0.0, y: 0.0, width: F64(across), height: F64(down) }
  for _ in 0..zooms { tab.click("Zoom in") }
  zoomed = paper_size(tab)
  tab.focus(css(".zoomable-frame"))
  for _ in 0..tab.count(css(".handle")) {
    tab.press("tab")
    expect_focus_shown(tab, window)
    for key in ["shift+down", "shift+right", "shift+up", "shift+left"] {
      for _ in 0..(if tab.is_focused("Open the dividers") { 1 } else { 3 }) { tab.press(key) }
      expect_focus_shown(tab, window)
    }
  }

  expect paper_size(tab) == zoomed
}

test "the keyboard pans nothing while its handle is in view" {
  (tab, paper) = (open_tab("/?exercise=passage"), css("svg.chart"))
  for _ in 0..2 { tab.click("Zoom in") }
  zoomed = tab.bounding_box(paper)
  tab.press("shift+tab")
  tab.press("shift+right")
  expect tab.is_focused("Move waypoint 1") and tab.bounding_box(paper) == zoomed
}

test "a mouse or a finger pans nothing by taking a handle that's partly out of view" {
  (tab, paper, dividers) = (open_tab("/"), css("svg.chart"), "Carry the dividers")
  carry_dividers(tab, at(7400, 4500))
  for _ in 0..2 { tab.click("Zoom in") }
  tab.press("tab")
  zoomed = tab.bounding_box(paper)
  if each(true, false) {
    drag(tab, at(7400, 4500), at(7400, 4500))
  } else {
    tab.finger_down(paper, 7400.0, 4500.0)
    tab.finger_up()
  }

  expect tab.is_focused(dividers) and not is_in_view(tab, dividers)
  expect tab.bounding_box(paper) == zoomed
}

fn open_by_touch(address: Str, across: Int = 390, down: Int = 800) -> BrowserTab {
  tab = open_blank_tab()
  tab.add_touch_screen()
  tab.resize(across, down)
  tab.visit(address)
  tab
}

// A finger is placed in the frame's pixels, since the chart moves under it as it zooms.
const chart_frame = ".zoomable-frame"

fn pixel_at(tab: BrowserTab, position: Vector) -> Vector {
  (paper, window) = (tab.bounding_box(css("svg.chart")), tab.bounding_box(css(chart_frame)))
  Vector { x: paper.x - window.x, y: paper.y - window.y }
    + (position + margin) * (paper.width / paper_width)
}

fn land(tab: BrowserTab, finger: Int, pixel: Vector) {
  tab.finger_down(css(chart_frame), pixel.x, pixel.y, finger: finger)
}

fn slide(tab: BrowserTab, finger: Int, pixel: Vector) {
  tab.finger_move(css(chart_frame), pixel.x, pixel.y, finger: finger)
}

test "a pinch that starts on a waypoint or the pencil zooms, and changes nothing" {
  set_time_limit(120s)
  tab = open_by_touch("/?chart=1&exercise=passage&level=crew")
  (plotted, whole) = (position_of(tab, css(".waypoint")), paper_size(tab))
  first = pixel_at(tab, each(plotted, part_of(tab, ".pencil", 500.0)))
  land(tab, 1, first)
  slide(tab, 1, first + at(-10, 0))
  land(tab, 2, first + at(0, 60))
  slide(tab, 1, first + at(-10, -30))
  slide(tab, 2, first + at(0, 90))
  for finger in [1, 2] { tab.finger_up(finger: finger) }
  expect paper_size(tab) > 1.8 * whole
  expect position_of(tab, css(".waypoint")) == plotted and tab.count(css(".mark")) == 0

  tab.click("Show all")
  land(tab, 1, pixel_at(tab, plotted))
  slide(tab, 1, pixel_at(tab, plotted + at(-600, 0)))
  tab.finger_up()
  expect position_of(tab, css(".waypoint")).distance_to(plotted + at(-600, 0)) < 30.0
  expect paper_size(tab) == whole
}

// Where everything is that a drag could move or draw.
fn things_on(tab: BrowserTab) -> (List<Text?>, Int) {
  placed = [".rules", ".dividers", ".lead", ".pin, .waypoint"]
  (placed.map(it => tab.attribute(css(it), "transform")), tab.count(css(".mark")))
}

fn within_frame(pixel: Vector) -> Vector {
  Vector { x: pixel.x.clamp(0.0, 360.0), y: pixel.y.clamp(0.0, 340.0) }
}

// Spreads two fingers that are down, and then pans with each that's left as they lift. Returns
// where that leaves the paper in its frame, and then shows the whole chart again.
fn spread(tab: BrowserTab, first: Vector, second: Vector, lifted_first: Int) -> List<Vector> {
  ends = [-0.08, 1.3].map(it => within_frame(first.toward(second, it)))
  for index, end in ends { slide(tab, index + 1, end) }
  tab.finger_up(finger: lifted_first)
  slide(tab, 3 - lifted_first, ends[2 - lifted_first] + at(12, 9))
  tab.finger_up(finger: 3 - lifted_first)
  corners = [pixel_at(tab, at(0, 0)), pixel_at(tab, at(12_000, 9000))]
  tab.click("Show all")
  corners
}

// A debrief has no handles, so it shows what the same fingers do on bare paper.
test "whichever finger is on whichever handle, a pinch does just what it would on bare paper" {
  set_time_limit(300s)
  (tab, bare) = (open_by_touch("/?exercise=passage"), open_by_touch("/?exercise=heading"))
  bare.set_reduced_motion(true)
  steer(bare, "124", "76")
  carry_dividers(tab, at(3000, 5000))
  (ring, waypoint) = (position_of(tab, css(".rules")), position_of(tab, css(".waypoint")))
  (end, other_end) = (part_of(tab, ".rules", 1750.0), part_of(tab, ".rules", -1750.0))
  (pencil, pin) = (part_of(tab, ".pencil", 500.0), at(6000, 300))
  (needle, lead) = (at(3000, 5000), at(3000, 6000))

  // The frame is taller than the paper.
  (paper, above_paper) = (at(7500, 8000), at(6000, -1200))
  for turn, places in [
    (ring, paper), (end, waypoint), (other_end, above_paper), (pencil, paper), (needle, ring),
    (lead, paper), (waypoint, needle), (paper, waypoint), (paper, pencil), (above_paper, ring),
    (pin, paper), (paper, pin),
  ] {
    if places.0 == pin { tab.click("Fix") }
    (first, second) = (pixel_at(tab, places.0), pixel_at(tab, places.1))
    (before, slid) = (things_on(tab), first + at(-15, 0))
    land(tab, 1, first)
    slide(tab, 1, slid)
    land(tab, 2, second)
    expect things_on(tab) == before
    pinched = spread(tab, slid, second, 1 + turn % 2)
    expect things_on(tab) == before
    expect pinched[1].x - pinched[0].x
      > 1.1 * (pixel_at(tab, at(12_000, 0)) - pixel_at(tab, at(0, 0))).x

    land(bare, 1, slid)
    land(bare, 2, second)
    for index, corner in spread(bare, slid, second, 1 + turn % 2) {
      expect corner.distance_to(pinched[index]) < 1.0
    }
  }

  // No finger is still taken to be down.
  land(tab, 1, pixel_at(tab, pin))
  slide(tab, 1, pixel_at(tab, paper))
  expect tab.value("Latitude minutes") != ""
}

fn middle_of(tab: BrowserTab, selector: Str) -> Vector {
  (box, window) = (tab.bounding_box(css(selector)), tab.bounding_box(css(chart_frame)))
  Vector { x: box.x + box.width / 2.0 - window.x, y: box.y + box.height / 2.0 - window.y }
}

// Drags from a pixel, by a run on the chart.
fn pull(tab: BrowserTab, from: Vector, run: Vector, by_finger: Bool) {
  to = from + run * (paper_size(tab) / paper_width)
  if by_finger {
    land(tab, 1, from)
    slide(tab, 1, to)
    tab.finger_up()
  } else {
    tab.point_at(css(chart_frame), from.x, from.y)
    tab.pointer_down()
    tab.point_at(css(chart_frame), to.x, to.y)
    tab.pointer_up()
  }
}

fn needle_on(tab: BrowserTab) -> Vector { position_of(tab, css(".dividers")) }
fn span_on(tab: BrowserTab) -> Int { Point.nearest(position_of(tab, css(".lead"))).y.abs() }
fn opening(tab: BrowserTab, by: F64) -> Vector { part_of(tab, ".dividers", by) - needle_on(tab) }

fn set_span(tab: BrowserTab, span: Int) {
  while span_on(tab) != span {
    fast = if (span_on(tab) - span).abs() >= 500 { "shift+" } else { "" }
    tab.press_in("Open the dividers", fast + if span_on(tab) < span { "up" } else { "down" })
  }
}

const hinge = ".dividers circle.steel"

test "nearly closed dividers are opened by their collar, and carried by their hinge" {
  set_time_limit(180s)
  (across, down, by_finger) = each((390, 800, true), (1180, 820, true), (1180, 820, false))
  address = "/?chart=72&exercise=estimate&level=navigator"
  tab = if by_finger {
    open_by_touch(address, across: across, down: down)
  } else {
    open_tab(address)
  }

  tab.resize(across, down)
  for (span, opened) in [(300, "1.30 M"), (100, "1.10 M")] {
    carry_dividers(tab, at(6000, 4500))
    set_span(tab, span)
    needle = needle_on(tab)
    pull(tab, middle_of(tab, hinge), at(-500, 0), by_finger)
    expect needle_on(tab).distance_to(needle + at(-500, 0)) < 30.0 and span_on(tab) == span

    carried = needle_on(tab)
    pull(tab, middle_of(tab, ".collar"), opening(tab, 1000.0), by_finger)
    expect tab.texts(css(".span-readout")) == [opened] and needle_on(tab) == carried
  }
}

// The dividers lie on one side in the middle of this chart, and on the other near its edge.
test "at any span, all of the collar opens and closes the dividers, and the hinge and needle carry them" {
  set_time_limit(480s)
  (by_finger, across, east) = each((true, 1180, 6000), (true, 390, 11_500), (false, 1280, 6000))
  tab = if by_finger { open_by_touch("/", across: across, down: 820) } else { open_tab("/") }
  carry_dividers(tab, at(east, 500))
  needle = needle_on(tab)
  for span in [50, 100, 150, 200, 300, 450, 600, 1000, 3500, 7000] {
    set_span(tab, span)
    for (along, aside) in [(0.0, 0.0), (-100.0, 55.0), (100.0, -55.0)] {
      pull(tab, on_collar(tab, along, aside), opening(tab, 200.0), by_finger)
      expect span_on(tab) == span + 200 and needle_on(tab) == needle
      pull(tab, on_collar(tab, along, aside), opening(tab, -200.0), by_finger)
      expect span_on(tab) == span and needle_on(tab) == needle
    }

    pull(tab, middle_of(tab, hinge), at(0, 300), by_finger)
    expect needle_on(tab).distance_to(needle + at(0, 300)) < 2.0 and span_on(tab) == span
    pull(tab, pixel_at(tab, needle_on(tab)), needle - needle_on(tab), by_finger)
    expect needle_on(tab) == needle and span_on(tab) == span
  }
}

test "the readout doesn't hide the collar of nearly closed dividers" {
  tab = open_tab("/")
  for span in [500, 300, 50] {
    set_span(tab, span)
    expect not tab.bounding_box(css(".collar")).overlaps(tab.bounding_box(css(".span-readout")))
  }
}

test "pressing the collar leaves the keys to open the dividers" {
  tab = open_tab("/")
  pull(tab, middle_of(tab, ".collar"), at(0, 0), false)
  expect tab.is_focused("Open the dividers") and tab.count(css(":focus-visible")) == 0
  tab.press("up")
  expect tab.texts(css(".span-readout")) == ["1.05 M"]
}

// The pixel that's this far up the leg from the collar's middle, and this far to one side.
fn on_collar(tab: BrowserTab, along: F64, aside: F64) -> Vector {
  up = (middle_of(tab, hinge) - middle_of(tab, ".collar")).degrees()
  middle_of(tab, ".collar")
    + (polar(up, along) + polar(up + 90.0, aside)) * (paper_size(tab) / paper_width)
}
