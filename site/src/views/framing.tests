// The zoom buttons, and what does and doesn't pan a zoomed chart.
import test_tabs { BoundingBox, BrowserTab, css, open_tab }
import ../helpers { at, carry_dividers, drag, position_of, slide_rules, steer }
import ./pixels { paper_size }

with test_tabs

fn zoom_buttons(tab: BrowserTab) -> List<BoundingBox> {
  ["Zoom in", "Zoom out", "Show all"].map(label => tab.bounding_box(label))
}

fn is_in_view(tab: BrowserTab, target: Str) -> Bool {
  (frame, box) = (tab.bounding_box(css(".chart-frame")), tab.bounding_box(target))
  frame.x <= box.x <= frame.x + frame.width - box.width
    and frame.y <= box.y <= frame.y + frame.height - box.height
}

// Far in, the rules and the dividers are larger than the frame, so this looks for their rings.
fn expect_focus_shown(tab: BrowserTab, window: BoundingBox) {
  part = css(".handle:focus :is(.ring, .knob, .pencil, .pin > path), .waypoint :focus > rect")
  expect is_in_view(tab, part) and tab.bounding_box(part).overlaps(window)
}

test "at 1280 by 800, the zoom buttons don't cover the scales" {
  tab = open_tab("/")
  tab.resize(1280, 800)
  expect not zoom_buttons(tab).any(it => it.overlaps(tab.bounding_box(css(".border"))))
}

test "in any window, the zoom buttons can be pressed, and cover neither the chart nor a control" {
  set_time_limit(180s)
  (across, down) = each((360, 640), (860, 1000), (861, 600), (1024, 768), (1280, 800), (1920, 1080))
  tab = open_tab("/")
  tab.set_reduced_motion(true)
  tab.resize(across, down)
  for is_debrief in [false, true] {
    if is_debrief { steer(tab, "124", "76") }
    others = tab.bounding_boxes(css("svg.chart, .toolbar > *, .notebook"))
    expect not zoom_buttons(tab).any(button => others.any(it => it.overlaps(button)))
    tab.click("Zoom in")
  }
}

test "the instruments follow the pointer when the chart is zoomed, and don't pan it" {
  tab = open_tab("/")
  slide_rules(tab, at(5955, 4530))
  whole = tab.bounding_box(css("svg.chart"))
  tab.click("Zoom in")
  test_tabs.wait(1s)
  zoomed = tab.bounding_box(css("svg.chart"))
  drag(tab, at(6000, 4500), at(5000, 5000))
  expect position_of(tab, css(".rules")).distance_to(at(5000, 5000)) < 30.0
  expect zoomed.width > 1.9 * whole.width and tab.bounding_box(css("svg.chart")) == zoomed
}

test "Tab and the arrow keys keep the dividers in view on a zoomed chart" {
  set_time_limit(120s)
  (tab, dividers) = (open_tab("/"), "Carry the dividers")
  for _ in 0..2 { tab.click("Zoom in") }
  zoomed = paper_size(tab)
  expect not is_in_view(tab, dividers)
  tab.press("shift+tab")
  expect tab.is_focused(dividers) and is_in_view(tab, dividers) and paper_size(tab) == zoomed
  for _ in 0..100 { tab.press("right") }
  expect position_of(tab, css(".dividers")) == at(5000, 4000)
  expect is_in_view(tab, dividers) and paper_size(tab) == zoomed
}

test "in any window, each handle is in view once the keyboard has focused or moved it" {
  set_time_limit(240s)
  (exercise, across, down, zooms) =
    each(("passage", 1280, 800, 3), ("fix", 1900, 700, 2), ("fix", 390, 700, 3))
  tab = open_tab("/?exercise={exercise}")
  tab.resize(across, down)
  window = BoundingBox { x: 0.0, y: 0.0, width: F64(across), height: F64(down) }
  for _ in 0..zooms { tab.click("Zoom in") }
  zoomed = paper_size(tab)
  tab.focus(css(".zoomable-frame"))
  for _ in 0..tab.count(css(".handle")) {
    tab.press("tab")
    expect_focus_shown(tab, window)
    for key in ["shift+down", "shift+right", "shift+up", "shift+left"] {
      for _ in 0..(if tab.is_focused("Open the dividers") { 1 } else { 3 }) { tab.press(key) }
      expect_focus_shown(tab, window)
    }
  }

  expect paper_size(tab) == zoomed
}

test "the keyboard pans nothing while its handle is in view" {
  (tab, paper) = (open_tab("/?exercise=passage"), css("svg.chart"))
  for _ in 0..2 { tab.click("Zoom in") }
  zoomed = tab.bounding_box(paper)
  tab.press("shift+tab")
  tab.press("shift+right")
  expect tab.is_focused("Move waypoint 1") and tab.bounding_box(paper) == zoomed
}

test "a mouse or a finger pans nothing by taking a handle that's partly out of view" {
  (tab, paper, dividers) = (open_tab("/"), css("svg.chart"), "Carry the dividers")
  carry_dividers(tab, at(7400, 4500))
  for _ in 0..2 { tab.click("Zoom in") }
  tab.press("tab")
  zoomed = tab.bounding_box(paper)
  if each(true, false) {
    drag(tab, at(7400, 4500), at(7400, 4500))
  } else {
    tab.finger_down(paper, 7400.0, 4500.0)
    tab.finger_up()
  }

  expect tab.is_focused(dividers) and not is_in_view(tab, dividers)
  expect tab.bounding_box(paper) == zoomed
}
