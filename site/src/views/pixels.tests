// Steps that place a pointer in the pixels of the chart's frame, since the chart moves under it as
// it zooms. The steps in helpers.tests go by the chart's own units.
import test_tabs { BrowserTab, css, open_blank_tab }
import ../chart/sheet { margin, paper_width }
import ../rules/vector { Vector }

const chart_frame = ".zoomable-frame"

pub fn open_by_touch(address: Str, across: Int = 390, down: Int = 800) -> BrowserTab {
  tab = open_blank_tab()
  tab.add_touch_screen()
  tab.resize(across, down)
  tab.visit(address)
  tab
}

pub fn paper_size(tab: BrowserTab) -> F64 { tab.bounding_box(css("svg.chart")).width.round() }

// How many pixels a run on the chart covers.
pub fn in_pixels(tab: BrowserTab, run: Vector) -> Vector { run * (paper_size(tab) / paper_width) }

pub fn pixel_at(tab: BrowserTab, position: Vector) -> Vector {
  (paper, window) = (tab.bounding_box(css("svg.chart")), tab.bounding_box(css(chart_frame)))
  Vector { x: paper.x - window.x, y: paper.y - window.y }
    + (position + margin) * (paper.width / paper_width)
}

pub fn middle_of(tab: BrowserTab, selector: Str) -> Vector {
  (box, window) = (tab.bounding_box(css(selector)), tab.bounding_box(css(chart_frame)))
  Vector { x: box.x + box.width / 2.0 - window.x, y: box.y + box.height / 2.0 - window.y }
}

pub fn land(tab: BrowserTab, finger: Int, pixel: Vector) {
  tab.finger_down(css(chart_frame), pixel.x, pixel.y, finger: finger)
}

pub fn slide(tab: BrowserTab, finger: Int, pixel: Vector) {
  tab.finger_move(css(chart_frame), pixel.x, pixel.y, finger: finger)
}

// Drags from a pixel, by a run on the chart.
pub fn pull(tab: BrowserTab, from: Vector, run: Vector, by_finger: Bool) {
  to = from + in_pixels(tab, run)
  if by_finger {
    land(tab, 1, from)
    slide(tab, 1, to)
    tab.finger_up()
  } else {
    tab.point_at(css(chart_frame), from.x, from.y)
    tab.pointer_down()
    tab.point_at(css(chart_frame), to.x, to.y)
    tab.pointer_up()
  }
}
