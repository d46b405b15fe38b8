// Opening the dividers by their collar, and carrying them by their hinge, at any span.
import test_tabs { BrowserTab, css, open_tab }
import ../helpers { at, carry_dividers, part_of, position_of }
import ../rules/geometry { Point }
import ../rules/vector { Vector, polar }
import ./pixels { in_pixels, middle_of, open_by_touch, pixel_at, pull }

with test_tabs

const hinge = ".dividers circle.steel"

fn needle_on(tab: BrowserTab) -> Vector { position_of(tab, css(".dividers")) }
fn span_on(tab: BrowserTab) -> Int { Point.nearest(position_of(tab, css(".lead"))).y.abs() }
fn opening(tab: BrowserTab, by: F64) -> Vector { part_of(tab, ".dividers", by) - needle_on(tab) }

fn set_span(tab: BrowserTab, span: Int) {
  while span_on(tab) != span {
    fast = if (span_on(tab) - span).abs() >= 500 { "shift+" } else { "" }
    tab.press_in("Open the dividers", fast + if span_on(tab) < span { "up" } else { "down" })
  }
}

// The pixel that's this far up the leg from the collar's middle, and this far to one side.
fn on_collar(tab: BrowserTab, along: F64, aside: F64) -> Vector {
  up = (middle_of(tab, hinge) - middle_of(tab, ".collar")).degrees()
  middle_of(tab, ".collar") + in_pixels(tab, polar(up, along) + polar(up + 90.0, aside))
}

test "nearly closed dividers are opened by their collar, and carried by their hinge" {
  set_time_limit(180s)
  (across, down, by_finger) = each((390, 800, true), (1180, 820, true), (1180, 820, false))
  address = "/?chart=72&exercise=estimate&level=navigator"
  tab = if by_finger {
    open_by_touch(address, across: across, down: down)
  } else {
    open_tab(address)
  }

  tab.resize(across, down)
  for (span, opened) in [(300, "1.30 M"), (100, "1.10 M")] {
    carry_dividers(tab, at(6000, 4500))
    set_span(tab, span)
    needle = needle_on(tab)
    pull(tab, middle_of(tab, hinge), at(-500, 0), by_finger)
    expect needle_on(tab).distance_to(needle + at(-500, 0)) < 30.0 and span_on(tab) == span

    carried = needle_on(tab)
    pull(tab, middle_of(tab, ".collar"), opening(tab, 1000.0), by_finger)
    expect tab.texts(css(".span-readout")) == [opened] and needle_on(tab) == carried
  }
}

// The dividers lie on one side in the middle of this chart, and on the other near its edge.
test "at any span, all of the collar opens and closes the dividers, and the hinge and needle carry them" {
  set_time_limit(480s)
  (by_finger, across, east) = each((true, 1180, 6000), (true, 390, 11_500), (false, 1280, 6000))
  tab = if by_finger { open_by_touch("/", across: across, down: 820) } else { open_tab("/") }
  carry_dividers(tab, at(east, 500))
  needle = needle_on(tab)
  for span in [50, 100, 150, 200, 300, 450, 600, 1000, 3500, 7000] {
    set_span(tab, span)
    for (along, aside) in [(0.0, 0.0), (-100.0, 55.0), (100.0, -55.0)] {
      pull(tab, on_collar(tab, along, aside), opening(tab, 200.0), by_finger)
      expect span_on(tab) == span + 200 and needle_on(tab) == needle
      pull(tab, on_collar(tab, along, aside), opening(tab, -200.0), by_finger)
      expect span_on(tab) == span and needle_on(tab) == needle
    }

    pull(tab, middle_of(tab, hinge), at(0, 300), by_finger)
    expect needle_on(tab).distance_to(needle + at(0, 300)) < 2.0 and span_on(tab) == span
    pull(tab, pixel_at(tab, needle_on(tab)), needle - needle_on(tab), by_finger)
    expect needle_on(tab) == needle and span_on(tab) == span
  }
}

test "the readout doesn't hide the collar of nearly closed dividers" {
  tab = open_tab("/")
  for span in [500, 300, 50] {
    set_span(tab, span)
    expect not tab.bounding_box(css(".collar")).overlaps(tab.bounding_box(css(".span-readout")))
  }
}

test "pressing the collar leaves the keys to open the dividers" {
  tab = open_tab("/")
  pull(tab, middle_of(tab, ".collar"), at(0, 0), false)
  expect tab.is_focused("Open the dividers") and tab.count(css(":focus-visible")) == 0
  tab.press("up")
  expect tab.texts(css(".span-readout")) == ["1.05 M"]
}
