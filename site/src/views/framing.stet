// Panning a zoomed chart to the handle that has the focus.
import page { Rect }
import extra/zoomable { Zoom }
import ./frame

// A handle is brought this many pixels inside the frame, to show what's just beyond it.
const clearance = 24.0

// Where something lies across the window, or down it, in pixels.
data Span { from: F64, to: F64 }

fn across(box: Rect) -> Span { Span { from: box.x, to: box.x + box.width } }
fn down(box: Rect) -> Span { Span { from: box.y, to: box.y + box.height } }

// Returns none if the handle is in view already. One that may be too large for the frame gives the
// class "spot" to the part that has to show.
pub fn showing_focus(zoom: Zoom) -> Zoom? {
  (shown, picture) = (try frame.box(), try frame.zoomed_paper())
  handle = try page.rect(".handle:focus")
  if across(shown).holds(across(handle)) and down(shown).holds(down(handle)) { return none }

  parts = [handle, page.rect(".handle:focus .spot") else handle]
  Zoom(
    zoom.scale,
    middle_showing(parts.map(across), across(shown), across(picture)),
    middle_showing(parts.map(down), down(shown), down(picture)),
  )
}

// Moves the frame just far enough to show each part in turn, without leaving the picture. Returns
// where its middle then is, as a share of the picture.
fn middle_showing(parts: [Span], shown: Span, picture: Span) -> F64 {
  if shown.size() >= picture.size() { return 0.5 }
  half = shown.size() / 2.0
  var middle = shown.from + half
  for part in parts {
    middle = keep_between(middle, part.to + clearance - half, part.from - clearance + half)
  }

  (keep_between(middle, picture.from + half, picture.to - half) - picture.from) / picture.size()
}

fn keep_between(value: F64, one: F64, other: F64) -> F64 {
  value.clamp(min(one, other), max(one, other))
}

fn Span.size(self) -> F64 { @to - @from }
fn Span.holds(self, other: Span) -> Bool { @from <= other.from and other.to <= @to }
