// The frame that the chart is panned and zoomed in. Only this module knows the markup that
// extra/zoomable draws. Each box is in the window's pixels, and is none once the chart has gone.
import page { Rect }

pub const most_zoom = 6.0

pub fn box() -> Rect? { page.rect(".zoomable-frame") }

// The paper as it's drawn now, which may reach beyond the frame.
pub fn zoomed_paper() -> Rect? { page.rect(".zoomable-picture") }

// The paper as it would be drawn if all of it showed.
pub fn fitted_paper() -> Rect? { page.rect(".zoomable-fit") }
