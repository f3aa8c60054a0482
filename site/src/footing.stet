// Keeps the page still under the keeper's hand. A drag, or the clock during one, can change the
// height of what's around the tank, so app.css holds the page as the last press found it.
import page { Rect }

// app.stet gives these ids to what lies above the tank.
pub const header_id = "page-header"
pub const strip_id = "strip"

// These are in pixels.
pub var page_height = 0.0
pub var header_height = 0.0
pub var strip_height = 0.0

// The page stays long enough for this after the drag too, until it's next scrolled or resized.
pub var scroll = 0.0

fn box_of(selector: Str) -> Rect { page.rect(selector) else panic("the page is drawn") }

pub fn measure() {
  @page_height = box_of("body").height
  @header_height = box_of("#{header_id}").height
  @strip_height = box_of("#{strip_id}").height
  @scroll = -box_of("body").y
}

task follow_window {
  run while @scroll > 0.0

  await Window.wait_for(["scroll", "resize"])
  @scroll = 0.0
}
