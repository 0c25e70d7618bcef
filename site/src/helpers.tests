// What the page tests share.
import test_tabs { BrowserTab, TestColor, css, open_tab, wait }

// Frames are slow to draw without a GPU, so the tests ask for few of them.
pub fn open_street(address: Str = "/") -> BrowserTab {
  tab = open_tab(address)
  tab.set_frame_rate(5)
  wait(200ms)
  tab
}

// The color at a point of the picture, in its own units. Dash d is at x = 60d, and the middle of
// lane l is at y = 201 + 66l.
pub fn color_at(tab: BrowserTab, x: F64, y: F64) -> TestColor {
  zoom = tab.bounding_box(css("canvas")).width / 1320.0
  tab.color_at(css("canvas"), (x + 360.0) * zoom, y * zoom)
}
