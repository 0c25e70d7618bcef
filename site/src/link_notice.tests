import test_tabs { css }
import ./helpers { buses, open_street }

with test_tabs

const link = "/?street={buses}"

test "the notice is on the first screen, and covers no part of the road and no control" {
  set_time_limit(120s)
  tab = open_street(address: link)
  for (width, height) in [(1280, 800), (844, 390), (390, 800), (320, 568)] {
    tab.resize(width, height)
    notice = tab.bounding_box(css(".link-notice"))
    expect 0.0 <= notice.y and notice.y + notice.height <= F64(height)
    expect not tab.overflows_horizontally(css("html, .link-notice"))
    others = css("canvas, .transport, select, input, button:not(.link-notice *)")
    expect not tab.bounding_boxes(others).any(box => box.overlaps(notice))
  }
}

test "Tab goes on to the street once the button has gone" {
  tab = open_street(address: link)
  tab.press_in("Make this mine", "enter")
  tab.press("tab")
  expect tab.is_focused("Hi-hat lane: Bus")
}
