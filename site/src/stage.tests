import test_tabs { BoundingBox, BrowserTab, TestColor, css, open_blank_tab, wait }
import ./helpers { color_at, open_route, open_street, remove_leg, shows_walnut }
import ./rules/code { encode_route }
import ./rules/sample_routes { seeded_route }

with test_tabs

test "the dashes are brighter on the beat, at any size of window" {
  tab = open_street()
  for width in [1280, 900] {
    tab.resize(width, 800)
    wait(200ms)
    [beat, offbeat, asphalt] =
      [120.0, 180.0, 150.0].map(x => color_at(tab, x, 346.0).g) else panic("there are three")
    expect beat > offbeat + 30 and offbeat > asphalt + 20
  }
}

test "on a phone the street runs down the screen, with each button still over its dash" {
  tab = open_street()
  tab.resize(360, 800)
  tab.tap("Taiko, step 4")
  wait(1200ms)
  expect not tab.overflows_horizontally(css("html"))
  (canvas, button) = (tab.bounding_box(css("canvas")), tab.bounding_box("Taiko, step 4"))
  expect canvas.height.is_near(2.0 * canvas.width, 1.0)
  expect (button.x - canvas.x).is_near(canvas.width * 300.0 / 660.0, 1.0)
  expect (button.y - canvas.y).is_near(canvas.width * 510.0 / 660.0, 1.0)
  expect shows_walnut(tab, 2, 3) and not shows_walnut(tab, 2, 5)
  tab.press_in("Taiko, step 4", "down")
  expect tab.is_focused("Taiko, step 5")
}

test "in a narrow window, the dash that the arrows reach isn't hidden behind the buttons" {
  tab = open_street()
  tab.resize(390, 800)
  tab.press_in("Kick, step 14", "down")
  expect tab.is_focused("Kick, step 15")
  expect not tab.bounding_box("Kick, step 15").overlaps(tab.bounding_box(css(".transport")))
}

test "wherever Tab and the arrows lead, the focus can be seen" {
  set_time_limit(5m)
  (width, height) = each((390, 800), (640, 520), (640, 400))
  tab = open_street()
  tab.resize(width, height)
  tab.focus("Kick, step 1")
  for key in List.filled(16, "down") + List.filled(26, "tab") {
    tab.press(key)
    if tab.count(css(".transport :focus")) == 1 { continue }
    focus = tab.bounding_box(css(":focus"))
    expect 0.0 <= focus.y and focus.y + focus.height <= F64(height)
    expect not focus.overlaps(tab.bounding_box(css(".transport")))
  }

  expect tab.is_focused("Green lasts")
}

test "the wipers move, unless less motion has been asked for" {
  tab = open_street()
  is_reduced = each(true, false)
  tab.set_reduced_motion(is_reduced)
  wait(200ms)
  before = across_the_bus_windshield(tab)

  // One frame on, they'd be passing the same place on their way back.
  wait(400ms)
  expect (across_the_bus_windshield(tab) == before) == is_reduced
}

fn across_the_bus_windshield(tab: BrowserTab) -> List<TestColor> {
  List.filled_by(16, i => color_at(tab, -43.0, 254.0 + F64(i)))
}

fn is_on_first_screen(tab: BrowserTab, parts: Str, width: Int, height: Int) -> Bool {
  boxes = tab.bounding_boxes(css(parts))
  boxes.size == parts.split(',').list().size and boxes.all(box => {
    0.0 <= min(box.x, box.y)
      and box.x + box.width <= F64(width)
      and box.y + box.height <= F64(height)
  })
}

test "with sixteen legs, the road and the start button are on the first screen, notice or none" {
  set_time_limit(120s)
  route = seeded_route("ABCDEFABCDEFABCD")
  tab = if each(true, false) {
    open_route(route)
  } else {
    open_street(address: "/?street={encode_route(route)}")
  }

  tab.resize(1280, 800)
  expect is_on_first_screen(tab, ".dashes, .gantry, .route, .go", 1280, 800)
  tab.resize(844, 390)
  expect is_on_first_screen(tab, ".dashes, .gantry, .go", 844, 390)
  others = tab.bounding_boxes(css("canvas, .board, .settings, .toolbar"))
  expect not others.any(box => box.overlaps(tab.bounding_box(css(".transport"))))
  remove_leg(tab, 16)
  expect tab.count(css(".leg")) == 15
}

test "with sixteen legs, Swing is beside Scale, on a laptop's first screen and within a phone's width" {
  set_time_limit(120s)
  tab = open_route(seeded_route("ABCDEFABCDEFABCD"))
  for (width, height) in [
    (1280, 800), (1280, 720), (844, 390), (500, 900), (390, 844), (320, 568),
  ] {
    tab.resize(width, height)
    (scale, swing) = (tab.bounding_box("Scale"), tab.bounding_box("Swing"))
    expect swing.y == scale.y and scale.x + scale.width < swing.x
    expect swing.x + swing.width <= F64(width) and not tab.overflows_horizontally(css("html"))
    if width == 1280 {
      expect is_on_first_screen(tab, ".dashes, .gantry, .route, .go, .settings", width, height)
    }
  }

  tab.resize(390, 844)
  tab.press_in("Swing", "down")
  expect tab.value("Swing") == "slight"
  expect not tab.bounding_box("Swing").overlaps(tab.bounding_box(css(".transport")))
}

test "on a small phone on its side, the street lies across the first screen" {
  set_time_limit(120s)
  tab = open_street()
  for (width, height) in [(667, 375), (640, 360), (568, 320)] {
    tab.resize(width, height)
    wait(200ms)
    canvas = tab.bounding_box(css("canvas"))
    expect canvas.width.is_near(2.0 * canvas.height, 1.0)
    expect is_on_first_screen(tab, ".dashes, .go", width, height)
    expect shows_walnut(tab, 5, 4) and not shows_walnut(tab, 5, 5)
  }
}

// Each is a phone's short side and its long one. The last three have a browser's bars taken off.
const phones = [
  (320, 480), (320, 533), (320, 568), (360, 640), (375, 667), (360, 700), (360, 740), (390, 844),
  (430, 932), (260, 568), (280, 653), (300, 780),
]

const page_parts =
  "h1, .toolbar button, .link-notice, .gantry, .shops, .dashes, .board, .settings > *"

fn are_apart(boxes: [BoundingBox]) -> Bool {
  boxes.all(box => boxes.count(other => other.overlaps(box)) == 1)
}

test "on any phone, the street and its arrows run the long way, and nothing is covered or cut off" {
  set_time_limit(5m)
  tab = open_blank_tab()
  tab.add_touch_screen()
  tab.visit(each("/", "/?street={encode_route(seeded_route("ABCDEFABCDEFABCD"))}"))
  tab.set_frame_rate(1)
  for (short, long) in phones {
    for (width, height) in [(long, short), (max(short, 320), long)] {
      is_on_its_side = width > height
      tab.resize(width, height)
      tab.press_in("Hi-hat, step 1", if is_on_its_side { "right" } else { "down" })
      expect tab.is_focused("Hi-hat, step 2")
      tab.scroll_by(css("h1"), 0.0, -2000.0)
      canvas = tab.bounding_box(css("canvas"))
      expect (canvas.width > canvas.height) == is_on_its_side
      expect not tab.overflows_horizontally(css("html"))
      boxes = tab.bounding_boxes(
        css(if is_on_its_side { "{page_parts}, .transport button" } else { page_parts })
      )
      expect are_apart(boxes)
      expect boxes.all(box => 0.0 <= box.x and box.x + box.width <= F64(width))
      if is_on_its_side {
        expect is_on_first_screen(tab, "h1, .dashes, .go", width, height)
      }
    }
  }
}
