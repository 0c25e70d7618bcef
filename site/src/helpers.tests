// What the page tests share.
import test_tabs { BrowserTab, TestColor, css, open_blank_tab, open_tab, wait }
import ./rules/code { decode_route, encode_route }
import ./rules/route { Route }
import ./rules/sample_routes { only_street }
import ./rules/street { Street }
import ./rules/units { Tempo }
import ./sound/cues { Cue }
import ./sound/instruments { Sound }
import ./sound/speaker { Reading, Speaker }

// Frames are slow to draw without a GPU, so the tests ask for few of them.
pub fn open_street(address: Str = "/") -> BrowserTab {
  tab = open_tab(address)
  tab.set_frame_rate(5)
  wait(200ms)
  tab
}

// Opens the page with this route saved as your own, at a frame rate that suits a long listen.
pub fn open_route(route: Route) -> BrowserTab {
  tab = open_blank_tab()
  tab.store(:local, "street", encode_route(route))
  tab.visit("/")
  tab.set_frame_rate(1)
  tab
}

pub fn stored_route(tab: BrowserTab) -> Route {
  decode_route(tab.stored(:local, "street") else "") else panic("no route is saved")
}

// The color at a point of the picture, in its own units. Dash d is at x = 60d, and in lane l
// it's at y = 214 + 66l.
pub fn color_at(tab: BrowserTab, x: F64, y: F64) -> TestColor {
  canvas = tab.bounding_box(css("canvas"))
  zoom = max(canvas.width, canvas.height) / 1320.0
  (along, across) = ((x + 360.0) * zoom, y * zoom)
  point = if canvas.width > canvas.height { (along, across) } else { (across, along) }
  tab.color_at(css("canvas"), point.0, point.1)
}

// Whether the picture has a walnut's shell on this dash. It looks on both sides of the paint, since
// a groove or the seam may be at any one point.
pub fn shows_walnut(tab: BrowserTab, lane: Int, dash: Int) -> Bool {
  [(-5.0, 6.0), (4.0, 6.0), (-4.0, -6.0)].any(((x, y)) => {
    color = color_at(tab, F64(60 * dash) + x, F64(214 + 66 * lane) + y)
    color.r > color.b + 70
  })
}

pub fn shows_wheel(tab: BrowserTab, lane: Int, x: F64) -> Bool {
  color = color_at(tab, x, F64(214 + 66 * lane))
  min(color.r, min(color.g, color.b)) > 245
}

// Nothing else on the ground is as black as a crow.
pub fn shows_crow(tab: BrowserTab, x: F64, y: F64) -> Bool { color_at(tab, x, y).b < 25 }

// Whether the page's controls show this street, in every part, and this tempo.
pub fn shows_street(tab: BrowserTab, street: Street, tempo: Tempo = 120) -> Bool {
  var walnuts = List<Text>()
  for number, lane in street.lanes {
    for dash, has_walnut in lane.walnuts {
      if has_walnut { walnuts.push("#dash-{number}-{dash}") }
    }
  }

  pressed = ".dashes [aria-pressed=true]"
  tab.count(css(pressed)) == walnuts.size
    and (walnuts.is_empty() or tab.count(css("{pressed}:is({walnuts.join(", ")})")) == walnuts.size)
    and tab.texts(css(".lane-sign small")) == street.lanes.map(lane => "{lane.vehicle.label}")
    and tab.texts(css(".shop")) == street.signs.map(sign => street.scale.note_of(sign).name())
    and tab.value("Tempo") == "{tempo}"
    and tab.value("Scale") == street.scale.name
    and tab.value("Swing") == street.swing.name
    and tab.value("Green lasts") == street.green_time.name
}

// The same, for the street and the tempo of a route that has one leg.
pub fn shows_alone(tab: BrowserTab, route: Route) -> Bool {
  shows_street(tab, only_street(route), tempo: route.tempo)
}

// The opening street, with a bit for each dash of the Kick lane.
pub fn street_with(kicks: Int) -> Text {
  "120.midnight.short.2535453225657643.scooter-aaaa.bus-0404.truck-0400.taxi-0909"
    + ".bubble_car-4929.van-{kicks.hex(4)}"
}

pub const link_notice_text = "This street came from a link, and isn't saved here."
pub const buses = "120.midnight.short.2535453225657643" + ".bus-0101".repeat(6)

pub fn has_walnut(tab: BrowserTab, dash: Str) -> Bool {
  tab.attribute(dash, "aria-pressed") == "true"
}

pub fn shows_kicks(tab: BrowserTab, kicks: Int) -> Bool {
  shows_alone(tab, decode_route(street_with(kicks)) else panic("that's a street"))
}

pub fn shared_address(tab: BrowserTab) -> Text {
  tab.click("Share")
  (_, some(query)) = (tab.copied() else "").cut('?') else panic("no link was copied")
  "/?{query}"
}

// The route as the page shows it, such as "[A] B> C", where A is on show and B is next. A "~" marks
// a leg that's chosen for the red after.
pub fn route_shown(tab: BrowserTab) -> Text {
  on_show = tab.attribute(css(".leg[aria-current=step]"), "aria-label") else ""
  var legs = List<Text>()
  for i, letter in tab.texts(css(".leg b")) {
    mark = if tab.count(css("li:nth-child({i + 1}) .leg"), showing: "next") == 1 {
      ">"
    } else {
      "~".repeat(tab.count(css("li:nth-child({i + 1}) .leg"), showing: "then"))
    }

    legs.push(if on_show.starts_with("Leg {i + 1}:") { "[{letter}]{mark}" } else { letter + mark })
  }

  legs.join(" ")
}

// Legs are counted from 1.
pub fn leg_sign(number: Int) -> Text { css(".leg[aria-label^='Leg {number}:']") }

pub fn add_leg(tab: BrowserTab, choice: Str) {
  tab.click("Add a leg")
  tab.click(css("[role=menuitem]", showing: choice))
}

pub fn remove_leg(tab: BrowserTab, number: Int) {
  tab.click("Remove a leg")
  tab.click(css("[role=menuitem]", showing: "Leg {number}:"))
}

pub fn choose_vehicle(tab: BrowserTab, voice: Str, vehicle: Str) {
  tab.click(css(".lane-sign", showing: voice))
  tab.click(css(".choice", showing: vehicle))
}

// A speaker whose clock keeps pace with the page's. It starts from 0 when the speaker is opened.
// It has no latency until `slow_from`.
pub data FakeSpeaker { latency: Int = 0, slow_from: Int = 0, opened_at: Int? = none }

pub FakeSpeaker is Speaker {
  fn open(edit self) -> Speaker.open {
    @opened_at = none
    :opened
  }

  fn clock(edit self, page_time: Int) -> Reading? {
    start = @opened_at else page_time
    @opened_at = start
    now = page_time - start
    Reading { now, offset: -start - (if now >= @slow_from { @latency } else { 0 }) }
  }

  fn play(self, _cues: [Cue], _at: Int) {}
  fn bend_rev(self, _semitones: F64, _at: Int) {}
  fn set_volume(self, _percent: Int) {}
  fn hush(self) {}
}

// Most tests play at 120 beats a minute. A tick is then this many microseconds, and the first
// downbeat comes ten ticks after the press.
const tick_length = 62_500
pub const first_downbeat = 10 * tick_length

pub fn play_to_downbeat(tab: BrowserTab) {
  tab.click("Turn the light green")
  wait(Duration.from_ms(first_downbeat / 1000))
}

// The times that a sound has been booked for, in microseconds from the press.
pub fn times_of(sound: Sound) -> List<Int> {
  Speaker.play.calls
    .filter(call => call.args.cues.any(cue => cue.sound == sound))
    .map(call => call.args.at)
}

// The same, in milliseconds from the first downbeat.
pub fn heard(sound: Sound) -> List<Int> {
  times_of(sound).map(time => (time - first_downbeat) / 1000)
}

// Just these ticks have been booked, each once, in order and for its own time.
pub fn expect_ticks_booked(count: Int) {
  expect Speaker.play.calls.map(call => call.args.at)
    == List.filled_by(count, i => (i + 1) * tick_length)
}
