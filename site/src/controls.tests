import test_tabs { BrowserTab, css, wait }
import ./helpers {
  FakeSpeaker, color_at, first_downbeat, heard, open_route, open_street, play_to_downbeat, times_of,
}
import ./rules/route { Route }
import ./rules/sample_routes { four_kicks }
import ./sound/speaker { Speaker }

with test_tabs, Speaker = FakeSpeaker {}

test "a new tempo takes over from the last tick that was booked" {
  tab = open_street()
  tab.click("Turn the light green")
  tab.type("Tempo", "150")
  expect tab.is_visible("150 bpm")
  wait(1200ms)

  // Five ticks of 62.5 ms were booked at the press, and five of 50 ms lead to the downbeat.
  expect times_of(:kick) == [562_500, 962_500, 1_362_500]
}

test "a swing that's chosen before the music starts is heard from the first downbeat" {
  tab = open_route(Route(four_kicks(:straight), 120))
  expect tab.texts(css("option"))[5..10] == ["Straight (50%)", "55%", "60%", "66%", "75%"]
  tab.type("Swing", "66%")
  tab.click("Turn the light green")
  wait(5500ms)
  expect heard(:kick) == [0, 330, 500, 830, 4000, 4330, 4500, 4830]
}

test "a new swing takes over on the first beat that isn't booked, and no beat moves" {
  set_time_limit(120s)
  var street = four_kicks(:straight)
  street.lanes[5].walnuts = [true; 16]
  tab = open_route(Route(street, 120))
  play_to_downbeat(tab)

  // Each of these comes with part of a beat already booked.
  tab.type("Swing", "75%")
  wait(1100ms)
  tab.type("Swing", "60%")
  wait(300ms)
  tab.click("Undo")
  tab.click("Undo")
  wait(900ms)
  expect heard(:kick) == [0, 250, 500, 875, 1000, 1375, 1500, 1800, 2000, 2250, 2500]
}

test "a scale retunes the signs" {
  tab = open_street()
  tab.type("Scale", "Rainy hirajoshi")
  expect tab.texts(css(".shop"))[..5] == ["A4", "E5", "B4", "E5", "C5"]
}

test "a volume that's set before the music starts is the one that it starts at" {
  tab = open_street()
  tab.type("Volume", "30")
  before = Speaker.set_volume.calls.size
  tab.click("Turn the light green")
  expect Speaker.set_volume.calls[before].args.percent == 30
}

test "calling red brings one breakdown to a light that's held on green" {
  set_time_limit(120s)
  tab = open_street()
  tab.set_frame_rate(1)
  tab.type("Green lasts", "Until I call red")
  expect tab.is_disabled("Call red")
  tab.click("Turn the light green")
  wait(2s)
  expect tab.is_visible("Green, bar 1.") and color_at(tab, -202.0, 58.0).g > 240
  tab.click("Call red")
  expect tab.is_disabled("Red is coming")
  wait(4s)
  expect tab.is_visible("Red. The crows peck out your pattern.") and tab.is_disabled("Call red")
  expect color_at(tab, -202.0, 58.0).g < 120 and color_at(tab, -94.0, 58.0).r > 240
  expect times_of(:wiper).first() == 4_625_000 and times_of(:kick).last() == 4_125_000
  wait(9s)
  expect tab.is_visible("Green, bar 2.") and tab.is_enabled("Call red")
}

test "stopping forgets a call for red" {
  tab = open_street()
  play_to_downbeat(tab)
  tab.click("Call red")
  tab.click("Stop the traffic")
  wait(200ms)
  expect tab.is_visible("The traffic is waiting for you.") and tab.is_disabled("Call red")
}

fn scroll_to_sliders(tab: BrowserTab) {
  tab.focus("Green lasts")
  tab.scroll_by(css("footer"), 0.0, 2000.0)
}

test "a swipe down from a slider's left end scrolls the page and nothing else, and a slide works" {
  set_time_limit(120s)
  tab = open_street()
  tab.resize(390, 844)
  tab.click("Turn the light green")
  for slider in ["Tempo", "Volume"] {
    scroll_to_sliders(tab)
    top = tab.bounding_box(slider).y
    tab.finger_down(slider, 4.0, 8.0)
    wait(600ms)
    tab.finger_move(slider, 4.0, 208.0)
    tab.finger_up()
    wait(600ms)
    expect tab.bounding_box(slider).y > top + 100.0
  }

  expect tab.texts(css(".settings b")) == ["120 bpm", "85%"] and tab.is_disabled("Undo")
  expect times_of(:kick) == List.filled_by(5, i => first_downbeat + i * 500_000)
  expect Speaker.set_volume.calls.map(call => call.args.percent) == [85]

  scroll_to_sliders(tab)
  tab.finger_down("Tempo", 90.0, 8.0)
  tab.finger_move("Tempo", 175.0, 8.0)
  tab.finger_up()
  expect tab.is_visible("160 bpm")
  tab.click("Undo")
  expect tab.is_visible("120 bpm") and tab.is_disabled("Undo")
}

fn settings(tab: BrowserTab) -> List<Text> {
  tab.texts(css(".settings b")) + [tab.value("Tempo"), tab.value("Volume")]
}

// Each is how far a finger goes across and down. The first is a tap.
const gestures = [
  (0.0, 0.0), (0.0, 120.0), (0.0, -120.0), (3.0, 2.0), (30.0, 90.0), (-60.0, 60.0), (60.0, 60.0),
  (60.0, 0.0), (-60.0, 20.0), (60.0, -50.0),
]

test "a finger that scrolls never moves a slider, and any other sets it as the mouse would" {
  set_time_limit(5m)
  slider = each("Tempo", "Volume")
  tab = open_street()
  tab.set_frame_rate(1)
  tab.resize(390, 400)
  var scrolls = 0
  for i, (across, down) in gestures {
    scroll_to_sliders(tab)
    tab.scroll_by(css("footer"), 0.0, -60.0)
    (before, saved) = (settings(tab), tab.stored(:local, "history"))
    (top, volumes) = (tab.bounding_box(slider).y, Speaker.set_volume.calls.size)
    x = 70.0 + 20.0 * F64(i % 3)
    tab.finger_down(slider, x, 8.0)
    expect settings(tab) == before
    tab.finger_move(slider, x + across, 8.0 + down)
    held = settings(tab)
    tab.finger_up()
    lifted = settings(tab)
    if tab.bounding_box(slider).y != top {
      scrolls += 1
      expect held == before and lifted == before and tab.stored(:local, "history") == saved
      expect Speaker.set_volume.calls.size == volumes
      continue
    }

    // A slide is heard as it goes, and a finger that only trembles has tapped.
    is_tap = across.abs() < 5.0
    expect lifted != before and held == if is_tap { before } else { lifted }
    tab.point_at(slider, if is_tap { x } else { x + across }, 8.0)
    tab.pointer_down()
    tab.pointer_up()
    expect settings(tab) == lifted
    if slider == "Tempo" {
      tab.click("Undo")
      expect settings(tab) == before and tab.is_disabled("Undo")
    } else {
      tab.type(slider, "85")
    }
  }

  expect scrolls == 5
}

test "on a laptop, the two sliders stand well apart" {
  tab = open_street()
  for (width, height) in [(1280, 800), (1366, 650), (1920, 1080)] {
    tab.resize(width, height)
    (tempo, volume) = (tab.bounding_box("Tempo"), tab.bounding_box("Volume"))
    expect tempo.y == volume.y and volume.x - (tempo.x + tempo.width) > 23.0
  }
}
