import test_tabs { css, wait }
import ./helpers { FakeSpeaker, color_at, open_street }
import ./sound/speaker { Speaker }

with test_tabs, Speaker = FakeSpeaker {}

test "the notes under the signs spell out the tune" {
  tab = open_street()
  expect tab.texts(css(".shop")).join(" ") == "A4 E5 C5 E5 D5 E5 C5 A4 A4 E5 G5 E5 A5 G5 D5 C5"
}

test "a chosen sign lights up and hums its note when the walnut under it cracks" {
  tab = open_street()
  tab.click("Sign 1: Lantern, A4")
  tab.click(css(".choice", showing: "Umbrella"))
  expect tab.is_visible("Sign 1: Umbrella, D5")
  tab.click("Turn the light green")

  // The first crack is at 625 ms. The second sign's walnut isn't reached until 875.
  wait(600ms)
  (first, second) = (color_at(tab, 0.0, 114.5), color_at(tab, 75.0, 114.5))
  wait(200ms)
  expect color_at(tab, 0.0, 114.5).g > first.g + 40
  expect color_at(tab, 75.0, 114.5) == second
  hums = Speaker.play.calls.flat_map(call => call.args.cues.filter(cue => cue.sound == :hum))
  expect hums[0].semitones == 2.0
}
