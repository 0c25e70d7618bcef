import test_tabs { wait }
import ./helpers { color_at, open_street }

with test_tabs

test "the dashes are brighter on the beat, at any size of window" {
  tab = open_street()
  for width in [1280, 900] {
    tab.resize(width, 800)
    wait(200ms)
    [beat, offbeat, asphalt] =
      [120.0, 180.0, 150.0].map(x => color_at(tab, x, 346.0).g) else panic("there are three")
    expect beat > offbeat + 30 and offbeat > asphalt + 20
  }
}
