// The street as it's written, and each way to change it.
import extra/undo { History }
import ./keeping
import ./rules/music { Scale, Sign }
import ./rules/seeds { seeded_street }
import ./rules/street { GreenTime, Street, Tempo }
import ./rules/units { Dash, LaneNumber }
import ./rules/vehicles { Vehicle }

pub var street = keeping.load()
pub var history = History<Street>.new()

// One slide of the tempo is one step to undo, however many values it passes through.
var before_slide: Street? = none

task follow_other_tabs {
  loop {
    await Window.wait_for(["storage", "visibilitychange"])
    _ = catch_up()
  }
}

// Brings the history up to date with any slide that's under way, and with another tab's change. It
// returns whether there was such a change. A frozen tab doesn't hear of those, so each edit asks.
fn catch_up() -> Bool {
  finish_slide()
  newer = keeping.load_newer() else return false
  @history.record(@street)
  @street = newer
  true
}

fn change(make_change: fn(edit Street)) {
  _ = catch_up()
  var changed = @street
  @history.change(edit changed, make_change)
  @street = changed
  keeping.save(@street)
}

pub fn toggle_walnut(lane: LaneNumber, dash: Dash) { change(it => it.toggle_walnut(lane, dash)) }

pub fn choose_vehicle(lane: LaneNumber, vehicle: Vehicle) {
  change(it => it.lanes[lane].vehicle = vehicle)
}

pub fn choose_sign(dash: Dash, sign: Sign) { change(it => it.signs[dash] = sign) }
pub fn choose_scale(scale: Scale) { change(it => it.scale = scale) }
pub fn choose_green_time(green_time: GreenTime) { change(it => it.green_time = green_time) }
pub fn sweep() { change(it => it.sweep()) }

pub fn reseed() {
  seeded = seeded_street(Random.below(1_000_000_000))
  change(it => it = seeded)
}

pub fn slide_tempo(tempo: Tempo) {
  if @before_slide is none {
    _ = catch_up()
    @before_slide = @street
  }

  @street.tempo = tempo
}

pub fn finish_slide() {
  before = @before_slide.take() else return
  if before == @street { return }
  @history.record(before)
  keeping.save(@street)
}

// Nobody means to undo a change that they haven't yet seen.
pub fn step_back() {
  if catch_up() { return }
  @history.undo(edit @street)
  keeping.save(@street)
}

pub fn step_forward() {
  if catch_up() { return }
  @history.redo(edit @street)
  keeping.save(@street)
}
