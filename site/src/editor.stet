// The street as it's written, and each way to change it.
import extra/undo { History }
import ./keeping
import ./rules/music { Scale, Sign }
import ./rules/seeds { seeded_street }
import ./rules/street { GreenTime, Street, Tempo }
import ./rules/units { Dash, LaneNumber }
import ./rules/vehicles { Vehicle }

pub var street = keeping.load()
pub var history = History<Street>.new()

// One slide of the tempo is one step to undo, however many values it passes through.
var is_sliding = false

task follow_other_tabs {
  loop {
    await Window.wait_for(["storage", "visibilitychange"])
    _ = catch_up()
  }
}

// Takes in another tab's change as a step to undo, and returns whether there was one. A frozen tab
// doesn't hear of those, so each edit looks for one too.
fn catch_up() -> Bool {
  newer = keeping.load_newer() else return false
  @history.record(@street)
  @street = newer
  true
}

fn change(make_change: fn(edit Street)) {
  _ = catch_up()
  var changed = @street
  @history.change(edit changed, make_change)
  @street = changed
  finish_edit()
}

pub fn finish_edit() {
  @is_sliding = false
  keeping.save(@street)
}

pub fn toggle_walnut(lane: LaneNumber, dash: Dash) { change(it => it.toggle_walnut(lane, dash)) }

pub fn choose_vehicle(lane: LaneNumber, vehicle: Vehicle) {
  change(it => it.lanes[lane].vehicle = vehicle)
}

pub fn choose_sign(dash: Dash, sign: Sign) { change(it => it.signs[dash] = sign) }
pub fn choose_scale(scale: Scale) { change(it => it.scale = scale) }
pub fn choose_green_time(green_time: GreenTime) { change(it => it.green_time = green_time) }
pub fn sweep() { change(it => it.sweep()) }

pub fn reseed() {
  seeded = seeded_street(Random.below(1_000_000_000))
  change(it => it = seeded)
}

pub fn slide_tempo(tempo: Tempo) {
  _ = catch_up()
  if not @is_sliding { @history.record(@street) }
  @is_sliding = true
  @street.tempo = tempo
}

// Nobody means to undo a change that they haven't yet seen.
pub fn step_back() {
  if catch_up() { return }
  @history.undo(edit @street)
  finish_edit()
}

pub fn step_forward() {
  if catch_up() { return }
  @history.redo(edit @street)
  finish_edit()
}
