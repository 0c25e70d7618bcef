// The street as it's written, and each way to change it.
import ./keeping
import ./rules/music { Scale, Sign }
import ./rules/seeds { seeded_street }
import ./rules/street { GreenTime, Street, Tempo }
import ./rules/units { Dash, LaneNumber }
import ./rules/vehicles { Vehicle }

pub var history = keeping.load()

// One slide of the tempo is one step to undo, however many values it passes through. So it stays
// out of the history until it ends.
var sliding_tempo: Tempo? = none

pub live street = Street { ..@history.street(), tempo: @sliding_tempo else @history.street().tempo }

task follow_other_tabs {
  loop {
    await Window.wait_for(["storage", "visibilitychange"])
    _ = catch_up()
    if not Window.is_visible() { finish_slide() }
  }
}

// Takes in another tab's changes, and returns whether they changed the street. A frozen tab doesn't
// hear of those, so each edit asks.
fn catch_up() -> Bool {
  newer = keeping.load_newer(@history) else return false
  is_changed = newer.street() != @history.street()
  @history = newer
  is_changed
}

fn change(make_change: fn(edit Street)) {
  finish_slide()
  _ = catch_up()
  var changed = copy @history.street()
  make_change(edit changed)
  @history.step_to(changed)
  keeping.save(@history)
}

pub fn toggle_walnut(lane: LaneNumber, dash: Dash) { change(it => it.toggle_walnut(lane, dash)) }

pub fn choose_vehicle(lane: LaneNumber, vehicle: Vehicle) {
  change(it => it.lanes[lane].vehicle = vehicle)
}

pub fn choose_sign(dash: Dash, sign: Sign) { change(it => it.signs[dash] = sign) }
pub fn choose_scale(scale: Scale) { change(it => it.scale = scale) }
pub fn choose_green_time(green_time: GreenTime) { change(it => it.green_time = green_time) }
pub fn sweep() { change(it => it.sweep()) }

pub fn reseed() {
  seeded = seeded_street(Random.below(1_000_000_000))
  change(it => it = seeded)
}

pub fn slide_tempo(tempo: Tempo) { @sliding_tempo = tempo }

pub fn finish_slide() {
  tempo = @sliding_tempo.take() else return
  change(it => it.tempo = tempo)
}

pub fn make_mine() {
  finish_slide()
  if keeping.adopt(@street) is some(history) { @history = history }
}

// Nobody means to undo a change that they haven't yet seen.
pub fn step_back() {
  finish_slide()
  if catch_up() { return }
  @history.undo()
  keeping.save(@history)
}

pub fn step_forward() {
  finish_slide()
  if catch_up() { return }
  @history.redo()
  keeping.save(@history)
}
