// The route as it's written, and each way to change it.
import widgets/toasts
import ./keeping
import ./rules/caption { changes_out_of_sight }
import ./rules/history { History }
import ./rules/music { Scale, Sign }
import ./rules/route { Leg, Letter, Route }
import ./rules/seeds { seeded_street }
import ./rules/street { GreenTime, Street, Swing }
import ./rules/units { Dash, LaneNumber, Tempo }
import ./rules/vehicles { Vehicle }
import ./travel

pub var history = keeping.load()

// One slide of the tempo is one step to undo, however many values it passes through. So it stays
// out of the history until it ends.
var sliding_tempo: Tempo? = none

pub live route = travel.journey.route

// The street on show.
pub live street = travel.journey.street()

// Every change ends with this, which is how the page and the music hear of it.
fn publish() {
  var newest = copy @history.route()
  if @sliding_tempo is some(tempo) { newest.set_tempo(tempo) }
  travel.reroute(newest)
}

task follow_other_tabs {
  loop {
    await Window.wait_for(["storage", "visibilitychange"])
    _ = catch_up()
    if not Window.is_visible() { finish_slide() }
  }
}

// Takes in another tab's changes, and returns whether they changed the route. A frozen tab doesn't
// hear of those, so each edit asks.
fn catch_up() -> Bool {
  newer = keeping.load_newer(@history) else return false
  is_changed = newer.route() != @history.route()
  @history = newer
  publish()
  is_changed
}

fn change_route(make_change: fn(edit Route)) {
  finish_slide()
  _ = catch_up()
  var changed = copy @history.route()
  make_change(edit changed)
  @history.step_to(changed)
  keeping.save(@history)
  publish()
}

// Changes the street on show, unless it turns out that another tab has deleted it.
fn change_street(make_change: fn(edit Street)) {
  letter = travel.journey.leg.letter
  change_route(it => {
    var changed = copy it.street(letter) else return
    make_change(edit changed)
    it.set_street(letter, changed)
  })
}

pub fn toggle_walnut(lane: LaneNumber, dash: Dash) {
  change_street(it => it.toggle_walnut(lane, dash))
}

pub fn choose_vehicle(lane: LaneNumber, vehicle: Vehicle) {
  change_street(it => it.lanes[lane].vehicle = vehicle)
}

pub fn choose_sign(dash: Dash, sign: Sign) { change_street(it => it.signs[dash] = sign) }
pub fn choose_scale(scale: Scale) { change_street(it => it.scale = scale) }
pub fn choose_swing(swing: Swing) { change_street(it => it.swing = swing) }
pub fn choose_green_time(green_time: GreenTime) { change_street(it => it.green_time = green_time) }
pub fn sweep() { change_street(it => it.sweep()) }

pub fn reseed() {
  (seeded, tempo) = seeded_street(Random.below(1_000_000_000))
  letter = travel.journey.leg.letter
  change_route(it => it.renew_street(letter, seeded, tempo))
}

// These two return the new leg, if there's still room for it.
pub fn add_leg(letter: Letter) -> Leg? {
  var added: Leg? = none
  change_route(it => added = it.add_leg(letter))
  added
}

pub fn add_copy() -> Leg? {
  original = travel.journey.leg.letter
  var added: Leg? = none
  change_route(it => added = it.add_copy(original))
  added
}

pub fn move_leg(leg: Leg, place: Size) { change_route(it => it.move_leg(leg, place)) }
pub fn remove_leg(leg: Leg) { change_route(it => it.remove_leg(leg)) }

pub fn slide_tempo(tempo: Tempo) {
  @sliding_tempo = tempo
  publish()
}

pub fn finish_slide() {
  tempo = @sliding_tempo.take() else return
  change_route(it => it.set_tempo(tempo))
}

pub fn make_mine() {
  finish_slide()
  if keeping.adopt(@route) is some(history) { @history = history }
}

pub fn step_back() { step("Undo", it => it.undo()) }
pub fn step_forward() { step("Redo", it => it.redo()) }

// Nobody means to undo a change that they haven't yet seen.
fn step(name: Str, move: fn(edit History)) {
  finish_slide()
  if catch_up() { return }
  before = copy @history.route()
  move(edit @history)
  keeping.save(@history)
  publish()
  if changes_out_of_sight(before, @route, travel.journey.leg.letter) is some(streets) {
    toasts.show("{name} changed {streets}.")
  }
}
