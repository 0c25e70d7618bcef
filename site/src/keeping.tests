import random
import test_tabs { BrowserTab, css, open_tab, wait }
import ./helpers {
  FakeSpeaker, choose_vehicle, expect_ticks_booked, leg_sign, open_route, open_street, route_shown,
  shows_alone, shows_street, stored_route,
}
import ./rules/code { decode_route, encode_route }
import ./rules/sample_routes {
  four_kicks, only_street, route_from_seed, route_with_streets, seeded_route,
}
import ./rules/street { Street }
import ./rules/units { Tempo }
import ./sound/speaker { Speaker }

with test_tabs

fn has_walnut(tab: BrowserTab, dash: Str) -> Bool { tab.attribute(dash, "aria-pressed") == "true" }

fn shared_address(tab: BrowserTab) -> Text {
  tab.click("Share")
  (_, some(query)) = (tab.copied() else "").cut('?') else panic("no link was copied")
  "/?{query}"
}

// The opening street, with a bit for each dash of the Kick lane.
fn street_with(kicks: Int) -> Text {
  "120.midnight.short.2535453225657643.scooter-aaaa.bus-0404.truck-0400.taxi-0909"
    + ".bubble_car-4929.van-{kicks.hex(4)}"
}

fn shows_kicks(tab: BrowserTab, kicks: Int) -> Bool {
  shows_alone(tab, decode_route(street_with(kicks)) else panic("that's a street"))
}

test "edits outlast a reload, and so does an undo" {
  tab = open_street()
  tab.click("Kick, step 2")
  tab.type("Tempo", "99")
  tab.click("Kick, step 3")
  tab.click("Undo")
  tab.reload()
  expect has_walnut(tab, "Kick, step 2") and not has_walnut(tab, "Kick, step 3")
  expect tab.is_visible("99 bpm")
}

test "a link opens the street that was shared, and editing that leaves your own alone" {
  tab = open_street()
  tab.click("Kick, step 2")
  address = shared_address(tab)
  tab.click("Kick, step 2")
  tab.visit(address)
  tab.click("Kick, step 3")
  tab.reload()
  expect has_walnut(tab, "Kick, step 2") and has_walnut(tab, "Kick, step 3")
  tab.visit("/")
  expect not has_walnut(tab, "Kick, step 2") and not has_walnut(tab, "Kick, step 3")
}

test "a link to your own street goes on saving it" {
  tab = open_street()
  tab.click("Kick, step 2")
  tab.visit(shared_address(tab))
  tab.click("Kick, step 3")
  tab.click("Kick, step 4")
  tab.visit("/")
  expect has_walnut(tab, "Kick, step 3") and has_walnut(tab, "Kick, step 4")
}

test "a friend's remix leaves your street alone, even after an edit makes the two alike" {
  tab = open_street()
  tab.click("Kick, step 2")
  tab.visit("/?street={street_with(0x1117)}")
  tab.click("Kick, step 3")
  tab.click("Sweep up")
  expect tab.stored(:local, "street") == street_with(0x1113)
}

test "a link to your own street goes on saving it, once there's room again" {
  tab = open_street(address: "/?street={street_with(0x1111)}")
  tab.set_storage_full(true)
  tab.click("Kick, step 2")
  tab.set_storage_full(false)
  tab.click("Kick, step 3")
  expect tab.stored(:local, "street") == street_with(0x1117)
}

// There are only four streets here, so that yours and the link's are often alike. A page is too
// slow to load for generated inputs, so the edits are drawn from a seed.
test "whatever link is opened and however it's edited, only your own street's edits are saved" {
  set_time_limit(5m)
  tab = open_street()
  var dice = random.new(1), saved = 0x1113
  tab.click("Kick, step 2")
  for visit in 0..8 {
    var kicks = saved ^ (2 * (visit % 4))
    is_own = kicks == saved
    tab.visit("/?street={street_with(kicks)}")
    for _ in 0..6 {
      (dash, is_full) = (1 + dice.below(2), dice.below(4) == 0)
      tab.set_storage_full(is_full)
      tab.click("Kick, step {dash + 1}")
      kicks ^= 1 << dash
      if is_own and not is_full { saved = kicks }
      expect tab.stored(:local, "street") == street_with(saved)
      expect tab.address() == "/?street={street_with(kicks)}"
    }
  }
}

test "a damaged link says so, and damaged storage gives the opening street" {
  tab = open_street()
  tab.store(:local, "street", "walnuts")
  tab.visit("/?street=120.midnight")
  expect tab.is_visible("That link is damaged, so this is your own street.")
  expect has_walnut(tab, "Kick, step 1")
}

test "full storage is mentioned once, and the edits still happen" {
  tab = open_street()
  tab.set_storage_full(true)
  tab.click("Kick, step 2")
  tab.click("Kick, step 3")
  expect tab.count(css(".toast"), showing: "won't save your street") == 1
  expect has_walnut(tab, "Kick, step 3")
}

test "a tab that was left open doesn't wipe out what's been made in another" {
  set_time_limit(120s)
  (left_open, tab) = (open_street(), open_street())
  tab.click("Kick, step 2")
  tab.click("Kick, step 3")
  left_open.click("Kick, step 4")
  expect tab.stored(:local, "street") == street_with(0x111f)
}

test "nor does a tab that was frozen meanwhile, with an Undo of something else" {
  tab = open_street()
  tab.click("Kick, step 2")
  tab.store(:local, "street", street_with(0x111f), is_heard: false)
  tab.click("Undo")
  expect tab.stored(:local, "street") == street_with(0x111f) and has_walnut(tab, "Kick, step 4")
}

test "Undo takes back the latest change in either tab, and a friend's street stays out of it" {
  set_time_limit(120s)
  (first, second) = (open_street(address: "/?street={street_with(0x1111)}"), open_street())
  friends = open_street(address: "/?street={street_with(0)}")
  first.click("Kick, step 2")
  second.click("Kick, step 3")
  expect first.address() == "/?street={street_with(0x1117)}"
  first.click("Undo")
  expect has_walnut(second, "Kick, step 2") and not has_walnut(second, "Kick, step 3")
  first.click("Redo")
  expect has_walnut(second, "Kick, step 3")
  expect not has_walnut(friends, "Kick, step 2") and friends.is_disabled("Undo")
}

type Edit = walnut | vehicle | sign | scale | swing | green_time | tempo | sweep

// A plain model of a route that has one leg.
data Model { street: Street, tempo: Tempo }

fn Model.of(route: Route) -> Model { Model { street: only_street(route), tempo: route.tempo } }
fn Model.route(self) -> Route { Route(@street, @tempo) }

test "every kind of edit changes just its own part of the newest street, heard of or not" {
  set_time_limit(120s)
  is_heard = each(true, false)
  tab = open_street()
  for seed, kind in Edit.all {
    var model = Model.of(route_from_seed(seed))
    tab.store(:local, "street", encode_route(model.route()), is_heard: is_heard)
    if is_heard {
      expect tab.texts(css(".lane-sign small"))
        == model.street.lanes.map(it => "{it.vehicle.label}")
    }

    edit_both(tab, edit model, kind)
    expect tab.stored(:local, "street") == encode_route(model.route())
  }
}

fn edit_both(tab: BrowserTab, edit model: Model, kind: Edit) {
  match kind {
    :walnut => {
      tab.click("Kick, step 1")
      model.street.lanes[5].walnuts[0] = false
    }
    :vehicle => {
      choose_vehicle(tab, "Kick", "Long truck")
      model.street.lanes[5].vehicle = :truck
    }
    :sign => {
      tab.click(css(".shop[aria-label^='Sign 2:']"))
      tab.click(css(".choice", showing: "Moon"))
      model.street.signs[1] = :moon
    }
    :scale => {
      tab.type("Scale", "Cloudy kumoi")
      model.street.scale = :kumoi
    }
    :swing => {
      tab.type("Swing", "60%")
      model.street.swing = :lazy
    }
    :green_time => {
      tab.type("Green lasts", "16 bars")
      model.street.green_time = :long
    }
    :tempo => {
      tab.type("Tempo", "99")
      model.tempo = 99
    }
    :sweep => {
      tab.click("Sweep up")
      model.street.sweep()
    }
  }
}

test "Undo brings my street back after N and a reload, and Redo outlasts a reload too" {
  set_time_limit(120s)
  tab = open_street()
  tab.click("Kick, step 2")
  tab.press("n")
  new_street = stored_route(tab)
  tab.reload()
  expect shows_alone(tab, new_street) and not shows_kicks(tab, 0x1113) and tab.is_enabled("Undo")
  tab.click("Undo")
  expect shows_kicks(tab, 0x1113)
  tab.click("Undo")
  expect shows_kicks(tab, 0x1111) and tab.is_disabled("Undo")
  tab.reload()
  tab.click("Redo")
  tab.click("Redo")
  expect shows_alone(tab, new_street) and tab.is_disabled("Redo")
}

test "two tabs undo one history, and a third redoes it once they're closed" {
  set_time_limit(120s)
  (first, second) = (open_street(), open_street())
  first.click("Kick, step 2")
  second.click("Kick, step 3")
  first.click("Undo")
  second.click("Undo")
  expect shows_kicks(first, 0x1111) and shows_kicks(second, 0x1111)
  first.close()
  second.close()
  third = open_street()
  third.click("Redo")
  expect shows_kicks(third, 0x1113)
  third.click("Redo")
  expect shows_kicks(third, 0x1117)
}

test "a street whose history is missing or damaged opens with nothing to undo, and starts a new one" {
  set_time_limit(120s)
  is_damaged = each(false, true)
  tab = open_street()
  if is_damaged {
    tab.click("Kick, step 2")
    tab.store(:local, "history", "walnuts")
  } else {
    tab.store(:local, "street", street_with(0x1113))
  }

  tab.reload()
  expect shows_kicks(tab, 0x1113) and tab.is_disabled("Undo") and tab.is_disabled("Redo")
  tab.click("Kick, step 3")
  tab.reload()
  expect tab.is_enabled("Undo")
  tab.click("Undo")
  expect shows_kicks(tab, 0x1113) and tab.is_disabled("Undo")
}

type Step = change | new_street | undo | redo | reload | reopen

// The model is a list of every street so far, and a place in it.
test "whichever tab is used and whatever is reloaded, Undo and Redo walk one list of streets" {
  set_time_limit(5m)
  var tabs = [open_street(), open_street()], dice = random.new(each(1, 2))
  var models: List<Model> = [Model.of(opening_route())], at = 0
  var steps: List<Step> = [:new_street, :reopen]
    + List.filled(7, Step.change)
    + List.filled(8, Step.undo)
    + List.filled(5, Step.redo)
    + List.filled(3, Step.reload)
  dice.shuffle(edit steps)
  for step in steps {
    number = dice.below(2)
    tab = tabs[number]
    var model = models[at]
    match step {
      :change => {
        kind = Edit.all[dice.below(Edit.all.size)]
        if kind != :sweep or not model.street.is_bare() { edit_both(tab, edit model, kind) }
      }
      :new_street => {
        tab.click("New street")
        model = Model.of(stored_route(tab))
      }
      :undo => tab.press("ctrl+z")
      :redo => tab.press("ctrl+shift+z")
      :reload => tab.reload()
      :reopen => {
        for open in tabs { open.close() }
        tabs = [open_street(), open_street()]
      }
    }

    if model != models[at] {
      models = models[..at + 1] + [model]
      at += 1
    }

    if step == :undo and at > 0 { at -= 1 }
    if step == :redo and at < models.size - 1 { at += 1 }
    for open in tabs {
      expect shows_alone(open, models[at].route())
      expect open.is_enabled("Undo") == (at > 0)
      expect open.is_enabled("Redo") == (at < models.size - 1)
    }
  }
}

test "a slide of the tempo in one tab and a tap in another, at the same time, are both kept" {
  set_time_limit(120s)
  (sliding, tapping) = (open_street(), open_street())
  sliding.point_at("Tempo", 40.0, 8.0)
  sliding.pointer_down()
  sliding.point_at("Tempo", 400.0, 8.0)
  tapping.click("Kick, step 2")
  sliding.pointer_up()
  expect tapping.is_visible("160 bpm") and has_walnut(tapping, "Kick, step 2")
  tapping.click("Undo")
  expect shows_kicks(sliding, 0x1113)
  sliding.click("Undo")
  expect shows_kicks(tapping, 0x1111) and tapping.is_disabled("Undo")
}

test "a browser that takes no writes keeps the history that it has, and gets the rest later" {
  set_time_limit(120s)
  tab = open_street()
  tab.click("Kick, step 2")
  history = tab.stored(:local, "history")
  tab.set_storage_full(true)
  tab.click("Kick, step 3")
  expect tab.stored(:local, "history") == history
  tab.set_storage_full(false)
  tab.click("Kick, step 4")
  tab.reload()
  for kicks in [0x1117, 0x1113, 0x1111] {
    tab.click("Undo")
    expect shows_kicks(tab, kicks)
  }
}

test "a history that belongs to another street isn't offered" {
  tab = open_street()
  tab.click("Kick, step 2")
  tab.store(:local, "street", street_with(0x111f))
  tab.reload()
  expect shows_kicks(tab, 0x111f) and tab.is_disabled("Undo")
}

test "a tab that was frozen adds its edit to the history that it missed" {
  set_time_limit(120s)
  tab = open_street()
  var missed = History(opening_route())
  missed.step_to(route_from_seed(1))
  missed.step_to(opening_route())
  tab.store(:local, "street", encode_route(missed.route()), is_heard: false)
  tab.store(:local, "history", missed.text(), is_heard: false)
  tab.click("Kick, step 2")
  tab.click("Undo")
  tab.click("Undo")
  expect shows_alone(tab, route_from_seed(1))
}

const notice = "This street came from a link, and isn't saved here."
const buses = "120.midnight.short.2535453225657643" + ".bus-0101".repeat(6)

test "a linked street says that it isn't saved, and Make this mine saves it as one step"
    with Speaker = FakeSpeaker {} {
  set_time_limit(120s)
  tab = open_street()
  tab.click("Kick, step 2")
  tab.visit("/?street={buses}")
  expect tab.is_visible(notice) and tab.is_disabled("Undo")
  tab.click("Turn the light green")
  tab.click("Clap, step 2")
  wait(500ms)
  tab.click("Make this mine")
  wait(500ms)
  expect_ticks_booked(20)
  expect Speaker.hush.calls.is_empty()
  expect not tab.is_visible(notice) and tab.address() == "/"

  // A page that's unloading books sound as it's hidden, and by then it can't reach a fake speaker.
  tab.click("Stop the traffic")
  tab.reload()
  var street = only_street(decode_route(buses) else panic("that's a street"))
  street.toggle_walnut(1, 1)
  expect shows_street(tab, street)
  tab.click("Undo")
  expect shows_kicks(tab, 0x1113)
  tab.click("Undo")
  expect shows_kicks(tab, 0x1111) and tab.is_disabled("Undo")
}

test "if storage is full, Make this mine says so and changes nothing, and can be tried again" {
  set_time_limit(120s)
  tab = open_street()
  tab.click("Kick, step 2")
  history = tab.stored(:local, "history")
  tab.visit("/?street={buses}")
  expect tab.is_visible(notice)
  tab.set_storage_full(true)
  tab.click("Make this mine")
  expect tab.count(css(".toast"), showing: "couldn't save") == 1
  expect tab.is_visible(notice) and tab.address() == "/?street={buses}"
  expect tab.stored(:local, "street") == street_with(0x1113)
  expect tab.stored(:local, "history") == history and tab.is_disabled("Undo")
  tab.set_storage_full(false)
  tab.click("Make this mine")
  expect tab.stored(:local, "street") == buses
}

test "however a street is reached, either its edits are saved, or a notice shows and nothing is" {
  set_time_limit(5m)
  tab = open_street()
  tab.click("Kick, step 2")
  query = each(
    "",
    "?street=120.midnight",
    "?street={street_with(0x1113)}",
    "?street={buses}",
    "?street={street_with(0x1111)}",
  )
  tab.visit("/{query}")
  before = (tab.stored(:local, "street"), tab.stored(:local, "history"))
  var model = Model.of(decode_route(query.strip_prefix("?street=") else "") else stored_route(tab))
  for kind in Edit.all {
    edit_both(tab, edit model, kind)
    tab.click("Undo")
    tab.click("Redo")
    if tab.is_visible(notice) {
      expect (tab.stored(:local, "street"), tab.stored(:local, "history")) == before
    } else {
      expect stored_route(tab) == model.route()
    }
  }
}

test "Make this mine follows what another tab has done meanwhile, and then both tabs are in step" {
  set_time_limit(120s)
  (linked, own) = (open_street(address: "/?street={street_with(0)}"), open_street())
  linked.click("Kick, step 1")
  linked.click("Kick, step 2")
  linked.click("Undo")
  own.click("Kick, step 2")
  linked.click("Make this mine")
  expect shows_kicks(own, 0x0001) and linked.is_disabled("Redo")
  own.click("Undo")
  expect shows_kicks(linked, 0x1113)
  linked.click("Undo")
  expect shows_kicks(own, 0x1111) and linked.address() == "/"
}

const damaged = "That link is damaged, so this is your own street."

test "a route's link that's cut short says that it's damaged, even with nothing left of the route" {
  set_time_limit(120s)
  code = encode_route(seeded_route("ABCDEFABCDEFABCD"))
  tab = open_street(address: "/?street={code}")
  expect not tab.is_visible(damaged)
  for size in [code.size - 1, code.bytes.find_last('~') else 0, 33, 32, 2, 0] {
    tab.visit("/?street={code.first_bytes(size)}")
    expect tab.is_visible(damaged) and shows_kicks(tab, 0x1111)
  }
}

test "a street and a history from before there were routes open with every Undo and Redo" {
  set_time_limit(120s)
  tab = open_street()
  tab.store(:local, "street", street_with(2), is_heard: false)
  lines = [1, 2, 3].map(street_with).join("\n")
  tab.store(:local, "history", "1 of 3\n{lines}", is_heard: false)
  tab.reload()
  expect shows_kicks(tab, 2) and route_shown(tab) == "[A]>"
  tab.click("Undo")
  expect shows_kicks(tab, 1) and tab.is_disabled("Undo")
  for _ in 0..2 { tab.click("Redo") }
  expect shows_kicks(tab, 3) and tab.is_disabled("Redo")
}

test "a route, a history and a link from before there was swing open straight, with every step" {
  set_time_limit(120s)
  tab = open_street()
  codes = [1, 2, 3].map(kicks => "A0B0~{street_with(kicks)}~{street_with(0)}")
  tab.store(:local, "street", codes[1], is_heard: false)
  tab.store(:local, "history", "1 of 3\n{codes.join("\n")}", is_heard: false)
  tab.reload()
  for (button, kicks) in [("Undo", 1), ("Redo", 2), ("Redo", 3)] {
    tab.click(button)
    expect shows_kicks(tab, kicks) and tab.value("Swing") == "straight"
    expect tab.is_disabled(button) == (kicks != 2)
  }

  tab.visit("/?street={codes[0]}")
  for (number, kicks) in [(2, 0), (1, 1)] {
    tab.click(leg_sign(number))
    expect shows_kicks(tab, kicks) and tab.value("Swing") == "straight"
  }
}

test "a link opens in another browser with each street's own swing" {
  set_time_limit(120s)
  sharing = open_route(route_with_streets("AB", [four_kicks(:straight), four_kicks(:straight)]))
  sharing.type("Swing", "66%")
  tab = open_tab(shared_address(sharing), browser: "friend")
  tab.set_frame_rate(1)
  expect route_shown(tab) == "[A] B>" and shows_street(tab, four_kicks(:shuffle))
  tab.click(leg_sign(2))
  expect shows_street(tab, four_kicks(:straight))
}

test "the largest route is shared whole, and Make this mine is one step" {
  set_time_limit(120s)
  var route = seeded_route("ABCDEFFEDCBAABCD")
  route.set_tempo(99)
  sharing = open_route(route)
  sharing.click(leg_sign(3))
  tab = open_tab("/", browser: "friend")
  tab.set_frame_rate(1)
  tab.click("Kick, step 2")
  tab.visit(shared_address(sharing))
  expect tab.is_visible("This route came from a link, and isn't saved here.")
  expect route_shown(tab) == "[A] B> C D E F F E D C B A A B C D"
  for number in 1..=6 {
    tab.click(leg_sign(number))
    expect shows_street(tab, route.street_of(route.legs[number - 1]), tempo: 99)
  }

  expect tab.stored(:local, "street") == street_with(0x1113)
  tab.click("Make this mine")
  expect tab.stored(:local, "street") == encode_route(route)
  tab.click("Undo")
  expect route_shown(tab) == "[A]>" and shows_kicks(tab, 0x1113)
}

test "a tap on a street that another tab has deleted, unheard, changes no other street" {
  var route = seeded_route("AB")
  tab = open_route(route)
  route.remove_leg(route.legs[0])
  tab.store(:local, "street", encode_route(route), is_heard: false)
  tab.click("Kick, step 2")
  expect tab.stored(:local, "street") == encode_route(route) and route_shown(tab) == "[B]>"
}

test "New street on a linked street or route changes its address, and nothing that's saved" {
  set_time_limit(120s)
  (code, noun) = each((buses, "street"), ("A0B0~{buses}~{buses}", "route"))
  tab = open_street()
  tab.click("Kick, step 2")
  history = tab.stored(:local, "history")
  tab.visit("/?street={code}")
  for is_by_key in [true, false] {
    address = tab.address()
    if is_by_key { tab.press("n") } else { tab.click("New street") }
    expect tab.address() != address and tab.address().starts_with("/?street=")
    expect tab.is_visible("This {noun} came from a link, and isn't saved here.")
    expect tab.stored(:local, "street") == street_with(0x1113)
    expect tab.stored(:local, "history") == history
  }
}

test "Share says whether it copied a street or a route, and leaves the address alone" {
  (legs, noun) = each(("A", "street"), ("AA", "route"), ("AB", "route"))
  tab = open_route(seeded_route(legs))
  expect shared_address(tab) == "/?street={encode_route(seeded_route(legs))}"
  expect tab.is_visible("Copied a link to this {noun}.") and tab.count(css(".toast")) == 1
  expect tab.address() == "/"
}
