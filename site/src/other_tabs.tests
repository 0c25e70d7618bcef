// Tabs share one route and one history, which editor.stet and keeping.stet keep in step.
import random
import test_tabs { css }
import ./helpers {
  has_walnut, open_route, open_street, route_shown, shows_alone, shows_kicks, stored_route,
  street_with,
}
import ./rules/code { encode_route }
import ./rules/history { History }
import ./rules/sample_routes { route_from_seed, seeded_route }
import ./rules/seeds { opening_route }
import ./street_model { Edit, Model, edit_both }

with test_tabs

test "a tab that was left open doesn't wipe out what's been made in another" {
  set_time_limit(120s)
  (left_open, tab) = (open_street(), open_street())
  tab.click("Kick, step 2")
  tab.click("Kick, step 3")
  left_open.click("Kick, step 4")
  expect tab.stored(:local, "street") == street_with(0x111f)
}

test "nor does a tab that was frozen meanwhile, with an Undo of something else" {
  tab = open_street()
  tab.click("Kick, step 2")
  tab.store(:local, "street", street_with(0x111f), is_heard: false)
  tab.click("Undo")
  expect tab.stored(:local, "street") == street_with(0x111f) and has_walnut(tab, "Kick, step 4")
}

test "Undo takes back the latest change in either tab, and a friend's street stays out of it" {
  set_time_limit(120s)
  (first, second) = (open_street(address: "/?street={street_with(0x1111)}"), open_street())
  friends = open_street(address: "/?street={street_with(0)}")
  first.click("Kick, step 2")
  second.click("Kick, step 3")
  expect first.address() == "/?street={street_with(0x1117)}"
  first.click("Undo")
  expect has_walnut(second, "Kick, step 2") and not has_walnut(second, "Kick, step 3")
  first.click("Redo")
  expect has_walnut(second, "Kick, step 3")
  expect not has_walnut(friends, "Kick, step 2") and friends.is_disabled("Undo")
}

test "every kind of edit changes just its own part of the newest street, heard of or not" {
  set_time_limit(120s)
  is_heard = each(true, false)
  tab = open_street()
  for seed, kind in Edit.all {
    var model = Model.of(route_from_seed(seed))
    tab.store(:local, "street", encode_route(model.route()), is_heard: is_heard)
    if is_heard {
      expect tab.texts(css(".lane-sign small"))
        == model.street.lanes.map(it => "{it.vehicle.label}")
    }

    edit_both(tab, edit model, kind)
    expect tab.stored(:local, "street") == encode_route(model.route())
  }
}

test "two tabs undo one history, and a third redoes it once they're closed" {
  set_time_limit(120s)
  (first, second) = (open_street(), open_street())
  first.click("Kick, step 2")
  second.click("Kick, step 3")
  first.click("Undo")
  second.click("Undo")
  expect shows_kicks(first, 0x1111) and shows_kicks(second, 0x1111)
  first.close()
  second.close()
  third = open_street()
  third.click("Redo")
  expect shows_kicks(third, 0x1113)
  third.click("Redo")
  expect shows_kicks(third, 0x1117)
}

type Step = change | new_street | undo | redo | reload | reopen

// The model is a list of every street so far, and a place in it.
test "whichever tab is used and whatever is reloaded, Undo and Redo walk one list of streets" {
  set_time_limit(5m)
  var tabs = [open_street(), open_street()], dice = random.new(each(1, 2))
  var models: List<Model> = [Model.of(opening_route())], at = 0
  var steps: List<Step> = [:new_street, :reopen]
    + List.filled(7, Step.change)
    + List.filled(8, Step.undo)
    + List.filled(5, Step.redo)
    + List.filled(3, Step.reload)
  dice.shuffle(edit steps)
  for step in steps {
    number = dice.below(2)
    tab = tabs[number]
    var model = models[at]
    match step {
      :change => {
        kind = Edit.all[dice.below(Edit.all.size)]
        if kind != :sweep or not model.street.is_bare() { edit_both(tab, edit model, kind) }
      }
      :new_street => {
        tab.click("New street")
        model = Model.of(stored_route(tab))
      }
      :undo => tab.press("ctrl+z")
      :redo => tab.press("ctrl+shift+z")
      :reload => tab.reload()
      :reopen => {
        for open in tabs { open.close() }
        tabs = [open_street(), open_street()]
      }
    }

    if model != models[at] {
      models = models[..at + 1] + [model]
      at += 1
    }

    if step == :undo and at > 0 { at -= 1 }
    if step == :redo and at < models.size - 1 { at += 1 }
    for open in tabs {
      expect shows_alone(open, models[at].route())
      expect open.is_enabled("Undo") == (at > 0)
      expect open.is_enabled("Redo") == (at < models.size - 1)
    }
  }
}

test "a slide of the tempo in one tab and a tap in another, at the same time, are both kept" {
  set_time_limit(120s)
  (sliding, tapping) = (open_street(), open_street())
  sliding.point_at("Tempo", 40.0, 8.0)
  sliding.pointer_down()
  sliding.point_at("Tempo", 400.0, 8.0)
  tapping.click("Kick, step 2")
  sliding.pointer_up()
  expect tapping.is_visible("160 bpm") and has_walnut(tapping, "Kick, step 2")
  tapping.click("Undo")
  expect shows_kicks(sliding, 0x1113)
  sliding.click("Undo")
  expect shows_kicks(tapping, 0x1111) and tapping.is_disabled("Undo")
}

test "a tab that was frozen adds its edit to the history that it missed" {
  set_time_limit(120s)
  tab = open_street()
  var missed = History(opening_route())
  missed.step_to(route_from_seed(1))
  missed.step_to(opening_route())
  tab.store(:local, "street", encode_route(missed.route()), is_heard: false)
  tab.store(:local, "history", missed.text(), is_heard: false)
  tab.click("Kick, step 2")
  tab.click("Undo")
  tab.click("Undo")
  expect shows_alone(tab, route_from_seed(1))
}

test "a tap on a street that another tab has deleted, unheard, changes no other street" {
  var route = seeded_route("AB")
  tab = open_route(route)
  route.remove_leg(route.legs[0])
  tab.store(:local, "street", encode_route(route), is_heard: false)
  tab.click("Kick, step 2")
  expect tab.stored(:local, "street") == encode_route(route) and route_shown(tab) == "[B]>"
}
