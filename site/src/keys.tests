import test_tabs { BrowserTab, css, wait }
import ./helpers {
  FakeSpeaker, choose_vehicle, leg_sign, open_street, play_to_downbeat, shows_alone,
}
import ./rules/code { decode_route, encode_route }
import ./rules/sample_routes { route_from_seed }
import ./sound/speaker { Speaker }

with test_tabs, Speaker = FakeSpeaker {}

test "G turns the light green even if it's held, and R calls red" {
  tab = open_street()
  tab.key_down("g")
  tab.key_repeat("g")
  tab.key_up("g")
  wait(800ms)
  tab.press("r")
  expect tab.is_visible("Red is coming")
  tab.press("g")
  expect tab.is_visible("Turn the light green")
}

test "the keys make a new street, undo that and redo it" {
  tab = open_street()
  tab.press("n")
  tab.press("ctrl+z")
  expect tab.is_disabled("Undo") and tab.is_enabled("Redo")
  tab.press("ctrl+shift+z")
  expect tab.is_enabled("Undo") and tab.is_disabled("Redo")
}

fn hold(tab: BrowserTab, modifiers: [Str], key: Str, repeats: Int) {
  for modifier in modifiers { tab.key_down(modifier) }
  tab.key_down(key)
  for _ in 0..repeats { tab.key_repeat(key) }
  tab.key_up(key)
  for modifier in modifiers { tab.key_up(modifier) }
}

test "N acts once however long it's held, and Undo's and Redo's keys act on every repeat" {
  set_time_limit(120s)
  tab = open_street()
  hold(tab, [], "n", 4)
  expect tab.stored(:local, "history")?.starts_with("1 of 2\n") == true
  var saves: List<Text?> = [tab.stored(:local, "street")]
  for step in 1..=5 {
    tab.click("Kick, step {step}")
    saves.push(tab.stored(:local, "street"))
  }

  hold(tab, ["ctrl"], "z", 3)
  expect tab.stored(:local, "street") == saves[1]
  hold(tab, ["ctrl", "shift"], "z", 2)
  expect tab.stored(:local, "street") == saves[4]
  expect tab.stored(:local, "history")?.starts_with("5 of 7\n") == true
}

test "N in a menu finds the noodle cart, and doesn't replace the street" {
  tab = open_street()
  tab.click("Kick lane: Van")
  tab.press("n")
  expect tab.is_disabled("Undo")
  tab.press("enter")
  expect tab.is_visible("Kick lane: Noodle cart")
}

fn has_open_menu(tab: BrowserTab) -> Bool { tab.count(css("[aria-expanded=true]")) > 0 }

test "R calls red just after a vehicle is chosen, and opens no menu" {
  tab = open_street()
  play_to_downbeat(tab)
  choose_vehicle(tab, "Kick", "Bus")
  tab.press("r")
  expect tab.is_visible("Red is coming") and not has_open_menu(tab)
}

test "R calls red with the focus on Scale, and leaves the scale alone" {
  tab = open_street()
  play_to_downbeat(tab)
  tab.press_in("Scale", "r")
  expect tab.value("Scale") == "midnight" and tab.is_visible("Red is coming")
}

test "G stops the traffic just after a sign is chosen" {
  tab = open_street()
  play_to_downbeat(tab)
  tab.click("Sign 1: Lantern, A4")
  tab.click(css(".choice", showing: "Umbrella"))
  tab.press("g")
  expect tab.is_visible("Turn the light green") and not has_open_menu(tab)
}

// A linked street is spelled out in the address, so any change to it shows there.
test "with the focus on any kind of control, each key does what Help says and nothing else" {
  set_time_limit(5m)
  route = route_from_seed(1)
  link = "/?street={encode_route(route)}"
  tab = open_street(address: link)
  tab.set_frame_rate(1)
  menus = [
    css("[aria-label^='Kick lane']"),
    css("[aria-label^='Sign 1:']"),
    "Scale",
    "Swing",
    "Green lasts",
  ]
  signpost = [leg_sign(1), css(".sortable-handle"), "Add a leg"]
  for control in menus[..] + signpost[..] + ["Kick, step 1", "Tempo", "Share", "Make this mine"] {
    tab.press_in(control, "g")
    wait(800ms)
    tab.press("r")
    expect tab.is_visible("Red is coming")
    tab.press("g")
    expect tab.is_visible("Turn the light green") and tab.address() == link

    tab.press("n")
    new_link = tab.address()
    expect new_link != link
      and shows_alone(tab, decode_route(new_link.cut('=').1 else "") else route)
    tab.press("ctrl+z")
    tab.press("ctrl+shift+z")
    expect tab.address() == new_link
    tab.press("ctrl+z")
    expect shows_alone(tab, route) and tab.is_disabled("Undo")

    tab.press("?")
    expect tab.is_visible("Back to the street")
    tab.press("escape")
    expect tab.is_focused(control) and not has_open_menu(tab) and tab.address() == link
  }
}

test "while any menu or the dialog is open, G, R and N are left to it" {
  set_time_limit(120s)
  tab = open_street()
  play_to_downbeat(tab)
  for opener in ["Kick lane: Van", "Sign 1: Lantern, A4", "Green lasts", "Help"] {
    tab.click(opener)
    for key in ["r", "n", "g", "escape"] { tab.press(key) }
    expect tab.is_visible("Stop the traffic") and tab.is_enabled("Call red")
    expect tab.is_disabled("Undo")
  }
}

test "Undo's keys work in an open menu, but not in the dialog" {
  tab = open_street()
  tab.press("n")
  tab.click("Help")
  for key in ["ctrl+z", "escape"] { tab.press(key) }
  expect tab.is_enabled("Undo")
  tab.click(css(".lane-sign", showing: "Kick"))
  tab.press("ctrl+z")
  expect tab.is_disabled("Undo")
}

test "a closed menu keeps its arrows, Enter and Space" {
  set_time_limit(120s)
  tab = open_street()
  for menu in ["Kick lane: Van", "Sign 1: Lantern, A4"] {
    for key in ["down", "up", "enter", "space"] {
      tab.press_in(menu, key)
      expect has_open_menu(tab)
      tab.press("escape")
    }
  }

  tab.press_in("Scale", "down")
  expect tab.value("Scale") == "festival"
}

// Once a menu has been used, Stet sends such a key again, to where the button was.
test "a key acts just once after the button that had the focus is greyed out or has gone" {
  set_time_limit(120s)
  tab = open_street(address: "/?street={encode_route(route_from_seed(1))}")
  choose_vehicle(tab, "Kick", "Lane closed")
  for button in ["Sweep up", "Make this mine"] {
    tab.click(button)
    wait(400ms)
    tab.press("g")
    wait(800ms)
    expect tab.is_visible("Stop the traffic")
    tab.click("Call red")
    wait(400ms)
    tab.press("g")
    expect tab.is_visible("Turn the light green")
  }
}
