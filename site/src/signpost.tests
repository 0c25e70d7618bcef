import test_tabs { BrowserTab, css, wait }
import ./helpers {
  add_leg, leg_sign, open_route, open_street, remove_leg, route_shown, shows_street, shows_walnut,
  stored_route,
}
import ./rules/sample_routes { double_clap, opening_street, seeded_route, sparse_route }

with test_tabs

test "a copy is shown at once, N changes it alone, and one Undo brings it back once it's removed" {
  set_time_limit(120s)
  tab = open_street()
  add_leg(tab, "Copy A as a new street, B")
  expect route_shown(tab) == "A> [B]" and shows_street(tab, opening_street())
  tab.press("n")
  made = stored_route(tab)
  expect made.street(:a) == opening_street() and made.street(:b) != opening_street()
  expect made.tempo == 120 and shows_street(tab, made.street_of(made.legs[1]))
  remove_leg(tab, 2)
  expect route_shown(tab) == "[A]>" and tab.is_disabled("Remove a leg")
  tab.click("Undo")
  expect stored_route(tab) == made and route_shown(tab) == "[A] B>"
}

test "a copy takes its swing along, New street and Sweep up leave it, and Undo brings it back" {
  set_time_limit(120s)
  tab = open_street()
  expect tab.value("Swing") == "straight"
  tab.type("Swing", "66%")
  add_leg(tab, "Copy A")
  for button in ["New street", "Sweep up"] { tab.click(button) }
  expect route_shown(tab) == "A> [B]" and tab.value("Swing") == "shuffle"
  tab.type("Swing", "55%")
  tab.click(leg_sign(1))
  expect tab.value("Swing") == "shuffle"
  tab.click(leg_sign(2))
  expect tab.value("Swing") == "slight"
  tab.reload()
  tab.click("Undo")
  expect tab.is_visible("Undo changed street B.")
  tab.click(leg_sign(2))
  expect tab.value("Swing") == "shuffle"
}

test "six streets leave no room for a copy, and sixteen legs none for a leg" {
  tab = open_route(seeded_route("ABCDEFABCDEFABC"))
  tab.click("Add a leg")
  expect tab.is_disabled("No room for a seventh street")
  tab.click("Street A again")
  expect route_shown(tab) == "A> B C D E F A B C D E F A B C [A]" and tab.is_disabled("Add a leg")
}

test "with the traffic stopped, a tapped leg's walnuts are on the road in the next frame" {
  tab = open_route(sparse_route("AB"))
  tab.set_frame_rate(20)
  wait(1s)
  expect shows_walnut(tab, 5, 8) and not shows_walnut(tab, 1, 4)
  tab.click(leg_sign(2))
  wait(50ms)
  expect shows_walnut(tab, 1, 4) and not shows_walnut(tab, 5, 8)
  expect shows_street(tab, double_clap()) and tab.is_disabled("Undo")
}

test "Sweep up goes to all of one street's legs, and the tempo to every street" {
  tab = open_route(sparse_route("ABA"))
  tab.click("Sweep up")
  tab.type("Tempo", "99")
  tab.click(leg_sign(3))
  expect tab.is_disabled("Sweep up")
  tab.click(leg_sign(2))
  expect tab.is_enabled("Sweep up") and tab.is_visible("99 bpm") and stored_route(tab).tempo == 99
}

type Way = keys | taps | mouse | finger

test "a leg is moved in one step, by keys, taps or dragging, and that doesn't show it" {
  set_time_limit(120s)
  tab = open_route(seeded_route("ABCD"))
  for way in Way.all {
    move_fourth_before_second(tab, way)
    wait(500ms)
    expect route_shown(tab) == "[A] D> B C"
    tab.click("Undo")
    expect route_shown(tab) == "[A] B> C D" and tab.is_disabled("Undo")
    wait(500ms)
  }
}

fn move_fourth_before_second(tab: BrowserTab, way: Way) {
  handle = "Move Leg 4: street D"
  match way {
    :keys => {
      tab.press_in(handle, "enter")
      for key in ["left", "left", "enter"] { tab.press(key) }
    }
    :taps => {
      tab.tap(handle)
      tab.tap(leg_sign(2))
    }
    :mouse => {
      tab.point_at(leg_sign(4), 10.0, 10.0)
      tab.pointer_down()
      for x in [160.0, 80.0] {
        tab.point_at(css(".legs"), x, 20.0)
        wait(1s)
      }

      tab.pointer_up()
    }
    :finger => {
      tab.finger_down(leg_sign(4), 10.0, 10.0)
      for x in [160.0, 80.0] {
        wait(1s)
        tab.finger_move(css(".legs"), x, 20.0)
      }

      wait(1s)
      tab.finger_up()
    }
  }
}

test "the keys alone add a leg, show another and remove one" {
  tab = open_street()
  tab.press_in("Add a leg", "enter")
  tab.press("enter")
  tab.press_in(leg_sign(1), "enter")
  expect route_shown(tab) == "[A] B>"
  tab.press_in("Remove a leg", "enter")
  tab.press("enter")
  expect route_shown(tab) == "[B]>"
}

test "sixteen legs are all in reach at any size, and cover none of the road" {
  set_time_limit(120s)
  tab = open_route(seeded_route("ABCDEFABCDEFABCD"))
  for (width, height) in [(1280, 800), (844, 390), (720, 900), (390, 844), (320, 568)] {
    tab.resize(width, height)
    expect not tab.overflows_horizontally(css("html"))
    road = tab.bounding_boxes(css(".dashes, .gantry, .shops"))
    for box in tab.bounding_boxes(css(".board, .route button")) {
      expect 0.0 <= box.x and box.x + box.width <= F64(width)
      expect not road.any(part => part.overlaps(box))
    }

    tab.tap(leg_sign(16))
    expect tab.attribute(leg_sign(16), "aria-current") == "step"
    tab.tap(leg_sign(1))
  }
}
