// Each kind of edit to a street, for tests that compare the page with a plain model.
import test_tabs { BrowserTab, css }
import ./helpers { choose_vehicle }
import ./rules/route { Route }
import ./rules/sample_routes { only_street }
import ./rules/street { Street }
import ./rules/units { Tempo }

pub type Edit = walnut | vehicle | sign | scale | swing | green_time | tempo | sweep

// A plain model of a route that has one leg.
pub data Model { street: Street, tempo: Tempo }

pub fn Model.of(route: Route) -> Model { Model { street: only_street(route), tempo: route.tempo } }
pub fn Model.route(self) -> Route { Route(@street, @tempo) }

// Makes the same edit on the page and in the model.
pub fn edit_both(tab: BrowserTab, edit model: Model, kind: Edit) {
  match kind {
    :walnut => {
      tab.click("Kick, step 1")
      model.street.lanes[5].walnuts[0] = false
    }
    :vehicle => {
      choose_vehicle(tab, "Kick", "Long truck")
      model.street.lanes[5].vehicle = :truck
    }
    :sign => {
      tab.click(css(".shop[aria-label^='Sign 2:']"))
      tab.click(css(".choice", showing: "Moon"))
      model.street.signs[1] = :moon
    }
    :scale => {
      tab.type("Scale", "Cloudy kumoi")
      model.street.scale = :kumoi
    }
    :swing => {
      tab.type("Swing", "60%")
      model.street.swing = :lazy
    }
    :green_time => {
      tab.type("Green lasts", "16 bars")
      model.street.green_time = :long
    }
    :tempo => {
      tab.type("Tempo", "99")
      model.tempo = 99
    }
    :sweep => {
      tab.click("Sweep up")
      model.street.sweep()
    }
  }
}
