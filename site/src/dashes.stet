// A button over each dash. They're one stop for the Tab key, and the arrows move among them.
import browser
import widgets/list_keys { Axis }
import ./editor
import ./rules/street { voice_of }
import ./rules/units { dash_count, lane_count }

// Where a key leads along one axis. It's none if the key doesn't move that way.
fn step_by_key(key: Str, axis: Axis, from: Size, count: Size) -> Size? {
  list_keys.item_after(try list_keys.move_for(key, axis), from, count, :wrap, _ => true)
}

// On an upright phone, stage.css stands the street on end. The arrows go by how it really lies.
fn is_on_end() -> Bool {
  dashes = document.query_selector(".dashes") else panic("the dashes are always drawn")
  window.get_computed_style(dashes).get_property_value("writing-mode") == "vertical-lr"
}

fn move_focus(event: KeyEvent, lane: Size, dash: Size) {
  (along, across) = if is_on_end() { (Axis.column, Axis.row) } else { (Axis.row, Axis.column) }
  if step_by_key(event.key, along, dash, dash_count) is some(next) {
    Window.focus("dash-{lane}-{next}")
  } else if step_by_key(event.key, across, lane, lane_count) is some(next) {
    Window.focus("dash-{next}-{dash}")
  } else {
    return
  }

  event.prevent_default()
}

pub view Dashes() {
  var current = (0, 0)

  <div class="dashes" role="group" aria-label="Walnuts">
    for lane in 0..lane_count {
      for dash in 0..dash_count {
        <button
          id="dash-{lane}-{dash}"
          class="plain"
          aria-label="{voice_of(lane).label}, step {dash + 1}"
          aria-pressed={editor.street.has_walnut(lane, dash)}
          tabindex={if @current == (lane, dash) { 0 } else { -1 }}
          on.focus={@current = (lane, dash)}
          on.keydown={move_focus(event, lane, dash)}
          on.click={editor.toggle_walnut(lane, dash)}
        ></button>
      }
    }
  </div>
}
