// The route, as a row of neon letters over the stalls, with the controls that change it.
import icons { Icon }
import extra/sortable { Sortable }
import widgets/menus
import ./editor
import ./player
import ./rules/route { Leg }
import ./travel

pub view Signpost() {
  <div class="route" role="group" aria-label="Route">
    <div class="board">
      <h2>"Route"</h2>
      <Sortable
        class="legs"
        items={editor.route.legs}
        id={leg => leg}
        name={leg => name_of(leg)}
        label="Legs"
        flow={:across}
        on.move={editor.move_leg(value.id, value.to.index)}
      >
        view row(leg) { <LegSign leg={leg}/> }
      </Sortable>
    </div>
    <div class="board">
      <AddMenu/>
      <RemoveMenu/>
      <button
        class="tool stay"
        aria-pressed={travel.journey.is_staying}
        on.click={player.set_staying(not travel.journey.is_staying)}
      >
        <Icon name={icons.repeat_1}/>
        "Stay here"
      </button>
    </div>
  </div>
}

// A leg's row can outlast it by a moment.
fn name_of(leg: Leg) -> Text {
  place = editor.route.legs.find(leg) else return "Street {leg.letter.label}"
  "Leg {place + 1}: street {leg.letter.label}"
}

view LegSign(leg: Leg) {
  live is_on_show = travel.journey.leg == leg
  live is_next = travel.journey.next_leg() == leg

  // It was tapped too late for the coming turn.
  live is_later = travel.journey.tapped == leg and not @is_next
  live mark = if @is_next { "next" } else if @is_later { "then" } else { "" }

  <button
    class="plain leg street-{leg.letter.name}"
    class.next={@is_next}
    aria-label="{name_of(leg)}{if @mark.is_empty() { "" } else { ", {@mark}" }}"
    aria-current={if @is_on_show { "step" } else { "false" }}
    on.click={player.go_to(leg)}
  >
    <b>{leg.letter.label}</b>
    <small>{@mark}</small>
  </button>
}

view AddMenu() {
  <menus.Menu class="tool" aria-label="Add a leg" disabled={not editor.route.has_room()}>
    view label() { <Icon name={icons.plus}/> "Add" }
    <menus.MenuItem
      disabled={editor.route.free_letter() is none}
      on.click={show(editor.add_copy())}
    >
      if editor.route.free_letter() is some(letter) {
        "Copy {travel.journey.leg.letter.label} as a new street, {letter.label}"
      } else {
        "No room for a seventh street"
      }
    </menus.MenuItem>
    for letter in editor.route.letters() {
      <menus.MenuItem on.click={show(editor.add_leg(letter))}>
        "Street {letter.label} again"
      </menus.MenuItem>
    }
  </menus.Menu>
}

fn show(added: Leg?) {
  if added is some(leg) and not player.is_playing { player.go_to(leg) }
}

// It's a menu so that a leg can be removed without being tapped, which would make it next.
view RemoveMenu() {
  <menus.Menu class="tool" aria-label="Remove a leg" disabled={editor.route.legs.size == 1}>
    view label() { <Icon name={icons.minus}/> "Remove" }
    for leg in editor.route.legs key leg {
      <menus.MenuItem on.click={editor.remove_leg(leg)}>{name_of(leg)}</menus.MenuItem>
    }
  </menus.Menu>
}
