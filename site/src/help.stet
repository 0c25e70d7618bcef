// The keyboard shortcuts, and the sheet that explains the page.
import browser
import widgets/dialog
import widgets/shortcuts { Command }
import ./editor
import ./player

type Action = start_or_stop | call_red | reseed | undo | redo | help

const commands: List<Command<Action>> = [
  Command { id: :start_or_stop, label: "Turn the light green, or stop", keys: "g" },
  Command { id: :call_red, label: "Call red", keys: "r" },
  Command { id: :reseed, label: "New street", keys: "n" },
  Command { id: :undo, label: "Undo", keys: "mod+z" },
  Command { id: :redo, label: "Redo", keys: "mod+shift+z" },
  Command { id: :help, label: "Help", keys: "?" },
]

var listener = shortcuts.Listener()
var is_open = false

pub fn open() { @is_open = true }

// A closed menu would take a letter for itself, so this hears each key before any control does.
pub fn listen_for_keys() { window.on_keydown(event => press(event), capture: true) }

fn press(event: KeyboardEvent) {
  // A browser that doesn't know :open skips it inside :is.
  is_in_menu = document.query_selector("[aria-expanded=true], select:is(:open)") is not none
  if @is_open or (is_in_menu and not event.ctrl_key and not event.meta_key) { return }

  // The page has no text fields. This leaves out `in_text_field`, which a closed select would set.
  key = KeyEvent {
    key: event.key,
    code: event.code,
    shift: event.shift_key,
    ctrl: event.ctrl_key,
    alt: event.alt_key,
    meta: event.meta_key,
  }

  chosen = @listener.press(key, commands) else return
  event.prevent_default()

  // If the focus has just been lost, a listener of Stet's on the window would send the key again.
  event.stop_immediate_propagation()
  if event.repeat and chosen is not (:undo | :redo) { return }
  match chosen {
    :start_or_stop => player.start_or_stop()
    :call_red => player.call_red()
    :reseed => editor.reseed()
    :undo => editor.step_back()
    :redo => editor.step_forward()
    :help => open()
  }
}

pub view Help() {
  if @is_open {
    <dialog.Dialog aria-label="How the street works" on.close={@is_open = false}>
      <div class="stack">
        // With the focus on the button, a sheet that's taller than the window would open at its
        // end.
        <h2 tabindex="-1" autofocus>"How the street works"</h2>
        <p>
          <b>"Walnuts are notes. "</b>
          "Each lane is a voice, and each dash is half a beat. Tap a dash and a crow drops a walnut there. Tap it again to clear it."
        </p>
        <p>
          <b>"Wheels are rhythm. "</b>
          "Every axle cracks every walnut that it crosses, so a bus plays yours twice and a truck makes a roll of it."
        </p>
        <p>
          <b>"Signs are the tune. "</b>
          "A crack lights the sign in line with it, which hums its note."
        </p>
        <p>
          <b>"Swing is the feel. "</b>
          "It's the share of each beat that its first half takes, so above 50% this street's steps 2, 4, 6 and so on come late."
        </p>
        <p>
          <b>"Red is the breakdown. "</b>
          "Call it, and the light changes as soon as the traffic has room to stop."
        </p>
        <p>
          <b>"The route is the song. "</b>
          "Each lettered leg plays its street for one green, and every red leads to the next. Your edits go to the street that's lit. Tap a leg to show it, or to make it next while the music plays. Stay here repeats it."
        </p>
        <p>
          <b>"Plan up to 16 legs through six streets. "</b>
          "Add repeats a street or copies this one. To move a leg, drag it, or press its dotted handle and then tap its new place or use the arrows and Enter. A street goes when you remove its last leg."
        </p>
        <shortcuts.Sheet class="wide-only" commands={commands}/>
        <button on.click={@is_open = false}>"Back to the street"</button>
      </div>
    </dialog.Dialog>
  }
}
