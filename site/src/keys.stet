// The keyboard shortcuts.
import browser
import widgets/shortcuts { Command }
import ./editor
import ./help
import ./player

type Action = start_or_stop | call_red | reseed | undo | redo | help

const commands: List<Command<Action>> = [
  Command { id: :start_or_stop, label: "Turn the light green, or stop", keys: "g" },
  Command { id: :call_red, label: "Call red", keys: "r" },
  Command { id: :reseed, label: "New street", keys: "n" },
  Command { id: :undo, label: "Undo", keys: "mod+z" },
  Command { id: :redo, label: "Redo", keys: "mod+shift+z" },
  Command { id: :help, label: "Help", keys: "?" },
]

var listener = shortcuts.Listener()

// A closed menu would take a letter for itself, so this hears each key before any control does.
pub fn listen() { window.on_keydown(event => press(event), capture: true) }

fn press(event: KeyboardEvent) {
  // A browser that doesn't know :open skips it inside :is.
  is_in_menu = document.query_selector("[aria-expanded=true], select:is(:open)") is not none
  if help.is_open or (is_in_menu and not event.ctrl_key and not event.meta_key) { return }

  // The page has no text fields. This leaves out `in_text_field`, which a closed select would set.
  key = KeyEvent {
    key: event.key,
    code: event.code,
    shift: event.shift_key,
    ctrl: event.ctrl_key,
    alt: event.alt_key,
    meta: event.meta_key,
  }

  chosen = @listener.press(key, commands) else return
  event.prevent_default()

  // If the focus has just been lost, a listener of Stet's on the window would send the key again.
  event.stop_immediate_propagation()
  if event.repeat and chosen is not (:undo | :redo) { return }
  match chosen {
    :start_or_stop => player.start_or_stop()
    :call_red => player.call_red()
    :reseed => editor.reseed()
    :undo => editor.step_back()
    :redo => editor.step_forward()
    :help => help.open()
  }
}

pub view KeyList() {
  <shortcuts.Sheet class="wide-only" commands={commands}/>
}
