// Where the street is kept between visits. Your own is in the browser's storage, with its history.
// One that came by a link stays in the address as you edit it, so that a friend's street never
// replaces yours unless you make it your own.
import browser
import router
import widgets/toasts
import ./rules/code { decode, encode }
import ./rules/history { History }
import ./rules/seeds { opening_street }
import ./rules/street { Street }

// The street has a key to itself, so that nothing that befalls its history can lose it.
const street_key = "street"
const history_key = "history"

// A link to your own street, which Share may have left in the address, is still yours to save. This
// is settled as the page opens, since an edit can make a friend's street just like yours.
pub var is_own_street = (linked_street() else own_street()) == own_street()

// What this tab last saved, or found saved.
var last_stored = stored()
var has_warned = false

fn stored() -> (Text?, Text?) {
  (Storage.get(:local, street_key), Storage.get(:local, history_key))
}

fn linked_street() -> Street? { decode(try router.query("street")) }
fn saved_street() -> Street? { decode(try Storage.get(:local, street_key)) }
fn own_street() -> Street { saved_street() else opening_street() }

// A history that doesn't lead to this street is as good as damaged.
fn saved_history(street: Street) -> History? {
  history = try History.from_text(try Storage.get(:local, history_key))
  if history.street() == street { history } else { none }
}

fn own_history() -> History { saved_history(own_street()) else History(own_street()) }

pub fn load() -> History {
  if not @is_own_street and linked_street() is some(street) { return History(street) }
  own_history()
}

// Your own history, if another tab has changed it since this one last looked.
pub fn load_newer(known: History) -> History? {
  if not @is_own_street or stored() == @last_stored { return none }
  street = try saved_street()
  @last_stored = stored()
  update_link(street)
  if saved_history(street) is some(saved) { return saved }

  // Its history may be a moment behind it, or have found no room.
  var history = known
  history.step_to(street)
  history
}

fn update_link(street: Street) {
  if linked_street() is not none { router.replace("?street={encode(street)}") }
}

pub fn save(history: History) {
  claim if not old @is_own_street { Storage.set never called }

  if @is_own_street { save_own(history) }
  update_link(history.street())
}

fn save_own(history: History) {
  is_saved = store(history)
  @last_stored = stored()
  if not is_saved and not @has_warned {
    toasts.show("This browser won't save your street. Share it to keep a link.", kind: :warning)
  }

  @has_warned = not is_saved
}

// Returns whether the street was saved. If there's no room for both, the history gives way.
fn store(history: History) -> Bool {
  code = encode(history.street())
  if Storage.set(:local, street_key, code) and Storage.set(:local, history_key, history.text()) {
    return true
  }

  // It's emptied and not removed, so that a browser that takes no writes at all leaves it alone.
  _ = Storage.set(:local, history_key, "")
  Storage.set(:local, street_key, code)
}

// Saves a linked street as the next step of your own history, and returns that history. It saves
// both or neither, since without that step the street that it replaces would be lost.
pub fn adopt(street: Street) -> History? {
  var history = own_history()
  history.step_to(street)
  earlier = Storage.get(:local, history_key)
  is_saved = Storage.set(:local, history_key, history.text())
    and Storage.set(:local, street_key, encode(street))
  if not is_saved {
    _ = Storage.set(:local, history_key, earlier)
    toasts.show("This browser couldn't save the street, so it's still only a link.", kind: :warning)
    return none
  }

  @is_own_street = true
  @last_stored = stored()
  router.replace("/")
  history
}

task explain_broken_link {
  if router.query("street") is not none and linked_street() is none {
    toasts.show("That link is damaged, so this is your own street.", kind: :warning)
  }
}

pub action share(street: Street) {
  skip if running

  link = "{window.origin}{window.location.pathname}?street={encode(street)}"
  if await Clipboard.write(link) {
    toasts.show("Copied a link to this street.", kind: :success)
  } else {
    router.replace("?street={encode(street)}")
    toasts.show("The link is in the address bar, ready to copy.")
  }
}
