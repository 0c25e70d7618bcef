// Where the street is kept between visits. Your own is in the browser's storage. One that came by a
// link stays in the address as you edit it, so that a friend's street never replaces yours.
import browser
import router
import widgets/toasts
import ./rules/code { decode, encode }
import ./rules/seeds { opening_street }
import ./rules/street { Street }

const storage_key = "street"

// A link to your own street, which Share may have left in the address, is still yours to save. This
// is settled as the page opens, since an edit can make a friend's street just like yours.
var is_own_street = load() == own_street()

// What this tab last saved, or found saved.
var last_saved = saved_street()
var has_warned = false

fn linked_street() -> Street? { decode(try router.query("street")) }
fn saved_street() -> Street? { decode(try Storage.get(:local, storage_key)) }
fn own_street() -> Street { saved_street() else opening_street() }

pub fn load() -> Street { linked_street() else own_street() }

// Your own street, if another tab has changed it since this one last looked.
pub fn load_newer() -> Street? {
  street = try saved_street()
  if not @is_own_street or street == @last_saved { return none }
  @last_saved = street
  update_link(street)
  street
}

fn update_link(street: Street) {
  if linked_street() is not none { router.replace("?street={encode(street)}") }
}

pub fn save(street: Street) {
  update_link(street)
  if not @is_own_street { return }
  is_saved = Storage.set(:local, storage_key, encode(street))
  if is_saved { @last_saved = street }
  if not is_saved and not @has_warned {
    toasts.show("This browser won't save your street. Share it to keep a link.", kind: :warning)
  }

  @has_warned = not is_saved
}

task explain_broken_link {
  if router.query("street") is not none and linked_street() is none {
    toasts.show("That link is damaged, so this is your own street.", kind: :warning)
  }
}

pub action share(street: Street) {
  skip if running

  link = "{window.origin}{window.location.pathname}?street={encode(street)}"
  if await Clipboard.write(link) {
    toasts.show("Copied a link to this street.", kind: :success)
  } else {
    router.replace("?street={encode(street)}")
    toasts.show("The link is in the address bar, ready to copy.")
  }
}
