// Where the route is kept between visits. Your own is in the browser's storage, with its history.
// One that came by a link stays in the address as you edit it, so that a friend's route never
// replaces yours unless you make it your own.
import browser
import router
import widgets/toasts
import ./rules/code { decode_route, encode_route }
import ./rules/history { History }
import ./rules/route { Route }
import ./rules/seeds { opening_route }

// The route has a key to itself, so that nothing that befalls its history can lose it. The key and
// the link's parameter are still called "street", so that old saves and links open.
const route_key = "street"
const history_key = "history"

// A link to your own route, which Share may have left in the address, is still yours to save. This
// is settled as the page opens, since an edit can make a friend's route just like yours.
pub var is_own_route = (linked_route() else own_route()) == own_route()

// What this tab last saved, or found saved.
var last_stored = stored()

// Each warning is given once, until what it's about has been saved again.
var has_warned_of_route = false
var has_warned_of_history = false

// This is read even under a link, so that Make this mine has little left to read as the music
// plays.
var history_at_opening = own_history(none)

fn stored() -> (Text?, Text?) {
  (Storage.get(:local, route_key), Storage.get(:local, history_key))
}

fn linked_route() -> Route? { decode_route(try router.query("street")) }
fn saved_route() -> Route? { decode_route(try Storage.get(:local, route_key)) }
fn own_route() -> Route { saved_route() else opening_route() }

// A history that doesn't lead to this route is as good as damaged.
fn saved_history(route: Route, known: read History?) -> History? {
  history = try History.from_text(try Storage.get(:local, history_key), known: known)
  if history.route() == route { history } else { none }
}

fn own_history(known: read History?) -> History {
  saved_history(own_route(), known) else History(own_route())
}

pub fn load() -> History {
  if not @is_own_route and linked_route() is some(route) { return History(route) }
  @history_at_opening
}

// Your own history, if another tab has changed it since this one last looked.
pub fn load_newer(known: History) -> History? {
  if not @is_own_route or stored() == @last_stored { return none }
  route = try saved_route()
  @last_stored = stored()
  update_link(route)
  @has_warned_of_route = false
  if saved_history(route, known) is some(saved) {
    @has_warned_of_history = false
    return saved
  }

  // Its history may be a moment behind it, or have found no room.
  var history = known
  history.step_to(route)
  history
}

fn update_link(route: Route) {
  if linked_route() is not none { router.replace("?street={encode_route(route)}") }
}

pub fn save(history: History) {
  claim if not old @is_own_route { Storage.set never called }

  if @is_own_route { save_own(history) }
  update_link(history.route())
}

type Saved = both | route_alone | neither

fn save_own(history: History) {
  // Neither is lost without a warning, now or earlier.
  claim if not old @has_warned_of_route {
    after store(_) returned :neither { toasts.show called }
  }

  claim if not old @has_warned_of_history and (history.can_undo() or history.can_redo()) {
    after store(_) returned :route_alone { toasts.show called }
  }

  saved = store(history)
  @last_stored = stored()
  if saved == :neither and not @has_warned_of_route {
    toasts.show("This browser won't save your street. Share it to keep a link.", kind: :warning)
  }

  @has_warned_of_route = saved == :neither
  if saved == :both { @has_warned_of_history = false }
  has_steps = history.can_undo() or history.can_redo()
  if saved == :route_alone and has_steps and not @has_warned_of_history {
    toasts.show(
      "Storage is nearly full, so Undo will only last until you leave this page.",
      kind: :warning,
    )
    @has_warned_of_history = true
  }
}

// If there's no room for both, the history gives way. It's emptied and not removed, so that a
// browser that takes no writes at all leaves it alone.
fn store(history: History) -> Saved {
  code = encode_route(history.route())
  if not Storage.set(:local, route_key, code) {
    _ = Storage.set(:local, history_key, "")
    if not Storage.set(:local, route_key, code) { return :neither }
  }

  if Storage.set(:local, history_key, history.text()) { return :both }
  _ = Storage.set(:local, history_key, "")
  :route_alone
}

// Saves a linked route as the next step of your own history, and returns that history. It saves
// both or neither, since without that step the route that it replaces would be lost.
pub fn adopt(route: Route) -> History? {
  var history = own_history(@history_at_opening)
  history.step_to(route)
  earlier = Storage.get(:local, history_key)
  is_saved = Storage.set(:local, history_key, history.text())
    and Storage.set(:local, route_key, encode_route(route))
  if not is_saved {
    _ = Storage.set(:local, history_key, earlier)
    toasts.show("This browser couldn't save the street, so it's still only a link.", kind: :warning)
    return none
  }

  @is_own_route = true
  @last_stored = stored()
  router.replace("/")
  history
}

task explain_broken_link {
  if router.query("street") is not none and linked_route() is none {
    toasts.show("That link is damaged, so this is your own street.", kind: :warning)
  }
}

pub action share(route: Route) {
  skip if running

  link = "{window.origin}{window.location.pathname}?street={encode_route(route)}"
  if await Clipboard.write(link) {
    toasts.show("Copied a link to this {route.noun()}.", kind: :success)
  } else {
    router.replace("?street={encode_route(route)}")
    toasts.show("The link is in the address bar, ready to copy.")
  }
}
