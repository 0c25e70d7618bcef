// Your own route and its history, in the browser's storage.
import ./rules/code { decode_route, encode_route }
import ./rules/history { History }
import ./rules/route { Route }

// The route has a key to itself, so that nothing that befalls its history can lose it. That key is
// called "street" so that old saves open.
const route_key = "street"
const history_key = "history"

// What this tab last saved, or found saved.
var last_seen = texts()

fn texts() -> (Text?, Text?) {
  (Storage.get(:local, route_key), Storage.get(:local, history_key))
}

pub fn are_unchanged() -> Bool { texts() == @last_seen }
pub fn mark_seen() { @last_seen = texts() }

pub fn read_route() -> Route? { decode_route(try Storage.get(:local, route_key)) }

// A history that doesn't lead to this route is as good as damaged.
pub fn read_history(route: Route, known: read History?) -> History? {
  history = try History.from_text(try Storage.get(:local, history_key), known: known)
  if history.route() == route { history } else { none }
}

// Which of a route and its history are in storage.
pub type Saved = both | route_alone | neither

// If there's no room for both, the history gives way. It's emptied and not removed, so that a
// browser that takes no writes at all leaves it alone.
pub fn write_what_fits(history: History) -> Saved {
  code = encode_route(history.route())
  if not Storage.set(:local, route_key, code) {
    _ = Storage.set(:local, history_key, "")
    if not Storage.set(:local, route_key, code) { return :neither }
  }

  if Storage.set(:local, history_key, history.text()) { return :both }
  _ = Storage.set(:local, history_key, "")
  :route_alone
}

// Returns false, and leaves storage as it was, if there's no room for both.
pub fn write_both(history: History) -> Bool {
  earlier = Storage.get(:local, history_key)
  is_saved = Storage.set(:local, history_key, history.text())
    and Storage.set(:local, route_key, encode_route(history.route()))
  if not is_saved { _ = Storage.set(:local, history_key, earlier) }
  is_saved
}
