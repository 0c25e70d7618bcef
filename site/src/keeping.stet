// Whose route this is, and so where it's kept between visits. Your own is in the browser's storage,
// with its history. One that came by a link stays in the address as you edit it, so that a friend's
// route never replaces yours unless you make it your own.
import widgets/toasts
import ./address
import ./rules/history { History }
import ./rules/route { Route }
import ./rules/seeds { opening_route }
import ./saves
import ./warnings

// A link to your own route, which Share may have left in the address, is still yours to save. This
// is settled as the page opens, since an edit can make a friend's route just like yours.
pub var is_own_route = (address.linked_route() else own_route()) == own_route()

// This is read even under a link, so that Make this mine has little left to read as the music
// plays.
var history_at_opening = own_history(none)

fn own_route() -> Route { saves.read_route() else opening_route() }

fn own_history(known: read History?) -> History {
  saves.read_history(own_route(), known) else History(own_route())
}

pub fn load() -> History {
  if not @is_own_route and address.linked_route() is some(route) { return History(route) }
  @history_at_opening
}

// Your own history, if another tab has changed it since this one last looked.
pub fn load_newer(known: History) -> History? {
  if not @is_own_route or saves.are_unchanged() { return none }
  route = try saves.read_route()
  saves.mark_seen()
  address.update_link(route)
  if saves.read_history(route, known) is some(history) {
    warnings.note_saved(:both)
    return history
  }

  // Its history may be a moment behind it, or have found no room.
  warnings.note_saved(:route_alone)
  var history = known
  history.step_to(route)
  history
}

pub fn save(history: History) {
  claim if not old @is_own_route { Storage.set never called }

  if @is_own_route { save_own(history) }
  address.update_link(history.route())
}

fn save_own(history: History) {
  // Neither is lost without a warning, now or earlier.
  claim if not old warnings.given.has(:route) {
    after saves.write_what_fits(_) returned :neither { toasts.show called }
  }

  claim if not old warnings.given.has(:history) and (history.can_undo() or history.can_redo()) {
    after saves.write_what_fits(_) returned :route_alone { toasts.show called }
  }

  saved = saves.write_what_fits(history)
  saves.mark_seen()
  warnings.note_saved(saved)
  match saved {
    :neither => warnings.give_once(:route)
    :route_alone if history.can_undo() or history.can_redo() => warnings.give_once(:history)
    :route_alone | :both => {}
  }
}

// Saves a linked route as the next step of your own history, and returns that history. It saves
// both or neither, since without that step the route that it replaces would be lost.
pub fn adopt(route: Route) -> History? {
  var history = own_history(@history_at_opening)
  history.step_to(route)
  if not saves.write_both(history) {
    toasts.show("This browser couldn't save the street, so it's still only a link.", kind: :warning)
    return none
  }

  @is_own_route = true
  saves.mark_seen()
  address.remove_link()
  history
}
