// The warnings that the route or its history couldn't be saved. Each is given once, and not again
// until what it's about has been saved, by any tab.
import widgets/toasts
import ./saves { Saved }

pub table Warning | message: Str {
  route           | "This browser won't save your street. Share it to keep a link."
  history         | "Storage is nearly full, so Undo will only last until you leave this page."
}

pub var given = Set<Warning>()

pub fn give_once(warning: Warning) {
  if @given.has(warning) { return }
  toasts.show(warning.message, kind: :warning)
  _ = @given.add(warning)
}

pub fn note_saved(saved: Saved) {
  if saved is :both | :route_alone { _ = @given.swap_remove(:route) }
  if saved is :both { _ = @given.swap_remove(:history) }
}
