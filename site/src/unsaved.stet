// What the layouts need to know of an unsaved drawing on the revision's screen.
import router
import widgets/toasts

pub const leaving_question = "Leave without saving your changes?"

// That screen keeps this true to its drawing for as long as it's shown.
var is_unsaved = false

pub fn note_drawing(has_changes: Bool) { @is_unsaved = has_changes }

pub fn has_drawing() -> Bool { @is_unsaved and router.segments() is ["halls", _] }

// The screen can't say this itself, since someone who is made an exhibitor loses it altogether.
pub fn tell_if_dropped() {
  if not has_drawing() { return }
  message = "You can no longer draw, so your unsaved drawing was dropped."
  toasts.show(message, kind: :warning, duration: 0s)
}
