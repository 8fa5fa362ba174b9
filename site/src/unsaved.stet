// Looks after the unsaved drawing on the revision's screen. Its drawer is asked before they leave
// it behind, and if they're given a role that can't draw, it's dropped and they're told.
import router
import widgets/dialog
import widgets/toasts

// Whether there were changes when the drawer last had the screen and could draw. This has to
// outlast the screen, since someone who is made an exhibitor loses that at once.
var has_changes = false

fn is_at_stake() -> Bool { @has_changes and router.segments() is ["halls", _] }

// The revision's screen has one of these. `on.drop` has to throw its drawing away.
pub view DrawingGuard(has_drawn: Bool, may_draw: Bool, on.drop) {
  task keep_or_drop {
    restart on has_drawn, may_draw

    if not may_draw { return on.drop() }
    @has_changes = has_drawn
    if has_drawn { await router.ask_before_leaving(leaving_question) }
  }
}

// This goes in a layout that every role keeps.
pub view DroppedDrawingNotice(may_draw: Bool) {
  task tell {
    run while not may_draw

    message = "You can no longer draw, so your unsaved drawing was dropped."
    if is_at_stake() { toasts.show(message, kind: :warning, duration: 0s) }
    @has_changes = false
  }
}

// The router only asks at a link or Back, so any other way off the screen has to call this.
pub fn may_leave() -> Bool {
  if not is_at_stake() { return true }
  await dialog.confirm(leaving_question, accept: "Leave", is_destructive: true)
}

const leaving_question = "Leave without saving your changes?"
