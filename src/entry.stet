// An entry in a hall's history, as it's saved.
import ../share/booth { Booth }

pub type Reason = Text
  where not it.is_blank() and it.char_count() <= 500, "Give a reason, in up to 500 characters."

// `consented` and `objected` are about losing a corner, and those that end in `_to_change` are
// about a new shape or a closed side that leaves one.
pub type Event =
  | added(walk_limit: Int)
  | renamed(old_name: Text)
  | limit_lowered(walk_limit: Int)
  | edited(squares: Int, canceled_consents: Int)
  | discarded
  | sent(corners_asked: Int)
  | consented(Booth)
  | objected(booth: Booth, reason: Reason)
  | sent_back(Reason)
  | approved
  | ended_by_disabling(exhibitor_name: Text)
  | consented_to_change(Booth)
  | objected_to_change(booth: Booth, reason: Reason)
  | sold(booth: Booth, buyer_name: Text)

// `revision` is the number of the revision that was open.
pub data Entry { at: Moment, revision: Int, event: Event }
