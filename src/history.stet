// Who did what to a hall, and when.
import server/backend { Tx, User }
import server/private_rows { Private }
import ../share/booth { Booth }
import ./access
import ./account
import ./entry { Entry, Event }
import ./hall { Verdict }
import ./state { State }

pub fn record(edit db: State, edit tx: Tx, hall_id: Str, revision: Int, event: Event) {
  entry = Entry { at: tx.now, revision, event }
  db.history.insert((hall_id, tx.new_id()), Private(tx.user_id, entry))
}

// Every entry is as it was, or is a new one by this user in a hall that exists.
pub spec fn is_only_added_to(before: State, after: State, user_id: Text) -> Bool {
  every key: (Text, Text) {
    identical(after.history.row(key), before.history.row(key))
      or (before.history.row(key) is none
        and after.history.row(key)?.owner == user_id
        and after.halls.row(key.0) is not none)
  }
}

// The entry's reason, if it's an objection about this corner and the user may read it.
pub spec fn objection_in(db: State, user: User, key: (Text, Text), booth: Booth) -> Text? {
  stored = try db.history.row(key)
  entry = try access.entry(user, stored)
  if entry.event is :objected(about, reason) | :objected_to_change(about, reason)
      and about == booth {
    reason
  } else {
    none
  }
}

// An objection's reason is the last one that was given for its corner, and a consent has none.
pub spec fn is_reason_for(
  db: State,
  user: User,
  hall_id: Text,
  booth: Booth,
  verdict: Verdict?,
  reason: Text?,
) -> Bool {
  if verdict is not some(:objection) { return reason is none }
  if reason is none {
    return every key: (Text, Text) {
      key.0 != hall_id or objection_in(db, user, key, booth) is none
    }
  }

  any key: (Text, Text) {
    key.0 == hall_id
      and objection_in(db, user, key, booth) == reason
      and every later: (Text, Text) {
        if later.0 == hall_id and key < later { objection_in(db, user, later, booth) is none }
      }
  }
}

// The reason that was given for a corner's standing answer, if that's an objection.
pub fn reason_for(db: State, user: User, hall_id: Str, booth: Booth, verdict: Verdict?) -> Text? {
  claim is_reason_for(db, user, hall_id, booth, verdict, result)

  if verdict is not some(:objection) { return none }
  for row in db.history.all().under(hall_id).reversed() {
    invariant every key: (Text, Text) {
      if key.0 == hall_id and _rest.rows_left().get(key) is none {
        objection_in(db, user, key, booth) is none
      }
    }

    stored = row.value()
    entry = access.entry(user, stored) else continue
    if entry.event is :objected(about, reason) | :objected_to_change(about, reason)
        and about == booth {
      prove objection_in(db, user, row.key(), booth) == reason
      prove row.key().0 == hall_id
      prove every later: (Text, Text) {
        if later.0 == hall_id and row.key() < later { objection_in(db, user, later, booth) is none }
      }

      return reason
    }
  }

  none
}

// Why the fire officer sent the revision back, if that's the last time that it changed hands.
pub fn sent_back_for(db: State, user: User, hall_id: Str) -> Text? {
  for row in db.history.all().under(hall_id).reversed() {
    stored = row.value()
    entry = access.entry(user, stored) else continue
    if entry.event is :sent_back(reason) { return reason }
    if entry.event is :sent(_) | :discarded | :approved { return none }
  }

  none
}

pub data Line { key id: Text, by: Text, at: Moment, revision: Int, event: Event }

// `next` is what to pass as `before` for the following page, if there is one.
pub data HistoryPage { lines: List<Line>, next: Text? }

const page_size = 50

// The newest come first.
export query of_hall(user: User, db: State, id: Text, before: Text?) -> HistoryPage {
  _ = access.hall(db, user.role, id, :see_halls)
  page = db.history.all().under(id).reversed().page(before else "", page_size, (key, stored) => {
    Entry { at, revision, event } = try access.entry(user, stored)
    Line { id: key.1, by: account.name_of(db, stored.owner), at, revision, event }
  })

  HistoryPage { lines: page.items, next: page.next }
}
