// An exhibitor's own booths, and their answers when a revision asks for a corner.
import calls { Seen }
import server/backend { Tx, User }
import ../share/corners { How }
import ../share/plan { Plan, Spot }
import ./access
import ./account
import ./entry { Event, Reason }
import ./hall { Hall, Verdict }
import ./history
import ./state { State }

// A question as its exhibitor saw it, with the answer that they had given by then.
pub data Question { hall_id: Text, round: Int, spot: Spot, verdict: Verdict? }

pub data Request { question: Question, how: How, reason: Text? }

// A hall as one exhibitor may see it. There's only a `proposal` while they're being asked about it.
pub data OwnHall {
  key id: Text,
  name: Text,
  walk_limit: Int,
  plan: Plan,
  proposal: Plan?,
  requests: List<Request>,
  booths: List<Spot>,
  exhibitor_id: Text,
  exhibitor_name: Text,
}

// Those that wait for an answer come first.
export query list(user: User, db: State) -> List<OwnHall> {
  access.halls_of_exhibitor(db, user.id)
    .reversed()
    .map(((id, hall)) => own_hall(db, user, id, hall))
    .sorted_by(it => it.requests.all(request => request.question.verdict is not none))
}

export query open(user: User, db: State, id: Text) -> OwnHall {
  own_hall(db, user, id, access.hall_of_exhibitor(db, user.id, id))
}

fn own_hall(db: State, user: User, id: Str, hall: Hall) -> OwnHall {
  var requests = List<Request>()
  for spot, loss in hall.losses() {
    if not hall.asks(user.id, spot) { continue }
    asked = question(id, hall, user.id, spot)
    reason = history.reason_for(db, user, id, spot, asked.verdict)
    requests.push(Request { question: asked, how: loss.how, reason })
  }

  OwnHall {
    id,
    name: hall.name,
    walk_limit: hall.walk_limit,
    plan: hall.plan.as_seen_by(user.id),
    proposal: if requests.is_empty() { none } else { hall.revision.as_seen_by(user.id) },
    requests,
    booths: hall.plan.booths_of(user.id),
    exhibitor_id: user.id,
    exhibitor_name: account.name_of(db, user.id),
  }
}

fn question(hall_id: Str, hall: Hall, exhibitor: Str, spot: Spot) -> Question {
  Question {
    hall_id,
    round: hall.round_of(exhibitor),
    spot,
    verdict: hall.answers.get(spot)?.verdict,
  }
}

export mutation consent(edit db: State, edit tx: Tx, seen: Seen<Question>) {
  answer(edit db, edit tx, seen, :consent, :consented(seen.value.spot))
}

export mutation object(edit db: State, edit tx: Tx, seen: Seen<Question>, reason: Reason) {
  answer(edit db, edit tx, seen, :objection, :objected(seen.value.spot, reason))
}

fn answer(edit db: State, edit tx: Tx, seen: Seen<Question>, verdict: Verdict, event: Event) {
  Question { hall_id, spot, .. } = seen.value
  var hall = access.hall_of_exhibitor(db, tx.user_id, hall_id)
  current = question(hall_id, hall, tx.user_id, spot)

  // This refuses anyone who isn't asked, before they could learn something from the comparison.
  hall.answer(tx.user_id, spot, verdict)
  seen.check_unchanged(current, "This request has changed since you saw it. Please look again.")

  history.record(edit db, edit tx, hall_id, hall.revision_number(), event)
  db.halls.put(hall_id, hall)
}
