// An exhibitor's own booths, and their answers when a revision asks for a corner.
import calls { Seen }
import server/backend { Tx, User }
import ../share/booth { Booth }
import ../share/corners { How }
import ../share/plan { Plan }
import ./access
import ./account
import ./entry { Event, Reason }
import ./hall { Answer, Hall, has_booth_in, is_asked_for, max_answers, Verdict }
import ./history
import ./state { State }

// A question as its exhibitor saw it, with how often they had answered it by then, and the last
// answer.
pub data Question { hall_id: Text, round: Int, booth: Booth, answers_given: Int, verdict: Verdict? }

pub data Request { question: Question, how: How, is_taken: Bool, reason: Text? }

// A hall as one exhibitor may see it. There's only a `proposal` while they're being asked about it.
pub data OwnHall {
  key id: Text,
  name: Text,
  walk_limit: Int,
  plan: Plan,
  proposal: Plan?,
  requests: List<Request>,
  booths: List<Booth>,
  exhibitor_id: Text,
  exhibitor_name: Text,
}

// Those that wait for an answer come first.
export query list(user: User, db: State) -> List<OwnHall> {
  claim succeeds and has_just_their_halls(result, db, user)

  newest_first(db, user)
    .sorted_by(it => it.requests.all(request => request.question.verdict is not none))
}

pub fn newest_first(db: State, user: User) -> List<OwnHall> {
  claim lists_truly(result, db, user)

  access.halls_of_exhibitor(db, user.id)
    .reversed()
    .map(((id, hall)) => own_hall(db, user, id, hall))
}

spec fn has_just_their_halls(shown: [OwnHall], db: State, user: User) -> Bool {
  are_theirs = every it in shown {
    has_booth_in(db.halls.row(it.id), user.id) and shows_truly(it, db, user, it.id)
  }

  are_theirs and every (id, hall) in db.halls.entries() {
    if has_booth_in(hall, user.id) {
      any it in shown { it.id == id }
    }
  }
}

pub spec fn lists_truly(shown: [OwnHall], db: State, user: User) -> Bool {
  has_just_their_halls(shown, db, user)
    and every i in 1..shown.size { shown[i].id < shown[i - 1].id }
}

export query open(user: User, db: State, id: Text) -> OwnHall {
  claim succeeds == has_booth_in(db.halls.row(id), user.id)
  claim if succeeds { shows_truly(result, db, user, id) }

  own_hall(db, user, id, access.hall_of_exhibitor(db, user.id, id))
}

// They're shown the plan in force, each corner that they're asked for, and the drawing that asks.
// This leaves no field open, which is what privacy.stet rests on.
pub spec fn shows_truly(shown: OwnHall, db: State, user: User, id: Text) -> Bool {
  hall = db.halls.row(id) else return false
  (shown.id, shown.name, shown.walk_limit) == (id, hall.name, hall.walk_limit)
    and (shown.exhibitor_id, shown.exhibitor_name) == (user.id, db.names.row(user.id) else "")
    and shown.plan.shows(hall.plan, user.id)
    and shown.booths
      == hall.plan.squares.keys()
        .filter(spot => hall.plan.begins_booth(spot) and hall.plan.exhibitor_at(spot) == user.id)
        .map(spot => hall.plan.outline_at(spot))
    and every booth: Booth {
      shown.booths.has(booth) == (hall.plan.exhibitor_of(booth) == user.id)
    }
    and shown.requests.map(it => it.question.booth)
      == shown.booths.filter(booth => is_asked_for(hall, user.id, booth))
    and every request in shown.requests { asks_truly(request, db, user, id) }
    and if shown.proposal is some(proposal) {
      not shown.requests.is_empty() and proposal.shows(hall.revision, user.id)
    } else {
      shown.requests.is_empty()
    }
}

pub spec fn asks_truly(request: Request, db: State, user: User, id: Text) -> Bool {
  hall = db.halls.row(id) else return false
  Question { hall_id, booth, verdict, .. } = request.question
  hall_id == id
    and is_current(request.question, hall, user.id)
    and request.how == corners.how_lost(hall.plan, hall.revision, booth, user.id)
    and request.is_taken == corners.takes_corner(hall.revision, booth, user.id)
    and history.is_reason_for(db, user, id, booth, verdict, request.reason)
}

// The exhibitor is being asked this now, and their answer so far is the one that it has.
spec fn is_current(asked: Question, hall: Hall, exhibitor: Text) -> Bool {
  is_asked_for(hall, exhibitor, asked.booth)
    and asked.round == (hall.rounds.get(exhibitor) else 0)
    and asked.answers_given == (hall.answers.get(asked.booth)?.number else 0)
    and asked.verdict == hall.answers.get(asked.booth)?.verdict
}

fn own_hall(db: State, user: User, id: Str, hall: Hall) -> OwnHall {
  proved require identical(db.halls.row(id), some(hall))
  claim shows_truly(result, db, user, id)

  booths = hall.plan.booths_of(user.id)
  asked = booths.filter(booth => hall.asks(user.id, booth))
  requests = asked.map(booth => request_for(db, user, id, hall, booth))
  OwnHall {
    id,
    name: hall.name,
    walk_limit: hall.walk_limit,
    plan: hall.plan.as_seen_by(user.id),
    proposal: if requests.is_empty() { none } else { hall.revision.as_seen_by(user.id) },
    requests,
    booths,
    exhibitor_id: user.id,
    exhibitor_name: account.name_of(db, user.id),
  }
}

fn request_for(db: State, user: User, id: Str, hall: Hall, booth: Booth) -> Request {
  claim result.question.booth == booth
  claim if identical(db.halls.row(id), some(hall)) and is_asked_for(hall, user.id, booth) {
    asks_truly(result, db, user, id)
  }

  loss = hall.loss_at(booth) else panic("they're only asked about a loss")
  asked = question(id, hall, user.id, booth)
  Request {
    question: asked,
    how: loss.how,
    is_taken: loss.is_taken,
    reason: history.reason_for(db, user, id, booth, asked.verdict),
  }
}

fn question(hall_id: Str, hall: Hall, exhibitor: Str, booth: Booth) -> Question {
  Question {
    hall_id,
    round: hall.round_of(exhibitor),
    booth,
    answers_given: hall.answers_given(booth),
    verdict: hall.answers.get(booth)?.verdict,
  }
}

spec fn is_open(db: State, exhibitor: Text, asked: Question) -> Bool {
  db.halls.row(asked.hall_id) is some(hall) and is_current(asked, hall, exhibitor)
}

// Neither this answer nor another can be given to the same question again.
spec fn is_used_up(db: State, exhibitor: Text, asked: Question) -> Bool {
  not is_open(db, exhibitor, asked)
}

spec fn has_answer(db: State, asked: Question, exhibitor: Text, verdict: Verdict) -> Bool {
  db.halls.row(asked.hall_id) is some(hall)
    and hall.answers.get(asked.booth)
      == Answer { exhibitor, verdict, number: asked.answers_given + 1 }
}

export mutation consent(edit db: State, edit tx: Tx, seen: Seen<Question>) {
  claim succeeds
    == (is_open(old db, old tx.user_id, seen.value) and seen.value.answers_given < max_answers)
  claim if succeeds { has_answer(db, seen.value, old tx.user_id, :consent) }
  claim if succeeds { is_used_up(db, old tx.user_id, seen.value) }

  answer(edit db, edit tx, seen, none)
}

export mutation object(edit db: State, edit tx: Tx, seen: Seen<Question>, reason: Reason) {
  // A consent can always be taken back, however often they've answered.
  claim succeeds
    == (is_open(old db, old tx.user_id, seen.value)
      and (seen.value.answers_given < max_answers or seen.value.verdict is some(:consent)))
  claim if succeeds { has_answer(db, seen.value, old tx.user_id, :objection) }
  claim if succeeds { is_used_up(db, old tx.user_id, seen.value) }

  answer(edit db, edit tx, seen, reason)
}

// This is a consent if there's no reason.
fn answer(edit db: State, edit tx: Tx, seen: Seen<Question>, objection: Reason?) {
  Question { hall_id, booth, .. } = seen.value
  var hall = access.hall_of_exhibitor(db, tx.user_id, hall_id)
  current = question(hall_id, hall, tx.user_id, booth)

  // This refuses anyone who isn't asked, before they could learn something from the comparison.
  hall.answer(tx.user_id, booth, if objection is none { :consent } else { :objection })
  seen.check_unchanged(current, "This request has changed since you saw it. Please look again.")

  is_taken = hall.loss_at(booth) is some(loss) and loss.is_taken
  event: Event = match objection {
    none if is_taken => :consented(booth)
    none => :consented_to_change(booth)
    some(reason) if is_taken => :objected(booth, reason)
    some(reason) => :objected_to_change(booth, reason)
  }

  history.record(edit db, edit tx, hall_id, hall.revision_number(), event)
  db.halls.put(hall_id, hall)
}
