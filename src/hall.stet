// A hall as it's saved, and each step that its revision can take. Nothing here knows who is asking,
// which is for access.stet to judge.
import calls
import server/members { Members }
import ../share/booth { Booth }
import ../share/corners { Loss, needs_consent }
import ../share/drawing { Change }
import ../share/plan { gives, is_whole, listed, Plan, Spot }
import ../share/status { Status }
import ../share/walks

// A form shows the message that follows each `where`.
pub type HallName = Text
  where not it.is_blank() and it.char_count() <= 60, "Enter a name of up to 60 characters."

pub type WalkLimit = Int where 1 <= it <= 99, "Enter a number of squares from 1 to 99."

pub type Verdict = consent | objection

// `number` counts the answers for its corner in this review. A verdict can change and change back,
// so only that tells a late answer from a new one.
pub data Answer { exhibitor: Text, verdict: Verdict, number: Int = 1 }

// Each answer stays in the history for good, so a corner only takes this many in one review.
// There's one more for taking back a consent.
pub const max_answers = 10

pub data Hall {
  name: HallName,
  walk_limit: WalkLimit,
  plan: Plan,  // This is in force, with its sales. It's a bare floor until the first approval.
  approvals: Size = 0,
  revision: Plan,  // This is the same as `plan` until someone draws.
  is_in_review: Bool = false,
  answers: Map<Booth, Answer> = Map(),

  // This goes up whenever the revision is edited or changes hands, and never repeats. So a decision
  // that's made on an old screen can't be taken for one about a later drawing. A sale leaves it.
  version: Int = 0,

  // How many reviews have asked each exhibitor for a corner. Their answers go by this and not by
  // `version`, which would tell them how many drafts there have been.
  rounds: Map<Text, Int> = Map(),
}

pub fn Hall.new(name: HallName, walk_limit: WalkLimit, first_drawing: Plan) -> Hall {
  plan = Plan.bare(first_drawing.columns, first_drawing.rows)
  Hall { name, walk_limit, plan, revision: first_drawing }
}

pub fn Hall.revision_number(self) -> Int { @approvals + 1 }

pub fn Hall.round_of(self, exhibitor: Str) -> Int { @rounds.get(exhibitor) else 0 }

pub fn Hall.answers_given(self, booth: Booth) -> Int { @answers.get(booth)?.number else 0 }

pub fn Hall.has_changes(self) -> Bool { @revision != @plan }

// Everyone who has a booth in either drawing.
pub fn Hall.exhibitors(self) -> List<Text> { @plan.exhibitors() + @revision.exhibitors() }

// Only the plan in force counts.
pub spec fn has_booth_in(saved: Hall?, exhibitor: Text) -> Bool {
  saved is some(hall) and any spot: Spot { hall.plan.exhibitor_at(spot) == exhibitor }
}

pub fn Hall.losses(self) -> Map<Booth, Loss> { corners.losses(@plan, @revision) }

// What the revision would do to this booth, if it's a corner that would be taken or changed.
pub fn Hall.loss_at(self, booth: Booth) -> Loss? {
  claim (result is not none)
    == (@plan.exhibitor_of(booth) is some(exhibitor)
      and needs_consent(@plan, @revision, booth, exhibitor))
  claim if result is some(loss) {
    @plan.exhibitor_of(booth) == loss.exhibitor
      and loss.is_taken == corners.takes_corner(@revision, booth, loss.exhibitor)
  }

  corners.loss_at(@plan, @revision, booth)
}

pub fn Hall.has_consent(self, booth: Booth, exhibitor: Str) -> Bool {
  @answers.get(booth) is some(answer)
    and answer.exhibitor == exhibitor
    and answer.verdict is :consent
}

pub fn Hall.has_consent_from(self, exhibitor: Str) -> Bool {
  claim result == any booth: Booth { @has_consent(booth, exhibitor) }

  @answers.any((_, answer) => answer.exhibitor == exhibitor and answer.verdict is :consent)
}

// The review has ended, with all of its answers, and nothing else has changed.
pub spec fn is_draft_of(now: Hall, was: Hall) -> Bool {
  not now.is_in_review
    and now.answers.is_empty()
    and now.version > was.version
    and identical(now, Hall {
      ..was,
      is_in_review: false,
      answers: now.answers,
      version: now.version,
    })
}

// Disabling an exhibitor ends each review that has their consent, but earlier releases left it
// standing. This is the hall to judge a revision by, in which such a corner hasn't been answered.
pub fn Hall.as_counted(take self, accounts: Members) -> Hall {
  claim identical(result, Hall { ..old self, answers: result.answers })
  claim every booth: Booth {
    result.answers.get(booth) == match (old @answers).get(booth) {
      some(it) if it.verdict is :consent and accounts.get(it.exhibitor)?.disabled == true => none
      answer => answer
    }
  }

  @answers.retain(
    (_, it) => it.verdict is :objection or accounts.get(it.exhibitor)?.disabled != true
  )
  self
}

// If this booth is an exhibitor's corner, `next` leaves it as it stands or they've consented.
pub spec fn keeps_promise(hall: Hall, next: Plan, booth: Booth) -> Bool {
  if hall.plan.exhibitor_of(booth) is some(exhibitor)
      and needs_consent(hall.plan, next, booth, exhibitor) {
    hall.answers.get(booth) is some(answer)
      and (answer.exhibitor, answer.verdict) == (exhibitor, :consent)
  } else {
    true
  }
}

// The corners that would be lost or changed, and whose exhibitors haven't consented.
pub fn Hall.lacking_consent(self) -> List<Booth> {
  claim every booth: Booth {
    result.has(booth) == not keeps_promise(self, @revision, booth)
  }

  claim if not result.is_empty() { not keeps_promise(self, @revision, result[0]) }

  lost = @losses()
  lost.keys()
    .filter(booth => lost.get(booth) is some(loss) and not @has_consent(booth, loss.exhibitor))
}

pub fn Hall.status(self) -> Status {
  // The page only offers Approve for a revision that's ready, and never Send for one that fails.
  claim (result is :ready)
    == (@revision != @plan
      and can_be_approved(self)
      and every _, answer in @answers { answer.verdict is :consent })
  claim (result is :draft) == can_be_sent(self)
  claim (result is :failing) == (@revision != @plan and not walks.is_safe(@revision, @walk_limit))

  if not @has_changes() {
    return if @approvals == 0 { :unplanned } else { :settled }
  }

  if not walks.failing(@revision, @walk_limit).is_empty() { return :failing }
  if not @is_in_review { return :draft }
  if @answers.any((_, answer) => answer.verdict is :objection) { return :objected }
  if @lacking_consent().is_empty() { :ready } else { :awaiting }
}

// ## Drawing a revision, and sending it

// Changes that leave the drawing as it was aren't an edit, and cancel nothing.
pub fn Hall.draw(edit self, changes: [Change]) {
  claim @revision == old @revision or (@answers.is_empty() and not @is_in_review)

  // Nobody paints over a square that has become something else since they saw it, or over only
  // part of a booth.
  claim succeeds
    == (is_whole(drawing.applied(old @revision, changes)) and every change in changes {
      old @revision.squares.get(change.spot) is some(square)
        and (square == change.was or square == change.now)
    })

  claim if succeeds { @revision == drawing.applied(old @revision, changes) }

  if changes.any(change => @revision.at(change.spot) is none) {
    fail calls.invalid("That square is outside the hall.")
  }

  clashing = changes.filter(change => change.clashes_with(@revision))
  if not clashing.is_empty() {
    places = drawing.places(clashing, @revision)
    fail calls.invalid("Someone else has just changed {listed(places)}. Nothing was saved.")
  }

  drawn = drawing.applied(@revision, changes)
  if drawn.torn_spots().first() is some(spot) {
    booth = drawn.booth_at(spot) else panic("only a booth can be torn")
    fail calls.invalid("That would leave only part of {booth.label()}. Nothing was saved.")
  }

  if drawn == @revision { return }
  @revision = drawn
  @return_to_draft()
}

pub fn Hall.discard_revision(edit self) {
  if not @has_changes() { fail calls.invalid("There are no changes to discard.") }
  @revision = @plan
  @return_to_draft()
}

pub spec fn can_be_sent(hall: Hall) -> Bool {
  not hall.is_in_review
    and hall.revision != hall.plan
    and walks.is_safe(hall.revision, hall.walk_limit)
}

// A drawing that fails isn't sent, so no exhibitor is asked about one that couldn't be approved.
pub fn Hall.send_for_review(edit self) {
  claim succeeds == can_be_sent(old self)
  claim every id: Text {
    @round_of(id) == old @round_of(id) or any booth: Booth { is_asked_for(self, id, booth) }
  }

  if @is_in_review {
    fail calls.invalid("This revision has already been sent for review.")
  }

  if not @has_changes() { fail calls.invalid("There are no changes to review.") }
  check_walks(@revision, @walk_limit)
  @is_in_review = true
  @version += 1
  @rounds = next_rounds(@rounds, @losses().values().map(loss => loss.exhibitor))
}

// Someone who is asked for several corners still only goes up by one.
fn next_rounds(rounds: Map<Text, Int>, asked: [Text]) -> Map<Text, Int> {
  claim every id: Text {
    (result.get(id) else 0) == (rounds.get(id) else 0) + if asked.has(id) { 1 } else { 0 }
  }

  var next = copy rounds
  for id in asked { next[id] = (rounds.get(id) else 0) + 1 }
  next
}

pub fn Hall.return_to_draft(edit self) {
  @is_in_review = false
  @answers = Map()
  @version += 1
}

// ## Selling a booth

// The booth is the buyer's in both drawings, and nothing else has changed.
pub spec fn is_sale_of(was: Hall, now: Hall, booth: Booth, buyer: Text) -> Bool {
  gives(was.plan, now.plan, booth, buyer)
    and gives(was.revision, now.revision, booth, buyer)
    and now == Hall { ..was, plan: now.plan, revision: now.revision }
}

pub spec fn can_be_sold(hall: Hall, booth: Booth) -> Bool {
  hall.plan.has_free(booth)
    and hall.revision.has_free(booth)
    and not (hall.is_in_review and corners.is_hemmed_in(hall.plan, hall.revision, booth))
}

// This isn't an edit, so a review goes on, and a decision that's on its way still counts.
pub fn Hall.sell(edit self, booth: Booth, buyer: Str) {
  claim succeeds == can_be_sold(old self, booth)
  claim if succeeds { is_sale_of(old self, self, booth, buyer) } else { identical(self, old self) }

  // The harm: the buyer gets every square, nobody loses one, and the revision gains no change and
  // loses none.
  claim fails or every spot: Spot {
    if booth.has(spot) {
      @plan.exhibitor_at(spot) == buyer and @plan.booth_at(spot) == booth
    }
  }

  claim every spot: Spot {
    if old @plan.exhibitor_at(spot) is some(holder) { @plan.exhibitor_at(spot) == holder }
  }

  claim every spot: Spot {
    (@revision.at(spot) == @plan.at(spot)) == (old @revision.at(spot) == old @plan.at(spot))
  }

  // A review asks just what it did, and can be approved just if it could.
  claim asks_the_same(old self, self)
  claim can_be_approved(self) == can_be_approved(old self)
  claim walks.is_safe(@plan, @walk_limit) == walks.is_safe(old @plan, @walk_limit)

  label = booth.label()
  if @plan.exhibitor_of(booth) is not none { fail calls.invalid("{label} is no longer free.") }
  if not @plan.has_free(booth) {
    fail calls.invalid(
      "The plan in force has no booth {label}. It may have been removed, or changed shape."
    )
  }

  if not @revision.has_free(booth) {
    fail calls.invalid(
      "The revision has changed {label}, so it can't be sold. Put it back, or finish the revision first."
    )
  }

  // A corner is promised as soon as it's sold, and this review hasn't asked its buyer.
  (plan, revision) = (@plan.with_sale(booth, buyer), @revision.with_sale(booth, buyer))
  if @is_in_review and corners.loss_at(plan, revision, booth) is not none {
    fail calls.invalid(
      "{label} is a corner, and the revision in review would close a side of it. Sell it once that review is over."
    )
  }

  proof walks.a_sale_keeps_safety(@plan, plan, booth, buyer, @walk_limit)
  proof walks.a_sale_keeps_safety(@revision, revision, booth, buyer, @walk_limit)
  @plan = plan
  @revision = revision
}

// ## Exhibitors

// The revision is in review, and would take or change this exhibitor's corner.
pub spec fn is_asked_for(hall: Hall, exhibitor: Text, booth: Booth) -> Bool {
  hall.is_in_review and needs_consent(hall.plan, hall.revision, booth, exhibitor)
}

pub spec fn asks_the_same(was: Hall, now: Hall) -> Bool {
  every exhibitor: Text {
    every booth: Booth {
      is_asked_for(now, exhibitor, booth) == is_asked_for(was, exhibitor, booth)
    }
  }
}

pub fn Hall.asks(self, exhibitor: Str, booth: Booth) -> Bool {
  claim result == is_asked_for(self, exhibitor, booth)

  @is_in_review and @loss_at(booth) is some(loss) and loss.exhibitor == exhibitor
}

pub fn Hall.answer(edit self, exhibitor: Str, booth: Booth, verdict: Verdict) {
  if not @asks(exhibitor, booth) {
    fail calls.invalid("You're no longer being asked about booth {booth.label()}.")
  }

  takes_back = @answers.get(booth)?.verdict is some(:consent) and verdict is :objection
  if @answers_given(booth) >= max_answers and not takes_back {
    fail calls.invalid("You've answered for booth {booth.label()} as often as one review allows.")
  }

  @answers[booth] = Answer { exhibitor, verdict, number: @answers_given(booth) + 1 }
}

// ## The fire officer

pub spec fn can_be_approved(hall: Hall) -> Bool {
  hall.is_in_review
    and walks.is_safe(hall.revision, hall.walk_limit)
    and every booth: Booth { keeps_promise(hall, hall.revision, booth) }
}

pub fn Hall.approve(edit self) {
  // The saved rules would all hold if nothing were ever approved, so this says exactly when it is.
  claim succeeds == can_be_approved(old self)
  claim if succeeds { identical(@plan, old @revision) } else { identical(self, old self) }

  @check_in_review()
  check_walks(@revision, @walk_limit)
  lacking = @lacking_consent()
  if not lacking.is_empty() {
    fail calls.invalid(
      "This can't be approved without the exhibitor's consent for {listed(lacking)}."
    )
  }

  @plan = @revision
  @approvals += 1
  @return_to_draft()
}

pub fn Hall.send_back(edit self) {
  @check_in_review()
  @return_to_draft()
}

pub fn Hall.lower_limit(edit self, walk_limit: WalkLimit) {
  if walk_limit >= @walk_limit {
    message = "Enter less than {@walk_limit}. The allowed walk can only be lowered."
    fail calls.invalid(message, field: "walk_limit")
  }

  too_far = walks.failing(@plan, walk_limit)
  if not too_far.is_empty() {
    message = "The approved plan would fail at {listed(too_far)}. Have it redrawn first."
    fail calls.invalid(message, field: "walk_limit")
  }

  @walk_limit = walk_limit
}

fn Hall.check_in_review(self) {
  if not @is_in_review { fail calls.invalid("This revision isn't in review.") }
}

fn check_walks(plan: Plan, limit: Int) {
  failing = walks.failing(plan, limit)
  if not failing.is_empty() {
    allowed = limit.with_noun("square", "squares")
    fail calls.invalid(
      "No exit is within {allowed} of {listed(failing)}. That can't be overridden."
    )
  }
}
