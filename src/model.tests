// Takes generated steps on the real server and on a plain model of NOTES.md, and compares them. The
// model uses none of the app's code: its walks and corners were worked out by hand.
import calls { Seen }
import server/scenarios { kill, start, TestClient, wait }
import ../share/booth { named }
import ../share/plan { at, labels, Plan }
import ../share/status { Status }
import ./account { address_of, signed_in }
import ./booths { Question }
import ./hall { Verdict }
import ./mail_helpers { after_mail }
import ./main { play }
import ./show { Show, show_in_review }
import ./approvals
import ./history
import ./people
import ./plans
import ./revisions

with scenarios

// Where a booth may be added to the show's hall. `deep` joins B4 to Acme's booth, which is then a
// corner just when B3 alone would be, and changes no walk that matters.
table Extra | label: Str {
  left      | "A3"
  right     | "E3"
  far       | "A1"
  deep      | "B4"
}

table Exhibitor | company: Str | booth: Str | closed_in_by: Extra {
  acme          | "Acme"       | "B3"       | :left
  bolt          | "Bolt"       | "D3"       | :right
}

type Step =
  | toggle(Extra)
  | sell(Exhibitor)  // C3, which is between their booths and is never a corner
  | free_or_assign   // This frees C3 in the revision, or assigns it to Bolt if it's free.
  | send
  | discard
  | send_back
  | approve
  | consent(Exhibitor)
  | object(Exhibitor)
  | lower_limit
  | disable_or_enable(Exhibitor)

type Steps = List<Step> where it.size <= 12

// It begins as `show_in_review` leaves the hall. `mails` counts the times that each has been asked,
// or told that their booths have changed. The holders are whoever has C3.
data Model {
  plans: List<Set<Extra>> = [Set()],
  revision: Set<Extra> = Set.of([Extra.left, :right]),
  approved_holders: List<Exhibitor?> = [none],
  holder: Exhibitor? = none,
  drawn_holder: Exhibitor? = none,
  limit: Int = 6,
  is_in_review: Bool = true,
  answers: Map<Exhibitor, Verdict> = Map(),
  answer_counts: Map<Exhibitor, Int> = Map(),
  mails: Map<Exhibitor, Int> = Map(),
  disabled: Set<Exhibitor> = Set(),
  entries: Int = 7,
}

fn Model.plan(self) -> Set<Extra> { @plans[@plans.size - 1] }

fn Model.has_changes(self) -> Bool { @revision != @plan() or @drawn_holder != @holder }

// From A1 it's 6 steps by way of A3, and 10 the other way. No other booth's walk is over 4.
fn passes(drawing: Set<Extra>, limit: Int) -> Bool {
  not drawing.has(:far) or (limit == 6 and not drawing.has(:left))
}

fn Model.asks(self, who: Exhibitor) -> Bool {
  @is_in_review
    and not @plan().has(who.closed_in_by)
    and (@revision.has(who.closed_in_by) or @reshapes(who))
}

fn Model.reshapes(self, who: Exhibitor) -> Bool {
  who is :acme and @revision.has(:deep) != @plan().has(:deep)
}

fn Model.booth_of(self, who: Exhibitor) -> Str {
  if who is :acme and @plan().has(:deep) { "B3–B4" } else { who.booth }
}

fn Model.booths_of(self, who: Exhibitor) -> List<Text> {
  var names: List<Text> = [@booth_of(who)]
  if @holder == some(who) { names.push("C3") }
  names.sorted()
}

fn Model.status(self) -> Status {
  if not @has_changes() { return :settled }
  if not passes(@revision, @limit) { return :failing }
  if not @is_in_review { return :draft }
  if @answers.values().has(:objection) { return :objected }
  if Exhibitor.all.any(who => @asks(who) and not @answers.has(who)) { :awaiting } else { :ready }
}

fn Model.allows(self, step: Step) -> Bool {
  match step {
    :toggle(:deep) if @disabled.has(:acme) => @revision.has(:deep) or @plan().has(:deep)
    :toggle(_) | :disable_or_enable(_) => true
    :consent(who) | :object(who) if @disabled.has(who) => false
    :sell(who) => @holder is none and @drawn_holder is none and not @disabled.has(who)
    :free_or_assign =>
      @drawn_holder is not none or @holder is some(:bolt) or not @disabled.has(:bolt)
    :send => @status() is :draft
    :discard => @has_changes()
    :send_back => @is_in_review
    :approve => @status() is :ready
    :object(who) if @answers.get(who) is some(:consent) => true
    :consent(who) | :object(who) => @asks(who) and (@answer_counts.get(who) else 0) < 10
    :lower_limit => @limit == 6 and passes(@plan(), 5)
  }
}

fn Model.apply(edit self, step: Step) {
  locks_out_a_consent = step is :disable_or_enable(who) and @answers.get(who) is some(:consent)
  if step is not :disable_or_enable(_) or locks_out_a_consent { @entries += 1 }
  match step {
    :toggle(extra) => if @revision.has(extra) {
      _ = @revision.swap_remove(extra)
    } else {
      _ = @revision.add(extra)
    }
    :sell(who) => {
      @holder = who
      @drawn_holder = who
      @mails.get_or_insert(who, 0) += 1
    }
    :free_or_assign => @drawn_holder = if @drawn_holder is none { some(:bolt) } else { none }
    :send => {
      @is_in_review = true
      for who in Exhibitor.all.filter(it => @asks(it) and not @disabled.has(it)) {
        @mails.get_or_insert(who, 0) += 1
      }
    }
    :discard => {
      @revision = @plan()
      @drawn_holder = @holder
    }
    :send_back => {}
    :approve => {
      for who in Exhibitor.all {
        gains_or_loses = (@holder == some(who)) != (@drawn_holder == some(who))
        if (@reshapes(who) or gains_or_loses) and not @disabled.has(who) {
          @mails.get_or_insert(who, 0) += 1
        }
      }

      @plans.push(@revision)
      @holder = @drawn_holder
      @approved_holders.push(@holder)
    }
    :consent(who) => @answers[who] = :consent
    :object(who) => @answers[who] = :objection
    :lower_limit => @limit = 5
    :disable_or_enable(who) => if @disabled.has(who) {
      _ = @disabled.swap_remove(who)
    } else {
      _ = @disabled.add(who)
    }
  }

  if step is :consent(who) | :object(who) { @answer_counts.get_or_insert(who, 0) += 1 }
  if step is :toggle(_) | :free_or_assign | :discard | :send_back | :approve
      or locks_out_a_consent {
    @is_in_review = false
    @answers = Map()
    @answer_counts = Map()
  }
}

fn client(show: Show, who: Exhibitor) -> TestClient {
  if who is :acme { show.acme } else { show.bolt }
}

fn id_of(show: Show, who: Exhibitor) -> Text {
  if who is :acme { show.acme_id } else { show.bolt_id }
}

fn holder_in(show: Show, plan: Plan) -> Exhibitor? {
  Exhibitor.all.first_where(who => plan.exhibitor_at(at("C3")) == id_of(show, who))
}

// Someone who isn't being asked sends a made-up question.
fn question(show: Show, who: Exhibitor) -> Seen<Question> {
  requests = client(show, who).send(Server.booths.open(show.hall_id)).requests
  made_up = Question {
    hall_id: show.hall_id,
    round: 1,
    booth: named(who.booth),
    answers_given: 0,
    verdict: none,
  }

  Seen.of(requests.first()?.question else made_up)
}

fn take_step(edit show: Show, step: Step) {
  match step {
    :toggle(:deep) => if show.hall().revision.has_booth(at("B4")) {
      show.redraw(["B3 a", "B4 ."])
    } else {
      show.redraw(["B3–B4 a"])
    }
    :toggle(extra) => {
      is_there = show.hall().revision.has_booth(at(extra.label))
      show.redraw(["{extra.label} {if is_there { "." } else { "o" }}"])
    }
    :sell(who) => show.sell("C3", id_of(show, who))
    :free_or_assign =>
      show.redraw([if holder_in(show, show.hall().revision) is none { "C3 b" } else { "C3 o" }])
    :send => show.send()
    :discard => show.sam.send(Server.revisions.discard(show.seen()))
    :send_back => show.fay.send(Server.approvals.send_back(show.seen(), "No."))
    :approve => show.approve()
    :consent(who) => client(show, who).send(Server.booths.consent(question(show, who)))
    :object(who) => client(show, who).send(Server.booths.object(question(show, who), who.company))
    :lower_limit => show.fay.send(Server.approvals.lower_limit(show.hall_id, 5))
    :disable_or_enable(who) => disable_or_enable(edit show, who)
  }
}

// Someone who is enabled has to sign in again.
fn disable_or_enable(edit show: Show, who: Exhibitor) {
  person = show.sam.send(Server.people.list()).first_where(it => it.name == who.company) else never
  if not person.is_disabled { return show.disable(person.id) }
  show.enable(person.id)
  if who is :acme { show.acme = signed_in("Acme") } else { show.bolt = signed_in("Bolt") }
}

fn extras_in(plan: Plan) -> Set<Extra> {
  Set.of(Extra.all.filter(it => plan.has_booth(at(it.label))))
}

fn compare(show: Show, model: Model) {
  hall = show.hall()
  expect (hall.status, hall.walk_limit, hall.is_in_review)
    == (model.status(), model.limit, model.is_in_review)
  expect extras_in(hall.plan) == model.plan() and extras_in(hall.revision) == model.revision
  expect (holder_in(show, hall.plan), holder_in(show, hall.revision))
    == (model.holder, model.drawn_holder)
  expect hall.approvals == model.plans.size
  expect show.fay.send(Server.history.of_hall(show.hall_id, none)).lines.size == model.entries
  for who in Exhibitor.all {
    verdict = model.answers.get(who)
    reason: Text? = if verdict is some(:objection) { who.company } else { none }
    reply = hall.replies.get(named(model.booth_of(who)))
    expect (reply?.verdict, reply?.reason) == (verdict, reason)

    if model.disabled.has(who) { continue }
    own = client(show, who).send(Server.booths.open(show.hall_id))
    expect labels(own.booths) == model.booths_of(who)
    expect own.requests.map(it => (it.question.verdict, it.reason))
      == if model.asks(who) { [(verdict, reason)] } else { [] }
  }
}

// What each exhibitor has answered before might come again late, and must never count.
fn repeat_old_answers(show: Show, answered: [(Exhibitor, Seen<Question>)]) {
  for (who, seen) in answered {
    for call in [Server.booths.consent(seen), Server.booths.object(seen, "Late.")] {
      expect client(show, who).send(call) fails _
    }
  }
}

fn play_steps(steps: [Step]) {
  play(() => {
    var show = show_in_review()
    since = after_mail()
    var model = Model {}, answered = List<(Exhibitor, Seen<Question>)>()
    for step in steps {
      if model.allows(step) {
        if step is :consent(who) | :object(who) { answered.push((who, question(show, who))) }
        take_step(edit show, step)
        model.apply(step)
      } else {
        is_locked_out = step is :consent(who) | :object(who) and model.disabled.has(who)
        expect take_step(edit show, step) fails e
          and e.kind == if is_locked_out { :signed_out } else { :invalid }
      }

      repeat_old_answers(show, answered)
      wait(1m)
      compare(show, model)
    }

    kill()
    start([])
    compare(show, model)
    for i, extras in model.plans {
      kept = show.fay.send(Server.plans.open(show.hall_id, i + 1)) else panic("a plan has gone")
      expect extras_in(kept.plan) == extras
      expect holder_in(show, kept.plan) == model.approved_holders[i]
    }

    for who in Exhibitor.all {
      expect since.outgoing_calls("MAIL {address_of(who.company)}").size
        == (model.mails.get(who) else 0)
    }
  })
}

// Chance seldom gets as far as an approval, so some runs begin with both consents.
test "the server agrees with a plain model of a hall" (have_consented: Bool, steps: Steps) {
  set_time_limit(2m)
  consents: List<Step> = if have_consented { [:consent(:acme), :consent(:bolt)] } else { [] }
  play_steps(consents + steps)
}

test "a corner that's given up and later given back has to be asked for again" {
  play_steps([
    :consent(:acme), :object(:bolt), :approve, :consent(:bolt), :approve, :discard,
    :toggle(:left), :toggle(:far), :send, :approve, :lower_limit,
    :toggle(:left), :send, :toggle(:far), :send, :approve, :consent(:bolt), :consent(:acme),
    :approve,
  ])
}

test "a corner is asked for each time that it changes shape, and any other booth isn't" {
  play_steps([
    :discard, :toggle(:deep), :send, :approve, :consent(:acme), :approve,
    :toggle(:deep), :send, :object(:acme), :approve, :toggle(:deep), :toggle(:left), :send,
    :consent(:acme), :approve, :toggle(:deep), :send, :consent(:acme), :approve,
    :disable_or_enable(:acme), :toggle(:deep),
  ])
}

test "a booth is sold during a review, taken back by a revision, and sold again" {
  play_steps([
    :consent(:acme), :sell(:acme), :sell(:bolt), :consent(:bolt), :approve,
    :free_or_assign, :sell(:bolt), :send, :approve, :free_or_assign, :sell(:bolt), :discard,
    :disable_or_enable(:bolt), :sell(:bolt), :toggle(:deep), :sell(:acme), :discard,
  ])
}

test "however an exhibitor changes their mind, an earlier answer never counts again" {
  set_time_limit(2m)
  answers: List<Step> = [:consent(:acme), :object(:acme)]
  play_steps([each(answers), each(answers), each(answers)])
}
