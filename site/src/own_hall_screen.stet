// A hall as an exhibitor sees it, where they answer if a revision asks for their corner.
import calls
import icons { Icon }
import widgets/dialog
import widgets/tabs
import ../../share/booth { Booth }
import ../../share/corners { How }
import ../../share/drawing
import ../../share/plan { Plan, Spot }
import ../../src/booths { OwnHall, Question, Request }
import ./floor_map { FloorMap, Legend }
import ./layout { Shell }
import ./own_halls { booth_words }
import ./plan_parts { SquareDetails }
import ./reason_dialog { ReasonDialog }
import ./survey { Survey }
import ./thumbnail { CloseUp }

table Showing | title: Str {
  proposal    | "Proposed revision"
  plan        | "Approved plan"
}

view OwnHallScreen(id: Text) at "/booths/{id}" in Shell {
  live hall = await Server.booths.open(id)
  var showing = Showing.proposal

  <title>{@hall.name}</title>
  <header>
    <hgroup>
      <h1>{@hall.name}</h1>
      <p>{booth_words(@hall)}</p>
    </hgroup>
  </header>
  for booth in @hall.booths key booth { <BoothRequest hall={@hall} booth={booth}/> }
  if @hall.proposal is some(proposal) {
    <div class="stack">
      <tabs.Tabs
        id="drawing"
        aria-label="Drawings"
        items={Showing.all}
        selected={@showing}
        on.select={@showing = value}
      >
        view label(tab) { {tab.title} }
      </tabs.Tabs>
      <tabs.Panel id="drawing">
        <OwnMap
          key={id}
          hall={@hall}
          proposal={if @showing is :proposal { some(proposal) } else { none }}
        />
      </tabs.Panel>
    </div>
  } else {
    <OwnMap key={id} hall={@hall} proposal={none}/>
  }
}

view OwnMap(hall: OwnHall, proposal: Plan?) {
  live names = Map.of([hall.exhibitor_id], id => (id, hall.exhibitor_name))
  live survey = Survey(proposal else hall.plan, hall.walk_limit, @names)
  live asked = hall.requests.map(request => request.question.booth)
  var selected: Spot? = (@asked + hall.booths).first()?.top_left()

  <div class="workspace">
    <div class="stack">
      <FloorMap
        survey={@survey}
        label="Floor plan"
        selected={edit @selected}
        changed={drawing.differences(hall.plan, @survey.plan).map(change => change.spot)}
        losing={if proposal is none { [] } else { @asked }}
      />
      <Legend shows_changes={proposal is not none} is_for_exhibitor={true}/>
    </div>
    <aside><SquareDetails survey={@survey} selected={@selected}/></aside>
  </div>
}

// This view stays while the booth isn't asked for. So it notices when one review's question takes
// the place of another's, and keeps an objection that's being typed.
view BoothRequest(hall: OwnHall, booth: Booth) {
  live request = hall.requests.first_where(it => it.question.booth == booth)
  live unasked = Question { hall_id: hall.id, round: 0, booth, answers_given: 0, verdict: none }
  live decision = calls.deciding_on(@request?.question else @unasked)
  var is_objecting = false

  fn consent(how: How) {
    detail = "{consequence(how)} You can change your mind until the fire officer approves."
    if await dialog.confirm(
      "Give up your corner at {booth.label()}?",
      detail: detail,
      accept: "Give it up",
    ) {
      await Server.booths.consent(@decision.seen)
    }
  }

  if @request is some(request) and hall.proposal is some(proposal) {
    <RequestCard hall={hall} proposal={proposal} request={request}>
      if request.question.verdict is not some(:objection) {
        <button aria-label="Object for {booth.label()}" on.click={@is_objecting = true}>
          "Object"
        </button>
      }
      if request.question.verdict is not some(:consent) {
        <button aria-label="Consent for {booth.label()}" on.click={await consent(request.how)}>
          "Consent"
        </button>
      }
    </RequestCard>
  }
  if @is_objecting {
    <ReasonDialog
      title="Object to losing {booth.label()}?"
      hint="The center's staff will see this, and other exhibitors won't."
      accept="Send objection"
      on.send={await Server.booths.object(@decision.seen, value)}
      on.close={@is_objecting = false}
    />
  }
}

view RequestCard(hall: OwnHall, proposal: Plan, request: Request, children: view()) {
  live booth = request.question.booth
  live verdict = request.question.verdict

  <article class="card request" class.unanswered={@verdict is none}>
    <div class="row close-ups">
      <CloseUp plan={hall.plan} middle={@booth.top_left()} caption="Now"/>
      <Icon name={icons.arrow_right} class="muted"/>
      <CloseUp plan={proposal} middle={@booth.top_left()} caption="Proposed"/>
    </div>
    <div class="stack">
      <h2>"Sales is asking for your corner at {@booth.label()}"</h2>
      <p>{consequence(request.how)} " " {what_is_left(hall, proposal)}</p>
      <div role="status">
        match @verdict {
          none => <p class="muted">"You keep your corner unless you consent."</p>
          some(:consent) => <p class="status success">
            "You've consented. If the revision is edited, you'll be asked again."
          </p>
          some(:objection) => <p class="status danger">
            "You've objected, so this revision can't be approved."
          </p>
        }
        if request.reason is some(reason) { <blockquote>{reason}</blockquote> }
      </div>
    </div>
    <div class="row">children()</div>
  </article>
}

table consequence(how: How) -> Str {
  :closed_in   => "The booth would stay yours, but without aisles on two adjoining sides."
  :removed     => "The booth would be removed."
  :emptied     => "The booth would no longer be yours."
  :reassigned  => "The booth would go to another exhibitor."
  :side_closed => "The booth would stay yours, and would still be a corner."
  :split       => "The booth would be split."
  :joined      => "The booth would be joined into a larger one."
  :shrunk      => "The booth would be shrunk."
  :enlarged    => "The booth would be enlarged."
  :reshaped    => "The booth would change shape."
}

// An exhibitor who is being moved needs to know where to, and one who is left with nothing even
// more so.
fn what_is_left(hall: OwnHall, proposal: Plan) -> Text {
  left = proposal.booths_of(hall.exhibitor_id)
  gained = left.filter(booth => not hall.booths.has(booth))
  if left.is_empty() { return "You would have no booth in this hall." }
  if gained.is_empty() { "" } else { offer(proposal, gained) }
}

// Only a corner is promised, so they have to know which of the new booths are.
fn offer(proposal: Plan, booths: [Booth]) -> Text {
  promised = booths.filter(booth => corners.is_corner(proposal, booth))
  others = booths.filter(booth => not promised.has(booth))
  var words: Text = "You would be given {plan.all_listed(booths)}."
  if not promised.is_empty() {
    words += " {plan.all_listed(promised)} would be {corner_noun(promised.size)}."
  }

  if not others.is_empty() {
    words += " {plan.all_listed(others)} wouldn't be {corner_noun(others.size)}"
    words += ", and could later be taken without asking you."
  }

  words
}

fn corner_noun(count: Int) -> Str {
  if count == 1 { "a corner" } else { "corners" }
}
