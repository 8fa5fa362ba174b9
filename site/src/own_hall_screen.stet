// A hall as an exhibitor sees it, where they answer if a revision asks for their corner.
import calls
import icons { Icon }
import widgets/dialog
import widgets/tabs
import ../../share/booth { Booth }
import ../../share/corners
import ../../share/drawing
import ../../share/plan { Plan, Spot }
import ../../src/booths { OwnHall, Question, Request }
import ./floor_map { FloorMap, Legend }
import ./layout { Shell }
import ./own_halls { booth_words }
import ./plan_parts { SquareDetails }
import ./reason_dialog { ReasonDialog }
import ./request_words { what_would_happen }
import ./survey { Survey }
import ./thumbnail { CloseUp }

table Showing | title: Str {
  proposal    | "Proposed revision"
  plan        | "Approved plan"
}

view OwnHallScreen(id: Text) at "/booths/{id}" in Shell {
  live hall = await Server.booths.open(id)
  var showing = Showing.proposal

  <title>{@hall.name}</title>
  <header>
    <hgroup>
      <h1>{@hall.name}</h1>
      <p>{booth_words(@hall)}</p>
    </hgroup>
  </header>
  for booth in @hall.booths key booth { <BoothRequest hall={@hall} booth={booth}/> }
  if @hall.proposal is some(proposal) {
    <div class="stack">
      <tabs.Tabs
        id="drawing"
        aria-label="Drawings"
        items={Showing.all}
        selected={@showing}
        on.select={@showing = value}
      >
        view label(tab) { {tab.title} }
      </tabs.Tabs>
      <p class="drawing-name">{@showing.title}</p>
      <tabs.Panel id="drawing">
        <OwnMap
          key={id}
          hall={@hall}
          proposal={if @showing is :proposal { some(proposal) } else { none }}
        />
      </tabs.Panel>
    </div>
  } else {
    <OwnMap key={id} hall={@hall} proposal={none}/>
  }
}

view OwnMap(hall: OwnHall, proposal: Plan?) {
  live names = Map.of([hall.exhibitor_id], id => (id, hall.exhibitor_name))
  live survey = Survey(proposal else hall.plan, hall.walk_limit, @names)
  live asked = hall.requests.map(request => request.question.booth)
  var selected: Spot? = (@asked + hall.booths).first()?.top_left()

  <div class="workspace">
    <div class="stack">
      <FloorMap
        survey={@survey}
        label="Floor plan"
        selected={edit @selected}
        changed={drawing.differences(hall.plan, @survey.plan).map(change => change.spot)}
        losing={if proposal is none { [] } else { @asked }}
      />
      <Legend shows_changes={proposal is not none} is_for_exhibitor={true}/>
    </div>
    <aside><SquareDetails survey={@survey} selected={@selected}/></aside>
  </div>
}

// This view stays while the booth isn't asked for. So it notices when one review's question takes
// the place of another's, and keeps an objection that's being typed.
view BoothRequest(hall: OwnHall, booth: Booth) {
  live request = hall.requests.first_where(it => it.question.booth == booth)
  live unasked = Question { hall_id: hall.id, round: 0, booth, answers_given: 0, verdict: none }
  live decision = calls.deciding_on(@request?.question else @unasked)
  live is_change = @request is some(it) and not it.is_taken
  var is_objecting = false

  fn consent(words: Str) {
    (question, accept) = if @is_change {
      (Text("Consent to the change to {booth.label()}?"), "Allow the change")
    } else {
      (Text("Give up your corner at {booth.label()}?"), "Give it up")
    }

    detail = "{words} You can change your mind until the fire officer approves."
    if await dialog.confirm(question, detail: detail, accept: accept) {
      await Server.booths.consent(@decision.seen)
    }
  }

  if @request is some(request) and hall.proposal is some(proposal) {
    words = what_would_happen(hall.plan, proposal, hall.exhibitor_id, booth, request.how)
    <RequestCard hall={hall} proposal={proposal} request={request} words={words}>
      if request.question.verdict is not some(:objection) {
        <button aria-label="Object for {booth.label()}" on.click={@is_objecting = true}>
          "Object"
        </button>
      }
      if request.question.verdict is not some(:consent) {
        <button aria-label="Consent for {booth.label()}" on.click={await consent(words)}>
          "Consent"
        </button>
      }
    </RequestCard>
  }
  if @is_objecting {
    <ReasonDialog
      title="Object to {if @is_change { "the change to" } else { "losing" }} {booth.label()}?"
      hint="The center's staff will see this, and other exhibitors won't."
      accept="Send objection"
      on.send={await Server.booths.object(@decision.seen, value)}
      on.close={@is_objecting = false}
    />
  }
}

view RequestCard(hall: OwnHall, proposal: Plan, request: Request, words: Str, children: view()) {
  live booth = request.question.booth
  live verdict = request.question.verdict
  live kept = corners.in_place_of(proposal, @booth, hall.exhibitor_id)
  live frame = thumbnail.frame_around([@booth] + @kept)

  <article class="card request" class.unanswered={@verdict is none}>
    <div class="row close-ups">
      <CloseUp plan={hall.plan} frame={@frame} ringed={[@booth]} caption="Now"/>
      <Icon name={icons.arrow_right} class="muted"/>
      <CloseUp
        plan={proposal}
        frame={@frame}
        ringed={if @kept.is_empty() { [@booth] } else { @kept }}
        caption="Proposed"
      />
    </div>
    <div class="stack">
      <h2>
        "Sales is asking {if request.is_taken { "for" } else { "to change" }} your corner at {@booth.label()}"
      </h2>
      <p>{words}</p>
      <div role="status">
        match @verdict {
          none if request.is_taken => <p class="muted">
            "You keep your corner unless you consent."
          </p>
          none => <p class="muted">"Your booth stays as it is unless you consent."</p>
          some(:consent) => <p class="status success">
            "You've consented. If the revision is edited, you'll be asked again."
          </p>
          some(:objection) => <p class="status danger">
            "You've objected, so this revision can't be approved."
          </p>
        }
        if request.reason is some(reason) { <blockquote>{reason}</blockquote> }
      </div>
    </div>
    <div class="row">children()</div>
  </article>
}
