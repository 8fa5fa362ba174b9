// The card that says where a revision stands, with the buttons that move it on.
import calls
import widgets/dialog
import widgets/toasts
import ../../share/plan { Spot }
import ../../src/approvals
import ../../src/halls { Detail }
import ../../src/revisions
import ../../src/roles { Duty }
import ./checks { Check, CornerCheck, WalkCheck }
import ./hall_detail { has_changes, revision_number, stamp_of }
import ./reason_dialog { ReasonDialog }
import ./survey { Survey }
import ./what_changes { WhatChanges }

pub view Review(hall: Detail, duties: [Duty], survey: Survey, is_saved: Bool, on.pick: Spot) {
  live is_begun = has_changes(hall) or not is_saved
  live is_asking = hall.is_in_review and is_saved

  <section class="card stack review" aria-label="Review">
    <h2>
      if @is_begun { "Revision {revision_number(hall)}" } else { "No changes" }
    </h2>
    if duties.has(:draw) {
      <SalesButtons hall={hall} is_offered={has_changes(hall) and is_saved}/>
    }
    if duties.has(:approve) { <OfficerButtons hall={hall}/> }
    if @is_begun {
      <WalkCheck survey={survey} on.pick={on.pick(value)}/>
      <CornerCheck
        hall={hall}
        drawing={survey.plan}
        is_asking={@is_asking}
        on.pick={on.pick(value)}
      />
      <OfficerCheck hall={hall} is_asking={@is_asking}/>
      <WhatChanges before={hall.plan} after={survey.plan} names={hall.names}/>
    } else {
      <p class="muted">
        if hall.approvals > 0 { "This is the approved plan. " }
        if duties.has(:draw) {
          "Choose a tool and draw on it to begin revision {revision_number(hall)}."
        } else {
          "Sales hasn't begun a revision."
        }
      </p>
    }
  </section>
}

view OfficerCheck(hall: Detail, is_asking: Bool) {
  <Check title="Fire officer" outcome={if hall.sent_back_for is none { :open } else { :failed }}>
    if hall.sent_back_for is some(reason) {
      <p>"Sent back, saying:"</p>
      <blockquote>{reason}</blockquote>
    } else if not is_asking {
      <p>"Decides once this is sent for review."</p>
    } else if hall.status is :ready {
      <p>"Ready for a decision."</p>
    } else {
      <p>"Can't approve until both checks pass."</p>
    }
  </Check>
}

// This view stays while its buttons are hidden, so that it notices a colleague's save meanwhile.
view SalesButtons(hall: Detail, is_offered: Bool) {
  live decision = calls.deciding_on(stamp_of(hall))

  fn discard() {
    start = if hall.approvals == 0 { "a bare floor" } else { "the approved plan" }
    detail = "The drawing goes back to {start}, for all of sales, and any consents are canceled."
    if await dialog.confirm(
      "Discard this revision?",
      detail: detail,
      accept: "Discard",
      is_destructive: true,
    ) {
      await Server.revisions.discard(@decision.seen)
    }
  }

  if not is_offered { return }
  <div class="row buttons">
    if not hall.is_in_review {
      <button
        class="primary"
        disabled={hall.status is :failing}
        on.click={
          await Server.revisions.send(@decision.seen)
          toasts.show("Sent for review", kind: :success)
        }
      >
        "Send for review"
      </button>
    }
    <button on.click={await discard()}>"Discard revision"</button>
  </div>
}

view OfficerButtons(hall: Detail) {
  live decision = calls.deciding_on(stamp_of(hall))
  var is_sending_back = false

  fn approve() {
    number = revision_number(hall)
    detail = "It becomes the plan in force for {hall.name}, and its exhibitors will see it."
    if await dialog.confirm("Approve revision {number}?", detail: detail, accept: "Approve") {
      await Server.approvals.approve(@decision.seen)
      toasts.show("Revision {number} is approved", kind: :success)
    }
  }

  if hall.is_in_review {
    <div class="row buttons">
      <button class="primary" disabled={hall.status is not :ready} on.click={await approve()}>
        "Approve revision"
      </button>
      <button on.click={@is_sending_back = true}>"Send back"</button>
    </div>
  }
  if @is_sending_back {
    <ReasonDialog
      title="Send this revision back?"
      hint="Sales will see this. Any consents are canceled."
      accept="Send it back"
      on.send={await Server.approvals.send_back(@decision.seen, value)}
      on.close={@is_sending_back = false}
    />
  }
}
