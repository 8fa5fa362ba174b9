// The two checks that a revision has to pass. They follow the drawing, whether it's saved or not.
import icons { Icon }
import ../../share/booth { Booth }
import ../../share/corners { How, Loss }
import ../../share/plan { Plan, Spot }
import ../../share/walks
import ../../src/halls { Detail, Reply }
import ./survey { squares, Survey }

pub type Outcome = passed | open | failed

pub view Check(title: Str, outcome: Outcome, children: view()) {
  <section class="check {outcome.name}" aria-label={title}>
    match outcome {
      :passed => <Icon name={icons.circle_check} class="success"/>
      :open => <Icon name={icons.circle_dashed} class="muted"/>
      :failed => <Icon name={icons.circle_x} class="danger"/>
    }
    <div class="stack">
      <h3>{title}</h3>
      children()
    </div>
  </section>
}

const most_chips = 12

pub view WalkCheck(survey: Survey, on.pick: Spot) {
  live failing = walks.failing(survey.plan, survey.limit)

  <Check title="Walks to an exit" outcome={if @failing.is_empty() { :passed } else { :failed }}>
    if @failing.is_empty() {
      <p>"Every booth is within {squares(survey.limit)}."</p>
    } else {
      <p>
        "{@failing.size.with_noun("booth has", "booths have")} no exit within {squares(survey.limit)}. "
        "Nobody can override this."
      </p>
      <div class="row chips">
        for booth in @failing[..min(@failing.size, most_chips)] key booth {
          <BoothButton booth={booth} on.click={on.pick(booth.top_left())}/>
        }
        if @failing.size > most_chips {
          <span class="muted">"and {@failing.size - most_chips} more"</span>
        }
      </div>
    }
  </Check>
}

// `is_asking` is false for a draft, and for unsaved changes, since saving cancels the replies.
pub view CornerCheck(hall: Detail, drawing: Plan, is_asking: Bool, on.pick: Spot) {
  live losses = corners.losses(hall.plan, drawing)
  live replies = if is_asking { hall.replies } else { Map<Booth, Reply>() }
  live consents = @replies.count((_, reply) => reply.verdict is :consent)
  live outcome: Outcome = if @consents == @losses.size {
    :passed
  } else if @consents < @replies.size {
    :failed
  } else {
    :open
  }

  <Check title="Promised corners" outcome={@outcome}>
    if @losses.is_empty() {
      <p>"No exhibitor loses a corner."</p>
    } else if is_asking {
      <p>"{@consents} of {@losses.size.with_noun("consent", "consents")} given."</p>
    } else {
      <p>
        "{@losses.size.with_noun("corner needs its", "corners each need their")} exhibitor's consent."
      </p>
    }
    <ul class="losses">
      for booth, loss in @losses key booth {
        <li>
          <BoothButton booth={booth} on.click={on.pick(booth.top_left())}/>
          <div>
            <b>{hall.names.get(loss.exhibitor) else ""}</b>
            <small class="muted">{loss_words(loss)}</small>
          </div>
          if is_asking { <ReplyWords reply={@replies.get(booth)}/> }
        </li>
      }
    </ul>
  </Check>
}

view ReplyWords(reply: Reply?) {
  match reply?.verdict {
    none => <span class="badge warning">"Asked"</span>
    some(:consent) => <span class="badge success">"Consents"</span>
    some(:objection) => <span class="badge danger">"Objects"</span>
  }
  if reply?.reason is some(reason) { <blockquote>{reason}</blockquote> }
}

fn loss_words(loss: Loss) -> Text {
  // The words for a booth that's closed in already say so.
  if not loss.is_taken or loss.how is :closed_in { return how_words(loss.how) }
  "{how_words(loss.how)}, and no corner is left"
}

table how_words(how: How) -> Str {
  :closed_in   => "No longer a corner"
  :removed     => "Booth removed"
  :emptied     => "Unassigned"
  :reassigned  => "Given to another"
  :side_closed => "Loses an open side"
  :split       => "Split"
  :joined      => "Joined to another booth"
  :shrunk      => "Shrunk"
  :enlarged    => "Enlarged"
  :reshaped    => "Changes shape"
}

view BoothButton(booth: Booth, ...button) {
  <button class="small spot" aria-label="Show {booth.label()}" ...>{booth.label()}</button>
}
