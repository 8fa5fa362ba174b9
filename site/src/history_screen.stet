// A hall's history, newest first.
import icons { Icon }
import locale
import ../../src/entry { Event }
import ../../src/history { Line }
import ./hall_layout { HallLayout }
import ./survey { squares }

view HistoryScreen(id: Text, before: Text? = none) at "/halls/{id}/history" in HallLayout {
  live page = await Server.history.of_hall(id, before)

  <div class="stack history">
    <ol class="list">
      for line in @page.lines { <HistoryLine line={line}/> }
    </ol>
    <nav class="row">
      if before is not none { <a href="/halls/{id}/history">"Newest"</a> }
      if @page.next is some(next) {
        <a class="end" href="/halls/{id}/history?before={next}">"Older"</a>
      }
    </nav>
  </div>
}

view HistoryLine(line: Line) {
  <li>
    <EventIcon event={line.event}/>
    <div>
      <p><b>{line.by}</b> " {words(line.event)}"</p>
      if line.event is :objected(_, reason) | :objected_to_change(_, reason) | :sent_back(reason) {
        <blockquote>{reason}</blockquote>
      }
      <small>"{stage(line)} · {locale.date_time(line.at)}"</small>
    </div>
  </li>
}

// A sale is no part of the revision that was open, and stays if that's discarded.
fn stage(line: Line) -> Text {
  if line.event is :sold(_, _) { "Plan {line.revision - 1}" } else { "Revision {line.revision}" }
}

fn words(event: Event) -> Text {
  match event {
    :added(limit) => "added the hall, with an allowed walk of {squares(limit)}"
    :renamed(old_name) => "renamed the hall, which was “{old_name}”"
    :limit_lowered(limit) => "lowered the allowed walk to {squares(limit)}"
    :edited(count, 0) => "changed {squares(count)}"
    :edited(count, canceled) =>
      "changed {squares(count)}, which canceled {canceled.with_noun("consent", "consents")}"
    :discarded => "discarded the changes"
    :sent(0) => "sent the revision for review"
    :sent(asked) =>
      "sent the revision for review, asking for {asked.with_noun("corner", "corners")}"
    :consented(booth) => "consented to lose the corner at {booth.label()}"
    :objected(booth, _) => "objected to losing the corner at {booth.label()}"
    :consented_to_change(booth) => "consented to a change to the corner at {booth.label()}"
    :objected_to_change(booth, _) => "objected to a change to the corner at {booth.label()}"
    :sent_back(_) => "sent the revision back"
    :approved => "approved the revision"
    :ended_by_disabling(name) => "disabled {name}, who had consented, which ended the review"
    :sold(booth, buyer) => "sold {booth.label()} to {buyer}"
  }
}

view EventIcon(event: Event) {
  <span
    class="mark"
    class.success={event is :approved | :consented(_) | :consented_to_change(_)}
    class.danger={event is :objected(_, _) | :objected_to_change(_, _) | :sent_back(_)}
  >
    match event {
      :added(_) => <Icon name={icons.plus}/>
      :renamed(_) | :edited(_, _) => <Icon name={icons.pencil}/>
      :limit_lowered(_) => <Icon name={icons.ruler}/>
      :discarded => <Icon name={icons.eraser}/>
      :sent(_) => <Icon name={icons.send}/>
      :consented(_) | :consented_to_change(_) => <Icon name={icons.check}/>
      :objected(_, _) | :objected_to_change(_, _) => <Icon name={icons.hand}/>
      :sent_back(_) => <Icon name={icons.undo_2}/>
      :approved => <Icon name={icons.shield_check}/>
      :ended_by_disabling(_) => <Icon name={icons.user_x}/>
      :sold(_, _) => <Icon name={icons.tag}/>
    }
  </span>
}
