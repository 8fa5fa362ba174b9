// Scenes in which a revision changes under someone who has it open, just before they decide.
import test_tabs { BrowserTab, css }
import server/scenarios { wait }
import ./main { play }
import ./show { approved_show, drafted_show, Show, show_in_review }

with scenarios, test_tabs

// Add a row for each new button that decides something about a revision.
table Decision | buttons: List<Text> {
  consent      | ["Consent for B3", "Give it up"]
  allow_change | ["Consent for B3", "Allow the change"]
  object       | ["Object for B3", "Send objection"]
  approve      | ["Approve revision", "Approve"]
  send_back    | ["Send back", "Send it back"]
  send         | ["Send for review"]
  discard      | ["Discard revision", "Discard"]
  delete       | ["Hall settings", "Delete hall", "Delete"]
}

fn show_for(decision: Decision) -> Show {
  if decision is :consent | :object { return show_in_review() }
  if decision is :allow_change {
    enlarging = approved_show()
    enlarging.redraw(["B3–B4 a"])
    enlarging.send()
    return enlarging
  }

  show = drafted_show()
  if decision is :approve | :send_back { show.send() }
  show
}

fn open_for(decision: Decision, show: Show) -> BrowserTab {
  match decision {
    :consent | :allow_change | :object => show.exhibitor_page(show.acme)
    :approve | :send_back => show.staff_page(show.fay)
    :send | :discard | :delete => show.staff_page(show.sam)
  }
}

// Returns whether anything was saved.
fn decide(decision: Decision, show: Show, tab: BrowserTab) -> Bool {
  before = show.hall()
  for button in decision.buttons {
    if tab.count(css("textarea")) > 0 { tab.type("Reason", "No.") }
    tab.click(button)
  }

  wait(2s)
  if tab.is_visible("Cancel") { tab.click("Cancel") }
  after = show.hall() catch e { return e.kind is :not_found }
  after != before
}

// With a pause, the page sees the draft that comes between two reviews.
test "each decision is stopped once if the drawing has changed, and then goes through" {
  set_time_limit(2m)
  play(() => {
    (decision, pause) = (each(Decision.all), each(0s, 5s))
    show = show_for(decision)
    (tab, was_in_review) = (open_for(decision, show), show.hall().is_in_review)
    show.redraw(["A1 #"])
    wait(pause)
    if was_in_review { show.send() }
    wait(5s)
    expect not decide(decision, show, tab)
    expect decide(decision, show, tab)
  })
}
