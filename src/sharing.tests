// Scenes in which a colleague sells and saves under Sam's unsaved drawing. The show's own calls
// stand for the colleague's, since Sam's page can't tell who made them.
import test_tabs { BrowserTab, css }
import server/scenarios { wait }
import ../share/plan { north, Plan }
import ./joining { drag_by_keys }
import ./main { play }
import ./show { approved_north, north_for_sale, Show }

with scenarios, test_tabs

fn with_pillars(show: Show, labels: [Str]) -> BrowserTab {
  tab = show.sam.open_tab("/halls/{show.hall_id}")
  for label in labels { drag_by_keys(tab, "p", label, label) }
  tab
}

// This lets the page show what has just happened.
fn look() { wait(2s) }

const save_button = css(".toolbar .primary")
const refusal = "This page missed some of the saves and sales before"

// Returns false if that's refused, once it has checked that nothing can then be saved.
fn keep_mine_and_save(show: Show, tab: BrowserTab) -> Bool {
  before = show.hall()
  tab.click("Keep mine")
  if tab.screen().contains(refusal) {
    tab.press("ctrl+s")
    look()
    expect tab.is_disabled(save_button) and show.hall() == before
    return false
  }

  tab.click(save_button)
  if before.is_in_review { tab.click("Save and cancel consents") }
  expect tab.is_visible("All saved")
  true
}

// The plan of `north_for_sale`, with these parts drawn over it.
fn for_sale_with(show: Show, parts: [Str]) -> Plan {
  plan.redrawn(north(["C3 {show.acme_id}", "G2–H3 o", "A7 o"]), parts)
}

test "keeping mine leaves a square with its buyer when their booth has been enlarged over mine" {
  play(() => {
    show = approved_north(["C3 a", "C6 o", "D6 o", "E6 o"])
    tab = with_pillars(show, ["D7"])
    show.sell("D6", show.bolt_id)
    look()
    show.redraw(["D6–D7 b"])
    look()
    expect keep_mine_and_save(show, tab)
    expect show.hall().revision == plan.redrawn(show.hall().plan, ["D7 #"])
  })
}

test "keeping mine gives back a joined booth as it was sold or assigned" {
  play(() => {
    show = north_for_sale()
    tab = with_pillars(show, ["H4"])
    if each(true, false) { show.sell("G2–H3", show.bolt_id) } else { show.redraw(["G2–H3 b"]) }
    look()
    show.redraw(["G2–H4 b"])
    look()
    expect keep_mine_and_save(show, tab)
    expect show.hall().revision == for_sale_with(show, ["G2–H3 {show.bolt_id}", "H4 #"])
  })
}

test "a page that missed a sale refuses to keep mine, and can still use theirs" {
  play(() => {
    show = north_for_sale()
    tab = with_pillars(show, ["H4"])
    tab.set_network(:offline)
    show.sell("G2–H3", show.bolt_id)
    show.redraw(["G2–H4 b"])
    tab.set_network(:ok)
    wait(1m)
    expect not keep_mine_and_save(show, tab)
    tab.click("Use theirs")
    expect tab.is_visible("All saved")
    expect show.hall().revision == for_sale_with(show, ["G2–H4 {show.bolt_id}"])
  })
}
