// Scenes in which someone is given another role while they have an unsaved drawing.
import test_tabs { BrowserTab, css }
import server/scenarios { wait }
import ../share/plan { north }
import ./account { signed_in }
import ./main { play }
import ./page_helpers { drag_by_keys, figures, square }
import ./people { invited }
import ./roles { Role }
import ./show { approved_north, Show }

with scenarios, test_tabs

const notice = "You can no longer draw, so your unsaved drawing was dropped."

// The revision in review adds a free booth at H2, and Pat, who is in sales, has it open.
fn pats_page() -> (Show, BrowserTab, Text) {
  show = approved_north(["C3 a"])
  show.redraw(["H2 o"])
  show.send()
  (pat, id) = invited("Pat", :sales)
  (show, show.staff_page(pat), id)
}

fn give_role(id: Str, role: Role) {
  signed_in("admin").send(Server.people.set_role(id, role))
  wait(2s)
}

test "a new fire officer is told that their drawing was dropped, and approves what they're shown" {
  play(() => {
    (show, tab, id) = pats_page()
    drag_by_keys(tab, "a", "H2", "H2")
    drag_by_keys(tab, "e", "H8", "H8")
    expect tab.is_visible("Adds 1 exit, at H8.")
    give_role(id, :fire_officer)
    expect tab.name_of(square("H2")).starts_with("H2, Corner booth,")
    expect tab.name_of(square("H8")) == "H8, Aisle" and not tab.screen().contains("Adds 1 exit")
    wait(1m)
    expect tab.is_visible(notice) and tab.is_visible("Ready for a decision.")
    tab.click("Approve revision")
    tab.click("Approve")
    expect show.hall().plan == north(["C3 {show.acme_id}", "H2 o"])
  })
}

test "someone who is made an exhibitor is told too, and an admin goes on drawing" {
  play(() => {
    (_, tab, id) = pats_page()
    drag_by_keys(tab, "e", "H8", "H8")
    role = each(Role.exhibitor, :admin)
    give_role(id, role)
    expect tab.is_visible(notice) == (role is :exhibitor)
    expect tab.is_visible("Save 1 change") == (role is :admin)
    expect tab.count(css("[role=grid]")) == if role is :admin { 1 } else { 0 }
  })
}

test "nobody is told of a drawing that they had already left behind" {
  play(() => {
    (_, tab, id) = pats_page()
    drag_by_keys(tab, "e", "H8", "H8")
    for button in ["History", "Leave"] { tab.click(button) }
    give_role(id, :fire_officer)
    tab.click("Revision")
    expect tab.is_visible("Approve revision") and not tab.is_visible(notice)
  })
}

test "a drawing is only told of once, however often the role then changes" {
  play(() => {
    (_, tab, id) = pats_page()
    drag_by_keys(tab, "e", "H8", "H8")
    for role in [each(Role.exhibitor, :fire_officer), :sales, :fire_officer] { give_role(id, role) }
    expect tab.screen().split_text(notice).list().size == 2
  })
}

test "a save that was still to be confirmed goes with the drawing" {
  play(() => {
    (show, tab, id) = pats_page()
    drag_by_keys(tab, "e", "H8", "H8")
    tab.click("Save 1 change")
    give_role(id, :fire_officer)
    expect tab.is_visible(notice) and not tab.is_visible("Save and cancel consents")
    expect tab.name_of(square("H8")) == "H8, Aisle" and show.hall().is_in_review
  })
}

// What a person can do on the map with the keys. `drag` leaves a stroke unfinished.
table Gesture | key: Str {
  paint       | "enter"
  drag        | "shift+left"
  move        | "up"
  choose_tool | "p"
  undo        | "ctrl+z"
  redo        | "ctrl+shift+z"
}

type Gestures = List<Gesture> where it.size <= 4

fn make(tab: BrowserTab, gestures: [Gesture]) {
  for gesture in gestures { tab.press_in(css("[role=grid]"), gesture.key) }
}

// The map, its figures and the review.
fn drawing_on(tab: BrowserTab) -> List<Text> {
  ["aisle", "exit", "pillar"].map(kind => "{tab.count(css("[role=gridcell].{kind}"))}")
    + figures(tab)
    + tab.texts(css(".review"))
}

test "whatever a new fire officer was doing, or does next, they're shown what any other is" (
  before: Gestures,
  after: Gestures,
) {
  set_time_limit(2m)
  play(() => {
    (show, tab, id) = pats_page()
    untouched = drawing_on(tab)
    drag_by_keys(tab, "e", "H8", "H8")
    make(tab, before)
    had_drawn = drawing_on(tab) != untouched
    give_role(id, :fire_officer)
    expect tab.is_visible(notice) == had_drawn

    wanted = drawing_on(show.staff_page(show.fay))
    expect drawing_on(tab) == wanted
    make(tab, after)
    expect drawing_on(tab) == wanted

    give_role(id, :sales)
    expect drawing_on(tab) == untouched and tab.is_disabled("Undo") and tab.is_disabled("Redo")
  })
}
