// Scenes in which a colleague sells and saves under Sam's unsaved drawing. The show's own calls
// stand for the colleague's, since Sam's page can't tell who made them.
import test_tabs { BrowserTab, css }
import server/scenarios { wait }
import ../share/booth { Booth }
import ../share/plan { at, labels, north, Plan, Square }
import ./main { play }
import ./page_helpers { assign, drag_by_keys, square }
import ./show { approved_north, north_for_sale, Show }

with scenarios, test_tabs

fn with_pillars(show: Show, labels: [Str]) -> BrowserTab {
  tab = show.staff_page(show.sam)
  for label in labels { drag_by_keys(tab, "p", label, label) }
  tab
}

// This lets the page show what has just happened.
fn look() { wait(2s) }

const save_button = css(".toolbar .primary")
const refusal = "This page missed some of the saves and sales before"

// Returns false if that's refused, once it has checked that nothing can then be saved.
fn keep_mine_and_save(show: Show, tab: BrowserTab) -> Bool {
  before = show.hall()
  tab.click("Keep mine")
  if tab.screen().contains(refusal) {
    tab.press("ctrl+s")
    look()
    expect tab.is_disabled(save_button) and show.hall() == before
    return false
  }

  tab.click(save_button)
  if before.is_in_review { tab.click("Save and cancel consents") }
  expect tab.is_visible("All saved")
  true
}

// The plan of `north_for_sale`, with these parts drawn over it.
fn for_sale_with(show: Show, parts: [Str]) -> Plan {
  plan.redrawn(north(["C3 {show.acme_id}", "G2–H3 o", "A7 o"]), parts)
}

test "keeping mine leaves a square with its buyer when their booth has been enlarged over mine" {
  play(() => {
    show = approved_north(["C3 a", "C6 o", "D6 o", "E6 o"])
    tab = with_pillars(show, ["D7"])
    show.sell("D6", show.bolt_id)
    look()
    show.redraw(["D6–D7 b"])
    look()
    expect keep_mine_and_save(show, tab)
    expect show.hall().revision == plan.redrawn(show.hall().plan, ["D7 #"])
  })
}

test "keeping mine gives back a joined booth as it was sold or assigned" {
  play(() => {
    show = north_for_sale()
    tab = with_pillars(show, ["H4"])
    if each(true, false) { show.sell("G2–H3", show.bolt_id) } else { show.redraw(["G2–H3 b"]) }
    look()
    show.redraw(["G2–H4 b"])
    look()
    expect keep_mine_and_save(show, tab)
    expect show.hall().revision == for_sale_with(show, ["G2–H3 {show.bolt_id}", "H4 #"])
  })
}

test "a buyer keeps their squares however the booth over mine has been redrawn since" {
  play(() => {
    show = north_for_sale()
    tab = with_pillars(show, ["H4"])
    show.sell("G2–H3", show.bolt_id)
    is_moved = each(false, true)
    for part in ["G2–H4 b", if is_moved { "G3–H4 b" } else { "G2–H5 a" }] {
      look()
      show.redraw(["G2–H5 .", part])
    }

    look()
    expect keep_mine_and_save(show, tab)
    expect labels(show.hall().revision.booths_of(show.bolt_id))
      == if is_moved { ["G3", "H3"] } else { ["G2–H3"] }
  })
}

test "a page that missed a sale refuses to keep mine, and can still use theirs" {
  play(() => {
    show = north_for_sale()
    tab = with_pillars(show, ["H4"])
    tab.set_network(:offline)
    show.sell("G2–H3", show.bolt_id)
    show.redraw(["G2–H4 b"])
    tab.set_network(:ok)
    wait(1m)
    expect not keep_mine_and_save(show, tab)
    tab.click("Use theirs")
    expect tab.is_visible("All saved")
    expect show.hall().revision == for_sale_with(show, ["G2–H4 {show.bolt_id}"])
  })
}

// The colleague saves each of these parts as a step of its own, while Sam's page is offline.
fn miss_saves(show: Show, tab: BrowserTab, parts: [Str]) {
  tab.set_network(:offline)
  for part in parts { show.redraw([part]) }
  tab.set_network(:ok)
  wait(1m)
}

test "a page that missed several saves can still keep mine, if there's nothing to put back" {
  play(() => {
    show = north_for_sale()
    tab = with_pillars(show, ["E5"])
    miss_saves(show, tab, ["E5 E", "E8 #"])
    tab.click("Keep mine")
    expect not tab.screen().contains(refusal)
    tab.click("Save 1 change")
    expect show.hall().revision == for_sale_with(show, ["E5 #", "E8 #"])
  })
}

test "a page that saw the clash can keep mine after one save while it was offline, but not two" {
  play(() => {
    show = north_for_sale()
    tab = with_pillars(show, ["H4"])
    show.redraw(["G2–H4 o"])
    look()
    expect tab.is_visible("Someone else has changed G2–H4 since you drew there.")
    if each(true, false) {
      miss_saves(show, tab, ["E5 #"])
      expect keep_mine_and_save(show, tab)
      expect show.hall().revision == for_sale_with(show, ["G2–H3 o", "G4 .", "E5 #", "H4 #"])
    } else {
      miss_saves(show, tab, ["E5 #", "E8 #"])
      expect not keep_mine_and_save(show, tab)
      expect show.hall().revision == for_sale_with(show, ["G2–H4 o", "E5 #", "E8 #"])
    }
  })
}

test "a colleague's save leaves my place among the steps of Undo and Redo" {
  play(() => {
    show = north_for_sale()
    tab = with_pillars(show, ["E5", "E6", "E7"])
    tab.click("Undo")
    show.redraw(["B8 #"])
    look()
    expect tab.name_of(square("E7")) == "E7, Aisle" and tab.is_enabled("Save 2 changes")
    tab.click("Redo")
    expect tab.is_enabled("Save 3 changes")
    for _ in 0..3 { tab.click("Undo") }
    expect tab.is_visible("All saved") and tab.is_disabled("Undo")
    expect tab.name_of(square("B8")) == "B8, Pillar"
  })
}

test "a clash that comes while I'm asked about ending the review isn't settled for me" {
  play(() => {
    show = north_for_sale()
    show.redraw(["E8 #"])
    show.send()
    tab = with_pillars(show, ["H4"])
    tab.click(save_button)
    show.redraw(["G2–H4 b"])
    look()
    tab.click("Save and cancel consents")
    expect tab.is_visible("Keep mine") and not tab.screen().contains("Nothing was saved")
    expect show.hall().revision == for_sale_with(show, ["G2–H4 {show.bolt_id}", "E8 #"])
  })
}

test "drawing again on a booth that has been sold under mine doesn't answer the question for me" {
  play(() => {
    show = north_for_sale()
    tab = show.staff_page(show.sam)
    drag_by_keys(tab, "v", "A7", "A7")
    assign(tab, "acm")
    show.sell("A7", show.bolt_id)
    look()
    if each(true, false) { tab.click("Unassign") } else { drag_by_keys(tab, "p", "A7", "B8") }
    expect tab.is_visible("Someone else has changed A7 since you drew there.")
    expect tab.is_disabled(save_button)
    tab.click("Use theirs")
    expect tab.name_of(square("A7")).contains("Bolt")
  })
}

test "a change that a colleague has made too doesn't come back when they undo it" {
  play(() => {
    show = north_for_sale()
    tab = with_pillars(show, ["E5", "E8"])
    for part in ["E5 #", "E5 ."] {
      show.redraw([part])
      look()
      expect tab.is_visible("Save 1 change")
    }

    expect tab.name_of(square("E5")) == "E5, Aisle"
    tab.click("Undo")
    expect tab.is_visible("All saved")
    tab.click("Redo")
    tab.click("Save 1 change")
    expect show.hall().revision == for_sale_with(show, ["E8 #"])
  })
}

test "an assignment that a sale has made too doesn't come back when the sale is being taken back" {
  play(() => {
    show = north_for_sale()
    tab = show.staff_page(show.sam)
    drag_by_keys(tab, "v", "A7", "A7")
    assign(tab, "bol")
    expect tab.is_visible("Save 1 change")
    show.sell("A7", show.bolt_id)
    look()
    expect tab.is_visible("All saved")
    show.redraw(["A7 o"])
    look()
    drag_by_keys(tab, "p", "E8", "E8")
    tab.click("Save 1 change")
    expect show.hall().revision == for_sale_with(show, ["E8 #"])
  })
}

test "nor does an Undo during a slow save bring back a change that's done with" {
  play(() => {
    show = north_for_sale()
    tab = with_pillars(show, ["E5"])
    for part in ["E5 #", "E5 ."] {
      show.redraw([part])
      look()
    }

    drag_by_keys(tab, "e", "E5", "E5")
    tab.set_network(:late_request(5s))
    tab.click("Save 1 change")
    tab.click("Undo")
    tab.set_network(:ok)
    wait(20s)
    expect tab.name_of(square("E5")) == "E5, Aisle" and tab.is_enabled("Save 1 change")
  })
}

// ## Whatever the colleague does

// Each of these but the first covers Sam's pillar at H4.
table Shape | label: Str {
  small     | "G2–H3"
  deep      | "G2–H4"
  deeper    | "G2–H5"
  wide      | "F2–H4"
  moved     | "G3–H4"
}

type Covering = Shape where it is not :small

table Holder | letter: Str {
  nobody     | "o"
  acme       | "a"
  bolt       | "b"
}

type Step = sell | send | approve | redraw(Shape, Holder) | paint_exit

// `is_missed` says that the page is offline from then until after the next step.
data Turn { step: Step, is_missed: Bool }
type Turns = List<Turn> where it.size <= 4

fn take_step(show: Show, step: Step) {
  match step {
    :sell => show.sell("G2–H3", show.bolt_id)
    :send => show.send()
    :approve => show.approve()
    :redraw(shape, holder) => show.redraw(["F2–H5 .", "{shape.label} {holder.letter}"])
    :paint_exit => show.redraw(["F2–H5 .", "G2–H3 o", "G4 E"])
  }
}

// `wanted` has each square as it last was when it was no part of a booth over Sam's pillar.
fn follow(edit wanted: Plan, revision: Plan) {
  for spot, square in revision.squares {
    if not revision.outline_at(at("H4")).has(spot) { wanted.squares[spot] = square }
  }
}

test "keeping mine undoes no sale or save but the booth over mine, or else it's refused" (
  turns: Turns,
  last_shape: Covering,
  last_holder: Holder,
  is_undone_meanwhile: Bool,
) {
  set_time_limit(2m)
  play(() => {
    show = north_for_sale()
    tab = with_pillars(show, ["H4"])
    if is_undone_meanwhile { tab.click("Undo") }
    var wanted = for_sale_with(show, ["H4 #"])
    for turn in turns + [Turn { step: :redraw(last_shape, last_holder), is_missed: false }] {
      if turn.is_missed { tab.set_network(:offline, optional: true) }
      take_step(show, turn.step) catch e { expect e.kind is :invalid }
      follow(edit wanted, show.hall().revision)
      if not turn.is_missed { tab.set_network(:ok) }
      look()
    }

    if is_undone_meanwhile { tab.click("Redo") }
    if not keep_mine_and_save(show, tab) {
      expect turns.any(turn => turn.is_missed)
      return
    }

    // A booth that can't come back whole still leaves its squares to whoever had them.
    (saved, torn) = (show.hall().revision, wanted.torn_spots())
    for spot, square in wanted.squares {
      expect saved.at(spot)
        == if torn.has(spot) {
          Square.of_booth(Booth.single(spot), square.exhibitor())
        } else {
          square
        }
    }
  })
}

// ## Whatever both of them paint

table Paint | key: Str | letter: Str | square: Square | title: Str {
  aisle     | "a"      | "."         | :aisle         | "Aisle"
  pillar    | "p"      | "#"         | :pillar        | "Pillar"
  exit      | "e"      | "E"         | :exit          | "Exit"
}

// All of these are at B2. `same` and `back` are the colleague's, who saves what Sam's page shows
// there, or an aisle.
type Move = mine(Paint) | theirs(Paint) | same | back | undo | redo | revert
type Moves = List<Move> where it.size <= 8

fn shown_paint(tab: BrowserTab) -> Paint {
  Paint.all.first_where(it => tab.name_of(square("B2")) == "B2, {it.title}") else panic("a booth")
}

test "my page only shows, and saves, what I've painted since a colleague last saved the same" (
  moves: Moves,
) {
  set_time_limit(2m)
  play(() => {
    show = north_for_sale()
    tab = with_pillars(show, ["E8", "B2"])

    // `latest` is what Sam has painted, while nothing has been done about it since.
    var saved = Paint.aisle, unmatched = [Paint.pillar].list(), latest: Paint? = :pillar
    for move in moves + [Move.back] {
      match move {
        :mine(paint) => {
          tab.press_in(css("[role=grid]"), paint.key)
          tab.press("enter")
          unmatched.push(paint)
          latest = paint
        }
        :theirs(paint) => saved = paint
        :same => saved = shown_paint(tab)
        :back => saved = :aisle
        :undo => tab.press("ctrl+z")
        :redo => tab.press("ctrl+shift+z")
        :revert => if tab.is_visible("Revert") { tab.click("Revert") }
      }

      show.redraw(["B2 {saved.letter}"])
      look()
      unmatched.retain(it => it != saved)
      if move is :undo | :redo | :revert or latest == saved { latest = none }
      shown = shown_paint(tab)
      expect if latest is some(paint) {
        shown == paint
      } else {
        shown == saved or unmatched.has(shown)
      }
    }

    shown = shown_paint(tab)
    if tab.is_visible("Keep mine") { tab.click("Keep mine") }
    tab.press("ctrl+s")
    expect show.hall().revision.at(at("B2")) == some(shown.square)
  })
}
