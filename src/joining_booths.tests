// Scenes in which sales staff join and split booths on the page.
import test_tabs { BrowserTab, css, role }
import server/scenarios { becomes_true, wait }
import ../share/plan { at, labels }
import ./main { play }
import ./page_helpers { assign, drag_by_keys, figures, square }
import ./people { invited }
import ./show { island_show, north_show }

with scenarios, test_tabs

// The middle of this square, measured from the top left of North's map.
fn point_at(tab: BrowserTab, label: Str) {
  side = tab.bounding_box(css("[role=grid]")).width / 8.0
  spot = at(label)
  tab.point_at(css("[role=grid]"), (F64(spot.column) + 0.5) * side, (F64(spot.row) + 0.5) * side)
}

fn drag(tab: BrowserTab, tool: Str, from: Str, to: Str) {
  tab.click(role(:button, tool))
  point_at(tab, from)
  tab.pointer_down()
  point_at(tab, to)
  tab.pointer_up()
}

// The name of each booth on the map, and who has it.
fn booths_on(tab: BrowserTab, names: [Str]) -> List<Text> {
  expect tab.count(css("[role=gridcell] small")) == names.size
  names.map(name => Text(tab.name_of(square(name)).split_text(", ").list()[2]))
}

test "sales draws the island plan, and it's sent and approved" {
  play(() => {
    show = north_show()
    tab = show.staff_page(show.sam)
    tab.resize(1280, 1000)
    drag(tab, "Join", "E5", "C3")
    assign(tab, "Acme")
    drag(tab, "Booth", "G7", "G7")
    assign(tab, "Bolt")
    expect figures(tab) == ["2", "2", "2", "12 of 12 allowed", "10", "10"]
    tab.click("Save 2 changes")
    tab.click("Send for review")
    show.approve()
    expect show.hall().plan == plan.north(["C3–E5 {show.acme_id}", "G7 {show.bolt_id}"])
  })
}

test "a stroke that's refused says why, and changes nothing" {
  set_time_limit(2m)
  play(() => {
    show = island_show()
    show.redraw(["H1 #"])
    tab = show.staff_page(show.sam)
    tab.resize(1280, 1000)
    part = "That covers only part of C3–E5. Paint over all of it, or split it first."
    for (tool, from, to, reason) in [
      ("Join", "A1", "B2", "A1–B2 can't be joined, because it covers the exit at A1."),
      ("Join", "G1", "H2", "G1–H2 can't be joined, because it covers the pillar at H1."),
      ("Join", "E5", "F6", "E5–F6 can't be joined, because it covers only part of C3–E5."),
      (
        "Join",
        "C3",
        "G7",
        "C3–G7 can't be joined, because it covers the booths of more than one exhibitor.",
      ),
      ("Join", "A8", "G8", "That's too large to join. A booth can be up to 6 by 6 squares."),
      ("Aisle", "D4", "D4", part),
      ("Pillar", "B2", "C3", part),
      ("Exit", "C3", "E4", part),
    ] {
      tab.reload()
      drag(tab, tool, from, to)
      expect tab.is_visible(reason) and tab.is_visible("All saved") and tab.is_disabled("Undo")
      expect booths_on(tab, ["C3–E5", "G7"]) == ["Acme", "Bolt"]
    }
  })
}

test "a join goes to the exhibitor whose booth it covers, and is one step to undo" {
  play(() => {
    show = island_show()
    tab = show.staff_page(show.sam)
    drag_by_keys(tab, "j", "G7", "H8")
    expect booths_on(tab, ["C3–E5", "G7–H8"]) == ["Acme", "Bolt"]
    expect tab.is_visible("Save 1 change") and tab.is_visible("Was G7 and 3 squares with no booth")
    tab.click(each("Undo", "Put it back"))
    expect booths_on(tab, ["C3–E5", "G7"]) == ["Acme", "Bolt"] and tab.is_visible("All saved")
    for label in ["H7", "G8", "H8"] { expect tab.name_of(square(label)) == "{label}, Aisle" }

    drag_by_keys(tab, "j", "C3", "F5")
    expect booths_on(tab, ["C3–F5", "G7"]) == ["Acme", "Bolt"] and tab.is_visible("Save 1 change")
  })
}

test "painting over all of a booth removes it, and painting booths there brings it back" {
  play(() => {
    show = island_show()
    tab = show.staff_page(show.sam)
    drag_by_keys(tab, "b", "D4", "D5")
    expect tab.is_visible("All saved")
    drag_by_keys(tab, "a", "B2", "F6")
    expect booths_on(tab, ["G7"]) == ["Bolt"] and tab.is_visible("Save 1 change")
    drag_by_keys(tab, "b", "C3", "E5")
    expect tab.is_visible("All saved")
    tab.click("Undo")
    drag_by_keys(tab, "b", "C3", "D3")
    expect booths_on(tab, ["C3", "D3", "G7"]) == ["Acme", "Acme", "Bolt"]
  })
}

test "a booth is unassigned, assigned and split as a whole, and saving that ends a review" {
  play(() => {
    show = island_show()
    show.redraw(["H1 #"])
    show.send()
    tab = show.staff_page(show.sam)
    tab.click(square("C3–E5"))
    tab.click("Unassign")
    expect booths_on(tab, ["C3–E5", "G7"]) == ["Not assigned", "Bolt"]
    assign(tab, "Bolt")
    expect tab.is_visible("Was C3–E5, the booth of Acme")
    tab.click("Split into squares")
    tab.click("Save 1 change")
    tab.click("Save and cancel consents")
    expect labels(show.hall().revision.booths_of(show.bolt_id))
      == ["C3", "D3", "E3", "C4", "D4", "E4", "C5", "D5", "E5", "G7"]
    expect not show.hall().is_in_review

    tab.click("Put it back")
    expect booths_on(tab, ["C3–E5", "G7"]) == ["Acme", "Bolt"]
  })
}

test "a rectangle that's begun with the keys is dropped by Escape, a plain arrow or leaving" {
  play(() => {
    show = island_show()
    tab = show.staff_page(show.sam)
    drag_by_keys(tab, "j", "A7", "A7")
    tab.press("shift+right")
    expect booths_on(tab, ["C3–E5", "A7–B7", "G7"]) == ["Acme", "Not assigned", "Bolt"]
    tab.press(each("escape", "down", "tab"))
    expect booths_on(tab, ["C3–E5", "G7"]) == ["Acme", "Bolt"] and tab.is_visible("All saved")
  })
}

test "a join that's let go outside the map still ends there" {
  play(() => {
    show = north_show()
    tab = show.staff_page(show.sam)
    tab.resize(1280, 1000)
    tab.press("j")
    point_at(tab, "C3")
    tab.pointer_down()
    point_at(tab, "B2")
    tab.point_at(css("[role=grid]"), -40.0, 80.0)
    tab.pointer_up()
    point_at(tab, "F6")
    expect booths_on(tab, ["A2–C3"]) == ["Not assigned"] and tab.is_visible("Save 1 change")
  })
}

test "of two people's joins that overlap, just the chosen one is saved, whole" {
  play(() => {
    show = north_show()
    (first, second) = (show.staff_page(show.sam), show.staff_page(invited("Sid", :sales).0))
    drag_by_keys(first, "j", "C3", "D4")
    drag_by_keys(second, "j", "D4", "E5")
    first.click("Save 1 change")
    clash = "Someone else has changed C3–D4 since you drew there."
    expect becomes_true(2s, () => second.is_visible(clash))
    expect booths_on(second, ["D4–E5"]).size == 1 and second.is_disabled(css(".toolbar .primary"))

    wait(1s)
    kept = each("C3–D4", "D4–E5")
    second.click(if kept == "D4–E5" { "Keep mine" } else { "Use theirs" })
    if kept == "D4–E5" { second.click(css(".toolbar .primary")) }
    expect second.is_visible("All saved") and show.hall().revision == plan.north(["{kept} o"])
  })
}

test "if one person splits a booth that another has reassigned, the second is asked" {
  play(() => {
    show = island_show()
    tab = show.staff_page(show.sam)
    tab.click(square("C3–E5"))
    tab.click("Split into squares")
    show.redraw(["C3–E5 b"])
    clash = "Someone else has changed C3–E5 since you drew there."
    expect becomes_true(2s, () => tab.is_visible(clash))
    wait(1s)
    tab.click("Use theirs")
    expect booths_on(tab, ["C3–E5", "G7"]) == ["Bolt", "Bolt"] and tab.is_visible("All saved")
  })
}

test "a booth that's split or undone during a slow save stays as it was last drawn" {
  play(() => {
    show = north_show()
    tab = show.staff_page(show.sam)
    drag_by_keys(tab, "j", "C3", "D3")
    tab.set_network(:late_request(5s))
    tab.click("Save 1 change")
    is_split = each(true, false)
    tab.click(if is_split { "Split into squares" } else { "Undo" })
    tab.set_network(:ok)
    wait(20s)
    tab.click("Save 1 change")
    expect show.hall().revision == plan.north(if is_split { ["C3 o", "D3 o"] } else { [] })
  })
}
