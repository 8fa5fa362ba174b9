// Scenes in which sales staff draw on the page.
import test_tabs { BrowserTab, css, role }
import server/scenarios { becomes_true, wait }
import ../share/plan { at, Square }
import ./main { play }
import ./page_helpers { assign, draw, figures, square }
import ./show { approved_show, drafted_show, largest_show, Show }

with scenarios, test_tabs

fn saved_square(show: Show, label: Str) -> Square {
  show.hall().revision.at(at(label)) else panic("off the plan")
}

test "walks follow the drawing at once, and nothing is saved until Save" {
  play(() => {
    show = drafted_show()
    tab = show.staff_page(show.sam)
    expect figures(tab) == ["3", "2", "2", "3 of 6 allowed", "3", "2"]
    draw(tab, "Booth", ["A1", "B3"])
    expect figures(tab) == ["4", "2", "3", "6 of 6 allowed", "4", "2"]
    expect tab.name_of(square("B3")) == "B3, Corner booth, Acme, 3 squares to an exit"
    draw(tab, "Pillar", ["A2"])
    expect tab.name_of(square("A1")) == "A1, Booth, Not assigned, 10 squares to an exit, fails"
    expect saved_square(show, "A1") is :aisle

    tab.click("Undo")
    tab.click("Save 1 change")
    expect tab.is_visible("All saved") and tab.is_disabled("Undo")
    expect saved_square(show, "A1") is :free_booth and saved_square(show, "A2") is :aisle
  })
}

test "a drag fills a rectangle, as one step that can be undone and redone" {
  play(() => {
    show = drafted_show()
    tab = show.staff_page(show.sam)
    tab.press("b")
    tab.drag(square("C2"), square("A1"))
    expect figures(tab)[0] == "9"
    tab.press("ctrl+z")
    expect figures(tab)[0] == "3"
    tab.press("ctrl+shift+z")
    tab.press("ctrl+s")
    expect show.hall().revision.booths().size == 9
  })
}

test "a booth is drawn and assigned with the keyboard, and unassigned again" {
  play(() => {
    show = drafted_show()
    tab = show.staff_page(show.sam)
    tab.press("b")
    tab.press_in(css("[role=grid]"), "down")
    tab.press("down")
    tab.press("enter")
    assign(tab, "bol")
    tab.click("Save 1 change")
    expect saved_square(show, "A2") == :assigned_booth(show.bolt_id)
    tab.click("Unassign")
    tab.click("Save 1 change")
    expect saved_square(show, "A2") is :free_booth
  })
}

test "a colleague's save shows through a sketch, and a clash has to be settled" {
  play(() => {
    show = drafted_show()
    tab = show.staff_page(show.sam)
    draw(tab, "Booth", ["A1", "E1"])
    show.redraw(["C1 E"])
    show.redraw(["A1 #"])
    clash = "Someone else has changed A1 since you drew there."
    expect becomes_true(2s, () => tab.is_visible(clash))
    expect tab.name_of(square("C1")) == "C1, Exit" and tab.is_disabled("Save 2 changes")

    wait(1s)
    keeps_own = each(true, false)
    tab.click(if keeps_own { "Keep mine" } else { "Use theirs" })
    tab.click(if keeps_own { "Save 2 changes" } else { "Save 1 change" })
    expect saved_square(show, "A1") == if keeps_own { :free_booth } else { :pillar }
    expect saved_square(show, "E1") is :free_booth and saved_square(show, "C1") is :exit
  })
}

test "a sketch is saved whatever the network does, and isn't left behind unasked" {
  play(() => {
    show = drafted_show()
    tab = show.staff_page(show.sam)
    draw(tab, "Pillar", ["A1"])
    tab.click("Halls")
    expect tab.address() == show.address()

    version = show.hall().version
    tab.set_network(each(:lost_request(1), :lost_reply(1), :repeat(5s)))
    tab.click("Save 1 change")
    wait(45s)
    expect tab.is_visible("All saved") and show.hall().version == version + 1
  })
}

test "a sketch isn't lost by a look at the table of booths" {
  play(() => {
    show = drafted_show()
    tab = show.staff_page(show.sam)
    draw(tab, "Pillar", ["A1"])
    tab.click(role(:tab, "Booths"))
    expect tab.address() == show.address()

    // Once they've chosen to leave it, there's nothing more to ask.
    tab.click("Leave")
    for part in ["History", "Revision", "Booths"] { tab.click(role(:tab, part)) }
    expect tab.address() == show.address("/booths")
  })
}

// This finds the links and the tabs by itself, so it covers those that are added later.
test "no way off the screen loses a sketch unasked" {
  play(() => {
    show = drafted_show()
    tab = show.sam.open_tab("/")
    tab.click("East")
    draw(tab, "Pillar", ["A1"])
    for selector in ["a[href]:not(.me)", "[role=tab]"] {
      for words in tab.texts(css(selector)) {
        tab.click(css(selector, text: words))
        expect_sketch_if_declined(tab)
      }
    }

    for name in ["Your account", "Sign out"] {
      tab.click(name)
      expect_sketch_if_declined(tab)
    }

    tab.press_in(role(:tab, "Revision"), "right")
    expect_sketch_if_declined(tab)
    tab.back()
    expect_sketch_if_declined(tab)
  })
}

// A test's tab declines the browser's own questions by itself.
fn expect_sketch_if_declined(tab: BrowserTab) {
  wait(1s)
  if tab.is_visible("Cancel") { tab.click("Cancel") }
  wait(1s)
  expect tab.is_visible("Save 1 change")
}

test "the fire officer has no drawing tools" {
  play(() => {
    show = drafted_show()
    tab = show.staff_page(show.fay)
    tab.press("p")
    tab.click(square("C3"))
    expect tab.texts(css(".facts")) == ["Booth C3 Not assigned 2 squares to an exit"]
    expect tab.count(css(".toolbar")) == 0 and tab.count(css("[role=combobox]")) == 0
  })
}

test "a changed square says what it was, and can be put back" {
  play(() => {
    show = approved_show()
    show.redraw(["D3 #"])
    tab = show.staff_page(show.sam)
    tab.click(square("D3"))
    expect tab.is_visible("Was the booth of Bolt")
    tab.click("Put it back")
    tab.click("Save 1 change")
    expect show.hall().status is :settled and not tab.is_visible("Put it back")
  })
}

test "the largest hall can be drawn on from wall to wall, and fits a phone" {
  play(() => {
    show = largest_show()
    tab = show.staff_page(show.sam)
    tab.resize(1280, 1100)
    draw(tab, "Booth", ["D3", "G3", "J3"])
    expect figures(tab)[0] == "243"
    tab.drag(square("A1"), square("Z20"))
    tab.click("Save 280 changes")
    expect figures(tab) == ["520", "0", "0", "– of 12 allowed", "520", "0"]
      and tab.is_visible("and 508 more")
    tab.resize(390, 800)
    expect not tab.overflows_horizontally(css("html"))
  })
}

test "a booth that's painted over and back keeps its exhibitor, and Revert drops the rest" {
  play(() => {
    show = drafted_show()
    tab = show.staff_page(show.sam)
    draw(tab, "Aisle", ["A1"])
    expect tab.is_disabled("Undo")
    draw(tab, "Aisle", ["B3"])
    draw(tab, "Booth", ["B3", "A1"])
    expect tab.is_visible("Save 1 change") and figures(tab)[..2] == ["4", "2"]
    tab.click("Revert")
    expect tab.is_visible("All saved") and figures(tab)[..2] == ["3", "2"]
  })
}

test "a change that a colleague made first doesn't linger after a save" {
  play(() => {
    show = drafted_show()
    tab = show.staff_page(show.sam)
    draw(tab, "Pillar", ["A1", "E1"])
    show.redraw(["A1 #"])
    wait(2s)
    tab.click("Save 1 change")
    show.redraw(["A1 ."])
    wait(2s)
    expect tab.is_visible("All saved") and tab.name_of(square("A1")) == "A1, Aisle"
  })
}

test "a square that's drawn on again during a slow save stays as it was last drawn" {
  play(() => {
    show = drafted_show()
    tab = show.staff_page(show.sam)
    draw(tab, "Pillar", ["A1"])
    tab.set_network(:late_request(5s))
    tab.click("Save 1 change")
    tool = each("Aisle", "Exit")
    draw(tab, tool, ["A1"])
    tab.set_network(:ok)
    wait(20s)
    expect tab.name_of(square("A1")) == "A1, {tool}" and tab.is_enabled("Save 1 change")
    tab.click("Save 1 change")
    expect saved_square(show, "A1") == if tool == "Exit" { :exit } else { :aisle }
  })
}
