// Scenes in which sales staff and the fire officer take a revision through its review, on the page.
import test_tabs { BrowserTab, css, role }
import server/scenarios { becomes_true, wait }
import ./mail_helpers { after_mail, mail_to }
import ./main { play }
import ./page_helpers { draw, figures, square }
import ./show {
  approved_north, approved_show, drafted_show, island_show, north_for_sale, show_in_review,
}

with scenarios, test_tabs

fn status(tab: BrowserTab) -> Text { tab.texts(css("h1 .badge")).join("") }
fn losses(tab: BrowserTab) -> List<Text> { tab.texts(css(".losses li")) }

// Names the three checks' outcomes, from the top.
fn outcomes(tab: BrowserTab) -> List<Text> {
  ["Walks to an exit", "Promised corners", "Fire officer"].map(title => {
    names = tab.attribute(css("section[aria-label='{title}']"), "class") else ""
    ["passed", "open", "failed"].filter(it => names.contains(it)).join(" ")
  })
}

test "as sales draws, the page says who would lose a corner, and how" {
  play(() => {
    show = approved_show()
    tab = show.staff_page(show.sam)
    expect tab.is_visible("No changes") and status(tab) == "Approved"
    draw(tab, "Booth", ["A3"])
    draw(tab, "Pillar", ["D3"])
    expect losses(tab)
      == ["B3 Acme No longer a corner", "D3 Bolt Booth removed, and no corner is left"]
    expect figures(tab) == ["3", "1 −1", "0 −2", "4 of 6 allowed", "3", "1 −1"]
    expect tab.count(css("[role=gridcell].changed")) == 2
    expect tab.count(css("[role=gridcell].losing")) == 2
    expect not tab.is_visible("Send for review")

    tab.click("Save 2 changes")
    tab.click("Send for review")
    expect status(tab) == "Waiting for exhibitors" and outcomes(tab) == ["passed", "open", "open"]
    expect losses(tab)
      == ["B3 Acme No longer a corner Asked", "D3 Bolt Booth removed, and no corner is left Asked"]
  })
}

test "a failing drawing names its booths, and can't be sent" {
  play(() => {
    show = approved_show()
    tab = show.staff_page(show.sam)
    draw(tab, "Booth", ["C1", "E4"])
    tab.click("Save 2 changes")
    expect tab.is_visible("1 booth has no exit within 6 squares. Nobody can override this.")
    expect tab.is_disabled("Send for review") and outcomes(tab) == ["failed", "passed", "open"]
    tab.click("Show C1")
    expect tab.texts(css(".facts")) == ["Booth C1 Not assigned 8 squares to an exit, 2 too many"]

    expect figures(tab) == ["5 +2", "2", "3 +1", "8 of 6 allowed", "5 +2", "2"]

    tab.click("Discard revision")
    tab.click("Discard")
    expect status(tab) == "Approved" and figures(tab)[0] == "3"
  })
}

test "the fire officer watches the answers come in, and approves when all consent" {
  play(() => {
    show = show_in_review()
    tab = show.staff_page(show.fay)
    show.object(show.bolt, "An earlier reason.")
    show.object(show.bolt, "We paid for it.")
    show.object(show.acme, "Not sure.")
    show.consent(show.acme)
    expect becomes_true(2s, () => tab.is_visible("1 of 2 consents given."))
    expect losses(tab) == [
      "B3 Acme No longer a corner Consents",
      "D3 Bolt No longer a corner Objects We paid for it.",
    ]
    expect tab.is_disabled("Approve revision") and outcomes(tab) == ["passed", "failed", "open"]

    show.consent(show.bolt)
    expect becomes_true(2s, () => status(tab) == "With the fire officer")
    wait(1s)
    tab.click("Approve revision")
    tab.click("Approve")
    expect status(tab) == "Approved" and show.hall().approvals == 2
  })
}

test "an approval is stopped if the drawing changed while the question was open" {
  play(() => {
    show = drafted_show()
    show.send()
    tab = show.staff_page(show.fay)
    tab.click("Approve revision")
    show.redraw(["A1 o"])
    show.send()
    wait(2s)
    tab.click("Approve")
    expect tab.has_text(css("body"), "changed since") and show.hall().approvals == 0
  })
}

test "sales sees why a revision was sent back, until it's sent again" {
  play(() => {
    show = show_in_review()
    officer = show.staff_page(show.fay)
    officer.click("Send back")
    officer.type("Reason", " ")
    officer.click("Send it back")
    expect officer.is_visible("Give a reason, in up to 500 characters.")
    officer.type("Reason", "Keep row 3 clear.")
    officer.click("Send it back")
    expect status(officer) == "Draft" and officer.count(css("dialog[open]")) == 0

    show.redraw(["A1 #"])
    tab = show.staff_page(show.sam)
    expect tab.is_visible("Keep row 3 clear.")
    tab.click("Send for review")
    expect not tab.is_visible("Keep row 3 clear.")
  })
}

test "sales is warned before a save cancels the consents" {
  play(() => {
    show = show_in_review()
    show.consent(show.acme)
    tab = show.staff_page(show.sam)
    draw(tab, "Pillar", ["A1"])
    expect losses(tab) == ["B3 Acme No longer a corner", "D3 Bolt No longer a corner"]
    tab.click("Save 1 change")
    tab.click("Cancel")
    expect show.hall().replies.size == 1
    wait(1s)
    tab.click("Save 1 change")
    tab.click("Save and cancel consents")
    expect status(tab) == "Draft" and show.hall().replies.is_empty()
    tab.visit(show.address("/history"))
    expect tab.texts(css(".history li p"))[..3] == [
      "Sam changed 1 square, which canceled 1 consent",
      "Acme consented to lose the corner at B3",
      "Sam sent the revision for review, asking for 2 corners",
    ]
  })
}

test "the fire officer is shown exits and pillars that move, and ordinary booths that are lost" {
  play(() => {
    show = approved_show()
    show.redraw(["C3 b"])
    show.send()
    show.approve()
    show.redraw(["C5 .", "B5 E", "C2 .", "C3 o", "B3 o"])
    expect show.staff_page(show.fay).texts(css(".notable li")) == [
      "Adds 1 exit, at B5.",
      "Removes 1 exit, at C5.",
      "Removes 1 pillar, at C2.",
      "Bolt loses C3, which isn't a corner.",
    ]
  })
}

test "an exit in the middle of the floor isn't hidden behind others" {
  play(() => {
    show = approved_show()
    show.redraw(["A1 E", "B1 E", "C1 E", "D1 E", "E1 E", "A2 E", "C4 E"])
    expect show.staff_page(show.fay).texts(css(".notable li"))
      == ["Adds 7 exits, at A1, B1, C1, D1, E1, A2 and C4."]
  })
}

test "a double that isn't a corner is shrunk unasked, but it's pointed out and mailed" {
  play(() => {
    show = approved_north(["C3–D3 a", "B3 o", "C4 o", "D4 o", "C2 #"])
    since = after_mail()
    show.redraw(["C3 .", "D3 a"])
    show.send()
    expect show.asked_of(show.acme).is_empty() and mail_to("Acme", since).is_empty()
    expect show.staff_page(show.fay).texts(css(".notable li"))
      == ["Acme has D3 in place of C3–D3, which isn't a corner."]
    show.approve()
    expect mail_to("Acme", since) == ["In North, you now have D3."]
  })
}

test "the review and the history give a joined booth once, and say what was asked" {
  play(() => {
    show = island_show()
    show.redraw(["F4 o", "B4 o"])
    show.send()
    show.consent(show.acme)
    show.redraw(["B4 ."])
    show.send()
    show.object(show.acme, "Our door is on that side.")
    tab = show.staff_page(show.fay)
    expect losses(tab) == ["C3–E5 Acme Loses an open side Objects Our door is on that side."]

    show.consent(show.acme)
    tab.visit(show.address("/history"))
    expect tab.texts(css(".history li p"))[..5] == [
      "Acme consented to a change to the corner at C3–E5",
      "Acme objected to a change to the corner at C3–E5",
      "Sam sent the revision for review, asking for 1 corner",
      "Sam changed 1 square, which canceled 1 consent",
      "Acme consented to lose the corner at C3–E5",
    ]
    expect tab.is_visible("Our door is on that side.")
  })
}

test "the fire officer's badge follows an objection and a consent, and the corner then goes" {
  play(() => {
    show = approved_north(["C3 a"])
    show.redraw(["B3 o", "D3 o"])
    show.send()
    officer = show.staff_page(show.fay)
    acme = show.exhibitor_page(show.acme)
    expect status(officer) == "Waiting for exhibitors"

    acme.click("Object for C3")
    acme.type("Reason", "We paid for it.")
    acme.click("Send objection")
    expect acme.is_visible("You've objected, so this revision can't be approved.")
    wait(2s)
    expect status(officer) == "An exhibitor objects" and officer.is_disabled("Approve revision")
    expect officer.is_visible("Can't approve until both checks pass.")

    acme.click("Consent for C3")
    acme.click("Give it up")
    wait(2s)
    expect status(officer) == "With the fire officer"
    expect acme.texts(css("hgroup p")) == ["Corner booth C3"]
    officer.click("Approve revision")
    officer.click("Approve")
    wait(2s)
    expect acme.texts(css("hgroup p")) == ["Booth C3"]
  })
}

test "the review and the mail tell apart the corners that one revision takes and changes" {
  play(() => {
    (show, since) = (approved_north(["C3 a", "F3 a", "C6–D6 a", "G3 o"]), after_mail())
    show.redraw(["C3 b", "F3–G3 a", "C6 .", "D6–E6 a"])
    show.send()
    expect losses(show.staff_page(show.fay)) == [
      "C3 Acme Given to another, and no corner is left Asked",
      "F3 Acme Joined to another booth Asked",
      "C6–D6 Acme Changes shape Asked",
    ]
    expect mail_to("Acme", since) == [
      "A revision of North would take your corner at C3, and change your corner at F3 and C6–D6.",
    ]
  })
}

test "discarding a revision that removes a sold booth gives it back, and keeps the sale's entry" {
  play(() => {
    show = north_for_sale()
    show.sell("A7", show.bolt_id)
    tab = show.staff_page(show.sam)
    draw(tab, "Aisle", ["A7"])
    tab.click("Save 1 change")
    expect losses(tab) == ["A7 Bolt Booth removed, and no corner is left"]
    tab.click("Discard revision")
    tab.click("Discard")
    expect tab.name_of(square("A7")) == "A7, Corner booth, Bolt, 6 squares to an exit"

    tab.click(role(:tab, "History"))
    expect tab.texts(css(".history li"))[..3].map(line => Text(line.cut_text(" · ").0)) == [
      "Sam discarded the changes Revision 2",
      "Sam changed 1 square Revision 2",
      "Sam sold A7 to Bolt Plan 1",
    ]
  })
}
