// Scenes in which an exhibitor looks at their booths and answers, on the page.
import test_tabs { css, role }
import server/scenarios { becomes_true, wait }
import ./account { joined }
import ./main { play }
import ./page_helpers { figures, square }
import ./show {
  approved_north, approved_show, double_show, drafted_show, island_show, show_in_review,
  show_without_hall,
}
import ./history
import ./booths

with scenarios, test_tabs

test "an exhibitor's first screen lists their booths, and what needs an answer" {
  play(() => {
    show = approved_show()
    expect joined("mal").open_tab("/").has_text(css(".empty"), "You have no booth yet.")
    show.redraw(["C3 a"])
    show.send()
    show.approve()
    show.redraw(["A3 o"])
    show.send()

    cards = css(".cards li")
    expect show.bolt.open_tab("/").texts(cards) == ["East Corner booth D3"]
    tab = show.acme.open_tab("/")
    expect tab.texts(cards) == ["East Corner booth B3 · Booth C3 1 corner needs your answer"]
    show.consent(show.acme)
    expect becomes_true(2s, () => tab.is_visible("You've answered"))
  })
}

test "an exhibitor compares the two drawings, objects, and then consents" {
  play(() => {
    show = show_in_review()
    tab = show.acme.open_tab("/")
    tab.click("East")
    expect tab.texts(css(".request h2")) == ["Sales is asking for your corner at B3"]
    expect tab.name_of(square("B3")) == "B3, Booth, Acme, 3 squares to an exit"
    expect tab.name_of(square("D3")) == "D3, Booth, Another exhibitor, 3 squares to an exit"
    expect tab.count(css("[role=gridcell].losing")) == 1
    expect tab.count(css("[role=gridcell].changed")) == 2
    expect tab.attribute(css("figure:first-of-type .assigned"), "x") == "1.06"
    expect tab.attribute(css("figure:first-of-type .assigned"), "y") == "2.06"
    expect tab.count(css("figure:first-of-type .free")) == 1
    expect tab.count(css("figure:last-of-type .free")) == 2
    tab.click(role(:tab, "Approved plan"))
    expect tab.name_of(square("B3")) == "B3, Corner booth, Acme, 3 squares to an exit"

    tab.click("Object for B3")
    tab.type("Reason", "We paid for it.")
    tab.click("Send objection")
    expect tab.is_visible("We paid for it.") and show.hall().status is :objected
    wait(1s)
    tab.click("Consent for B3")
    tab.click("Give it up")
    expect tab.has_text(css(".request"), "You've consented.")
    expect not tab.is_visible("We paid for it.") and show.hall().status is :awaiting
  })
}

test "an exhibitor is told where they would be moved to, or that they'd have nothing" {
  play(() => {
    show = approved_show()
    show.redraw(["B3 o"])
    show.redraw(["D3 a"])
    show.send()
    expect show.exhibitor_page(show.acme).is_visible(
      "The booth would no longer be yours. You would be given D3. D3 would be a corner."
    )
    expect show.exhibitor_page(show.bolt)
      .is_visible("The booth would go to another exhibitor. You would have no booth in this hall.")
  })
}

test "an exhibitor is told which of the booths that they're offered would be corners" {
  play(() => {
    west = show_without_hall().with_west()
    west.redraw(["C3 ."])
    west.redraw(["D1 a", "F3 a"])
    west.redraw(["C1 o", "E1 o"])
    west.send()
    expect west.exhibitor_page(west.acme).is_visible(
      "The booth would be removed. You would be given D1 and F3. F3 would be a corner. "
        + "D1 wouldn't be a corner, and could later be taken without asking you."
    )
    expect west.bolt.send(Server.booths.open(west.hall_id)).requests.is_empty()
  })
}

test "an offer of several booths names each one, and only warns of those that aren't corners" {
  play(() => {
    west = show_without_hall().with_west()
    west.redraw(["C3 ."])
    west.redraw(["C1 a", "D1 a"])
    west.send()
    tab = west.exhibitor_page(west.acme)
    start = "The booth would be removed. You would be given C1 and D1. C1 and D1"
    expect tab.is_visible("{start} would be corners.")

    west.redraw(["B1 #", "E1 #"])
    west.send()
    tab.reload()
    expect tab.is_visible(
      "{start} wouldn't be corners, and could later be taken without asking you."
    )
  })
}

test "a consent isn't given to a drawing that was swapped while the question was open" {
  play(() => {
    show = show_in_review()
    tab = show.exhibitor_page(show.acme)
    tab.click("Consent for B3")
    tab.hide()
    show.redraw(["B3 #"])
    show.send()
    tab.show()
    wait(2s)
    tab.click("Give it up")
    expect tab.has_text(css("body"), "changed since") and show.hall().replies.is_empty()
  })
}

test "a consent isn't given to a drawing that was swapped while they were reading" {
  play(() => {
    show = approved_show()
    show.redraw(["B3 o"])
    show.redraw(["C3 a"])
    show.send()
    tab = show.exhibitor_page(show.acme)
    expect tab.has_text(css(".request"), "You would be given C3.")
    show.redraw(["C3 o"])
    wait(2s)
    show.send()
    wait(2s)
    tab.click("Consent for B3")
    tab.click("Give it up")
    expect show.hall().replies.is_empty()
  })
}

test "a first request that comes while the page is open is answered at the first press" {
  play(() => {
    show = approved_show()
    tab = show.exhibitor_page(show.acme)
    show.redraw(["A3 o"])
    show.send()
    wait(2s)
    tab.click("Consent for B3")
    tab.click("Give it up")
    expect show.hall().status is :ready
  })
}

test "both of an exhibitor's corners are answered without a stop" {
  play(() => {
    show = drafted_show()
    show.redraw(["D3 a"])
    show.send()
    show.approve()
    show.redraw(["A3 o", "E3 o"])
    show.send()
    tab = show.exhibitor_page(show.acme)
    for label in ["B3", "D3"] {
      tab.click("Consent for {label}")
      tab.click("Give it up")
      wait(1s)
    }

    expect show.hall().status is :ready
  })
}

test "an objection that's being typed outlasts an edit of the drawing" {
  play(() => {
    show = show_in_review()
    tab = show.exhibitor_page(show.acme)
    tab.click("Object for B3")
    tab.type("Reason", "We paid for it.")
    show.redraw(["A1 #"])
    wait(2s)
    show.send()
    wait(2s)
    expect tab.is_visible("Send objection") and tab.value("Reason") == "We paid for it."
  })
}

test "a consent is recorded once, whatever the network does" {
  play(() => {
    show = show_in_review()
    tab = show.exhibitor_page(show.acme)
    tab.click("Consent for B3")
    tab.set_network(each(:lost_request(1), :lost_reply(1), :repeat(5s)))
    tab.click("Give it up")
    wait(45s)
    lines = show.sam.send(Server.history.of_hall(show.hall_id, none)).lines
    expect lines.count(line => line.event is :consented(_)) == 1
    expect tab.has_text(css(".request"), "You've consented.")
  })
}

test "a hall that waits for an answer is listed before a newer one" {
  play(() => {
    (older, newer) = (show_in_review(), drafted_show("2"))
    newer.redraw(["C3 {older.acme_id}"])
    newer.send()
    newer.approve()
    tab = older.acme.open_tab("/")
    expect tab.texts(css(".cards h2")) == ["East", "East2"]
    older.consent(older.acme)
    expect becomes_true(2s, () => tab.texts(css(".cards h2")) == ["East2", "East"])
  })
}

test "an island's exhibitor gets one request, which shows all of it and says which side closes" {
  play(() => {
    show = island_show()
    show.redraw(["F4 o"])
    show.send()
    tab = show.exhibitor_page(show.acme)
    expect tab.texts(css(".request h2")) == ["Sales is asking to change your corner at C3–E5"]
    expect tab.is_visible(
      "The right side of C3–E5 would close. The booth would stay yours, and would still be a corner."
    )
    expect tab.count(css("figure svg[viewBox='1 1 5 5'] .assigned[width='2.88']")) == 2
    expect tab.count(css("figure .free")) == 1 and tab.count(css("[role=gridcell].losing")) == 1
    expect show.approve() fails _

    tab.click("Consent for C3–E5")
    tab.click("Allow the change")
    show.approve()
  })
}

test "a request for a double shows all that would stand in its place" {
  play(() => {
    show = double_show()
    show.redraw(["C3 b", "D3 a"])
    show.send()
    tab = show.exhibitor_page(show.acme)
    expect tab.texts(css(".request h2")) == ["Sales is asking to change your corner at C3–D3"]
    expect tab.has_text(css(".request"), "You would be given D3. D3 would be a corner.")
    expect tab.count(css("figure:last-of-type .someone-elses")) == 1

    show.redraw(["C3–H3 a", "H1 E"])
    show.send()
    tab.reload()
    expect tab.has_text(css(".request"), "The booth would be enlarged. You would be given C3–H3.")
    expect tab.count(css("figure svg[viewBox='1 -1 8 8']")) == 2
    expect tab.attribute(css("figure:first-of-type .ring"), "width") == "2"
    expect tab.attribute(css("figure:last-of-type .ring"), "width") == "6"
  })
}

// test/before_joining.py does the same to a hall that an earlier release saved.
test "four corners stay four until they're joined, and their exhibitor is asked about each" {
  play(() => {
    four = ["C3", "D3", "C4", "D4"]
    show = approved_north(["C3 a", "D3 a", "C4 a", "D4 a"])
    show.redraw(["E3 o"])
    show.send()
    expect show.asked_of(show.acme) == ["D3"]
    show.consent(show.acme)
    expect figures(show.staff_page(show.fay, "/plan"))[..3] == ["4", "4", "4"]

    show.redraw(["C3–D4 a", "E3 ."])
    expect show.hall().status is :draft and show.hall().replies.is_empty()
    show.send()
    tab = show.exhibitor_page(show.acme)
    words = "The booth would be joined into a larger one. You would be given C3–D4. C3–D4 would be a corner."
    expect tab.count(css(".request p", text: words)) == 4
    for label in four {
      tab.click("Consent for {label}")
      tab.click("Allow the change")
      wait(1s)
    }

    show.approve()
    expect becomes_true(2s, () => tab.texts(css("hgroup p")) == ["Corner booth C3–D4"])
  })
}
