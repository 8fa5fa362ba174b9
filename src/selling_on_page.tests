// Scenes in which sales staff sell a booth on the page.
import test_tabs { BrowserTab, css, role }
import server/scenarios { wait }
import ../share/booth { named }
import ../share/plan { at }
import ./mail_helpers { after_mail, mail_to }
import ./main { play }
import ./page_helpers { draw, figures, square }
import ./show { north_for_sale, Show }

with scenarios, test_tabs

// Sam gets as far as the confirmation.
fn offer(show: Show, label: Str, typed: Str, query: Str = "") -> BrowserTab {
  tab = show.staff_page(show.sam, "/plan{query}")
  tab.click(square(label))
  tab.type("Sell to", typed)
  tab.press("enter")
  tab
}

test "a booth is sold once both names are confirmed, and each screen then shows it" {
  play(() => {
    show = north_for_sale()
    tab = offer(show, "G2–H3", "bol", each("", "?number=1"))
    expect tab.is_visible("Sell G2–H3 to Bolt?") and tab.screen().contains("bolt@example.com")
    expect show.sales().is_empty()
    tab.click("Sell")
    expect tab.is_visible("G2–H3 is sold to Bolt") and not tab.is_visible("Sell to")
    expect tab.is_visible("Plan 1 is in force, with 1 booth sold since")
    expect tab.name_of(square("G2–H3")) == "G2–H3, Corner booth, Bolt, 9 squares to an exit from H3"
    expect figures(tab) == ["3", "2", "3", "9 of 12 allowed", "6", "5"]

    tab.click(role(:tab, "History"))
    expect tab.texts(css(".history li"))[0].starts_with("Sam sold G2–H3 to Bolt Plan 1 · ")
    tab.click(role(:tab, "Revision"))
    expect tab.is_visible("No changes") and tab.name_of(square("G2–H3")).contains("Bolt")

    for (viewer, holder) in [(copy show.bolt, "Bolt"), (copy show.acme, "Another exhibitor")] {
      own = show.exhibitor_page(viewer)
      expect own.name_of(square("G2–H3")).starts_with("G2–H3, Corner booth, {holder},")
    }
  })
}

test "backing out at the confirmation changes nothing" {
  play(() => {
    show = north_for_sale()
    (before, since) = (show.hall(), after_mail())
    tab = offer(show, "A7", "bol")
    if each(true, false) { tab.click("Cancel") } else { tab.press("escape") }
    expect mail_to("Bolt", since).is_empty() and show.hall() == before
    expect show.sales().is_empty() and tab.is_visible("Sell to")
  })
}

test "a sale is only offered to sales, for a free booth of the plan in force" {
  play(() => {
    show = north_for_sale()
    tab = show.staff_page(show.sam, "/plan")
    for label in ["C3", "A7", "A1", "G2–H3", "B2"] {
      tab.click(square(label))
      expect tab.is_visible("Sell to") == (label is "A7" | "G2–H3")
    }

    show.sell("G2–H3", show.bolt_id)
    tab.click("Plan 1")
    for other in [tab, show.staff_page(show.fay, "/plan")] {
      other.click(square("A7"))
      expect not other.is_visible("Sell to")
    }
  })
}

test "a seller is told if the booth has been sold, redrawn or reshaped while they were confirming" {
  play(() => {
    show = north_for_sale()
    tab = offer(show, "A7", "bol")
    reason = match each(0, 1, 2) {
      0 => {
        show.sell("A7", show.acme_id)
        "A7 is no longer free."
      }
      1 => {
        show.redraw(["A7 ."])
        "The revision has changed A7"
      }
      else => {
        show.redraw(["A7–B7 o"])
        show.send()
        show.approve()
        "The plan in force has no booth A7."
      }
    }

    wait(each(0s, 5s))
    tab.click("Sell")
    expect tab.screen().contains(reason) and show.hall().plan.exhibitor_at(at("A7")) != show.bolt_id
  })
}

test "a sale is made once, whatever the network does" {
  play(() => {
    show = north_for_sale()
    tab = offer(show, "A7", "bol")
    tab.set_network(each(:lost_request(1), :lost_reply(1), :repeat(5s)))
    tab.click("Sell")
    wait(45s)
    expect show.sales().size == 1 and not tab.screen().contains("no longer free")
  })
}

test "the fire officer who has a revision open approves it at the first press after a sale" {
  play(() => {
    show = north_for_sale()
    show.redraw(["B3 o", "D3 o"])
    show.send()
    show.consent(show.acme)
    tab = show.staff_page(show.fay)
    show.sell("G2–H3", show.bolt_id)
    wait(5s)
    expect tab.name_of(square("G2–H3")).contains("Bolt") and tab.is_visible("1 of 1 consent given.")
    expect figures(tab)[..2] == ["5 +2", "2"]
    tab.click("Approve revision")
    tab.click("Approve")
    expect show.hall().approvals == 2
    expect show.hall().plan.exhibitor_of(named("G2–H3")) == show.bolt_id
  })
}

test "a sale shows through a colleague's sketch, which can't paint over it unasked" {
  play(() => {
    show = north_for_sale()
    tab = show.staff_page(show.sam)
    draw(tab, "Pillar", ["A7", "E8"])
    for label in ["A7", "G2–H3"] { show.sell(label, show.bolt_id) }
    wait(5s)
    expect tab.is_visible("Someone else has changed A7 since you drew there.")
    tab.click("Use theirs")
    tab.click("Save 1 change")
    expect show.hall().revision.booths_of(show.bolt_id) == [named("G2–H3"), named("A7")]
  })
}
