import test_tabs { css, role }
import server/scenarios
import ./main { play }
import ./page_helpers { figures, square }
import ./show { approved_show, drafted_show, north_for_sale, Show, show_in_review }
import ./people

with scenarios, test_tabs

test "a hall has no approved plan until the fire officer approves one" {
  play(() => {
    show = drafted_show()
    tab = show.staff_page(show.sam, "/plan")
    expect tab.is_visible("The fire officer hasn't approved a plan for this hall yet.")
  })
}

test "the plan in force leaves out the draft, and earlier plans can still be opened" {
  play(() => {
    show = show_in_review()
    for exhibitor in [copy show.acme, copy show.bolt] { show.consent(exhibitor) }
    show.approve()
    show.redraw(["A1 #"])
    show.redraw(["E4 o"])

    tab = show.staff_page(show.sam)
    tab.click(role(:tab, "Approved plan"))
    expect tab.is_visible("Plan 2 is in force")
      and figures(tab) == ["5", "2", "0", "4 of 6 allowed", "5", "2"]
    expect tab.texts(css(".approvals li > span")) == ["5 booths", "3 booths"]
    tab.click("Plan 1")
    expect tab.is_visible("Plan 1 has been replaced")
    expect figures(tab) == ["3", "2", "2", "3 of 6 allowed", "3", "2"]
    tab.visit(show.address("/plan?number=3"))
    expect tab.is_visible("This hall has no plan 3.")
  })
}

test "the plan in force is shown with its sales, and a numbered plan as it was approved" {
  play(() => {
    show = north_for_sale()
    show.sell("G2–H3", show.bolt_id)
    tab = show.staff_page(show.fay, "/plan")
    expect tab.is_visible("Plan 1 is in force, with 1 booth sold since")
    expect tab.name_of(square("G2–H3")).contains("Bolt") and figures(tab)[1] == "2"
    tab.resize(320, 800)
    expect not tab.overflows_horizontally(css("html"))
    tab.click("Plan 1")
    expect tab.is_visible("Plan 1 as it was approved")
    expect tab.name_of(square("G2–H3")).contains("Not assigned") and figures(tab)[1] == "1"

    show.redraw(["E8 #"])
    show.send()
    show.approve()
    tab.click("See the plan in force")
    expect tab.is_visible("Plan 2 is in force") and tab.name_of(square("G2–H3")).contains("Bolt")
    show.sell("A7", show.acme_id)
    tab.click("Plan 1")
    expect tab.is_visible("Plan 1 has been replaced") and figures(tab)[1] == "1"
  })
}

test "the table of booths has each one's exhibitor, kind and walk" {
  play(() => {
    show = approved_show()
    show.redraw(["C1 o"])
    tab = show.staff_page(show.fay, "/booths")
    expect tab.is_visible("These are the booths of revision 2, which hasn't been approved.")
    expect tab.texts(css("tbody tr")) == [
      "B3 1 by 1 Acme Corner 3 Passes",
      "C1 1 by 1 Not assigned In line 8 Fails",
      "C3 1 by 1 Not assigned In line 2 Passes",
      "D3 1 by 1 Bolt Corner 3 Passes",
    ]
    tab.type(css("input[type=search]"), "bolt")
    expect test_tabs.becomes_true(2s, () => tab.count(css("tbody tr")) == 1)
  })
}

// Cove has been invited and hasn't accepted, and has C3 in plan 1. Returns their id too.
fn show_with_invited_exhibitor() -> (Show, Text) {
  show = drafted_show()
  show.sam.send(Server.people.invite("Cove", "cove@example.com", :exhibitor))
  cove = show.sam.send(Server.people.exhibitors()).first_where(it => it.name == "Cove") else never
  show.redraw(["C3 {cove.id}"])
  show.send()
  show.approve()
  (show, copy cove.id)
}

fn name_on_first_plan(show: Show, id: Str) -> Text? {
  try show.fay.send(Server.plans.open(show.hall_id, 1)).map(shown => shown.names.get(id))
}

test "inviting someone again can't put another name on an approved plan" {
  play(() => {
    (show, cove_id) = show_with_invited_exhibitor()
    expect show.sam.send(Server.people.invite("Dune", "cove@example.com", :exhibitor)) fails e
      and e.message == "They're on an approved plan as “Cove”, so that name has to stay."
    show.sam.send(Server.people.invite("Cove", "cove@example.com", :exhibitor))
    expect name_on_first_plan(show, cove_id) == "Cove"
  })
}

test "nor can it put another name on a booth that has been sold" {
  play(() => {
    show = approved_show()
    show.sam.send(Server.people.invite("Cove", "cove@example.com", :exhibitor))
    cove = show.sam.send(Server.people.exhibitors()).first_where(it => it.name == "Cove") else never
    show.sell("C3", cove.id)
    expect show.sam.send(Server.people.invite("Dune", "cove@example.com", :exhibitor)) fails e
      and e.message == "They're on an approved plan as “Cove”, so that name has to stay."
    expect show.sam.send(Server.people.withdraw(cove.id)) fails e
      and e.message.starts_with("They have a booth")
  })
}

test "a name that's only in a draft can still be corrected" {
  play(() => {
    show = drafted_show()
    show.sam.send(Server.people.invite("Cobe", "cove@example.com", :exhibitor))
    cove = show.sam.send(Server.people.exhibitors()).first_where(it => it.name == "Cobe") else never
    show.redraw(["C3 {cove.id}"])
    show.sam.send(Server.people.invite("Cove", "cove@example.com", :exhibitor))
    expect show.hall().names.get(cove.id) == "Cove"
  })
}

test "deleting an invitation doesn't take its name off an earlier plan" {
  play(() => {
    (show, cove_id) = show_with_invited_exhibitor()
    show.redraw(["C3 o"])
    show.send()
    show.approve()
    show.sam.send(Server.people.withdraw(cove_id))
    expect name_on_first_plan(show, cove_id) == "Cove"
  })
}
