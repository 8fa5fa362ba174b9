// Follows the example in README.md, in one browser and by the same buttons.
import test_tabs { BrowserTab, css, open_tab }
import server/scenarios { checkpoint }
import ./account { address_of, mailed_code, sign_in_by_form }
import ./mail_helpers { after_mail, mail_to }
import ./main { play }
import ./page_helpers { assign, draw, figures }

with scenarios, test_tabs

fn invite_people(tab: BrowserTab) {
  (people, since) =
    ([("Sam", "Sales"), ("Fay", "Fire officer"), ("Acme", "Exhibitor")], checkpoint())
  tab.click("People")
  for (name, role) in people {
    tab.click("Invite someone")
    tab.type("Their name, or an exhibitor's company", name)
    tab.type("Their email", address_of(name))
    tab.type("Their role", role)
    tab.click("Invite")
  }

  for (name, _) in people {
    tab.visit("/reset#{mailed_code(name, since)}")
    tab.type("Password", "a-long-password")
    tab.click("Set password")
  }

  tab.click("Sign in with it")
}

fn open_north_as(tab: BrowserTab, name: Str) {
  tab.click("Sign out")
  sign_in_by_form(tab, name, "a-long-password")
  tab.click("North")
}

test "the README's example goes from a first start to an approved revision that needed a consent" {
  set_time_limit(2m)
  play(() => {
    tab = open_tab("/")
    sign_in_by_form(tab, "admin", "a-password")
    invite_people(tab)

    sign_in_by_form(tab, "Sam", "a-long-password")
    tab.click("Add a hall")
    tab.type("Name", "North")
    for field in ["Width, in squares", "Depth, in squares"] { tab.type(field, "8") }
    for button in ["A bare floor", "Add hall"] { tab.click(button) }
    draw(tab, "Exit", ["A1"])
    draw(tab, "Booth", ["C3"])
    assign(tab, "Acme")
    for button in ["Save 2 changes", "Send for review"] { tab.click(button) }
    open_north_as(tab, "Fay")
    for button in ["Approve revision", "Approve"] { tab.click(button) }

    since = after_mail()
    open_north_as(tab, "Sam")
    draw(tab, "Booth", ["B3", "D3"])
    expect tab.texts(css(".losses li")) == ["C3 Acme No longer a corner"]
    for button in ["Save 2 changes", "Send for review"] { tab.click(button) }
    expect tab.texts(css("h1")) == ["North Waiting for exhibitors"]
    expect mail_to("Acme", since) == ["A revision of North would take your corner at C3."]

    open_north_as(tab, "Acme")
    expect tab.is_visible("Sales is asking for your corner at C3")
    expect tab.is_visible("Corner booth C3")
    for button in ["Consent for C3", "Give it up"] { tab.click(button) }
    open_north_as(tab, "Fay")
    expect tab.texts(css("h1")) == ["North With the fire officer"]
    for button in ["Approve revision", "Approve", "Approved plan"] { tab.click(button) }
    expect tab.is_visible("Plan 2 is in force") and figures(tab)[0] == "3"
    open_north_as(tab, "Acme")
    expect tab.texts(css("hgroup p")) == ["Booth C3"]
  })
}
