import test_tabs { css, role }
import server/scenarios { anonymous }
import ./account { joined }
import ./main { play }
import ./people { invited }
import ./show { approved_show, drafted_show, new_hall }

test "only the center's staff can list the halls" with scenarios {
  play(() => {
    (staff, _) = invited("sam", each(:sales, :fire_officer, :admin))
    expect staff.send(Server.halls.list()).is_empty()
    expect joined("acme").send(Server.halls.list()) fails e and e.kind is :forbidden
    expect anonymous().send(Server.halls.list()) fails e and e.kind is :signed_out
  })
}

test "only sales staff and admins add a hall, and its name has to be new" with scenarios {
  play(() => {
    ((sam, _), (outsider, _)) =
      (invited("sam", :sales), invited("x", each(:exhibitor, :fire_officer)))
    expect outsider.send(Server.halls.add(new_hall("South"))) fails e and e.kind is :forbidden
    _ = sam.send(Server.halls.add(new_hall("South")))
    expect sam.send(Server.halls.add(new_hall(" south"))) fails e
      and e.message == "Another hall has that name."
  })
}

test "a new hall is listed with its booths and corners" with scenarios, test_tabs {
  play(() => {
    tab = invited("sam", :sales).0.open_tab("/")
    expect tab.has_text(css(".empty"), "There are no halls yet.")
    tab.click("Add a hall")
    tab.type("Name", "South")
    tab.type("Width, in squares", "27")
    tab.click("Add hall")
    expect tab.is_visible("Enter a width from 4 to 26 squares.")
    tab.type("Width, in squares", "19")
    tab.click("Add hall")
    tab.visit("/")

    // There are twelve blocks, each of eight booths with four corners.
    expect tab.texts(css(".cards li")) == ["South 96 booths · 0 assigned · 48 corners Draft"]
    expect tab.count(css("svg .free")) == 96 and tab.count(css("svg .exit")) == 4
  })
}

test "a hall is renamed, but not to another's name" with scenarios, test_tabs {
  play(() => {
    show = approved_show()
    _ = show.with_hall(new_hall("West"))
    tab = show.staff_page(show.fay)
    tab.click("Hall settings")
    expect tab.texts(role(:menuitem)) == ["Rename hall"]
    tab.click("Rename hall")
    tab.type("Name", "west")
    tab.click("Rename")
    expect tab.has_text(css("dialog"), "Another hall has that name.")
    tab.type("Name", "North")
    tab.click("Rename")
    expect tab.texts(css("h1")) == ["North Approved"]
  })
}

test "a hall is only deleted before its first approval" with scenarios, test_tabs {
  play(() => {
    (kept, mistake) = (approved_show(), drafted_show("2"))
    expect kept.sam.send(Server.halls.delete(kept.seen())) fails e
      and e.message == "A hall that has an approved plan can't be deleted."
    expect mistake.fay.send(Server.halls.delete(mistake.seen())) fails e and e.kind is :forbidden

    tab = mistake.staff_page(mistake.sam)
    tab.click("Hall settings")
    tab.click("Delete hall")
    tab.click("Delete")
    expect tab.address() == "/"
    expect tab.texts(css(".cards li")) == ["East 3 booths · 2 assigned · 2 corners Approved"]
  })
}

test "the fire officer lowers the allowed walk, as far as the plan in force allows"
    with scenarios, test_tabs {
  play(() => {
    show = approved_show()
    tab = show.staff_page(show.fay)
    tab.click("Lower the allowed walk")
    tab.type("New limit, in squares", "2")
    tab.click("Lower it for good")
    expect tab.is_visible("The approved plan would fail at B3 and D3. Have it redrawn first.")
    tab.type("New limit, in squares", "3")
    tab.click("Lower it for good")
    expect tab.has_text(css("hgroup"), "within 3 squares of an exit")
  })
}

test "the halls that wait for the fire officer come first" with scenarios, test_tabs {
  play(() => {
    show = drafted_show()
    for name in ["West", "North"] { _ = show.with_hall(new_hall(name)) }
    show.send()
    tab = show.fay.open_tab("/")
    expect tab.texts(css(".cards h2")) == ["East", "North", "West"]
    expect tab.texts(css(".cards .badge"))
      == ["With the fire officer", "No plan yet", "No plan yet"]
    expect tab.is_visible("1 revision is waiting for the fire officer.")
    expect not tab.is_visible("Add a hall")
  })
}
