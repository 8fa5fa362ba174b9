import test_tabs { css }
import server/scenarios { anonymous }
import ./account { joined }
import ./main { play }
import ./people { invited }

test "only the center's staff can list the halls" with scenarios {
  play(() => {
    (staff, _) = invited("sam", each(:sales, :fire_officer, :admin))
    expect staff.send(Server.halls.list()).is_empty()
    expect joined("acme").send(Server.halls.list()) fails e and e.kind is :forbidden
    expect anonymous().send(Server.halls.list()) fails e and e.kind is :signed_out
  })
}

pub fn new_hall(name: Str, layout: Layout = :bare) -> NewHall {
  NewHall { name, columns: 5, rows: 4, walk_limit: 6, layout }
}

test "only sales staff and admins add a hall, and its name has to be new" with scenarios {
  play(() => {
    ((sam, _), (outsider, _)) =
      (invited("sam", :sales), invited("x", each(:exhibitor, :fire_officer)))
    expect outsider.send(Server.halls.add(new_hall("East"))) fails e and e.kind is :forbidden
    _ = sam.send(Server.halls.add(new_hall("East")))
    expect sam.send(Server.halls.add(new_hall(" east"))) fails e
      and e.message == "Another hall has that name."
  })
}

test "a new hall is listed with its booths and corners" with scenarios, test_tabs {
  play(() => {
    tab = invited("sam", :sales).0.open_tab("/")
    expect tab.has_text(css(".empty"), "There are no halls yet.")
    tab.click("Add a hall")
    tab.type("Name", "East")
    tab.type("Width, in squares", "27")
    tab.click("Add hall")
    expect tab.is_visible("Enter a width from 4 to 26 squares.")
    tab.type("Width, in squares", "19")
    tab.click("Add hall")
    tab.visit("/")

    // There are twelve blocks, each of eight booths with four corners.
    expect tab.texts(css(".cards li")) == ["East 96 booths · 0 assigned · 48 corners Draft"]
    expect tab.count(css("svg .free")) == 96 and tab.count(css("svg .exit")) == 4
  })
}
