// Scenes about who may rename or delete a hall, before and after the fire officer has ruled on it.
import calls { Edit }
import tasks
import test_tabs { css, role }
import server/scenarios { kill, start, TestClient, wait }
import ./account { signed_in }
import ./halls { new_hall }
import ./main { play }
import ./show { Show, show_without_hall }
import ./approvals
import ./roles { Role }

with scenarios

fn rename(show: Show, user: TestClient, name: Str) {
  _ = user.send(Server.halls.rename(show.hall_id, Edit.of(show.hall().name, name)))
}

fn delete(show: Show, user: TestClient) { user.send(Server.halls.delete(show.seen())) }

fn lower(show: Show) { show.fay.send(Server.approvals.lower_limit(show.hall_id, 8)) }

const ask_the_officer = "Ask the fire officer."

test "sales can't undo a lowered limit by deleting or renaming the hall and adding it again" {
  play(() => {
    east = show_without_hall().with_east()
    lower(east)
    expect east.hall().status is :failing
    kill()
    start([])  // Only the history says that it was lowered, as for a hall of an earlier release.
    for user in [copy east.sam, signed_in("admin")] {
      expect delete(east, user) fails e and e.message.ends_with(ask_the_officer)
      expect rename(east, user, "Old East") fails e and e.message.ends_with(ask_the_officer)
      expect user.send(Server.halls.add(new_hall("East"))) fails e
        and e.message == "Another hall has that name."
    }
  })
}

test "sales can't swap an approved hall for a new one under its name" {
  play(() => {
    west = show_without_hall().with_west()
    for user in [copy west.sam, signed_in("admin")] {
      expect rename(west, user, "Old West") fails e and e.message.ends_with(ask_the_officer)
    }
  })
}

test "the fire officer renames and deletes a hall, but only once they've lowered its walk"
    with test_tabs {
  play(() => {
    east = show_without_hall().with_east()
    expect rename(east, east.fay, "North") fails e
      and e.message == "Only sales staff and admins can rename this hall."
    expect delete(east, east.fay) fails e
      and e.message == "Only sales staff and admins can delete this hall."

    lower(east)
    rename(east, east.fay, "North")
    tab = east.fay.open_tab("/halls/{east.hall_id}")
    expect tab.texts(css("h1")) == ["North Fails the exit check"]
    for button in ["Hall settings", "Delete hall", "Delete"] { tab.click(button) }
    expect tab.address() == "/" and east.fay.send(Server.halls.list()).is_empty()
  })
}

test "the fire officer renames an approved hall, but not to another's name, and can't delete it"
    with test_tabs {
  play(() => {
    west = show_without_hall().with_east().with_west()
    rename(west, west.fay, "Harbor Hall")
    expect west.sam.open_tab("/halls/{west.hall_id}/history").texts(css(".history li p"))[0]
      == "Fay renamed the hall, which was “West”"
    expect west.acme.open_tab("/").texts(css(".cards h2")) == ["Harbor Hall"]
    expect rename(west, west.fay, "East") fails e and e.message == "Another hall has that name."
    expect delete(west, west.fay) fails e
      and e.message == "A hall that has an approved plan can't be deleted."
  })
}

type Ruling = nothing | sent_back | lowered | approved | approved_and_lowered

// What the hall's menu should offer.
table allowed(ruling: Ruling, who: Role) -> List<Text> {
  :nothing or :sent_back             | :sales or :admin => ["Rename hall", "Delete hall"]
  :lowered                           | :fire_officer    => ["Rename hall", "Delete hall"]
  :approved or :approved_and_lowered | :fire_officer    => ["Rename hall"]
  _                                  | _                => []
}

fn east_after(ruling: Ruling) -> Show {
  east = show_without_hall().with_east()
  if ruling is not :nothing | :lowered { east.send() }
  if ruling is :sent_back {
    east.fay.send(Server.approvals.send_back(east.seen(), "No."))
  }

  if ruling is :approved | :approved_and_lowered { east.approve() }
  if ruling is :lowered | :approved_and_lowered {
    east.fay.send(Server.approvals.lower_limit(east.hall_id, 10))
  }

  east
}

fn works(attempt: fn() fails calls.CallError) -> Bool {
  attempt() catch e {
    expect e.kind is :forbidden | :invalid
    return false
  }

  true
}

test "the page offers, and the server allows, just what each role may do to each kind of hall"
    with test_tabs {
  set_time_limit(2m)
  play(() => {
    (ruling, who) = (each(Ruling.all), each(Role.all))
    (east, expected) = (east_after(ruling), allowed(ruling, who))
    user = match who {
      :exhibitor => east.acme
      :sales => east.sam
      :fire_officer => east.fay
      :admin => signed_in("admin")
    }

    tab = user.open_tab("/halls/{east.hall_id}")
    expect tab.has_text(css("body"), "this hall, ask the fire officer.")
      == (who is :sales | :admin and expected.is_empty())
    if tab.is_visible("Hall settings") { tab.click("Hall settings") }
    expect tab.texts(role(:menuitem)) == expected
    expect works(() => rename(east, user, "North")) == expected.has("Rename hall")
    expect works(() => delete(east, user)) == expected.has("Delete hall")
  })
}

test "sales is told whom to ask if the walk is lowered while they're deleting the hall"
    with test_tabs {
  play(() => {
    east = show_without_hall().with_east()
    tab = east.sam.open_tab("/halls/{east.hall_id}")
    for button in ["Hall settings", "Delete hall"] { tab.click(button) }
    lower(east)
    wait(2s)
    tab.click("Delete")
    expect tab.has_text(css("body"), ask_the_officer) and east.hall().walk_limit == 8
  })
}

test "if a lowering races a deletion, just one of them happens" {
  play(() => {
    east = show_without_hall().with_east()
    (lowering, deleting) =
      (Server.approvals.lower_limit(east.hall_id, 8), Server.halls.delete(east.seen()))
    simulate(only: [], () => {
      worked = tasks.map_index(2, i => {
        (if i == 0 { east.fay.post_call(lowering) } else { east.sam.post_call(deleting) }).status()
          == 200
      })

      expect worked[0] != worked[1]
      expect east.sam.send(Server.halls.list()).is_empty() == worked[1]
    })
  })
}
