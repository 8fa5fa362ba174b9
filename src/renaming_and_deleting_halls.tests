// Scenes about who may rename or delete a hall, before and after the fire officer has ruled on it.
import calls { Edit }
import tasks
import test_tabs { css, role }
import server/scenarios { kill, start, TestClient, wait }
import ./account { signed_in }
import ./main { play }
import ./show { new_hall, Show, show_without_hall }
import ./approvals
import ./roles { Role }
import ./halls

with scenarios

fn rename(show: Show, user: TestClient, name: Str) {
  _ = user.send(Server.halls.rename(show.hall_id, Edit.of(show.hall().name, name)))
}

fn delete(show: Show, user: TestClient) { user.send(Server.halls.delete(show.seen())) }

fn lower(show: Show) { show.fay.send(Server.approvals.lower_limit(show.hall_id, 8)) }

const ask_the_officer = "Ask the fire officer."

test "sales can't undo a lowered limit by deleting or renaming the hall and adding it again" {
  play(() => {
    annex = show_without_hall().with_annex()
    lower(annex)
    expect annex.hall().status is :failing
    kill()
    start([])  // Only the history says that it was lowered, as for a hall of an earlier release.
    for user in [copy annex.sam, signed_in("admin")] {
      expect delete(annex, user) fails e and e.message.ends_with(ask_the_officer)
      expect rename(annex, user, "Old Annex") fails e and e.message.ends_with(ask_the_officer)
      expect user.send(Server.halls.add(new_hall("Annex"))) fails e
        and e.message == "Another hall has that name."
    }
  })
}

test "sales can't swap an approved hall for a new one under its name" {
  play(() => {
    west = show_without_hall().with_west()
    for user in [copy west.sam, signed_in("admin")] {
      expect rename(west, user, "Old West") fails e and e.message.ends_with(ask_the_officer)
    }
  })
}

test "the fire officer renames and deletes a hall, but only once they've lowered its walk"
    with test_tabs {
  play(() => {
    annex = show_without_hall().with_annex()
    expect rename(annex, annex.fay, "North") fails e
      and e.message == "Only sales staff and admins can rename this hall."
    expect delete(annex, annex.fay) fails e
      and e.message == "Only sales staff and admins can delete this hall."

    lower(annex)
    rename(annex, annex.fay, "North")
    tab = annex.staff_page(annex.fay)
    expect tab.texts(css("h1")) == ["North Fails the exit check"]
    for button in ["Hall settings", "Delete hall", "Delete"] { tab.click(button) }
    expect tab.address() == "/" and annex.fay.send(Server.halls.list()).is_empty()
  })
}

test "the fire officer renames an approved hall, but not to another's name, and can't delete it"
    with test_tabs {
  play(() => {
    west = show_without_hall().with_annex().with_west()
    rename(west, west.fay, "Harbor Hall")
    expect west.staff_page(west.sam, "/history").texts(css(".history li p"))[0]
      == "Fay renamed the hall, which was “West”"
    expect west.acme.open_tab("/").texts(css(".cards h2")) == ["Harbor Hall"]
    expect rename(west, west.fay, "Annex") fails e and e.message == "Another hall has that name."
    expect delete(west, west.fay) fails e
      and e.message == "A hall that has an approved plan can't be deleted."
  })
}

type Ruling = nothing | sent_back | lowered | approved | approved_and_lowered

// What the hall's menu should offer.
table allowed(ruling: Ruling, who: Role) -> List<Text> {
  :nothing or :sent_back             | :sales or :admin => ["Rename hall", "Delete hall"]
  :lowered                           | :fire_officer    => ["Rename hall", "Delete hall"]
  :approved or :approved_and_lowered | :fire_officer    => ["Rename hall"]
  _                                  | _                => []
}

fn annex_after(ruling: Ruling) -> Show {
  annex = show_without_hall().with_annex()
  if ruling is not :nothing | :lowered { annex.send() }
  if ruling is :sent_back {
    annex.fay.send(Server.approvals.send_back(annex.seen(), "No."))
  }

  if ruling is :approved | :approved_and_lowered { annex.approve() }
  if ruling is :lowered | :approved_and_lowered {
    annex.fay.send(Server.approvals.lower_limit(annex.hall_id, 10))
  }

  annex
}

fn works(attempt: fn() fails calls.CallError) -> Bool {
  attempt() catch e {
    expect e.kind is :forbidden | :invalid
    return false
  }

  true
}

test "the page offers, and the server allows, just what each role may do to each kind of hall"
    with test_tabs {
  set_time_limit(2m)
  play(() => {
    (ruling, who) = (each(Ruling.all), each(Role.all))
    (annex, expected) = (annex_after(ruling), allowed(ruling, who))
    user = match who {
      :exhibitor => annex.acme
      :sales => annex.sam
      :fire_officer => annex.fay
      :admin => signed_in("admin")
    }

    tab = annex.staff_page(user)
    expect tab.has_text(css("body"), "this hall, ask the fire officer.")
      == (who is :sales | :admin and expected.is_empty())
    if tab.is_visible("Hall settings") { tab.click("Hall settings") }
    expect tab.texts(role(:menuitem)) == expected
    expect works(() => rename(annex, user, "North")) == expected.has("Rename hall")
    expect works(() => delete(annex, user)) == expected.has("Delete hall")
  })
}

test "sales is told whom to ask if the walk is lowered while they're deleting the hall"
    with test_tabs {
  play(() => {
    annex = show_without_hall().with_annex()
    tab = annex.staff_page(annex.sam)
    for button in ["Hall settings", "Delete hall"] { tab.click(button) }
    lower(annex)
    wait(2s)
    tab.click("Delete")
    expect tab.has_text(css("body"), ask_the_officer) and annex.hall().walk_limit == 8
  })
}

test "if a lowering races a deletion, just one of them happens" {
  play(() => {
    annex = show_without_hall().with_annex()
    (lowering, deleting) =
      (Server.approvals.lower_limit(annex.hall_id, 8), Server.halls.delete(annex.seen()))
    simulate(only: [], () => {
      worked = tasks.map_index(2, i => {
        (if i == 0 {
          annex.fay.post_call(lowering)
        } else {
          annex.sam.post_call(deleting)
        }).status() == 200
      })

      expect worked[0] != worked[1]
      expect annex.sam.send(Server.halls.list()).is_empty() == worked[1]
    })
  })
}
