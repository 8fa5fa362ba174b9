import calls { Seen }
import tasks
import server/scenarios { kill, start }
import ../share/booth { named }
import ../share/plan { at }
import ./account { joined, signed_in }
import ./main { play }
import ./show { approved_show, double_show, drafted_show, island_show, show_in_review }
import ./approvals
import ./revisions
import ./people { invited }

with scenarios

test "a revision is approved once every exhibitor has consented, even across a restart" {
  play(() => {
    show = show_in_review()
    show.consent(show.acme)
    expect show.hall().status is :awaiting
    show.object(show.bolt, "We paid for it.")
    expect show.hall().status is :objected
    expect show.approve() fails e and e.message.ends_with("consent for D3.")

    kill()
    start([])
    show.consent(show.bolt)
    expect show.hall().status is :ready
    show.approve()
    expect show.acme.send(Server.booths.open(show.hall_id)).plan.has_booth(at("A3"))
  })
}

test "nobody can answer for another exhibitor" {
  play(() => {
    show = show_in_review()
    for_acme = Server.booths.consent(show.question(show.acme))
    expect show.bolt.send(for_acme) fails e and e.message.contains("asked about booth B3")
    for other in [copy show.sam, copy show.fay, signed_in("admin"), joined("mal")] {
      expect other.send(for_acme) fails e and e.kind is :not_found
    }

    expect show.question(show.acme).value.verdict is none
  })
}

test "an edit cancels the consents, and a late one isn't taken for the new drawing" {
  play(() => {
    show = show_in_review()
    show.consent(show.acme)
    late = Server.booths.consent(show.question(show.bolt))
    show.redraw(["A1 #"])
    expect show.bolt.send(late) fails e and e.message.starts_with("You're no longer being asked")
    show.send()
    expect show.bolt.send(late) fails e and e.code == "changed_elsewhere"
    expect show.approve() fails e and e.message.ends_with("consent for B3 and D3.")
  })
}

test "a late consent isn't taken for the next review, even of the same drawing" {
  play(() => {
    show = show_in_review()
    late = Server.booths.consent(show.question(show.acme))
    show.fay.send(Server.approvals.send_back(show.seen(), "Ask them again."))
    show.send()
    expect show.acme.send(late) fails e and e.code == "changed_elsewhere"
    show.consent(show.acme)
  })
}

test "a late consent doesn't replace a newer objection" {
  play(() => {
    show = show_in_review()
    late = Server.booths.consent(show.question(show.acme))
    show.object(show.acme, "No.")
    expect show.acme.send(late) fails e and e.code == "changed_elsewhere"
  })
}

test "a late consent doesn't replace an objection that has been made again" {
  play(() => {
    show = show_in_review()
    show.object(show.acme, "No.")
    late = Server.booths.consent(show.question(show.acme))
    show.consent(show.acme)
    show.object(show.acme, "No, after all.")
    expect show.acme.send(late) fails e and e.code == "changed_elsewhere"
  })
}

test "an exhibitor can't fill the history by objecting over and over" {
  play(() => {
    show = show_in_review()
    for _ in 0..10 { show.object(show.acme, "No.") }
    expect show.object(show.acme, "No.") fails e
      and e.message == "You've answered for booth B3 as often as one review allows."
  })
}

test "the last answer that a review allows can be taken back, and the next review starts afresh" {
  play(() => {
    show = show_in_review()
    for _ in 0..5 {
      show.object(show.acme, "No.")
      show.consent(show.acme)
    }

    show.consent(show.bolt)
    show.object(show.acme, "No, after all.")
    expect show.consent(show.acme) fails e and e.message.ends_with("one review allows.")
    expect show.approve() fails e and e.message.ends_with("consent for B3.")
    show.fay.send(Server.approvals.send_back(show.seen(), "Ask them again."))
    show.send()
    show.consent(show.acme)
  })
}

test "taking an exhibitor's name off their corner needs their consent too" {
  play(() => {
    show = approved_show()
    show.redraw([each("B3 o", "B3 b", "B3 .")])
    show.send()
    expect show.approve() fails e and e.message.ends_with("consent for B3.")
  })
}

test "if an approval races a change of mind or an edit, the plan only has what was consented to" {
  play(() => {
    show = show_in_review()
    for exhibitor in [copy show.acme, copy show.bolt] { show.consent(exhibitor) }
    consented = show.hall().revision
    approval = Server.approvals.approve(show.seen())
    objection = Server.booths.object(show.question(show.acme), "We've changed our minds.")
    saving = Server.revisions.save(show.hall_id, show.changes(["A1 #"]), true)
    simulate(only: [], () => {
      worked = tasks.map_index(3, i => match i {
        0 => show.fay.post_call(approval).status() == 200
        1 => show.acme.post_call(objection).status() == 200
        else => show.sam.post_call(saving).status() == 200
      })

      expect not (worked[0] and worked[1])
      expect (show.hall().plan == consented) == worked[0]
      expect show.hall().plan.at(at("A1")) is some(:aisle)
    })
  })
}

test "an exhibitor sees a hall once it's approved, and a revision only while it asks them" {
  play(() => {
    show = drafted_show()
    opening = Server.booths.open(show.hall_id)
    expect show.acme.send(opening) fails e and e.kind is :not_found
    show.send()
    show.approve()
    show.redraw(["A3 o"])
    expect show.acme.send(opening).proposal is none
    show.send()
    expect show.acme.send(opening).proposal is not none and show.bolt.send(opening).proposal is none
    expect joined("mal").send(Server.booths.list()).is_empty()
  })
}

test "someone who has a booth can't be made the fire officer" {
  play(() => {
    show = approved_show()
    expect signed_in("admin").send(Server.people.set_role(show.acme_id, :fire_officer)) fails e
      and e.message == "They have a booth, so they have to stay an exhibitor."
  })
}

test "a booth in a draft counts too, and so does inviting its exhibitor again" {
  play(() => {
    (show, admin) = (approved_show(), signed_in("admin"))
    admin.send(Server.people.invite("Cove", "cove@example.com", :exhibitor))
    cove = admin.send(Server.people.exhibitors()).first_where(it => it.name == "Cove") else never
    show.redraw(["C3 {cove.id}"])
    show.redraw(["B3 o"])  // So Acme only has a booth in the plan in force.
    for call in [
      Server.people.set_role(cove.id, :sales),
      Server.people.set_role(show.acme_id, :sales),
      Server.people.invite("Cove", "cove@example.com", :fire_officer),
    ] {
      expect admin.send(call) fails e and e.message.starts_with("They have a booth")
    }
  })
}

test "if someone is given a booth and a role at once, they get just one of those" {
  play(() => {
    (show, admin, (_, cove_id)) = (drafted_show(), signed_in("admin"), invited("Cove"))
    assigning = Server.revisions.save(show.hall_id, show.changes(["C3 {cove_id}"]), false)
    promoting = Server.people.set_role(cove_id, :fire_officer)
    simulate(only: [], () => {
      worked = tasks.map_index(2, i => {
        (if i == 0 { show.sam.post_call(assigning) } else { admin.post_call(promoting) }).status()
          == 200
      })

      expect worked[0] != worked[1]
      expect (show.hall().revision.exhibitor_at(at("C3")) == cove_id) == worked[0]
      expect admin.send(Server.people.exhibitors()).any(it => it.id == cove_id) == worked[0]
    })
  })
}

test "a disabled exhibitor can't answer, and keeps their corner" {
  play(() => {
    show = show_in_review()
    show.consent(show.acme)
    consenting = Server.booths.consent(show.question(show.bolt))
    show.sam.send(Server.people.set_disabled(show.bolt_id, true))
    expect show.bolt.send(consenting) fails e and e.kind is :signed_out
    expect show.approve() fails e and e.message.ends_with("consent for D3.")
  })
}

test "each of an exhibitor's corners needs its own consent" {
  play(() => {
    show = drafted_show()
    show.redraw(["D3 a"])
    show.send()
    show.approve()
    show.redraw(["A3 o", "E3 o"])
    show.send()
    [first, second] = show.acme.send(Server.booths.open(show.hall_id)).requests else never
    show.acme.send(Server.booths.consent(Seen.of(first.question)))
    expect show.approve() fails e and e.message.ends_with("consent for D3.")
    show.acme.send(Server.booths.consent(Seen.of(second.question)))
    show.approve()
  })
}

test "a side of an island only closes with one consent, which is for all of it" {
  play(() => {
    show = island_show()
    show.redraw(["F4 o"])
    show.send()
    expect show.asked_of(show.acme) == ["C3–E5"] and show.asked_of(show.bolt).is_empty()
    expect show.approve() fails e and e.message.ends_with("consent for C3–E5.")

    for_one_square = Question { ..show.question(show.acme).value, booth: named(each("C3", "E4")) }
    expect show.acme.send(Server.booths.consent(Seen.of(for_one_square))) fails e
      and e.message.starts_with("You're no longer being asked")
    show.consent(show.acme)
    show.approve()
  })
}

test "booths that leave an island's sides open, and a single square a corner, ask nobody" {
  play(() => {
    show = island_show()
    show.redraw(["F6 o", "G6 o"])
    show.send()
    expect show.asked_of(show.acme).is_empty() and show.asked_of(show.bolt).is_empty()
    show.approve()
  })
}

test "a double that's split and joined again as it was leaves nothing to review" {
  play(() => {
    show = double_show()
    show.redraw(["C3 a", "D3 a"])
    expect show.hall().status is :draft
    show.redraw(["C3–D3 a"])
    expect show.hall().status is :settled
    expect show.send() fails e and e.message == "There are no changes to review."
  })
}

test "disabling an exhibitor ends a review in which they've let their booth be split" {
  play(() => {
    show = double_show()
    show.redraw(["C3 a", "D3 a"])
    show.send()
    show.consent(show.acme)
    show.disable(show.acme_id)
    show.send()
    expect show.approve() fails e and e.message.ends_with("consent for C3–D3.")
  })
}
