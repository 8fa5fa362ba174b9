import tasks
import server/scenarios { kill, start }
import ../share/plan { at, labels, Square }
import ./account { signed_in }
import ./main { play }
import ./people { invited }
import ./show { approved_show, drafted_show, north_show, show_in_review }

with scenarios

test "only sales staff and admins can save a drawing" {
  play(() => {
    show = drafted_show()
    saving = Server.revisions.save(show.hall_id, [show.change("A1", :pillar)], false)
    for outsider in [copy show.fay, copy show.acme] {
      expect outsider.send(saving) fails e and e.kind is :forbidden
    }

    signed_in("admin").send(saving)
    expect show.hall().revision.at(at("A1")) is some(:pillar)
  })
}

test "of several people who save at once, all keep their own squares, and one gets a shared one" {
  play(() => {
    show = drafted_show()
    staff = ["ann", "bo", "cy"].map(name => invited(name, :sales).0)
    wanted: List<Square> = [:pillar, :exit, :free_booth]
    apart = ["A1", "B1", "C1"].map(label => show.change(label, :pillar))
    shared = wanted.map(square => show.change("E1", square))
    simulate(only: [], () => {
      for changes in [copy apart, copy shared] {
        replies = tasks.map_index(3, i => {
          staff[i].post_call(Server.revisions.save(show.hall_id, [changes[i]], false))
        })

        revision = show.hall().revision
        for i, change in changes {
          expect (revision.at(change.spot) == some(change.now)) == (replies[i].status() == 200)
        }

        expect replies.count(reply => reply.status() == 200) == if changes == apart { 3 } else { 1 }
      }
    })
  })
}

test "a booth is only assigned to an exhibitor whose account is active" {
  play(() => {
    (show, (_, clerk_id)) = (drafted_show(), invited("clerk", :sales))
    show.sam.send(Server.people.set_disabled(show.bolt_id, true))
    for id in [clerk_id, copy show.bolt_id, "nobody"] {
      expect show.paint("C3", :assigned_booth(id)) fails e
        and e.message == "Booth C3 can only be assigned to an active exhibitor."
    }

    expect show.sam.send(Server.people.exhibitors()).map(it => it.name) == ["Acme"]
  })
}

test "an invitation can't be deleted while its exhibitor has a booth" {
  play(() => {
    show = drafted_show()
    show.sam.send(Server.people.invite("Cove", "cove@example.com", :exhibitor))
    cove = show.sam.send(Server.people.exhibitors()).first_where(it => it.name == "Cove") else never
    show.paint("C3", :assigned_booth(cove.id))
    expect show.sam.send(Server.people.withdraw(cove.id)) fails e
      and e.message.starts_with("They have a booth")
    show.paint("C3", :free_booth)
    show.sam.send(Server.people.withdraw(cove.id))
  })
}

test "a drawing outlasts a restart" {
  play(() => {
    show = drafted_show()
    before = show.hall()
    kill()
    start([])
    expect show.hall() == before
      and before.revision.squares.keys() == show.hall().revision.squares.keys()
  })
}

test "a revision is only sent by sales, once, with changes, and if every walk passes" {
  play(() => {
    show = approved_show()
    expect show.send() fails e and e.message == "There are no changes to review."
    show.paint("C1", :free_booth)
    expect show.send() fails e and e.message.starts_with("No exit is within 6 squares of C1.")
    show.paint("D1", :exit)
    for outsider in [copy show.fay, copy show.acme] {
      expect outsider.send(Server.revisions.send(show.seen())) fails e and e.kind is :forbidden
      expect outsider.send(Server.revisions.discard(show.seen())) fails e and e.kind is :forbidden
    }

    show.send()
    expect show.send() fails e and e.message.contains("already been sent")
  })
}

test "a save from a screen that hasn't heard of the review is refused" {
  play(() => {
    show = show_in_review()
    unaware = Server.revisions.save(show.hall_id, [show.change("A1", :pillar)], false)
    expect show.sam.send(unaware) fails e and e.message.contains("just been sent for review")
    expect show.hall().is_in_review
  })
}

test "discarding goes back to the approved plan, but not from a screen that's behind" {
  play(() => {
    show = show_in_review()
    earlier = show.seen()
    show.paint("A1", :pillar)
    expect show.sam.send(Server.revisions.discard(earlier)) fails e
      and e.code == "changed_elsewhere"
    show.sam.send(Server.revisions.discard(show.seen()))
    hall = show.hall()
    expect hall.revision == hall.plan and hall.status is :settled and not hall.is_in_review
  })
}

test "a disabled exhibitor can be given back their own booth" {
  play(() => {
    show = approved_show()
    show.sam.send(Server.people.set_disabled(show.bolt_id, true))
    show.paint("D3", :aisle)
    show.paint("D3", :assigned_booth(show.bolt_id))
    expect show.hall().status is :settled
  })
}

test "a save that would leave part of a booth is refused, whatever the page allows" {
  play(() => {
    show = north_show()
    show.place("C3–E5", show.acme_id)
    before = show.hall()
    for changes in [
      [show.change("D4", :aisle)].list(),
      show.placing("E5–F6"),
      show.placing("C3–E5", show.bolt_id)[1..].list(),
    ] {
      expect show.save(changes) fails e
        and e.message == "That would leave only part of C3–E5. Nothing was saved."
    }

    kill()
    start([])
    expect show.hall() == before
  })
}

test "of several people who save overlapping booths at once, one gets theirs, whole" {
  play(() => {
    show = north_show()
    staff = ["ann", "bo", "cy"].map(name => invited(name, :sales).0)
    wanted = ["C3–D4", "D4–E5", "B4–G4"]
    saves = wanted.map(label => Server.revisions.save(show.hall_id, show.placing(label), false))
    simulate(only: [], () => {
      worked = tasks.map_index(3, i => staff[i].post_call(saves[i]).status() == 200)
      winner = wanted[worked.find(true) else panic("nobody's was saved")]
      expect worked.count(it => it) == 1
      expect show.hall().revision == plan.north(["{winner} o"])
      expect show.sam.send(saves[worked.find(false) else never]) fails e
        and e.message == "Someone else has just changed {winner}. Nothing was saved."
    })
  })
}

test "a disabled exhibitor's booth can be split and joined, and can't be given more squares" {
  play(() => {
    show = north_show()
    show.place("C3–D3", show.acme_id)
    show.disable(show.acme_id)
    show.split("C3–D3")
    expect labels(show.hall().revision.booths_of(show.acme_id)) == ["C3", "D3"]
    show.place("C3–D3", show.acme_id)
    expect show.place("C3–E3", show.acme_id) fails e
      and e.message == "Booth C3–E3 can only be assigned to an active exhibitor."
  })
}

test "whoever has only a joined booth stays an exhibitor" {
  play(() => {
    show = north_show()
    show.place("C3–D3", show.acme_id)
    expect signed_in("admin").send(Server.people.set_role(show.acme_id, :sales)) fails e
      and e.message.starts_with("They have a booth")
  })
}
