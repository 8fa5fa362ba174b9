import tasks
import server/scenarios { kill, start }
import ../share/plan { at, labels }
import ./account { signed_in }
import ./main { play }
import ./people { invited }
import ./show { approved_show, drafted_show, north_show, show_in_review }

with scenarios

test "only sales staff and admins can save a drawing" {
  play(() => {
    show = drafted_show()
    saving = Server.revisions.save(show.hall_id, show.changes(["A1 #"]), false)
    for outsider in [copy show.fay, copy show.acme] {
      expect outsider.send(saving) fails e and e.kind is :forbidden
    }

    signed_in("admin").send(saving)
    expect show.hall().revision.at(at("A1")) is some(:pillar)
  })
}

test "of several people who save at once, all keep their own squares, and one gets a shared one" {
  play(() => {
    show = drafted_show()
    staff = ["ann", "bo", "cy"].map(name => invited(name, :sales).0)
    apart = show.changes(["A1 #", "B1 #", "C1 #"])
    shared = ["E1 #", "E1 E", "E1 o"].flat_map(part => show.changes([part]))
    simulate(only: [], () => {
      for changes in [copy apart, copy shared] {
        replies = tasks.map_index(3, i => {
          staff[i].post_call(Server.revisions.save(show.hall_id, [changes[i]], false))
        })

        revision = show.hall().revision
        for i, change in changes {
          expect (revision.at(change.spot) == some(change.now)) == (replies[i].status() == 200)
        }

        expect replies.count(reply => reply.status() == 200) == if changes == apart { 3 } else { 1 }
      }
    })
  })
}

test "a booth is only assigned to an exhibitor whose account is active" {
  play(() => {
    (show, (_, clerk_id)) = (drafted_show(), invited("clerk", :sales))
    show.sam.send(Server.people.set_disabled(show.bolt_id, true))
    for id in [clerk_id, copy show.bolt_id, "nobody"] {
      expect show.redraw(["C3 {id}"]) fails e
        and e.message == "Booth C3 can only be assigned to an active exhibitor."
    }

    expect show.sam.send(Server.people.exhibitors()).map(it => it.name) == ["Acme"]
  })
}

test "an invitation can't be deleted while its exhibitor has a booth" {
  play(() => {
    show = drafted_show()
    show.sam.send(Server.people.invite("Cove", "cove@example.com", :exhibitor))
    cove = show.sam.send(Server.people.exhibitors()).first_where(it => it.name == "Cove") else never
    show.redraw(["C3 {cove.id}"])
    expect show.sam.send(Server.people.withdraw(cove.id)) fails e
      and e.message.starts_with("They have a booth")
    show.redraw(["C3 o"])
    show.sam.send(Server.people.withdraw(cove.id))
  })
}

test "a drawing outlasts a restart" {
  play(() => {
    show = drafted_show()
    before = show.hall()
    kill()
    start([])
    expect show.hall() == before
      and before.revision.squares.keys() == show.hall().revision.squares.keys()
  })
}

test "a revision is only sent by sales, once, with changes, and if every walk passes" {
  play(() => {
    show = approved_show()
    expect show.send() fails e and e.message == "There are no changes to review."
    show.redraw(["C1 o"])
    expect show.send() fails e and e.message.starts_with("No exit is within 6 squares of C1.")
    show.redraw(["D1 E"])
    for outsider in [copy show.fay, copy show.acme] {
      expect outsider.send(Server.revisions.send(show.seen())) fails e and e.kind is :forbidden
      expect outsider.send(Server.revisions.discard(show.seen())) fails e and e.kind is :forbidden
    }

    show.send()
    expect show.send() fails e and e.message.contains("already been sent")
  })
}

test "a save from a screen that hasn't heard of the review is refused" {
  play(() => {
    show = show_in_review()
    unaware = Server.revisions.save(show.hall_id, show.changes(["A1 #"]), false)
    expect show.sam.send(unaware) fails e and e.message.contains("just been sent for review")
    expect show.hall().is_in_review
  })
}

test "discarding goes back to the plan in force, but not from a screen that's behind" {
  play(() => {
    show = show_in_review()
    earlier = show.seen()
    show.redraw(["A1 #"])
    expect show.sam.send(Server.revisions.discard(earlier)) fails e
      and e.code == "changed_elsewhere"
    show.sam.send(Server.revisions.discard(show.seen()))
    hall = show.hall()
    expect hall.revision == hall.plan and hall.status is :settled and not hall.is_in_review
  })
}

test "a disabled exhibitor can be given back their own booth" {
  play(() => {
    show = approved_show()
    show.sam.send(Server.people.set_disabled(show.bolt_id, true))
    show.redraw(["D3 ."])
    show.redraw(["D3 b"])
    expect show.hall().status is :settled
  })
}

test "a save that would leave part of a booth is refused, whatever the page allows" {
  play(() => {
    show = north_show()
    show.redraw(["C3–E5 a"])
    before = show.hall()
    for changes in [
      show.changes(["D4 ."]),
      show.changes(["E5–F6 o"]),
      show.changes(["C3–E5 b"])[1..].list(),
    ] {
      expect show.save(changes) fails e
        and e.message == "That would leave only part of C3–E5. Nothing was saved."
    }

    kill()
    start([])
    expect show.hall() == before
  })
}

test "of several people who save overlapping booths at once, one gets theirs, whole" {
  play(() => {
    show = north_show()
    staff = ["ann", "bo", "cy"].map(name => invited(name, :sales).0)
    wanted = ["C3–D4", "D4–E5", "B4–G4"]
    saves =
      wanted.map(label => Server.revisions.save(show.hall_id, show.changes(["{label} o"]), false))
    simulate(only: [], () => {
      worked = tasks.map_index(3, i => staff[i].post_call(saves[i]).status() == 200)
      winner = wanted[worked.find(true) else panic("nobody's was saved")]
      expect worked.count(it => it) == 1
      expect show.hall().revision == plan.north(["{winner} o"])
      expect show.sam.send(saves[worked.find(false) else never]) fails e
        and e.message == "Someone else has just changed {winner}. Nothing was saved."
    })
  })
}

test "a disabled exhibitor's booth can be split and joined, and can't be given more squares" {
  play(() => {
    show = north_show()
    show.redraw(["C3–D3 a"])
    show.disable(show.acme_id)
    show.redraw(["C3 a", "D3 a"])
    expect labels(show.hall().revision.booths_of(show.acme_id)) == ["C3", "D3"]
    show.redraw(["C3–D3 a"])
    expect show.redraw(["C3–E3 a"]) fails e
      and e.message == "Booth C3–E3 can only be assigned to an active exhibitor."
  })
}

test "whoever has only a joined booth stays an exhibitor" {
  play(() => {
    show = north_show()
    show.redraw(["C3–D3 a"])
    expect signed_in("admin").send(Server.people.set_role(show.acme_id, :sales)) fails e
      and e.message.starts_with("They have a booth")
  })
}
