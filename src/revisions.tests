import tasks
import server/scenarios { kill, start }
import ../share/plan { at, Square }
import ./account { signed_in }
import ./main { play }
import ./people { invited }
import ./show { drafted_show }

with scenarios

test "only sales staff and admins can save a drawing" {
  play(() => {
    show = drafted_show()
    saving = Server.revisions.save(show.hall_id, [show.change("A1", :pillar)], false)
    for outsider in [copy show.fay, copy show.acme] {
      expect outsider.send(saving) fails e and e.kind is :forbidden
    }

    signed_in("admin").send(saving)
    expect show.hall().revision.at(at("A1")) is some(:pillar)
  })
}

test "of several people who save at once, all keep their own squares, and one gets a shared one" {
  play(() => {
    show = drafted_show()
    staff = ["ann", "bo", "cy"].map(name => invited(name, :sales).0)
    wanted: List<Square> = [:pillar, :exit, :free_booth]
    apart = ["A1", "B1", "C1"].map(label => show.change(label, :pillar))
    shared = wanted.map(square => show.change("E1", square))
    simulate(only: [], () => {
      for changes in [copy apart, copy shared] {
        replies = tasks.map_index(3, i => {
          staff[i].post_call(Server.revisions.save(show.hall_id, [changes[i]], false))
        })

        revision = show.hall().revision
        for i, change in changes {
          expect (revision.at(change.spot) == some(change.now)) == (replies[i].status() == 200)
        }

        expect replies.count(reply => reply.status() == 200) == if changes == apart { 3 } else { 1 }
      }
    })
  })
}

test "a booth is only assigned to an exhibitor whose account is active" {
  play(() => {
    (show, (_, clerk_id)) = (drafted_show(), invited("clerk", :sales))
    show.sam.send(Server.people.set_disabled(show.bolt_id, true))
    for id in [clerk_id, copy show.bolt_id, "nobody"] {
      expect show.paint("C3", :assigned_booth(id)) fails e
        and e.message == "Booth C3 can only be assigned to an active exhibitor."
    }

    expect show.sam.send(Server.people.exhibitors()).map(it => it.name) == ["Acme"]
  })
}

test "an invitation can't be deleted while its exhibitor has a booth" {
  play(() => {
    show = drafted_show()
    show.sam.send(Server.people.invite("Cove", "cove@example.com", :exhibitor))
    cove = show.sam.send(Server.people.exhibitors()).first_where(it => it.name == "Cove") else never
    show.paint("C3", :assigned_booth(cove.id))
    expect show.sam.send(Server.people.withdraw(cove.id)) fails e
      and e.message.starts_with("They have a booth")
    show.paint("C3", :free_booth)
    show.sam.send(Server.people.withdraw(cove.id))
  })
}

test "a drawing outlasts a restart" {
  play(() => {
    show = drafted_show()
    before = show.hall()
    kill()
    start([])
    expect show.hall() == before
      and before.revision.squares.keys() == show.hall().revision.squares.keys()
  })
}
