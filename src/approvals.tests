import server/scenarios
import ../share/plan { at }
import ./account { signed_in }
import ./main { play }
import ./show { north_show, approved_show, drafted_show, show_in_review }

with scenarios

test "only the fire officer decides, and not even an admin" {
  play(() => {
    show = drafted_show()
    show.send()
    for outsider in [copy show.sam, copy show.acme, signed_in("admin")] {
      for decision in [
        Server.approvals.approve(show.seen()),
        Server.approvals.send_back(show.seen(), "No."),
        Server.approvals.lower_limit(show.hall_id, 5),
      ] {
        expect outsider.send(decision) fails e and e.message == "Only the fire officer can do that."
      }
    }

    show.approve()
    expect show.hall().plan.booths().size == 3 and show.hall().approvals == 1
  })
}

test "a draft isn't approved, and nor is a revision that lacks a consent" {
  play(() => {
    show = show_in_review()
    expect show.approve() fails e and e.message.ends_with("consent for B3 and D3.")
    show.fay.send(Server.approvals.send_back(show.seen(), "Too tight."))
    expect show.approve() fails e and e.message == "This revision isn't in review."
  })
}

test "the fire officer can't approve a drawing that was swapped after they looked" {
  play(() => {
    show = drafted_show()
    show.send()
    looked_at = show.seen()
    show.redraw(["A1 o"])
    show.send()
    expect show.fay.send(Server.approvals.approve(looked_at)) fails e
      and e.code == "changed_elsewhere"
  })
}

test "the fire officer can't wave a failure through, or raise the limit to pass it" {
  play(() => {
    show = approved_show()
    show.redraw(["A1 o"])
    show.send()
    show.fay.send(Server.approvals.lower_limit(show.hall_id, 5))
    expect show.hall().status is :failing
    expect show.approve() fails e and e.message.ends_with("That can't be overridden.")
    expect show.fay.send(Server.approvals.lower_limit(show.hall_id, 6)) fails e
      and e.message.ends_with("can only be lowered.")
  })
}

test "a revision is approved once, even if the server crashes or its disk fails" {
  play(() => {
    show = drafted_show()
    show.send()
    (same_call, approval) =
      (show.fay.with_header("idempotency-key", "k1"), Server.approvals.approve(show.seen()))
    _ = simulate(() => same_call.post_call(approval))
    same_call.send(approval)
    expect show.hall().approvals == 1 and show.hall().plan.exhibitor_at(at("B3")) == show.acme_id
  })
}

test "a joined booth fails by its worst-placed square, and is named once" {
  play(() => {
    show = north_show()
    show.redraw(["B1 #", "C2 #", "D2 #", "E2 #"])
    show.redraw(["C1–F1 o"])
    expect show.hall().status is :draft
    show.fay.send(Server.approvals.lower_limit(show.hall_id, 11))
    expect show.hall().status is :failing
    expect show.send() fails e
      and e.message == "No exit is within 11 squares of C1–F1. That can't be overridden."
  })
}
