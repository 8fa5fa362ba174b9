// Scenes in which sales staff sell a booth by calls to the server.
import tasks
import server/scenarios { becomes_true, wait }
import ../share/booth { named }
import ../share/drawing
import ../share/plan { at, labels, someone_else }
import ./account { signed_in }
import ./entry { Event }
import ./mail_helpers { after_mail, mail_to }
import ./main { play }
import ./people { invited }
import ./show { north_for_sale, Show }
import ./approvals
import ./booths
import ./plans
import ./revisions

with scenarios

fn holder_on_plan(show: Show, number: Int, label: Str) -> Text? {
  shown = show.fay.send(Server.plans.open(show.hall_id, number)) else panic("it has no plan")
  expect shown.plan.has(named(label))
  shown.plan.exhibitor_of(named(label))
}

test "a sold booth is the buyer's at once, and the approved plan stays as it was" {
  play(() => {
    (show, since) = (north_for_sale(), after_mail())
    expect show.bolt.send(Server.booths.open(show.hall_id)) fails _
    each(copy show.sam, signed_in("admin")).send(show.sale("G2–H3", show.bolt_id))

    expect mail_to("Bolt", since) == ["In North, G2–H3 has been sold to you."]
    expect mail_to("Acme", since).is_empty()
    expect labels(show.bolt.send(Server.booths.open(show.hall_id)).booths) == ["G2–H3"]
    expect show.acme.send(Server.booths.open(show.hall_id)).plan.exhibitor_of(named("G2–H3"))
      == someone_else
    expect show.sales().map(it => it.1) == [Event.sold(named("G2–H3"), "Bolt")]
    expect (show.hall().approvals, show.hall().status) == (1, :settled)
    expect holder_on_plan(show, 1, "G2–H3") is none
  })
}

test "a sale shows in a draft, isn't one of its changes, and outlasts it" {
  play(() => {
    show = north_for_sale()
    show.redraw(["E8 #"])
    seen_before = show.seen()
    show.sell("A7", show.bolt_id)
    hall = show.hall()
    expect hall.revision.exhibitor_of(named("A7")) == show.bolt_id
    expect drawing.differences(hall.plan, hall.revision).map(it => it.spot) == [at("E8")]

    if each(true, false) {
      show.sam.send(Server.revisions.discard(seen_before))
    } else {
      show.sam.send(Server.revisions.send(seen_before))
      show.approve()
    }

    expect show.hall().status is :settled
    expect show.hall().plan.exhibitor_of(named("A7")) == show.bolt_id
  })
}

test "a review goes on through a sale, and the fire officer's screen is still good" {
  play(() => {
    show = north_for_sale()
    show.redraw(["B3 o", "D3 o"])
    show.send()
    (asked, has_consented) = (show.question(show.acme), each(true, false))
    if has_consented { show.acme.send(Server.booths.consent(asked)) }
    (before, seen_before, since) = (show.hall(), show.seen(), after_mail())

    show.sell("G2–H3", show.bolt_id)
    expect (show.hall().status, show.hall().replies) == (before.status, before.replies)
    if not has_consented { show.acme.send(Server.booths.consent(asked)) }
    show.fay.send(Server.approvals.approve(seen_before))
    expect holder_on_plan(show, 2, "G2–H3") == show.bolt_id
    expect mail_to("Bolt", since).size == 1 and mail_to("Acme", since).is_empty()
  })
}

test "of two sales of one booth at the same moment, one is made" {
  play(() => {
    (show, (sid, _), since) = (north_for_sale(), invited("Sid", :sales), after_mail())
    simulate(only: [], () => {
      [to_acme, to_bolt] = tasks.map_index(2, i => match i {
        0 => show.sam.post_call(show.sale("A7", show.acme_id))
        else => sid.post_call(show.sale("A7", show.bolt_id))
      }) else never

      (seller, buyer, other, refusal) = if to_acme.status() == 200 {
        ("Sam", "Acme", "Bolt", to_bolt)
      } else {
        ("Sid", "Bolt", "Acme", to_acme)
      }

      expect refusal.contains("A7 is no longer free.")
      expect show.sales() == [(Text(seller), Event.sold(named("A7"), buyer))]
      expect show.hall().names.get(show.hall().plan.exhibitor_of(named("A7")) else "") == buyer
      expect mail_to(buyer, since).size == 1 and mail_to(other, since).is_empty()
    })
  })
}

test "a sale that's refused says why, changes nothing and mails nobody" {
  play(() => {
    (show, (_, cove_id), (_, sid_id)) = (north_for_sale(), invited("Cove"), invited("Sid", :sales))
    show.disable(cove_id)
    show.redraw(["E5 o"])
    (before, since) = (show.hall(), after_mail())
    for (label, buyer, reason) in [
      ("C3", copy show.bolt_id, "C3 is no longer free."),
      ("G2", copy show.bolt_id, "The plan in force has no booth G2."),
      ("E5", copy show.bolt_id, "The plan in force has no booth E5."),
      ("A7", cove_id, "A7 can only be sold to an active exhibitor."),
      ("A7", sid_id, "A7 can only be sold to an active exhibitor."),
      ("A7", Text("nobody"), "A7 can only be sold to an active exhibitor."),
    ] {
      expect show.sell(label, buyer) fails e and e.message.starts_with(reason)
    }

    for outsider in [copy show.fay, copy show.acme, copy show.bolt] {
      expect outsider.send(show.sale("A7", show.bolt_id)) fails e
        and e.message == "Only sales staff and admins can sell a booth."
    }

    expect show.hall() == before and show.sales().is_empty()
    for name in ["Acme", "Bolt", "Cove", "Sid"] { expect mail_to(name, since).is_empty() }
  })
}

test "a booth that a draft has changed is only sold once that's discarded" {
  play(() => {
    show = north_for_sale()
    show.redraw([each("A7 .", "A7–B7 o", "A7 a")])
    expect show.sell("A7", show.bolt_id) fails e
      and e.message.starts_with("The revision has changed A7")
    show.sam.send(Server.revisions.discard(show.seen()))
    show.sell("A7", show.bolt_id)
    expect show.hall().plan.exhibitor_of(named("A7")) == show.bolt_id
  })
}

test "a sold corner is promised, so taking it back needs a revision and the buyer's consent" {
  play(() => {
    show = north_for_sale()
    stale = show.changes(["A7 ."])
    show.sell("A7", show.bolt_id)
    expect show.save(stale) fails e and e.message.starts_with("Someone else has just changed A7")
    show.redraw(["A7 o"])
    show.send()
    expect show.approve() fails e and e.message.ends_with("consent for A7.")
    show.consent(show.bolt)
    show.approve()
    show.sell("A7", show.acme_id)
  })
}

test "if a sale races the sending of a revision that closes the corner in, no buyer goes unasked" {
  play(() => {
    (show, (sid, _)) = (north_for_sale(), invited("Sid", :sales))
    show.redraw(["B7 o"])
    sending = Server.revisions.send(show.seen())
    simulate(only: [], () => {
      [is_sold, is_sent] = tasks.map_index(2, i => match i {
        0 => sid.post_call(show.sale("A7", show.bolt_id)).status() == 200
        else => show.sam.post_call(sending).status() == 200
      }) else never

      expect is_sent and show.hall().status == if is_sold { :awaiting } else { :ready }
      expect show.hall().plan.has_free(named("A7")) == not is_sold
    })
  })
}

test "a booth is sold once and its buyer is mailed, even if the server crashes or the relay fails" {
  set_time_limit(5m)
  play(() => {
    (show, since) = (north_for_sale(), after_mail())
    (same_call, sale) =
      (show.sam.with_header("idempotency-key", "k1"), show.sale("A7", show.bolt_id))
    simulate(() => {
      _ = same_call.post_call(sale)
      wait(5s)
    })

    same_call.send(sale)
    expect show.sales().size == 1
    expect becomes_true(30m, () => not since.outgoing_calls("MAIL bolt@example.com").is_empty())
  })
}
