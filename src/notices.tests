import server/scenarios { becomes_true, last_as_reply, wait }
import ../share/booth { named }
import ./mail_helpers { after_mail, mail_to }
import ./main { play }
import ./show { approved_north, approved_show, double_show, north_show }
import ./revisions

with scenarios

test "only the exhibitor who would lose a corner is mailed, each time that they're asked" {
  play(() => {
    (show, since) = (approved_show(), after_mail())
    show.redraw(["A3 o"])
    expect mail_to("Acme", since).is_empty()
    show.send()
    asking = "A revision of East would take your corner at B3."
    expect mail_to("Acme", since) == [asking]
    expect last_as_reply(since.outgoing_calls("MAIL acme@example.com"))
      .contains("https://app.example/booths/{show.hall_id}")

    show.redraw(["A1 #"])
    show.send()
    expect mail_to("Acme", since) == [asking, asking] and mail_to("Bolt", since).is_empty()
  })
}

test "exhibitors hear when an approval gives them a booth or takes one away" {
  play(() => {
    (show, since) = (approved_show(), after_mail())
    show.redraw(["D3 a"])
    show.send()
    show.consent(show.bolt)
    show.approve()
    expect mail_to("Acme", since) == ["In East, you now have B3 and D3."]
    expect mail_to("Bolt", since).last() == "You no longer have a booth in East."
  })
}

test "no mail asks about a drawing that has been edited since" {
  var asking = hall.hall_in_review()
  notice = Notice { hall_id: "lobby", exhibitor: "a", topic: :asked(asking.version) }
  expect words(notice, asking, "https://app.example") is not none
  asking.discard_revision()
  expect words(notice, asking, "https://app.example") is none
}

test "a sale doesn't stop a request that's still to be mailed, and is only told of while it stands" {
  var north = hall.hall_for_sale(["B3 o", "D3 o"])
  north.send_for_review()
  request = Notice { hall_id: "north", exhibitor: "a", topic: :asked(north.version) }
  sale = Notice { hall_id: "north", exhibitor: "b", topic: :sold(named("A7")) }
  expect words(sale, north, "https://app.example") is none
  north.sell(named("A7"), "b")
  for notice in [request, sale] {
    expect words(notice, north, "https://app.example") is not none
  }
}

test "an exhibitor is mailed even if the server crashes or the relay fails as they're asked" {
  set_time_limit(5m)
  play(() => {
    (show, since) = (approved_show(), after_mail())
    show.redraw(["A3 o"])
    (same_call, sending) =
      (show.sam.with_header("idempotency-key", "k1"), Server.revisions.send(show.seen()))
    simulate(() => {
      _ = same_call.post_call(sending)
      wait(5s)
    })

    same_call.send(sending)
    expect becomes_true(30m, () => not since.outgoing_calls("MAIL acme@example.com").is_empty())
  })
}

test "mail gives a joined booth once, by its full name, and says if it would only be changed" {
  play(() => {
    show = north_show()
    since = after_mail()
    show.redraw(["C3–E5 a", "G6 a"])
    show.send()
    show.approve()
    expect mail_to("Acme", since) == ["In North, you now have C3–E5 and G6."]

    show.redraw(["F4 o"])
    show.send()
    expect mail_to("Acme", since).last() == "A revision of North would change your corner at C3–E5."
    show.redraw(["G6 o"])
    show.send()
    expect mail_to("Acme", since).last()
      == "A revision of North would take your corner at G6, and change your corner at C3–E5."
  })
}

test "an approval that only splits a booth mails its exhibitor" {
  play(() => {
    show = double_show()
    show.redraw(["C3 a", "D3 a"])
    show.send()
    show.consent(show.acme)
    since = after_mail()
    show.approve()
    expect mail_to("Acme", since) == ["In North, you now have C3 and D3."]
  })
}

test "of seven corners the mail names five, and a refusal names all six that are left" {
  play(() => {
    show = approved_north(["B2 a", "D2 a", "F2 a", "B4 a", "D4 a", "F4 a", "B6 a"])
    since = after_mail()
    show.redraw(["B2 o", "D2 o", "F2 o", "B4 o", "D4 o", "F4 o", "B6 o"])
    show.send()
    expect mail_to("Acme", since)
      == ["A revision of North would take your corner at B2, D2, F2, B4, D4 and 2 more."]
    expect show.question(show.acme).value.booth == named("B2")
    show.consent(show.acme)
    expect show.approve() fails e
      and e.message
        == "This can't be approved without the exhibitor's consent for D2, F2, B4, D4, F4 and B6."
  })
}
