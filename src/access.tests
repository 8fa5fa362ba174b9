import calls { Seen }
import server/access_test { Customer }
import server/request_search
import server/scenarios { anonymous, TestClient }
import server/two_worlds
import ../share/booth { named }
import ./account { address_of, joined, signed_in }
import ./hall { Verdict }
import ./main { play }
import ./people { invited }
import ./roles { Role }
import ./show { approved_show, new_hall, rejoined_show, Show, show_in_review }
import ./approvals
import ./revisions
import ./booths { Question }
import ./sales
import ./halls

with scenarios

// This fails if a user can see or change what's another's, or use what isn't for their role. It
// finds each export by itself.
test "each route keeps users apart" {
  set_time_limit(5m)
  access_test.run(play_with_shows, set_up_users, [
    :shared("/_calls/account/join"), :shared("/_calls/reset/*"),
  ])
}

// Each list says what a role may use after `except`, so a route that's added later is refused too.
const not_for_sales = """
  /_calls/approvals/* /_calls/people/* except /_calls/people/list /_calls/people/invite
  /_calls/people/withdraw /_calls/people/set_disabled /_calls/people/exhibitors
  /_calls/people/reviews_at_stake
  """

const not_for_the_fire_officer = """
  /_calls/halls/* /_calls/people/* /_calls/revisions/* /_calls/sales/* except /_calls/halls/list
  /_calls/halls/open /_calls/halls/rename /_calls/halls/delete /_calls/people/exhibitors
  """

// A decision only works once, so the other roles try it just before the set-up first sends it, and
// only if they have nothing left to do there. So each show is brought to its review beforehand.
fn play_with_shows(scene: fn()) {
  play(() => {
    for name in access_test.names { _ = show_in_review("-{name}") }
    scene()
  })
}

// This is called for each of the two shows. The show's Acme is the customer, and the steps give the
// test an example of each call that's hard to guess. Sid and Flo only try what they mustn't do.
fn set_up_users(name: Str) -> Customer {
  (signed_out, admin) = (joined("old-{name}"), signed_in("admin"))
  expect signed_out.post("/_calls/sign_out", "").status() == 204
  ((sid, _), (flo, _)) = (invited("Sid-{name}", :sales), invited("Flo-{name}", :fire_officer))
  ((_, spare_id), (_, buyer_id)) = (invited("Spare-{name}"), invited("Buyer-{name}"))
  for role in Role.all.reversed() { admin.send(Server.people.set_role(spare_id, role)) }

  show = rejoined_show("-{name}")
  show.consent(show.acme)
  show.object(show.acme, "It's ours, says {name}.")

  south = show.with_hall(new_hall("South {name}", layout: :blocks))
  south.send()
  south.fay.send(Server.approvals.send_back(south.seen(), "Not yet, {name}."))
  south.send()
  south.approve()
  south.sell("B2", buyer_id)
  for what in ["#", "o", "E", spare_id[..], ".", "#"] {
    south.sam.send(Server.revisions.save(south.hall_id, south.changes(["A1 {what}"]), false))
  }

  for holder in [spare_id[..], "o"] { south.redraw(["A1–B1 {holder}"]) }
  south.redraw(["A1 o", "B1 o"])
  south.sam.send(Server.revisions.discard(south.seen()))
  mistake = show.with_hall(new_hall("Mistake {name}"))
  mistake.sam.send(Server.halls.delete(mistake.seen()))
  Customer {
    people: [copy show.acme],
    staff: [copy admin, copy show.sam, copy show.fay, copy sid, copy flo],
    staff_only: [
      "/_calls/approvals/*",
      "/_calls/halls/*",
      "/_calls/history/*",
      "/_calls/people/*",
      "/_calls/plans/*",
      "/_calls/revisions/*",
      "/_calls/sales/*",
    ],
    refused: [
      (signed_out, "/_calls/account/me"),
      (copy admin, "/_calls/approvals/*"),
      (sid, not_for_sales),
      (flo, not_for_the_fire_officer),
    ],
    leavers: [(copy show.bolt, admin.new_call(Server.people.set_disabled(show.bolt_id, true)))],
  }
}

// The tests below play a scene twice, changing only a secret, and fail if any route then sends an
// outsider something different.

// Consents and objects at each of these booths, with every round and earlier answer that it could
// have. They aren't being asked for any of them, so each guess is refused in the same words.
fn guess_answers(show: Show, outsider: TestClient, labels: [Str]) {
  earlier: List<(Int, Verdict?)> = [(0, none), (1, some(:consent)), (1, some(:objection))]
  for label in labels {
    for round in 0..=2 {
      for (answers_given, verdict) in earlier {
        guess = Seen.of(Question {
          hall_id: show.hall_id,
          round,
          booth: named(label),
          answers_given,
          verdict,
        })

        for call in [Server.booths.consent(guess), Server.booths.object(guess, "No.")] {
          expect outsider.send(call) fails e
            and e.message == "You're no longer being asked about booth {label}."
        }
      }
    }
  }
}

// A sale's refusal would tell of a draft, or of who has a booth, if it came before the role's.
fn try_selling(show: Show, outsider: TestClient) {
  for label in ["B3", "C3"] {
    expect outsider.send(show.sale(label, show.bolt_id)) fails e and e.kind is :forbidden
  }
}

test "only staff can tell what someone's email address is" {
  set_time_limit(5m)
  two_worlds.run(play, worlds => {
    (admin, (bo, _)) = (signed_in("admin"), invited("bo"))
    _ = worlds.secretly_either(
      owner: admin,
      outsiders: [bo, anonymous()],
      () => admin.post_call(Server.people.invite("Ann", "ann@example.com", :exhibitor)),
      () => admin.post_call(Server.people.invite("Ann", "amy@example.com", :exhibitor)),
    )

    expect bo.send(Server.halls.add(new_hall("South"))) fails _
    expect bo.send(Server.sales.sell("south", named("A1"), "ann")) fails _
  })
}

test "an exhibitor can't tell how another has answered, or why" {
  set_time_limit(5m)
  two_worlds.run(play, worlds => {
    show = show_in_review()
    asked = show.question(show.acme)
    _ = worlds.secretly_either(
      owner: show.acme,
      outsiders: [copy show.bolt, anonymous()],
      () => show.acme.post_call(Server.booths.consent(asked)),
      () => show.acme.post_call(Server.booths.object(asked, "Our launch is that week.")),
    )

    expect show.bolt.send(Server.booths.consent(asked)) fails _
    guess_answers(show, show.bolt, ["B3", "C3"])
    try_selling(show, show.bolt)
    show.consent(show.bolt)
  })
}

test "an exhibitor can't tell what's in a draft" {
  set_time_limit(5m)
  two_worlds.run(play, worlds => {
    // Acme answers in another hall, which gives the test working calls to vary.
    show = approved_show()
    south = show.with_drafted_hall("South")
    south.send()
    south.approve()
    south.redraw(["A3 o"])
    south.send()
    south.object(south.acme, "No.")
    south.consent(south.acme)

    taking = Server.revisions.save(show.hall_id, show.changes(["B3 #"]), false)
    _ = worlds.secretly(
      owner: show.sam,
      outsiders: [copy show.acme],
      () => show.sam.post_call(taking),
    )

    guess_answers(show, show.acme, ["B3", "C3", "D3"])
    try_selling(show, show.acme)
  })
}

test "an exhibitor who is asked can't tell that there were earlier drafts, or reviews" {
  set_time_limit(5m)
  two_worlds.run(play, worlds => {
    show = approved_show()
    _ = worlds.secretly(owner: show.sam, outsiders: [copy show.acme], () => {
      show.redraw(["E3 o"])
      show.send()
      show.sam.post_call(Server.revisions.discard(show.seen()))
    })

    show.redraw(["A3 o"])
    show.send()
    show.object(show.acme, "No.")
    show.consent(show.acme)
    try_selling(show, show.acme)
  })
}

test "an exhibitor can't tell who has another booth" {
  set_time_limit(5m)
  two_worlds.run(play, worlds => {
    (show, (_, cove_id)) = (approved_show(), invited("Cove"))
    to_bolt = show.changes(["C3 b", "D5–E5 b"])
    to_cove = show.changes(["C3 {cove_id}", "D5–E5 {cove_id}"])
    _ = worlds.secretly_either(
      owner: show.sam,
      outsiders: [copy show.acme],
      () => show.sam.post_call(Server.revisions.save(show.hall_id, to_bolt, false)),
      () => show.sam.post_call(Server.revisions.save(show.hall_id, to_cove, false)),
    )

    show.send()
    show.approve()
    show.redraw(["A3 o"])
    show.send()
    try_selling(show, show.acme)
  })
}

test "an exhibitor can't tell who has bought a booth" {
  set_time_limit(5m)
  two_worlds.run(play, worlds => {
    (show, (_, cove_id)) = (approved_show(), invited("Cove"))
    show.redraw(["A3 o"])
    show.send()
    _ = worlds.secretly_either(
      owner: show.sam,
      outsiders: [copy show.acme],
      () => show.sam.post_call(show.sale("C3", show.bolt_id)),
      () => show.sam.post_call(show.sale("C3", cove_id)),
    )

    show.consent(show.acme)
  })
}

// The search replays parts of this as other people, in other orders and with other values. So it
// goes through every step, and ends with a review that's one consent short.
fn set_up_search(name: Str) -> Customer {
  (signed_out, admin) = (joined("old-{name}"), signed_in("admin"))
  expect signed_out.post("/_calls/sign_out", "").status() == 204
  show = approved_show("-{name}")
  for guest in ["Cove-{name}", "Dune-{name}"] {
    admin.send(Server.people.invite(guest, address_of(guest), :exhibitor))
  }

  cove =
    admin.send(Server.people.exhibitors()).first_where(it => it.name == "Cove-{name}") else never
  admin.send(Server.people.withdraw(cove.id))
  show.fay.send(Server.approvals.lower_limit(show.hall_id, 5))
  mistake = show.with_hall(new_hall("South {name}"))
  show.sam.send(Server.halls.delete(mistake.seen()))

  // Acme gives up their corner, and then has it back.
  show.redraw(["A3 o"])
  show.send()
  show.consent(show.acme)
  show.approve()
  show.redraw(["A3 ."])
  show.send()
  show.fay.send(Server.approvals.send_back(show.seen(), "Not yet, {name}."))
  show.send()
  show.approve()
  show.redraw(["A1 #"])
  show.redraw(["B3–C3 a"])
  show.sam.send(Server.revisions.discard(show.seen()))

  for part in ["A3 o", "E3 o"] { show.redraw([part]) }
  show.send()
  show.consent(show.bolt)
  show.sell("C3", show.bolt_id)
  show.object(show.acme, "It's ours, says {name}.")
  Customer {
    people: [copy show.acme, copy show.bolt],
    staff: [admin, copy show.sam, copy show.fay],
  }
}

// This sends thousands of made-up requests as the set-up's people, and fails if one panics, gets a
// 500 or breaks a rule. Each seed takes many seconds, so it has four and not all 128.
test "no request breaks a rule" {
  set_time_limit(5m)
  request_search.run(play, each(0, 1, 2, 3), set_up_search)
}
