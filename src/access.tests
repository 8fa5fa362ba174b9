import calls { Seen }
import server/access_test { Customer }
import server/request_search
import server/scenarios { anonymous }
import server/two_worlds
import ../share/plan { at }
import ./account { joined, signed_in }
import ./halls { new_hall }
import ./main { play }
import ./people { invited }
import ./show { approved_show, show_in_review }
import ./approvals
import ./revisions
import ./booths { Question }

with scenarios

// This fails if a user can see or change what's another's, or use what isn't for their role. It
// finds each export by itself.
test "each route keeps users apart" {
  set_time_limit(5m)
  access_test.run(play, set_up_users, [:shared("/_calls/account/join"), :shared("/_calls/reset/*")])
}

// Each list says what a role may use after `except`, so a route that's added later is refused too.
const not_for_sales = """
  /_calls/approvals/* /_calls/people/* except /_calls/people/list /_calls/people/invite
  /_calls/people/withdraw /_calls/people/set_disabled /_calls/people/exhibitors
  """

const not_for_the_fire_officer = """
  /_calls/halls/* /_calls/people/* /_calls/revisions/* except /_calls/halls/list /_calls/halls/open
  /_calls/people/exhibitors
  """

// This is called for each of two shows, on one server. The show's Acme is the customer, and the
// steps give the test an example of each call that's hard to guess. It can't try sending or
// approving as the other roles, so revisions.tests and approvals.tests do.
fn set_up_users(name: Str) -> Customer {
  (signed_out, admin) = (joined("old-{name}"), signed_in("admin"))
  expect signed_out.post("/_calls/sign_out", "").status() == 204
  show = show_in_review("-{name}")
  show.fay.send(Server.approvals.send_back(show.seen(), "Not yet, {name}."))
  show.sam.send(Server.revisions.discard(show.seen()))
  show.paint("A3", :free_booth)
  show.paint("E3", :free_booth)
  show.send()
  show.object(show.acme, "It's ours, says {name}.")
  Customer {
    people: [copy show.acme],
    staff: [copy admin, copy show.sam, copy show.fay],
    staff_only: [
      "/_calls/approvals/*",
      "/_calls/halls/*",
      "/_calls/history/*",
      "/_calls/people/*",
      "/_calls/plans/*",
      "/_calls/revisions/*",
    ],
    refused: [
      (signed_out, "/_calls/account/me"),
      (copy admin, "/_calls/approvals/*"),
      (copy show.sam, not_for_sales),
      (copy show.fay, not_for_the_fire_officer),
    ],
    leavers: [(copy show.bolt, admin.new_call(Server.people.set_disabled(show.bolt_id, true)))],
  }
}

// The tests below play a scene twice, changing only a secret, and fail if any route then sends an
// outsider something different.

test "only staff can tell what someone's email address is" {
  set_time_limit(5m)
  two_worlds.run(play, worlds => {
    (admin, (bo, _)) = (signed_in("admin"), invited("bo"))
    _ = worlds.secretly_either(
      owner: admin,
      outsiders: [bo, anonymous()],
      () => admin.post_call(Server.people.invite("Ann", "ann@example.com", :exhibitor)),
      () => admin.post_call(Server.people.invite("Ann", "amy@example.com", :exhibitor)),
    )

    expect bo.send(Server.halls.add(new_hall("West"))) fails _
  })
}

test "an exhibitor can't tell how another has answered, or why" {
  set_time_limit(5m)
  two_worlds.run(play, worlds => {
    show = show_in_review()
    asked = show.question(show.acme)
    _ = worlds.secretly_either(
      owner: show.acme,
      outsiders: [copy show.bolt, anonymous()],
      () => show.acme.post_call(Server.booths.consent(asked)),
      () => show.acme.post_call(Server.booths.object(asked, "Our launch is that week.")),
    )

    expect show.bolt.send(Server.booths.consent(asked)) fails _
    show.consent(show.bolt)
  })
}

test "an exhibitor can't tell what's in a draft" {
  set_time_limit(5m)
  two_worlds.run(play, worlds => {
    show = approved_show()
    taking = Server.revisions.save(show.hall_id, [show.change("B3", :pillar)], false)
    _ = worlds.secretly(
      owner: show.sam,
      outsiders: [copy show.acme],
      () => show.sam.post_call(taking),
    )

    guess = Seen.of(Question { hall_id: show.hall_id, round: 0, spot: at("B3"), verdict: none })
    expect show.acme.send(Server.booths.consent(guess)) fails _
    expect show.acme.send(Server.booths.object(guess, "No.")) fails _
  })
}

test "an exhibitor who is asked can't tell that there were earlier drafts, or reviews" {
  set_time_limit(5m)
  two_worlds.run(play, worlds => {
    show = approved_show()
    _ = worlds.secretly(owner: show.sam, outsiders: [copy show.acme], () => {
      show.paint("E3", :free_booth)
      show.send()
      show.sam.post_call(Server.revisions.discard(show.seen()))
    })

    show.paint("A3", :free_booth)
    show.send()
    show.object(show.acme, "No.")
    show.consent(show.acme)
  })
}

test "an exhibitor can't tell who has another booth" {
  set_time_limit(5m)
  two_worlds.run(play, worlds => {
    (show, (_, cove_id)) = (approved_show(), invited("Cove"))
    to_bolt = show.change("C3", :assigned_booth(show.bolt_id))
    to_cove = show.change("C3", :assigned_booth(cove_id))
    _ = worlds.secretly_either(
      owner: show.sam,
      outsiders: [copy show.acme],
      () => show.sam.post_call(Server.revisions.save(show.hall_id, [to_bolt], false)),
      () => show.sam.post_call(Server.revisions.save(show.hall_id, [to_cove], false)),
    )

    show.send()
    show.approve()
    show.paint("A3", :free_booth)
    show.send()
  })
}

// This sends thousands of made-up requests as the set-up's people, and fails if one panics, gets a
// 500 or breaks a rule. Each seed takes many seconds, so it has four and not all 128.
test "no request breaks a rule" {
  set_time_limit(5m)
  request_search.run(play, each(0, 1, 2, 3), set_up_users)
}
