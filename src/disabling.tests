// Scenes in which staff disable an exhibitor during a review.
import calls { Seen }
import tasks
import test_tabs { BrowserTab, css }
import server/scenarios { becomes_true, TestClient, wait }
import ../share/booth { named }
import ./account { signed_in }
import ./approvals
import ./booths
import ./halls
import ./history
import ./main { disable_as_of_old, play }
import ./show { Show, show_without_hall }
import ./people

with scenarios

fn squeeze_with_consents() -> Show {
  west = show_without_hall().with_squeeze()
  for exhibitor in [copy west.acme, copy west.bolt] { west.consent(exhibitor) }
  west
}

test "a corner isn't taken from an exhibitor who was locked out after consenting" {
  play(() => {
    west = squeeze_with_consents()
    west.disable(west.acme_id)
    expect west.approve() fails e and e.message == "This revision isn't in review."
  })
}

// Opens the list of people, and presses Disable for Acme.
fn begin_disabling_acme(staff: TestClient) -> BrowserTab {
  tab = staff.open_tab("/people")
  press_disable(tab)
  tab
}

fn press_disable(tab: BrowserTab) {
  tab.click("Change acme@example.com")
  tab.click("Disable")
}

fn is_acme_disabled(show: Show) -> Bool {
  show.sam.send(Server.people.list()).any(it => it.name == "Acme" and it.is_disabled)
}

test "the review ends as a draft with the same drawing, and the history says why" with test_tabs {
  play(() => {
    west = squeeze_with_consents()
    (squeeze, looked_at) = (west.hall().revision, west.seen())
    tab = begin_disabling_acme(west.sam)
    expect tab.has_text(css("dialog[open]"), "a corner in West, so the review there will end.")
    tab.click("Cancel")
    expect west.hall().status is :ready and not is_acme_disabled(west)
    press_disable(tab)
    tab.click("Disable and end 1 review")
    expect is_acme_disabled(west)

    hall = west.hall()
    expect hall.status is :draft and hall.revision == squeeze and hall.replies.is_empty()
    expect west.bolt.send(Server.booths.open(west.hall_id)).requests.is_empty()
    expect west.staff_page(west.fay, "/history").texts(css(".history li p"))[0]
      == "Sam disabled Acme, who had consented, which ended the review"
    expect west.fay.send(Server.approvals.approve(looked_at)) fails e
      and e.code == "changed_elsewhere"
  })
}

test "enabling them brings nothing back, so both have to consent again" {
  play(() => {
    west = squeeze_with_consents()
    west.disable(west.acme_id)
    west.enable(west.acme_id)
    expect west.hall().status is :draft
    west.send()
    expect west.approve() fails e and e.message.ends_with("consent for C3 and E5.")
    west.consent(west.bolt)
    expect west.approve() fails e and e.message.ends_with("consent for C3.")
    west.consent(signed_in("Acme"))
    west.approve()
  })
}

test "a review goes on if they had taken their consent back" with test_tabs {
  play(() => {
    west = squeeze_with_consents()
    west.object(west.acme, "No, after all.")
    before = west.hall()
    expect begin_disabling_acme(west.sam).count(css("dialog[open]")) == 0 and is_acme_disabled(west)
    expect west.hall() == before and before.replies.size == 2 and before.status is :objected
    expect west.approve() fails e and e.message.ends_with("consent for C3.")
  })
}

test "a consent for one corner ends the review, even if they object for another" {
  play(() => {
    west = show_without_hall().with_west()
    west.redraw(["C5 a"])
    west.send()
    west.approve()
    west.redraw(["C3 .", "C5 ."])
    west.send()
    [first, second] = west.acme.send(Server.booths.open(west.hall_id)).requests else never
    west.acme.send(Server.booths.object(Seen.of(first.question), "No."))
    west.acme.send(Server.booths.consent(Seen.of(second.question)))
    west.disable(west.acme_id)
    expect west.hall().status is :draft
  })
}

test "each review that has their consent ends, and one that they haven't answered goes on"
    with test_tabs {
  play(() => {
    west = squeeze_with_consents()
    (pier, south) = (west.with_squeeze("Pier"), west.with_squeeze("South"))
    pier.consent(west.acme)
    south.consent(west.bolt)
    tab = begin_disabling_acme(signed_in("admin"))
    expect tab.has_text(css("dialog[open]"), "a corner in West and Pier, so")
    tab.click("Disable and end 2 reviews")
    expect [west.hall().status, pier.hall().status, south.hall().status]
      == [:draft, :draft, :awaiting]
    expect south.hall().replies.keys() == [named("E5")]
    for (show, count) in [(west, 1), (pier, 1), (south, 0)] {
      lines = show.fay.send(Server.history.of_hall(show.hall_id, none)).lines
      expect lines.count(it => it.by == "Admin" and it.event == :ended_by_disabling("Acme"))
        == count
    }
  })
}

test "disabling is stopped once if they consent elsewhere while the warning is open"
    with test_tabs {
  play(() => {
    west = squeeze_with_consents()
    pier = west.with_squeeze("Pier")
    tab = begin_disabling_acme(west.sam)
    pier.consent(west.acme)
    wait(2s)
    tab.click("Disable and end 1 review")
    expect tab.has_text(css("body"), "They've just consented in Pier")
    expect west.hall().status is :ready and not is_acme_disabled(west)
    press_disable(tab)
    tab.click("Disable and end 2 reviews")
    expect west.hall().status is :draft and pier.hall().status is :draft
  })
}

test "if disabling races a consent and an approval, no consent outlasts it" {
  play(() => {
    west = show_without_hall().with_squeeze()
    west.consent(west.bolt)
    consenting = Server.booths.consent(west.question(west.acme))
    approval = Server.approvals.approve(west.seen())
    disabling = Server.people.set_disabled(west.acme_id, true, [west.hall_id])
    simulate(only: [], () => {
      [has_consented, is_approved, is_disabled] = tasks.map_index(3, i => match i {
        0 => west.acme.post_call(consenting).status() == 200
        1 => west.fay.post_call(approval).status() == 200
        else => west.sam.post_call(disabling).status() == 200
      }) else never

      expect is_disabled and (has_consented or not is_approved)
      expect west.hall().status
        == if is_approved { :settled } else if has_consented { :draft } else { :awaiting }
    })
  })
}

test "a consent that an earlier release left standing only counts once its exhibitor is enabled"
    with test_tabs {
  play(() => {
    west = squeeze_with_consents()
    disable_as_of_old(west.acme_id)
    expect west.approve() fails e and e.message.ends_with("consent for C3.")
    expect west.fay.send(Server.halls.list())[0].status is :awaiting
    tab = west.staff_page(west.fay)
    expect tab.is_visible("1 of 2 consents given.") and tab.is_disabled("Approve revision")

    west.enable(west.acme_id)
    expect becomes_true(2s, () => tab.is_visible("2 of 2 consents given."))
    west.approve()
  })
}
