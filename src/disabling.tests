// Scenes in which staff disable an exhibitor during a review.
import server/scenarios
import ./account { signed_in }
import ./main { disable_as_of_old, play }
import ./show { Show, show_without_hall }
import ./approvals
import ./people

with scenarios

fn squeeze_with_consents() -> Show {
  west = show_without_hall().with_squeeze()
  for exhibitor in [copy west.acme, copy west.bolt] { west.consent(exhibitor) }
  west
}

test "a corner isn't taken from an exhibitor who was locked out after consenting" {
  play(() => {
    west = squeeze_with_consents()
    west.sam.send(Server.people.set_disabled(west.acme_id, true))
    expect west.approve() fails e and e.message == "This revision isn't in review."
  })
}

test "a consent that an earlier release left standing only counts once its exhibitor is enabled" {
  play(() => {
    west = squeeze_with_consents()
    disable_as_of_old(west.acme_id)
    expect west.approve() fails e and e.message.ends_with("consent for C3.")
    west.sam.send(Server.people.set_disabled(west.acme_id, false))
    west.approve()
  })
}
