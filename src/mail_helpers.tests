// Helpers that read what exhibitors are mailed.
import server/scenarios { Checkpoint, checkpoint, last_as_reply, wait }
import ./account { address_of }

// From here on, once the mail so far has been sent.
pub fn after_mail() -> Checkpoint {
  wait(1m)
  checkpoint()
}

// The first line of each mail to them.
pub fn mail_to(name: Str, since: Checkpoint) -> List<Text> {
  wait(1m)
  since.outgoing_calls("MAIL {address_of(name)}")
    .map(call => Text(last_as_reply([call]).body.lines()[0]))
}
