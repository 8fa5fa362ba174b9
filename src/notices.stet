// Mail to exhibitors, who don't keep the app open: that their corner is asked for, that an
// approval has changed their booths, or that one has been sold to them.
import error
import json { Json }
import smtp
import server/jobs
import server/mail
import server/saved_state { Tx }
import ../share/booth { Booth }
import ../share/plan { listed, Plan }
import ./hall { Hall }
import ./mail_settings { Mailer }
import ./state { database }

// `asked` has the version of the revision that was sent.
type Topic = asked(Int) | booths_changed | sold(Booth)
Topic is Json { is_saved = true }

// The words are chosen when the mail is sent, since the hall may have moved on by then.
data Notice { hall_id: Text, exhibitor: Text, topic: Topic }
Notice is Json { is_saved = true }

data Notices {}

Notices is jobs.Queue {
  name = "notices"
  Value = Notice
}

// Call this once the hall's revision has been sent. Someone who has several corners gets one mail.
pub fn ask_exhibitors(edit tx: Tx, hall_id: Str, hall: Hall) {
  for exhibitor in Set.of(hall.losses().map((_, loss) => loss.exhibitor)) {
    Notices {}.add(edit tx, exhibitor, Notice { hall_id, exhibitor, topic: :asked(hall.version) })
  }
}

pub fn tell_of_changed_booths(edit tx: Tx, hall_id: Str, before: Plan, after: Plan) {
  for exhibitor in Set.of(before.exhibitors() + after.exhibitors()) {
    if before.booths_of(exhibitor) == after.booths_of(exhibitor) { continue }
    Notices {}.add(edit tx, exhibitor, Notice { hall_id, exhibitor, topic: :booths_changed })
  }
}

pub fn tell_of_sale(edit tx: Tx, hall_id: Str, booth: Booth, buyer: Str) {
  Notices {}.add(edit tx, buyer, Notice { hall_id, exhibitor: buyer, topic: :sold(booth) })
}

// Sends the notices until the server stops. account_mail.stet logs what's wrong with the settings.
pub fn send_all() {
  (mailer, site_url) = (mail_settings.mailer(), mail_settings.site_url()) catch _ { return }
  Notices {}.run_calls(database, :one_peer, job => send(mailer, site_url, job.value))
}

// If this fails, it's called again later.
fn send(mailer: Mailer, site_url: Href, notice: Notice) {
  member = database.members().get(notice.exhibitor) else return
  if member.disabled { return }
  hall = database.state().halls.get(notice.hall_id) else return
  (subject, text) = words(notice, hall, site_url) else return
  address = smtp.Address.parse_international(member.name)
    else fail jobs.give_up(error.other("an exhibitor's address can't be mailed"))
  message = smtp.Mail {
    sender: smtp.Mailbox { name: "Cornerstone", address: mailer.sender },
    to: [smtp.Mailbox { name: "", address }],
    subject,
    text,
  }

  jobs.require_sent(mail.try_send_smtp(mailer.relay, "", message))
}

// Returns the subject and the text, or none if the question has been withdrawn, or the booth that
// was sold has been taken back.
fn words(notice: Notice, hall: Hall, site_url: Href) -> (Text, Text)? {
  link: Href = "{site_url}/booths/{notice.hall_id}"
  booths = hall.plan.booths_of(notice.exhibitor)
  match notice.topic {
    :asked(version) if version != hall.version => none
    :asked(_) => {
      asked = booths.filter(booth => hall.asks(notice.exhibitor, booth))
      text = """
        A revision of {hall.name} would {what_is_asked(hall, asked)}.
        That can't happen without your consent, and any answer to an earlier drawing no longer counts.

        See the change, and consent or object: {link}
        """
      ("Your consent is needed", text)
    }
    :booths_changed if booths.is_empty() =>
      ("Your booths have changed", "You no longer have a booth in {hall.name}.")
    :booths_changed => (
      "Your booths have changed",
      "In {hall.name}, you now have {listed(booths)}.\n\nSee the plan: {link}",
    )
    :sold(booth) if not booths.has(booth) => none
    :sold(booth) => (
      "You have a new booth",
      "In {hall.name}, {booth.label()} has been sold to you.\n\nSee the plan: {link}",
    )
  }
}

fn what_is_asked(hall: Hall, asked: [Booth]) -> Text {
  taken = asked.filter(booth => hall.loss_at(booth) is some(loss) and loss.is_taken)
  changed = asked.filter(booth => not taken.has(booth))
  var parts = List<Text>()
  if not taken.is_empty() { parts.push("take your corner at {listed(taken)}") }
  if not changed.is_empty() { parts.push("change your corner at {listed(changed)}") }
  parts.join(", and ")
}
