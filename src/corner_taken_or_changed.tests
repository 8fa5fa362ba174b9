// Scenes that follow a request through its mail, its screens and the history, each of which has to
// say whether the corner would be taken or only changed.
import test_tabs { css }
import server/scenarios { wait }
import ./mail_helpers { after_mail, mail_to }
import ./main { play }
import ./show { approved_north, double_show, Show }

with scenarios, test_tabs

// Sends these parts for review, and has Acme object and then consent. Returns the words that each
// of those steps is given, and last what the fire officer reads.
fn words_for(show: Show, label: Str, parts: [Str]) -> (List<Text>, Text) {
  since = after_mail()
  show.redraw(parts)
  show.send()
  var words = mail_to("Acme", since)

  tab = show.exhibitor_page(show.acme)
  words += tab.texts(css(".request h2")) + tab.texts(css(".request [role=status]"))
  tab.click("Object for {label}")
  words += tab.texts(css("dialog h2"))
  tab.type("Reason", "Not yet.")
  tab.click("Send objection")
  wait(1s)
  tab.click("Consent for {label}")
  words += tab.texts(css("dialog h2"))
  accept = tab.texts(css("dialog button")).first_where(it => it != "Cancel") else panic("no button")
  tab.click(accept)
  words.push(accept)

  officer = show.staff_page(show.fay)
  review = officer.texts(css(".losses li")).join("")
  officer.visit(show.address("/history"))
  (words + officer.texts(css(".history li p"))[..2].reversed(), review)
}

fn taking(label: Str) -> List<Text> {
  [
    "A revision of North would take your corner at {label}.",
    "Sales is asking for your corner at {label}",
    "You keep your corner unless you consent.",
    "Object to losing {label}?",
    "Give up your corner at {label}?",
    "Give it up",
    "Acme objected to losing the corner at {label}",
    "Acme consented to lose the corner at {label}",
  ]
}

fn changing(label: Str) -> List<Text> {
  [
    "A revision of North would change your corner at {label}.",
    "Sales is asking to change your corner at {label}",
    "Your booth stays as it is unless you consent.",
    "Object to the change to {label}?",
    "Consent to the change to {label}?",
    "Allow the change",
    "Acme objected to a change to the corner at {label}",
    "Acme consented to a change to the corner at {label}",
  ]
}

test "a corner is taken if what's left of it isn't one, whatever is given elsewhere" {
  play(() => {
    (square, other, how) =
      each(("D3 b", "F6 .", "Split"), ("D3 #", "F6 .", "Shrunk"), ("D3 b", "F6 a", "Split"))
    expect words_for(double_show(), "C3–D3", ["C3 a", square, other])
      == (taking("C3–D3"), "C3–D3 Acme {how}, and no corner is left Consents")
  })
}

test "a corner that's split is only changed if its exhibitor keeps a part that's a corner" {
  play(() => {
    expect words_for(double_show(), "C3–D3", ["C3 a", "D3 a"])
      == (changing("C3–D3"), "C3–D3 Acme Split Consents")
  })
}

test "enlarging a corner up to the wall takes it, unless its other side is open" {
  play(() => {
    is_hemmed_in = each(true, false)
    show = approved_north(["G3 a", if is_hemmed_in { "F3 o" } else { "F3 ." }])
    expect words_for(show, "G3", ["G3–H3 a"])
      == if is_hemmed_in {
        (taking("G3"), "G3 Acme Enlarged, and no corner is left Consents")
      } else {
        (changing("G3"), "G3 Acme Enlarged Consents")
      }
  })
}
